// How a planner is saved. The claims on its fields, in ramp.stet, say which saves are refused.

part of ramp

// A ramp outlasts a process, so a planner can be saved whole, with its grants and its halts.
// Restore it with `json.decode_saved`, since `json.decode` would skip a halt whose name is damaged.
pub Planner is Json {
  explicit_queue as "queue"
  is_saved = true
  omits_defaults = true
}

pub BatchId is Json

pub proof fn a_saved_planner_reads_back(planner: Planner) {
  claim json.try_decode<Planner>(json.encode(planner)) == planner

  // This is what `json.decode_saved` needs in order to return the planner.
  claim json.is_lossless<Planner>() and json.means_as_saved(json.encode(planner), planner)
}
