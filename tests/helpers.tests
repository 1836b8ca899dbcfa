// What the tests of the planner share.

import json
import ramp { Answer, BatchId, Grant, Planner, Policy, Results, Segment, Wait }

pub const million = 1_000_000

// This is the largest count, and the default population.
pub const trillion = million * million

// The waiting period of a batch that's exposed at `start` is over at `end`.
pub const start = Moment.epoch()
pub const end = start + 24h

pub const web = Segment { name: "web" }
pub const phone = Segment { name: "phone" }

pub fn planner_for(allowance: Int, segments: [Segment] = [web]) -> Planner {
  Planner.new(Policy { allowance, waiting_period: 24h }, segments)
}

// Exposes a batch, and reports all of its results at once.
pub fn run_batch(
  edit planner: Planner,
  segment: Str,
  successes: Int,
  failures: Int,
  at: Moment = start,
) -> BatchId {
  batch = planner.record_exposure(segment, successes + failures, at)
  planner.record_results(batch, Results { successes, failures })
  batch
}

pub fn restored(planner: Planner) -> Planner { json.decode_saved<Planner>(json.encode(planner)) }

// A stage in a ramp whose only segment is the web.
pub fn stage_of(headcount: Int) -> Answer { :stage([Grant { segment: "web", headcount }]) }

// A wait for these batches' results, and for nothing else.
pub fn wait_for_results(missing_results: [BatchId]) -> Answer {
  :wait(Wait { until: none, missing_results, unused_grants: [], stop_exposing: false })
}

// Each segment's excess failures, in the listed order.
pub fn excesses(planner: Planner) -> List<Int> {
  planner.status(end).segments.map(segment => segment.excess_failures)
}

// Takes a stage if there is one, and returns the grants that aren't empty.
pub fn take_stage(edit planner: Planner, now: Moment) -> List<Grant> {
  :stage(grants) = planner.next_stage(now) else return []
  grants.filter(grant => grant.headcount > 0)
}

pub fn words_for(grants: [Grant]) -> Text {
  grants.map(grant => "{grant.segment} +{grant.headcount}").join(", ")
}

// Takes a stage at `end`, gives it all back, and returns it in words.
pub fn release_stage(edit planner: Planner) -> Text {
  grants = take_stage(edit planner, end)
  for grant in grants { planner.release(grant.segment) }
  words_for(grants)
}

// All 50 are usual, so the whole allowance of 50 remains.
pub fn fifty_failed_in_ten_thousand() -> Planner {
  var planner = planner_for(50, [Segment { ..web, population: 500_000, usual_per_million: 5000 }])
  _ = run_batch(edit planner, "web", 9950, 50)
  planner
}
