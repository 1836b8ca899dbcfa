// Which segment leads a stage. core/turns.stet says how a queue moves.
//
// A `segment` or a `leader` is a position in the listed order, `at` is a position in the queue, and
// a `place` is the Place that's there.

part of ramp

// Returns the segment that would lead a stage: the first in the queue that has subjects left.
fn Planner.leader(self) -> Size? {
  claim (result is none) == @ledgers.all(ledger => room_in(ledger) == 0)
  claim if result is some(leader) {
    any at, place in @queue() { @is_leading(at) and place.segment == leader }
  }

  queue = @queue()
  at = try @find_leader_in(queue)
  queue[at].segment
}

// Moves the queue on for a stage that's about to be granted, with this much of the allowance left.
fn Planner.record_lead(edit self, remaining: sizing.Harm) {
  proved require @leader() is not none

  var queue = @queue()
  at = @find_leader_in(queue) else never
  turns.lead(edit queue, at, remaining)
  @store_queue_after_stage(queue)
}

fn Planner.find_leader_in(self, queue: [Place]) -> Size? {
  proved require queue == @queue()
  claim (result is none) == @ledgers.all(ledger => room_in(ledger) == 0)
  claim if result is some(at) { @is_leading(at) }

  proof pigeonhole_in_range(queue, place => place.segment, 0, @ledgers.size)
  queue.find_where(place => @ledgers[place.segment].has_room())
}

// The queue is stored in one of two shapes, and only the methods below know which. Earlier versions
// saved just `stages_granted`, which implies a queue. `explicit_queue` is only set when the real
// one differs, so a ramp that doesn't need it is saved as they saved it.
fn Planner.queue(self) -> List<Place> {
  claim turns.has_each_once(result, @ledgers.size)

  @explicit_queue else @implied_queue()
}

fn Planner.store_queue_after_stage(edit self, take queue: List<Place>) {
  proved require turns.has_each_once(queue, @ledgers.size)

  // The count only stands for a queue, so it can start again when it no longer fits a Size.
  @stages_granted = Size.of(@stages_granted + 1) else 0
  @explicit_queue = if queue == @implied_queue() { none } else { queue }
}

fn Planner.implied_queue(self) -> List<Place> { turns.rotated(@ledgers.size, @stages_granted) }
