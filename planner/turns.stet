// Which segment leads a stage.

part of ramp

fn Planner.queue(self) -> List<Place> {
  claim turns.has_each_once(result, @ledgers.size)

  @explicit_queue else turns.rotated(@ledgers.size, @stages_granted)
}

// Returns the first place in the queue whose segment has subjects left.
fn Planner.leading_place(self) -> Size? {
  claim (result is none) == @ledgers.all(ledger => room_in(ledger) == 0)
  claim if result is some(at) { @is_leading(at) }

  proof pigeonhole_in_range(@queue(), place => place.segment, 0, @ledgers.size)
  @queue().find_where(place => @ledgers[place.segment].has_room())
}

// Moves the queue on for a stage that's about to be granted, with this much of the allowance left.
fn Planner.record_lead(edit self, remaining: sizing.Harm) {
  proved require @leading_place() is not none

  var queue = @queue()
  turns.lead(edit queue, @leading_place() else never, remaining)

  // The count only stands for a queue, so it can start again.
  @stages_granted = Size.of(@stages_granted + 1) else 0
  is_implied = queue == turns.rotated(@ledgers.size, @stages_granted)
  @explicit_queue = if is_implied { none } else { queue }
}
