// The terms for claims about which segment leads a stage.

part of ramp

spec fn Planner.has_subjects_left_in(self, segment: Int) -> Bool {
  0 <= segment < @ledgers.size and room_in(@ledgers[segment]) > 0
}

// The segment at this position in the queue leads if it has subjects left, and none that's ahead of
// it has any.
spec fn Planner.is_leading(self, at: Int) -> Bool {
  0 <= at < @queue().size
    and room_in(@ledgers[@queue()[at].segment]) > 0
    and every ahead in 0..at { room_in(@ledgers[@queue()[ahead].segment]) == 0 }
}

// What the segment at this position would have led with in this turn, if it led a stage now.
spec fn Planner.turn_total(self, at: Int, now: Moment) -> Int {
  if not (0 <= at < @queue().size) { return 0 }
  @queue()[at].led_with + @allowance * one - @pessimistic_harm(now)
}

// Whether `after` has the queue that follows a stage which the segment at this position leads now.
spec fn Planner.is_led_from(self, at: Int, after: Planner, now: Moment) -> Bool {
  if not @is_leading(at) or after.queue().size != @queue().size { return false }
  segment = @queue()[at].segment
  if @turn_total(at, now) >= one {
    after.queue() == @queue().without(at) + [Place { segment, led_with: 0 }]
  } else {
    after.queue()[at].segment == segment
      and after.queue()[at].led_with == @turn_total(at, now)
      and every other, place in @queue() { other == at or after.queue()[other] == place }
  }
}

// Whether one call can turn this planner's queue into `after`'s. `stage` is the time of the stage
// that the call granted, if it granted one.
spec fn Planner.queue_can_become(self, after: Planner, stage: Moment?) -> Bool {
  after.ledgers.size == @ledgers.size
    and if stage is some(now) {
      any at in 0..@ledgers.size { @is_led_from(at, after, now) }
    } else {
      after.queue() == @queue()
    }
}

// Whether that stage ends the turn of the segment at this position in the listed order.
spec fn Planner.ends_the_turn_of(self, segment: Int, stage: Moment?) -> Bool {
  stage is some(now) and any at, place in @queue() {
    place.segment == segment and @is_leading(at) and @turn_total(at, now) >= one
  }
}

// Whether the count of stages is one more than the earlier planner's. After the largest Size, it
// starts again at 0.
spec fn Planner.has_counted_a_stage_since(self, earlier: Planner) -> Bool {
  largest_size = 1 << 56
  @stages_granted
    == if earlier.stages_granted < largest_size { earlier.stages_granted + 1 } else { 0 }
}
