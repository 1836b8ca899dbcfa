// The planner's answer, and the stages that it grants. core/sizing.stet does the arithmetic.

part of ramp

pub type Answer =
  | stage(List<Grant>)  // One for each segment, in order. Some headcounts may be 0, but not all.
  | wait(Wait)
  | halt(Halt)
  | done  // Everybody has the change, and every result is in.

pub Answer is Shown {
  fn text(self) -> Text {
    match self {
      :stage(grants) =>
        "stage: {grants.map(grant => "{grant.segment} +{grant.headcount}").join(", ")}"
      :wait(wait) => "wait {wait}"
      :halt(why) => "halt: {why}"
      :done => "done"
    }
  }
}

// How many more of a segment's subjects may receive the change.
pub data Grant { segment: Text, headcount: Int }

// Decides what to do next. A stage is charged against the allowance as soon as it's granted, so
// asking twice can't spend the same allowance twice.
pub fn Planner.next_stage(edit self, now: Moment) -> Answer {
  claim result == (old self).preview(now)

  // Once a stage is granted, it and all that came before it fit the allowance.
  claim if result is :stage(_) { @pessimistic_harm(now) <= @allowance * one }

  // A grant never makes harm look smaller, so there's no stage while the allowance is exceeded.
  claim @pessimistic_harm(now) >= (old self).pessimistic_harm(now)

  claim @ledgers.size == old @ledgers.size
  claim every at, before in old @ledgers {
    @ledgers[at].reserved == before.reserved + headcount_in(result, at)
      and @ledgers[at].batches == before.batches
  }

  // The first in the queue that has subjects left leads a stage, and goes to the back once it has
  // led with 1 or more. Any other answer leaves the queue alone.
  claim if result is :stage(_) {
    (old self).queue_can_become(self, now) and @has_counted_a_stage_since(old self)
  } else {
    identical(self, old self)
  }

  if @halted() is some(halt) { return :halt(halt) }

  tallies = @tallies(now)
  answer = @answer_for(tallies, now)
  if answer is :stage(grants) {
    @record_lead(sizing.remaining(tallies, @allowance, @confidence))
    for at, grant in grants { @ledgers[at].reserve(grant.headcount) }
    proof harm_is_what_is_charged(old self, now)
    proof a_stage_adds_its_harm(old self, self, grants, now)
  }

  answer
}

// Returns what `next_stage` would, but grants nothing. It's for showing, and not for acting on.
pub fn Planner.preview(self, now: Moment) -> Answer {
  spec totals = @tallies(now)
  spec may_grant = @halted() is none and @presumed_excess(now) < @allowance

  // It answers with a halt exactly when there is one, and gives that halt's cause.
  claim (result is :halt(_)) == (@halted() is not none)
  claim if result is :halt(why) { @halted() == why }

  // There's no stage where bad news of the overdue subjects would halt the ramp.
  claim if result is :stage(_) { may_grant }

  // If a whole bad outcome remains, the leader is granted somebody.
  claim if may_grant and @pessimistic_harm(now) <= (@allowance - 1) * one {
    every at, place in @queue() {
      if @is_leading(at) { headcount_in(result, place.segment) > 0 }
    }
  } by {
    harm_is_what_is_charged(self, now)
  }

  // A stage always grants somebody the change, so asking until there's none comes to an end.
  claim if result is :stage(grants) { grants.any(grant => grant.headcount > 0) }

  // The stage's pessimistic harm fits what's left, and no segment is granted more than it has room
  // for.
  claim if result is :stage(grants) {
    grants.size == @ledgers.size
      and range_list(0, grants.size)
          .sum(at => totals[at].added_charge(grants[at].headcount, @confidence))
        <= sizing.remaining(totals, @allowance, @confidence)
      and every at, grant in grants {
        grant.segment == @ledgers[at].name and 0 <= grant.headcount <= totals[at].room()
      }
  }

  // It only waits if some subject's result is still to come.
  claim if result is :wait(_) { totals.any(tally => tally.unsettled() + tally.overdue > 0) }

  // It's never stuck. A wait always names something to wait for, and only comes if everybody has
  // been granted the change, if less than one bad outcome is left to spend, or if bad news of the
  // overdue subjects would halt the ramp.
  claim if result is :wait(wait) {
    wait == @outstanding(now)
      and not is_for_nothing(wait)
      and (@ledgers.all(ledger => room_in(ledger) == 0)
        or @pessimistic_harm(now) > (@allowance - 1) * one
        or @presumed_excess(now) >= @allowance)
  }

  // Counted from the batches, no grant exceeds its segment, and `done` leaves nobody out.
  claim every at, ledger in @ledgers { headcount_in(result, at) <= room_in(ledger) }
  claim (result is :done)
    == (@halted() is none
      and @ledgers.all(ledger => room_in(ledger) == 0 and @is_settled(ledger, now)))

  // While the allowance holds, a segment at or below its usual rate gets everybody that it has
  // left.
  claim if may_grant and @pessimistic_harm(now) <= @allowance * one {
    every at, ledger in @ledgers {
      if @rate_in(ledger, now) <= ledger.usual_per_million * 1000 {
        headcount_in(result, at) == room_in(ledger)
      }
    }
  } by {
    harm_is_what_is_charged(self, now)
  }

  // This ties the answer to `sizing`, whose lemma compares two stages.
  claim if may_grant and @leader() is some(leader) {
    every at in 0..@ledgers.size {
      headcount_in(result, at) == sizing.headcounts(totals, @allowance, @confidence, leader)[at]
    }
  }

  if @halted() is some(halt) { return :halt(halt) }
  @answer_for(@tallies(now), now)
}

// Gives back what a segment was granted and won't use. Report its exposures first.
pub fn Planner.release(edit self, segment: Str) fails Problem {
  claim succeeds == (old self).has_segment(segment)
  claim every at, before in old @ledgers {
    @ledgers[at].reserved == if before.name == segment { 0 } else { before.reserved }
  }

  index = @index_of(segment)
  @ledgers[index].release()
}

// The answer of a ramp that isn't halted.
fn Planner.answer_for(self, tallies: [Tally], now: Moment) -> Answer {
  proved require tallies == @tallies(now), @halted() is none

  proof bad_news_is_the_presumed_excess(self, now)
  if @leader() is some(leader) and not @bad_news_would_halt(tallies) {
    headcounts = sizing.headcounts(tallies, @allowance, @confidence, leader)
    if headcounts.any(headcount => headcount > 0) {
      grants = List.filled_by(@ledgers.size, at => Grant {
        segment: @ledgers[at].name,
        headcount: headcounts[at],
      })

      proof grants_fit(grants, headcounts, tallies, @confidence)
      return :stage(grants)
    }
  }

  if tallies.all(tally => tally.room() == 0 and not tally.awaits_results()) { return :done }
  proof settled_tallies_leave_an_outcome(self, now)
  proof only_the_overdue_add_to_the_excess(self, now)
  proof harm_is_what_is_charged(self, now)
  proof the_unsettled_are_waited_for(self, now)
  :wait(@outstanding(now))
}

fn Planner.tallies(self, now: Moment) -> List<Tally> {
  claim result.size == @ledgers.size and every at, ledger in @ledgers {
    result[at].population == ledger.population
      and result[at].usual_per_million == ledger.usual_per_million
      and result[at].committed == subjects_in(ledger)
      and result[at].successes == @matured_successes_in(ledger, now)
      and result[at].failures == failures_in(ledger)
      and result[at].overdue == @overdue_in(ledger, now)
  }

  @ledgers.map(ledger => ledger.tally(now, @waiting_period))
}
