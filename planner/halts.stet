// How a ramp halts, by request or because its allowance is spent, and how a halt is cleared.

part of ramp

pub type Halt =
  | allowance_spent          // The excess failures have reached the allowance.
  | requested(reason: Text)  // The caller called `halt`.

pub Halt is Shown {
  fn text(self) -> Text {
    match self {
      :allowance_spent => "the allowance is spent"
      :requested(reason) => reason
    }
  }
}

// Returns why the ramp is halted, if it is. Requested halts come first, oldest first, and a spent
// allowance waits behind them.
pub fn Planner.halted(self) -> Halt? {
  claim (result is not none) == (@standing_reasons().size > 0 or @has_spent_allowance())
  claim if result is some(halt) {
    halt == (@standing_reasons().first().map(why => Halt.requested(why)) else Halt.allowance_spent)
  }

  if @requested_halt is some(reason) { return :requested(reason) }
  if @is_spent() { :allowance_spent } else { none }
}

// Halts the ramp for a reason of the caller's own. Each reason is a halt of its own, and one that
// already stands changes nothing.
pub fn Planner.halt(edit self, reason: Str) {
  spec before = (old self).standing_reasons()
  claim @standing_reasons() == if before.has(reason) { before } else { before + [reason] }

  if @requested_halt is none {
    @requested_halt = reason
  } else if @requested_halt != reason {
    @later_halts.push_unique(reason)
  }
}

// Clears the halt that's shown, and no other. It forgets no failures, so a spent allowance needs a
// `new_allowance`, which is the total for the whole ramp and has to exceed the excess failures as
// they are now. It may be the same as the old one. While the spent allowance is behind a requested
// halt, naming one is refused.
pub fn Planner.clear_halt(edit self, new_allowance: Int? = none) fails Problem {
  spec before = (old self).standing_reasons()
  spec hides_a_spent_allowance = before.size > 0 and (old self).has_spent_allowance()
  claim if succeeds {
    @standing_reasons() == before[min(1, before.size)..]
      and (@halted() is none) == (before.size <= 1 and not hides_a_spent_allowance)
  }

  // Any halt can be cleared, and the allowance is then exactly what the caller asked for.
  claim succeeds
    == if new_allowance is some(wanted) {
      (old self).halted() is not none
        and not hides_a_spent_allowance
        and is_count(wanted)
        and wanted > (old self).excess()
    } else {
      before.size > 0
    }

  claim if succeeds {
    @allowance == (new_allowance else old @allowance)
      and @has_spent_allowance() == hides_a_spent_allowance
  }

  shown = @halted() else fail Problem.not_halted
  if new_allowance is some(named) {
    allowance = checked_count(named)
    if shown is :requested(_) and @is_spent() { fail Problem.allowance_spent_too }
    @renew_allowance(allowance)
  } else if shown == :allowance_spent {
    fail Problem.allowance_still_spent
  }

  @requested_halt = if @later_halts.is_empty() { none } else { @later_halts.remove(0) }
}

// Whether the allowance would be spent if every overdue subject were reported as a failure.
fn Planner.bad_news_would_halt(self, tallies: [Tally]) -> Bool {
  require tallies.size == @ledgers.size

  excesses =
    List.filled_by(tallies.size, at => @ledgers[at].excess_of(tallies[at].presumed_failures()))
  excesses.sum(excess => i128(excess)) >= @allowance
}

// The allowance is spent once the excess failures reach it, and stays spent until it's renewed. An
// exposure or a correction can bring the excess back down, so both go through this file, and leave
// `stays_spent` set where they might. Nothing but the three methods after this one writes it.
fn Planner.is_spent(self) -> Bool { @stays_spent or total_excess(@ledgers) >= @allowance }

// Adds a batch to the segment at `index`, and returns its number. With a usual rate, a spent ramp
// gets `stays_spent` whether or not the excess really falls. A correction is stricter, but saves
// show both rules, so they can't be made one.
fn Planner.expose_keeping_spent(edit self, index: Size, count: Int, at: Moment) -> Int {
  proved require index < @ledgers.size

  must_stay_spent = @ledgers[index].usual_per_million > 0 and @is_spent()
  number = @ledgers[index].expose(count, at)
  if must_stay_spent { @stays_spent = true }
  number
}

// Changes the usual rate of the segment at `index`. A spent ramp then has `stays_spent` only if its
// excess is below the allowance, so one whose rates are all back at 0 saves as if it never had any.
fn Planner.correct_keeping_spent(edit self, index: Size, usual: UsualPerMillion) {
  proved require index < @ledgers.size

  if usual == 0 and @halt_needs_the_rate_of(@ledgers[index].name) {
    fail Problem.allowance_still_spent
  }

  was_spent = @is_spent()
  @ledgers[index].set_usual_rate(usual)
  @stays_spent = was_spent and total_excess(@ledgers) < @allowance
}

// Replaces the allowance with one that isn't spent.
fn Planner.renew_allowance(edit self, allowance: Count) {
  if total_excess(@ledgers) >= allowance { fail Problem.allowance_still_spent }
  @allowance = allowance
  @stays_spent = false
}

// Whether the halt would be lost if this segment had no usual rate. A ramp with none can't have
// `stays_spent`, so only its failures can keep it spent. They fall short only in an edited save.
fn Planner.halt_needs_the_rate_of(self, segment: Str) -> Bool {
  @stays_spent
    and @ledgers.all(ledger => ledger.name == segment or ledger.usual_per_million == 0)
    and @ledgers.sum(ledger => i128(ledger.failures)) < @allowance
}

fn total_excess(ledgers: [Ledger]) -> i128 {
  claim result == ledgers.sum(ledger => excess_in(ledger))

  ledgers.sum(ledger => i128(ledger.excess_failures()))
}
