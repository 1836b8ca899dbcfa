// How a ramp halts, by request or because its allowance is spent, and how a halt is cleared.

part of ramp

pub type Halt =
  | allowance_spent          // The excess failures have reached the allowance.
  | requested(reason: Text)  // The caller called `halt`.

pub Halt is Shown {
  fn text(self) -> Text {
    match self {
      :allowance_spent => "the allowance is spent"
      :requested(reason) => reason
    }
  }
}

// Returns why the ramp is halted, if it is. Requested halts come first, oldest first, and a spent
// allowance waits behind them.
pub fn Planner.halted(self) -> Halt? {
  claim (result is not none) == (@standing_reasons().size > 0 or @has_spent_allowance())
  claim if result is some(halt) {
    halt == (@standing_reasons().first().map(why => Halt.requested(why)) else Halt.allowance_spent)
  }

  if @requested_halt is some(reason) { return :requested(reason) }
  if @is_spent() { :allowance_spent } else { none }
}

// Halts the ramp for a reason of the caller's own. Each reason is a halt of its own, and one that
// already stands changes nothing.
pub fn Planner.halt(edit self, reason: Str) {
  claim @halted() is not none
  claim @standing_reasons().has(reason)

  spec before = (old self).standing_reasons()
  claim @standing_reasons() == if before.has(reason) { before } else { before + [reason] }

  if @requested_halt is none {
    @requested_halt = reason
  } else if @requested_halt != reason {
    @later_halts.push_unique(reason)
  }
}

// Clears the halt that's shown, and no other. It forgets no failures, so a spent allowance needs a
// `new_allowance`, which is the total for the whole ramp and has to exceed the excess failures as
// they are now. It may be the same as the old one. While the spent allowance is behind a requested
// halt, naming one is refused.
pub fn Planner.clear_halt(edit self, new_allowance: Int? = none) fails Problem {
  spec before = (old self).standing_reasons()
  spec hides_a_spent_allowance = before.size > 0 and (old self).has_spent_allowance()
  claim if succeeds {
    @standing_reasons() == before[min(1, before.size)..]
      and (@halted() is none) == (before.size <= 1 and not hides_a_spent_allowance)
  } else {
    identical(self, old self)
  }

  // Any halt can be cleared, and the allowance is then exactly what the caller asked for.
  claim succeeds
    == if new_allowance is some(wanted) {
      (old self).halted() is not none
        and not hides_a_spent_allowance
        and is_count(wanted)
        and wanted > (old self).excess()
    } else {
      before.size > 0
    }

  claim if succeeds {
    @allowance == (new_allowance else old @allowance)
      and @has_spent_allowance() == hides_a_spent_allowance
  }

  shown = @halted() else fail Problem.not_halted
  if new_allowance is some(named) {
    allowance = checked_count(named)
    if shown is :requested(_) and @is_spent() { fail Problem.allowance_spent_too }
    if @excess_failures() >= allowance { fail Problem.allowance_still_spent }
    @allowance = allowance
    @stays_spent = false
  } else if shown == :allowance_spent {
    fail Problem.allowance_still_spent
  }

  @requested_halt = if @later_halts.is_empty() { none } else { @later_halts.remove(0) }
}

fn Planner.is_spent(self) -> Bool { @stays_spent or @excess_failures() >= @allowance }

fn Planner.excess_failures(self) -> i128 {
  claim result == @excess()

  @ledgers.sum(ledger => i128(ledger.excess_failures()))
}

// Whether the allowance would be spent if every overdue subject were reported as a failure.
fn Planner.bad_news_would_halt(self, tallies: [Tally]) -> Bool {
  require tallies.size == @ledgers.size

  excesses =
    List.filled_by(tallies.size, at => @ledgers[at].excess_of(tallies[at].presumed_failures()))
  excesses.sum(excess => i128(excess)) >= @allowance
}
