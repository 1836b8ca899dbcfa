// Changing a segment's population or its usual rate.

part of ramp

// Changes how many subjects a segment has. With 0, it's granted no more, and its exposures and
// failures still count. So does its grant, and if that no longer fits, a wait says to stop.
pub fn Planner.set_population(edit self, segment: Str, population: Int) fails Problem {
  claim succeeds == ((old self).has_segment(segment) and is_count(population))
  claim if succeeds {
    every at, before in old @ledgers {
      @ledgers[at].population == if before.name == segment { population } else { before.population }
    }
  }

  index = @index_of(segment)
  @ledgers[index].set_population(checked_count(population))
}

// Corrects a segment's usual rate, for all of its subjects, including those who already have the
// change. A lower rate may spend the allowance at once, and a higher one ends no halt.
pub fn Planner.set_usual_rate(edit self, segment: Str, per_million: Int) fails Problem {
  spec is_valid = (old self).has_segment(segment) and 0 <= per_million <= 999_999

  // A valid call is accepted, unless it gives a rate of 0 in an edited save.
  claim if succeeds { is_valid }
  claim if fails and is_valid {
    per_million == 0 and not (old self).failures_explain_stays_spent()
  }

  claim if succeeds {
    every at, before in old @ledgers {
      @ledgers[at].usual_per_million
        == if before.name == segment { per_million } else { before.usual_per_million }
    }
  }

  // Giving the rate that the segment has changes nothing.
  claim every before in old @ledgers {
    if before.name == segment and before.usual_per_million == per_million {
      identical(self, old self)
    }
  }

  // Lowering a rate never hides a failure or any harm, and raising one never starts or ends a halt.
  spec is_no_higher = every before in old @ledgers {
    if before.name == segment { per_million <= before.usual_per_million }
  }

  claim if is_no_higher { @excess() >= (old self).excess() }
  claim every now: Moment {
    if is_no_higher { @pessimistic_harm(now) >= (old self).pessimistic_harm(now) }
  } by {
    if is_no_higher { lower_usual_rates_hide_no_harm(old self, self, now) }
  }

  claim if not is_no_higher { @halted() == (old self).halted() }

  index = @index_of(segment)
  usual = checked_usual(per_million)
  if usual != @ledgers[index].usual_per_million { @correct_keeping_spent(index, usual) }
}

fn Planner.index_of(self, segment: Str) -> Size {
  @ledgers.find_where(ledger => ledger.name == segment) else fail Problem.unknown_segment(segment)
}
