// Sizes a stage from each segment's totals. It knows nothing of time or of names.

import ./bound {
  Confidence, Count, Rate, UsualPerMillion, failure_rate, max_count, million, one,
  worse_results_never_lower_the_rate,
}

part proofs/sizing

// An amount of harm, in billionths.
pub type Harm = i128 where 0 <= it <= max_count * one

// A segment's totals at one moment. `committed` counts everybody who has the change or has been
// granted it. Of those whose waiting period has ended, `successes` were reported as such, and
// `overdue` have no result.
pub data Tally {
  population: Count,
  usual_per_million: UsualPerMillion,
  committed: Count,
  successes: Count,
  failures: Count,
  overdue: Count,
} where successes + failures + overdue <= committed

// The estimate takes an overdue subject for a failure, since the change may be what silenced it.
pub fn Tally.presumed_failures(self) -> Count { @failures + @overdue }

pub fn Tally.rate(self, confidence: Confidence) -> Rate {
  failure_rate(@successes, @presumed_failures(), confidence)
}

// How many subjects are still to be granted the change.
pub fn Tally.room(self) -> Count { max(@population - @committed, 0) }

// How many subjects may have the change, and don't yet count as a success or a failure.
pub fn Tally.unsettled(self) -> Count { @committed - @successes - @presumed_failures() }

// Whether some subject's result is still to come, on time or not.
pub fn Tally.awaits_results(self) -> Bool { @unsettled() > 0 or @overdue > 0 }

// The usual rate in billionths, which is exact.
fn Tally.usual_rate(self) -> Int { @usual_per_million * (one / million) }

// Each presumed failure costs one, and each unsettled subject the pessimistic rate, less what would
// usually befall them all. It's negative if the segment does better than usual.
fn Tally.balance(self, confidence: Confidence) -> i128 {
  claim -max_count * one <= result <= max_count * one

  i128(@presumed_failures()) * one
    + i128(@unsettled()) * @rate(confidence)
    - i128(@committed) * @usual_rate()
}

// What one more subject adds to the balance.
fn Tally.price(self, confidence: Confidence) -> Int { @rate(confidence) - @usual_rate() }

// A charge is never below 0, so that one segment can't pay for another's harm.
pub fn Tally.charge(self, confidence: Confidence) -> Harm { max(@balance(confidence), 0) }

// How much the charge would rise if this many more subjects were granted the change.
pub spec fn Tally.added_charge(self, headcount: Int, confidence: Confidence) -> Int {
  // The price is only negative where the balance is too, so a grant never lowers a charge.
  claim if headcount >= 0 { result >= 0 }

  max(@balance(confidence) + headcount * @price(confidence), 0) - @charge(confidence)
}

// What's left of the allowance, in billionths. It's negative if the charges exceed it.
pub fn remaining(tallies: [Tally], allowance: Count, confidence: Confidence) -> i128 {
  claim result == allowance * one - tallies.sum(tally => tally.charge(confidence))

  proof sum_bounds(tallies, tally => tally.charge(confidence), 0, max_count * one)
  i128(allowance) * one - tallies.sum(tally => tally.charge(confidence))
}

// The pessimistic harm of a stage, in billionths.
pub spec fn harm(headcounts: [Count], tallies: [Tally], confidence: Confidence) -> Int {
  range_list(0, min(headcounts.size, tallies.size))
    .sum(i => tallies[i].added_charge(headcounts[i], confidence))
}

// Returns each segment's headcount. The segments that have room share what's left of the allowance,
// and each gets as many subjects as its share pays for. The one at `leader` is served first. If
// the allowance is exceeded, nobody is granted the change, even where that would cost nothing.
//
// No share may depend on a rate. If what a risky segment can't use went to a safer one, a failure
// could make the stage larger.
pub fn headcounts(
  tallies: [Tally],
  allowance: Count,
  confidence: Confidence,
  leader: Size,
) -> List<Count> {
  spec left = remaining(tallies, allowance, confidence)

  require leader < tallies.size, has_room(tallies[leader])

  claim result.size == tallies.size
  claim every i, tally in tallies { result[i] <= tally.room() }
  claim harm(result, tallies, confidence) <= max(left, 0)
  claim if left < 0 { result.all(count => count == 0) }
  claim if left >= one { result[leader] > 0 }
  claim every i in 0..tallies.size {
    result[i] == headcount_at(tallies, i, left, confidence, leader)
  }

  budget = remaining(tallies, allowance, confidence)
  if budget < 0 { return List.filled(tallies.size, 0) }
  seats = tallies.count(has_room)
  first = tallies[..leader].count(has_room)
  var counts = List<Count>(), rank = 0
  for at, tally in tallies {
    invariant counts.size == at and rank == tallies[..at].count(has_room)
    invariant every i in 0..at {
      counts[i] == headcount_at(tallies, i, budget, confidence, leader)
    }

    invariant harm(counts, tallies, confidence) <= dealt_by_rank(budget, seats, rank, first)
    invariant if budget >= one and at > leader { counts[leader] > 0 }

    var count: Count = 0
    if has_room(tally) {
      proof one_more_share(budget, seats, rank, first)
      count = affordable(tally, share(budget, seats, seat_of(rank, seats, first)), confidence)
      rank += 1
    }

    proof one_more_headcount(counts, count, tallies, confidence)
    counts.push(count)
  }

  proof the_deal_ends_with_the_budget(budget, seats, first)
  counts
}

// One more failure, or any number of them, never gives any segment a larger headcount.
pub proof fn worse_tallies_never_enlarge_a_stage(
  tallies: [Tally],
  worse: [Tally],
  allowance: Count,
  confidence: Confidence,
  leader: Size,
) {
  require worse.size == tallies.size, every i, tally in tallies { is_no_better(worse[i], tally) }
  require leader < tallies.size, has_room(tallies[leader])

  claim every i in 0..tallies.size {
    headcounts(worse, allowance, confidence, leader)[i]
      <= headcounts(tallies, allowance, confidence, leader)[i]
  }

  spec budget = remaining(tallies, allowance, confidence)
  spec less = remaining(worse, allowance, confidence)
  worse_tallies_cost_more(tallies, worse, confidence)
  prove every i in 0..tallies.size {
    headcount_at(worse, i, less, confidence, leader)
      <= headcount_at(tallies, i, budget, confidence, leader)
  } by {
    worse_headcount(tallies, worse, i, budget, less, confidence, leader)
  }
}

// Whether `worse` is about the same subjects, with no fewer presumed failures and no more
// successes.
pub spec fn is_no_better(worse: Tally, tally: Tally) -> Bool {
  worse.population == tally.population
    and worse.usual_per_million == tally.usual_per_million
    and worse.committed == tally.committed
    and worse.presumed_failures() >= tally.presumed_failures()
    and worse.successes <= tally.successes
}

fn has_room(tally: Tally) -> Bool { tally.room() > 0 }

// A segment's place in the deal, which starts at the rank `first` and goes round.
fn seat_of(rank: Size, seats: Size, first: Size) -> Size {
  require rank < seats, first <= seats

  if rank >= first { rank - first } else { rank - first + seats }
}

// The budget is dealt like cards, one whole bad outcome at a time. An even split would leave a
// small allowance in pieces that are each too small to pay for one untried subject.
fn share(budget: i128, seats: Size, seat: Size) -> i128 {
  require budget >= 0, seat < seats
  claim 0 <= result <= budget
  claim if seat == 0 and budget >= one { result >= one }

  round = i128(seats) * one
  budget / round * one + (budget % round - i128(seat) * one).clamp(0, one)
}

// Returns the most subjects, of those that are left, that raise the charge by no more than `share`.
fn affordable(tally: Tally, share: Harm, confidence: Confidence) -> Count {
  claim tally.added_charge(result, confidence) <= share and result <= tally.room()
  claim result == tally.room() or tally.added_charge(result + 1, confidence) > share
  claim if tally.usual_per_million == 0 {
    result == min(share / tally.rate(confidence), tally.room())
  }

  price = tally.price(confidence)
  if price <= 0 { return tally.room() }

  // The charge only starts to rise once the balance is back up to 0.
  credit = max(-tally.balance(confidence), 0)
  Int(min((share + credit) / price, i128(tally.room())))
}
