// Why a stage fits the allowance, and why failures can only shrink it.

part of sizing

// The headcount of one segment, without the loop.
spec fn headcount_at(
  tallies: [Tally],
  at: Int,
  budget: i128,
  confidence: Confidence,
  leader: Size,
) -> Int {
  if not (0 <= at < tallies.size and has_room(tallies[at]) and budget >= 0) { return 0 }
  seats = tallies.count(has_room)
  seat = seat_at(rank_of(tallies, at), seats, rank_of(tallies, leader))
  bought(tallies[at], share_at(budget, seats, seat), confidence)
}

// How many of the segments before this one have room.
spec fn rank_of(tallies: [Tally], at: Int) -> Int {
  if 0 <= at <= tallies.size { tallies[..at].count(has_room) } else { 0 }
}

spec fn bought(tally: Tally, share: Int, confidence: Confidence) -> Int {
  if tally.price(confidence) <= 0 { return tally.room() }
  min(spendable(tally, share, confidence) / tally.price(confidence), tally.room())
}

spec fn spendable(tally: Tally, share: Int, confidence: Confidence) -> Int {
  share + max(-tally.balance(confidence), 0)
}

spec fn seat_at(rank: Int, seats: Int, first: Int) -> Int {
  if rank >= first { rank - first } else { rank - first + seats }
}

spec fn share_at(budget: Int, seats: Int, seat: Int) -> Int {
  if seats <= 0 { return 0 }
  budget / (seats * one) * one + min(max(budget % (seats * one) - seat * one, 0), one)
}

// The total of the shares of the seats before this one.
spec fn dealt(budget: Int, seats: Int, seat: Int) -> Int {
  if seats <= 0 { return 0 }
  budget / (seats * one) * one * seat + min(budget % (seats * one), seat * one)
}

// The total of the shares of the first `rank` segments that have room, wherever they sit.
spec fn dealt_by_rank(budget: Int, seats: Int, rank: Int, first: Int) -> Int {
  if seats <= 0 { return 0 }
  dealt(budget, seats, seats - first + min(rank, first))
    - dealt(budget, seats, seats - first)
    + dealt(budget, seats, max(rank - first, 0))
}

proof fn one_more_share(budget: Int, seats: Int, rank: Int, first: Size) {
  require budget >= 0, 0 <= rank < seats, first <= seats

  claim dealt_by_rank(budget, seats, rank + 1, first)
    == dealt_by_rank(budget, seats, rank, first)
      + share_at(budget, seats, seat_at(rank, seats, first))
}

proof fn the_deal_ends_with_the_budget(budget: Int, seats: Int, first: Size) {
  require budget >= 0, first <= seats

  claim dealt_by_rank(budget, seats, seats, first) <= budget
}

proof fn one_more_headcount(
  counts: [Count],
  count: Count,
  tallies: [Tally],
  confidence: Confidence,
) {
  require counts.size < tallies.size

  claim harm(counts + [count], tallies, confidence)
    == harm(counts, tallies, confidence) + tallies[counts.size].added_charge(count, confidence)
}

proof fn worse_tally_costs_more(tally: Tally, worse: Tally, confidence: Confidence) {
  require is_no_better(worse, tally)

  claim worse.rate(confidence) >= tally.rate(confidence)
  claim worse.balance(confidence) >= tally.balance(confidence)
  claim worse.charge(confidence) >= tally.charge(confidence)

  worse_results_never_lower_the_rate(
    tally.successes,
    tally.presumed_failures(),
    worse.successes,
    worse.presumed_failures(),
    confidence,
  )
}

proof fn worse_tallies_cost_more(tallies: [Tally], worse: [Tally], confidence: Confidence) {
  require worse.size == tallies.size, every i, tally in tallies { is_no_better(worse[i], tally) }

  claim worse.sum(tally => tally.charge(confidence))
    >= tallies.sum(tally => tally.charge(confidence))

  prove every i, tally in tallies { worse[i].charge(confidence) >= tally.charge(confidence) } by {
    worse_tally_costs_more(tally, worse[i], confidence)
  }
}

proof fn same_seats(tallies: [Tally], worse: [Tally]) {
  require worse.size == tallies.size, every i, tally in tallies { is_no_better(worse[i], tally) }

  claim worse.count(has_room) == tallies.count(has_room)
}

proof fn less_budget_less_share(budget: Int, less: Int, seats: Int, seat: Int) {
  require 0 <= less <= budget

  claim 0 <= share_at(less, seats, seat) <= share_at(budget, seats, seat)
}

proof fn worse_headcount(
  tallies: [Tally],
  worse: [Tally],
  at: Int,
  budget: i128,
  less: i128,
  confidence: Confidence,
  leader: Size,
) {
  require worse.size == tallies.size, every i, tally in tallies { is_no_better(worse[i], tally) }
  require 0 <= at < tallies.size, less <= budget

  claim headcount_at(worse, at, less, confidence, leader)
    <= headcount_at(tallies, at, budget, confidence, leader)

  spec seats = tallies.count(has_room)
  spec seat = seat_at(rank_of(tallies, at), seats, rank_of(tallies, leader))
  same_seats(tallies, worse)
  worse_tally_costs_more(tallies[at], worse[at], confidence)

  // The segment keeps its seat, so it has no more to spend, and pays no lower a price.
  if less >= 0 and tallies[at].price(confidence) > 0 {
    less_budget_less_share(budget, less, seats, seat)
    quotient_shrinks(
      spendable(tallies[at], share_at(budget, seats, seat), confidence),
      spendable(worse[at], share_at(less, seats, seat), confidence),
      tallies[at].price(confidence),
      worse[at].price(confidence),
    )
  }
}

proof fn quotient_shrinks(amount: Int, less: Int, price: Int, higher: Int) {
  require 0 <= less <= amount, 0 < price <= higher

  claim less / higher <= amount / price
}
