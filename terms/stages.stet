// The terms for claims about the size of a stage, and about pessimistic harm.

part of ramp

// How many subjects an answer grants to the segment at this position.
pub spec fn headcount_in(answer: Answer, at: Int) -> Int {
  if answer is :stage(grants) and 0 <= at < grants.size { grants[at].headcount } else { 0 }
}

spec fn room_in(ledger: Ledger) -> Int { max(ledger.population - subjects_in(ledger), 0) }

// The harm of the whole ramp, in billionths. It's worked out from the batches and the policy, and
// shares nothing with the code but `failure_rate`, which has claims of its own.
spec fn Planner.pessimistic_harm(self, now: Moment) -> Int {
  @ledgers.sum(ledger => @harm_in(ledger, now))
}

spec fn Planner.harm_in(self, ledger: Ledger, now: Moment) -> Int {
  max(@harm_above_usual_in(ledger, now), 0)
}

// It's negative if the segment does better than usual. A millionth is a thousand billionths.
spec fn Planner.harm_above_usual_in(self, ledger: Ledger, now: Moment) -> Int {
  @whole_harm_in(ledger, now) - subjects_in(ledger) * ledger.usual_per_million * 1000
}

// The harm that may come to a segment's subjects, whether or not the change causes it.
spec fn Planner.whole_harm_in(self, ledger: Ledger, now: Moment) -> Int {
  @presumed_failures_in(ledger, now) * one + @unsettled_in(ledger, now) * @rate_in(ledger, now)
}

spec fn Planner.rate_in(self, ledger: Ledger, now: Moment) -> Int {
  bound.failure_rate(
    @matured_successes_in(ledger, now),
    @presumed_failures_in(ledger, now),
    @confidence,
  )
}

spec fn as_float(billionths: i128) -> F64 { F64(billionths) / 1_000_000_000.0 }
