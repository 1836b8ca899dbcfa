// The terms for claims about halts, and about the excess failures that spend the allowance.

part of ramp

// The reasons of the requested halts that haven't been cleared, oldest first.
spec fn Planner.standing_reasons(self) -> [Text] {
  if @requested_halt is some(reason) { [reason] + @later_halts } else { @later_halts }
}

// Whether the excess failures have reached the allowance, at any time since it was last named.
spec fn Planner.has_spent_allowance(self) -> Bool { @stays_spent or @excess() >= @allowance }

// Whether it has failures enough to have spent its allowance, if `stays_spent` is set.
spec fn Planner.failures_explain_stays_spent(self) -> Bool {
  not @stays_spent or @failures() >= @allowance
}

spec fn Planner.excess(self) -> Int { @ledgers.sum(ledger => excess_in(ledger)) }

spec fn excess_in(ledger: Ledger) -> Int { max(failures_above_usual_in(ledger), 0) }

spec fn failures_above_usual_in(ledger: Ledger) -> Int {
  failures_in(ledger) - usual_failures_in(ledger)
}

// The usual failures are rounded down, and take no account of grants or of time.
spec fn usual_failures_in(ledger: Ledger) -> Int {
  ledger.batches.sum(batch => batch.size) * ledger.usual_per_million / 1_000_000
}

// What the excess failures would be, if every overdue subject were reported as a failure.
spec fn Planner.presumed_excess(self, now: Moment) -> Int {
  @ledgers.sum(ledger => @presumed_excess_in(ledger, now))
}

spec fn Planner.presumed_excess_in(self, ledger: Ledger, now: Moment) -> Int {
  max(@presumed_failures_in(ledger, now) - usual_failures_in(ledger), 0)
}
