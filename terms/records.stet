// The terms for claims about batches, and for the totals of a segment's subjects.

part of ramp

spec fn Planner.has_waited_for(self, batch: Batch, now: Moment) -> Bool {
  now.micros() >= batch.exposed_at.micros() + @waiting_period.micros()
}

// A subject is overdue from the end of its waiting period, for as long as it has no result.
spec fn Planner.overdue_of(self, batch: Batch, now: Moment) -> Int {
  if @has_waited_for(batch, now) { batch.size - batch.successes - batch.failures } else { 0 }
}

// Everybody who has the change or has been granted it.
spec fn subjects_in(ledger: Ledger) -> Int {
  ledger.batches.sum(batch => batch.size) + ledger.reserved
}

spec fn Planner.matured_successes_in(self, ledger: Ledger, now: Moment) -> Int {
  ledger.batches.sum(batch => if @has_waited_for(batch, now) { batch.successes } else { 0 })
}

spec fn failures_in(ledger: Ledger) -> Int { ledger.batches.sum(batch => batch.failures) }

spec fn Planner.failures(self) -> Int { @ledgers.sum(ledger => failures_in(ledger)) }

spec fn Planner.overdue_in(self, ledger: Ledger, now: Moment) -> Int {
  ledger.batches.sum(batch => @overdue_of(batch, now))
}

spec fn Planner.presumed_failures_in(self, ledger: Ledger, now: Moment) -> Int {
  claim 0 <= result <= ledger.exposed

  failures_in(ledger) + @overdue_in(ledger, now)
}

spec fn Planner.unsettled_in(self, ledger: Ledger, now: Moment) -> Int {
  subjects_in(ledger) - @matured_successes_in(ledger, now) - @presumed_failures_in(ledger, now)
}

// Whether everybody who has the change or was granted it is a matured success or a reported
// failure.
spec fn Planner.is_settled(self, ledger: Ledger, now: Moment) -> Bool {
  subjects_in(ledger) == @matured_successes_in(ledger, now) + failures_in(ledger)
}

// Whether these results add a success to a batch whose waiting period has ended.
spec fn Planner.gains_a_success(self, id: BatchId, results: Results, now: Moment) -> Bool {
  @find_batch(id) is some(batch)
    and results.successes > batch.successes
    and @has_waited_for(batch, now)
}

// Whether this is `silent`, with each of its overdue subjects reported as a failure.
spec fn Planner.has_failed_the_overdue_of(self, silent: Planner, now: Moment) -> Bool {
  identical(self, Planner { ..silent, ledgers: @ledgers })
    and @ledgers.size == silent.ledgers.size
    and every at, ledger in silent.ledgers {
      @ledgers[at].population == ledger.population
        and @ledgers[at].usual_per_million == ledger.usual_per_million
        and @ledgers[at].reserved == ledger.reserved
        and @ledgers[at].batches.size == ledger.batches.size
        and every number, batch in ledger.batches {
          @ledgers[at].batches[number].exposed_at == batch.exposed_at
            and @ledgers[at].batches[number].size == batch.size
            and @ledgers[at].batches[number].successes == batch.successes
            and @ledgers[at].batches[number].failures == batch.failures + @overdue_of(batch, now)
        }
    }
}
