// The terms for claims about what a wait lists, and when it ends.

part of ramp

spec fn is_for_nothing(wait: Wait) -> Bool {
  wait.until is none and wait.missing_results.size == 0 and wait.unused_grants.size == 0
}

spec fn unused_grants_in(ledgers: [Ledger]) -> [Grant] {
  ledgers
    .filter(ledger => ledger.reserved > 0)
    .map(ledger => Grant { segment: ledger.name, headcount: ledger.reserved })
}

spec fn has_subjects_for_its_grant(ledger: Ledger) -> Bool {
  ledger.reserved == 0 or subjects_in(ledger) <= ledger.population
}

// Whether the batch's waiting period has ended, and some of its subjects have no result.
spec fn Planner.lacks_results(self, batch: Batch, now: Moment) -> Bool {
  @has_waited_for(batch, now) and batch.successes + batch.failures < batch.size
}

spec fn Planner.is_missing(self, id: BatchId, now: Moment) -> Bool {
  any ledger in @ledgers {
    ledger.name == id.segment
      and ledger.batches.get(id.number) is some(batch)
      and @lacks_results(batch, now)
  }
}

// Whether the wait lists all that lack results, of the ledger's first `count` batches.
spec fn Planner.lists_missing(self, wait: Wait, ledger: Ledger, count: Int, now: Moment) -> Bool {
  every number, batch in ledger.batches {
    if number < count and @lacks_results(batch, now) {
      wait.missing_results.has(BatchId { segment: ledger.name, number })
    }
  }
}

// Whether the batch is in its waiting period, with some subject who may yet be a success.
spec fn Planner.is_maturing(self, batch: Batch, now: Moment) -> Bool {
  not @has_waited_for(batch, now) and batch.failures < batch.size
}

// Whether the wait ends no later than any of these batches that's maturing.
spec fn Planner.is_no_later(self, wait: Wait, batches: [Batch], now: Moment) -> Bool {
  every batch in batches {
    if @is_maturing(batch, now) {
      wait.until is some(end) and end <= batch.exposed_at + @waiting_period
    }
  }
}

spec fn Planner.ends_a_period(self, end: Moment, now: Moment) -> Bool {
  any ledger in @ledgers {
    any batch in ledger.batches {
      @is_maturing(batch, now) and end == batch.exposed_at + @waiting_period
    }
  }
}
