// What the caller reports: who got the change, and how they fared.

part of ramp

// Names a batch. Each segment numbers its batches from 0. It doesn't name its ramp, so another
// planner that has such a batch accepts it.
pub data BatchId { segment: Text, number: Int }

// A batch's totals so far. Subjects who are in neither count are overdue once its waiting period
// has ended, and the estimate then takes them for failures.
pub data Results { successes: Int, failures: Int }

// Records that `count` more subjects got the change. Their waiting period starts at `at`, so if
// they got it over some time, pass the end of that time. Each call adds a batch, so it's never safe
// to repeat.
pub fn Planner.record_exposure(edit self, segment: Str, count: Int, at: Moment) -> BatchId
    fails Problem {
  // Only a bad name or count is refused, and never an exposure that wasn't granted or is halted.
  claim succeeds
    == (count >= 0
      and (old @ledgers).any(before => before.name == segment and is_count(before.exposed + count)))
  claim if succeeds {
    @find_batch(result) is some(batch)
      and batch.exposed_at == at
      and batch.size == count
      and batch.successes == 0
      and batch.failures == 0
  }

  // It adds that one batch, and uses up no more than its size of that segment's grant.
  claim if succeeds {
    result.segment == segment and every i, before in old @ledgers {
      if before.name == segment {
        result.number == before.batches.size
          and @ledgers[i].batches.size == before.batches.size + 1
          and @ledgers[i].batches[..result.number] == before.batches
          and @ledgers[i].reserved == max(before.reserved - count, 0)
      } else {
        identical(@ledgers[i], before)
      }
    }
  }

  index = @index_of(segment)
  number = @expose_keeping_spent(index, count, at)
  BatchId { segment, number }
}

// Sets a batch's totals. A failure counts at once, and a success once the batch's waiting period
// has ended. A later report may turn successes into failures. Only the latest report is safe to
// repeat, since an older one with as many failures takes back the successes that came after it.
pub fn Planner.record_results(edit self, batch: BatchId, results: Results) fails Problem {
  claim succeeds
    == ((old self).find_batch(batch) is some(before)
      and results.successes >= 0
      and results.failures >= before.failures
      and results.successes + results.failures <= before.size)
  claim if succeeds {
    @find_batch(batch) is some(after)
      and after.successes == results.successes
      and after.failures == results.failures
  }

  // No other batch is changed, and none is added.
  claim every at, before in old @ledgers {
    @ledgers[at].batches.size == before.batches.size and every number, other in before.batches {
      (before.name == batch.segment and number == batch.number)
        or @ledgers[at].batches[number] == other
    }
  }

  // Only a new success that has matured can make a stage larger. A failure can't, nor an early
  // success.
  claim every now: Moment {
    if not (old self).gains_a_success(batch, results, now) {
      every at in 0..@ledgers.size {
        headcount_in(@preview(now), at) <= headcount_in((old self).preview(now), at)
      }
    }
  } by {
    if not (old self).gains_a_success(batch, results, now) {
      prove @excess() >= (old self).excess()
      no_better_no_larger(old self, self, now)
    }
  }

  index = @index_of(batch.segment)
  @ledgers[index].report(batch.number, results.successes, results.failures)
}

// Returns a batch as it was last reported, whether or not it has matured.
pub fn Planner.find_batch(self, id: BatchId) -> Batch? {
  claim if not @has_segment(id.segment) { result is none }
  claim every ledger in @ledgers {
    if ledger.name == id.segment { result == ledger.batches.get(id.number) }
  }

  index = try @ledgers.find_where(ledger => ledger.name == id.segment)
  try @ledgers[index].batches.get(id.number)
}
