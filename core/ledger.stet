// The record of one segment: who was granted the change, who got it and when, and how they fared.

import json { Json }
import ./bound { Count, UsualPerMillion, max_count, million }
import ./problem { Problem, checked_count }
import ./sizing { Tally }

// Subjects who got the change at the same time, and the latest totals of their results.
pub data Batch { exposed_at: Moment, size: Count, successes: Count, failures: Count }
  where successes + failures <= size

pub fn Batch.has_matured(self, now: Moment, waiting_period: Duration) -> Bool {
  claim result == (now.micros() >= @exposed_at.micros() + waiting_period.micros())

  // A difference of times is exact, where a sum could be clamped.
  now - @exposed_at >= waiting_period
}

pub fn Batch.unreported(self) -> Count { @size - @successes - @failures }

pub type Ledger {
  pub readonly name: Text,
  pub readonly population: Count,
  pub readonly usual_per_million: UsualPerMillion,
  // Subjects who were granted the change, and haven't been reported as exposed.
  pub readonly reserved: Count,
  pub readonly exposed: Count,
  // This is kept as a running total, so that checking for a halt doesn't visit every batch.
  pub readonly failures: Count,
  pub readonly batches: List<Batch>,
} where exposed + reserved <= max_count
  claim @exposed == @batches.sum(batch => batch.size)
  claim @failures == @batches.sum(batch => batch.failures)

// A ledger as it's saved, which is without its total of failures.
pub type SavedLedger {
  name: Text,
  population: Count,
  usual_per_million: UsualPerMillion = 0,
  reserved: Count,
  exposed: Count,
  batches: List<Batch>,
} where exposed + reserved <= max_count
  claim @exposed == @batches.sum(batch => batch.size)

pub SavedLedger is Json { omits_defaults = true }

pub Ledger is StandIn {
  is_lossless = true

  fn stand_in(self) -> SavedLedger {
    SavedLedger {
      name: @name,
      population: @population,
      usual_per_million: @usual_per_million,
      reserved: @reserved,
      exposed: @exposed,
      batches: @batches,
    }
  }

  fn from_stand_in(take saved: SavedLedger) -> Ledger? {
    SavedLedger { name, population, usual_per_million, reserved, exposed, batches } = take saved
    proof sum_le(batches, batch => batch.failures, batch => batch.size)
    failures = batches.sum(batch => batch.failures)
    Ledger { name, population, usual_per_million, reserved, exposed, failures, batches }
  }
}

pub fn Ledger.new(name: Str, population: Count, usual_per_million: UsualPerMillion) -> Ledger {
  Ledger { name, population, usual_per_million, reserved: 0, exposed: 0, failures: 0, batches: [] }
}

// A failure counts as soon as it's reported, but a success only once its batch has matured. From
// then on, a subject who is neither is overdue.
pub fn Ledger.tally(self, now: Moment, waiting_period: Duration) -> Tally {
  claim result.population == @population and result.committed == @exposed + @reserved
  claim result.usual_per_million == @usual_per_million
  claim result.failures == @batches.sum(batch => batch.failures)
  claim result.successes == @batches.sum(batch => {
    if batch.has_matured(now, waiting_period) { batch.successes } else { 0 }
  })

  claim result.overdue == @batches.sum(batch => {
    if batch.has_matured(now, waiting_period) { batch.unreported() } else { 0 }
  })

  var successes = 0, overdue = 0
  for at, batch in @batches {
    invariant successes == @batches[..at].sum(done => {
      if done.has_matured(now, waiting_period) { done.successes } else { 0 }
    })

    invariant overdue == @batches[..at].sum(done => {
      if done.has_matured(now, waiting_period) { done.unreported() } else { 0 }
    })

    if batch.has_matured(now, waiting_period) {
      successes += batch.successes
      overdue += batch.unreported()
    }
  }

  Tally {
    population: @population,
    usual_per_million: @usual_per_million,
    committed: @exposed + @reserved,
    successes,
    failures: @failures,
    overdue,
  }
}

pub fn Ledger.excess_failures(self) -> Count { @excess_of(@failures) }

// How many of these failures are beyond those that are usual among everybody who has the change.
// It's never below 0, so that one segment can't make up for another's failures.
pub fn Ledger.excess_of(self, failures: Count) -> Count {
  max(failures - @exposed * @usual_per_million / million, 0)
}

// Whether some of its subjects are still to be granted the change.
pub fn Ledger.has_room(self) -> Bool { @exposed + @reserved < @population }

// Whether using all of its unused grant would take the segment past its population.
pub fn Ledger.is_overgranted(self) -> Bool { @reserved > 0 and @exposed + @reserved > @population }

pub fn Ledger.reserve(edit self, headcount: Count) {
  require @exposed + @reserved + headcount <= max_count

  @reserved += headcount
}

pub fn Ledger.release(edit self) { @reserved = 0 }

pub fn Ledger.set_population(edit self, population: Count) { @population = population }

pub fn Ledger.set_usual_rate(edit self, usual: UsualPerMillion) { @usual_per_million = usual }

// Adds a batch and returns its number. The batch needn't have been granted, since refusing it would
// only hide subjects who already have the change.
pub fn Ledger.expose(edit self, count: Int, at: Moment) -> Int {
  claim fails == (count < 0 or old @exposed + count > max_count)
  claim if fails { identical(self, old self) }
  claim if succeeds {
    result == old @batches.size
      and @batches
        == old @batches + [Batch { exposed_at: at, size: count, successes: 0, failures: 0 }]
      and @reserved == max(old @reserved - count, 0)
  }

  size = checked_count(count)
  if @exposed + size > max_count { fail Problem.count_out_of_range(count) }
  @reserved = max(@reserved - size, 0)
  @exposed += size
  @batches.push(Batch { exposed_at: at, size, successes: 0, failures: 0 })
  @batches.size - 1
}

// Replaces a batch's totals. Failures can't fall, or a stale report could erase one.
pub fn Ledger.report(edit self, number: Int, successes: Int, failures: Int) {
  claim succeeds
    == (old @batches.get(number) is some(before)
      and successes >= 0
      and failures >= before.failures
      and successes + failures <= before.size)
  claim if fails { identical(self, old self) }
  claim if succeeds {
    @batches == (old @batches).with_item_at(number, Batch {
      ..(old @batches)[number],
      successes,
      failures,
    })
  }

  batch = @batches.get(number) else fail Problem.unknown_batch(number)
  if checked_count(successes) + checked_count(failures) > batch.size {
    fail Problem.too_many_results(batch.size)
  }

  if failures < batch.failures { fail Problem.fewer_failures(batch.failures) }
  @failures += failures - batch.failures
  @batches[number] = Batch { ..batch, successes, failures }
}
