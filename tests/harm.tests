// The allowance limits an estimate. This looks at the failures that really happen.

import ramp { Planner, Policy, Results, Segment }
import random

// Runs an endless ramp of a change that fails at this rate, and returns its failures at the halt.
fn failures_by_the_halt(allowance: Int, rate: F64, edit rng: random.Rng) -> Int {
  var planner = Planner.new(Policy { allowance, waiting_period: 0s }, [Segment { name: "all" }])
  var total = 0
  while planner.next_stage(Moment.epoch()) is :stage(grants) {
    count = grants[0].headcount
    failures = List.filled_by(count, _ => rng.float()).count(roll => roll < rate)
    batch = planner.record_exposure("all", count, Moment.epoch())
    planner.record_results(batch, Results { successes: count - failures, failures })
    total += failures
  }

  expect planner.halted() == :allowance_spent
  total
}

test "a bad change does about as much harm as was allowed" {
  rate = each(0.02, 0.2, 0.9)
  var rng = random.new(7), total = 0
  for _ in 0..200 { total += failures_by_the_halt(20, rate, edit rng) }
  expect total <= 200 * 21
}

test "a change that always fails does exactly as much" (allowance: u8) {
  var rng = random.new(7)
  expect failures_by_the_halt(allowance, 1.0, edit rng) == allowance
}

// Draws the gaps between failures, which is quicker than a roll for each subject.
fn failures_among(count: Int, rate: F64, edit rng: random.Rng) -> Int {
  var failures = 0, reached = 0.0
  loop {
    reached += ((1.0 - rng.float()).ln() / (1.0 - rate).ln()).floor() + 1.0
    if reached > F64(count) { return failures }
    failures += 1
  }
}

// Counts the ramps that finish, in a service of 700,000 subjects of whom 0.5% usually fail. `rate`
// is how many fail with the change.
fn ramps_finished(ramps: Int, allowance: Int, rate: F64) -> Int {
  var rng = random.new(7), finished = 0
  for _ in 0..ramps {
    var planner = Planner.new(Policy { allowance, waiting_period: 0s }, [
      Segment { name: "all", population: 700_000, usual_per_million: 5000 },
    ])

    while planner.next_stage(Moment.epoch()) is :stage(grants) {
      count = grants[0].headcount
      failures = failures_among(count, rate, edit rng)
      batch = planner.record_exposure("all", count, Moment.epoch())
      planner.record_results(batch, Results { successes: count - failures, failures })
    }

    if planner.preview(Moment.epoch()) == :done {
      finished += 1
    } else {
      expect planner.halted() == :allowance_spent
    }
  }

  finished
}

test "a harmless change finishes if the allowance covers chance, and a worse one still halts" {
  expect 100 <= ramps_finished(200, 50, 0.005) <= 140
  expect ramps_finished(200, 200, 0.005) >= 198
  expect ramps_finished(200, 200, 0.006) == 0
}

test "with a usual rate, a change that always fails still harms about as many as were allowed" {
  var planner = Planner.new(Policy { allowance: 200, waiting_period: 0s }, [
    Segment { name: "all", population: 700_000, usual_per_million: 5000 },
  ])

  while planner.next_stage(Moment.epoch()) is :stage(grants) {
    batch = planner.record_exposure("all", grants[0].headcount, Moment.epoch())
    planner.record_results(batch, Results { successes: 0, failures: grants[0].headcount })
  }

  expect planner.halted() == :allowance_spent
  expect planner.status(Moment.epoch()).segments[0].failures == 201
}
