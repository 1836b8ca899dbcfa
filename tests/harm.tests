// The allowance limits an estimate. This looks at the failures that really happen.

import ramp { Planner, Policy, Results, Segment }
import random

// Runs an endless ramp of a change that fails at this rate, and returns its failures at the halt.
fn failures_by_the_halt(allowance: Int, rate: F64, edit rng: random.Rng) -> Int {
  var planner = Planner.new(Policy { allowance, waiting_period: 0s }, [Segment { name: "all" }])
  var total = 0
  while planner.next_stage(Moment.epoch()) is :stage(grants) {
    count = grants[0].headcount
    failures = List.filled_by(count, _ => rng.float()).count(roll => roll < rate)
    batch = planner.record_exposure("all", count, Moment.epoch())
    planner.record_results(batch, Results { successes: count - failures, failures })
    total += failures
  }

  expect planner.halted() == :allowance_spent
  total
}

test "a bad change does about as much harm as was allowed" {
  rate = each(0.02, 0.2, 0.9)
  var rng = random.new(7), total = 0
  for _ in 0..200 { total += failures_by_the_halt(20, rate, edit rng) }
  expect total <= 200 * 21
}

test "a change that always fails does exactly as much" (allowance: u8) {
  var rng = random.new(7)
  expect failures_by_the_halt(allowance, 1.0, edit rng) == allowance
}
