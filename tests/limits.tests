// What the rules permit, and a user might not expect.

import ramp { Planner, Policy, Results, Segment }

const start = Moment.epoch()

fn run_batch(edit planner: Planner, segment: Str, size: Int, results: Results, at: Moment) {
  planner.record_results(planner.record_exposure(segment, size, at), results)
}

// Asks until there's no stage, and returns each stage's total headcount.
fn stages_after(risky: Results) -> List<Int> {
  var planner = Planner.new(Policy { allowance: 3, waiting_period: 24h }, [
    Segment { name: "risky" },
    Segment { name: "safe" },
  ])

  run_batch(edit planner, "risky", 12, risky, start)
  run_batch(edit planner, "safe", 3000, Results { successes: 3000, failures: 0 }, start)
  var totals = List<Int>()
  while planner.next_stage(start + 24h) is :stage(grants) {
    totals.push(grants.sum(grant => grant.headcount))
  }

  expect planner.status(start + 24h).remaining >= 0.0
  totals
}

test "a failure shrinks the next stage, but what it leaves unused can go to the one after" {
  expect stages_after(Results { successes: 12, failures: 0 }) == [1008]
  expect stages_after(Results { successes: 11, failures: 1 }) == [1001, 462]
}
