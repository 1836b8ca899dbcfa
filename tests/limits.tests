// What the rules permit, and a user might not expect.

import ramp { Results, Segment }
import ./helpers { end, planner_for, run_batch }

// Asks until there's no stage, and returns each stage's total headcount.
fn stages_after(risky: Results) -> List<Int> {
  var planner = planner_for(3, [Segment { name: "risky" }, Segment { name: "safe" }])

  _ = run_batch(edit planner, "risky", risky.successes, risky.failures)
  _ = run_batch(edit planner, "safe", 3000, 0)
  var totals = List<Int>()
  while planner.next_stage(end) is :stage(grants) {
    totals.push(grants.sum(grant => grant.headcount))
  }

  expect planner.status(end).remaining >= 0.0
  totals
}

test "a failure shrinks the next stage, but what it leaves unused can go to the one after" {
  expect stages_after(Results { successes: 12, failures: 0 }) == [1008]
  expect stages_after(Results { successes: 11, failures: 1 }) == [1001, 462]
}
