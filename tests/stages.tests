// How large a stage is.

import ramp { Grant, Planner, Policy, Results, Segment }
import ./helpers { end, phone, planner_for, run_batch, stage_of, start, web }

test "stages grow as successes mature, until everybody has the change" {
  var planner = planner_for(10, [Segment { ..web, population: 1000 }]), now = start

  // Each is 10 / (3 / successes). Rates round up, so the fourth is just short of 620.
  for headcount in [10, 33, 143, 619, 195] {
    expect planner.next_stage(now) == stage_of(headcount)
    _ = run_batch(edit planner, "web", headcount, 0, now)
    now += 24h
    expect planner.next_stage(now - 1us) is :wait(_)
  }

  expect planner.next_stage(now) == :done
}

test "asking twice doesn't grant the same allowance twice, and a preview grants nothing" {
  var planner = planner_for(10)
  expect planner.preview(start) == stage_of(10)
  expect planner.next_stage(start) == stage_of(10)
  expect planner.next_stage(start + 1000h) is :wait(_)
}

test "a stage can overlap one that hasn't matured, if both fit" {
  var planner = planner_for(10)
  _ = run_batch(edit planner, "web", 300, 0)
  _ = run_batch(edit planner, "web", 400, 0, end)

  // The rate is 1%, so the 400 are charged as 4 bad outcomes.
  expect planner.next_stage(start + 25h) == stage_of(600)
}

test "a late failure shrinks the next stage" {
  var planner = planner_for(10)
  batch = run_batch(edit planner, "web", 300, 0)
  expect planner.preview(start + 48h) == stage_of(1000)
  planner.record_results(batch, Results { successes: 299, failures: 1 })
  expect planner.preview(start + 48h) == stage_of(418)
}

// Asks until there's no stage, and returns each stage's total headcount.
fn stages_after(risky: Results) -> List<Int> {
  var planner = planner_for(3, [Segment { name: "risky" }, Segment { name: "safe" }])

  _ = run_batch(edit planner, "risky", risky.successes, risky.failures)
  _ = run_batch(edit planner, "safe", 3000, 0)
  var totals = List<Int>()
  while planner.next_stage(end) is :stage(grants) {
    totals.push(grants.sum(grant => grant.headcount))
  }

  expect planner.status(end).remaining >= 0.0
  totals
}

test "a failure shrinks the next stage, but what it leaves unused can go to the one after" {
  expect stages_after(Results { successes: 12, failures: 0 }) == [1008]
  expect stages_after(Results { successes: 11, failures: 1 }) == [1001, 462]
}

test "each segment has its own rate" {
  var planner =
    Planner.new(Policy { allowance: 4, waiting_period: 0s, confidence: :p99 }, [web, phone])

  _ = run_batch(edit planner, "web", 461, 0)
  expect planner.next_stage(start)
    == :stage([Grant { segment: "web", headcount: 200 }, Grant { segment: "phone", headcount: 2 }])
}

test "a ramp can go on without a segment that went badly" {
  var planner = planner_for(10, [web, phone])

  _ = run_batch(edit planner, "web", 1, 4)
  planner.set_population("web", 0)
  expect planner.next_stage(end)
    == :stage([Grant { segment: "web", headcount: 0 }, Grant { segment: "phone", headcount: 6 }])
  expect planner.set_population("web", -1) fails :count_out_of_range(-1)
}

test "a ramp that's done goes on if its population grows, and halts on late failures" {
  var planner = planner_for(10, [Segment { ..web, population: 300 }])
  batch = planner.record_exposure("web", 300, start)
  for successes in [100, 300, 100, 300] {
    planner.record_results(batch, Results { successes, failures: 0 })
  }

  expect planner.next_stage(end) == :done
  planner.set_population("web", 2000)
  expect planner.preview(end) == stage_of(1000)

  planner.set_population("web", 300)
  planner.record_results(batch, Results { successes: 290, failures: 10 })
  expect planner.next_stage(end) == :halt(:allowance_spent)
}
