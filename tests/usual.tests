// Ramps whose subjects sometimes fail with no change at all.

import ramp { Results, Segment, Wait }
import ./helpers { end, excesses, phone, planner_for, run_batch, start, web }

test "an untried subject costs 1, less the usual rate" {
  var planner = planner_for(10, [Segment { ..web, usual_per_million: 100_000 }])
  expect "{planner.next_stage(end)}" == "stage: web +11"
  expect planner.status(end).remaining == 0.1
  expect "{planner.preview(end)}" == "wait for 11 granted in web"

  planner = planner_for(1, [Segment { ..web, usual_per_million: 999_999 }])
  expect "{planner.preview(end)}" == "stage: web +1000000"
}

test "only the failures above the usual rate use up the allowance" {
  var planner = planner_for(50, [Segment { ..web, population: 500_000, usual_per_million: 5000 }])
  batch = planner.record_exposure("web", 10_000, start)
  for (failures, rate, excess, remaining, answer) in [
    (40, 0.00585, 0, 50.0, "stage: web +70588"),
    (50, 0.007033, 0, 50.0, "stage: web +24594"),
    (70, 0.00935, 20, 30.0, "stage: web +6896"),
    (100, 0.01275, 50, 0.0, "halt: the allowance is spent"),
  ] {
    planner.record_results(batch, Results { successes: 10_000 - failures, failures })
    status = planner.status(end)
    shown = status.segments[0]
    expect shown.failures == failures and shown.pessimistic_rate == rate
    expect shown.excess_failures == excess and status.remaining == remaining
    expect "{planner.preview(end)}" == answer
  }
}

test "the usual rate doesn't excuse subjects who are still in their waiting period" {
  var planner = planner_for(50, [Segment { ..web, population: 500_000, usual_per_million: 5000 }])
  _ = run_batch(edit planner, "web", 9960, 40)
  expect planner.status(end - 1us).remaining == -9900.0
  expect planner.preview(end - 1us) is :wait(wait) and wait.until == end
}

test "one more failure stops a grant that took all that remained" {
  var planner = planner_for(50, [Segment { ..web, population: 500_000, usual_per_million: 5000 }])
  batch = run_batch(edit planner, "web", 9950, 50)
  expect "{planner.next_stage(end)}" == "stage: web +24594"
  expect planner.preview(end) is :wait(wait) and not wait.stop_exposing

  planner.record_results(batch, Results { successes: 9949, failures: 51 })
  expect planner.status(end).remaining == -3.8771
  expect planner.preview(end) is :wait(wait) and wait.stop_exposing
  planner.release("web")
  expect "{planner.preview(end)}" == "stage: web +22790"
}

test "a segment that does better than usual gets everybody, but pays for no other's harm" {
  var planner =
    planner_for(10, [Segment { ..web, population: 100_000, usual_per_million: 10_000 }, phone])

  _ = run_batch(edit planner, "web", 19_950, 50)  // That's 150 fewer than usual.
  phones = planner.record_exposure("phone", 100, start)
  planner.record_results(phones, Results { successes: 88, failures: 0 })
  expect planner.status(end).segments[1].overdue == 12 and planner.status(end).remaining == -2.0
  expect planner.preview(end) is :wait(wait) and wait.missing_results == [phones]

  for (successes, failures, remaining, answer) in [
    (90, 0, 0.0, "wait for the results of 1 batch"),
    (91, 0, 1.0, "stage: web +80000, phone +0"),
    (94, 6, 4.0, "stage: web +80000, phone +13"),
    (90, 10, 0.0, "halt: the allowance is spent"),
  ] {
    planner.record_results(phones, Results { successes, failures })
    expect planner.status(end).remaining == remaining
    expect "{planner.preview(end)}" == answer
  }
}

test "silence releases nobody where bad news would halt, and stops a grant" {
  (phone_usual, remaining) = each((0, 0.0), (50_000, 0.5))
  var planner = planner_for(10, [
    Segment { ..web, population: 700_000, usual_per_million: 5000 },
    Segment { ..phone, usual_per_million: phone_usual },
  ])

  _ = run_batch(edit planner, "web", 600, 0)
  phones = planner.record_exposure("phone", 10, start)
  expect planner.status(end).remaining == remaining
  expect planner.next_stage(end) == :wait(Wait {
    until: none,
    missing_results: [phones],
    unused_grants: [],
    stop_exposing: false,
  })

  planner.record_results(phones, Results { successes: 1, failures: 0 })
  expect "{planner.next_stage(end)}" == "stage: web +699400, phone +0"
  expect not planner.outstanding(end).stop_exposing

  planner.record_results(phones, Results { successes: 0, failures: 0 })
  expect planner.status(end).remaining == remaining
  expect planner.preview(end) is :wait(wait) and wait.stop_exposing
  expect planner.halted() is none
}

test "silence that would halt is a wait, even if the usual failures' fractions leave 1 or more" {
  segments = ["web", "phone", "tablet"].map(name => Segment { name, usual_per_million: 500_000 })
  var planner = planner_for(3, segments)
  batches = segments.map(segment => planner.record_exposure(segment.name, 1, start))
  expect planner.status(end).remaining == 1.5
  expect planner.preview(end) is :wait(wait) and wait.missing_results == batches
}

test "overdue subjects and grants add nothing to the excess, and take nothing from it" {
  var planner = planner_for(10, [Segment { ..web, usual_per_million: 5000 }])
  batch = planner.record_exposure("web", 2000, start)
  for (failures, overdue, excess) in [(0, 15, 0), (15, 0, 5)] {
    planner.record_results(batch, Results { successes: 1985, failures })
    expect planner.status(end).segments[0].overdue == overdue and excesses(planner) == [excess]
    expect planner.status(end).remaining == 5.0
    expect "{planner.preview(end)}" == "stage: web +571"
  }

  _ = planner.next_stage(end)
  expect excesses(planner) == [5]
}
