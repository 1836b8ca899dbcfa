// Ramps whose subjects sometimes fail with no change at all.

import ramp { Grant, Results, Segment }
import ./helpers {
  end, excesses, fifty_failed_in_ten_thousand, phone, planner_for, run_batch, start, web,
}

test "an untried subject costs 1, less the usual rate" {
  var planner = planner_for(10, [Segment { ..web, usual_per_million: 100_000 }])
  expect "{planner.next_stage(end)}" == "stage: web +11"
  expect planner.status(end).remaining == 0.1
  expect "{planner.preview(end)}" == "wait for 11 granted in web"

  planner = planner_for(1, [Segment { ..web, usual_per_million: 999_999 }])
  expect "{planner.preview(end)}" == "stage: web +1000000"
}

test "only the failures above the usual rate use up the allowance" {
  var planner = planner_for(50, [Segment { ..web, population: 500_000, usual_per_million: 5000 }])
  batch = planner.record_exposure("web", 10_000, start)
  for (failures, rate, excess, remaining, answer) in [
    (40, 0.00585, 0, 50.0, "stage: web +70588"),
    (50, 0.007033, 0, 50.0, "stage: web +24594"),
    (70, 0.00935, 20, 30.0, "stage: web +6896"),
    (100, 0.01275, 50, 0.0, "halt: the allowance is spent"),
  ] {
    planner.record_results(batch, Results { successes: 10_000 - failures, failures })
    status = planner.status(end)
    shown = status.segments[0]
    expect shown.failures == failures and shown.pessimistic_rate == rate
    expect shown.excess_failures == excess and status.remaining == remaining
    expect "{planner.preview(end)}" == answer
  }
}

test "the usual rate doesn't excuse subjects who are still in their waiting period" {
  var planner = planner_for(50, [Segment { ..web, population: 500_000, usual_per_million: 5000 }])
  _ = run_batch(edit planner, "web", 9960, 40)
  expect planner.status(end - 1us).remaining == -9900.0
  expect planner.preview(end - 1us) is :wait(wait) and wait.until == end
}

test "one more failure stops a grant that took all that remained" {
  var planner = planner_for(50, [Segment { ..web, population: 500_000, usual_per_million: 5000 }])
  batch = run_batch(edit planner, "web", 9950, 50)
  expect "{planner.next_stage(end)}" == "stage: web +24594"
  expect planner.preview(end) is :wait(wait) and not wait.stop_exposing

  planner.record_results(batch, Results { successes: 9949, failures: 51 })
  expect planner.status(end).remaining == -3.8771
  expect planner.preview(end) is :wait(wait) and wait.stop_exposing
  planner.release("web")
  expect "{planner.preview(end)}" == "stage: web +22790"
}

test "a segment that does better than usual gets everybody, but pays for no other's harm" {
  var planner =
    planner_for(10, [Segment { ..web, population: 100_000, usual_per_million: 10_000 }, phone])

  _ = run_batch(edit planner, "web", 19_950, 50)  // That's 150 fewer than usual.
  phones = planner.record_exposure("phone", 100, start)
  planner.record_results(phones, Results { successes: 88, failures: 0 })
  expect planner.status(end).segments[1].overdue == 12 and planner.status(end).remaining == -2.0
  expect planner.preview(end) is :wait(wait) and wait.missing_results == [phones]

  for (successes, failures, remaining, answer) in [
    (90, 0, 0.0, "wait for the results of 1 batch"),
    (91, 0, 1.0, "stage: web +80000, phone +0"),
    (94, 6, 4.0, "stage: web +80000, phone +13"),
    (90, 10, 0.0, "halt: the allowance is spent"),
  ] {
    planner.record_results(phones, Results { successes, failures })
    expect planner.status(end).remaining == remaining
    expect "{planner.preview(end)}" == answer
  }
}

// Correcting a usual rate.

test "a usual rate can be set, and taken back to 0" {
  var planner = planner_for(10)
  expect "{planner.preview(end)}" == "stage: web +10"
  for (usual, answer) in [(100_000, "stage: web +11"), (0, "stage: web +10")] {
    planner.set_usual_rate("web", usual)
    expect planner.status(end).segments[0].usual_per_million == usual
    expect "{planner.preview(end)}" == answer
  }
}

test "an unknown segment is refused, and then a rate that's out of range" {
  var planner = planner_for(10)
  before = planner
  usual = each(-1, 1_000_000)
  expect planner.set_usual_rate("web", usual) fails :usual_rate_out_of_range(refused)
    and refused == usual
  expect planner.set_usual_rate("tablet", each(5000, -1)) fails :unknown_segment("tablet")
  expect planner == before
}

test "a correction covers the subjects who already have the change" {
  var planner = fifty_failed_in_ten_thousand()
  for (usual, excess, remaining, answer) in [
    (4000, 10, 40.0, "stage: web +13188"),
    (6000, 0, 50.0, "stage: web +58083"),
    (5000, 0, 50.0, "stage: web +24594"),
  ] {
    planner.set_usual_rate("web", usual)
    status = planner.status(end)
    expect status.segments[0].pessimistic_rate == 0.007033
    expect excesses(planner) == [excess] and status.remaining == remaining
    expect "{planner.preview(end)}" == answer
  }
}

test "a correction covers a grant, which may then no longer fit" {
  var planner = fifty_failed_in_ten_thousand()
  expect "{planner.next_stage(end)}" == "stage: web +24594"

  planner.set_usual_rate("web", 4000)
  expect planner.status(end).remaining == -34.593602
  expect planner.preview(end) is :wait(wait)
    and wait.unused_grants == [Grant { segment: "web", headcount: 24_594 }]
    and wait.stop_exposing

  planner.set_usual_rate("web", 6000)
  expect planner.status(end).remaining == 34.594398
  expect "{planner.preview(end)}" == "stage: web +33489"
}

test "a correction leaves the other segments' rates and excess failures alone" {
  var planner = planner_for(20, [Segment { ..web, population: 100_000 }, phone])

  _ = run_batch(edit planner, "web", 1990, 10)
  _ = run_batch(edit planner, "phone", 98, 2)
  expect planner.status(end).remaining == 8.0
  expect "{planner.preview(end)}" == "stage: web +385, phone +47"

  planner.set_usual_rate("web", 5000)
  expect planner.status(end).segments.map(segment => segment.usual_per_million) == [5000, 0]
  expect excesses(planner) == [0, 2] and planner.status(end).remaining == 18.0
  expect "{planner.preview(end)}" == "stage: web +1674, phone +106"
}
