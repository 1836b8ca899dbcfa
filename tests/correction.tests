// Ramps whose usual rates are corrected along the way.

import ramp { Grant, Segment }
import ./helpers { end, excesses, fifty_failed_in_ten_thousand, phone, planner_for, run_batch, web }

test "a usual rate can be set, and taken back to 0" {
  var planner = planner_for(10)
  expect "{planner.preview(end)}" == "stage: web +10"
  for (usual, answer) in [(100_000, "stage: web +11"), (0, "stage: web +10")] {
    planner.set_usual_rate("web", usual)
    expect planner.status(end).segments[0].usual_per_million == usual
    expect "{planner.preview(end)}" == answer
  }
}

test "an unknown segment is refused, and then a rate that's out of range" {
  var planner = planner_for(10)
  before = planner
  usual = each(-1, 1_000_000)
  expect planner.set_usual_rate("web", usual) fails :usual_rate_out_of_range(refused)
    and refused == usual
  expect planner.set_usual_rate("tablet", each(5000, -1)) fails :unknown_segment("tablet")
  expect planner == before
}

test "a correction covers the subjects who already have the change" {
  var planner = fifty_failed_in_ten_thousand()
  for (usual, excess, remaining, answer) in [
    (4000, 10, 40.0, "stage: web +13188"),
    (6000, 0, 50.0, "stage: web +58083"),
    (5000, 0, 50.0, "stage: web +24594"),
  ] {
    planner.set_usual_rate("web", usual)
    status = planner.status(end)
    expect status.segments[0].pessimistic_rate == 0.007033
    expect excesses(planner) == [excess] and status.remaining == remaining
    expect "{planner.preview(end)}" == answer
  }
}

test "a correction covers a grant, which may then no longer fit" {
  var planner = fifty_failed_in_ten_thousand()
  expect "{planner.next_stage(end)}" == "stage: web +24594"

  planner.set_usual_rate("web", 4000)
  expect planner.status(end).remaining == -34.593602
  expect planner.preview(end) is :wait(wait)
    and wait.unused_grants == [Grant { segment: "web", headcount: 24_594 }]
    and wait.stop_exposing

  planner.set_usual_rate("web", 6000)
  expect planner.status(end).remaining == 34.594398
  expect "{planner.preview(end)}" == "stage: web +33489"
}

test "a correction leaves the other segments' rates and excess failures alone" {
  var planner = planner_for(20, [Segment { ..web, population: 100_000 }, phone])

  _ = run_batch(edit planner, "web", 1990, 10)
  _ = run_batch(edit planner, "phone", 98, 2)
  expect planner.status(end).remaining == 8.0
  expect "{planner.preview(end)}" == "stage: web +385, phone +47"

  planner.set_usual_rate("web", 5000)
  expect planner.status(end).segments.map(segment => segment.usual_per_million) == [5000, 0]
  expect excesses(planner) == [0, 2] and planner.status(end).remaining == 18.0
  expect "{planner.preview(end)}" == "stage: web +1674, phone +106"
}
