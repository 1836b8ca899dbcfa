// Ramps whose usual rates are corrected along the way.

import ramp { Grant, Planner, Segment }
import ./helpers { end, excesses, phone, planner_for, restored, run_batch, web }

test "a usual rate can be set, and taken back to 0" {
  var planner = planner_for(10)
  expect "{planner.preview(end)}" == "stage: web +10"
  for (usual, answer) in [(100_000, "stage: web +11"), (0, "stage: web +10")] {
    planner.set_usual_rate("web", usual)
    expect planner.status(end).segments[0].usual_per_million == usual
    expect "{planner.preview(end)}" == answer
  }
}

test "an unknown segment is refused, and then a rate that's out of range" {
  var planner = planner_for(10)
  before = planner
  usual = each(-1, 1_000_000)
  expect planner.set_usual_rate("web", usual) fails :usual_rate_out_of_range(refused)
    and refused == usual
  expect planner.set_usual_rate("tablet", each(5000, -1)) fails :unknown_segment("tablet")
  expect planner == before
}

fn fifty_failed_in_ten_thousand() -> Planner {
  var planner = planner_for(50, [Segment { ..web, population: 500_000, usual_per_million: 5000 }])
  _ = run_batch(edit planner, "web", 9950, 50)
  planner
}

test "a correction covers the subjects who already have the change" {
  var planner = fifty_failed_in_ten_thousand()
  for (usual, excess, remaining, answer) in [
    (4000, 10, 40.0, "stage: web +13188"),
    (6000, 0, 50.0, "stage: web +58083"),
    (5000, 0, 50.0, "stage: web +24594"),
  ] {
    planner.set_usual_rate("web", usual)
    status = planner.status(end)
    expect status.segments[0].pessimistic_rate == 0.007033
    expect excesses(planner) == [excess] and status.remaining == remaining
    expect "{planner.preview(end)}" == answer
  }
}

test "a correction covers a grant, which may then no longer fit" {
  var planner = fifty_failed_in_ten_thousand()
  expect "{planner.next_stage(end)}" == "stage: web +24594"

  planner.set_usual_rate("web", 4000)
  expect planner.status(end).remaining == -34.593602
  expect planner.preview(end) is :wait(wait)
    and wait.unused_grants == [Grant { segment: "web", headcount: 24_594 }]
    and wait.stop_exposing

  planner.set_usual_rate("web", 6000)
  expect planner.status(end).remaining == 34.594398
  expect "{planner.preview(end)}" == "stage: web +33489"
}

test "a correction leaves the other segments' rates and excess failures alone" {
  var planner = planner_for(20, [Segment { ..web, population: 100_000 }, phone])

  _ = run_batch(edit planner, "web", 1990, 10)
  _ = run_batch(edit planner, "phone", 98, 2)
  expect planner.status(end).remaining == 8.0
  expect "{planner.preview(end)}" == "stage: web +385, phone +47"

  planner.set_usual_rate("web", 5000)
  expect planner.status(end).segments.map(segment => segment.usual_per_million) == [5000, 0]
  expect excesses(planner) == [0, 2] and planner.status(end).remaining == 18.0
  expect "{planner.preview(end)}" == "stage: web +1674, phone +106"
}

test "a lower rate can spend the allowance, and a higher one ends no halt" {
  var planner = fifty_failed_in_ten_thousand()
  planner.set_usual_rate("web", 100)
  expect excesses(planner) == [49] and planner.halted() is none
  planner.set_usual_rate("web", each(99, 0))
  expect excesses(planner) == [50] and planner.halted() == :allowance_spent

  is_requested = each(false, true)
  if is_requested { planner.halt("slow") }
  for usual in [5000, 999_999, 5000] {
    planner.set_usual_rate("web", usual)
    planner = restored(planner)
    expect excesses(planner) == [0]
    expect planner.halted() == if is_requested { :requested("slow") } else { :allowance_spent }
    if is_requested {
      expect planner.clear_halt(50) fails :allowance_spent_too
    } else {
      expect planner.clear_halt() fails :allowance_still_spent
    }
  }

  if is_requested { planner.clear_halt() }
  planner.clear_halt(50)
  expect "{planner.preview(end)}" == "stage: web +24594"
}

test "a refusal to clear a halt asks for an allowance above the excess, and not the failures" {
  var planner = planner_for(50, [Segment { ..web, usual_per_million: 5000 }])
  _ = run_batch(edit planner, "web", 19_900, 100)
  for usual in [500, 5000] { planner.set_usual_rate("web", usual) }
  expect planner.halted() == :allowance_spent and excesses(planner) == [0]
  expect planner.clear_halt(each(none, 0)) fails problem
    and "{problem}" == "to clear the halt, name an allowance above the excess failures"

  planner.clear_halt(50)
  expect "{planner.next_stage(end)}" == "stage: web +36363"
}

type Usual = Int where 0 <= it <= 999_999

// Reads a refusal as its user would, and looks up the number that it says to go above.
fn number_named_in(refusal: Str, planner: Planner) -> Int {
  if refusal.contains("above the excess failures") { return excesses(planner).sum() }
  expect refusal.contains("above the failures")
  planner.status(end).segments.sum(segment => segment.failures)
}

test "a refusal names just the number that a new allowance has to be above" (
  outcomes: [(u8, u8, Usual); 2],
) {
  names = ["web", "phone"]
  var planner = planner_for(0, names.map(name => Segment { name }))
  for at, (successes, failures, usual) in outcomes {
    _ = run_batch(edit planner, names[at], successes, failures)
    planner.set_usual_rate(names[at], usual)
  }

  var refusal = ""
  planner.clear_halt() catch problem { refusal = "{problem}" }
  number = number_named_in(refusal, planner)
  expect planner.clear_halt(number) fails :allowance_still_spent
  planner.clear_halt(number + 1)
  expect planner.halted() is none
}
