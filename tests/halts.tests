// How a halt starts, how long it holds, and how it is cleared.

import ramp { Grant, Results, Segment }
import ./helpers {
  end, excesses, fifty_failed_in_ten_thousand, phone, planner_for, restored, run_batch, stage_of,
  start, trillion, web,
}

// A spent allowance.

test "it halts when the failures reach the allowance" {
  var planner = planner_for(3)
  _ = run_batch(edit planner, "web", 1000, 2)
  expect planner.preview(end) is :stage(_)
  _ = run_batch(edit planner, "web", 0, 1)
  expect planner.next_stage(end) == :halt(:allowance_spent)
  expect planner_for(0).preview(start) == :halt(:allowance_spent)
}

test "a spent allowance stays spent when the excess falls, until an allowance is named" {
  var planner = planner_for(5, [Segment { ..web, usual_per_million: 10_000 }])
  batch = run_batch(edit planner, "web", 145, 5)
  expect excesses(planner) == [4] and planner.status(end).remaining == 1.5
  expect "{planner.preview(end)}" == "stage: web +18"
  planner.record_results(batch, Results { successes: 144, failures: 6 })
  expect excesses(planner) == [5] and planner.preview(end) == :halt(:allowance_spent)
  expect planner.clear_halt(5) fails :allowance_still_spent

  if each(false, true) { planner = restored(planner) }
  _ = run_batch(edit planner, "web", 1000, 0)
  expect excesses(planner) == [0] and planner.preview(end) == :halt(:allowance_spent)
  planner = restored(planner)
  expect planner.preview(end) == :halt(:allowance_spent)
  expect planner.clear_halt() fails :allowance_still_spent

  planner.halt("slow")
  expect planner.preview(end) == :halt(:requested("slow"))
  expect planner.clear_halt(5) fails :allowance_spent_too
  planner.clear_halt()
  planner.clear_halt(5)
  expect "{planner.preview(end)}" == "stage: web +3440"
}

test "a lower rate can spend the allowance, and a higher one ends no halt" {
  var planner = fifty_failed_in_ten_thousand()
  planner.set_usual_rate("web", 100)
  expect excesses(planner) == [49] and planner.halted() is none
  planner.set_usual_rate("web", each(99, 0))
  expect excesses(planner) == [50] and planner.halted() == :allowance_spent

  is_requested = each(false, true)
  if is_requested { planner.halt("slow") }
  for usual in [5000, 999_999, 5000] {
    planner.set_usual_rate("web", usual)
    planner = restored(planner)
    expect excesses(planner) == [0]
    expect planner.halted() == if is_requested { :requested("slow") } else { :allowance_spent }
    if is_requested {
      expect planner.clear_halt(50) fails :allowance_spent_too
    } else {
      expect planner.clear_halt() fails :allowance_still_spent
    }
  }

  if is_requested { planner.clear_halt() }
  planner.clear_halt(50)
  expect "{planner.preview(end)}" == "stage: web +24594"
}

test "the order of two corrections decides whether the allowance is spent" {
  var planner = planner_for(10, [Segment { ..web, usual_per_million: 10_000 }, phone])
  _ = run_batch(edit planner, "web", 990, 10)
  _ = run_batch(edit planner, "phone", 994, 6)
  lower = ("web", 5000)
  higher = ("phone", 6000)
  (corrections, answer) = each(
    ([lower, higher], "halt: the allowance is spent"),
    ([higher, lower], "stage: web +190, phone +221"),
  )

  for (segment, usual) in corrections { planner.set_usual_rate(segment, usual) }
  expect excesses(planner) == [5, 0] and planner.status(end).remaining == 5.0
  expect "{planner.next_stage(end)}" == answer
}

// Requested halts.

test "a requested halt outlasts time and good news, until it's cleared" {
  var planner = planner_for(10)
  planner.halt("latency")
  planner.halt("errors")
  _ = run_batch(edit planner, "web", 300, 0)
  expect planner.next_stage(start + 1000h) == :halt(:requested("latency"))
  planner.clear_halt()
  expect planner.next_stage(start + 1000h) == :halt(:requested("errors"))
  planner.clear_halt()
  expect planner.next_stage(start + 1000h) == stage_of(1000)
}

test "each reason is a halt of its own, and the oldest is shown" {
  var planner = planner_for(10)
  for reason in ["slow", "data loss", "slow"] { planner.halt(reason) }
  planner = restored(planner)
  expect planner.next_stage(start) == :halt(:requested("slow"))
  planner.clear_halt()
  expect planner.next_stage(start) == :halt(:requested("data loss"))
  planner.clear_halt()
  expect planner.next_stage(start) == stage_of(10)
  expect planner.clear_halt() fails :not_halted
}

test "a reason that's requested again after it was cleared is the newest" {
  var planner = planner_for(10)
  for reason in ["slow", "errors"] { planner.halt(reason) }
  planner.clear_halt()
  planner.halt("slow")
  for reason in ["errors", "slow"] {
    expect planner.next_stage(end) == :halt(:requested(reason))
    planner.clear_halt()
  }

  expect planner.next_stage(end) == stage_of(10)
}

test "a halt takes no grant back, and what happens during it is recorded" {
  var planner = planner_for(10)
  _ = planner.next_stage(start)
  planner.halt("latency")
  _ = run_batch(edit planner, "web", 3, 1)
  planner.clear_halt()
  expect planner.outstanding(start).unused_grants == [Grant { segment: "web", headcount: 6 }]
  expect planner.status(start).segments[0].failures == 1
}

// Clearing a halt.

test "the allowance is fixed while there's no halt" {
  var planner = planner_for(2)
  expect planner.clear_halt(new_allowance: 50) fails :not_halted
}

test "a new allowance ends only the requested halt that's shown" {
  var planner = planner_for(3)
  planner.halt("slow")
  planner.halt("data loss")
  _ = run_batch(edit planner, "web", 0, 2)
  expect planner.clear_halt(2) fails :allowance_still_spent
  expect planner.halted() == :requested("slow")
  planner.clear_halt(10)
  expect planner.status(start).allowance == 10
  expect planner.halted() == :requested("data loss")
  planner.clear_halt()
  expect planner.next_stage(start) == stage_of(8)
}

test "requested halts are cleared one by one, and only then a spent allowance" {
  var planner = planner_for(10), now = start + 24h
  for reason in ["slow", "errors"] { planner.halt(reason) }
  _ = run_batch(edit planner, "web", 88, 12)
  for reason in ["slow", "errors"] {
    expect planner.clear_halt(20) fails :allowance_spent_too
    expect planner.halted() == :requested(reason)
    planner.clear_halt()
  }

  expect planner.halted() == :allowance_spent
  expect planner.clear_halt(12) fails :allowance_still_spent
  planner.clear_halt(20)
  expect planner.preview(now) == stage_of(34)

  // Nothing is spent now, so an allowance may be named.
  planner.halt("slow")
  planner.clear_halt(30)
  expect planner.preview(now) == stage_of(76)
}

test "clearing a spent allowance takes one above the excess failures, which still count" {
  var planner = planner_for(2)
  _ = run_batch(edit planner, "web", 0, 3)
  planner.halt("looking into it")
  expect planner.clear_halt(each(3, 5)) fails :allowance_spent_too
  expect planner.clear_halt(each(-1, trillion + 1)) fails :count_out_of_range(_)
  expect planner.halted() == :requested("looking into it")
  planner.clear_halt()

  expect planner.clear_halt() fails :allowance_still_spent
  expect planner.clear_halt(new_allowance: 3) fails :allowance_still_spent
  expect planner.clear_halt(new_allowance: -1) fails :count_out_of_range(-1)
  expect planner.halted() == :allowance_spent
  planner.clear_halt(new_allowance: 5)
  expect planner.next_stage(start) == stage_of(2)
}

test "a caller who only tops up a spent allowance never ends a requested halt" {
  var planner = planner_for(2)
  is_requested_first = each(true, false)
  if is_requested_first { planner.halt("data loss") }
  _ = run_batch(edit planner, "web", 0, 2)
  if not is_requested_first { planner.halt("data loss") }

  if planner.next_stage(start) == :halt(:allowance_spent) { planner.clear_halt(new_allowance: 10) }
  expect planner.next_stage(start) == :halt(:requested("data loss"))
}

test "an allowance that was spent behind a requested halt is shown before it can be cleared" {
  var planner = planner_for(5, [Segment { ..web, usual_per_million: 10_000 }])
  planner.halt("slow")
  _ = run_batch(edit planner, "web", 144, 6)
  _ = run_batch(edit planner, "web", 1000, 0)
  expect planner.preview(end) == :halt(:requested("slow"))
  expect planner.clear_halt(5) fails :allowance_spent_too

  planner.clear_halt()
  expect planner.preview(end) == :halt(:allowance_spent)
  planner = restored(planner)
  expect planner.preview(end) == :halt(:allowance_spent)
  expect planner.clear_halt() fails :allowance_still_spent
  planner.clear_halt(5)
  expect "{planner.next_stage(end)}" == "stage: web +3440"
}

test "a refusal to clear a halt asks for an allowance above the excess, and not the failures" {
  var planner = planner_for(50, [Segment { ..web, usual_per_million: 5000 }])
  _ = run_batch(edit planner, "web", 19_900, 100)
  for usual in [500, 5000] { planner.set_usual_rate("web", usual) }
  expect planner.halted() == :allowance_spent and excesses(planner) == [0]
  expect planner.clear_halt(each(none, 0)) fails problem
    and "{problem}" == "to clear the halt, name an allowance above the excess failures"

  planner.clear_halt(50)
  expect "{planner.next_stage(end)}" == "stage: web +36363"
}

type Usual = Int where 0 <= it <= 999_999

test "a refusal names just the number that a new allowance has to be above" (
  outcomes: [(u8, u8, Usual); 2],
) {
  names = ["web", "phone"]
  var planner = planner_for(0, names.map(name => Segment { name }))
  for at, (successes, failures, usual) in outcomes {
    _ = run_batch(edit planner, names[at], successes, failures)
    planner.set_usual_rate(names[at], usual)
  }

  var refusal = ""
  planner.clear_halt() catch problem { refusal = "{problem}" }
  expect refusal.contains("above the excess failures")
  excess = excesses(planner).sum()
  expect planner.clear_halt(excess) fails :allowance_still_spent
  planner.clear_halt(excess + 1)
  expect planner.halted() is none
}
