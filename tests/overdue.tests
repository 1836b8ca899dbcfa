// Subjects whose waiting period has ended with no result.

import ramp { Results, Segment, SegmentStatus }
import ./helpers {
  end, excesses, phone, planner_for, run_batch, stage_of, start, wait_for_results, web,
}

test "a subject is overdue from the end of its waiting period, until it has a result" {
  var planner = planner_for(20, [Segment { ..web, population: 1_000_000 }])
  batch = planner.record_exposure("web", 20, start)
  planner.record_results(batch, Results { successes: 4, failures: 0 })
  expect planner.preview(end - 1us) is :wait(wait) and wait.until == end
  expect planner.status(end - 1us).segments[0] is SegmentStatus { overdue: 0, unsettled: 20, .. }

  late = planner.status(end)
  expect late.segments[0] is SegmentStatus { overdue: 16, failures: 0, unsettled: 0, .. }
  expect late.segments[0].pessimistic_rate == 1.0 and late.remaining == 4.0
  expect planner.preview(end) == stage_of(4)

  planner.record_results(batch, Results { successes: 20, failures: 0 })
  heard = planner.status(end).segments[0]
  expect heard.overdue == 0 and heard.pessimistic_rate == 0.15
  expect planner.next_stage(end) == stage_of(133)
}

test "overdue subjects hold up every segment as failures would, but cause no halt" {
  var planner = planner_for(10, [web, phone])

  batch = planner.record_exposure("web", 300, start)
  planner.record_results(batch, Results { successes: 288, failures: 0 })
  late = planner.status(end)
  expect late.segments[0].overdue == 12 and late.segments[0].pessimistic_rate == 0.0783
  expect late.remaining == -2.0
  expect planner.next_stage(end) == wait_for_results([batch])

  expect planner.halted() is none
  expect planner.clear_halt() fails :not_halted

  for failures in [0, 2] {
    planner.record_results(batch, Results { successes: 298, failures })
    expect planner.status(end).remaining == 8.0
    expect "{planner.preview(end)}" == "stage: web +141, phone +4"
  }
}

test "overdue subjects don't keep a halt from being cleared, but do keep a ramp from being done" {
  var planner = planner_for(2, [Segment { ..web, population: 5 }])
  batch = planner.record_exposure("web", 5, start)
  planner.halt("latency")
  planner.clear_halt()
  expect planner.next_stage(end) is :wait(wait) and wait.missing_results == [batch]
  planner.record_results(batch, Results { successes: 4, failures: 1 })
  expect planner.next_stage(end) == :done
}

// Asks once a day. This share of each batch succeeds, and the rest is never heard from.
fn exposed_in_a_month(percent_heard: Int) -> Int {
  var planner = planner_for(20, [Segment { ..web, population: 1_000_000 }])
  for day in 0..30 {
    now = start + day * 24h
    answer = planner.next_stage(now)
    expect answer is not :halt(_)
    :stage(grants) = answer else continue
    size = grants[0].headcount
    batch = planner.record_exposure("web", size, now)
    successes = (size * percent_heard).ceil_div(100)
    planner.record_results(batch, Results { successes, failures: 0 })
  }

  planner.status(start).segments[0].exposed
}

test "silence stalls a ramp with no halt, even if one subject in five reports a success" {
  expect exposed_in_a_month(0) == 20
  expect exposed_in_a_month(20) == 52
}

test "silence releases nobody where bad news would halt, and stops a grant" {
  (phone_usual, remaining) = each((0, 0.0), (50_000, 0.5))
  var planner = planner_for(10, [
    Segment { ..web, population: 700_000, usual_per_million: 5000 },
    Segment { ..phone, usual_per_million: phone_usual },
  ])

  _ = run_batch(edit planner, "web", 600, 0)
  phones = planner.record_exposure("phone", 10, start)
  expect planner.status(end).remaining == remaining
  expect planner.next_stage(end) == wait_for_results([phones])

  planner.record_results(phones, Results { successes: 1, failures: 0 })
  expect "{planner.next_stage(end)}" == "stage: web +699400, phone +0"
  expect not planner.outstanding(end).stop_exposing

  planner.record_results(phones, Results { successes: 0, failures: 0 })
  expect planner.status(end).remaining == remaining
  expect planner.preview(end) is :wait(wait) and wait.stop_exposing
  expect planner.halted() is none
}

test "silence that would halt is a wait, even if the usual failures' fractions leave 1 or more" {
  segments = ["web", "phone", "tablet"].map(name => Segment { name, usual_per_million: 500_000 })
  var planner = planner_for(3, segments)
  batches = segments.map(segment => planner.record_exposure(segment.name, 1, start))
  expect planner.status(end).remaining == 1.5
  expect planner.preview(end) is :wait(wait) and wait.missing_results == batches
}

test "overdue subjects and grants add nothing to the excess, and take nothing from it" {
  var planner = planner_for(10, [Segment { ..web, usual_per_million: 5000 }])
  batch = planner.record_exposure("web", 2000, start)
  for (failures, overdue, excess) in [(0, 15, 0), (15, 0, 5)] {
    planner.record_results(batch, Results { successes: 1985, failures })
    expect planner.status(end).segments[0].overdue == overdue and excesses(planner) == [excess]
    expect planner.status(end).remaining == 5.0
    expect "{planner.preview(end)}" == "stage: web +571"
  }

  _ = planner.next_stage(end)
  expect excesses(planner) == [5]
}
