// What a wait is for, and when it says to stop using a grant.

import ramp { Grant, Results, Wait }
import ./helpers { end, phone, planner_for, run_batch, stage_of, start, web }

test "a wait says what it's waiting for" {
  var planner = planner_for(10)
  nothing = Wait { until: none, missing_results: [], unused_grants: [], stop_exposing: false }
  _ = planner.next_stage(start)
  expect planner.preview(start)
    == :wait(Wait { ..nothing, unused_grants: [Grant { segment: "web", headcount: 10 }] })

  // They're reported out of order.
  later = planner.record_exposure("web", 6, start + 2h)
  earlier = planner.record_exposure("web", 4, start)
  expect planner.preview(start + 3h) == :wait(Wait { ..nothing, until: start + 24h })
  expect planner.preview(end)
    == :wait(Wait { ..nothing, until: start + 26h, missing_results: [earlier] })
  expect planner.preview(start + 99h)
    == :wait(Wait { ..nothing, missing_results: [later, earlier] })
}

test "the unused part of a grant can be released" {
  var planner = planner_for(10)
  _ = planner.next_stage(start)
  _ = planner.record_exposure("web", 7, start)
  planner.release("web")
  expect planner.next_stage(start) == stage_of(3)
  expect planner.release("tv") fails :unknown_segment("tv")
}

test "a wait says to stop using a grant that no longer fits, which stays until it's released" {
  var planner = planner_for(10)
  batch = run_batch(edit planner, "web", 300, 0)
  now = start + 24h
  expect planner.next_stage(now) == stage_of(1000)
  expect planner.status(now).remaining == 0.0
  expect "{planner.next_stage(now)}" == "wait for 1000 granted in web"
  expect not planner.outstanding(now).stop_exposing

  planner.halt("latency")
  expect planner.outstanding(now).stop_exposing
  planner.clear_halt()
  expect not planner.outstanding(now).stop_exposing

  planner.record_results(batch, Results { successes: 291, failures: 9 })
  expect planner.status(now).remaining == -63.5
  expect planner.outstanding(now).unused_grants == [Grant { segment: "web", headcount: 1000 }]
  expect planner.preview(now) is :wait(wait) and wait.stop_exposing
  expect "{planner.next_stage(now)}"
    == "wait for 1000 granted in web: stop exposing and release the grants"

  planner.release("web")
  expect planner.next_stage(now) == stage_of(15)
}

test "a grant stops fitting when subjects become overdue, and fits again once they're heard from" {
  var planner = planner_for(10)
  _ = run_batch(edit planner, "web", 300, 0, start - 24h)
  expect planner.next_stage(start) == stage_of(1000)
  batch = planner.record_exposure("web", 100, start)
  expect not planner.outstanding(end - 1us).stop_exposing
  expect "{planner.next_stage(end)}"
    == "wait for the results of 1 batch, and for 900 granted in web: stop exposing and release the grants"
  planner.record_results(batch, Results { successes: 100, failures: 0 })
  expect not planner.outstanding(end).stop_exposing
}

test "a wait says to stop using a grant that its segment no longer has the subjects for" {
  var planner = planner_for(10, [web, phone])

  now = start + 24h
  expect "{planner.next_stage(now)}" == "stage: web +5, phone +5"
  _ = planner.record_exposure("phone", 2, now)
  unused = [Grant { segment: "web", headcount: 5 }, Grant { segment: "phone", headcount: 3 }]
  for (population, must_stop) in [(5, false), (4, true), (0, true)] {
    planner.set_population("phone", population)
    expect planner.next_stage(now) is :wait(wait)
      and wait.stop_exposing == must_stop
      and wait.unused_grants == unused
  }

  planner.release("phone")
  expect not planner.outstanding(now).stop_exposing
  expect "{planner.next_stage(now)}" == "stage: web +3, phone +0"
}

test "a dropped segment's grant stays charged, and holds up no stage" {
  var planner = planner_for(10, [web, phone])

  _ = planner.next_stage(start)
  planner.release("web")
  planner.set_population("phone", 0)
  expect "{planner.next_stage(start)}" == "stage: web +5, phone +0"
  expect planner.outstanding(start).stop_exposing
}
