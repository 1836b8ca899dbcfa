import ./tests/helpers {
  end, phone, planner_for, restored, run_batch, stage_of, start, trillion, web,
}

test "a subject is overdue from the end of its waiting period, until it has a result" {
  var planner = planner_for(20, [Segment { ..web, population: 1_000_000 }])
  batch = planner.record_exposure("web", 20, start)
  planner.record_results(batch, Results { successes: 4, failures: 0 })
  expect planner.preview(end - 1us) is :wait(wait) and wait.until == end
  expect planner.status(end - 1us).segments[0] is SegmentStatus { overdue: 0, unsettled: 20, .. }

  late = planner.status(end)
  expect late.segments[0] is SegmentStatus { overdue: 16, failures: 0, unsettled: 0, .. }
  expect late.segments[0].pessimistic_rate == 1.0 and late.remaining == 4.0
  expect planner.preview(end) == stage_of(4)

  planner.record_results(batch, Results { successes: 20, failures: 0 })
  heard = planner.status(end).segments[0]
  expect heard.overdue == 0 and heard.pessimistic_rate == 0.15
  expect planner.next_stage(end) == stage_of(133)
}

test "overdue subjects hold up every segment as failures would, but cause no halt" {
  var planner = planner_for(10, [web, phone])

  batch = planner.record_exposure("web", 300, start)
  planner.record_results(batch, Results { successes: 288, failures: 0 })
  late = planner.status(end)
  expect late.segments[0].overdue == 12 and late.segments[0].pessimistic_rate == 0.0783
  expect late.remaining == -2.0
  expect planner.next_stage(end) == :wait(Wait {
    until: none,
    missing_results: [batch],
    unused_grants: [],
    stop_exposing: false,
  })

  expect planner.halted() is none
  expect planner.clear_halt() fails :not_halted

  for failures in [0, 2] {
    planner.record_results(batch, Results { successes: 298, failures })
    expect planner.status(end).remaining == 8.0
    expect "{planner.preview(end)}" == "stage: web +141, phone +4"
  }
}

test "overdue subjects don't keep a halt from being cleared, but do keep a ramp from being done" {
  var planner = planner_for(2, [Segment { ..web, population: 5 }])
  batch = planner.record_exposure("web", 5, start)
  planner.halt("latency")
  planner.clear_halt()
  expect planner.next_stage(end) is :wait(wait) and wait.missing_results == [batch]
  planner.record_results(batch, Results { successes: 4, failures: 1 })
  expect planner.next_stage(end) == :done
}

// Asks once a day. This share of each batch succeeds, and the rest is never heard from.
fn exposed_in_a_month(percent_heard: Int) -> Int {
  var planner = planner_for(20, [Segment { ..web, population: 1_000_000 }])
  for day in 0..30 {
    now = start + day * 24h
    answer = planner.next_stage(now)
    expect answer is not :halt(_)
    :stage(grants) = answer else continue
    size = grants[0].headcount
    batch = planner.record_exposure("web", size, now)
    successes = (size * percent_heard).ceil_div(100)
    planner.record_results(batch, Results { successes, failures: 0 })
  }

  planner.status(start).segments[0].exposed
}

test "silence stalls a ramp with no halt, even if one subject in five reports a success" {
  expect exposed_in_a_month(0) == 20
  expect exposed_in_a_month(20) == 52
}

test "a plan that makes no sense is refused" {
  policy = Policy { allowance: 5, waiting_period: 1h }
  expect planner_for(each(-1, trillion + 1)) fails :count_out_of_range(_)
  expect planner_for(5, [Segment { ..web, population: -1 }]) fails :count_out_of_range(-1)
  expect Planner.new(Policy { ..policy, waiting_period: -1us }, [
    web,
  ]) fails :negative_waiting_period
  expect Planner.new(policy, []) fails :no_segments
  expect Planner.new(policy, [web, web]) fails :duplicate_segment("web")
}

test "a report about an unknown segment is refused" {
  var planner = planner_for(5)
  expect planner.record_exposure("Web", 1, start) fails :unknown_segment("Web")
  expect planner.record_results(
    BatchId { segment: "tv", number: 0 },
    Results { successes: 0, failures: 1 },
  ) fails :unknown_segment("tv")
}

// Makes each call that could disturb the policy, and leaves 1000 successes and no grant.
fn use_every_call(edit planner: Planner) {
  _ = planner.next_stage(start)
  planner.release("web")
  planner.set_population("web", 50_000)
  planner.halt("latency")
  planner.clear_halt()
  _ = run_batch(edit planner, "web", 1000, 0)
  planner = restored(planner)
}

test "the waiting period is the one that was given, to the microsecond, after any call" {
  waiting_period = each(1us, 90m, 24h + 1us, 400 * 24h)
  var planner = Planner.new(Policy { allowance: 3, waiting_period }, [web])
  use_every_call(edit planner)
  expect planner.preview(start + waiting_period - 1us) is :wait(_)
  expect planner.preview(start + waiting_period) == stage_of(1000)
}

// Each is 10 / (ln(1 / (1 - confidence)) / 1000), with the logarithm rounded up to a hundredth.
table headcount_after_1000_successes(confidence: Confidence) -> Int {
  :p80  => 6211
  :p90  => 4329
  :p95  => 3333
  :p99  => 2169
  :p999 => 1447
}

test "the confidence is the one that was chosen, after any call" {
  confidence = each(Confidence.all)
  policy = Policy { allowance: 10, waiting_period: 0s, confidence }
  var planner = Planner.new(policy, [web])
  use_every_call(edit planner)
  expect planner.next_stage(start) == stage_of(headcount_after_1000_successes(confidence))
}

test "the status shows what's charged, and a batch reads back as it was reported" {
  var planner = planner_for(10)
  _ = run_batch(edit planner, "web", 999, 1)
  batch = run_batch(edit planner, "web", 2000, 0, start + 1h)
  shown = SegmentStatus {
    name: "web",
    usual_per_million: 0,
    exposed: 3000,
    matured_successes: 999,
    failures: 1,
    excess_failures: 1,
    overdue: 0,
    unsettled: 2000,
    pessimistic_rate: 0.00645,
  }

  expect planner.status(end) == Status { allowance: 10, remaining: -3.9, segments: [shown] }
  expect planner.find_batch(batch)
    == Batch { exposed_at: start + 1h, size: 2000, successes: 2000, failures: 0 }
  expect planner.find_batch(BatchId { ..batch, number: 2 }) is none
}

test "the status shows the rate that the next stage is sized by" {
  policy = Policy { allowance: 10, waiting_period: 0s, confidence: each(Confidence.all) }
  var planner = Planner.new(policy, [web])
  _ = run_batch(edit planner, "web", 999, 1)
  status = planner.status(start)
  headcount = (status.remaining / status.segments[0].pessimistic_rate).floor()
  expect planner.preview(start) == stage_of(headcount.to_int_clamped(0, trillion))
}

test "a refusal says what was wrong" {
  expect "{Problem.unknown_segment("tv")}" == "no segment is named tv"
  expect "{Problem.count_out_of_range(-1)}" == "-1 would put a count outside 0 to 1000000000000"
  expect "{Problem.negative_waiting_period}" == "the waiting period is negative"
  expect "{Problem.no_segments}" == "there are no segments"
  expect "{Problem.duplicate_segment("web")}" == "two segments are named web"
  expect "{Problem.unknown_batch(7)}" == "the segment has no batch 7"
  expect "{Problem.too_many_results(9)}" == "there are more results than the batch's 9 subjects"
  expect "{Problem.fewer_failures(2)}" == "the batch's failures can't fall below the 2 recorded"
  expect "{Problem.usual_rate_out_of_range(-1)}"
    == "a usual rate of -1 per million isn't from 0 to 999999"
  expect "{Problem.allowance_spent_too}"
    == "the allowance is spent too: clear the halt that's shown first, without naming an allowance"
  expect "{Problem.not_halted}" == "there's no halt to clear"
  expect "{Problem.allowance_still_spent}"
    == "to clear the halt, name an allowance above the excess failures"
}

test "an answer prints as a line for a log" {
  var planner = planner_for(10)
  now = Moment.from_seconds(1_800_000_000)
  expect "{planner.next_stage(now)}" == "stage: web +10"
  _ = planner.record_exposure("web", 3, now)
  _ = planner.record_exposure("web", 3, now + 24h)
  expect "{planner.preview(now + 24h)}"
    == "wait until 2027-01-17T08:00:00.000Z, and for the results of 1 batch, and for 4 granted in web"
  planner.halt("latency")
  expect "{planner.preview(now)}" == "halt: latency"

  planner = planner_for(1, [Segment { ..web, population: 0 }])
  expect "{planner.preview(now)}" == "done"
}
