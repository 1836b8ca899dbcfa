// The policy that a planner is given, and the words that it prints. The other tests are in tests/,
// by subject.

import ./tests/helpers { planner_for, restored, run_batch, stage_of, start, trillion, web }

test "a plan that makes no sense is refused" {
  policy = Policy { allowance: 5, waiting_period: 1h }
  expect planner_for(each(-1, trillion + 1)) fails :count_out_of_range(_)
  expect planner_for(5, [Segment { ..web, population: -1 }]) fails :count_out_of_range(-1)
  expect Planner.new(Policy { ..policy, waiting_period: -1us }, [
    web,
  ]) fails :negative_waiting_period
  expect Planner.new(policy, []) fails :no_segments
  expect Planner.new(policy, [web, web]) fails :duplicate_segment("web")
}

// Makes each call that could disturb the policy, and leaves 1000 successes and no grant.
fn use_every_call(edit planner: Planner) {
  _ = planner.next_stage(start)
  planner.release("web")
  planner.set_population("web", 50_000)
  planner.halt("latency")
  planner.clear_halt()
  _ = run_batch(edit planner, "web", 1000, 0)
  planner = restored(planner)
}

test "the waiting period is the one that was given, to the microsecond, after any call" {
  waiting_period = each(1us, 90m, 24h + 1us, 400 * 24h)
  var planner = Planner.new(Policy { allowance: 3, waiting_period }, [web])
  use_every_call(edit planner)
  expect planner.preview(start + waiting_period - 1us) is :wait(_)
  expect planner.preview(start + waiting_period) == stage_of(1000)
}

// Each is 10 / (ln(1 / (1 - confidence)) / 1000), with the logarithm rounded up to a hundredth.
table headcount_after_1000_successes(confidence: Confidence) -> Int {
  :p80  => 6211
  :p90  => 4329
  :p95  => 3333
  :p99  => 2169
  :p999 => 1447
}

test "the confidence is the one that was chosen, after any call" {
  confidence = each(Confidence.all)
  policy = Policy { allowance: 10, waiting_period: 0s, confidence }
  var planner = Planner.new(policy, [web])
  use_every_call(edit planner)
  expect planner.next_stage(start) == stage_of(headcount_after_1000_successes(confidence))
}

test "a refusal says what was wrong" {
  expect "{Problem.unknown_segment("tv")}" == "no segment is named tv"
  expect "{Problem.count_out_of_range(-1)}" == "-1 would put a count outside 0 to 1000000000000"
  expect "{Problem.negative_waiting_period}" == "the waiting period is negative"
  expect "{Problem.no_segments}" == "there are no segments"
  expect "{Problem.duplicate_segment("web")}" == "two segments are named web"
  expect "{Problem.unknown_batch(7)}" == "the segment has no batch 7"
  expect "{Problem.too_many_results(9)}" == "there are more results than the batch's 9 subjects"
  expect "{Problem.fewer_failures(2)}" == "the batch's failures can't fall below the 2 recorded"
  expect "{Problem.usual_rate_out_of_range(-1)}"
    == "a usual rate of -1 per million isn't from 0 to 999999"
  expect "{Problem.allowance_spent_too}"
    == "the allowance is spent too: clear the halt that's shown first, without naming an allowance"
  expect "{Problem.not_halted}" == "there's no halt to clear"
  expect "{Problem.allowance_still_spent}"
    == "to clear the halt, name an allowance above the excess failures"
}

test "an answer prints as a line for a log" {
  var planner = planner_for(10)
  now = Moment.from_seconds(1_800_000_000)
  expect "{planner.next_stage(now)}" == "stage: web +10"
  _ = planner.record_exposure("web", 3, now)
  _ = planner.record_exposure("web", 3, now + 24h)
  expect "{planner.preview(now + 24h)}"
    == "wait until 2027-01-17T08:00:00.000Z, and for the results of 1 batch, and for 4 granted in web"
  planner.halt("latency")
  expect "{planner.preview(now)}" == "halt: latency"

  planner = planner_for(1, [Segment { ..web, population: 0 }])
  expect "{planner.preview(now)}" == "done"
}
