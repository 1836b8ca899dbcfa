// Recording exposures and results, and reading them back.

import ramp { Batch, BatchId, Confidence, Planner, Policy, Results, SegmentStatus, Status }
import ./helpers { end, planner_for, run_batch, stage_of, start, trillion, web }

test "a report about an unknown segment is refused" {
  var planner = planner_for(5)
  expect planner.record_exposure("Web", 1, start) fails :unknown_segment("Web")
  expect planner.record_results(
    BatchId { segment: "tv", number: 0 },
    Results { successes: 0, failures: 1 },
  ) fails :unknown_segment("tv")
}

test "the status shows what's charged, and a batch reads back as it was reported" {
  var planner = planner_for(10)
  _ = run_batch(edit planner, "web", 999, 1)
  batch = run_batch(edit planner, "web", 2000, 0, start + 1h)
  shown = SegmentStatus {
    name: "web",
    usual_per_million: 0,
    exposed: 3000,
    matured_successes: 999,
    failures: 1,
    excess_failures: 1,
    overdue: 0,
    unsettled: 2000,
    pessimistic_rate: 0.00645,
  }

  expect planner.status(end) == Status { allowance: 10, remaining: -3.9, segments: [shown] }
  expect planner.find_batch(batch)
    == Batch { exposed_at: start + 1h, size: 2000, successes: 2000, failures: 0 }
  expect planner.find_batch(BatchId { ..batch, number: 2 }) is none
}

test "the status shows the rate that the next stage is sized by" {
  policy = Policy { allowance: 10, waiting_period: 0s, confidence: each(Confidence.all) }
  var planner = Planner.new(policy, [web])
  _ = run_batch(edit planner, "web", 999, 1)
  status = planner.status(start)
  headcount = (status.remaining / status.segments[0].pessimistic_rate).floor()
  expect planner.preview(start) == stage_of(headcount.to_int_clamped(0, trillion))
}
