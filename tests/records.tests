// Recording exposures and results, and reading them back.

import ramp {
  Batch, BatchId, Confidence, Planner, Policy, Results, Segment, SegmentStatus, Status, Wait,
}
import ./helpers { end, planner_for, run_batch, stage_of, start, trillion, wait_for_results, web }

test "a report about an unknown segment is refused" {
  var planner = planner_for(5)
  expect planner.record_exposure("Web", 1, start) fails :unknown_segment("Web")
  expect planner.record_results(
    BatchId { segment: "tv", number: 0 },
    Results { successes: 0, failures: 1 },
  ) fails :unknown_segment("tv")
}

test "repeating an older report takes back the newer one's successes" {
  var planner = planner_for(10, [Segment { ..web, population: 300 }])
  batch = planner.record_exposure("web", 300, start)
  older = Results { successes: 100, failures: 0 }
  latest = Results { successes: 300, failures: 0 }
  for results in [older, latest] { planner.record_results(batch, results) }
  expect planner.next_stage(end) == :done

  planner.record_results(batch, older)
  expect planner.status(end).segments[0].overdue == 200 and planner.status(end).remaining == -190.0
  expect planner.next_stage(end) == wait_for_results([batch])

  planner.record_results(batch, latest)
  expect planner.next_stage(end) == :done
}

test "an exposure that's recorded twice is two batches, and uses up the grant twice" {
  var planner = planner_for(10)
  _ = run_batch(edit planner, "web", 300, 0)
  expect planner.next_stage(end) == stage_of(1000)
  first = planner.record_exposure("web", 500, end)
  repeated = planner.record_exposure("web", 500, end)
  later = end + 24h
  expect planner.next_stage(end)
    == :wait(Wait { until: later, missing_results: [], unused_grants: [], stop_exposing: false })

  planner.record_results(first, Results { successes: 500, failures: 0 })
  status = planner.status(later)
  expect status.segments[0].overdue == 500 and status.remaining == -490.0
  expect planner.next_stage(later) == wait_for_results([repeated])
}

test "a planner takes another's batch id for its own batch of that number" {
  var first = planner_for(10), second = planner_for(10)
  batch = first.record_exposure("web", 5, start)
  _ = second.record_exposure("web", 10, start)
  second.record_results(batch, Results { successes: 5, failures: 0 })
  expect second.status(end).segments[0] is SegmentStatus { matured_successes: 5, overdue: 5, .. }
  expect second.next_stage(end) == stage_of(5)
  expect first.status(end).segments[0].overdue == 5
}

test "the status shows what's charged, and a batch reads back as it was reported" {
  var planner = planner_for(10)
  _ = run_batch(edit planner, "web", 999, 1)
  batch = run_batch(edit planner, "web", 2000, 0, start + 1h)
  shown = SegmentStatus {
    name: "web",
    usual_per_million: 0,
    exposed: 3000,
    matured_successes: 999,
    failures: 1,
    excess_failures: 1,
    overdue: 0,
    unsettled: 2000,
    pessimistic_rate: 0.00645,
  }

  expect planner.status(end) == Status { allowance: 10, remaining: -3.9, segments: [shown] }
  expect planner.find_batch(batch)
    == Batch { exposed_at: start + 1h, size: 2000, successes: 2000, failures: 0 }
  expect planner.find_batch(BatchId { ..batch, number: 2 }) is none
}

test "the status shows the rate that the next stage is sized by" {
  policy = Policy { allowance: 10, waiting_period: 0s, confidence: each(Confidence.all) }
  var planner = Planner.new(policy, [web])
  _ = run_batch(edit planner, "web", 999, 1)
  status = planner.status(start)
  headcount = (status.remaining / status.segments[0].pessimistic_rate).floor()
  expect planner.preview(start) == stage_of(headcount.to_int_clamped(0, trillion))
}
