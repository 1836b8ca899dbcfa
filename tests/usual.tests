// Ramps whose subjects sometimes fail with no change at all.

import json
import ramp { BatchId, Planner, Policy, Results, Segment }

const start = Moment.epoch()
const end = start + 24h

fn planner_for(
  allowance: Int,
  usual_per_million: Int,
  population: Int = 1_000_000_000_000,
) -> Planner {
  web = Segment { name: "web", population, usual_per_million }
  Planner.new(Policy { allowance, waiting_period: 24h }, [web])
}

fn run_batch(edit planner: Planner, successes: Int, failures: Int) -> BatchId {
  batch = planner.record_exposure("web", successes + failures, start)
  planner.record_results(batch, Results { successes, failures })
  batch
}

test "an untried subject costs 1, less the usual rate" {
  var planner = planner_for(10, 100_000)
  expect "{planner.next_stage(end)}" == "stage: web +11"
  expect planner.status(end).remaining == 0.1
  expect "{planner.preview(end)}" == "wait for 11 granted in web"
  expect "{planner_for(1, 999_999).preview(end)}" == "stage: web +1000000"
}

test "a usual rate is kept through a save, and one that's out of range is refused" {
  text = json.encode(planner_for(10, 5000))
  expect json.decode_saved<Planner>(text).status(end).segments[0].usual_per_million == 5000

  usual = each(-1, 1_000_000)
  expect planner_for(10, usual) fails :usual_rate_out_of_range(refused) and refused == usual
  expect json.decode_saved<Planner>(text.replace("5000", "{usual}")) fails json.Error { .. }
}

test "only the failures above the usual rate use up the allowance" {
  var planner = planner_for(50, 5000, 500_000)
  _ = run_batch(edit planner, 9960, 40)
  status = planner.status(end)
  expect status.remaining == 50.0 and status.segments[0].pessimistic_rate == 0.00585
  expect "{planner.preview(end)}" == "stage: web +70588"
}

test "the usual rate doesn't excuse subjects who are still in their waiting period" {
  var planner = planner_for(50, 5000, 500_000)
  _ = run_batch(edit planner, 9960, 40)
  expect planner.status(end - 1us).remaining == -9900.0
  expect planner.preview(end - 1us) is :wait(wait) and wait.until == end
}
