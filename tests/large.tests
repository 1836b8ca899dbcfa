// The model follows each subject, so its ramps are small. This runs a wide one with huge counts.

import ramp { Confidence, Planner, Policy, Results, Segment }
import ./helpers { restored }

const population = 1_000_000_000_000
const waiting_period = 168h

test "a caller who does as it's told takes 40 segments of a trillion to the end" {
  policy = Policy { allowance: 1_000_000, waiting_period, confidence: each(Confidence.all) }
  segments = List.filled_by(40, at => Segment { name: "region {at}", population })
  var planner = Planner.new(policy, segments), now = Moment.epoch()

  // It takes fewer rounds than this, and a ramp that's stuck mustn't hang the test.
  for _ in 0..100 {
    match planner.next_stage(now) {
      :stage(grants) => {
        expect planner.status(now).remaining >= 0.0
        for grant in grants {
          batch = planner.record_exposure(grant.segment, grant.headcount, now)
          failures = grant.headcount / 100_000_000
          planner.record_results(batch, Results { successes: grant.headcount - failures, failures })
        }
      }
      :wait(wait) => {
        expect wait.until == now + waiting_period
        expect planner.preview(now + waiting_period - 1us) == :wait(wait)
        now += waiting_period
      }
      :halt(_) | :done => break
    }

    planner = restored(planner)
  }

  expect planner.preview(now) == :done
  expect planner.status(now).segments.all(segment => segment.exposed == population)
}

test "the largest usual rate is exact among a trillion subjects" {
  var planner = Planner.new(Policy { allowance: 1_000_000, waiting_period }, [
    Segment { name: "all", usual_per_million: 999_999 },
  ])

  now = Moment.epoch()
  expect "{planner.next_stage(now)}" == "stage: all +{population}"
  batch = planner.record_exposure("all", population, now)
  planner.record_results(batch, Results { successes: 1, failures: population - 1 })
  expect planner.status(now).segments[0].excess_failures == 999_999
  expect planner.preview(now + waiting_period) == :done
  planner.record_results(batch, Results { successes: 0, failures: population })
  expect planner.halted() == :allowance_spent
}

// Each exposure asks whether the allowance is spent. If that visited every batch, this would run
// out of time.
test "recording a batch doesn't slow down as batches pile up" {
  var planner = Planner.new(Policy { allowance: 1, waiting_period }, [
    Segment { name: "all", usual_per_million: 5000 },
  ])

  for _ in 0..500_000 {
    batch = planner.record_exposure("all", 200, Moment.epoch())
    planner.record_results(batch, Results { successes: 199, failures: 1 })
  }

  expect planner.halted() is none
}

test "corrections are exact among a trillion subjects, from the least usual rate to the largest" {
  var planner = Planner.new(Policy { allowance: population, waiting_period }, [
    Segment { name: "all", usual_per_million: 999_999 },
  ])

  now = Moment.epoch()
  batch = planner.record_exposure("all", population, now)
  planner.record_results(batch, Results { successes: 0, failures: population })
  for (usual, excess, is_halted) in [
    (1, population - 1_000_000, false),
    (0, population, true),
    (999_999, 1_000_000, true),
  ] {
    planner.set_usual_rate("all", usual)
    expect planner.status(now).segments[0].excess_failures == excess
    expect (planner.halted() == :allowance_spent) == is_halted
  }
}
