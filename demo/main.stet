// Rolls out three simulated changes: one that seldom fails, one that often fails on phones, and a
// harmless one in a service that fails now and then anyway.

import ramp { Planner, Policy, Results, Segment }
import random

// The true failure rates, which the planner never sees.
data Change { title: Text, web_rate: F64, phone_rate: F64 }

fn simulate_results(count: Int, rate: F64, edit rng: random.Rng) -> Results {
  var failures = 0
  for _ in 0..count {
    if rng.float() < rate { failures += 1 }
  }

  Results { successes: count - failures, failures }
}

fn roll_out(change: Change, allowance: Int = 20, usual_per_million: Int = 0) {
  Console.print(change.title)
  var planner = Planner.new(Policy { allowance, waiting_period: 24h }, [
    Segment { name: "web", population: 50_000, usual_per_million },
    Segment { name: "phone", population: 20_000, usual_per_million },
  ])

  var rng = random.new(1), now = Moment.epoch()
  loop {
    day = "  day {(now - Moment.epoch()) / 24h}:"
    match planner.next_stage(now) {
      :stage(grants) => for grant in grants.filter(grant => grant.headcount > 0) {
        batch = planner.record_exposure(grant.segment, grant.headcount, now)
        rate = if grant.segment == "web" { change.web_rate } else { change.phone_rate }
        results = simulate_results(grant.headcount, rate, edit rng)
        planner.record_results(batch, results)  // The planner holds these successes for a day.
        Console.print("{day} {grant.segment} +{grant.headcount}, {results.failures} failed")
      }
      :wait(wait) => now = wait.until else panic("every grant and result was reported")
      :halt(why) => return Console.print("{day} halt, because {why}")
      :done => return Console.print("{day} done")
    }
  }
}

fn main() {
  roll_out(Change { title: "A sound change", web_rate: 0.00005, phone_rate: 0.0001 })
  roll_out(Change { title: "A change that's bad on phones", web_rate: 0.00005, phone_rate: 0.2 })

  harmless = Change {
    title: "A harmless change, where 0.5% usually fail",
    web_rate: 0.005,
    phone_rate: 0.005,
  }

  roll_out(harmless, allowance: 100, usual_per_million: 5000)
}
