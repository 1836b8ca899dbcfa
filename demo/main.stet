// Rolls out two simulated changes: one that seldom fails, and one that often fails on phones.

import ramp { Planner, Policy, Results, Segment }
import random

// The true failure rates, which the planner never sees.
data Change { title: Text, web_rate: F64, phone_rate: F64 }

fn simulate_results(count: Int, rate: F64, edit rng: random.Rng) -> Results {
  var failures = 0
  for _ in 0..count {
    if rng.float() < rate { failures += 1 }
  }

  Results { successes: count - failures, failures }
}

fn roll_out(change: Change) {
  Console.print(change.title)
  var planner = Planner.new(Policy { allowance: 20, waiting_period: 24h }, [
    Segment { name: "web", population: 50_000 },
    Segment { name: "phone", population: 20_000 },
  ])

  var rng = random.new(1), now = Moment.epoch()
  loop {
    day = "  day {(now - Moment.epoch()) / 24h}:"
    match planner.next_stage(now) {
      :stage(grants) => for grant in grants.filter(grant => grant.headcount > 0) {
        batch = planner.record_exposure(grant.segment, grant.headcount, now)
        rate = if grant.segment == "web" { change.web_rate } else { change.phone_rate }
        results = simulate_results(grant.headcount, rate, edit rng)
        planner.record_results(batch, results)  // The planner holds these successes for a day.
        Console.print("{day} {grant.segment} +{grant.headcount}, {results.failures} failed")
      }
      :wait(wait) => now = wait.until else panic("every grant and result was reported")
      :halt(why) => return Console.print("{day} halt, because {why}")
      :done => return Console.print("{day} done")
    }
  }
}

fn main() {
  roll_out(Change { title: "A sound change", web_rate: 0.00005, phone_rate: 0.0001 })
  roll_out(Change { title: "A change that's bad on phones", web_rate: 0.00005, phone_rate: 0.2 })
}
