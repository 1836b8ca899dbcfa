// Chooses how many more subjects may receive a change, sizing each stage so that a pessimistic
// estimate of harm fits a fixed allowance.
//
// Make a Planner, ask it for the `next_stage`, and tell it what happened with `record_exposure` and
// `record_results`. It reads no clock and no files, so calls that need the time take it.

pub module

must not panic

import json { Json }
import time
import ./core/bound { UsualPerMillion, max_count, one }
import ./core/ledger { Ledger }
import ./core/problem { checked_count, checked_usual }
import ./core/sizing { Tally }
import ./core/turns { Place }

// This file has the planner's state, and the rules that every call keeps. Each subject's types and
// calls are in a part.
part planner/stages    // next_stage, preview and release
part planner/waits     // outstanding
part planner/halts     // halted, halt and clear_halt
part planner/turns     // Which segment leads a stage
part planner/records   // record_exposure, record_results and find_batch
part planner/segments  // set_population and set_usual_rate
part planner/status    // status
part planner/saving    // The planner as JSON

// The terms that the claims are written in. None of them is built. They're kept apart from the code
// that they judge, so that one slip can't change both.
part terms/stages, terms/waits, terms/halts, terms/turns, terms/records, terms/segments

// The rules about several calls, and the lemmas that the proofs use.
part laws, proofs/ramp

// How sure each segment's bound is to be at or above its true failure rate: :p80, :p90, :p95, :p99
// or :p999.
pub type Confidence = bound.Confidence

// Why a call was refused. A call that's refused changes nothing.
pub type Problem = problem.Problem

// A number of subjects or outcomes, from 0 to a trillion.
pub type Count = bound.Count

// Subjects who got the change together: their `exposed_at`, `size`, `successes` and `failures`.
pub type Batch = ledger.Batch

pub data Policy {
  // How many bad outcomes are tolerable, over the whole ramp and all of its segments.
  allowance: Int,
  // How long trouble takes to surface.
  waiting_period: Duration,
  confidence: Confidence = :p95,
}

// A group of subjects with a failure rate of its own. Its population defaults to a trillion.
pub data Segment {
  name: Text,
  population: Int = max_count,
  // How many of a million subjects fail with no change at all, from 0 to 999,999. It's taken as
  // true, so one that's too high hides real harm.
  usual_per_million: Int = 0,
}

pub type Planner {
  allowance: Count,
  waiting_period: time.Seconds,
  confidence: Confidence,
  ledgers: List<Ledger>,
  stages_granted: Size,
  // The oldest requested halt, and those that wait behind it. They aren't one list, as that would
  // take a new version of the save, and a planner in a caller's own record may not carry a version.
  requested_halt: Text?,
  later_halts: List<Text> = [],
  // Whether an exposure or a correction may have brought the excess failures back below a spent
  // allowance. That takes a usual rate, so a ramp with none never has this set, or saves it. Only
  // planner/halts.stet writes it. Read it with `is_spent()`.
  stays_spent: Bool = false,
  // The queue for the lead, unless it's the one that `stages_granted` implies. Only
  // planner/turns.stet uses either of those. Read the queue with `queue()`.
  explicit_queue: List<Place>? = none,
}
  // Saves: one is refused if it breaks any of these, with the words of the first that it breaks.
  claim @waiting_period >= 0s, "has a negative waiting period"
  claim @ledgers.size > 0, "has no segments"
  // allow(slow-guard): segments are named by hand, so there are few of them.
  claim every i in 0..@ledgers.size {
    every j in 0..i { @ledgers[i].name != @ledgers[j].name }
  },
    "has two segments with one name"
  claim @requested_halt is not none or @later_halts.is_empty(), "has later halts but no first one"
  claim not @stays_spent or @ledgers.any(ledger => ledger.usual_per_million > 0),
    "has stays_spent but no usual rate"
  // allow(slow-guard): segments are named by hand, so there are few of them.
  claim if @explicit_queue is some(queue) { turns.has_each_once(queue, @ledgers.size) },
    "has a queue that doesn't hold each segment once"

  // Refusals: a call that's refused changes nothing.
  claim every pub method {
    if fails { identical(self, old self) }
  }

  // Settings: the waiting period and the confidence stay as they were chosen.
  claim every pub method {
    @waiting_period == old @waiting_period and @confidence == old @confidence
  }
  // A usual rate only changes when the caller corrects it.
  claim every pub method except [set_usual_rate] {
    every at, before in old @ledgers { @ledgers[at].usual_per_million == before.usual_per_million }
  }
  // A population only changes when the caller sets it.
  claim every pub method except [set_population] {
    every at, before in old @ledgers { @ledgers[at].population == before.population }
  }

  // Halts: a halt holds, and the allowance is fixed, until the caller clears it.
  claim every pub method except [clear_halt] {
    @allowance == old @allowance and if (old self).halted() is not none { @halted() is not none }
  }
  // Requested halts keep their reasons and their order, and only the caller requests one.
  claim every pub method except [halt, clear_halt] {
    @standing_reasons() == (old self).standing_reasons()
  }
  // A requested halt only ends if the planner was showing it.
  claim every pub method {
    every reason in (old self).standing_reasons() {
      @standing_reasons().has(reason) or (old self).halted() == :requested(reason)
    }
  }

  // The allowance: nothing spends it but the excess failures reaching it.
  claim every pub method {
    if @has_spent_allowance() { (old self).has_spent_allowance() or @excess() >= @allowance }
  }
  // A spent allowance stays spent until it's cleared, even behind a requested halt.
  claim every pub method except [clear_halt] {
    if (old self).has_spent_allowance() { @has_spent_allowance() }
  }
  // A spent allowance only ends if the planner was showing it.
  claim every pub method {
    if (old self).has_spent_allowance() {
      @has_spent_allowance() or (old self).halted() == :allowance_spent
    }
  }
  // Only an edited save can have `stays_spent` with too few failures to have spent its allowance.
  claim every pub method {
    if (old self).failures_explain_stays_spent() { @failures_explain_stays_spent() }
  }

  // Records: no failure is forgotten.
  claim every pub method { @failures() >= (old self).failures() }
  // Every segment keeps its batches, each with the same time and size, and no fewer failures.
  claim every pub method {
    @ledgers.size == old @ledgers.size and every at, before in old @ledgers {
      @ledgers[at].name == before.name
        and @ledgers[at].batches.size >= before.batches.size
        and every number, batch in before.batches {
          @ledgers[at].batches[number].exposed_at == batch.exposed_at
            and @ledgers[at].batches[number].size == batch.size
            and @ledgers[at].batches[number].failures >= batch.failures
        }
    }
  }
  // Only an exposure or a report changes the batches.
  claim every pub method except [record_exposure, record_results] {
    every at, before in old @ledgers { @ledgers[at].batches == before.batches }
  }

  // Stages: only a stage, an exposure or a release changes a grant.
  claim every pub method except [next_stage, record_exposure, release] {
    every at, before in old @ledgers { @ledgers[at].reserved == before.reserved }
  }
  // The segments' turns only move on with a stage.
  claim every pub method except [next_stage] {
    @stages_granted == old @stages_granted and (old self).queue_can_become(self, none)
  }

pub fn Planner.new(policy: Policy, segments: [Segment]) -> Planner fails Problem {
  claim succeeds
    == (is_count(policy.allowance)
      and policy.waiting_period >= 0s
      and segments.size > 0
      and every at, segment in segments {
        is_count(segment.population)
          and 0 <= segment.usual_per_million <= 999_999
          and every i in 0..at { segments[i].name != segment.name }
      })

  // It has the very policy and segments that it was given, and nothing has happened yet.
  claim if succeeds {
    result.allowance == policy.allowance
      and result.waiting_period == policy.waiting_period
      and result.confidence == policy.confidence
      and result.standing_reasons().size == 0
      and result.has_spent_allowance() == (policy.allowance == 0)
      and result.failures_explain_stays_spent()
      and result.ledgers.size == segments.size
      and every at, segment in segments { is_untouched(result.ledgers[at], segment) }
  }

  // The segments queue in the order that they were listed.
  claim if succeeds {
    every at, place in result.queue() { place.segment == at and place.led_with == 0 }
  }

  if policy.waiting_period < 0s { fail Problem.negative_waiting_period }
  if segments.is_empty() { fail Problem.no_segments }
  var ledgers = List<Ledger>()
  for segment in segments {
    if ledgers.any(ledger => ledger.name == segment.name) {
      fail Problem.duplicate_segment(segment.name)
    }

    population = checked_count(segment.population)
    ledgers.push(Ledger.new(segment.name, population, checked_usual(segment.usual_per_million)))
  }

  Planner {
    allowance: checked_count(policy.allowance),
    waiting_period: policy.waiting_period,
    confidence: policy.confidence,
    ledgers,
    stages_granted: 0,
    requested_halt: none,
  }
}
