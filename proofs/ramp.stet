// Carries what's proved of sizing over to the planner's answers.

part of ramp

proof fn grants_fit(
  grants: [Grant],
  headcounts: [Count],
  tallies: [Tally],
  confidence: Confidence,
) {
  require grants.size == tallies.size, headcounts.size == tallies.size
  require every at, grant in grants { grant.headcount == headcounts[at] }

  claim range_list(0, grants.size)
      .sum(at => tallies[at].added_charge(grants[at].headcount, confidence))
    == sizing.harm(headcounts, tallies, confidence)
}

proof fn harm_is_what_is_charged(planner: Planner, now: Moment) {
  spec tallies = planner.tallies(now)

  claim planner.pessimistic_harm(now) == tallies.sum(tally => tally.charge(planner.confidence))

  prove every at, ledger in planner.ledgers {
    planner.harm_in(ledger, now) == tallies[at].charge(planner.confidence)
  }
}

proof fn bad_news_is_the_presumed_excess(planner: Planner, now: Moment) {
  spec tallies = planner.tallies(now)

  claim planner.bad_news_would_halt(tallies) == (planner.presumed_excess(now) >= planner.allowance)

  prove every at, ledger in planner.ledgers {
    planner.presumed_excess_in(ledger, now) == ledger.excess_of(tallies[at].presumed_failures())
  }
}

proof fn only_the_overdue_add_to_the_excess(planner: Planner, now: Moment) {
  claim if planner.tallies(now).all(tally => tally.overdue == 0) {
    planner.presumed_excess(now) == planner.excess()
  }
}

proof fn bad_news_gives_the_presumed_excess(silent: Planner, told: Planner, now: Moment) {
  require told.has_failed_the_overdue_of(silent, now)

  claim told.excess() == silent.presumed_excess(now)

  prove every at, ledger in silent.ledgers {
    excess_in(told.ledgers[at]) == silent.presumed_excess_in(ledger, now)
  } by {
    prove failures_in(told.ledgers[at]) == silent.presumed_failures_in(ledger, now)
    prove told.ledgers[at].exposed == ledger.exposed
  }
}

proof fn a_stage_adds_its_harm(before: Planner, after: Planner, grants: [Grant], now: Moment) {
  spec tallies = before.tallies(now)

  require after.waiting_period == before.waiting_period, after.confidence == before.confidence
  require after.ledgers.size == before.ledgers.size, grants.size == before.ledgers.size
  require every at, ledger in before.ledgers {
    after.ledgers[at].batches == ledger.batches
      and after.ledgers[at].usual_per_million == ledger.usual_per_million
      and after.ledgers[at].reserved == ledger.reserved + grants[at].headcount
  }

  claim after.pessimistic_harm(now)
    == before.pessimistic_harm(now) + range_list(0, grants.size)
      .sum(at => tallies[at].added_charge(grants[at].headcount, before.confidence))
  claim if grants.all(grant => grant.headcount >= 0) {
    after.pessimistic_harm(now) >= before.pessimistic_harm(now)
  }

  prove every at, ledger in before.ledgers {
    after.harm_in(after.ledgers[at], now)
      == before.harm_in(ledger, now)
        + tallies[at].added_charge(grants[at].headcount, before.confidence)
  } by {
    a_grant_adds_its_harm(before, ledger, after.ledgers[at], tallies[at], grants[at].headcount, now)
  }
}

proof fn a_grant_adds_its_harm(
  planner: Planner,
  before: Ledger,
  after: Ledger,
  tally: Tally,
  headcount: Int,
  now: Moment,
) {
  require after.batches == before.batches, after.usual_per_million == before.usual_per_million
  require after.reserved == before.reserved + headcount
  require tally.usual_per_million == before.usual_per_million,
    tally.committed == subjects_in(before)
  require tally.successes == planner.matured_successes_in(before, now)
  require tally.presumed_failures() == planner.presumed_failures_in(before, now)

  claim planner.harm_in(after, now)
    == planner.harm_in(before, now) + tally.added_charge(headcount, planner.confidence)

  prove planner.rate_in(before, now) == tally.rate(planner.confidence)
  prove planner.rate_in(after, now) == tally.rate(planner.confidence)
  prove planner.unsettled_in(after, now) == tally.unsettled() + headcount
}

proof fn settled_tallies_leave_an_outcome(planner: Planner, now: Moment) {
  spec tallies = planner.tallies(now)

  require planner.excess() < planner.allowance

  claim if tallies.all(tally => not tally.awaits_results()) {
    sizing.remaining(tallies, planner.allowance, planner.confidence) >= one
  }

  if tallies.all(tally => not tally.awaits_results()) {
    prove every at, tally in tallies {
      tally.charge(planner.confidence) <= excess_in(planner.ledgers[at]) * one
    }

    prove tallies.sum(tally => tally.charge(planner.confidence)) <= planner.excess() * one
  }
}

proof fn the_unsettled_are_waited_for(planner: Planner, now: Moment) {
  claim if is_for_nothing(planner.outstanding(now)) {
    every ledger in planner.ledgers { planner.is_settled(ledger, now) }
  }
}

// Whether `worse` has the same subjects, with no more successes in any batch that has matured,
// and no fewer failures in any other.
spec fn Planner.is_no_better(self, worse: Ledger, ledger: Ledger, now: Moment) -> Bool {
  worse.population == ledger.population
    and worse.usual_per_million == ledger.usual_per_million
    and worse.reserved == ledger.reserved
    and worse.batches.size == ledger.batches.size
    and every number, batch in ledger.batches {
      worse.batches[number].exposed_at == batch.exposed_at
        and worse.batches[number].size == batch.size
        and if @has_waited_for(batch, now) {
          worse.batches[number].successes <= batch.successes
        } else {
          worse.batches[number].failures >= batch.failures
        }
    }
}

proof fn no_better_in_total(planner: Planner, worse: Ledger, ledger: Ledger, now: Moment) {
  require planner.is_no_better(worse, ledger, now)

  claim subjects_in(worse) == subjects_in(ledger)
  claim planner.presumed_failures_in(worse, now) >= planner.presumed_failures_in(ledger, now)
  claim planner.matured_successes_in(worse, now) <= planner.matured_successes_in(ledger, now)
  claim planner.presumed_excess_in(worse, now) >= planner.presumed_excess_in(ledger, now)
}

proof fn no_better_no_larger(planner: Planner, worse: Planner, now: Moment) {
  spec tallies = planner.tallies(now)
  spec worse_tallies = worse.tallies(now)

  require identical(worse, Planner { ..planner, ledgers: worse.ledgers })
  require planner.halted() is none or worse.halted() is not none
  require worse.ledgers.size == planner.ledgers.size
  require every at, ledger in planner.ledgers {
    planner.is_no_better(worse.ledgers[at], ledger, now)
  }

  claim every at in 0..planner.ledgers.size {
    headcount_in(worse.preview(now), at) <= headcount_in(planner.preview(now), at)
  }

  prove every at, tally in tallies { sizing.is_no_better(worse_tallies[at], tally) } by {
    no_better_in_total(planner, worse.ledgers[at], planner.ledgers[at], now)
  }

  prove every at, ledger in planner.ledgers {
    worse.presumed_excess_in(worse.ledgers[at], now) >= planner.presumed_excess_in(ledger, now)
  } by {
    no_better_in_total(planner, worse.ledgers[at], ledger, now)
  }

  prove worse.presumed_excess(now) >= planner.presumed_excess(now)
  prove worse.leader() == planner.leader()
  if planner.leader() is some(leader) {
    sizing.worse_tallies_never_enlarge_a_stage(
      tallies, worse_tallies, planner.allowance, planner.confidence, leader,
    )
  }
}

proof fn lower_usual_rates_hide_no_harm(planner: Planner, lower: Planner, now: Moment) {
  require lower.waiting_period == planner.waiting_period, lower.confidence == planner.confidence
  require lower.ledgers.size == planner.ledgers.size
  require every at, ledger in planner.ledgers {
    lower.ledgers[at].batches == ledger.batches
      and lower.ledgers[at].reserved == ledger.reserved
      and lower.ledgers[at].usual_per_million <= ledger.usual_per_million
  }

  claim lower.pessimistic_harm(now) >= planner.pessimistic_harm(now)

  prove every at, ledger in planner.ledgers {
    lower.harm_in(lower.ledgers[at], now) >= planner.harm_in(ledger, now)
  } by {
    prove subjects_in(lower.ledgers[at]) == subjects_in(ledger)
  }
}

spec fn Planner.is_ahead(self, segment: Int, other: Int) -> Bool {
  every at, place in @queue() {
    every later in at..@queue().size {
      place.segment != other or @queue()[later].segment != segment
    }
  }
}

proof fn nobody_leads_from_behind(planner: Planner, stage: Moment?, waiting: Int, other: Int) {
  require planner.is_ahead(waiting, other), planner.has_subjects_left_in(waiting)

  claim not planner.ends_the_turn_of(other, stage)

  pigeonhole_in_range(planner.queue(), place => place.segment, 0, planner.ledgers.size)
}

proof fn a_waiting_segment_stays_ahead(
  planners: [Planner],
  stages: [Moment?],
  waiting: Int,
  other: Int,
  calls: Int,
) {
  require planners.size == stages.size + 1, 1 <= calls <= stages.size
  require every call, stage in stages {
    planners[call].queue_can_become(planners[call + 1], stage)
      and not planners[call].ends_the_turn_of(waiting, stage)
  }

  require planners[0].ends_the_turn_of(other, stages[0])

  claim planners[calls].is_ahead(waiting, other)

  // The other's turn puts it behind, and only the waiting segment's own turn could undo that.
  if calls > 1 {
    a_waiting_segment_stays_ahead(planners, stages, waiting, other, calls - 1)
  }
}
