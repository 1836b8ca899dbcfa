// Carries what's proved of sizing over to the planner's answers.

part of ramp

proof fn grants_fit(
  grants: [Grant],
  headcounts: [Count],
  tallies: [Tally],
  confidence: Confidence,
) {
  require grants.size == tallies.size, headcounts.size == tallies.size
  require every at, grant in grants { grant.headcount == headcounts[at] }

  claim range_list(0, grants.size).sum(at => grants[at].headcount * tallies[at].rate(confidence))
    == sizing.harm(headcounts, tallies, confidence)
  claim if headcounts.any(headcount => headcount > 0) {
    sizing.harm(headcounts, tallies, confidence) > 0
  }
}

proof fn settled_tallies_leave_an_outcome(planner: Planner, now: Moment) {
  spec tallies = planner.tallies(now)

  require planner.failures() < planner.allowance

  claim if tallies.all(tally => tally.unsettled() == 0) {
    sizing.remaining(tallies, planner.allowance, planner.confidence) >= one
  }

  if tallies.all(tally => tally.unsettled() == 0) {
    prove every at, tally in tallies {
      tally.charge(planner.confidence) == planner.ledgers[at].failures() * one
    }

    prove tallies.sum(tally => tally.charge(planner.confidence)) == planner.failures() * one
  }
}

proof fn no_better_no_larger(planner: Planner, worse: Planner, now: Moment) {
  spec tallies = planner.tallies(now)
  spec worse_tallies = worse.tallies(now)
  spec is_no_better = identical(worse, Planner { ..planner, ledgers: worse.ledgers })
    and worse.ledgers.size == planner.ledgers.size
    and worse.failures() >= planner.failures()
    and every at, tally in tallies { sizing.is_no_better(worse_tallies[at], tally) }

  claim if is_no_better {
    every at in 0..planner.ledgers.size {
      headcount_in(worse.preview(now), at) <= headcount_in(planner.preview(now), at)
    }
  }

  if is_no_better {
    sizing.worse_tallies_never_enlarge_a_stage(
      tallies, worse_tallies, planner.allowance, planner.confidence, planner.stages_granted,
    )
  }
}
