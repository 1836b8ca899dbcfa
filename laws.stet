// The rules that compare two planners, or span several calls. A rule about one call is a claim on
// that call, or on Planner. None of this is built.

part of ramp

// Silence never earns more than bad news. Where the bad news would halt the ramp, there's no stage,
// and no grant goes on being used.
pub proof fn silence_earns_no_more_than_bad_news(silent: Planner, told: Planner, now: Moment) {
  require told.has_failed_the_overdue_of(silent, now)

  claim every at in 0..silent.ledgers.size {
    headcount_in(silent.preview(now), at) <= headcount_in(told.preview(now), at)
  }

  claim if told.halted() is not none {
    (silent.halted() is not none or silent.preview(now) is :wait(_))
      and silent.outstanding(now).stop_exposing == (unused_grants_in(silent.ledgers).size > 0)
  }

  bad_news_gives_the_presumed_excess(silent, told, now)
  if told.halted() is none { no_better_no_larger(told, silent, now) }
}

// While a segment has subjects left, no other finishes two turns before it finishes one. `planners`
// is a ramp before and after each of some calls, and `stages` says which of those granted a stage.
pub proof fn no_segment_is_passed_twice(
  planners: [Planner],
  stages: [Moment?],
  waiting: Int,
  other: Int,
) {
  spec last = stages.size - 1

  require planners.size == stages.size + 1, last > 0
  require every call, stage in stages {
    planners[call].queue_can_become(planners[call + 1], stage)
      and planners[call].has_subjects_left_in(waiting)
  }

  require planners[0].ends_the_turn_of(other, stages[0])
  require planners[last].ends_the_turn_of(other, stages[last])

  claim any call, stage in stages { planners[call].ends_the_turn_of(waiting, stage) }

  if every call, stage in stages { not planners[call].ends_the_turn_of(waiting, stage) } {
    a_waiting_segment_stays_ahead(planners, stages, waiting, other, last)
    nobody_leads_from_behind(planners[last], stages[last], waiting, other)
  }
}

// A segment that does better than usual never pays for another's harm. Whichever segments are
// picked, their harm is charged in full and their failures halt the ramp, however well the rest do.
pub proof fn no_segment_pays_for_another(planner: Planner, is_picked: [Bool], now: Moment) {
  spec ledgers = planner.ledgers

  require is_picked.size == ledgers.size

  claim planner.pessimistic_harm(now) >= range_list(0, ledgers.size).sum(at => {
    if is_picked[at] { planner.harm_above_usual_in(ledgers[at], now) } else { 0 }
  })

  claim planner.halted() is not none
    or planner.allowance > range_list(0, ledgers.size).sum(at => {
      if is_picked[at] { failures_above_usual_in(ledgers[at]) } else { 0 }
    })
}

// With no usual rates, all harm is charged, and the allowance is spent just when the failures
// reach it.
pub proof fn with_no_usual_rates_every_failure_counts(planner: Planner, now: Moment) {
  require planner.ledgers.all(ledger => ledger.usual_per_million == 0)

  claim planner.pessimistic_harm(now)
    == planner.ledgers.sum(ledger => planner.whole_harm_in(ledger, now))
  claim planner.excess() == planner.failures()
  claim planner.has_spent_allowance() == (planner.failures() >= planner.allowance)
}
