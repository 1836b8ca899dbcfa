// What a ramp is waiting for, and whether its unused grants may still be used.

part of ramp

// What's holding up the next stage. At least one of the first three is there.
pub data Wait {
  // When the next waiting period ends, if one is running.
  until: Moment?,
  // Batches whose waiting period has ended, and that still need `record_results`.
  missing_results: List<BatchId>,
  // Grants that still need `record_exposure` or `release`.
  unused_grants: List<Grant>,
  // Whether those grants should be released and not used. That's so if the ramp is halted, or
  // would be if its overdue subjects had failed, if its pessimistic harm exceeds the allowance, or
  // if some segment no longer has the subjects for its grant.
  stop_exposing: Bool,
}

pub Wait is Shown {
  fn text(self) -> Text {
    var parts = List<Text>()
    if @until is some(end) { parts.push("until {end}") }
    if not @missing_results.is_empty() {
      parts.push("for the results of {@missing_results.size.with_noun("batch", "batches")}")
    }

    for grant in @unused_grants {
      parts.push("for {grant.headcount} granted in {grant.segment}")
    }

    waiting = parts.join(", and ")
    if @stop_exposing { "{waiting}: stop exposing and release the grants" } else { waiting }
  }
}

// Returns what the planner has yet to hear or to see mature, even if a stage could be granted.
pub fn Planner.outstanding(self, now: Moment) -> Wait {
  // It lists each unused grant and each batch that lacks a result, and no others.
  claim result.unused_grants == unused_grants_in(@ledgers)
  claim every ledger in @ledgers { @lists_missing(result, ledger, ledger.batches.size, now) }
  claim every id in result.missing_results { @is_missing(id, now) }

  // It says to stop exactly when it lists a grant, and the ramp is halted or over its allowance,
  // bad news would halt it, or some grant would take its segment past its population.
  claim result.stop_exposing
    == (result.unused_grants.size > 0
      and (@halted() is not none
        or @pessimistic_harm(now) > @allowance * one
        or @presumed_excess(now) >= @allowance
        or not @ledgers.all(ledger => has_subjects_for_its_grant(ledger))))

  // It names the earliest end of a waiting period that's running, if there is one.
  claim every ledger in @ledgers { @is_no_later(result, ledger.batches, now) }
  claim if result.until is some(end) { @ends_a_period(end, now) }

  var wait = Wait { until: none, missing_results: [], unused_grants: [], stop_exposing: false }
  for at, ledger in @ledgers {
    if ledger.reserved > 0 {
      wait.unused_grants.push(Grant { segment: ledger.name, headcount: ledger.reserved })
    }

    for number, batch in ledger.batches {
      invariant every done in @ledgers[..at] { @lists_missing(wait, done, done.batches.size, now) }

      // What's missing is listed for this segment's batches so far, as for the earlier segments.
      invariant @lists_missing(wait, ledger, number, now)
      invariant every done in @ledgers[..at] { @is_no_later(wait, done.batches, now) }

      if batch.has_matured(now, @waiting_period) {
        if batch.unreported() > 0 {
          wait.missing_results.push(BatchId { segment: ledger.name, number })
        }
      } else if batch.failures < batch.size {
        end = batch.exposed_at + @waiting_period
        wait.until = min(wait.until else end, end)
      }
    }
  }

  wait.stop_exposing = not wait.unused_grants.is_empty() and @must_stop_exposing(now)
  wait
}

fn Planner.must_stop_exposing(self, now: Moment) -> Bool {
  claim result
    == (@halted() is not none
      or @pessimistic_harm(now) > @allowance * one
      or @presumed_excess(now) >= @allowance
      or not @ledgers.all(ledger => has_subjects_for_its_grant(ledger)))

  if @halted() is not none or @ledgers.any(ledger => ledger.is_overgranted()) { return true }
  tallies = @tallies(now)
  proof harm_is_what_is_charged(self, now)
  proof bad_news_is_the_presumed_excess(self, now)
  sizing.remaining(tallies, @allowance, @confidence) < 0 or @bad_news_would_halt(tallies)
}
