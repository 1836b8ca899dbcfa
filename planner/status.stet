// The numbers behind an answer.

part of ramp

// The numbers behind an answer, for showing. The planner itself works in whole numbers.
pub data Status {
  allowance: Int,
  // The allowance, less each segment's charge. It's negative if those exceed it.
  remaining: F64,
  segments: List<SegmentStatus>,
}

pub data SegmentStatus {
  name: Text,
  usual_per_million: Int,
  exposed: Int,
  matured_successes: Int,
  failures: Int,
  // The failures beyond those that are usual among the exposed. These are what spend the allowance.
  excess_failures: Int,
  // Subjects whose waiting period has ended with no result. The estimate takes each for a failure.
  overdue: Int,
  // Subjects who were granted or given the change and are none of those. Each is expected to fail
  // at the pessimistic rate.
  unsettled: Int,
  pessimistic_rate: F64,
}

pub fn Planner.status(self, now: Moment) -> Status {
  // It shows the totals, the rates and the remainder that `next_stage` is held to.
  claim result.allowance == @allowance
  claim identical(result.remaining, as_float(@allowance * one - @pessimistic_harm(now))) by {
    harm_is_what_is_charged(self, now)
  }

  claim result.segments.size == @ledgers.size
  claim every at, shown in result.segments {
    shown.name == @ledgers[at].name
      and shown.usual_per_million == @ledgers[at].usual_per_million
      and shown.exposed == @ledgers[at].exposed
      and shown.matured_successes == @matured_successes_in(@ledgers[at], now)
      and shown.failures == failures_in(@ledgers[at])
      and shown.excess_failures == excess_in(@ledgers[at])
      and shown.overdue == @overdue_in(@ledgers[at], now)
      and shown.unsettled == @unsettled_in(@ledgers[at], now)
      and identical(shown.pessimistic_rate, as_float(@rate_in(@ledgers[at], now)))
  }

  tallies = @tallies(now)
  Status {
    allowance: @allowance,
    remaining: F64(sizing.remaining(tallies, @allowance, @confidence)) / F64(one),
    segments: List.filled_by(tallies.size, at => SegmentStatus {
      name: @ledgers[at].name,
      usual_per_million: @ledgers[at].usual_per_million,
      exposed: @ledgers[at].exposed,
      matured_successes: tallies[at].successes,
      failures: tallies[at].failures,
      excess_failures: @ledgers[at].excess_failures(),
      overdue: tallies[at].overdue,
      unsettled: tallies[at].unsettled(),
      pessimistic_rate: F64(tallies[at].rate(@confidence)) / F64(one),
    }),
  }
}
