// Why a call was refused. A call that's refused changes nothing.

import ./bound { Count, UsualPerMillion, max_count }

pub type Problem =
  | count_out_of_range(Int)
  | negative_waiting_period
  | no_segments
  | duplicate_segment(Text)
  | unknown_segment(Text)
  | unknown_batch(Int)
  | too_many_results(batch_size: Int)
  | fewer_failures(recorded: Int)
  | not_halted
  | allowance_still_spent
  | usual_rate_out_of_range(Int)
  | allowance_spent_too

pub Problem is Shown {
  fn text(self) -> Text {
    match self {
      :count_out_of_range(count) => "{count} would put a count outside 0 to {max_count}"
      :negative_waiting_period => "the waiting period is negative"
      :no_segments => "there are no segments"
      :duplicate_segment(name) => "two segments are named {name}"
      :unknown_segment(name) => "no segment is named {name}"
      :unknown_batch(number) => "the segment has no batch {number}"
      :too_many_results(size) => "there are more results than the batch's {size} subjects"
      :fewer_failures(recorded) => "the batch's failures can't fall below the {recorded} recorded"
      :not_halted => "there's no halt to clear"
      :allowance_still_spent => "to clear the halt, name an allowance above the excess failures"
      :usual_rate_out_of_range(usual) =>
        "a usual rate of {usual} per million isn't from 0 to 999999"
      :allowance_spent_too =>
        "the allowance is spent too: clear the halt that's shown first, without naming an allowance"
    }
  }
}

// Checks a number that came from the caller.
pub fn checked_count(count: Int) -> Count {
  Count.of(count) else fail Problem.count_out_of_range(count)
}

pub fn checked_usual(per_million: Int) -> UsualPerMillion {
  UsualPerMillion.of(per_million) else fail Problem.usual_rate_out_of_range(per_million)
}
