// Why a call was refused. A call that's refused changes nothing.

import ./bound { Count, max_count }

pub type Problem =
  | count_out_of_range(Int)
  | unknown_batch(Int)
  | too_many_results(batch_size: Count)
  | fewer_failures(recorded: Count)

pub Problem is Shown {
  fn text(self) -> Text {
    match self {
      :count_out_of_range(count) => "{count} would put a count outside 0 to {max_count}"
      :unknown_batch(number) => "the segment has no batch {number}"
      :too_many_results(size) => "there are more results than the batch's {size} subjects"
      :fewer_failures(recorded) => "the batch's failures can't fall below the {recorded} recorded"
    }
  }
}

// Checks a number that came from the caller.
pub fn checked_count(count: Int) -> Count {
  Count.of(count) else fail Problem.count_out_of_range(count)
}
