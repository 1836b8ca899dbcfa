// Turns results into a pessimistic failure rate.

part counts  // The ranges of counts and of usual rates

// Rates and harm are whole numbers of billionths, so rounding is exact and always errs toward
// caution. This is one bad outcome, and also the rate of a change that always fails.
pub const one = 1_000_000_000

// A rate is never zero, since no number of successes rules out a failure.
pub type Rate = Int where 1 <= it <= one

// How sure the bound is to be at or above the true rate. `caution` is ln(1 / (1 - confidence)) in
// hundredths, rounded up.
pub table Confidence | caution: Int {
  p80                | 161
  p90                | 231
  p95                | 300
  p99                | 461
  p999               | 691
}

// Returns an upper confidence bound on the failure rate. For f failures in n results it's the
// Chernoff bound (f + sqrt(2fL) + L) / n, where L is the caution. With no failures, at 95%, that's
// the "rule of three", 3 / n. With no results, every subject is assumed to fail.
pub fn failure_rate(successes: Count, failures: Count, confidence: Confidence) -> Rate {
  claim result * (successes + failures) >= failures * one
  claim if successes == 0 { result == one }

  // It's never below the formula, unless that's over 100%.
  claim result == one or covers(result, successes + failures, failures, confidence.caution)

  // It only exceeds the formula by rounding: a billionth, and under two hundredths of a failure.
  claim not exceeds_by_a_hundredth(result - 1, successes + failures, failures, confidence.caution)

  results = 100 * (successes + failures)
  plausible = 100 * failures + margin(failures, confidence)
  if plausible >= results { return one }
  plausible.mul_div(one, results, :ceiling) else never
}

// Whether rate * n >= f + sqrt(2fL) + L. It's squared, so that no root is taken.
spec fn covers(rate: Int, results: Int, failures: Int, caution: Int) -> Bool {
  reaches_root(spare(rate, results, failures, caution), failures, caution)
}

spec fn exceeds_by_a_hundredth(rate: Int, results: Int, failures: Int, caution: Int) -> Bool {
  reaches_root(spare(rate, results, failures, caution) - 1, failures, caution)
}

// rate * n - f - L, in whole hundredths of a failure.
spec fn spare(rate: Int, results: Int, failures: Int, caution: Int) -> Int {
  100 * rate * results / one - 100 * failures - caution
}

spec fn reaches_root(hundredths: Int, failures: Int, caution: Int) -> Bool {
  hundredths >= 0 and hundredths * hundredths >= 2 * (100 * failures) * caution
}

// How many failures luck may have hidden, in hundredths: sqrt(2fL) + L, rounded up.
fn margin(failures: Count, confidence: Confidence) -> Int {
  claim result > 0
  claim reaches_root(result - confidence.caution, failures, confidence.caution)
  claim not reaches_root(result - confidence.caution - 2, failures, confidence.caution)

  caution = confidence.caution
  if failures == 0 { caution } else { caution + (200 * failures * caution).isqrt() + 1 }
}

// The bound can't fall when failures are added, or when successes turn out to be failures.
pub proof fn worse_results_never_lower_the_rate(
  successes: Count,
  failures: Count,
  fewer_successes: Count,
  more_failures: Count,
  confidence: Confidence,
) {
  require fewer_successes <= successes, more_failures >= failures

  claim failure_rate(fewer_successes, more_failures, confidence)
    >= failure_rate(successes, failures, confidence)

  // If the new rate is below one, it covers the old plausible failures too, and the old rate is the
  // least that does.
  spec rate = failure_rate(fewer_successes, more_failures, confidence)
  spec added = 100 * (more_failures - failures)
  spec results = 100 * (successes + failures)
  spec plausible = 100 * failures + margin(failures, confidence)
  margin_grows(failures, more_failures, confidence)
  if rate < one {
    prove rate * (100 * (fewer_successes + more_failures)) >= (plausible + added) * one
    prove rate * results >= plausible * one
  }
}

proof fn margin_grows(failures: Count, more_failures: Count, confidence: Confidence) {
  require more_failures >= failures

  claim margin(more_failures, confidence) >= margin(failures, confidence)
}
