test failure_rate {
  0, 0, :p95                  => one
  3, 0, :p95                  => one
  4, 0, :p95                  => 750_000_000
  1000, 0, :p95               => 3_000_000
  1000, 0, :p99               => 4_610_000
  999, 1, :p95                => 6_450_000
  7, 0, :p95                  => 428_571_429
  0, 50, :p80                 => one
  max_count, 0, :p80          => 1
  max_count, max_count, :p999 => 500_001_859
}

table risk(confidence: Confidence) -> F64 {
  :p80  => 0.2
  :p90  => 0.1
  :p95  => 0.05
  :p99  => 0.01
  :p999 => 0.001
}

// The binomial chance of seeing this few failures, if the true rate were `rate`.
fn chance_of_so_few(successes: Int, failures: Int, rate: F64) -> F64 {
  results = successes + failures
  var log_term = F64(results) * (1.0 - rate).ln(), chance = 0.0
  for seen in 0..=failures {
    chance += log_term.exp()
    log_term += (F64(results - seen) / F64(seen + 1) * rate / (1.0 - rate)).ln()
  }

  chance
}

// The exact (Clopper-Pearson) bound is the rate at which that chance equals the risk.
test "the bound is never below the exact one, and is within 60% of it after 100 successes" {
  for confidence in Confidence.all {
    for successes in range(1, 60) + [100, 1000, 54_321, 1_000_000, 100_000_000] {
      for failures in range(0, 40) + [100, 1000] {
        bound = failure_rate(successes, failures, confidence)
        rate = F64(bound) / F64(one)
        expect bound == one or chance_of_so_few(successes, failures, rate) <= risk(confidence)
        if successes >= 100 {
          expect chance_of_so_few(successes, failures, rate / 1.6) > risk(confidence)
        }
      }
    }
  }
}

type ManyFailures = Int where 0 <= it <= 20_000

test "the bound is never below the exact one, at counts of any size" (
  successes: Count,
  failures: ManyFailures,
  confidence: Confidence,
) {
  bound = failure_rate(successes, failures, confidence)
  rate = F64(bound) / F64(one)
  expect bound == one or chance_of_so_few(successes, failures, rate) <= risk(confidence)
}

// The claims on `failure_rate` take the table of cautions on trust.
test "each caution is ln(1 / risk), rounded up to a hundredth" {
  confidence = each(Confidence.all)
  expect F64(confidence.caution) == (-100.0 * risk(confidence).ln()).ceil()
}

fn range(from: Int, to: Int) -> List<Int> { List.filled_by(to - from, i => from + i) }
