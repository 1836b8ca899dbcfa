const start = Moment.from_seconds(1_800_000_000)

fn ten_exposed() -> Ledger {
  var ledger = Ledger.new("staff", 100, 0)
  _ = ledger.expose(10, start)
  ledger
}

test "a success counts from the instant that its waiting period ends" {
  var ledger = ten_exposed()
  ledger.report(0, 9, 1)
  early = Tally {
    population: 100,
    usual_per_million: 0,
    committed: 10,
    successes: 0,
    failures: 1,
    overdue: 0,
  }

  expect ledger.tally(each(start - 48h, start, start + 24h - 1us), 24h) == early
  expect ledger.tally(start + 24h, 24h) == Tally { ..early, successes: 9 }
}

test "an exposure with no result never becomes a success" {
  expect ten_exposed().tally(start + 1000h, 24h) == Tally {
    population: 100,
    usual_per_million: 0,
    committed: 10,
    successes: 0,
    failures: 0,
    overdue: 10,
  }
}

test "a batch at the end of time doesn't mature early" {
  end = start + Duration.from_seconds(Int.max_value())
  expect not Batch { exposed_at: end, size: 1, successes: 1, failures: 0 }.has_matured(end, 1us)
}

test "a report can be repeated, and can turn a success into a failure" {
  var ledger = ten_exposed()
  ledger.report(0, 10, 0)
  ledger.report(0, 8, 2)
  ledger.report(0, 8, 2)
  expect ledger.batches == [Batch { exposed_at: start, size: 10, successes: 8, failures: 2 }]
}

test "a report that can't be right is refused" {
  var ledger = ten_exposed()
  ledger.report(0, 0, 2)
  expect ledger.report(0, 9, 1) fails :fewer_failures(2)
  expect ledger.report(0, 9, 2) fails :too_many_results(10)
  expect ledger.report(0, -1, 2) fails :count_out_of_range(-1)
  expect ledger.report(0, 1, Int.max_value()) fails :count_out_of_range(_)
  expect ledger.report(each(-1, 1), 0, 0) fails :unknown_batch(_)
}

test "an exposure uses up a grant, and is recorded even if it's larger" {
  var ledger = Ledger.new("staff", 8, 0)
  ledger.reserve(5)
  expect ledger.expose(3, start) == 0
  expect ledger.reserved == 2
  expect ledger.expose(7, start) == 1
  expect ledger.reserved == 0 and ledger.exposed == 10
  expect ledger.expose(each(-1, max_count - 9), start) fails :count_out_of_range(_)
}

test "the total of failures follows repeated reports, and is worked out again from a save" {
  var ledger = ten_exposed()
  _ = ledger.expose(5, start)
  for (number, failures) in [(0, 1), (1, 4), (0, 3), (0, 3)] { ledger.report(number, 0, failures) }
  expect ledger.failures == 7
  expect json.decode<Ledger>(json.encode(ledger)).failures == 7
}
