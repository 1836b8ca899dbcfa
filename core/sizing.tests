import ./bound { max_count }

fn untried(population: Count = max_count) -> Tally {
  Tally { population, usual_per_million: 0, committed: 0, successes: 0, failures: 0, overdue: 0 }
}

fn settled(successes: Count, failures: Count = 0) -> Tally {
  Tally { ..untried(), committed: successes + failures, successes, failures }
}

test "with no results, the stage is as large as the allowance" {
  expect headcounts([untried()], 10, :p95, 0) == [10]
  expect headcounts([untried(), untried(), untried()], 10, :p95, 0) == [4, 3, 3]
}

test "a share buys fewer subjects where the rate is worse" {
  // 10 of the 12 are left, and the rates are 0.3% and 0.847%.
  expect headcounts([settled(1000), settled(998, 2)], 12, :p95, 0) == [1666, 590]
}

test "unsettled subjects are charged at the pessimistic rate" {
  tally = Tally { ..settled(1000), committed: 3000 }
  expect remaining([tally], 10, :p95) == 4 * one
  expect headcounts([tally], 10, :p95, 0) == [1333]
  expect headcounts([tally], 5, :p95, 0) == [0]
}

test "a segment gets no more than it has room for, and a full one takes no share" {
  expect headcounts([untried(2), untried()], 10, :p95, 0) == [2, 5]
  expect headcounts([untried(0), untried()], 10, :p95, 1) == [0, 10]
}

test "an allowance that's too small for them all is dealt from the leader, in the listed order" {
  tallies = [untried(), untried(0), untried(), untried()]
  expect headcounts(tallies, 2, :p95, 0) == [1, 0, 1, 0]
  expect headcounts(tallies, 2, :p95, 2) == [0, 0, 1, 1]
  expect headcounts(tallies, 2, :p95, 3) == [1, 0, 0, 1]
}

test "a failure in a risky segment gives nothing to a safe one" {
  expect headcounts([settled(10, 1), settled(3000)], 3, :p95, 0) == [1, 1000]
  expect headcounts([settled(10, 2), settled(3000)], 3, :p95, 0) == [1, 0]
}

test "the largest counts don't overflow" {
  everybody = Tally { ..untried(), committed: max_count }
  expect headcounts([everybody, everybody, untried()], max_count, :p999, 2) == [0, 0, 0]
  expect headcounts([settled(max_count / 2)], max_count, :p80, 0) == [max_count / 2]
}
