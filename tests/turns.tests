// Which segment leads a stage, where there's too little allowance for them all.

import ramp { Grant, Planner, Segment }
import ./helpers {
  end, million, phone, planner_for, release_stage, restored, run_batch, take_stage, trillion, web,
  words_for,
}

// Exposes the whole of the next stage, and reports it all as successes.
fn run_stage(edit planner: Planner, now: Moment) -> List<Grant> {
  grants = take_stage(edit planner, now)
  for grant in grants {
    _ = run_batch(edit planner, grant.segment, grant.headcount, 0, now)
  }

  grants
}

test "a segment keeps its turn when another runs out of subjects" {
  var planner = planner_for(1, [
    Segment { ..web, population: 1000 },
    Segment { name: "staff", population: 1 },
    Segment { ..phone, population: 1000 },
  ])

  for day, leader in ["web", "staff", "phone", "web", "phone"] {
    expect words_for(run_stage(edit planner, end + day * 24h)) == "{leader} +1"
  }
}

test "segments whose subjects come and go each get their turns" {
  names = ["a", "b", "c", "d"]
  var planner = planner_for(1, names.map(name => Segment { name }))
  for day in 0..60 {
    for at, name in names {
      planner.set_population(name, if at / 2 == day % 2 { million } else { 0 })
    }

    expect run_stage(edit planner, end + day * 24h) is [grant]
      and grant.segment == ["a", "c", "b", "d"][day % 4]
  }

  expect planner.status(end).segments.map(segment => segment.exposed) == [66, 66, 66, 66]
}

test "a turn isn't used up by what another segment left over" {
  var planner = planner_for(10, ["web", "phone"].map(name => Segment { name, population: million }))
  _ = run_batch(edit planner, "web", 3000, 0)
  _ = run_batch(edit planner, "phone", 291, 9)
  var days = List<Text>()
  while planner.status(end).segments[0].exposed < million and days.size < 200 {
    now = end + days.size * 24h
    var grants = List<Grant>()
    while planner.preview(now) is :stage(_) { grants.append(run_stage(edit planner, now)) }
    days.push(words_for(grants))
  }

  expect days[..3] == ["web +1000", "phone +15, web +43", "web +1347"]
  expect days.size == 39
}

// The web has had its turn, and 0.6 remains. That pays for 60 subjects in either segment.
fn with_a_fraction_left() -> Planner {
  var planner = planner_for(1, [web, phone])
  for name in ["web", "phone"] { _ = run_batch(edit planner, name, 300, 0) }
  expect words_for(take_stage(edit planner, end)) == "web +100"
  _ = planner.record_exposure("web", 40, end)
  planner.release("web")
  expect planner.status(end).remaining == 0.6
  planner
}

test "a turn lasts until its stages have had 1 between them, even across saves" {
  var planner = with_a_fraction_left()
  for stage in ["phone +60", "phone +60", "web +60"] {
    expect release_stage(edit planner) == stage
    planner = restored(planner)
  }
}

test "a stage counts toward its leader's turn, even if the leader is granted nobody" {
  var planner = planner_for(1, [
    web,
    Segment { name: "tablet" },
    Segment { ..phone, population: 1000, usual_per_million: 10_000 },
  ])

  for name in ["tablet", "phone"] { _ = run_batch(edit planner, name, 300, 0) }
  _ = planner.record_exposure("tablet", 40, end)
  expect planner.status(end).remaining == 0.6
  for tablets in [0, 0, 60] {
    expect "{planner.next_stage(end)}" == "stage: web +0, tablet +{tablets}, phone +700"
    planner.release("phone")
  }
}

test "a segment that runs out of subjects keeps its place, and its part of a turn" {
  var planner = with_a_fraction_left()
  expect release_stage(edit planner) == "phone +60"
  planner.set_population("phone", 0)
  for _ in 0..3 { expect release_stage(edit planner) == "web +60" }

  // Each has led with 0.6 in this turn.
  planner = restored(planner)
  planner.set_population("phone", million)
  for stage in ["phone +60", "web +60", "phone +60", "phone +60"] {
    expect release_stage(edit planner) == stage
  }
}

type Percent = Int where 0 <= it <= 100

// What a caller does around one request for a stage. It releases what it doesn't expose.
data Round { is_dropped: [Bool; 4], starts_a_day: Bool, restarts: Bool, percent_exposed: Percent }

// With an allowance of 1, only the leader gets a share, so the turns can be told from outside.
test "while a segment has subjects left, no other finishes two turns before it finishes one" (
  rounds: List<Round>,
) {
  names = ["a", "b", "c", "d"]
  var planner = planner_for(1, names.map(name => Segment { name })), now = end
  for name in names { _ = run_batch(edit planner, name, 300, 0) }

  // What each has led with in this turn, in billionths, and who has finished a turn while it
  // waited.
  var led_with = [0.0; 4], passed_by = List.filled(4, List<Int>())
  for round in rounds {
    if round.starts_a_day { now += 24h }
    if round.restarts { planner = restored(planner) }
    for at, is_dropped in round.is_dropped {
      planner.set_population(names[at], if is_dropped { 0 } else { trillion })
      if is_dropped { passed_by[at].clear() }
    }

    remaining = planner.status(now).remaining
    grants = take_stage(edit planner, now)
    if grants.is_empty() { continue }
    expect grants.size == 1
    grant = grants[0]
    exposed = grant.headcount * round.percent_exposed / 100
    _ = run_batch(edit planner, grant.segment, exposed, 0, now)
    planner.release(grant.segment)

    leader = names.find(grant.segment) else panic("a grant names a segment")
    led_with[leader] += (remaining * 1e9).round()
    if led_with[leader] < 1e9 { continue }
    led_with[leader] = 0.0
    passed_by[leader].clear()
    for at, is_dropped in round.is_dropped {
      if at == leader or is_dropped { continue }
      expect not passed_by[at].has(leader)
      passed_by[at].push(leader)
    }
  }
}
