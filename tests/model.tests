// Compares the planner with a slow model that follows each subject, and that shares no code with
// it. The planner is saved and restored along the way.

import json
import ramp { Answer, BatchId, Confidence, Grant, Planner, Policy, Results, Segment, Status, Wait }
import ./helpers { million, restored }

const billion = 1_000_000_000
const start = Moment.from_seconds(1_800_000_000)

table Area | population: Int {
  staff    | 12
  beta     | 150
  public   | 100_000
}

type Outcome = unknown | success | failure
data Subject { batch: BatchId, matures_at: Moment, outcome: Outcome }

data Model {
  allowance: Int,
  waiting_period: Duration,
  confidence: Confidence,
  usuals: List<Int>,
  subjects: List<Subject> = [],
  granted: List<Int> = [0, 0, 0],
  populations: List<Int> = Area.all.map(area => area.population),
  queue: List<Area> = [:staff, :beta, :public],
  // For each area, what remained before each stage that it has led in this turn.
  led_with: List<List<Int>> = [[], [], []],
  reasons: List<Text> = [],
  is_spent: Bool,
}

fn Subject.is_success(self, now: Moment) -> Bool { @outcome == :success and @matures_at <= now }

fn Subject.is_overdue(self, now: Moment) -> Bool { @outcome == :unknown and @matures_at <= now }

fn Subject.counts_as_failure(self, now: Moment) -> Bool { @outcome == :failure or @is_overdue(now) }

fn Model.in_area(self, area: Area) -> List<Subject> {
  @subjects.filter(subject => subject.batch.segment == area.name)
}

fn Model.excess_in(self, area: Area) -> Int {
  subjects = @in_area(area)
  usual_ones = (subjects.size * @usuals[Int(area)]).floor_div(million)
  max(subjects.count(subject => subject.outcome == :failure) - usual_ones, 0)
}

fn Model.excess(self) -> Int { Area.all.sum(area => @excess_in(area)) }

// Whether the allowance would be spent if every overdue subject were reported as a failure.
fn Model.would_halt_on_bad_news(self, now: Moment) -> Bool {
  subjects = @subjects.map(subject => {
    if subject.is_overdue(now) { Subject { ..subject, outcome: :failure } } else { subject }
  })

  Model { ..self, subjects }.excess() >= @allowance
}

fn Model.room(self, area: Area) -> Int {
  max(@populations[Int(area)] - @in_area(area).size - @granted[Int(area)], 0)
}

// The bound may be wrong one time in this many.
table odds(confidence: Confidence) -> F64 {
  :p80  => 5.0
  :p90  => 10.0
  :p95  => 20.0
  :p99  => 100.0
  :p999 => 1000.0
}

// (f + sqrt(2fL) + L) / n in billionths, with L and the root taken up to the next hundredth.
fn Model.rate(self, area: Area, now: Moment) -> Int {
  caution = (100.0 * odds(@confidence).ln()).ceil().to_int() else panic("it's a small number")
  failures = @in_area(area).count(subject => subject.counts_as_failure(now))
  results = failures + @in_area(area).count(subject => subject.is_success(now))
  if results == 0 { return billion }
  var root = 0
  while failures > 0 and root * root <= 200 * caution * failures { root += 1 }
  min(((100 * failures + root + caution) * billion).ceil_div(100 * results), billion)
}

fn Model.usual_rate(self, area: Area) -> Int { @usuals[Int(area)] * billion / million }

// An area's charge, before it's kept from going below 0.
fn Model.cost(self, area: Area, now: Moment) -> Int {
  rate = @rate(area, now)
  usual = @usual_rate(area)
  @granted[Int(area)] * (rate - usual) + @in_area(area).sum(subject => {
    if subject.counts_as_failure(now) {
      billion - usual
    } else if subject.is_success(now) {
      -usual
    } else {
      rate - usual
    }
  })
}

fn Model.harm(self, now: Moment) -> Int { Area.all.sum(area => max(@cost(area, now), 0)) }

// Searches for the most subjects that raise an area's charge by no more than its share.
fn Model.most_within(self, area: Area, share: Int, now: Moment) -> Int {
  cost = @cost(area, now)
  cost_of_one = @rate(area, now) - @usual_rate(area)
  var fits = 0, too_many = @room(area) + 1
  while fits + 1 < too_many {
    count = (fits + too_many) / 2
    rise = max(cost + count * cost_of_one, 0) - max(cost, 0)
    if rise <= share { fits = count } else { too_many = count }
  }

  fits
}

fn Model.leader(self) -> Area? { @queue.first_where(area => @room(area) > 0) }

fn Model.grant(edit self, grants: [Grant], now: Moment) {
  leader = @leader() else panic("somebody was granted the change")
  @led_with[Int(leader)].push(@allowance * billion - @harm(now))
  if @led_with[Int(leader)].sum() >= billion {
    @led_with[Int(leader)].clear()
    @queue = @queue.filter(area => area != leader) + [leader]
  }

  for at, grant in grants { @granted[at] += grant.headcount }
}

fn Model.headcounts(self, now: Moment) -> List<Int> {
  leader = @leader() else return [0, 0, 0]
  var shares = [0; 3], left = @allowance * billion - @harm(now), next = Int(leader)
  if left < 0 or @would_halt_on_bad_news(now) { return [0, 0, 0] }
  while left > 0 {
    if @room(Area.all[next]) > 0 {
      shares[next] += min(left, billion)
      left -= billion
    }

    next = (next + 1) % 3
  }

  Area.all.map(area => @most_within(area, shares[Int(area)], now))
}

fn grants_of(counts: [Int]) -> List<Grant> {
  Area.all.map(area => Grant { segment: area.name, headcount: counts[Int(area)] })
}

fn Model.answer(self, now: Moment) -> Answer {
  if @reasons.first() is some(oldest) { return :halt(:requested(oldest)) }
  if @is_spent { return :halt(:allowance_spent) }
  if @headcounts(now).sum() > 0 { return :stage(grants_of(@headcounts(now))) }

  wait = @outstanding(now)
  if wait is Wait { until: none, missing_results: [], unused_grants: [], .. } { return :done }
  :wait(wait)
}

fn Model.outstanding(self, now: Moment) -> Wait {
  var ends = List<Moment>(), missing_results = List<BatchId>()
  for area in Area.all {
    for subject in @in_area(area) {
      end = subject.matures_at
      if end > now and subject.outcome != :failure { ends.push(end) }
      if subject.is_overdue(now) { missing_results.push_unique(subject.batch) }
    }
  }

  unused_grants = grants_of(@granted).filter(grant => grant.headcount > 0)
  is_halted = not @reasons.is_empty() or @is_spent
  lacks_subjects = Area.all.any(area => {
    granted = @granted[Int(area)]
    granted > 0 and granted + @in_area(area).size > @populations[Int(area)]
  })

  stop_exposing = not unused_grants.is_empty()
    and (is_halted
      or lacks_subjects
      or @harm(now) > @allowance * billion
      or @would_halt_on_bad_news(now))
  Wait { until: ends.min(), missing_results, unused_grants, stop_exposing }
}

fn Model.status(self, now: Moment) -> Status {
  segments = Area.all.map(area => {
    subjects = @in_area(area)
    matured_successes = subjects.count(subject => subject.is_success(now))
    failures = subjects.count(subject => subject.outcome == :failure)
    overdue = subjects.count(subject => subject.is_overdue(now))
    ramp.SegmentStatus {
      name: area.name,
      usual_per_million: @usuals[Int(area)],
      exposed: subjects.size,
      matured_successes,
      failures,
      excess_failures: @excess_in(area),
      overdue,
      unsettled: @granted[Int(area)] + subjects.size - matured_successes - failures - overdue,
      pessimistic_rate: F64(@rate(area, now)) / F64(billion),
    }
  })

  remaining = F64(@allowance * billion - @harm(now)) / F64(billion)
  Status { allowance: @allowance, remaining, segments }
}

type Few = Int where 0 <= it <= 12

// The waiting period and the steps count time in one of these.
table Tick    | length: Duration {
  microsecond | 1us
  hour        | 1h
  month       | 720h
}

data Setup { allowance: Few, confidence: Confidence, tick: Tick, ticks_to_wait: Few }

// Most of these are high, so that they matter among the model's few subjects.
table Usual | per_million: Int {
  zero      | 0
  least     | 1
  low       | 20_000
  tenth     | 100_000
  third     | 333_333
  half      | 500_000
  most      | 999_999
}

// There's one for each area.
type Usuals = [Usual; 3]

// Reasons are compared exactly, so these are all different.
table Reason | words: Str {
  plain      | "slow"
  capital    | "Slow"
  padded     | "slow "
  empty      | ""
}

type Step =
  | ask
  | expose(Area, count: Few, ticks_ago: Few)
  | use_grant(Area)
  | succeed(batch: Few)
  | succeed_all
  | fail_one(batch: Few)
  | release(Area)
  | resize(Area, Few)
  | pass_ticks(Few)
  | turn_clock_back
  | stop(Reason)
  | clear(extra: Few?)
  | restart

data Pair {
  planner: Planner,
  model: Model,
  tick: Duration,
  batches: List<BatchId> = [],
  now: Moment = start,
}

fn Pair.expose(edit self, area: Area, count: Int, at: Moment) {
  batch = @planner.record_exposure(area.name, count, at)
  @batches.push(batch)
  @model.granted[Int(area)] = max(@model.granted[Int(area)] - count, 0)
  for _ in 0..count {
    @model.subjects.push(Subject {
      batch,
      matures_at: at + @model.waiting_period,
      outcome: :unknown,
    })
  }
}

fn Pair.report(edit self, batch: BatchId) {
  subjects = @model.subjects.filter(subject => subject.batch == batch)
  successes = subjects.count(subject => subject.outcome == :success)
  failures = subjects.count(subject => subject.outcome == :failure)
  @planner.record_results(batch, Results { successes, failures })
}

fn Pair.succeed(edit self, batch: BatchId) {
  for edit subject in @model.subjects {
    if subject.batch == batch and subject.outcome == :unknown { subject.outcome = :success }
  }

  @report(batch)
}

fn Pair.pick(self, n: Int) -> BatchId? {
  if @batches.is_empty() { none } else { @batches[n % @batches.size] }
}

fn Pair.clear(edit self, new_allowance: Int?) {
  is_requested = not @model.reasons.is_empty()
  allowance = new_allowance else @model.allowance
  if not is_requested and not @model.is_spent {
    expect @planner.clear_halt(new_allowance) fails :not_halted
  } else if is_requested and @model.is_spent {
    if new_allowance is none {
      @planner.clear_halt()
      _ = @model.reasons.remove(0)
    } else {
      expect @planner.clear_halt(new_allowance) fails :allowance_spent_too
    }
  } else if allowance <= @model.excess() or (@model.is_spent and new_allowance is none) {
    expect @planner.clear_halt(new_allowance) fails :allowance_still_spent
  } else {
    @planner.clear_halt(new_allowance)
    @model.allowance = allowance
    if is_requested { _ = @model.reasons.remove(0) } else { @model.is_spent = false }
  }
}

fn Pair.take_step(edit self, step: Step) {
  match step {
    :ask => if @planner.next_stage(@now) is :stage(grants) {
      @model.grant(grants, @now)
      expect @model.harm(@now) <= @model.allowance * billion
    }
    :expose(area, count, ticks_ago) => @expose(area, count, @now - ticks_ago * @tick)
    :use_grant(area) => @expose(area, min(@model.granted[Int(area)], 200), @now)
    :succeed(n) => if @pick(n) is some(batch) { @succeed(batch) }
    :succeed_all => for batch in copy @batches { @succeed(batch) }
    :fail_one(n) => if @pick(n) is some(batch)
        and @model.subjects.find_where(s => s.batch == batch and s.outcome != :failure)
          is some(at) {
      @model.subjects[at].outcome = :failure
      @report(batch)
    }
    :release(area) => {
      @planner.release(area.name)
      @model.granted[Int(area)] = 0
    }
    :resize(area, population) => {
      @planner.set_population(area.name, population)
      @model.populations[Int(area)] = population
    }
    :pass_ticks(ticks) => @now += ticks * @tick
    :turn_clock_back => @now -= @tick
    :stop(reason) => {
      @planner.halt(reason.words)
      @model.reasons.push_unique(reason.words)
    }
    :clear(extra) => @clear(extra.map(more => @model.allowance + more))
    :restart => @planner = restored(@planner)
  }

  @compare()
}

// This isn't a Step, so that some tests keep the usual rates that they start with.
data Correction { area: Area, usual: Usual }

fn Pair.correct(edit self, correction: Correction) {
  @planner.set_usual_rate(correction.area.name, correction.usual.per_million)
  @model.usuals[Int(correction.area)] = correction.usual.per_million
  @compare()
  expect restored(@planner) == @planner
}

// Ends each call: the model sees whether its allowance is spent, and then the two have to agree.
fn Pair.compare(edit self) {
  if @model.excess() >= @model.allowance { @model.is_spent = true }
  expect @planner.preview(@now) == @model.answer(@now)
  expect @planner.status(@now) == @model.status(@now)
  expect @planner.outstanding(@now) == @model.outstanding(@now)
}

fn pair_for(setup: Setup, usual_rates: Usuals = [:zero; 3]) -> Pair {
  allowance = setup.allowance
  confidence = setup.confidence
  waiting_period = setup.ticks_to_wait * setup.tick.length
  usuals = usual_rates.map(usual => usual.per_million)
  segments = Area.all.map(area => Segment {
    name: area.name,
    population: area.population,
    usual_per_million: usuals[Int(area)],
  })

  Pair {
    planner: Planner.new(Policy { allowance, waiting_period, confidence }, segments),
    model: Model { allowance, waiting_period, confidence, usuals, is_spent: allowance == 0 },
    tick: setup.tick.length,
  }
}

test "the planner agrees with the model" (setup: Setup, steps: List<Step>) {
  var pair = pair_for(setup)
  for step in steps { pair.take_step(step) }
}

test "they agree with usual rates" (setup: Setup, usuals: Usuals, steps: List<Step>) {
  var pair = pair_for(setup, usuals)
  for step in steps { pair.take_step(step) }
}

// Random steps seldom get far into a ramp, so this runs a healthy stage before each one.
type FewSteps = List<Step> where it.size <= 8

fn Pair.run_healthy_stage(edit self, setup: Setup) {
  healthy: List<Step> = [
    :ask,
    :use_grant(:staff),
    :use_grant(:beta),
    :use_grant(:public),
    :succeed_all,
    :pass_ticks(setup.ticks_to_wait),
  ]
  for step in healthy { @take_step(step) }
}

fn agree_well_into_a_ramp(setup: Setup, usuals: Usuals, steps: FewSteps) {
  var pair = pair_for(setup, usuals)
  for step in steps {
    pair.run_healthy_stage(setup)
    pair.take_step(step)
  }
}

test "they agree well into a ramp" (setup: Setup, steps: FewSteps) {
  agree_well_into_a_ramp(setup, [:zero; 3], steps)
}

test "they agree well into a ramp with usual rates" (
  setup: Setup,
  usuals: Usuals,
  steps: FewSteps,
) {
  agree_well_into_a_ramp(setup, usuals, steps)
}

// Random steps seldom spend the allowance and then bring the excess down, so this starts there.
test "they agree once a spent allowance is above the excess again" (
  setup: Setup,
  area: Area,
  steps: FewSteps,
) {
  var pair = pair_for(Setup { ..setup, allowance: 2 }, [:third; 3])
  opening: List<Step> = [:expose(area, 2, 0), :fail_one(0), :fail_one(0), :expose(area, 5, 0)]
  for step in opening { pair.take_step(step) }
  expect pair.model.is_spent and pair.model.excess() == 0
  for step in steps { pair.take_step(step) }
}

type FewStages = Int where 0 <= it <= 3
type CorrectedSteps = List<(Correction, Step)> where it.size <= 8

test "they agree when usual rates are corrected, early or well into a ramp" (
  setup: Setup,
  usuals: Usuals,
  stages: FewStages,
  steps: CorrectedSteps,
) {
  var pair = pair_for(setup, usuals)
  for _ in 0..stages { pair.run_healthy_stage(setup) }
  for (correction, step) in steps {
    pair.correct(correction)
    pair.take_step(step)
  }
}

// Each area has one failure in three, so its excess is 0 from a usual rate of a half, and else 1.
test "they agree when corrections move the excess across the allowance" (
  setup: Setup,
  steps: CorrectedSteps,
) {
  var pair = pair_for(Setup { ..setup, allowance: 2 }, [:half; 3])
  for batch, area in Area.all {
    pair.take_step(:expose(area, 3, 0))
    pair.take_step(:fail_one(batch))
  }

  for (correction, step) in steps {
    pair.correct(correction)
    pair.take_step(step)
  }

  for area in Area.all { pair.correct(Correction { area, usual: :zero }) }
  expect not json.encode(pair.planner).contains("stays_spent")
}
