// Compares the planner with a slow model that follows each subject, and that shares no code with
// it. The planner is saved and restored along the way.

import json
import ramp { Answer, BatchId, Grant, Planner, Policy, Results, Segment, Wait }

const billion = 1_000_000_000
const waiting_period = 2h
const start = Moment.from_seconds(1_800_000_000)

table Area | population: Int {
  staff    | 12
  beta     | 150
  public   | 100_000
}

type Outcome = unknown | success | failure
data Subject { batch: BatchId, exposed_at: Moment, outcome: Outcome }

data Model {
  allowance: Int,
  subjects: List<Subject> = [],
  granted: List<Int> = [0, 0, 0],
  populations: List<Int> = Area.all.map(area => area.population),
  stages: Int = 0,
  is_stopped: Bool = false,
}

fn Subject.is_success(self, now: Moment) -> Bool {
  @outcome == :success and @exposed_at + waiting_period <= now
}

fn Model.failures(self) -> Int { @subjects.count(subject => subject.outcome == :failure) }

fn Model.in_area(self, area: Area) -> List<Subject> {
  @subjects.filter(subject => subject.batch.segment == area.name)
}

fn Model.room(self, area: Area) -> Int {
  max(@populations[Int(area)] - @in_area(area).size - @granted[Int(area)], 0)
}

// (f + sqrt(6f) + 3) / n in billionths, with the root taken up to the next hundredth.
fn Model.rate(self, area: Area, now: Moment) -> Int {
  failures = @in_area(area).count(subject => subject.outcome == :failure)
  results = failures + @in_area(area).count(subject => subject.is_success(now))
  if results == 0 { return billion }
  var root = 0
  while failures > 0 and root * root <= 60_000 * failures { root += 1 }
  min(((100 * failures + root + 300) * billion).ceil_div(100 * results), billion)
}

fn Model.harm(self, now: Moment) -> Int {
  Area.all.sum(area => {
    rate = @rate(area, now)
    @granted[Int(area)] * rate + @in_area(area).sum(subject => {
      if subject.outcome == :failure { billion } else if subject.is_success(now) { 0 } else { rate }
    })
  })
}

fn Model.headcounts(self, now: Moment) -> List<Int> {
  open = Area.all.filter(area => @room(area) > 0)
  var shares = [0; 3], left = @allowance * billion - @harm(now), next = @stages
  while left > 0 and not open.is_empty() {
    shares[Int(open[next % open.size])] += min(left, billion)
    left -= billion
    next += 1
  }

  Area.all.map(area => min(shares[Int(area)] / @rate(area, now), @room(area)))
}

fn grants_of(counts: [Int]) -> List<Grant> {
  Area.all.map(area => Grant { segment: area.name, headcount: counts[Int(area)] })
}

fn Model.answer(self, now: Moment) -> Answer {
  if @failures() >= @allowance { return :halt(:allowance_spent) }
  if @is_stopped { return :halt(:requested("stop")) }
  if @headcounts(now).sum() > 0 { return :stage(grants_of(@headcounts(now))) }

  var ends = List<Moment>(), missing_results = List<BatchId>()
  for area in Area.all {
    for subject in @in_area(area) {
      end = subject.exposed_at + waiting_period
      if end > now and subject.outcome != :failure { ends.push(end) }
      if end <= now and subject.outcome == :unknown { missing_results.push_unique(subject.batch) }
    }
  }

  unused_grants = grants_of(@granted).filter(grant => grant.headcount > 0)
  if ends.size + missing_results.size + unused_grants.size == 0 { return :done }
  :wait(Wait { until: ends.min(), missing_results, unused_grants })
}

type Few = Int where 0 <= it <= 12

type Step =
  | ask
  | expose(Area, count: Few, hours_ago: Few)
  | use_grant(Area)
  | succeed(batch: Few)
  | succeed_all
  | fail_one(batch: Few)
  | release(Area)
  | resize(Area, Few)
  | pass_hours(Few)
  | turn_clock_back
  | stop
  | clear(extra: Few)
  | restart

data Pair { planner: Planner, model: Model, batches: List<BatchId> = [], now: Moment = start }

fn Pair.expose(edit self, area: Area, count: Int, at: Moment) {
  batch = @planner.record_exposure(area.name, count, at)
  @batches.push(batch)
  @model.granted[Int(area)] = max(@model.granted[Int(area)] - count, 0)
  for _ in 0..count {
    @model.subjects.push(Subject { batch, exposed_at: at, outcome: :unknown })
  }
}

fn Pair.report(edit self, batch: BatchId) {
  subjects = @model.subjects.filter(subject => subject.batch == batch)
  successes = subjects.count(subject => subject.outcome == :success)
  failures = subjects.count(subject => subject.outcome == :failure)
  @planner.record_results(batch, Results { successes, failures })
}

fn Pair.succeed(edit self, batch: BatchId) {
  for edit subject in @model.subjects {
    if subject.batch == batch and subject.outcome == :unknown { subject.outcome = :success }
  }

  @report(batch)
}

fn Pair.pick(self, n: Int) -> BatchId? {
  if @batches.is_empty() { none } else { @batches[n % @batches.size] }
}

fn Pair.take_step(edit self, step: Step) {
  match step {
    :ask => if @planner.next_stage(@now) is :stage(grants) {
      for at, grant in grants { @model.granted[at] += grant.headcount }
      @model.stages += 1
      expect @model.harm(@now) <= @model.allowance * billion
    }
    :expose(area, count, hours_ago) => @expose(area, count, @now - hours_ago * 1h)
    :use_grant(area) => @expose(area, min(@model.granted[Int(area)], 200), @now)
    :succeed(n) => if @pick(n) is some(batch) { @succeed(batch) }
    :succeed_all => for batch in copy @batches { @succeed(batch) }
    :fail_one(n) => if @pick(n) is some(batch)
        and @model.subjects.find_where(s => s.batch == batch and s.outcome != :failure)
          is some(at) {
      @model.subjects[at].outcome = :failure
      @report(batch)
    }
    :release(area) => {
      @planner.release(area.name)
      @model.granted[Int(area)] = 0
    }
    :resize(area, population) => {
      @planner.set_population(area.name, population)
      @model.populations[Int(area)] = population
    }
    :pass_hours(hours) => @now += hours * 1h
    :turn_clock_back => @now -= 1h
    :stop => {
      @planner.halt("stop")
      @model.is_stopped = true
    }
    :clear(extra) => {
      allowance = @model.allowance + extra
      if @model.answer(@now) is :halt(_) and allowance > @model.failures() {
        @planner.clear_halt(allowance)
        @model.allowance = allowance
        @model.is_stopped = false
      } else {
        expect @planner.clear_halt(allowance) fails _
      }
    }
    :restart => @planner = json.decode<Planner>(json.encode(@planner))
  }

  expect @planner.preview(@now) == @model.answer(@now)
}

fn pair_for(allowance: Int) -> Pair {
  segments = Area.all.map(area => Segment { name: area.name, population: area.population })
  Pair {
    planner: Planner.new(Policy { allowance, waiting_period }, segments),
    model: Model { allowance },
  }
}

test "the planner agrees with the model" (allowance: Few, steps: List<Step>) {
  var pair = pair_for(allowance)
  for step in steps { pair.take_step(step) }
}

// Random steps seldom get far into a ramp, so this runs a healthy stage before each one.
type FewSteps = List<Step> where it.size <= 8

test "they agree well into a ramp" (allowance: Few, steps: FewSteps) {
  healthy: List<Step> = [
    :ask,
    :use_grant(:staff),
    :use_grant(:beta),
    :use_grant(:public),
    :succeed_all,
    :pass_hours(2),
  ]
  var pair = pair_for(allowance)
  for step in steps {
    for usual in healthy { pair.take_step(usual) }
    pair.take_step(step)
  }
}
