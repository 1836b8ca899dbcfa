// Saving and restoring a planner.

import json { Json }
import ramp { Planner, Results, Segment }
import ./helpers {
  end, excesses, phone, planner_for, release_stage, restored, run_batch, stage_of, start, trillion,
  web,
}

// What a save holds.

const saved = `{"allowance":10,"waiting_period":86400,"confidence":"p95","ledgers":[`
  + `{"name":"web","population":500,"reserved":3,"exposed":7,"batches":[`
  + `{"exposed_at":"2027-01-15T08:00:00.000001Z","size":7,"successes":6,"failures":1}]}],`
  + `"stages_granted":1,"requested_halt":"latency"}`

test "a saved planner keeps its grants, its results and its halt" {
  var planner = planner_for(10, [Segment { ..web, population: 500 }])
  now = Moment.from_seconds(1_800_000_000)
  _ = planner.next_stage(now)
  _ = run_batch(edit planner, "web", 6, 1, now + 1us)
  planner.halt("latency")
  expect json.encode(planner) == saved
  expect json.decode_saved<Planner>(saved) == planner
}

const saved_with_three_halts = saved.replace(`"latency"`, `"latency","later_halts":["a","b"]`)

fn clear_every_halt(edit planner: Planner) -> List<Text> {
  var reasons = List<Text>()
  while planner.halted() is some(:requested(reason)) {
    reasons.push(reason)
    planner.clear_halt()
  }

  reasons
}

test "a saved planner keeps each halt once, in order" {
  var planner = json.decode_saved<Planner>(saved)
  for reason in ["a", "b", "a", "latency"] { planner.halt(reason) }
  expect json.encode(planner) == saved_with_three_halts
  planner = json.decode_saved<Planner>(saved_with_three_halts)
  expect clear_every_halt(edit planner) == ["latency", "a", "b"]
}

const spent_save = `{"allowance":2,"waiting_period":86400,"confidence":"p95","ledgers":[`
  + `{"name":"web","population":500,"usual_per_million":100000,"reserved":0,"exposed":32,"batches":[`
  + `{"exposed_at":"1970-01-01T00:00:00.000Z","size":2,"successes":0,"failures":2},`
  + `{"exposed_at":"1970-01-01T00:00:00.000Z","size":30,"successes":30,"failures":0}]}],`
  + `"stages_granted":0,"stays_spent":true}`

test "a save says that the allowance stays spent, when its counts no longer show it" {
  var planner = planner_for(2, [Segment { ..web, population: 500, usual_per_million: 100_000 }])
  _ = run_batch(edit planner, "web", 0, 2)
  _ = run_batch(edit planner, "web", 30, 0)
  expect json.encode(planner) == spent_save
  expect json.decode_saved<Planner>(spent_save) == planner
}

test "a usual rate is kept through a save, and one that's out of range is refused" {
  text = json.encode(planner_for(10, [Segment { ..web, usual_per_million: 5000 }]))
  expect json.decode_saved<Planner>(text).status(end).segments[0].usual_per_million == 5000

  usual = each(-1, 1_000_000)
  segment = Segment { ..web, usual_per_million: usual }
  expect planner_for(10, [segment]) fails :usual_rate_out_of_range(refused) and refused == usual
  expect json.decode_saved<Planner>(text.replace("5000", "{usual}")) fails json.Error { .. }
}

test "a spent ramp whose rates go back to 0 is still spent, and is saved as if it never had any" {
  var planner = planner_for(5, [web, phone])
  _ = run_batch(edit planner, "web", 997, 3)
  _ = run_batch(edit planner, "phone", 998, 2)
  before = json.encode(planner)
  for (segment, usual) in [("web", 5000), ("phone", 5000), ("web", 0), ("phone", 0)] {
    planner.set_usual_rate(segment, usual)
    planner = restored(planner)
    expect planner.halted() == :allowance_spent
  }

  expect json.encode(planner) == before
}

test "giving the rate that a segment has changes nothing, even in a save that has stays_spent" {
  var planner = planner_for(2, [Segment { ..web, usual_per_million: 5000 }])
  _ = run_batch(edit planner, "web", 0, 2)
  _ = run_batch(edit planner, "web", each(1, 1000), 0)
  before = json.encode(planner)
  expect before.contains("stays_spent")
  planner.set_usual_rate("web", 5000)
  expect json.encode(planner) == before
}

test "while the excess is still too high, an exposure sets stays_spent and a correction drops it" {
  var planner = planner_for(2, [Segment { ..web, usual_per_million: 5000 }])
  _ = run_batch(edit planner, "web", 0, 2)
  expect not json.encode(planner).contains("stays_spent")
  _ = planner.record_exposure("web", 1, start)
  expect excesses(planner) == [2] and json.encode(planner).contains("stays_spent")
  planner.set_usual_rate("web", 6000)
  expect planner.halted() == :allowance_spent and not json.encode(planner).contains("stays_spent")
}

const save_with_every_field = `{"allowance":1,"waiting_period":86400,"confidence":"p95","ledgers":[`
  + `{"name":"web","population":300,"usual_per_million":100000,"reserved":0,"exposed":310,`
  + `"batches":[{"exposed_at":"1970-01-01T00:00:00.000Z","size":300,"successes":269,"failures":31},`
  + `{"exposed_at":"1970-01-01T00:00:00.000Z","size":10,"successes":0,"failures":0}]},`
  + `{"name":"phone","population":1000000000000,"reserved":60,"exposed":340,`
  + `"batches":[{"exposed_at":"1970-01-01T00:00:00.000Z","size":300,"successes":300,"failures":0},`
  + `{"exposed_at":"1970-01-02T00:00:00.000Z","size":40,"successes":0,"failures":0}]}],`
  + `"stages_granted":1,"requested_halt":"slow","later_halts":["errors"],"stays_spent":true,`
  + `"queue":[{"segment":0,"led_with":0},{"segment":1,"led_with":600000000}]}`

test "a save holds a usual rate, a grant, two halts, a spent allowance and a queue at once" {
  var planner =
    planner_for(1, [Segment { ..web, population: 300, usual_per_million: 100_000 }, phone])

  batch = run_batch(edit planner, "web", 300, 0)
  _ = run_batch(edit planner, "phone", 300, 0)
  _ = planner.record_exposure("phone", 40, end)
  expect "{planner.next_stage(end)}" == "stage: web +0, phone +60"
  planner.record_results(batch, Results { successes: 269, failures: 31 })
  _ = planner.record_exposure("web", 10, start)
  for reason in ["slow", "errors"] { planner.halt(reason) }
  expect json.encode(planner) == save_with_every_field

  planner = json.decode_saved<Planner>(save_with_every_field)
  expect clear_every_halt(edit planner) == ["slow", "errors"]
  expect planner.next_stage(end) == :halt(:allowance_spent) and excesses(planner) == [0, 0]
}

// Earlier versions' saves, and the queue that they imply.

const earlier_halted_save = `{"allowance":10,"waiting_period":86400,"confidence":"p95","ledgers":[`
  + `{"name":"web","population":1000000000000,"reserved":0,"exposed":0,"batches":[]}],`
  + `"stages_granted":0,"requested_halt":"slow"}`

test "an earlier version's save restores, with or without a halt" {
  var planner = json.decode_saved<Planner>(earlier_halted_save)
  expect planner.next_stage(start) == :halt(:requested("slow"))
  planner.clear_halt()
  expect planner.next_stage(start) == stage_of(10)

  planner = json.decode_saved<Planner>(earlier_halted_save.replace(`,"requested_halt":"slow"`, ""))
  expect planner.next_stage(start) == stage_of(10)
}

data Rollout is Json { planner: Planner }

test "an earlier version's save restores from inside a caller's own record" {
  rollout = json.decode<Rollout>(`{"planner":` + earlier_halted_save + "}")
  expect rollout.planner.halted() == :requested("slow")
}

const earlier_spent_save = `{"allowance":2,"waiting_period":86400,"confidence":"p95","ledgers":[`
  + `{"name":"web","population":1000000000000,"reserved":0,"exposed":2,"batches":[`
  + `{"exposed_at":"1970-01-01T00:00:00.000Z","size":2,"successes":0,"failures":2}]}],`
  + `"stages_granted":0}`

test "an earlier version's save restores with no usual rate, and its allowance still spent" {
  var planner = json.decode_saved<Planner>(earlier_spent_save)
  expect planner.status(end).segments[0].usual_per_million == 0
  expect json.encode(planner) == earlier_spent_save
  expect planner.preview(end) == :halt(:allowance_spent)

  _ = planner.record_exposure("web", 1000, start)
  expect planner.preview(end) == :halt(:allowance_spent)
  expect json.encode(planner).ends_with(`"failures":0}]}],"stages_granted":0}`)
  expect planner.clear_halt(each(none, 2)) fails :allowance_still_spent
  planner.clear_halt(3)
  expect planner.halted() is none
}

const earlier_save_with_results =
  `{"allowance":50,"waiting_period":86400,"confidence":"p95","ledgers":[`
    + `{"name":"web","population":500000,"reserved":0,"exposed":2000,"batches":[`
    + `{"exposed_at":"1970-01-01T00:00:00.000Z","size":2000,"successes":1990,"failures":10}]}],`
    + `"stages_granted":0}`

test "an earlier version's save can be given a usual rate, and is the same text without it" {
  var planner = json.decode_saved<Planner>(earlier_save_with_results)
  expect "{planner.preview(end)}" == "stage: web +3855"
  planner.set_usual_rate("web", 5000)
  expect "{planner.preview(end)}" == "stage: web +9302"
  planner = restored(planner)
  expect "{planner.preview(end)}" == "stage: web +9302"
  planner.set_usual_rate("web", 0)
  expect json.encode(planner) == earlier_save_with_results
}

const earlier_save_after_four_stages =
  `{"allowance":1,"waiting_period":86400,"confidence":"p95","ledgers":[`
    + `{"name":"web","population":1000000000000,"reserved":0,"exposed":0,"batches":[]},`
    + `{"name":"phone","population":1000000000000,"reserved":0,"exposed":0,"batches":[]},`
    + `{"name":"tablet","population":1000000000000,"reserved":0,"exposed":0,"batches":[]}],`
    + `"stages_granted":4}`

test "in an earlier version's save, the queue has moved on once for each stage" {
  var planner = json.decode_saved<Planner>(earlier_save_after_four_stages)
  for stage in ["phone +1", "tablet +1", "web +1"] { expect release_stage(edit planner) == stage }
}

const saved_queue = `"stages_granted":5,"queue":[`
  + `{"segment":1,"led_with":0},{"segment":0,"led_with":0},{"segment":2,"led_with":0}]`

const save_with_a_queue = earlier_save_after_four_stages.replace(`"stages_granted":4`, saved_queue)

test "a save has a queue only if its count of stages doesn't imply it" {
  var planner = json.decode_saved<Planner>(earlier_save_after_four_stages)
  expect release_stage(edit planner) == "phone +1"
  expect json.encode(planner) == earlier_save_after_four_stages.replace(`granted":4`, `granted":5`)

  planner = json.decode_saved<Planner>(earlier_save_after_four_stages)
  planner.set_population("phone", 0)
  expect release_stage(edit planner) == "tablet +1"
  planner.set_population("phone", trillion)
  expect json.encode(planner) == save_with_a_queue
  expect restored(planner) == planner
}

test "a saved queue is refused unless it has each segment once, with less than a whole turn" {
  last = `,{"segment":2,"led_with":0}`
  damaged = each(
    "",
    last + last,
    `,{"segment":1,"led_with":0}`,
    `,{"segment":3,"led_with":0}`,
    `,{"segment":-1,"led_with":0}`,
    `,{"segment":2,"led_with":1000000000}`,
    `,{"segment":2,"led_with":-1}`,
  )

  expect json.decode_saved<Planner>(save_with_a_queue.replace(last, damaged)) fails json.Error {
    ..,
  }
}

// Saves that were damaged or edited.

test "a saved planner that doesn't add up is refused" {
  (from, to) = each(
    (`"exposed":7`, `"exposed":6`),
    (`"successes":6`, `"successes":7`),
    (`"reserved":3`, `"reserved":-3`),
    (`86400`, `-1`),
    (`"latency"`, `"latency","stays_spent":true`),
    (`"requested_halt":"latency"`, `"later_halts":["latency"]`),
    (
      `"ledgers":[`,
      `"ledgers":[{"name":"web","population":1,"reserved":0,"exposed":0,"batches":[]},`,
    ),
  )

  expect json.decode_saved<Planner>(saved.replace(from, to)) fails json.Error { .. }
}

test "no damaged byte in a save ends any of its halts" {
  (text, halts) = each((saved, 1), (saved_with_three_halts, 3))
  for at in 0..text.size {
    for byte in 0..256 {
      var damaged = copy text.bytes
      damaged[at] = u8(byte)
      var planner = json.decode_saved<Planner>(damaged) catch _ { continue }
      expect clear_every_halt(edit planner).size == halts
    }
  }
}

// It would answer `done`, as if everybody had the change.
test "a saved planner with no segments is refused" {
  empty = `{"allowance":10,"waiting_period":86400,"confidence":"p95","ledgers":[],`
    + `"stages_granted":0,"requested_halt":null}`
  expect json.decode_saved<Planner>(empty) fails json.Error { .. }
}

test "a saved planner goes on from the largest count of stages that it accepts" {
  text = json.encode(planner_for(10)).replace(`granted":0`, `granted":` + "{1 << 56}")
  var planner = json.decode_saved<Planner>(text)
  expect planner.next_stage(start) == stage_of(10)
  planner.release("web")
  expect planner.next_stage(start) == stage_of(10)
}

// No planner writes this, since it has too few failures to have spent its allowance.
const edited_save = `{"allowance":5,"waiting_period":86400,"confidence":"p95","ledgers":[`
  + `{"name":"web","population":9,"usual_per_million":1,"reserved":0,"exposed":0,"batches":[]},`
  + `{"name":"phone","population":9,"usual_per_million":1,"reserved":0,"exposed":0,"batches":[]}],`
  + `"stages_granted":0,"stays_spent":true}`

test "an edited save that has stays_spent keeps its last usual rate until its halt is cleared" {
  var planner = json.decode_saved<Planner>(edited_save)
  planner.set_usual_rate("phone", 0)
  planner.set_usual_rate("web", 5000)
  expect planner.set_usual_rate("web", 0) fails :allowance_still_spent
  planner = restored(planner)
  expect planner.halted() == :allowance_spent

  planner.clear_halt(5)
  planner.set_usual_rate("web", 0)
  expect "{restored(planner).preview(end)}" == "stage: web +3, phone +2"
}
