# ramp
A Stet package that chooses how many more subjects may receive a change. You say how many bad outcomes you can tolerate and how long trouble takes to surface, and you report exposures and results by segment. It answers with a headcount for each segment, a wait or a halt. It reads no clock and no files.

## Using it
Add it with `stet add PATH_TO_THIS_FOLDER my/ramp`. This is a whole program:

```stet
import my/ramp { Planner, Policy, Results, Segment }

fn main() {
  var planner = Planner.new(
    Policy { allowance: 10, waiting_period: 24h },
    [Segment { name: "web", population: 50_000 }, Segment { name: "phone" }],
  )

  monday = Clock.now()
  Console.print("{planner.next_stage(monday)}")  // A stage: 5 on the web, and 5 on phones.
  web = planner.record_exposure("web", 5, monday)
  phone = planner.record_exposure("phone", 5, monday)
  Console.print("{planner.next_stage(monday + 1h)}")  // A wait, until Tuesday.

  planner.record_results(web, Results { successes: 5, failures: 0 })
  planner.record_results(phone, Results { successes: 4, failures: 1 })
  Console.print("{planner.next_stage(monday + 24h)}")  // A stage: 6 on the web, and 5 on phones.
}
```

demo/main.stet runs three ramps to their ends, one of them with a usual rate, and handles every answer. To build it, run `stet build demo/main.stet -o tmp/demo`.

| Call | What it does |
|-|-|
| `Planner.new(policy, segments)` | Starts a ramp. The policy's `confidence` is `:p80`, `:p90`, `:p95` (the default), `:p99` or `:p999`. A segment's population defaults to a trillion, and its `usual_per_million` to 0. |
| `next_stage(now)` | Answers `:stage(grants)`, `:wait(wait)`, `:halt(why)` or `:done`. A stage is charged as soon as it's granted. A wait says when to ask again, which reports are missing, and whether to `stop_exposing`. |
| `record_exposure(segment, count, at)` | Records that subjects got the change, and returns the id of their batch. Each call adds a batch. |
| `record_results(batch, results)` | Sets a batch's **totals so far**, so it's safe to repeat. A success may later become a failure, but not the reverse. |
| `release(segment)` | Gives back what was granted and won't be used. Nothing else takes a grant back, so it stays charged until you report it or call this. |
| `halt(reason)` | Halts the ramp. Each reason is a halt of its own, reasons are compared exactly, and one that already stands changes nothing. The ramp also halts by itself when the excess failures reach the allowance. With no usual rates, those are all of the reported failures. |
| `clear_halt(new_allowance)` | Clears the halt that's shown, which is the oldest that was requested, if any was. Another may be behind it, so ask again. A spent allowance is shown last, and clearing it takes a new one. While it's behind a requested halt, naming one is refused as `allowance_spent_too`. With nothing spent, naming one is optional. It has to be above the excess failures as they are then, and may be the same as before. |
| `set_population(segment, n)` | Resizes a segment. Use 0 to go on without it. Its grant stays charged until it's released or used, so look at `stop_exposing`. |
| `set_usual_rate(segment, per_million)` | Corrects a segment's usual rate, at any point, for all of its subjects so far. A lower rate may halt the ramp at once, and a higher one ends no halt. |
| `preview(now)`, `status(now)`, `outstanding(now)`, `halted()`, `find_batch(id)` | Show the next answer and what's behind it, and change nothing. |

**Look at `halted()` just before you call `clear_halt`.** The call doesn't name a halt, and ends whichever is shown, even one that was requested since you last looked. A repeated call ends the next halt too.

**While you use a grant, keep checking `outstanding(now).stop_exposing`.** Every wait has this flag. When it's true, stop, record who already has the change, and `release` the rest. It's true when there's an unused grant, and one of these holds:
- The ramp is halted, or bad news would halt it (see below).
- The remaining allowance is below 0.
- Some segment's unused grant, with its exposed subjects, exceeds its population. That holds up no stage, so you may only see it in `outstanding`.

**Report every result by the end of its waiting period.** From that instant, a subject with no result is *overdue*, and the estimate takes it for a failure, since the change may be what silenced it. So a late report can hold up every segment. *Bad news would halt* the ramp if reporting every overdue subject as a failure would bring the excess failures up to the allowance. There's then no stage, whatever remains, and the answer is a wait. If some of your subjects drop out harmlessly, report them as successes. An overdue subject causes no halt, and a later report may make it a success or a failure. `status` counts them for each segment.

A call that's refused fails with a `Problem`. Counts run from 0 to a trillion.

Save a planner with `json.encode(planner)` after every call that changes it, and before you act on a stage. A halt or a failure that wasn't saved is lost in a crash. Restore it with `json.decode_saved<Planner>(text)`, and not with `json.decode`, which skips names that it doesn't know and so can drop a halt. Earlier versions' saves restore, with their halts, and with usual rates of 0 if they had none. If you accepted your saved types before this package had a queue, `stet build` stops at `old-bytes` until you run `stet accept` with `saved:same`. A planner is a plain value, and each copy would grant the same allowance, so keep one for each ramp.

An answer takes time in proportion to the batches, about 5 ms for a million, or 10 ms for a wait that lists a grant. Making or restoring a planner, or reporting on every segment, grows with the square of the segments: about 0.2 s for 10,000, and 4 s for 40,000. Reporting takes about twice as long if they have usual rates. A correction takes time in proportion to the segments, about 0.3 ms for 40,000. Requesting halts grows with the square of the reasons that stand: 0.1 s for 10,000 in all.

## If some subjects fail anyway
Give a segment its `usual_per_million`, from 0 to 999,999, and only the harm above that rate is charged to the change. Only `set_usual_rate` changes it.

```stet
import my/ramp { Planner, Policy, Results, Segment }

fn main() {
  // With no change at all, 0.5% of these subjects fail.
  web = Segment { name: "web", population: 700_000, usual_per_million: 5000 }
  var planner = Planner.new(Policy { allowance: 200, waiting_period: 24h }, [web])

  monday = Clock.now()
  Console.print("{planner.next_stage(monday)}")  // A stage: 201 on the web.
  batch = planner.record_exposure("web", 201, monday)
  planner.record_results(batch, Results { successes: 200, failures: 1 })

  tuesday = monday + 24h
  Console.print("{planner.status(tuesday).segments[0].excess_failures}")  // 0, as 1 is usual.
  Console.print("{planner.next_stage(tuesday)}")  // A stage: 7,383 on the web.
}
```

A segment's *excess failures* are its reported failures less its usual ones, and never below 0. Its usual ones are the usual rate times all of its exposed subjects, matured or not, rounded down. The allowance is spent as soon as the segments' excess failures add up to it, and stays spent until you clear it, even if later exposures or a corrected rate bring the excess down. `status` shows each segment's `usual_per_million` and `excess_failures`, and its `failures` and `pessimistic_rate` still count every failure.

**The usual rate is taken as true, so one that's too high hides real harm.** If you say 0.6% where 0.5% is the truth, a change can harm 700 of 700,000 subjects at no charge. And once a segment's pessimistic rate is at or below its usual one, it's granted everybody that it has left.

**You can correct a guess** with `planner.set_usual_rate("web", 4000)`, up or down, and to or from 0. The new rate covers all of the segment's subjects, including those who were granted or given the change before, so its charge and its excess failures change at once. Your reports and grants stay as they are.
- After you lower a rate, look at `outstanding(now).stop_exposing`, since a grant may no longer fit.
- A lower rate can spend the allowance, and raising it again doesn't undo that. Call `clear_halt` with an allowance, which may be the same one if it's above the excess.
- So to correct several segments, raise rates before you lower any.

**The allowance has to cover chance.** The service above has about 3,500 failures with no change, give or take 60, and bad luck looks just like harm. This is how often its ramp finished, in 10,000 simulated ramps for each figure, with each stage reported in full before the next:

| Allowance | A harmless change, failing at 0.5% | A change that fails at 0.55% | At 0.6% |
|-|-|-|-|
| 50 | 66% | never | never |
| 100 | 93% | never | never |
| 150 | 99.2% | 0.05% | never |
| 200 | 99.95% | 0.7% | never |

So allow about three times the square root of the usual failures that you expect. Several segments need more than one of their total size, since one's good luck doesn't make up for another's bad luck.

## How a stage is sized
1. Each segment gets a pessimistic failure rate, from its `f` failures and its `n` results: `(f + sqrt(2fL) + L) / n`, where `L` is 3 at 95%. Overdue subjects count among the failures, and the results are those failures and the *matured* successes. With none, the rate is 100%.
2. Each failure and each overdue subject costs 1. Each other subject who was granted or given the change, and isn't a matured success, costs the segment's rate. A segment's *charge* is that total, less its usual rate for each subject who was granted or given the change, and never below 0. The ramp's pessimistic harm is the sum of the charges.
3. What's left of the allowance is dealt out, one bad outcome at a time, to the segments that have subjects left. The deal starts with the stage's leader, and goes round in the listed order. If less than 0 is left, or bad news would halt the ramp, there's no stage.
4. Each segment gets the most subjects that raise its charge by no more than its share. What it can't use is left for the next call.

**The segments take turns at leading,** which matters most when fewer bad outcomes remain than there are segments.
- The segments queue for the lead, at first in the order that you listed them. The first in the queue that has subjects left leads a stage.
- Its turn is over once the amounts that remained before the stages that it led in this turn add up to 1 or more. It then goes to the back, and its next turn counts from 0.
- Nothing else changes the queue, so a segment with no subjects left keeps its place.
- A save keeps all of this. In an earlier version's save, the queue is the listed order, with its front moved to the back once for each stage granted.

**The allowance limits an estimate, and isn't a hard cap on failures.** With no usual rate, a stage's pessimistic harm is its headcount times the rate, and luck can make the real count higher. With an allowance of 20 and 4,000 simulated ramps at each failure rate, 35% went past it at rates of 0.2% and 2%, 23% at a rate of 20%, and 2% at a rate of 50%. The halt came at under 21 failures on average, and at 37 in the worst. The confidence is for one segment at one decision, and assumes that its subjects fail independently, and that later ones are like earlier ones.

## What's proved
These hold for any policy, any reports and any times.

Your settings:
- **The policy is yours.** A planner starts with the allowance, waiting period, confidence and segments that you gave. No call changes the waiting period or the confidence. Only `clear_halt` changes the allowance, and only to the one that you name.
- **Only `set_usual_rate` changes a usual rate,** only in the segment that it names, and only to the rate that you give. It leaves the batches, grants, populations, allowance and turns alone, and giving the same rate again changes nothing. Lowering a rate never lowers the pessimistic harm or the excess failures, and raising one never starts or ends a halt.

Stages:
- **A success counts only once its waiting period has ended,** and reporting one early makes no stage larger before then. But a segment's usual failures count every exposed subject at once, so with a usual rate, subjects who are still waiting can keep the allowance from being spent.
- **When a stage is granted, the whole ramp's pessimistic harm fits the allowance,** with that stage and all earlier grants counted. Later failures or overdue subjects can take it over. A stage never lowers that harm, and never gives a segment more subjects than it has left.
- **A grant stays charged until you release it or record exposures in its segment.** Every exposure is taken off the grant, even one that wasn't granted or that you record twice.
- **The pessimistic rate is the formula above,** at your confidence. It's rounded up, by at most a billionth plus two hundredths of a failure, and stops at 100%.
- **Reporting more failures never makes the next stage larger, in any segment,** unless the same report also adds a matured success. The stages after the next can be larger, even if you ask for them at the same instant.
- **Silence never earns more than bad news.** No segment's next stage is larger than if every overdue subject had been reported as a failure. If that would halt the ramp, there's no stage, and unless it's halted already, the answer is a wait.

Turns:
- **The queue starts in the listed order, and only a stage changes it,** by the rule above. If the stage has 1 or more to deal out, its leader is granted somebody. How the rest is dealt is only tested.
- **While a segment has subjects left, no other finishes two turns before it finishes one,** whatever calls you make meanwhile.

Usual rates:
- **A segment that does better than usual never pays for another's harm.** Each segment's harm above its usual rate is charged in full, and its excess failures count in full, however well the others do.
- **A segment whose pessimistic rate is at or below its usual one is granted everybody that it has left,** unless the ramp is halted, bad news would halt it, or its pessimistic harm exceeds the allowance.
- **With no usual rates, every failure counts.** Nothing is taken off the harm, and the allowance is spent exactly when the reported failures reach it.

Halts:
- **A halted planner only answers with a halt,** which gives its cause. No call but `clear_halt` ends one.
- **No halt of either kind ends unless it's the one shown when you clear it.** Requested halts are shown oldest first, and then a spent allowance.
- **Once the excess failures reach the allowance, it stays spent until you clear it,** whatever you report or correct meanwhile. Nothing else spends it, and overdue subjects play no part. To clear it, you have to give `clear_halt` an allowance above the excess.

Waits:
- **A ramp is never stuck with nothing to wait for.** A stage is never empty. A wait only comes if everybody has been granted the change, less than one bad outcome is left to spend, or bad news would halt the ramp. It always names something to wait for.
- **A wait lists exactly the unused grants and the batches with overdue subjects.** Its `until` is the next end of a waiting period, leaving out batches that are empty or have all failed.
- **`stop_exposing` is true exactly when there's an unused grant, and the ramp is halted, bad news would halt it, its pessimistic harm exceeds the allowance, or some segment's unused grant would take it past its population.**
- **Unless it's halted, a ramp is done exactly when everybody is a reported failure or a matured success.**

Records:
- **No call drops a batch, moves its time or lowers its failures.** A report, a release or a new population changes only the batch or segment that it names.
- **`status` shows the numbers that a stage is held to,** with the rates and the remainder converted to floats.
- **Each valid call is accepted,** a refused one changes nothing, and none panics.
- **A planner reads back from its JSON unchanged.**

The proofs take what you tell the planner as true: your counts, your usual rates, each exposure's time and `now`. They don't cover using two copies of a planner, or restoring a stale or edited save. The claims are in ramp.stet, laws.stet, planner/ and core/, and terms/ defines their terms.

## What's only tested
- That the formula is a true confidence bound, and that `L` is right for each confidence. The rate is compared with the exact binomial bound, for up to 20,000 failures.
- That what's left is dealt evenly, going round from the leader, and that a wait lists its missing results in order and once each. Every answer is compared with a model that follows each subject, at each confidence and many waiting periods, with and without usual rates, and as they're corrected.
- The defaults, which `Problem` a refusal gives, and the words that are printed.
- That earlier versions' saves restore, with the queue that their count of stages implies, and that a ramp with no usual rates is saved as they saved it, even if it once had some, so long as its count of stages implies its queue.
- That no one damaged byte in a save ends a requested halt. A save has no checksum, so a changed number or a field that's been cut out can go unnoticed.
- The failures that really happen in a simulated ramp, and how often a harmless change finishes.

## What's checked as it runs
- A saved planner is refused if it has an unknown field, its counts don't add up, its waiting period is negative, it has no segments or two with one name, a usual rate is out of range, it has later halts but no first one, its queue doesn't hold each segment once with less than a whole turn, or it's marked as staying spent but has no usual rate.
- A save that was edited to stay spent, with fewer failures than its allowance, restores. But `set_usual_rate` won't take its last usual rate to 0 until you clear that halt, and fails with `allowance_still_spent`.
