# ramp
This Stet package chooses how many more subjects, such as users or machines, may receive a change. You say how many bad outcomes you can tolerate, and you report who got the change and how they fared. It makes each step of the rollout as large as a pessimistic estimate of harm allows. It reads no clock and no files.

## Running a ramp
- A *ramp* is the rollout of one change, and a `Planner` holds its state.
- The *allowance* is how many bad outcomes, or *failures*, you can tolerate in the whole ramp.
- A *segment* is a group of subjects with a failure rate of its own. Its *population* is how many there are.
- A *stage* gives each segment a *grant*, which is how many more of its subjects may get the change.
- A subject who gets the change is *exposed*, and those who get it together are a *batch*.
- The *waiting period* is how long trouble takes to surface. A failure counts at once, but a success only counts once it has *matured*, at the end of that period. From then on, a subject with no result is *overdue*.

Add the package with `stet add PATH_TO_THIS_FOLDER my/ramp`. This is a whole program:

```stet
import my/ramp { Planner, Policy, Results, Segment }

fn main() {
  var planner = Planner.new(
    Policy { allowance: 10, waiting_period: 24h },
    [Segment { name: "web", population: 50_000 }, Segment { name: "phone" }],
  )

  monday = Moment.from_seconds(1_799_020_800)  // A real caller would use Clock.now().
  Console.print("{planner.next_stage(monday)}")
  web = planner.record_exposure("web", 5, monday)
  phone = planner.record_exposure("phone", 5, monday)
  Console.print("{planner.next_stage(monday + 1h)}")

  planner.record_results(web, Results { successes: 5, failures: 0 })
  planner.record_results(phone, Results { successes: 4, failures: 1 })
  Console.print("{planner.next_stage(monday + 24h)}")
}
```

It prints this:

```text
stage: web +5, phone +5
wait until 2027-01-05T00:00:00.000Z
stage: web +6, phone +5
```

Keep calling `next_stage(now)`, and act on its answer. demo/main.stet handles all four, and `stet run demo/main.stet` runs it.

| Answer | What to do |
|-|-|
| `:stage(grants)` | Expose up to that many subjects, and call `record_exposure` and later `record_results`. A grant counts against the allowance until you use it, or give it back with `release(segment)`. |
| `:wait(wait)` | Ask again at `wait.until`, or once you've dealt with its `missing_results` and `unused_grants`. |
| `:halt(why)` | Stop exposing. The ramp stays halted until you call `clear_halt`. |
| `:done` | Nothing is left to do, as everybody has the change and every result is in. |

`preview(now)` returns the same answer and grants nothing. `status(now)` shows the numbers behind it, `outstanding(now)` shows what a wait would list, and `find_batch(id)` returns a batch. `set_population(segment, n)` resizes a segment, and 0 goes on without it. Counts run from 0 to a trillion, which is the default population. A call that's refused fails with a `Problem`.

Take care with these:
- **Only a batch's latest report is safe to repeat.** A report sets the batch's totals so far. One that lowers its failures is refused, but an older one can take back newer successes.
- **An exposure is never safe to repeat.** Each call adds a batch, which can't be taken back.
- **A `BatchId` doesn't name its ramp,** so another planner that has such a batch accepts it.
- **Report every result by the end of its waiting period,** since overdue subjects can hold up every segment. Report those who drop out harmlessly as successes.
- **While you use a grant, keep checking `outstanding(now).stop_exposing`.** When it's true, stop, record who already has the change, and `release` the rest.

## How a stage is sized
1. Each segment gets a *pessimistic rate* of `(f + sqrt(2fL) + L) / n`, and at most 100%. Here `f` counts its failures and overdue subjects, and `n` adds its matured successes. With none of those, the rate is 100%. `L` is 3 at the policy's default `confidence` of `:p95`, and the other choices are `:p80`, `:p90`, `:p99` and `:p999`.
2. Each failure and each overdue subject costs 1, and a matured success costs nothing. Everybody else who was granted or given the change costs the segment's rate. That total is the segment's *charge*, and the charges add up to the ramp's *pessimistic harm*.
3. The allowance less that harm is what *remains*. If it's below 0, there's no stage. Otherwise it's dealt out, one bad outcome at a time, to the segments that have subjects left. The deal starts with one of them, the *leader*, and goes round in the listed order.
4. Each segment gets the most subjects that raise its charge by no more than its share. What it can't use is left for the next call.

The segments queue for the lead, at first in the listed order, and the first that has subjects left leads. Its *turn* ends once the amounts that remained before its stages in this turn add up to 1 or more. It then goes to the back.

**The allowance limits an estimate, and isn't a hard cap on failures.** In simulated ramps with an allowance of 20, about 35% went past it at failure rates of 0.2% and 2%. At rates from 0.2% to 50%, the halt came at under 21 failures on average, and at 37 in the worst. The confidence is for one segment at one decision, and assumes that its subjects fail independently, and that later ones are like earlier ones.

## If some subjects fail anyway
A segment's *usual rate* is how many in a million fail with no change at all. Give it as `usual_per_million`, from the default of 0 up to 999,999. That rate is then taken off the segment's charge for each subject who was granted or given the change, though a charge never goes below 0.

A segment's *excess failures* are its reported failures less its usual ones, and never below 0. Its usual ones are the usual rate times all of its exposed subjects, matured or not, rounded down. So subjects who are still waiting can lower the excess.

- **A usual rate that's too high hides real harm.** Once a segment's pessimistic rate is at or below its usual one, it's granted everybody that it has left. At 5,000 per million and the default confidence, that takes only 600 successes.
- **You can correct it** with `set_usual_rate(segment, per_million)`, which covers all of its subjects so far. A lower rate can halt the ramp at once, and a higher one ends no halt, so raise rates before you lower any.
- **The allowance has to cover chance.** Allow about three times the square root of the usual failures that you expect, and more for several segments. With 3,500 expected, a harmless change finished 66% of simulated ramps with an allowance of 50, and 99.95% with 200.

## Halts
The allowance is *spent*, and the ramp halts, as soon as the segments' excess failures add up to it. With no usual rates, those are all of the reported failures. You can also request a halt with `halt(reason)`. Each reason is a halt of its own, and repeating one that stands changes nothing.

`halted()` shows one halt at a time: the requested ones, oldest first, and then a spent allowance. `clear_halt(new_allowance)` ends whichever is shown, so look just before you call it, and don't repeat the call blindly. A new allowance is the total for the whole ramp. It has to be above the excess failures, and may be the same as before. You have to name one to clear a spent allowance, and can't while that's behind a requested halt. Otherwise it's optional.

Overdue subjects cause no halt. But *bad news would halt* the ramp if reporting them all as failures would spend the allowance, and the answer is then a wait.

## Saving and upgrading
Save a planner with `json.encode(planner)` after every call that changes it, and before you act on a stage. Restore it with `json.decode_saved<Planner>(text)`, since `json.decode` skips names that it doesn't know, and so can drop a halt. Keep one planner for each ramp, because each copy would grant the same allowance.

Earlier versions' saves restore with their halts, and with usual rates of 0 if they had none. But if your program ran `stet accept` with an earlier version, `stet build` may stop at `old-bytes`. Then run one of these, with your own main file and your name for the package:
- If that version had usual rates, but no queue in its saves, run `stet accept src/main.stet saved:same`.
- If it had no usual rates, that isn't enough, so run this:

  ```sh
  stet accept src/main.stet saved:same from_deps/my_ramp/ramp.Planner:same from_deps/my_ramp/core/ledger.Ledger=from_deps/my_ramp/core/ledger.SavedLedger
  ```

## Speed
An answer takes time in proportion to the batches, about 5 to 10 ms for a million, and a save holds them all. So with a batch for each subject, saving or checking `stop_exposing` after each one grows with the square of the subjects. Making or restoring a planner, or reporting on every segment, grows with the square of the segments, and takes about 4 s for 40,000. Requesting halts grows with the square of the reasons that stand.

## What's proved
These hold for any policy, reports and times. The proofs take what you tell the planner as true, and don't cover two copies of a planner, or a stale or edited save.

Stages:
- A success counts only once it has matured, and reporting one early makes no stage larger before then.
- When a stage is granted, the whole ramp's pessimistic harm fits the allowance. No segment gets more subjects than it has left.
- The pessimistic rate is the formula above, rounded up by at most a billionth plus two hundredths of a failure.
- Reporting more failures never makes the next stage larger in any segment, unless that report also adds a matured success. Later stages can be larger.
- No segment's next stage is larger than if every overdue subject had been reported as a failure.
- The queue only moves with a stage, by the rule above. While a segment has subjects left, no other finishes two turns before it finishes one.
- A segment that does better than usual never pays for another's harm. One whose pessimistic rate is at or below its usual one gets everybody that it has left, unless the ramp is halted, bad news would halt it, or less than 0 remains.

Halts and waits:
- A halted planner only answers with a halt. Only `clear_halt` ends one, and only the one that's shown.
- Nothing spends the allowance but the excess failures reaching it, and it then stays spent until you clear it.
- A stage is never empty, and a wait always names something to wait for. It only comes if everybody has been granted the change, less than 1 remains, or bad news would halt the ramp.
- A wait lists exactly the unused grants and the batches with overdue subjects. Its `until` is the next end of a waiting period, leaving out batches that are empty or have all failed.
- `stop_exposing` is true exactly when there's an unused grant, and the ramp is halted, bad news would halt it, less than 0 remains, or some grant would take its segment past its population.
- Unless it's halted, a ramp is done exactly when everybody is a reported failure or a matured success.

Settings and records:
- A planner starts with the policy and segments that you gave. The waiting period and the confidence never change. The allowance, a population or a usual rate only changes by its own call, to the number that you give.
- Lowering a usual rate never lowers the pessimistic harm or the excess failures, and raising one never starts or ends a halt.
- No call drops a batch, moves its time or lowers its failures. Only an exposure or a release takes anything off a grant.
- `status` shows the numbers that a stage is held to, with the rates and the remainder as floats.
- Each valid call is accepted, a refused one changes nothing, and none panics.
- A planner reads back from its JSON unchanged.

## What's only tested
- The formula is a true confidence bound, with the right `L`. The tests compare it with the exact binomial bound, for up to 20,000 failures.
- What remains is dealt evenly from the leader, and a wait lists its missing results in order and once each. The tests compare answers with a slow model that follows each subject.
- The defaults, the `Problem` that a refusal gives and the printed words are as intended.
- Earlier versions' saves restore, and no one damaged byte in a save ends a requested halt. A save has no checksum, so a changed number or a missing field can go unnoticed.
- In simulated ramps, a bad change does about as much harm as was allowed, and a harmless one finishes if the allowance covers chance.

A save is also checked as it's restored. It's refused if it has an unknown field, or if its counts, settings, segments, halts or queue break the planner's rules.

## Finding your way in the code
ramp.stet has the planner's state and the rules that every call keeps, and lists the parts in planner/, which each have one subject's calls and claims. laws.stet has the claims about several calls, terms/ defines the claims' terms, and core/ has the arithmetic and each segment's record. The tests are in tests/, by subject. NOTES.md has the rules that must always hold, and the finer ones that this page leaves out.
