# Notes
README.md defines the terms that are used here.

## Open questions about the spec
None.

## Rules that must always hold
1. An exposure never counts as a success before its waiting period ends.
2. No stage is granted whose pessimistic harm exceeds the remaining allowance, however often I ask.
3. One more failure never makes the next stage larger, in any segment. That covers the next call, and not the total of repeated calls.
4. The ramp halts when I request it, or once the excess failures reach the allowance. A halt holds until I clear it, whatever I report or correct meanwhile. No halt ends unless it's the one shown when I clear it, and one that I request is never hidden behind a spent allowance.
5. A failure that I reported is never forgotten.
6. The estimate really is pessimistic: it's never below the exact bound for the confidence that I chose.
7. A ramp that has allowance left, subjects left and nothing outstanding is never stuck.
8. My settings stay as I gave them. The waiting period and the confidence never change. Only `set_usual_rate` changes a usual rate, only in the segment that it names, and only to the rate that I give.
9. The status shows the numbers that the planner really uses.
10. A call that's refused changes nothing.
11. Silence never earns more than bad news: no segment's next stage is larger than if every overdue subject had been reported as a failure. Where that would halt the ramp, there's no stage.
12. A wait never lists an unused grant without telling me to stop, if the ramp is halted, if bad news of its overdue subjects would halt it, if its pessimistic harm exceeds the allowance, or if some segment's unused grant and exposed subjects exceed its population.
13. A segment that does better than usual never pays for another's harm, in the estimate or in the halt.
14. While a segment has subjects left, no other finishes two turns before it finishes one.

## Other rules
Segments and times:
- Segments are fixed when the planner is made. There has to be at least one, and their names are compared exactly.
- Times may come in any order. Each answer uses only the `now` that it's given, and a batch has matured at the very instant that its waiting period ends, even if that period is 0.
- A waiting period that would end after the last `Moment`, in the year 20237, never ends. A wait names that last moment.

Records:
- An exposure is recorded even if it wasn't granted, exceeds the population or comes during a halt. It uses up its segment's grant first.
- A correction leaves the batches, grants and turns alone, and giving a segment the rate that it has changes nothing.
- A success that's reported early needs no confirming. A failure counts however late it's reported, and one that was reported by mistake can't be taken back.

Stages and waits:
- Rates are rounded up to a billionth, so a headcount may be one less than the formula gives, and more than one less where the rate is tiny or only just above the usual one.
- A segment that's at or below its usual rate is still dealt a share while it has subjects left.
- A stage counts toward its leader's turn even if the leader is granted nobody, or releases its grant. A segment that runs out of subjects keeps its place in the queue, and its part of a turn.
- If 1 or more remains, a stage grants its leader somebody.
- A grant never expires, even if its segment shrinks, and its subjects aren't overdue until they've been exposed and have waited.
- `stop_exposing` covers every segment's grant, even if only one exceeds its population, which holds up no stage. It isn't remembered, so it's false again once its cause has gone.

Halts:
- The excess failures are compared with the allowance after every call, as they are then, so the order of calls matters. An exposure or a higher usual rate can keep the allowance from being spent if it comes first, and can't undo that if it comes after. A correction doesn't look back at what the excess would have been earlier.
- An allowance of 0 is accepted, and halts at once.
- Reasons are compared exactly, and an empty one is like any other. One that has been cleared can be requested again, and is then the newest.
- `clear_halt` is refused if there's no halt, and next for a count that's out of range, before any other reason. Naming an allowance while a spent one is behind a requested halt is refused as `allowance_spent_too`.

Saves:
- A save has a `queue` only if its count of stages doesn't imply it. With no `queue`, the queue is the listed order, with its front moved to the back once for each stage granted.
- A save has usual rates, later halts and `stays_spent` only where the ramp has them. The `json.decode_saved` of a version that lacks one of those, or the queue, refuses a save that has it.
- A save is refused if its counts don't add up, its waiting period is negative, it has no segments or two with one name, a usual rate is out of range, it has later halts but no first one, it has `stays_spent` but no usual rate, or its queue doesn't hold each segment once with less than a whole turn.
- A save that was edited to have `stays_spent`, with fewer failures than its allowance, restores. But until that halt is cleared, `set_usual_rate` refuses to take its last usual rate to 0, with `allowance_still_spent`.
