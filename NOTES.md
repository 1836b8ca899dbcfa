# Notes

## Open questions about the spec
None.

## Rules that must always hold
1. An exposure never counts as a success before its waiting period ends.
2. No stage is granted whose pessimistic harm exceeds the remaining allowance, however often I ask.
3. One more failure never makes the next stage larger, in any segment. That covers the next call, and not the total of repeated calls.
4. A halt holds until I clear it. No halt of either kind ends unless it's the one shown when I clear it, and one that I request is never hidden behind another kind.
5. A failure that I reported is never forgotten.
6. The estimate really is pessimistic: it's never below the exact bound for the confidence that I chose.
7. A ramp that has allowance left, subjects left and nothing outstanding is never stuck.
8. The waiting period and the confidence are the ones that I gave, for the whole ramp.
9. The status shows the numbers that the planner really uses.
10. A call that's refused changes nothing.
11. Silence never earns more than bad news: no segment's next stage is larger than if every overdue subject had been reported as a failure. There's no exception: where bad news would halt the ramp, there's no stage.
12. A wait never lists an unused grant without telling me to stop, if the ramp is halted, if bad news of its overdue subjects would halt it, if its pessimistic harm exceeds the allowance, or if some segment's unused grant and exposed subjects exceed its population.
13. A segment that does better than usual never pays for another's harm, in the estimate or in the halt.
14. Once the excess failures reach the allowance, the ramp is halted until I clear it, whatever I report or correct meanwhile.
15. With no usual rates, every answer is as it was before there were any, and so is the save.
16. Only `set_usual_rate` changes a usual rate, only in the segment that it names, and only to the rate that I give.
17. A ramp in which I never call `set_usual_rate` answers and saves as it did before there was such a call.
18. While a segment has subjects left, no other finishes two turns before it finishes one.

Rules 4, 11, 12 and 18, and README.md's rules for turns, clearing halts and refusals, outrank 15 and 17.

Pessimistic harm is the sum of the segments' charges. Each is less its usual rate, as it was last set, for every subject who was granted or given the change, and is never below 0.

## Other rules
- A halt comes only from a request, or from excess failures reaching the allowance. An estimate that's over the allowance gives a wait.
- The excess failures are compared with the allowance after every call, so the order of reports matters. An exposure that's recorded before a failure can keep the allowance from being spent, and one that's recorded after it can't.
- The order of corrections matters too. A lower usual rate can spend the allowance at once, and no higher one undoes that, in the same segment or another.
- A correction doesn't look back. Only the excess failures as they are now can spend the allowance, and not what they would have been earlier at the new rate.
- A success that's reported early needs no confirming, and counts when its waiting period ends.
- An exposure is recorded even if it wasn't granted, exceeds the population or comes during a halt. It uses up its segment's grant first.
- Times may come in any order. Each answer uses only the `now` that it's given, and a batch has matured at the very instant that its waiting period ends.
- A failure counts whenever it's reported, even long after the waiting period. One that was reported by mistake can't be taken back.
- With a waiting period of 0, a subject is overdue from its exposure until it's reported.
- `stop_exposing` covers every segment's grant, even if only one exceeds its population. It isn't remembered, so it's false again once its cause has gone.
- A grant never expires, and its subjects aren't overdue until they've been exposed and have waited.
- A waiting period that would end after the last `Moment`, in the year 20237, never ends. A wait names that last moment.
- An allowance of 0 is accepted, and halts at once.
- A halt comes before `done`, and a requested halt is reported before a spent allowance. `clear_halt` is refused if there's no halt, and next for a count that's out of range, before any other reason.
- A reason that has been cleared can be requested again, and is then the newest. An empty reason is a reason like any other.
- A save has a `queue` only if its count of stages doesn't imply it. One with no `queue`, no usual rates and at most one requested halt is written as earlier versions wrote it. The `json.decode_saved` of a version that lacks the queue, usual rates or several halts refuses a save that has them.
- A stage counts toward its leader's turn even if the leader is granted nobody, or releases its grant. A wait doesn't count. A segment that runs out of subjects partway through a turn goes on from there when it next leads.
- Segments are fixed when the planner is made. There has to be at least one, and their names are compared exactly.
- Rates are rounded up to a billionth, so a headcount may be one less than the formula gives, and more than one less where the rate is tiny or only just above the usual one.
- A segment that's at or below its usual rate is still dealt a share while it has subjects left, and what it doesn't use is left for the next call.
