# Notes

## Open questions about the spec
- **Should a failure also never enlarge the stages after the next?** Here the rule is about one call. What a risky segment can't use is dealt again on the next call, and may buy far more subjects in a safe one. So a caller who asks until it's told to wait, as the demo does, can get 1,463 subjects with one failure and 1,008 without, both within the allowance. The alternative is to hold each segment's share for it, which leaves some allowance idle.
- **Should `clear_halt` name the halt that it clears?** Here it ends whichever is shown when it's called. So a call that's repeated ends the next halt too, and one that's meant for a spent allowance ends a halt that was requested since the caller last looked. The alternative is to pass the reason, and to refuse the call if another is shown.
- **Is the allowance a hard cap?** Here it limits the estimate, which is the headcount times a pessimistic rate. Luck can take the real failures past it, and README.md says by how much. A hard cap would never let more subjects be unsettled than the allowance has left.
- **What causes a halt?** The spec doesn't say. Here it's the failures reaching the allowance, or the caller asking for one. A failure that only pushes the *estimate* over the allowance gives a wait. Stages are sized to use all that's left, so halting there would halt on nearly every failure that the user called tolerable.
- **How is a halt cleared, if the allowance is fixed?** A spent allowance would halt again at once. So the caller may name a new allowance while clearing a halt. Nothing else changes it.
- **Does a success that's reported early need confirming?** Not here. It counts when its waiting period ends, even if monitoring broke in between. The alternative is to count only what's reported after the period.
- **What's the answer when everybody has the change?** The spec lists three answers. A fourth, `done`, is given once each segment's whole population has a settled result.

## Rules that must always hold
1. An exposure never counts as a success before its waiting period ends.
2. No stage is granted whose pessimistic harm exceeds the remaining allowance, however often I ask.
3. One more failure never makes the next stage larger, in any segment.
4. A halt holds until I clear it. Each that I request holds until I clear it while it's the one shown, and is never hidden behind another kind.
5. A failure that I reported is never forgotten.
6. The estimate really is pessimistic: it's never below the exact bound for the confidence that I chose.
7. A ramp that has allowance left, subjects left and nothing outstanding is never stuck.
8. The waiting period and the confidence are the ones that I gave, for the whole ramp.
9. The status shows the numbers that the planner really uses.
10. A call that's refused changes nothing.
11. Silence never earns more than bad news: no segment's next stage is larger than if every overdue subject had been reported as a failure, unless that would have halted the ramp.
12. A wait never lists an unused grant without telling me to stop, if the ramp is halted or its pessimistic harm exceeds the allowance.

## Other rules
- An exposure is recorded even if it wasn't granted, exceeds the population or comes during a halt. It uses up its segment's grant first.
- Times may come in any order. Each answer uses only the `now` that it's given, and a batch has matured at the very instant that its waiting period ends.
- A failure counts whenever it's reported, even long after the waiting period. One that was reported by mistake can't be taken back.
- With a waiting period of 0, a subject is overdue from its exposure until it's reported.
- `stop_exposing` covers every segment's grant. It isn't remembered, so it's false again once the grants fit and there's no halt.
- A grant never expires, and its subjects aren't overdue until they've been exposed and have waited.
- A waiting period that would end after the last `Moment`, in the year 20237, never ends. A wait names that last moment.
- An allowance of 0 is accepted, and halts at once.
- A halt comes before `done`, and a requested halt is reported before a spent allowance. While the allowance is spent, `clear_halt` is refused unless it names one above the failures, and then clears that and the oldest requested halt. It's also refused if there's no halt.
- A reason that has been cleared can be requested again, and is then the newest. An empty reason is a reason like any other.
- A save with at most one requested halt is written as earlier versions wrote it. With more, an earlier version's `json.decode_saved` refuses it.
- Segments are fixed when the planner is made. There has to be at least one, and their names are compared exactly.
- Rates are rounded up to a billionth, so a headcount may be one less than the formula gives, and more than one less where the rate is tiny.
