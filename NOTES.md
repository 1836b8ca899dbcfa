# Notes

## Open questions about the spec
- **Should `clear_halt` name the halt that it clears?** Here it ends whichever is shown when it's called. So a call that's repeated ends the next halt too, and one that's meant for a spent allowance ends a halt that was requested since the caller last looked. The alternative is to pass the reason, and to refuse the call if another is shown.

## Rules that must always hold
1. An exposure never counts as a success before its waiting period ends.
2. No stage is granted whose pessimistic harm exceeds the remaining allowance, however often I ask.
3. One more failure never makes the next stage larger, in any segment. That covers the next call, and not the total of repeated calls.
4. A halt holds until I clear it. Each that I request holds until I clear it while it's the one shown, and is never hidden behind another kind.
5. A failure that I reported is never forgotten.
6. The estimate really is pessimistic: it's never below the exact bound for the confidence that I chose.
7. A ramp that has allowance left, subjects left and nothing outstanding is never stuck.
8. The waiting period and the confidence are the ones that I gave, for the whole ramp.
9. The status shows the numbers that the planner really uses.
10. A call that's refused changes nothing.
11. Silence never earns more than bad news: no segment's next stage is larger than if every overdue subject had been reported as a failure, unless that would have halted the ramp.
12. A wait never lists an unused grant without telling me to stop, if the ramp is halted or its pessimistic harm exceeds the allowance.

## Other rules
- A halt comes only from a request, or from reported failures reaching the allowance. An estimate that's over the allowance gives a wait.
- A success that's reported early needs no confirming, and counts when its waiting period ends.
- An exposure is recorded even if it wasn't granted, exceeds the population or comes during a halt. It uses up its segment's grant first.
- Times may come in any order. Each answer uses only the `now` that it's given, and a batch has matured at the very instant that its waiting period ends.
- A failure counts whenever it's reported, even long after the waiting period. One that was reported by mistake can't be taken back.
- With a waiting period of 0, a subject is overdue from its exposure until it's reported.
- `stop_exposing` covers every segment's grant. It isn't remembered, so it's false again once the grants fit and there's no halt.
- A grant never expires, and its subjects aren't overdue until they've been exposed and have waited.
- A waiting period that would end after the last `Moment`, in the year 20237, never ends. A wait names that last moment.
- An allowance of 0 is accepted, and halts at once.
- A halt comes before `done`, and a requested halt is reported before a spent allowance. While the allowance is spent, `clear_halt` is refused unless it names one above the failures, and then clears that and the oldest requested halt. It's also refused if there's no halt.
- A reason that has been cleared can be requested again, and is then the newest. An empty reason is a reason like any other.
- A save with at most one requested halt is written as earlier versions wrote it. With more, an earlier version's `json.decode_saved` refuses it.
- Segments are fixed when the planner is made. There has to be at least one, and their names are compared exactly.
- Rates are rounded up to a billionth, so a headcount may be one less than the formula gives, and more than one less where the rate is tiny.
