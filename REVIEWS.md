# Reviews

## 2027-01-07, at 2795b74: no bug found

### What I tried
All of it was from a separate program that added the package with `stet add`.
- 20,000 random ramps of 80 steps agreed with a model in Python, on every answer, refusal, wait and status. They had corrections, several halts, saves and restores, odd names, counts up to a trillion, times that go backward, the first and last `Moment`, and waiting periods from 0 to the longest.
- The rate was never below the exact binomial bound, at each confidence and up to 30,000 failures. README.md's two examples and the demo run as it says, and the simulated figures that I sampled came out about the same.
- Saves that four earlier versions wrote restore with their halts and are written back as the same text, alone or inside a caller's record. A save that's cut short, doubled or has a field twice is refused. The edited save in NOTES.md's open question behaves as it says.
- A million batches, 40,000 segments and 50,000 halts take about as long as README.md leads you to expect.

### For the owner to decide
None of these breaks a written rule, but each could hurt a user. Each was seen with a waiting period of 24h, at 95%.

1. **Subjects who are still in their waiting period can keep a halt away.** Allow 50, with 700,000 subjects and a usual rate of 5,000. Expose 10,000, report 9,950 and 50, and take the stage of 24,594. Then change the report to 9,800 and 200. If the 24,594 haven't been exposed, the excess is 150 and the ramp halts. If they were exposed a moment ago, it's 28, and the answer is only a wait, although nothing is known of them. You asked for "matured or not", but it sits badly with SPEC.md's "never counts as a success before its waiting period ends".
2. **An exposure can't be corrected, and isn't safe to repeat.** Expose 300, report them as successes, and take the stage of 1,000, with 10 allowed. Record 500 of them, and retry that call. The grant is now used up, so when 9 late failures leave -63.5, `stop_exposing` is false, with 500 still to be exposed. The extra batch is overdue for good unless you make up its results. Likewise, a first stage that's recorded a year late by mistake makes the ramp wait that year.
3. **A spent allowance can be cleared without ever being shown.** Allow 5, with a usual rate of 10,000, and halt for "slow". Expose 150 and report 144 and 6, and then 1,000 successes. Only "slow" is shown. `clear_halt()` is refused, but `clear_halt(5)` ends both halts, and the stage is 3,440. So a caller who always passes its allowance never learns that it was spent.
4. **With a usual rate, a few early subjects can release everybody.** Allow 1, with 700,000 subjects and a usual rate of 5,000. After 600 successes, the stage is all 699,400. If they're exposed together, the halt comes at the 3,501st failure. README.md gives the rule, but not how few it takes.
5. **A released caller stops building when it upgrades from a version without usual rates.** Save and restore a planner as README.md says, with the package at 8ab83e2, run `stet accept`, and add today's package. `stet build` fails with two `old-bytes` errors, which name the private types `Ledger` and `SavedLedger`, and also offer to give the old data up. Accepting with the two words that they ask for fails too. README.md says only that earlier saves restore. They do, after this:
   `stet accept src/main.stet saved:same from_deps/my_ramp/ramp.Planner:same from_deps/my_ramp/core/ledger.Ledger=from_deps/my_ramp/core/ledger.SavedLedger`
6. **Checking `stop_exposing` after each subject grows with the square.** With a batch for each, 25,000 subjects took 2 s in all, and 100,000 took 26 s.

You've already settled these, and they're still so:
- One more failure can raise the total of repeated calls, from 1,008 to 1,463 in tests/limits.tests.
- About 35% of ramps with a low failure rate go past an allowance of 20.
- A repeated `clear_halt` ends the next halt too.
- A save with its halt cut out, or its failures changed, restores. Two copies of a planner each grant the whole allowance.
