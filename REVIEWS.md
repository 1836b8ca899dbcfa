# Reviews

## 2027-01-07, at 2795b74: no bug found

### What I tried
All of it was from a separate program that added the package with `stet add`.
- 20,000 random ramps of 80 steps agreed with a model in Python, on every answer, refusal, wait and status. They had corrections, several halts, saves and restores, odd names, counts up to a trillion, times that go backward, the first and last `Moment`, and waiting periods from 0 to the longest.
- The rate was never below the exact binomial bound, at each confidence and up to 30,000 failures. README.md's two examples and the demo run as it says, and the simulated figures that I sampled came out about the same.
- Saves that four earlier versions wrote restore with their halts and are written back as the same text, alone or inside a caller's record. A save that's cut short, doubled or has a field twice is refused. The edited save in NOTES.md's open question behaves as it says.
- A million batches, 40,000 segments and 50,000 halts take about as long as README.md leads you to expect.

### For the owner to decide
None of these breaks a written rule, but each could hurt a user. Each was seen with a waiting period of 24h, at 95%.

1. **Subjects who are still in their waiting period can keep a halt away.** Allow 50, with 700,000 subjects and a usual rate of 5,000. Expose 10,000, report 9,950 and 50, and take the stage of 24,594. Then change the report to 9,800 and 200. If the 24,594 haven't been exposed, the excess is 150 and the ramp halts. If they were exposed a moment ago, it's 28, and the answer is only a wait, although nothing is known of them. You asked for "matured or not", but it sits badly with SPEC.md's "never counts as a success before its waiting period ends".
2. **An exposure can't be corrected, and isn't safe to repeat.** Expose 300, report them as successes, and take the stage of 1,000, with 10 allowed. Record 500 of them, and retry that call. The grant is now used up, so when 9 late failures leave -63.5, `stop_exposing` is false, with 500 still to be exposed. The extra batch is overdue for good unless you make up its results. Likewise, a first stage that's recorded a year late by mistake makes the ramp wait that year.
3. **A spent allowance can be cleared without ever being shown.** Allow 5, with a usual rate of 10,000, and halt for "slow". Expose 150 and report 144 and 6, and then 1,000 successes. Only "slow" is shown. `clear_halt()` is refused, but `clear_halt(5)` ends both halts, and the stage is 3,440. So a caller who always passes its allowance never learns that it was spent.
4. **With a usual rate, a few early subjects can release everybody.** Allow 1, with 700,000 subjects and a usual rate of 5,000. After 600 successes, the stage is all 699,400. If they're exposed together, the halt comes at the 3,501st failure. README.md gives the rule, but not how few it takes.
5. **A released caller stops building when it upgrades from a version without usual rates.** Save and restore a planner as README.md says, with the package at 8ab83e2, run `stet accept`, and add today's package. `stet build` fails with two `old-bytes` errors, which name the private types `Ledger` and `SavedLedger`, and also offer to give the old data up. Accepting with the two words that they ask for fails too. README.md says only that earlier saves restore. They do, after this:
   `stet accept src/main.stet saved:same from_deps/my_ramp/ramp.Planner:same from_deps/my_ramp/core/ledger.Ledger=from_deps/my_ramp/core/ledger.SavedLedger`
6. **Checking `stop_exposing` after each subject grows with the square.** With a batch for each, 25,000 subjects took 2 s in all, and 100,000 took 26 s.

You've already settled these, and they're still so:
- One more failure can raise the total of repeated calls, from 1,008 to 1,463 in tests/limits.tests.
- About 35% of ramps with a low failure rate go past an allowance of 20.
- A repeated `clear_halt` ends the next halt too.
- A save with its halt cut out, or its failures changed, restores. Two copies of a planner each grant the whole allowance.

## 2027-01-07, at 74b48a9: one small bug

### What I tried
I looked where the review above didn't, from separate programs that added the package.
- About 11,000 ramps of 150 days, to see whether every segment gets its turn. Their populations were fixed or growing, their grants were used in full or in part, and their callers asked once a day or until a wait. This found the bug, and the first thing to decide.
- Rules 15 and 17 in NOTES.md, against the real earlier versions. 3,000 random ramps each gave the same answers, refusals, statuses and saves as 8ab83e2 and 4d70320.
- Going back to an earlier version. Each of four either restores today's save with its halt, or refuses it.
- Saves that other tools had handled. One with sorted keys, indents, a byte-order mark or a time zone restores, as do two planners in a caller's Map, and one with five million batches. One with `5.0` or `1e12` for a count is refused.
- The gaps that README.md and NOTES.md name, reports that come out of order, and two ramps side by side.

Each case below has a waiting period of 24h, at 95%.

### Bug
**A segment can lose its turn when another runs out of subjects or gains some, and may never get one.** It matters when fewer bad outcomes remain than there are segments. In both inputs, allow 1, call `next_stage` once a day, expose the whole stage, and report it all as successes.

- **Input:** web with 1,000 subjects, staff with 1, and phone with 1,000.
  - **Right answer:** web +1, staff +1, and then phone +1. README.md says that the segments with subjects left "take turns at going first", and that what's left is dealt "fairly and in turn".
  - **What it did:** web +1, staff +1, and web +1 again. Phone came fourth.
- **Input:** segments a, b, c and d. On the first day and every other day after it, `set_population` gives a and b a million each, and c and d 0. On the days between, it's the reverse.
  - **Right answer:** a and b share their days, and so do c and d, for the same reason.
  - **What it did:** after 60 stages, a and d had 4,759 subjects each, and b and c had none. With 10 allowed and 9 failures in a, b and c also got none.

Populations that only grow do it too: one of five segments had subjects left, and got nobody for 30 stages in a row. No stage was too large in any of this. Rules 15 and 17 in NOTES.md say that answers stay as they were, and these are old answers.

### For the owner to decide
None of these breaks a written rule, and the six above are still open.

1. **If you ask until there's a wait, as the demo does, the riskier segment keeps the turn.** Allow 10, with a million each on the web and on phones. Report 3,000 successes on the web, and 291 successes and 9 failures on phones, so that 1 remains. From then on, everybody succeeds. If you ask once a day, the two alternate, and the web is finished in 41 days. If you ask until there's a wait, the web's turn goes on the fraction that phones left over: it gets 1,000, and then 43, 23 and 8, and takes 182 days. If you can only expose 10 phones a day, and release the rest, the web takes 1,684 days, against the same 41.
2. **With a usual rate, silence can release everybody where bad news would halt.** Allow 10, with 700,000 on the web at a usual rate of 5,000, and phones with none. Report 600 successes on the web. Expose 10 phones, and hear nothing from them. At 24h, 0 remain, and the stage is web +699,400. If the 10 are reported as failures, it's a halt. This is the "unless" in rule 11, and one of your cases has such a stage.
3. **A segment that you go on without keeps its grant.** Allow 10, and take the first stage of web +5 and phone +5. Call `set_population("phone", 0)`. The wait still asks "for 5 granted in phone", with `stop_exposing` false, so whoever holds that grant goes on using it. The ramp also can't be done until you call `release`.
4. **An older report that's retried erases newer successes, with no refusal.** Allow 10, with 300 subjects, and expose them all. Report 100 successes and then 300, and at 24h it's done. Repeat the first report, and 200 are overdue, -190 remain, and it's a wait. README.md calls a report "safe to repeat", which holds only for the latest one.
5. **One ramp accepts another's `BatchId`.** Make two planners that each have a segment "web", and expose 5 in one and 10 in the other. Report 5 successes to the second, with the first's id. They count as its own successes.
6. **Saving after every call, as README.md says to, grows with the square.** With a batch for each subject, 5,000 subjects took 1.4 s to encode, and 20,000 took 18 s and came to 31 GB of text in all.
