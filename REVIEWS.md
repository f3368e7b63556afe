# Reviews
Bugs 1, 2, 5, 6 and 7 have since been fixed, apart from a move during a pause. The owner has accepted the rest, which README.md gives as limits.

## 2027-01-08, at 89126c1
I drove the package from a caller that isn't committed, with about 35,000 series built from a known answer. They had one stage or two, noise or rounding or neither, and even, uneven, bunched or interrupted timing. I added spikes, dropouts, moved probes, lines, accelerating series and changes of tolerance. I also tried refused readings, the largest times and values, a run of 500,000 readings and the README's examples. Nothing panicked, and no undisturbed curve of one stage got a wrong ready answer.

Below, times are in seconds from 0, readings are rounded to the resolution and have no noise, and settings that aren't named have their defaults.

### Bugs, worst first
**1. With a second stage a little above `least`, most ranges can miss the true value, and be ready.**
- Input: 20 + 10 exp(−t/11) + 200 exp(−t/22), twice a second until 87.5 s. Tolerance 0.5, resolution 0.01, `second_stage` 20 s to 80 s.
- Right answer: every range holds 20. Both stages are allowed, and rule 8 in NOTES.md says that none misses with rounding alone.
- It did: 107 of its 137 ranges missed 20, and 99 of those were ready. It was first ready at 34 s, with 20.47 and a range of 20.28 to 20.73. With bounds of 15 s to 80 s, or 21 s to 80 s, no range missed.
- It isn't only that input. 20 + 5 exp(−t/10) + 100 exp(−t/22), each second with tolerance 0.2, resolution 0 and the same bounds, is ready at 31 s with 19.89 to 19.97. I tried 1,500 runs near these, with a second stage of 21 s to 24 s, and a first that's 2% to 10% of its size. Ranges missed in 418 of them. With noise, 6% of the ranges missed, where rule 8 allows 0.1%, and a ready value was off by up to 1.25 tolerances. Among 2,000 runs drawn from all over, only one had a miss.

**2. A probe that's moved early on can become ready with a value that's neither the old one nor the new.**
- Input: 37 − 5 exp(−t/60), ten times a second. At 9 s the probe is moved, and heads from where it was toward 36, with the same time constant. Tolerance 0.5, resolution 0.01.
- Right answer: a restart (rule 4), or at least nothing ready that's far from 36. NOTES.md only lets the *old* answer stay ready until a disturbance is noticed, and here there was none. The readings do show the move: by 18.1 s, every curve of one stage is 1.4 steps or more from some reading.
- It did: it was ready from 18.1 s to 21.9 s, at first with 34.14 and a range of 33.94 to 34.40. That's 3.7 tolerances from 36. It never restarted.
- It can last. 37 − 17 exp(−t/120), twice a second, moved toward 35 at 53 s, with tolerance 1 and resolution 0.1, becomes ready at 102 s with 33.00 (32.56 to 33.49). It stays ready, with every range below 35, until it restarts at 179.5 s.

**3. A lone spike just after a pause gives a straight line a limit, and throws a good run away.**
- Input: the line 20 + 0.01 t, each second from 0 to 29 s and from 300 s on. The reading at 300 s is 2 too low. Tolerance 0.5, resolution 0.01, `required_readings` 1.
- Right answer: no visible limit. Rule 2 only excuses a glitch in the first or second reading, and this is the 31st.
- It did: it was ready at 300 s with 21.04 (20.94 to 21.15). With the default of 5 required readings, and tolerance 0.2, that estimate is tentative.
- Input: 37 − 17 exp(−t/30), each second from 0 to 14 s and from 300 s on. The reading at 300 s is 2 too high. Tolerance 0.2, resolution 0.01.
- Right answer: a lone spike is left out, as README.md says, and nothing was disturbed. Without the spike it's ready at 304 s, and with one of 48 at 305 s.
- It did: it answered 39.00 (38.74 to 39.26) at 300 s, restarted on the good readings at 303 s, and wasn't ready until 931 s.

**4. With `second_stage`, an undisturbed curve that's read in bursts can restart.**
- Input: 37 − 17 exp(−t/30), in bursts of ten readings 10 ms apart, one burst a minute. Tolerance 0.2, resolution 0.1, `second_stage` 20 s to 80 s.
- Right answer: one run, which started at 0 s. README.md says that a coarse sensor's steps don't cause a restart.
- It did: it restarted at 60.02 s, and so lost the first 14.7 of the rise of 17. It doesn't without `second_stage`, or with eight readings to a burst. Its later answers were right.

### Gaps for the owner to decide
The documents name each of these, or something close to it, but each could hurt a user.
- **The predictor can pick a bad first reading for itself.** README.md says to leave out a bad first reading, but after a dropout of three readings, the third starts the new run. Take 37 − 11 exp(−t/10) − 2 exp(−t/60) each second, with the readings at 30, 31 and 32 s being 0 (tolerance 0.2, resolution 0.01, `second_stage` 20 s to 80 s). It's ready from 61 s to 69 s, at first with 36.51 (36.50 to 36.58). Should rule 8's exception cover that? The caller can avoid it by calling `restart()` whenever `started_at()` changes.
- **A narrower tolerance can be ready on readings that it would have restarted over.** Take 37 − 17 exp(−t/30) each second, moved toward 40 at 200 s, with resolution 0.01 and a tolerance of 10 that becomes 0.5 at 203 s. It's then ready with 37.01 (36.94 to 37.07). With 0.5 all along, it has no limit at 203 s. The next reading withdraws the answer.
- **A glitch in the second reading, and then a pause, can make a line ready.** The readings 20 and 21.5 at 0 and 1 s, and then 20 + 0.01 t each second from 300 s (tolerance 0.5, resolution 0.1), are ready from 306 s to 316 s, at first with 23.01. This is an exception to rule 2.
- **A sensor that's read faster than it updates keeps restarting.** Take 37 − 17 exp(−t/30), updated each second and read ten times a second (tolerance 0.2, resolution 0.01). It restarts about once a second until 43 s, and is ready at 87 s, where reading it each second is ready at 36 s. README.md only warns of noise that wanders.
- **With resolution 0, eight equal readings are ready.** So a run that begins before the probe is dipped announces the room's temperature at 7 s, with a range of no width. That follows from the decision on level series.
- **A faint slope can be ready.** 20 + 0.0001 t is ready at 24 s with `slowest` 2m, just as README.md says.

## 2027-01-08, at 8eb628e
This is a second look at the same code, so the bugs above still stand. I drove it from a caller that isn't committed, with about 40,000 series built from a known answer. I looked at answers that never come or don't last, at glitches and jumps in the first 40 readings, at repeated spikes, and at probes that are dipped late or move by only a few steps. I also tried noise that grows or shrinks, jitter in the times, processes slower than `slowest`, drifts, moves during a pause, and narrowing the tolerance after a move.

Nothing panicked. A late dip, uneven noise, jitter, and one spike or two in a row on a curve never gave a ready value that was off by more than the tolerance. No lone spike made an evenly read line ready.

Inputs are written as they are above.

### Bugs, worst first
**5. A small jump after the first few readings makes a slow curve or a line ready, with the value that it happens to be passing.**
- Input: 37 − 17 exp(−t/600), ten times a second, with the first three readings 0.5 too low. So it begins 19.50, 19.50, 19.51, 20.01, 20.01. Tolerance 0.5, resolution 0.01.
- Right answer: nothing ready that's far from 37. Readings that are level and then jump by 50 steps follow no decay, so it's either a disturbance (rule 4) or a glitch. The documents only excuse an early glitch before a long pause, or with `second_stage`. With just the first reading too low, it restarts at 1.5 s, and is first ready at 401 s with 37.00.
- It did: it was ready from 2.4 s to 6.8 s, at first with 20.06, a range of 19.96 to 20.20 and no time left. That's 34 tolerances from 37, and a caller like the README's stops there. With noise of 0.02, it was ready in the first 30 s in 100 runs of 100.
- Input: the line 20 + 0.003 t, each second, with the first three readings 1 too low. Tolerance 0.5, resolution 0.1.
- Right answer: no visible limit (rule 2), as it says without the jump. It isn't a faint slope, since it covers the tolerance in 167 s.
- It did: it was ready from 29 s to 101 s, at first with 20.09 (19.94 to 20.27).
- Of 5,632 such lines and slow curves, 450 were wrongly ready. Their jumps were from 0.05 to 2, and came after 2 to 40 readings, most often after 3 or 4.

**6. A lone spike on a fast curve isn't left out, and makes good readings restart much later.**
- Input: 37 − 17 exp(−t/3), each second. The reading at 13 s is 2 too high. Tolerance 0.2, resolution 0.01.
- Right answer: the spike is left out, as README.md says, and the answer is back five readings later. It's ten tolerances high, and comes after the answer was ready at 10 s. Even a spike that stays in should only widen the range, by NOTES.md. With a spike of 20 instead, it's ready again at 18 s.
- It did: it took the spike in, and answered 37.94 (34.05 to 67.93). It restarted at 32 s, when the readings were a steady 37.00, and wasn't ready again until 660 s.
- Unlike bug 3, this needs no pause. With a time constant of 5 s and the spike at 7 s, it's first ready at 678 s, where without the spike it would be at 12 s.

**7. With `second_stage`, a probe whose second stage is small loses its limit long after it has settled.**
- Input: 37 − 2 exp(−t/10) − 0.3 exp(−t/40), every 2 s until 1,600 s, with normal noise of 0.05. Tolerance 0.2, resolution 0.1, `second_stage` 20 s to 80 s.
- Right answer: it stays ready, since README.md and NOTES.md both say that a settled probe keeps its answer. README.md lets an answer be withdrawn while the second stage starts out, but by 400 s it has run for ten time constants.
- It did: it was ready at about 155 s as a rule. Then in 73 runs of 100 it had no visible limit at some time after 400 s. In 46 that was for over 100 readings, and 13 ended without one. No run did that with a second stage of size 2, or 0.
- It happens without noise too. With the same settings, 37.06 − 11 exp(−t/5) − 0.3 exp(−t/60) is ready at 184 s, and reads 37.1 from 206 s on. It has no visible limit from 264 s until 1,092 s.

**More input for bug 2.** It also happens if the move comes during a pause. Take 37 − 17 exp(−t/40), ten times a second, moved toward 35.4 at 6.9 s and not read again until 116.9 s (tolerance 0.2, resolution 0.01). At 117.5 s it's ready with 35.14 (35.12 to 35.16).

### Gaps for the owner to decide
- **Frequent spikes count as noise, and shift the answer.** Take 37 − 17 exp(−t/30), ten times a second, with every fourth reading 1 too high (tolerance 0.2, resolution 0.01). It's ready from 138 s on with 37.25, and ends with a range of 37.22 to 37.28. README.md only speaks of lone spikes.
- **A first stage and then a drift can be ready before the drift shows,** even if it would cover the tolerance well within `slowest`. 37 − 11 exp(−t/3) + 0.002 t, each second (tolerance 0.5, resolution 0.1, `second_stage` 20 s to 80 s), is ready from 69 s to 90 s. It covers the tolerance every 250 s. README.md's advice on `slowest` doesn't help here.
- **A process that's slower than `slowest` keeps restarting, until its tail passes for level.** 37 + 10 exp(−t/72), four times a second (tolerance 0.2, resolution 0.1, `slowest` 10s), restarts four times, and is then briefly ready at 239.75 s with 37.40 (37.28 to 37.47). Rule 7 allows that, since it counts from the latest restart.
- **A sensor's last step can withdraw the answer of a small approach for a long time.** 37.051 − 0.5 exp(−t/60), each second (tolerance 0.2, resolution 0.1), is ready at 279 s, and then isn't from 404 s until 1,139 s. This is close to the decision on a lasting change of one step, but there's no restart.
- **A spike that stays in the fits can delay the answer a hundredfold.** 37 − 17 exp(−t/2), each second, with the reading at 3 s being 5 too high (tolerance 0.2, resolution 0.01, `second_stage` 20 s to 80 s), is first ready at 3,580 s. Without the spike it's at 26 s. NOTES.md only says that it can take longer.
