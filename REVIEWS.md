# Reviews

## 2027-01-08, at 89126c1
I drove the package from a caller that isn't committed, with about 35,000 series built from a known answer. They had one stage or two, noise or rounding or neither, and even, uneven, bunched or interrupted timing. I added spikes, dropouts, moved probes, lines, accelerating series and changes of tolerance. I also tried refused readings, the largest times and values, a run of 500,000 readings and the README's examples. Nothing panicked, and no undisturbed curve of one stage got a wrong ready answer.

Below, times are in seconds from 0, readings are rounded to the resolution and have no noise, and settings that aren't named have their defaults.

### Bugs, worst first
**1. With a second stage a little above `least`, most ranges can miss the true value, and be ready.**
- Input: 20 + 10 exp(−t/11) + 200 exp(−t/22), twice a second until 87.5 s. Tolerance 0.5, resolution 0.01, `second_stage` 20 s to 80 s.
- Right answer: every range holds 20. Both stages are allowed, and rule 8 in NOTES.md says that none misses with rounding alone.
- It did: 107 of its 137 ranges missed 20, and 99 of those were ready. It was first ready at 34 s, with 20.47 and a range of 20.28 to 20.73. With bounds of 15 s to 80 s, or 21 s to 80 s, no range missed.
- It isn't only that input. 20 + 5 exp(−t/10) + 100 exp(−t/22), each second with tolerance 0.2, resolution 0 and the same bounds, is ready at 31 s with 19.89 to 19.97. I tried 1,500 runs near these, with a second stage of 21 s to 24 s, and a first that's 2% to 10% of its size. Ranges missed in 418 of them. With noise, 6% of the ranges missed, where rule 8 allows 0.1%, and a ready value was off by up to 1.25 tolerances. Among 2,000 runs drawn from all over, only one had a miss.

**2. A probe that's moved early on can become ready with a value that's neither the old one nor the new.**
- Input: 37 − 5 exp(−t/60), ten times a second. At 9 s the probe is moved, and heads from where it was toward 36, with the same time constant. Tolerance 0.5, resolution 0.01.
- Right answer: a restart (rule 4), or at least nothing ready that's far from 36. NOTES.md only lets the *old* answer stay ready until a disturbance is noticed, and here there was none. The readings do show the move: by 18.1 s, every curve of one stage is 1.4 steps or more from some reading.
- It did: it was ready from 18.1 s to 21.9 s, at first with 34.14 and a range of 33.94 to 34.40. That's 3.7 tolerances from 36. It never restarted.
- It can last. 37 − 17 exp(−t/120), twice a second, moved toward 35 at 53 s, with tolerance 1 and resolution 0.1, becomes ready at 102 s with 33.00 (32.56 to 33.49). It stays ready, with every range below 35, until it restarts at 179.5 s.

**3. A lone spike just after a pause gives a straight line a limit, and throws a good run away.**
- Input: the line 20 + 0.01 t, each second from 0 to 29 s and from 300 s on. The reading at 300 s is 2 too low. Tolerance 0.5, resolution 0.01, `required_readings` 1.
- Right answer: no visible limit. Rule 2 only excuses a glitch in the first or second reading, and this is the 31st.
- It did: it was ready at 300 s with 21.04 (20.94 to 21.15). With the default of 5 required readings, and tolerance 0.2, that estimate is tentative.
- Input: 37 − 17 exp(−t/30), each second from 0 to 14 s and from 300 s on. The reading at 300 s is 2 too high. Tolerance 0.2, resolution 0.01.
- Right answer: a lone spike is left out, as README.md says, and nothing was disturbed. Without the spike it's ready at 304 s, and with one of 48 at 305 s.
- It did: it answered 39.00 (38.74 to 39.26) at 300 s, restarted on the good readings at 303 s, and wasn't ready until 931 s.

**4. With `second_stage`, an undisturbed curve that's read in bursts can restart.**
- Input: 37 − 17 exp(−t/30), in bursts of ten readings 10 ms apart, one burst a minute. Tolerance 0.2, resolution 0.1, `second_stage` 20 s to 80 s.
- Right answer: one run, which started at 0 s. README.md says that a coarse sensor's steps don't cause a restart.
- It did: it restarted at 60.02 s, and so lost the first 14.7 of the rise of 17. It doesn't without `second_stage`, or with eight readings to a burst. Its later answers were right.

### Gaps for the owner to decide
The documents name each of these, or something close to it, but each could hurt a user.
- **The predictor can pick a bad first reading for itself.** README.md says to leave out a bad first reading, but after a dropout of three readings, the third starts the new run. Take 37 − 11 exp(−t/10) − 2 exp(−t/60) each second, with the readings at 30, 31 and 32 s being 0 (tolerance 0.2, resolution 0.01, `second_stage` 20 s to 80 s). It's ready from 61 s to 69 s, at first with 36.51 (36.50 to 36.58). Should rule 8's exception cover that? The caller can avoid it by calling `restart()` whenever `started_at()` changes.
- **A narrower tolerance can be ready on readings that it would have restarted over.** Take 37 − 17 exp(−t/30) each second, moved toward 40 at 200 s, with resolution 0.01 and a tolerance of 10 that becomes 0.5 at 203 s. It's then ready with 37.01 (36.94 to 37.07). With 0.5 all along, it has no limit at 203 s. The next reading withdraws the answer.
- **A glitch in the second reading, and then a pause, can make a line ready.** The readings 20 and 21.5 at 0 and 1 s, and then 20 + 0.01 t each second from 300 s (tolerance 0.5, resolution 0.1), are ready from 306 s to 316 s, at first with 23.01. This is an exception to rule 2.
- **A sensor that's read faster than it updates keeps restarting.** Take 37 − 17 exp(−t/30), updated each second and read ten times a second (tolerance 0.2, resolution 0.01). It restarts about once a second until 43 s, and is ready at 87 s, where reading it each second is ready at 36 s. README.md only warns of noise that wanders.
- **With resolution 0, eight equal readings are ready.** So a run that begins before the probe is dipped announces the room's temperature at 7 s, with a range of no width. That follows from the decision on level series.
- **A faint slope can be ready.** 20 + 0.0001 t is ready at 24 s with `slowest` 2m, just as README.md says.
