# Notes

## Open questions about the spec
There are none.

## Decisions
The owner has settled these.
- **A level series gets a limit in the end.** It has none at first, and gets one once it has been level for so long that even the slowest curve couldn't move it by more than the tolerance. A sloping line has no visible limit.
- **A slope that's too faint to show passes for level.** Its readings can be the very same as a level series's, so it gets the same answers, and can be ready, until the slope shows. Rule 7 says how faint it has to be.
- **Noise that wanders may make a faint slope pass for a curve,** and be ready. Demanding more evidence would delay everyone's answers.
- **A curve with one reading on its slope is a curve.** A first reading, a second, and a level stretch after a pause are taken for one, though a glitch on a line looks the same.
- **A first stage that's over by the second reading is trusted.** With `second_stage`, a glitch in the first reading since any restart looks just like one, and uses up one of the two stages. Restarting on it would restart every probe whose tip is faster than its readings.
- **A lasting change of one sensor step is a disturbance.** It restarts after about 50 readings. So does an undisturbed curve that's read very often, and ends just past the boundary between two steps.
- **Readings after a narrower tolerance may restart over a spike that the wider one let in.** The spike bends the fits, so good readings then miss them. Taking it out would mean fitting again, and excusing those misses could hide a real disturbance.
- **A jump, a move or a spike that's too small or too early to show needn't be caught.** Each has one simple rule, and README.md gives its limit.
- **A drift that can't be told from a settled probe may pass for settled,** if it's too slow to cover the tolerance within `slowest`.
- **What else the two reviews found is accepted.** README.md lists it under Limits, and those limits are exceptions to the rules below.
- **"Within tolerance"** means that the whole range, from its low end to its high end, is no wider than the tolerance.
- **"Close"** means within the same tolerance of the final value.

## Rules that must always hold
1. I'm never told that a prediction is ready until the plausible fits have agreed within my tolerance for as many readings in a row as I asked for. That's the tolerance that I have now, even for readings from before I changed it.
2. A straight or accelerating series is reported as having no visible limit, even if two stages would fit it, or it has a jump in it. The exceptions are a slope that's faint enough to pass for level (rule 7), a faint slope under noise that wanders, a jump that's too small to stand out from the noise and the rounding, a glitch in the first or second reading that's soon followed by a long pause, and a spike just after a pause.
3. Readings from before a restart never influence later predictions.
4. When I disturb the process, the old answer is withdrawn and the prediction starts again.
5. The range that I'm given holds the predicted value and what every plausible fit predicts, and it very rarely misses the true final value of a decay curve.
6. A reading that's refused changes nothing.
7. A slope only passes for level while the readings are too few, too coarse or too noisy to show it, and, rare chance aside, only if it's too slow to cover my tolerance within `slowest`.
8. If my process has a second stage anywhere within my bounds, up to their very ends, the range holds its true final value as reliably as it does for one stage: at most one range in a thousand misses with noise, and none with rounding alone. The exception is a glitch in the first reading since any restart, after which the range can miss, and be ready.
9. Without `second_stage`, only curves of one stage are considered.
10. Changing the tolerance never loses a reading.
11. Setting the tolerance that I already have changes no answer.
12. I'm never given a ready answer that's far off when my readings plainly don't follow its curve. README.md says how plain that has to be.

## Other rules that a user would notice
- A limit takes at least four readings to show, or six with `second_stage`. Until then, and just after a restart, the prediction is "no visible limit".
- A reading that's far off the curve is left out of the fits. The prediction for that reading is "no visible limit", and the count of agreeing readings starts again.
- Three such readings in a row on one side cause a restart, and so does a longer run of smaller misses. The reading that settles it is the first of the new run. Until a gentle disturbance is noticed, the old answer can stay ready. If the noise is larger than the tolerance, that can take about as many readings as it took to be ready.
- A spike that's small, or that comes before the noise is known, stays in the fits. It widens the range, and can cause a restart, so the answer can take much longer.
- The first step that a level series takes could be the start of a slope, so that reading has no visible limit.
- Misses are measured against the recent noise, which is taken to be at least the resolution and a tenth of the tolerance. The bend of the fitted curve doesn't count as noise.
- An accelerating series follows no curve, so it may restart from time to time.
- If all of the movement came between the first two readings, it could be a glitch, so it shows no limit. From the 16th reading that causes a restart, and the rest is judged as a series of its own.
- A later jump that got into the fits shows no limit either, while a straight line with that jump follows the readings more closely than any curve, by two standard errors. Once it does by four, that causes a restart, from the 16th reading on.
- While the readings plainly don't follow the best curve, its range is wider, by more the worse they follow it and the further it has to go. That causes no restart, and fades as the curve settles.
- Being ready doesn't latch. If the range widens past the tolerance, the prediction goes back to tentative, and if a straight line becomes plausible again, to "no visible limit".
- Two readings can't have the same time. After `restart()`, time may begin anywhere.

With `second_stage`:
- A second stage within the bounds isn't a disturbance. But the rule on jumps still applies while one stage is plausible, so a first stage that's over by the second reading restarts if the second stage is still hidden at the 16th.
- A series counts as straight or accelerating until a curve of one stage has followed it more closely than a line, by more than noise or rounding explains. That then holds for the rest of the run.
- The first stage before a drift can have any time constant up to `slowest`. A drift follows no curve, so it may restart.
- Once the best curve has settled, a drift only counts while it follows the readings more closely than one stage alone, by more than noise or rounding explains. A drift that counts takes the limit away, unless a curve that settles is plausible too, and the range is within the tolerance even when it's stretched to where the drift would be `slowest` from now.
- Once the readings have ruled out a drift, or every curve of one stage, more readings don't let rounding excuse it. So a probe that has settled keeps its answer and both stages.

When the tolerance is changed:
- The latest ranges are judged again by the new tolerance. So a wider one can make the answer ready at once, and a narrower one leaves it ready only if the last `required_readings` ranges were all within it.
- A series that passes for level, or a drift that passes for settled, only has a limit while its range is within the tolerance, so a change can give it one or take it away. Its earlier ranges count toward being ready, even if they were too wide to be shown at the time.
- Earlier readings aren't tested again. If the latest was left out as a spike, there's no visible limit until the next. A spike that a wider tolerance let into the fits stays in.
- Misses from before the change still count toward a restart, as they were measured then.
