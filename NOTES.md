# Notes

## Open questions about the spec
- **Is a level series "straight"?** A probe that's already at the right temperature draws a straight line too. A sloping line has no visible limit. A level one has none at first, and gets one once it has been level for so long that even the slowest curve couldn't move it by more than the tolerance.
- **What about a slope that's too faint to show?** Its readings can be the very same as a level series's, so it gets the same answers, and can be ready, until the slope shows. Rule 2 can't hold for it unless a level series never gets a limit. Rule 7 says how faint it has to be.
- **What is "within tolerance"?** The whole range, from its low end to its high end, is no wider than the tolerance. That's the stricter reading: the other allows the tolerance on each side.
- **What is "close"?** Within the same tolerance of the final value.

## Rules that must always hold
1. I'm never told that a prediction is ready until the plausible fits have agreed within my tolerance for as many readings in a row as I asked for.
2. A straight or accelerating series is reported as having no visible limit.
3. Readings from before a restart never influence later predictions.
4. When I disturb the process, the old answer is withdrawn and the prediction starts again.
5. The range that I'm given holds the predicted value and what every plausible fit predicts, and it very rarely misses the true final value of a decay curve.
6. A reading that's refused changes nothing.
7. A slope only passes for level while the readings are too few, too coarse or too noisy to show it, and, rare chance aside, only if it's too slow to cover my tolerance within `slowest`.

## Other rules that a user would notice
- A limit takes at least four readings to show. Until then, and just after a restart, the prediction is "no visible limit".
- A reading that's far off the curve is left out of the fits. The prediction for that reading is "no visible limit", and the count of agreeing readings starts again.
- Three such readings in a row on one side cause a restart, and so does a longer run of smaller misses. The reading that settles it is the first of the new run. Until a gentle disturbance is noticed, the old answer can stay ready.
- Misses are measured against the recent noise, which is taken to be at least the resolution and a tenth of the tolerance.
- An accelerating series follows no curve, so it may restart from time to time.
- If all of the movement came between the first two readings, it could be a glitch, so it shows no limit. From the 16th reading that causes a restart, and the rest is judged as a series of its own.
- Being ready doesn't latch. If the range widens past the tolerance, the prediction goes back to tentative.
- Two readings can't have the same time. After `restart()`, time may begin anywhere.
