# Notes

## Open questions about the spec
There are none.

## Rules that must always hold
The owner has accepted the limits that README.md lists, and they're the only exceptions to these rules.

1. I'm never told that a prediction is ready until the whole range, from its low end to its high end, has been no wider than my tolerance for as many readings in a row as I asked for. That's the tolerance that I have now, even for readings from before I changed it.
2. A straight or accelerating series is reported as having no visible limit, even if two stages would fit it, or it has a jump in it. A level series gets a limit once even the slowest curve couldn't move it by more than my tolerance. A slope only passes for level while the readings are too few, too coarse or too noisy to show it, and, rare chance aside, only if it's too slow to cover my tolerance within `slowest`.
3. Readings from before a restart never influence later predictions.
4. When I disturb the process, the old answer is withdrawn and the prediction starts again.
5. The range that I'm given holds the predicted value and what every plausible fit predicts. It also holds the true final value of a decay curve, with one stage or with a second anywhere within my bounds, up to their very ends: at most one range in a thousand misses with noise, and none with rounding alone.
6. A reading that's refused changes nothing.
7. Without `second_stage`, only curves of one stage are considered.
8. Changing the tolerance never loses a reading, and setting the one that I already have changes no answer.
9. I'm never given a ready answer that's far off when my readings plainly don't follow its curve. README.md says how plain that has to be.

## Other rules that a user would notice
When there's an answer:
- A limit takes at least four readings since the latest restart to show, or six with `second_stage`.
- Being ready doesn't latch. If the range widens past the tolerance, the prediction goes back to tentative, and if a straight line becomes plausible again, to "no visible limit".
- A curve with one reading on its slope is a curve, such as a first reading, a second, and a level stretch after a pause.
- The first step that a level series takes could be the start of a slope, so that reading has no visible limit.

Spikes, jumps and restarts:
- A reading that's left out as a spike has no visible limit, and the count of agreeing readings starts again.
- Three such readings in a row on one side cause a restart, and so does a longer run of smaller misses. The reading that settles it is the first of the new run. After `restart()`, time may begin anywhere.
- An accelerating series or a drift follows no curve, so it may restart from time to time.
- Misses are measured against the recent noise around the fitted curve, so that curve's bend doesn't count as noise.
- A jump shows no limit while a straight line with that jump follows the readings more closely than any curve, by two standard errors. It's plain at four, or if all of the movement may have come between the first two readings, as a glitch's would. A plain jump causes a restart from the 16th reading on, and the rest is judged as a series of its own.
- While the readings plainly don't follow the best curve, its range is wider, by more the worse they follow it and the further it has to go. That causes no restart, and fades as the curve settles.

With `second_stage`:
- A first stage that's over by the second reading is trusted, since restarting on it would restart every probe whose tip is faster than its readings. It only counts as a jump while one stage is plausible, so it restarts if the second stage is still hidden at the 16th reading.
- A series counts as straight or accelerating until a curve of one stage has followed it more closely than a line, by more than noise or rounding explains. That then holds for the rest of the run.
- A drift counts while the readings plausibly show a first stage, with any time constant up to `slowest`, and then a steady slope, unless one stage alone is plausible too. Once the best curve has settled, it only counts while it follows the readings more closely than one stage alone, by more than noise or rounding explains. A drift that counts takes the limit away, unless a curve that settles is plausible too, and the range is within the tolerance even when it's stretched to where the drift would be `slowest` from now.
- Once the readings have ruled out a drift, or every curve of one stage, more readings don't let rounding excuse it. So a probe that has settled keeps its answer and both stages.

When the tolerance is changed:
- A series that passes for level, or a drift that passes for settled, only has a limit while its range is within the tolerance, so a change can give it one or take it away. Its earlier ranges count toward being ready, even if they were too wide to be shown at the time.
- Only later readings are tested for spikes and disturbances under the new tolerance. Earlier misses count toward a restart as they were measured then. A spike that was left out stays out, and if it was the latest reading, there's no visible limit until the next.
