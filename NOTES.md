# Notes

## Open questions about the spec

- **Whose standard deviations, and which ellipse?** We take the ellipse at one standard deviation,
  and measure the gap between its edge and the line in the bearing's own standard deviations: the
  team's accuracy times its range to the fix. Measured in the ellipse's, an honest but rough
  bearing would be set aside just because the others are sharp.
- **Which ellipse is "current"?** We take the one that's printed with the verdicts. So every bearing
  is judged afresh after each entry, and one that was set aside can come back. Otherwise a wild
  first bearing would lock out all the good ones after it.
- **What if a bearing passes while it's out, and misses once it's in?** Then the rule has no stable
  answer. If three or more others agree, we keep it out and say that it *wavers*. That happens in
  about one simulated hunt in 2,000, mostly when a team is close to the fox.
- **Does a line run behind the team too?** We say no, so a bearing that points away from the fix
  misses it.
- **How are landmarks placed?** We take metres east and north on a flat map grid, with bearings
  clockwise from grid north. Nothing corrects for magnetic north.

## Rules that must always hold

1. A bearing is logged as the direction that I typed, to the nearest tenth of a degree, from 0.0 to
   359.9.
2. Every bearing is from a landmark in my list, and the log never guesses between landmarks that
   fit what I typed equally well.
3. A bearing is set aside when its line passes more than three standard deviations outside the
   ellipse that I'm shown. No other is, unless I'm told that it wavers.
4. A bearing that's set aside has no part in the fix.
5. I never get a fix from fewer than two bearings.
6. The fix is the likeliest place for the transmitter, and its ellipse is an honest measure of how
   far off it may be.
7. A line that's refused leaves the log as it was.

## Other rules that a user would notice

- An angle below 0° or from 360° up is brought round the compass, so -10 is 350.0°. A half rounds
  away from zero.
- An accuracy is required. It's kept in tenths too, and has to be from 0.1° to 180°.
- Minutes that stand apart need their `'`. In `park 2 47 3`, the 2 is part of the name.
- A whole name picks its landmark. Failing that, the names that have each typed word unbroken are
  considered, and then those with its letters in order. If several fit, the line is refused and
  they're listed. Case is ignored, and so are accents, except to tell two whole names apart.
- A landmark list is refused if it's empty, or has a blank name, a name twice, or a coordinate
  beyond 100,000 km. Other columns are ignored.
- A fix also needs bearings that point toward it from two different places. So there's none from
  bearings that are parallel, cross behind a team, or all come from one landmark.
- While there's no fix, there's no ellipse, and nothing is listed as set aside.
- When different choices of bearings each meet rule 3, the likeliest that's found wins. If it's a
  close call, the earlier bearings stand, and the log says so.
- In a log of more than 32 bearings, the search starts from a fixed sample of pairs and not from
  every pair. The same log always gives the same fix.
