# Notes

## Open questions about the spec

- **What if the accuracy is left off, and the rest of the line is another landmark's whole name?**
  With both "Junction" and "Junction 14" in the list, `Junction 14 95` picks "Junction", which has
  no 14 in its name, so it's logged as 14° ±95°. We could look at every name that fits.

## Rules that must always hold

1. A bearing is logged as the direction that I typed, to the nearest tenth of a degree, from 0.0 to
   359.9.
2. Every bearing is from a landmark in my list, and the log never guesses between landmarks that
   fit what I typed equally well.
3. A bearing is set aside when its line passes more than three standard deviations outside the
   ellipse that I'm shown. No other is, unless it points away or wavers, and I'm told which. The
   miss is measured from the edge of the 1σ ellipse, in the bearing's own deviations: the team's
   accuracy times its range to the fix.
4. A bearing that's set aside has no part in the fix.
5. I never get a fix from fewer than two bearings.
6. The fix is the likeliest place for the transmitter, and its ellipse is an honest measure of how
   far off it may be, near a landmark too.
7. A line that's refused leaves the log as it was.
8. Every bearing is judged afresh after each entry, so one that was set aside can come back.
9. A bearing *wavers* if it passes while it's out and, once it's in, there's no fix, or any bearing
   in use misses or points away. If three or more others agree, it stays out, and I'm told.
10. A line doesn't run behind its team, in finding the fix or in judging a miss. A bearing is as far
    from a place behind its team as its landmark is, so a place never counts as likely because it's
    on the line back there.
11. Places are metres east and north on a flat map grid, and bearings are clockwise from grid north.
    Nothing corrects for magnetic north.
12. No fix uses a bearing that *points away* from it: the fix is more than 90° off it, and isn't at
    its landmark. Such a bearing is set aside even if it passes the ellipse, and two others are
    enough for that. It isn't a waverer.
13. I'm told that a fix is *poor* just when its ellipse's long half-axis is longer than the range
    from the fix to the furthest landmark whose bearing it uses. It's printed all the same.

## Other rules that a user would notice

- An angle below 0° or from 360° up is brought round the compass, so -10 is 350.0°. A half rounds
  away from zero.
- An accuracy is required. It's kept in tenths too, and has to be from 0.1° to 180°.
- Minutes that stand apart need their `'`. In `park 2 47 3`, the 2 is part of the name.
- A line is refused if its bearing, as typed, is a word of the picked landmark's name, unless the
  name as typed already has that word. Words are split at spaces, whatever their case, and without
  any `, ; ( ) [ ] #` round them. So 14 is a word of "Junction 14, North", but not of "A14".
- A whole name picks its landmark. Failing that, the names that have each typed word unbroken are
  considered, and then those with its letters in order. If several fit, the line is refused and
  they're listed. Case is ignored, and so are accents, except to tell two whole names apart.
- A landmark list is refused if it's empty, or has a blank name, a name twice, or a coordinate
  beyond 100,000 km. Other columns are ignored.
- A fix also needs bearings that point toward it from two different places. It may be a landmark,
  and then it needs two others. There's none from bearings that are parallel, all come from one
  landmark, or fan out so that places get likelier the further off they are.
- A fix is at a landmark if it's within a centimetre of it.
- Bearings from one landmark disagree as much at the landmark as they do just beside it, so a team
  that calls in often doesn't draw the fix onto itself.
- While there's no fix, there's no ellipse, and nothing is listed as set aside.
- Of the choices of bearings that the rules allow, the likeliest wins, even if all of the bearings
  also meet well ahead of every team. If it's a close call, a choice with no waverer wins, then the
  earlier bearings stand, and the log says so.
- In a log of up to 8 bearings, every choice is tried. A longer one is searched, and the likeliest
  that's found wins.
- In a log of more than 16 bearings, the search tries a fixed sample of its starts, and not them
  all. The same log always gives the same fix.
