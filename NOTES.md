# Notes

## Rules that must always hold

1. A bearing is logged as the direction that I typed, to the nearest tenth of a degree, from 0.0 to
   359.9. It's clockwise from grid north, on a flat grid in metres. Nothing corrects for magnetic
   north.
2. Every bearing is from a landmark in my list. The log never guesses between names that fit equally
   well, and a number that I type in a name never stands for a different number.
3. The fix is the likeliest place for the transmitter, and its ellipse is an honest measure of how
   far off it may be, near a landmark too. A line doesn't run behind its team, in finding the fix or
   in judging a miss: a bearing is as far from a place back there as its landmark is.
4. The fix comes from just the bearings that aren't set aside, and never from fewer than two.
5. A bearing is set aside just when one of these is true, and I'm told which.
   - It *misses*: its line passes more than three standard deviations outside the 1σ ellipse that
     I'm shown. A deviation is the team's accuracy times its range to the fix.
   - It *points away*: the fix is more than 90° off it, and isn't at its landmark. That holds even
     if it passes the ellipse, and two other bearings are enough to set it aside.
   - It *wavers*: it does neither while it's out, but once it's in, there's no fix, or a bearing in
     use misses or points away. It takes three or more others that agree to keep it out.
6. I'm told that a fix is *poor* just when its ellipse's long half-axis is longer than the range
   from the fix to the furthest landmark whose bearing it uses. It's printed all the same.
7. The report is just what a new log of the unstruck bearings would give, in the same order, except
   that each keeps its own number. So a bearing that was set aside can come back, and a strike or a
   correction changes no number.
8. A line that's refused changes nothing, and that includes a `reload`.
9. `undo` leaves the log exactly as it was before the change that it takes back, and can be repeated
   until the log is empty, in this run or a later one. A `reload` isn't a change, so `undo` doesn't
   take it back, and it adds nothing to the hunt's file.
10. The list of landmarks is read only at the start and on `reload`, and is never written. After a
    `reload`, a name picks just the landmark that it would in a new run on that file.
11. A bearing belongs to the landmark with that very name, at its present coordinates. If a name has
    gone that the log has, even struck, or that `undo` could bring back, the hunt doesn't open and a
    `reload` is refused, with or without `--log`. I'm told what's missing.
12. Reopening a hunt gives back every change that I saw answered, and none that was refused. So a
    change is on disk before it's answered, and is refused if it can't be saved. After a crash or a
    power cut, the file opens, and a change that wasn't yet answered is there whole or not at all.
    A change that can be neither saved nor removed from the file stops the run with 2.
13. A change is saved only to a file that holds just what this run last left there. Otherwise it's
    refused, the file is left alone, and the run goes on. Without `--log`, nothing is written.
14. Opening a hunt never removes anything from its file without telling me, and never removes a last
    line that's complete JSON. A refusal to start says why, exits with 2, and leaves the file
    untouched.

## Other rules that a user would notice

**Angles and commands**

- An angle below 0° or from 360° up is brought round the compass, so -10 is 350.0°. A half rounds
  away from zero.
- An accuracy is kept in tenths too, and has to be from 0.1° to 180°.
- Minutes that stand apart need their `'`. In `park 2 47 3`, the 2 is part of the name.
- `strike` or `correct` and then just digits, with any `#` touching them, is always a command. So
  `strike hill 47 3`, `strike 47.5 3` and `strike -10 3` are bearings. So are `list 47 3`,
  `undo 47 3` and `reload 47 3`.
- A number that isn't in the log is refused. So is a strike of a struck bearing, or with more after
  its number, and `undo` in an empty log.
- What follows the number in a correction is always a bearing, even if it looks like a command. Tab
  doesn't complete its name.
- A correction that changes nothing still counts as a change, for `undo`.

**Names**

- A name fits only if each whole run of digits that I typed is a whole run in it, leading zeros
  aside. Full-width digits count as plain ones.
- Of those names, a whole one wins. Next come those that have each typed word unbroken, and then
  those with its letters in order. If several tie, the line is refused and they're listed. Case is
  ignored, and so are accents, except to tell two whole names apart. Digits count as letters here,
  so `mast 012` doesn't pick Mast 12.
- The accuracy may be missing if the bearing, as typed, is a word of any name that fits, however
  badly, unless the name as typed already has that word. Words are split at spaces, whatever their
  case, and without any `, ; ( ) [ ] #` round them. So 14 is a word of "Junction 14, North", but not
  of "A14", and 7 isn't a word of "Post 07".
- Tab gives the name that would be picked, if there is one. Otherwise it may finish a number that's
  just before the cursor, so `hill 30` becomes Hill 305, but `mast 2` never becomes Mast 12.

**Files**

- A landmark list is refused if it's empty, or has a blank name, a name twice, or a coordinate
  beyond 100,000 km. Other columns are ignored.
- `reload` is refused if the list's path is a pipe or a device, since the read could wait for ever.
- On resuming or reloading, a bearing's name has to match in case and accents too. A name that was
  only in changes that I've undone may go.
- A missing or empty file starts a new hunt. One with bearings prints `Resumed:` and the list.
- A hunt's file that's only touched, or overwritten in place with the same bytes, is still mine.
  Another file that's renamed over it isn't, even with the same bytes, and nor is one that its link
  now points to.
- A last line is torn if it has zero bytes in it, or if it has no newline and isn't complete JSON.
  The heading can be torn too. The notice goes to standard error, and doesn't alter the exit code.
  If it can't be written, the hunt doesn't open.

**The fix**

- A fix is at a landmark if it's within a centimetre of it, and then two other places have to point
  toward it. There's none from bearings that are parallel, all come from one landmark, or fan out so
  that places get likelier the further off they are.
- Bearings from one landmark disagree as much at the landmark as they do just beside it, so a team
  that calls in often doesn't draw the fix onto itself.
- The fox may be further from a team than the fix is, so the ellipse is worked out twice. The first
  time takes each team's range to the fix, but at least a metre, or more if rounding calls for it.
  The second time, no team counts as nearer than two long half-axes of the first. That's the one
  that's printed and judged against. A bearing doesn't narrow it if the fix is behind its team.
- While there's no fix, there's no ellipse, and nothing is listed as set aside.
- Of the choices of bearings that the rules allow, the likeliest that's found wins, even if all of
  the bearings also meet well ahead of every team. In a close call, a choice with no waverer wins,
  and then the earlier bearings stand.
- In a log of more than 16 bearings, the search tries a fixed sample of its starts, and not them
  all. The same log always gives the same fix.
