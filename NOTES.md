# Notes

## Open questions about the spec

- **Should `post 7 95` be refused, with Post 07 listed?** It's logged as 7.0° ±95°, though the
  accuracy may be missing. Leading zeros don't count in fitting a name, but the rule about a bearing
  that's a word of the name still compares it as typed, since I wasn't asked to change that.
- **Should `mast 012` pick Mast 12?** It has the right number, but names that do are graded as
  before, and Mast 12 has no 0 to match. So it's refused.

## Rules that must always hold

1. A bearing is logged as the direction that I typed, to the nearest tenth of a degree, from 0.0 to
   359.9.
2. Every bearing is from a landmark in my list, and the log never guesses between landmarks that
   fit what I typed equally well.
3. A bearing is set aside when its line passes more than three standard deviations outside the
   ellipse that I'm shown. No other is, unless it points away or wavers, and I'm told which. The
   miss is measured from the edge of the 1σ ellipse, in the bearing's own deviations: the team's
   accuracy times its range to the fix.
4. A bearing that's set aside has no part in the fix.
5. I never get a fix from fewer than two bearings.
6. The fix is the likeliest place for the transmitter, and its ellipse is an honest measure of how
   far off it may be, near a landmark too.
7. A line that's refused leaves the log as it was.
8. Every unstruck bearing is judged afresh after each change, so one that was set aside can come
   back.
9. A bearing *wavers* if it passes while it's out and, once it's in, there's no fix, or any bearing
   in use misses or points away. If three or more others agree, it stays out, and I'm told.
10. A line doesn't run behind its team, in finding the fix or in judging a miss. A bearing is as far
    from a place behind its team as its landmark is, so a place never counts as likely because it's
    on the line back there.
11. Places are metres east and north on a flat map grid, and bearings are clockwise from grid north.
    Nothing corrects for magnetic north.
12. No fix uses a bearing that *points away* from it: the fix is more than 90° off it, and isn't at
    its landmark. Such a bearing is set aside even if it passes the ellipse, and two others are
    enough for that. It isn't a waverer.
13. I'm told that a fix is *poor* just when its ellipse's long half-axis is longer than the range
    from the fix to the furthest landmark whose bearing it uses. It's printed all the same.
14. The report is just what a new log of the unstruck bearings would give, in the same order, except
    that each keeps its own number. A strike or a correction changes no number.
15. `undo` leaves the log exactly as it was before the change that it takes back, and can be
    repeated until the log is empty, in this run or a later one.
16. Reopening a hunt gives back every change that I saw answered, and none that was refused. So a
    change is on disk before it's answered, and is refused if it can't be saved. After a crash or a
    power cut, the file opens, and a change that wasn't yet answered is there whole or not at all.
    A change that can be neither saved nor removed from the file stops the run with 2.
17. A bearing belongs to the landmark with that very name, at its present coordinates. If a name has
    gone that the log has, or that `undo` could bring back, the hunt doesn't open, and a `reload` is
    refused, and names what's missing. That goes for a struck bearing too, and without `--log`.
18. A refusal to start says why, exits with 2, and leaves the hunt's file untouched. Without
    `--log`, nothing is written.
19. A `reload` that's refused changes nothing.
20. After a `reload`, a name that I type picks just the landmark that it would in a new run on that
    file.
21. A `reload` isn't a change to the log: `undo` doesn't take it back, and it adds nothing to the
    hunt's file.
22. The list of landmarks is read only at the start and on `reload`, and is never written.
23. A change is saved only to a file that holds just what this run last left there. Otherwise it's
    refused, the file is left alone, and the run goes on.
24. Opening a hunt never removes anything from its file without telling me. A last line that's
    complete JSON isn't torn, so it's never removed.
25. A number that I type in a name never stands for a different number. A name fits only if each
    whole run of digits that I typed is a whole run in it, leading zeros aside.

## Other rules that a user would notice

- An angle below 0° or from 360° up is brought round the compass, so -10 is 350.0°. A half rounds
  away from zero.
- An accuracy is required. It's kept in tenths too, and has to be from 0.1° to 180°.
- Minutes that stand apart need their `'`. In `park 2 47 3`, the 2 is part of the name.
- A line is refused if its bearing, as typed, is a word of any name that fits what was typed, unless
  the name as typed already has that word. Words are split at spaces, whatever their case, and
  without any `, ; ( ) [ ] #` round them. So 14 is a word of "Junction 14, North", but not of "A14".
- Any fit counts for that, however much worse than the picked one. So with "Mast" and "Mast 137"
  listed, `mast 137 2` is refused, and has to be typed as `mast 137.0 2`.
- Tab gives the name that would be picked, if there is one. Otherwise it may finish a number that's
  just before the cursor, so `hill 30` becomes Hill 305, but `mast 2` never becomes Mast 12.
- The number after `strike` or `correct` is just digits, with any `#` touching them. So
  `strike 47.5 3` and `strike -10 3` are bearings. So are `list 47 3`, `undo 47 3` and `reload 47 3`.
- What follows the number in a correction is always a bearing, even if it looks like a command.
- A correction that changes nothing still counts as a change, for `undo`.
- `list` ends with the report in an empty log too.
- On resuming or reloading, a bearing's name has to match in case and accents too. A name that was
  only in changes that I've undone may go.
- A whole name picks its landmark. Failing that, of the names with the typed numbers, those that
  have each typed word unbroken are considered, and then those with its letters in order. If several
  fit, the line is refused and they're listed. Case is ignored, and so are accents, except to tell
  two whole names apart.
- A landmark list is refused if it's empty, or has a blank name, a name twice, or a coordinate
  beyond 100,000 km. Other columns are ignored.
- A torn heading is told of like any torn line. If the notice of a torn end can't be written, the
  hunt doesn't open.
- `reload` is refused if the list's path is a pipe or a device, since the read could wait for ever.
- A fix also needs bearings that point toward it from two different places. It may be a landmark,
  and then it needs two others. There's none from bearings that are parallel, all come from one
  landmark, or fan out so that places get likelier the further off they are.
- A fix is at a landmark if it's within a centimetre of it.
- Bearings from one landmark disagree as much at the landmark as they do just beside it, so a team
  that calls in often doesn't draw the fix onto itself.
- While there's no fix, there's no ellipse, and nothing is listed as set aside.
- Of the choices of bearings that the rules allow, the likeliest wins, even if all of the bearings
  also meet well ahead of every team. If it's a close call, a choice with no waverer wins, then the
  earlier bearings stand, and the log says so.
- In a log of up to 8 bearings, every choice is tried. A longer one is searched, and the likeliest
  that's found wins.
- In a log of more than 16 bearings, the search tries a fixed sample of its starts, and not them
  all. The same log always gives the same fix.
