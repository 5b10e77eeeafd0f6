# Fox Hunt Log

A log for radio clubs that hunt a hidden transmitter. Enter the bearings that the teams call in, and
after each one it prints Stansfield's maximum-likelihood fix, its error ellipse, and which bearings
it has set aside and why.

    stet release -o out/foxlog
    out/foxlog example/landmarks.csv

The landmarks are a CSV file with the columns `name`, `east` and `north`, in metres on your map's
grid. Bearings are clockwise from grid north.

## Entering bearings

Type part of a landmark's name, the bearing, and the team's accuracy, which is one standard
deviation in degrees.

    fox> tower 22.5 2
    #1 Water Tower 22.5° ±2.0°
    No fix: it takes at least two bearings.

    fox> north 132:30 3
    #2 North Car Park 132.5° ±3.0°
    Fix: 432068 E, 5620496 N, from 2 of 2 bearings
    Ellipse (1σ): ±153 m along 15°/195°, ±77 m across
    Set aside: none

    fox> church 74 3
    #3 St Anne's Church 74.0° ±3.0°
    Fix: 432071 E, 5620522 N, from 3 of 3 bearings
    Ellipse (1σ): ±124 m along 21°/201°, ±76 m across
    Set aside: none

    fox> mill 290 2
    #4 Old Mill 290.0° ±2.0°
    Fix: 432071 E, 5620522 N, from 3 of 4 bearings
    Ellipse (1σ): ±124 m along 21°/201°, ±76 m across
    Set aside: #4 Old Mill 290.0° ±2.0° misses the ellipse by 17.6σ (limit 3σ)

- Degrees and minutes can be `132:30`, `132d30`, `132°30'` or `132 30'`.
- A number in a name has to be typed whole. `check 2` picks Checkpoint 2, and never Checkpoint 12.
  Leading zeros can be left out, and Tab can finish a number that you've begun.
- With a landmark called Junction 14, `junc 14 95` is refused, since the accuracy may be missing.
  For a bearing of 14° from there, type `junc 14.0 3` or `junc 14 14 3`. That goes for every name
  that fits, so `junction 14 95` is refused even if another landmark is called Junction.
- Tab completes a name, Up and Ctrl-R recall earlier lines, and Ctrl-D ends.
- If the accuracies are honest, the transmitter is inside the ellipse about 39% of the time, and
  inside one three times as wide 99% of the time. That takes several teams round the fox. With only
  two or three, all to one side of it, the 99% is about 94%. Near a landmark, the figures are as
  below.
- A bearing is set aside if it *misses* the ellipse by over 3σ, or *points away* from the fix, as a
  reversed one does. So is one that *wavers*: it passes, but would spoil the fix of three or more
  others if it were let in.
- "Poor fix" means that the ellipse's long half-axis is longer than the range to the furthest
  landmark in use. Ask for a bearing from the side.
- To keep a copy of the answers, run `out/foxlog example/landmarks.csv | tee hunt.txt`. Whenever the output goes to
  a pipe or a file, typing is plain: there's no prompt, Tab or history, and Ctrl-C ends the log.
- Lines can also be piped in. The exit code is then 1 if any line was refused. It's 2 if the
  landmarks can't be read at the start, the input can't be read, or the hunt's file can't be used.

## Putting it right

These commands ignore case, and each answer ends with the usual report. A number may have `#` before
it.

| Enter | To |
|-|-|
| `list` | print every bearing in order, with `struck` after a struck one |
| `strike 2` | leave #2 out of the report. It stays listed, and no number changes |
| `correct 2 mill 249 2` | replace #2, in its place, and bring it back if it was struck |
| `undo` | take back the last change of any kind, as often as you like |
| `reload` | read the landmarks file again, after you've edited it |

`strike` or `correct` and then a whole number is always a command. For a bearing from Strike Hill,
type `strike hill 47 3`. Tab doesn't complete the name in a correction.

## Reloading the landmarks

Add, move or take out landmarks in another window, save the file, and enter `reload`. The new list
takes the old one's place, for Tab too. Each bearing stays with the landmark of that very name, and
uses its new coordinates.

    fox> reload
    Reloaded 7 landmarks.
    Fix: 432068 E, 5620496 N, from 2 of 2 bearings
    Ellipse (1σ): ±153 m along 15°/195°, ±77 m across
    Set aside: none

- It's refused if the file can't be read or its list can't be used. It says why, and the hunt goes
  on with the old list.
- It's also refused if a name has gone that the log has, even on a struck bearing, or that `undo`
  could bring back. Put that row back, and `reload` again.
- It isn't a change to the log. `undo` doesn't take it back, and it adds nothing to the hunt's file.

## Keeping the hunt

    out/foxlog example/landmarks.csv --log hunt.log

This keeps the hunt in hunt.log, whether you type or pipe. Without `--log`, nothing is written. A
missing or empty file starts a new hunt. Otherwise it prints `Resumed:` and the list, you carry on
where you stopped, and `undo` still reaches back to the start.

- Each change is on disk before it's answered, and is refused if it can't be saved.
- Before each change, the file is read and compared with what this run last left there. If it
  differs, or has been moved or replaced, or its link points elsewhere, the change is refused and
  the file is left alone. The run goes on, so you can `list`. Put the file back, or start again.
- A file that's only touched, or overwritten in place with the same bytes, is still yours. Another
  file that's renamed over it isn't, even with the same bytes.
- A write by another program during a save, between that check and the sync, can get past it. The
  change may then go into the altered file, or the run may stop as below.
- If the disk fails so that a change can be neither saved nor removed from the file, the run says
  so, and stops with 2. Start again, and the list shows whether the change is there.
- You can edit the landmarks between runs. A saved bearing belongs to the landmark with that very
  name, and uses its present coordinates.
- It refuses to start if a name has gone that the log has, or that `undo` could bring back. It also
  refuses if the file can't be read or written, isn't a hunt log, has a line that makes no sense, or
  is in use by another run. It then says why, exits with 2, and leaves the file untouched.

The file is plain text, in UTF-8. After its heading, each change adds one line of JSON, with angles
in degrees. An `undo` takes back the latest change above it that still stands.

    foxlog hunt, format 1
    {"change":"add","number":1,"landmark":"Water Tower","bearing":22.5,"accuracy":2.0}
    {"change":"strike","number":1}
    {"change":"correct","number":1,"landmark":"Old Mill","bearing":359.9,"accuracy":0.1}
    {"change":"undo"}

If you rename a landmark, you can rename it here too, between runs.

A crash can tear the last line. So that one is dropped if it has zero bytes in it, or if it has no
newline and isn't complete JSON. You're told first, on standard error, with whatever of it is
printable, so that you can enter it again. That doesn't alter the exit code.

    foxlog: hunt.log: line 4 is torn, so dropping 27 bytes: {"change":"add","number":3,

A last line that's complete JSON is accepted or refuses the start, with or without its newline.

## Near a landmark

A line doesn't run behind its team, so a bearing is as far from a place back there as its landmark
is, and doesn't narrow the ellipse of a fix there. The likeliest place may then be the landmark
itself, which is printed like any other fix.

The fox may be further from a team than the fix is. So the ellipse is worked out twice. The first
time takes each team's range to the fix, but at least a metre, or more if rounding calls for it.
**The second time, no team counts as nearer than two long half-axes of the first ellipse.** That's
the one that's printed, and that bearings are judged against. If every team is further off than
that, the two are the same.

These figures are from 100,000 simulated hunts, with the fox anywhere among the example landmarks,
and one honest bearing of ±2° to ±15° from each of three to six teams.

| Hunts with a fix | Number | The ellipse held the fox | Three times it did |
|-|-:|-:|-:|
| behind a team, or within one long half-axis of its landmark | 4,887 | 53% | 97% |
| anywhere | 99,991 | 41% | 98% |

If the fox is always hidden within 500 m of a team, the ellipse errs on the large side, and holds
it in about 8 in 10 of the hunts that would be in the first row.

## What's proved

**Entering**

- A bearing is rounded to the nearest tenth of a degree, with a half going away from zero, and
  brought into 0.0° to 359.9°. Reading the name and the angles from the typed line is only tested.
- Every logged bearing is from a landmark in the loaded list.
- The log never guesses: a landmark is picked just when its name fits, and every other name fits
  worse. Grading how well one name fits is only tested.
- The name that's picked has every number that you typed in it. Finding and comparing the numbers,
  and what Tab does with them, are only tested.
- A line that isn't a command adds its bearing to the end of the log just when it can be read, picks
  a landmark and is saved. The exception is a bearing that could be part of a name that fits, as in
  `junc 14 95`, which is refused. Splitting a name into words is only tested.

**Putting it right**

- A strike marks just its own bearing, and a correction replaces just its own, in place and
  unstruck. A correction's bearing is read and refused as a new one is. An unlisted number is
  refused, and so is a strike with more after it, or of a struck bearing. Telling `strike` and
  `correct` from a bearing, and finding the number in the line, are only tested.
- `undo` leaves the log exactly as it was before the change that it takes back, including what's
  left to undo. It's refused only in an empty log, or if it can't be saved.
- `list`, a blank line and a refused one leave the log as it was.

**Reloading**

- Only `reload` alone is the command. It reads the list once, in the same way as a new run, and no
  other line reads it.
- The new list replaces the old just if it still has the very name of each landmark that the log
  uses, or that `undo` could bring back. From then on, names are picked from the new list alone.
- Every bearing keeps its number, its landmark's name, its angles and any strike. `undo` then takes
  back the change before the reload, and keeps the new list.
- A reload writes nothing. One that's refused changes nothing.

That it reads the path that you started with, and that a good file does give a list, are only
tested.

**Keeping it**

- The log tries once to save each change, and makes and answers it just if that succeeds. It never
  tries to save a line that's refused for another reason.
- A save writes nothing until it has read the file, and found just what this run last left there.
  That the name still leads to that file, and that an unchanged file is accepted, are only tested.
- A change counts as saved only once its line has been added to the file and synced to disk.
- A change that isn't saved is either refused or stops the run. It's refused only if nothing was
  written, or the file is back at its old size. That the run stops only when it must isn't proved.
- Each saved line, taken by itself, reads back as the same change. A saved bearing is only ever
  given to a landmark with that very name.
- On opening, a torn last line is cut off only once the rest of the file has been accepted, and a
  notice of just those bytes has been written to standard error. Deciding what's torn, and what the
  notice says of it, are only tested.

That `--log` sends the saves to your file, that a whole hunt reopens as you left it, and what a
crash or a power cut leaves, are only tested. Nothing is proved of a file that another program
changes during a save.

**The fix**

What's proved is which bearings are used. That the fix is the likeliest place for them, and that its
ellipse and the misses are worked out correctly, are only tested. Struck bearings don't count in any
of this.

These rules are checked on every entry, and it's proved that no fix is given unless it keeps them:

- A bearing that misses the fix's ellipse by more than three standard deviations is set aside. So is
  one that points away from the fix.
- No other is, unless it wavers. That means that at least three others are used, and letting it in
  would leave no fix, or one that a bearing in use misses or points away from.
- The fix is just what the remaining bearings give by themselves. At least two remain, and they
  point toward it from two different places.

It's also proved that the search doesn't give up too soon:

- In a log of up to 8 bearings, there's a fix if any choice of them keeps the rules above. No such
  choice is much likelier than the one that's given. If another is about as likely, the log says
  "Close call".
- In a log of up to 32, there's a fix if two bearings give one that they both agree with, and all of
  the others miss it or point away.
- In any log, there's a fix if all of the bearings together give one, and none misses it or points
  away.

In a log of more than 8, the search can still miss a likelier choice, or the only one. With a
quarter of nine bearings wild, it did in 21 of 32,000 simulated hunts. Of those, 18 were among the
8,000 in which the fox could be some 25 km away.

**The report**

- The answer to each bearing or command ends with the report on the log as it then stands. That
  judges just the unstruck bearings, afresh and in order.
- The report says "No fix" just when the search found none. Otherwise it has one "Set aside" line
  for each unstruck bearing that the fix leaves out, under its own number, and for no other. That
  line says "misses" just when the bearing does, "points away" just when it does, and "wavers" just
  when it does neither.
- The report on a fix ends with "Poor fix" just when the ellipse's long half-axis is longer than the
  range to every landmark whose bearing is used.

The printed figures for the fix, its ellipse and each miss are only tested.

These proofs are about calls that return. They don't rule out a crash or an endless search.

## What's only tested

**The geometry.** The proofs take as given the line that a bearing draws on the map, the place and
the ellipse that a choice of bearings gives, whether it gives any, and the size of a miss. Those are
tested against hand-worked cases, brute-force searches and thousands of simulated hunts. A miss is
compared with the gap to points all round the ellipse, for bearings all round the compass. The
search for the fix tries several starts, and if the range is in doubt, it looks along the teams'
bearings for other likely places. It can still miss the likeliest: a much slower search beat it in 3
of over 600,000 simulated hunts, most of which had teams in line, side by side or near the fox.

**Which choice wins.** The proofs take as given the score for how likely a choice is. That score,
who wins a close call, and the search in longer logs are tested by examples, and by comparing with
every choice in small hunts.

**The file.** Drawn hunts are saved and reopened, with a landmark gone too, and with the last line
torn at every byte. The whole program is run on a simulated disk that fills, fails and loses power,
beside a second run, and is killed for real in a hunt of 300. A disk can still break the promises.
If it won't sync even the removal of a refused change, a power cut may bring that change back. If a
power cut leaves other bytes than zeros in a whole last line, the hunt is refused until that line is
deleted. Drawn hunts are also given an edited list, and have to take it just if their file reopens
with it, and then to be the same hunt. Between drawn saves, the file is edited, resized, put back
and relinked, and a change has to be saved just if the file is as the run left it.

**The text.** The log and its report are compared with a plain model, over drawn runs of commands
and reloads. Reading angles and grading names are compared with plain versions of their rules. The
numbers in the report are read back and compared with the fix. Numbered names are drawn, typed and
completed. Reading the landmarks, the wording of `list` and the other answers, the prompt, the rest
of Tab, the screen through `tee`, the exit codes, and that each answer is printed are tested by
examples and by running the program.
