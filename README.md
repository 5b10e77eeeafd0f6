# Fox Hunt Log

This is a log for radio clubs that hunt a hidden transmitter, the *fox*. Teams stand at known
landmarks and call in bearings. You enter each one, and the log prints the likeliest place for the
fox (Stansfield's fix), how far off that may be, and which bearings it has set aside and why.

## Running a hunt

List your landmarks in a CSV file with the columns `name`, `east` and `north`, in metres on your
map's grid. Then build the program, and start it on that file. Here it's the example's.

    stet release -o out/foxlog
    out/foxlog example/landmarks.csv --log hunt.log

After the greeting, type part of a landmark's name, the bearing in degrees clockwise from grid
north, and the team's accuracy, which is one standard deviation in degrees.

    fox> tower 22.5 2
    #1 Water Tower 22.5° ±2.0°
    No fix: it takes at least two bearings.

    fox> north 132:30 3
    #2 North Car Park 132.5° ±3.0°
    Fix: 432068 E, 5620496 N, from 2 of 2 bearings
    Ellipse (1σ): ±153 m along 15°/195°, ±77 m across
    Set aside: none

    fox> church 74 3
    #3 St Anne's Church 74.0° ±3.0°
    Fix: 432071 E, 5620522 N, from 3 of 3 bearings
    Ellipse (1σ): ±124 m along 21°/201°, ±76 m across
    Set aside: none

    fox> mill 290 2
    #4 Old Mill 290.0° ±2.0°
    Fix: 432071 E, 5620522 N, from 3 of 4 bearings
    Ellipse (1σ): ±124 m along 21°/201°, ±76 m across
    Set aside: #4 Old Mill 290.0° ±2.0° misses the ellipse by 17.6σ (limit 3σ)

Tab completes a name, Up and Ctrl-R recall earlier lines, and Ctrl-D ends. Run the same command
again to carry on where you stopped. Without `--log`, the hunt isn't kept.

Degrees and minutes can be `132:30`, `132d30`, `132°30'` or `132 30'`. A number in a name has to be
typed whole, so `check 2` picks Checkpoint 2 and never Checkpoint 12. With a landmark called
Junction 14, `junc 14 95` is refused, since you may have forgotten the accuracy. For a bearing of
14° from there, type `junc 14.0 3`.

## Putting it right

Commands ignore case, and each answer ends with the usual report.

| Enter | To |
|-|-|
| `list` | print every bearing in order, with `struck` after a struck one |
| `strike 2` | leave #2 out of the report, though it stays listed |
| `correct 2 mill 249 2` | replace #2, and bring it back if it was struck |
| `undo` | take back the last change, as often as you like, even from an earlier run |
| `reload` | read the landmarks again, after you've added, moved or removed some |

Each bearing stays with the landmark of that very name. If you remove or rename one that the log
uses, or that `undo` could bring back, `reload` is refused and the old list stays. The hunt won't
reopen either, until you put that row back.

## Reading the report

The ellipse shows how far off the fix may be. A bearing is set aside if it *misses* the ellipse by
over three standard deviations (3σ), or *points away* from the fix, as a reversed one does. So is
one that *wavers*: it passes, but would spoil the fix of three or more others if it were let in.

"Close call" means that another choice of bearings is about as likely, so ask for more. "Poor fix"
means that the ellipse's long half-axis is longer than the range to the furthest landmark in use, so
ask for a bearing from the side.

**With teams all round the fox** and honest accuracies, the ellipse holds the fox about 39% of the
time, and one three times as wide holds it 99% of the time. The fix may be at a landmark. At or near
one, the figures were 53% and 97% in simulated hunts. The first rose to about 80% if the fox was
always hidden within 500 m of a team.

**With the teams to one side,** trust it less. This is how often three times the ellipse held the
fox, with teams at the example's tower and south car park, and the fox anywhere in 429000 to
435000 E and 5621000 to 5626000 N.

| Accuracy | All fixes | Fixes that weren't called poor |
|-|-:|-:|
| ±2° | 96% | 96% |
| ±5° | 92% | 89% |
| ±10° | 87% | 74% |
| ±15° | 85% | 60% |

**With the teams in line with the fox, a log of more than 8 bearings needs one from the side, even
without "Poor fix".** A log that long is searched, and the search can miss a likelier choice of
bearings, or the only one, even if none is wild. It missed a likelier one in 37 of 1,298 honest
hunts with three teams in line. In other hunts of nine bearings, a quarter of them wild, it missed
in 21 of 32,000, mostly where the fox could be far away.

## The hunt's file

Each change is on disk before it's answered, and is refused if it can't be saved. If the disk fails
so that a change can be neither saved nor removed, the run says so and stops. Start again, and the
list shows whether the change is there.

Leave the file alone during a run. If it's changed, moved or replaced, changes are refused until you
put it back or start again. A write at the very moment of a save can get past that check, and then
the change may go into the altered file, or the run may stop.

Between runs you can edit it, for instance to rename a landmark. It's UTF-8 text, with a line of
JSON for each change, and an `undo` takes back the latest change that still stands. It has to keep
its plain line ends (LF), with no byte-order mark or blank line.

    foxlog hunt, format 1
    {"change":"add","number":1,"landmark":"Water Tower","bearing":22.5,"accuracy":2.0}
    {"change":"strike","number":1}
    {"change":"correct","number":1,"landmark":"Old Mill","bearing":359.9,"accuracy":0.1}
    {"change":"undo"}

The program won't start on a file that it can't read or write, that isn't a hunt log, that has a
line that makes no sense, or that another run is using. But if a crash has torn the last line, it
shows you what's left of that line, drops it, and carries on, so that you can enter it again.

A failing disk can still do harm. If it won't sync the removal of a refused change, a power cut may
bring that change back. If a power cut fills the last line with junk other than zeros, you may have
to delete that line.

## Pipes and exit codes

To keep a copy of the answers, add `| tee hunt.txt` to the command. Whenever the output goes to a
pipe or a file, there's no prompt, Tab or history, and Ctrl-C ends the run.

You can also pipe lines in, and then the exit code is 1 if any was refused. It's 2 if the landmarks
can't be read at the start, the input can't be read, or the hunt's file can't be used.

## What's proved, and what's only tested

A proof covers every input, but these don't rule out a crash or an endless search. What isn't proved
is tested by examples, by plain models and simulated hunts, and by running the whole program.

**Entering a bearing.** It's proved that a bearing is rounded to the nearest tenth of a degree, from
0.0° to 359.9°, and is from a landmark in your list. The log never guesses: it picks a name just
when that fits better than every other, and the name has each number that you typed. The bearing is
then logged, unless it could be the rest of a name or can't be saved. Reading the line and the list,
judging a name's fit, words and numbers, and Tab are only tested.

**Putting it right.** It's proved that a strike or a correction changes just its own bearing, that
`undo` leaves the log exactly as it was, and that a refused line changes nothing. A reload takes the
new list just if it has every name that the hunt needs. It keeps every bearing and all that's left
to undo, and writes nothing. Telling `strike` and `correct` from a bearing, finding their number,
and that a good file at your path gives its list are only tested.

**Which bearings are used.** The rules for setting a bearing aside are checked on every entry, and
it's proved that no fix is given unless it keeps them. The fix comes from just the other unstruck
bearings, at least two of which point toward it from different places.

It's also proved that the log doesn't give up too soon. With up to 8 bearings, it gives a fix if any
choice keeps the rules, never passes over a much likelier choice, and tells of a close call. With
more, it gives one if they all agree. Up to 32, it also does if two agree and all of the rest miss
or point away. The score for how likely a choice is, who wins a close call, and the rest of the
search in longer logs are only tested.

**Where the fix is.** The place, its ellipse and the size of each miss are only tested, against
hand-worked cases and brute-force searches. The likeliest place is found by a search too, and a much
slower one beat it in 3 of over 600,000 simulated hunts, most of them awkward.

**The report.** It's proved that each answer ends with the report on the log as it then stands. That
names just the bearings that are set aside, each with its true reason, and says "No fix" and "Poor
fix" just when it should. The printed figures, the other wording, the screen and the exit codes are
only tested.

**Keeping the hunt.** It's proved that a change is made and answered just if it was saved, and that
the file counts it as saved only once its line is synced to disk. A change that isn't saved is
refused only if nothing was written or the file is back at its old size, and otherwise the run
stops. A save writes nothing until it has found just what this run left in the file. Each line reads
back as the same change, from the landmark with that very name. A torn end is cut off only after the
rest has been accepted and you've been told.

The rest is only tested: that `--log` sends the saves to your file, that a moved file is noticed and
an unchanged one accepted, that the run stops only when it must, what counts as torn and what you're
told of it, and that a whole hunt reopens as you left it. Those tests fill the disk, cut the power
and kill the program.

## Changing the program

SPEC.md is the brief, NOTES.md has the finer rules, and AGENTS.md has a map of the code. A change
has to pass `stet prove --thorough` and then `stet test --thorough --scripts`.
