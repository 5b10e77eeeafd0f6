# Reviews

## 2027-01-07, at 5689cdd

Two bugs, both when something else writes to the hunt's file during a run. I found none in the fix,
the commands or `reload`. The inputs use example/landmarks.csv unless they say otherwise.

**Tried.** Some 70 ways of typing a line, and 24 odd landmark files. Tab, history and pastes at a
terminal. Reloads of an edited or cut list, and of 200,000 landmarks. Hunt files that were cut,
zeroed, edited, linked, moved, replaced, added to, at a size limit, or in use. The program piped
into itself. Some 20,000 drawn hunts, with fixes compared against a separate search for the
likeliest place. In 20,000 more, the ellipse held the fox 42% of the time and three times it 98%,
much as README.md says. Piping in 300 bearings took 1 to 15 s. I didn't try a real power cut.

### Bugs, worst first

Both begin with `foxlog example/landmarks.csv --log hunt.log`, and the lines `tower 22.5 2` and
`north 132:30 3`. Leave it running. README.md says: "If the file is moved, replaced or added to
during a run, changes are refused until you start again."

**1. A file that's copied over the hunt's isn't noticed if it's the same size.**

- Input: in another window, make other.log from `tower 80 2` and `north 150 3`, and run
  `cp other.log hunt.log`. Both have 192 bytes. Then enter `church 74 3`.
- Right answer: a refusal, by that sentence. As with `mv`, the file no longer holds this hunt.
- What it did: it answered "#3 St Anne's Church 74.0° ±3.0°", with 432071 E, 5620522 N, from 3 of 3,
  and saved that bearing into the other hunt. The next run resumed with 80.0°, 150.0° and 74.0°, at
  432245 E, 5618584 N. Neither run warned of it. Changing 22.5 to 32.5 in the file, and saving in
  place, goes unnoticed too.

**2. If the file is added to, the run stops, and says that an unsaved change may have been saved.**

- Input: in another window, run `echo >> hunt.log`. Then enter `church 74 3`.
- Right answer: the line is refused and the run goes on, by that sentence. README.md and rule 16
  keep the stop for a change that can be neither saved nor removed, and here nothing was written.
- What it did: it exited with 2, typed or piped, and said "it has changed since it was read. The
  last change may or may not have been saved, so start again and check the list". The file was byte
  for byte as `echo` left it.
- It does the same after an earlier backup is copied over the file, after a landmark is given a
  longer name in the file and that's saved in place, and after a link that `--log` names is pointed
  at another file. Moving the file, deleting it, or renaming another over it is rightly refused.

### For the owner to decide

README.md or NOTES.md allows each of these, but each could hurt.

1. **Should it say so when it drops the end of a hunt?** It cuts the file without a word, and keeps
   no copy. Save three bearings, change the last one's `74.0` to `74.25`, and save with no final
   newline: the hunt resumes with two, and the third is erased. With the newline, it refuses to
   start. And zeros from byte 60 to the end count as one torn line, so all three are erased.
2. **Should a wild bearing from a team near the fox be questioned?** `mill 191 10`, `north 149 10`,
   `south 16 10`, `south 13 5`, `south 15 3` and `mast 181 10` agree. Add `south 325 3`, and the fix
   moves to South Car Park, "from 7 of 7", with "Set aside: none". It uses both 15° ±3° and 325° ±3°
   from there. Any bearing passes an ellipse that holds its landmark.
3. **Should a number that's only part of a word count as part of a name?** With "Car Park No.2" and
   "Junction 14/15" listed, `car park 2 95` is logged as 2° ±95°, and `junction 14 95` as 14° ±95°.
   That's the forgotten accuracy again.
4. **Should letters in order be enough to pick a landmark?** A team at an unlisted shop,
   `spar 47 3`, is logged from South Car Park. Only the echo shows it.
5. **Should `reload` say which landmarks in use have moved?** With the list cut off in the middle
   of St Anne's Church's north, it says "Reloaded 5 landmarks.", puts the church 5,000 km south, and
   sets its good bearing aside as a miss.
6. **Should it warn of a second place that's about as likely?** With A at (-1418, 1681), B at
   (1342, -1360) and C at (1307, -1337), enter `a 170.3 20`, `b 209.6 10`, `c 194.4 2` and
   `c 211.3 15`. The fix is 1263 E, -1503 N, ±174 m, with no warning. But 92 E, -5805 N, which is
   4.5 km away, is slightly likelier. This is the missed place that README.md admits, and it's rare:
   I saw it in 3 of those 20,000 hunts, none of them on the example landmarks.

## 2027-01-07, at 74246a1

No new bug. The code hasn't changed, so the two above still stand, and a hunt's file that's cut
short during a run is another case of the second. The inputs use example/landmarks.csv unless they
say otherwise.

**Tried.** Some 150,000 drawn hunts, most of them awkward: teams in line with the fox, facing each
other, side by side or closing in, and rough or repeated bearings. In 52,000 short ones, each fix,
refusal and waverer was compared with a separate search. In 2,900, the printed ellipse and misses
were worked out again from README.md and NOTES.md, and all agreed. Resuming 1,000 bearings took
under 2 s, even wild ones. Tab with rival names and with 100,000 landmarks, typing ahead, Ctrl-Z,
signals during a paste, and tiny or dumb terminals. Names in six scripts, and lines of 5 MB. Closed
or full standard streams, and output sent into the hunt's file. Hunt files that were touched, moved
and put back, or resaved with other line endings. I didn't try a real power cut either.

### For the owner to decide

README.md or NOTES.md allows each of these, or admits the gap, but each could hurt.

1. **Should it warn when honest teams are in line with the fox?** It can then set good bearings
   aside and put the fix kilometres short, with neither "Poor fix" nor "Close call". In hunts of 18
   bearings, it set two or more aside at some point, with the fox outside five times the ellipse, in
   13 of 4,000 on the example landmarks, and in 103 of 4,000 with three teams along a straight road.
   Every bearing below is within 2σ of its fox.
   - With the fox at 423095 E, 5623067 N, enter `south 306 3`, `tower 299 5`, `church 298 3`,
     `south 305 2`, `tower 300 3`, `church 300 2`, `south 303 3`, `tower 300 5` and `church 305 3`.
     The fix is 430213 E, 5618965 N, ±1387 m, which is 8 km short, and all three from the church
     "point away". `strike 6` shows that the other eight agree on a poor fix beyond the church,
     which is a far likelier choice. This is the missed choice that README.md admits in a log of
     more than 8, but it takes no wild bearing.
   - With the fox at 420693 E, 5624371 N, enter `south 298 3`, `tower 304 5`, `church 292 5`,
     `south 300 2` and `tower 300 2`. The fix is 427852 E, 5619943 N, ±2357 m, also 8 km short. Both
     from the tower "waver", though they're the sign that the fox is further off.
2. **Should README.md still say "about 94%" for teams to one side of the fox?** With rough bearings
   it's less, and it's least when there's no "Poor fix", which is when a fix is trusted. I drew
   10,000 hunts at each accuracy, with one honest bearing each from the tower and the south car
   park, and the fox anywhere from 429000 to 435000 E and from 5621000 to 5626000 N.

   | Accuracy | Three times the ellipse held the fox | In the fixes that weren't called poor |
   |-|-:|-:|
   | ±5° | 92% | 90% |
   | ±10° | 87% | 74% |
   | ±15° | 85% | 59% |

3. **Should the very same bearing count afresh each time?** After README.md's first four bearings,
   enter the wild `mill 290 2` twice more, as a team that repeats its call might. It then outvotes
   the good ones: the fix moves 1.8 km, #2 and #3 are set aside, and there's no "Close call".
4. **Should a typed number pick a name with a longer number?** With Mast 12 listed and no Mast 2,
   `mast 2 47 3` is logged from Mast 12. With Hill 305 listed, `hill 30 15 3`, meant as 30°15' but
   without its `'`, is logged as 15.0°. Only the echo shows either.
5. **Should Tab list the rivals when what they share is a whole name?** With Old Mill and Old Mill
   Pond listed, `old 47 3` is refused. But `old` and Tab gives "Old Mill " and no list, just like a
   finished name, and the bearing is then logged from Old Mill.
6. **Question 6 of the last review can arise on the example landmarks too.** Enter `south 303 2`,
   `tower 297 2`, `church 296 5`, `south 305 3`, `tower 300 2` and `church 294 5`. The fix is the
   church, ±1702 m, from 6 of 6, with no warning. But 425651 E, 5621408 N, which is 3.5 km away, is
   about twice as likely. I saw a missed place in 2 of the 52,000 hunts. In 2 more, a bearing was
   said to waver though a place that suits it too was, by a hair, the likeliest.

Two messages could mislead. A hunt's file that's resaved with Windows line endings or a byte-order
mark is refused with "it isn't a hunt log". And after another file is renamed over the hunt's, as
`sed -i` does, the refusal comes with a note for programmers, which says to "remove it with
Disk.unlink".
