# Reviews

## 2027-01-07, of 2c6a478
I ran the built program on a terminal, and found two bugs. Neither is in moving a pin.

### What I tried
- 5,800 random steps on 129 small terms, against a separate listing of every timetable. They added
  and dropped courses, made, moved and removed pins, changed busy times, undid and cleared. The terms
  had ties, one-way walks, shared rooms, midnight and weeks 0 and 53. Every count, move, "move" in
  the key help and piece of advice agreed, and so did the sections on every page.
- Files with a byte-order mark, CR LF, ragged rows, stray quotes, a repeated header, Latin-1, and
  wide or long names. A file that was cut short, reached by a link, or emptied while in use.
- Four desks printing to one folder at once, a linked folder, a file in its place, and no `lp`.
- Screens down to 1 by 1, resizing, pastes, a click, and editing keys in the search and the busy line.
- About 2,600 drawn terms with up to 12 lecture groups and 60 labs a course, for long waits.

### Bug 1: after Alt-Backspace in the search or a busy time's line, letters act as keys
Alt-Backspace is a usual way to delete a mistyped word. On the example term, in tmux, type `a` `chem`
Enter and `a` `math` Enter, and then one of these:

| Keys | What the program did |
|-|-|
| `b` `Sqash` Alt-Backspace `Squash, Mon` | It quit at the `q`, and the student's choices were lost |
| `a` `ecin` Alt-Backspace `econ` | It cleared the choices at the `n`, though `u` brings them back |

Likewise Alt-D in the line dropped the selected course, and with a finished timetable, `a` `phus`
Alt-Backspace `phys` printed a page.

**The right answer:** the search or the line stays open, whether or not the word is deleted, and the
choices are untouched. The adviser pressed neither Esc nor Enter. README.md says "Letters then only
type", and rule 8 in NOTES.md says that no letter of a search prints, undoes, drops, clears or quits.

### Bug 2: with a row for each week, a crowded term freezes the screen for up to two minutes
This writes six courses, each with 60 labs and as many lecture groups as its first argument. With
`rows`, each class has a row for each of its twelve weeks, and with `range` it has one, for `1-12`.

```python
import random, sys
r = random.Random(1)
print("course,kind,section,days,start,end,weeks,building,lectures")
for c in range(6):
    for kind, count, hours in ("lecture", int(sys.argv[1]), 1), ("lab", 60, 3):
        for n in range(count):
            day, at = r.choice("Mon Tue Wed Thu Fri".split()), r.randint(9, 14 - hours)
            hall = r.choice(["Curie", "Darwin", "Main Hall", "Turing", "Field Station"])
            for weeks in range(1, 13) if sys.argv[2] == "rows" else ["1-12"]:
                print(f"C{c},{kind},S{n},{day},{at}:00,{at + hours - 1}:50,{weeks},{hall},")
```

Load that with example/walks.csv, and add C0 to C5. **What the program did:** it rightly said that
there's no timetable, but only this long after Enter on C5 (one run each):

| Lecture groups | `range` | `rows` |
|-|-|-|
| 6 | 1 s | 18 s |
| 12 | 9 s | 116 s |

No key works meanwhile. On other terms with 6 groups and a row for each week, I waited 30 to 49 s,
and then on one of them 4 s for each ↓ in an open course. It takes a term whose classes only just
fail to fit, which a busy time can bring about too. With room to spare, the wait was about a second
at most.

**The right answer:** about the same wait for both files, since they list the same classes, and an
export with a row for each date is ordinary. NOTES.md accepts the waits that README.md gives, and
for 6 groups those are two seconds, or four with twelve busy times.

### For the owner to decide
Each of these follows README.md and NOTES.md, but could hurt.
- **Two pins that one busy time hits can't be moved.** Pin CHEM101's B1 and BIO110's B1, and enter
  `Job, Mon, 13:00-17:00`. Enter on either course's B2 is refused, because the other pin still leaves
  no timetable. So one has to be unpinned first. This is the open question in NOTES.md.
- **Afternoon hours on the 12-hour clock keep nothing free.** `Job, Mon Tue Wed Thu, 1:00-5:00` is
  taken as 01:00-05:00. The list shows that, but the grid draws nothing, and all four of CHEM101's
  afternoon labs stay on offer. The term's file is read in the same way.
- **An explanation can understate a clash.** If a lecture is in one room in week 1 and another in
  weeks 2-12, and clashes with a second course in all twelve, the screen says just "in week 1". An
  adviser might tell the student that they'd miss only one class.
- **The wait has no limit, and Ctrl-C doesn't end it.** In one of bug 2's waits it took 29 s to act.
- **`q` doesn't ask, and can't be undone.** That's what turns bug 1 into lost work.
- **A file that's cut short can load without a warning.** Cut the example just before the tie of
  CHEM101's B3, and B3 is counted with lecture L1, which the whole file forbids.
