# Reviews

## 2027-01-07, of 2c6a478
I ran the built program on a terminal, and found two bugs. Neither is in moving a pin.

### What I tried
- 5,800 random steps on 129 small terms, against a separate listing of every timetable. They added
  and dropped courses, made, moved and removed pins, changed busy times, undid and cleared. The terms
  had ties, one-way walks, shared rooms, midnight and weeks 0 and 53. Every count, move, "move" in
  the key help and piece of advice agreed, and so did the sections on every page.
- Files with a byte-order mark, CR LF, ragged rows, stray quotes, a repeated header, Latin-1, and
  wide or long names. A file that was cut short, reached by a link, or emptied while in use.
- Four desks printing to one folder at once, a linked folder, a file in its place, and no `lp`.
- Screens down to 1 by 1, resizing, pastes, a click, and editing keys in the search and the busy line.
- About 2,600 drawn terms with up to 12 lecture groups and 60 labs a course, for long waits.

### Bug 1: after Alt-Backspace in the search or a busy time's line, letters act as keys
Alt-Backspace is a usual way to delete a mistyped word. On the example term, in tmux, type `a` `chem`
Enter and `a` `math` Enter, and then one of these:

| Keys | What the program did |
|-|-|
| `b` `Sqash` Alt-Backspace `Squash, Mon` | It quit at the `q`, and the student's choices were lost |
| `a` `ecin` Alt-Backspace `econ` | It cleared the choices at the `n`, though `u` brings them back |

Likewise Alt-D in the line dropped the selected course, and with a finished timetable, `a` `phus`
Alt-Backspace `phys` printed a page.

**The right answer:** the search or the line stays open, whether or not the word is deleted, and the
choices are untouched. The adviser pressed neither Esc nor Enter. README.md says "Letters then only
type", and rule 8 in NOTES.md says that no letter of a search prints, undoes, drops, clears or quits.

### Bug 2: with a row for each week, a crowded term freezes the screen for up to two minutes
This writes six courses, each with 60 labs and as many lecture groups as its first argument. With
`rows`, each class has a row for each of its twelve weeks, and with `range` it has one, for `1-12`.

```python
import random, sys
r = random.Random(1)
print("course,kind,section,days,start,end,weeks,building,lectures")
for c in range(6):
    for kind, count, hours in ("lecture", int(sys.argv[1]), 1), ("lab", 60, 3):
        for n in range(count):
            day, at = r.choice("Mon Tue Wed Thu Fri".split()), r.randint(9, 14 - hours)
            hall = r.choice(["Curie", "Darwin", "Main Hall", "Turing", "Field Station"])
            for weeks in range(1, 13) if sys.argv[2] == "rows" else ["1-12"]:
                print(f"C{c},{kind},S{n},{day},{at}:00,{at + hours - 1}:50,{weeks},{hall},")
```

Load that with example/walks.csv, and add C0 to C5. **What the program did:** it rightly said that
there's no timetable, but only this long after Enter on C5 (one run each):

| Lecture groups | `range` | `rows` |
|-|-|-|
| 6 | 1 s | 18 s |
| 12 | 9 s | 116 s |

No key works meanwhile. On other terms with 6 groups and a row for each week, I waited 30 to 49 s,
and then on one of them 4 s for each ↓ in an open course. It takes a term whose classes only just
fail to fit, which a busy time can bring about too. With room to spare, the wait was about a second
at most.

**The right answer:** about the same wait for both files, since they list the same classes, and an
export with a row for each date is ordinary. NOTES.md accepts the waits that README.md gives, and
for 6 groups those are two seconds, or four with twelve busy times.

### For the owner to decide
Each of these follows README.md and NOTES.md, but could hurt.
- **Two pins that one busy time hits can't be moved.** Pin CHEM101's B1 and BIO110's B1, and enter
  `Job, Mon, 13:00-17:00`. Enter on either course's B2 is refused, because the other pin still leaves
  no timetable. So one has to be unpinned first. This is the open question in NOTES.md.
- **Afternoon hours on the 12-hour clock keep nothing free.** `Job, Mon Tue Wed Thu, 1:00-5:00` is
  taken as 01:00-05:00. The list shows that, but the grid draws nothing, and all four of CHEM101's
  afternoon labs stay on offer. The term's file is read in the same way.
- **An explanation can understate a clash.** If a lecture is in one room in week 1 and another in
  weeks 2-12, and clashes with a second course in all twelve, the screen says just "in week 1". An
  adviser might tell the student that they'd miss only one class.
- **The wait has no limit, and Ctrl-C doesn't end it.** In one of bug 2's waits it took 29 s to act.
- **`q` doesn't ask, and can't be undone.** That's what turns bug 1 into lost work.
- **A file that's cut short can load without a warning.** Cut the example just before the tie of
  CHEM101's B3, and B3 is counted with lecture L1, which the whole file forbids.

## 2027-01-07, second review, of 41f1d61
I ran the built program in tmux, looking where the review above didn't, and found one more bug. The
code hasn't changed since that review, so its two bugs still stand.

### What I tried
- How long counts take, on 22 terms of six courses: with ties, with labs in alternate, rotating or
  single weeks, at half hours, and with labs that meet twice a week.
- Quitting, SIGTERM, a closed terminal and a stop and restart during a long count, and pinning during
  one on a single core. Ctrl-Z in a half-typed line, and 20,000 pins and unpins in one sitting.
- An `lp` that fails, hangs, is killed, reads its input, leaves a child running, asks on the terminal,
  or writes escapes or 3 MB. A page that can't be written in full, which leaves no file.
- 30 runs of 60 random keys and lines, sent all at once and one at a time. Both ended on the same
  screen each time. They included Tab, Home, End, the page keys and function keys.
- Titles with joiners, soft hyphens, line breaks and right-to-left text, and files read from pipes.
- What's readable at 80 by 24, with evening classes, long names, long counts and long explanations.

### Bug 3: if labs meet twice a week, counts that should take two seconds take over 14 minutes
This writes six courses, each with 6 lecture groups and as many labs as its first argument. With
`twice`, each lab also has an hour on another day, as a lab with a tutorial does.

```python
import random, sys
r = random.Random(1)
days = "Mon Tue Wed Thu Fri".split()
print("course,kind,section,days,start,end,weeks,building,lectures")
for c in range(6):
    def row(kind, n, day, hours):
        at = r.randint(8, 18 - hours)
        print(f"C{c},{kind},S{n},{day},{at}:00,{at + hours - 1}:50,1-12,Curie,")
    for n in range(6): row("lecture", n, r.choice(["Mon Wed Fri", "Tue Thu"]), 1)
    for n in range(int(sys.argv[1])):
        first, second = r.sample(days, 2)
        row("lab", n, first, 2)
        if sys.argv[2] == "twice": row("lab", n, second, 1)
```

Load that with example/walks.csv, and add C0 to C5. **What the program did:** it said "counting
timetables…", with no number for any section, for this long (one run each, up to three at a time on
four cores):

| Labs a course | `once` | `twice` |
|-|-|-|
| 20 | under 0.1 s | 5 s |
| 30 | 0.1 s | 38 s |
| 60 | 0.2 s | still counting when I stopped it, after 850 s |

With `60 twice`, just C0 to C4 took 117 s. With all six, pinning lecture S0 of C5 left it counting
after 200 s. Pinning C4's as well took 32 s, and then C3's 4 s. Keys still work meanwhile. Unlike
bug 2, this needs neither a crowded term nor a row for each week. Labs that meet at one hour on both
of their days were counted in under a second.

**The right answer:** the counts within seconds. README.md says "Counting takes up to two seconds for
six courses with 6 lecture groups and 60 labs each, at scattered times", and lets any section have
more times. NOTES.md accepts only the waits that README.md gives. SPEC.md has each section listed
with its count, and here the adviser has to make the first pins without any.

### For the owner to decide
I saw each of these, and none breaks a rule in README.md or NOTES.md.
- **One evening class makes other classes look as if they share an hour.** At 80 by 24, add a class on
  Tue 18:00-20:00 to the example, take it, and pin L1 of CHEM101 (09:00) and of PHYS101 (10:00). A row
  is then two hours, and both are in the 09 row as `▌CHE▌PHY`, just as classes in alternate weeks are.
- **With a row for each week, details and the page repeat each class for every week.** Write the
  example that way, add CHEM101 and MATH101, pin B1 and select MATH101's L1. At 80 by 24 its twelve
  weeks fill the panel, so none of the explanation shows without scrolling. With L3 pinned, the page
  has 61 lines in place of 34.
- **If buildings are numbered, a comma in a busy time's weeks can lose a week.** With a building
  called `8`, `Care, Mon, 09:00-10:00, 1-6, 8` is weeks 1-6 in that building, and a clash in week 8
  is called a finished timetable. README.md asks for spaces, but the screen writes "weeks 1-6, 8".
- **Long names and counts crowd each other out.** At 80 columns, with counts in the billions, labs
  named like `Practical-Group-14` all read `lab Practical-Gro… … 2,934,719…`.
- **An invisible character can split a course.** If its labs have no ties, and their code has a
  zero-width space, the search lists CHEM101 twice, and the first is finished with no lab.
