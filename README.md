# Class section picker

This program helps an adviser at a timetabling office to find out whether a student can take up to
six courses together, and to settle on a weekly timetable. It runs in a terminal, and reads the
term's lectures and labs from a file.

Each lecture group or lab is called a *section*. The program shows how many complete timetables each
section allows. The adviser *pins* the sections that the student wants, which fills in a grid of the
week and narrows the rest. A section that no longer fits is *shut out*, and the program says which
choices did that and what to undo. It can also keep a student's busy times free, such as a job's.

## From the term to a printed page
Build the program, and start it on the example term. The screens below are 80 columns by 24 rows.

    stet build
    tmp/main example/sections.csv example/walks.csv

**Step 1.** Add two courses. Press `a`, type `chem` and press Enter, and then do the same with
`math`. The top line says:

```text
These courses can be taken together: 10 complete timetables
```

**Step 2.** Press ↑ and Enter to open CHEM101. Press ↓ twice to select lab B1, and Enter to pin it.
The number beside a section is how many timetables it allows. B1 only goes with lecture L1, so the
grid now has both.

```text
These courses can be taken together: 2 complete timetables
╭ CHEM101  (←→ other courses) ─────╮╭ Week ────────────────────────────────────╮
│  lec L1 MoWeFr 09:00           2 ││   Mon     Tue     Wed     Thu     Fri    │
│● lab B1 Mo 14:00               2 ││09▌CHEM101 .      ▌CHEM101 .      ▌CHEM101│
│× lec L2 MoWeFr 11:00    shut out ││10 .       .       .       .       .      │
│× lab B2 Tu 14:00        shut out ││11 .       .       .       .       .      │
│× lab B3 We 14:00        shut out ││12 .       .       .       .       .      │
│× lab B4 Th 14:00        shut out ││13 .       .       .       .       .      │
│                                  ││14▌CHEM101 .       .       .       .      │
│                                  ││15▌lab B1  .       .       .       .      │
│                                  ││16▌        .       .       .       .      │
```

**Step 3.** Press → to open MATH101, and ↓ twice to select lecture L1, which is shut out. The panel
below the grid says why. Press `]` to scroll to the end of it.

```text
╭ MATH101 lecture L1  ([ ] scroll) ────────────────────────────────────────────╮
│Shut out by pinning CHEM101 lab B1 while taking CHEM101.                      │
│  That leaves no CHEM101 lecture:                                            ┃│
│  CHEM101 lecture L1 (09:00-09:50) clashes with MATH101 lecture L1           ┃│
│  (09:00-09:50) on Mon in weeks 1-12.                                        ┃│
│  CHEM101 lab B1 is tied to lecture L1, not L2.                              ┃│
│To get it back, unpin CHEM101 lab B1.                                        ┃│
╰──────────────────────────────────────────────────────────────────────────────╯
```

**Step 4.** Press ↑ and Enter to pin lecture L3 instead. That leaves one timetable, and the top line
says:

```text
The timetable is finished: press p to print it
```

**Step 5.** Press `p`, and then `q` to quit. The program has saved this page as
timetables/timetable-1.txt, and the next page gets the next number.

```text
WEEKLY TIMETABLE

   Mon            Tue            Wed            Thu            Fri
09|CHEM101       |MATH101       |CHEM101       |MATH101       |CHEM101
  |lec L1        |lec L3        |lec L1        |lec L3        |lec L1
  |09:00-09:50   |09:00-10:20   |09:00-09:50   |09:00-10:20   |09:00-09:50
10 .             |Turing G2      .             |Turing G2      .


11 .              .              .              .              .


12 .              .              .              .              .


13 .              .              .              .              .


14|CHEM101        .              .              .              .
  |lab B1
  |14:00-16:50
15|Curie Lab A    .              .              .              .
  |
  |
16|               .              .              .              .
  |
  |

CHEM101  General Chemistry
  lecture L1  Mon Wed Fri 09:00-09:50, Curie 101, weeks 1-12
  lab B1      Mon 14:00-16:50, Curie Lab A, weeks 1, 3, 5, 7, 9, 11

MATH101  Calculus I
  lecture L3  Tue Thu 09:00-10:20, Turing G2, weeks 1-12
```

If you start the program with `--printer NAME`, `p` also sends the page to that printer with `lp`.

## The screen
The grid has the sections that are pinned or are the only ones left. It marks the selected section
with `?`, or with `×` if that's shut out. Classes in alternate weeks are side by side. A busy time
has `░` down its left edge, or `#` on the page.

| Key | What it does |
|-|-|
| `a` | Opens the search for a course to add, by its code or title. Letters then only type |
| `b` | Opens a line for a busy time. Letters then only type |
| `d` | In the list, drops a course or removes a busy time |
| ↑ ↓, Enter | Opens a course, and then pins or unpins a section, or moves a pin to it. On a busy time, reopens its line |
| ← →, Esc | Opens a neighboring course, or goes back to the list of them |
| `[` `]` | Scrolls a long explanation |
| `p` | Prints the timetable, once only one is left |
| `u`, `n`, `q` | Undoes a change, starts on the next student, or quits |

In a course with a pinned lab, Enter on another lab moves the pin there, and likewise for lectures.
The key help says "move" just where that works. If something else shuts the section out too, such as
a pinned lecture that it can't go with, the pin stays and the explanation says what's in the way.

No key with Alt closes the search or a busy time's line, changes a choice, prints or quits. Some edit
the text, as Alt-Backspace deletes a word. If Esc and the next key arrive too close together to tell
from Alt (within 50 ms, or while the screen is waiting), they're read as Alt. So that what follows
still only types, Alt-A and Alt-B open the search and the line wherever `a` and `b` do.

## Busy times
A student can have up to twelve busy times. Press `b`, and type one as
`name, days, start-end, weeks, building`:

    Job, Tue, 13:00-17:00
    Care, Mon Fri, 08:00-09:30, 1-6 8
    Gym, Mon, 08:00-08:55, , Turing

Days, times and weeks are written as in the term's file, with spaces between items. A busy time with
no weeks is in every week from 0 to 53, and one with no building needs no walk. A night shift takes
two lines. The building needn't have classes, if the walks join it to every one that has.

A start or an end whose hour is one digit from 1 to 7 is refused, so write 1:00 as `13:00` or
`01:00`. Nothing else is caught: `8:00-10:00` always means the morning, and so does `1:00` in the
term's file.

## The term's files
The program reads two files, which are both CSV in UTF-8, with a header. The first has a row for
each time that a section meets:

| Column | Example | |
|-|-|-|
| course, title | CHEM101, General Chemistry | The title is optional |
| kind, section | lab, B1 | `lecture` or `lab`, and a one-word name. Repeat them to add more times |
| days, start, end | Mon Wed, 14:00, 16:50 | Times are on the 24-hour clock |
| weeks | 1-6 8 10 | Teaching weeks, from 0 to 53. They may be split over several rows, which may overlap |
| building, room | Curie, Lab A | The room is optional. A class in several rooms has a row for each |
| lectures | L1 L2 | The lecture groups that a lab is tied to. Leave it empty if any will do |

The second has `from,to,minutes` for each pair of buildings. A walk takes as long in both
directions unless each has a row, and no time within a building unless that has a row to itself.
Staying in one room never takes any time.

## What's proved
These rules are proved of the answers that the program works out, from the term and the busy times
as it read them. Reading those, acting on each key, and putting the answers on the screen and the
page are only tested. The proofs don't rule out a crash or a long wait.

A *choice* is a course, a pin or a busy time. A *complete timetable* keeps to every choice, and has
a lecture group of each course that has lectures, and a lab of each that has labs.
- **The term.** Each course lists all of its own lectures and labs, and no others. A tie always leads
  from a lab to lectures of the same course.
- **Clashes and walks.** Two sections are only put together if their classes never overlap in a week
  that they share, and there's time to walk from each room of one to each room of the other, even
  across midnight. Staying in one named room needs no time. Nothing else keeps sections of different
  courses apart. A section's own classes have to fit together in the same way, but its rows with the
  same day, times and building count as one class.
- **Ties.** A timetable never has two lecture groups or two labs of a course. If it has a tied lab,
  it has one of that lab's lecture groups.
- **Busy times.** No class of a complete timetable overlaps a busy time in a week that they share.
  If the busy time names a building, there's time to walk to it and from it, even across midnight,
  just as for a class with no room. A busy time rules out a section for no other reason.
- **Offers.** A section of a picked course is on offer exactly when some complete timetable has it.
  So a pin never leads to a dead end.
- **Choices.** Picking a course, pinning a section, or adding or changing a busy time keeps every
  other choice in its place, and a changed busy time keeps its own. Unpinning takes away just that
  pin, removing a busy time just that one, and dropping a course just that course and its pins.
  There are never more than six courses or twelve busy times. A busy time whose line has no mistake
  is only refused as a thirteenth.
- **The grid.** The sections that are chosen for it, besides the selected one, are just the pins and
  any lecture or lab that's the only one its course has left.
- **Moves.** A pin moves to another lab of its course, or from a lecture to another, exactly when
  some timetable has that section and keeps to every other choice. So a move never leads to a dead
  end. Every other choice is kept, in its order, and the moved pin becomes the latest. One undo
  brings back the choices as they were. Undoing any other change is only tested.
- **Counts.** When sections are on offer and a count is given, the total is exactly the number of
  complete timetables, and each section on offer has exactly the number that it's in.
- **Blame.** The choices that are blamed together for a section are the student's own, they do shut
  it out, and each of them is needed for that. If no timetable of its own course has the section,
  that course is blamed. Choices that are blamed for leaving no timetable at all really do, and each
  of them is needed too.
- **What to undo.** Undoing all that the advice names brings the section back, unless its own course
  is to blame, and undoing any less doesn't. The advice never drops a course if unpinning would do,
  and never removes a busy time if unpinning and dropping other courses would. With no timetable at
  all, the advice clears every conflict and never removes a busy time, so it may drop every course.
- **Finishing.** A timetable is called finished exactly when it's the only complete one left, and
  there's a page to print just then. The sections that are chosen for the page's list are that
  timetable's, each under its own course, with every pin among them.

## What's only tested
The following jobs are tested on random terms of up to six courses in up to five buildings, against
a plain listing of every timetable:
- **Reading the files.** A term is written out with its rows, columns and spellings in any order,
  and has to come back with the same sections, meetings, weeks, ties and walks. Splitting rows' weeks
  over several rows has to load the very same term.
- **Reading a busy time.** Its line has to come back with the same days, hours, weeks and building.
- **Explanations.** Each choice, class, week and walk that the words name is read back and checked,
  as is that earlier choices are spared. A clash or a walk has to have all of its weeks, and no others.
- **The screen and the page,** from the files on. The screen has to show the right count beside each
  section as pins are made, moved, removed and undone, and as busy times are typed, changed and
  removed. The page has to list just the timetable's classes, with their times, places and weeks,
  and draw each under its day and time. It has to list every busy time too.

Examples cover the mistakes in a file or a busy time's line, the other keys, the grid on the screen,
saving the page, and that "too many" is only shown for a count that might not fit in 128 bits.
Generated runs check that neither a count from the background nor an explanation is ever shown for
other choices, that what follows `a` or `b` only types, wherever it's pressed, and that a busy time
changes no day, hour or class on a grid. Every ASCII key and a few others are pressed with Alt in
the list, a course, the search and the line. `lp` is only tried against a stand-in.

## How long it takes
Counting runs in the background, so offers, pins and explanations don't wait for it, and each pin
shortens it. A count that might not fit in 128 bits is shown as "too many". These waits were
measured for six courses with 6 lecture groups each, at scattered times:

| Labs a course | How often they meet | Wait |
|-|-|-|
| 60 | once a week | up to about 2 s |
| 20 | twice a week, at different hours | 0.6 s |
| 30 | twice | 1.6 s |
| 60 | twice | 36 s |

The last three are for the term that test/labs_twice_a_week.stet draws. There each lecture group
meets for an hour on Monday, Wednesday and Friday, or on Tuesday and Thursday. Each lab has two
hours on one weekday and one on another, and every class is in one building between 8:00 and 18:00.
Other terms can take longer. With 30 such labs and lectures on any two days, a count took 4 s. With
60 labs a course that meet twice in just two of the courses, it took two minutes. With 60 that meet
once, 8 lecture groups each take up to about 8 s, and 12 over a minute.

The screen does wait for the offers and for a new explanation. That's usually too short to notice,
but it took up to two seconds where six courses with 6 lecture groups and 60 labs each only just
fitted, or only just didn't. With twelve busy times as well, an explanation took up to four seconds.
With 12 lecture groups each and no busy times, the screen waited nine. That term had every class
between 9:00 and 14:00, in five buildings, and test/row_for_each_week.stet draws it with 6 groups. A
row for each week makes no difference. No key works meanwhile, not even Ctrl-C, and nothing limits
the wait.
