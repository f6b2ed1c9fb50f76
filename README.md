# Class section picker

Tells an adviser whether up to six courses can be taken together. Each section shows how many
complete timetables it allows, pinning one fills in a weekly grid and narrows the rest, and a
section that's shut out says which choices did that and what to undo.

    stet build
    tmp/main example/sections.csv example/walks.csv

To try it, type `a` `chem` Enter and `a` `math` Enter, which leaves 10 timetables. Open CHEM101 and
pin lab B1. Press → for MATH101, and select lecture L1 to see why it's shut out. Then pin L3 and
press `p`.

| Key | What it does |
|-|-|
| `a`, `d` | Adds a course, found by its code or title, or drops one |
| ↑ ↓, Enter | Opens a course, and then pins or unpins a section |
| ← →, Esc | Opens a neighboring course, or goes back to the list of them |
| `[` `]` | Scrolls a long explanation |
| `p` | Prints the timetable, once only one is left |
| `u`, `n`, `q` | Undoes a change, starts on the next student, or quits |

The grid has the sections that are pinned or are the only ones left. It marks the selected section
with `?`, or with `×` if that's shut out. Classes in alternate weeks are side by side.

`p` saves a page of text as timetables/timetable-N.txt. If you start the program with
`--printer NAME`, it also sends the page to that printer with `lp`.

## The term's files
Both are CSV in UTF-8, with a header. The first has a row for each time that a section meets:

| Column | Example | |
|-|-|-|
| course, title | CHEM101, General Chemistry | The title is optional |
| kind, section | lab, B1 | `lecture` or `lab`, and a one-word name. Repeat them to add more times |
| days, start, end | Mon Wed, 14:00, 16:50 | |
| weeks | 1-6 8 10 | Teaching weeks, from 0 to 53 |
| building, room | Curie, Lab A | The room is optional |
| lectures | L1 L2 | The lecture groups that a lab is tied to. Leave it empty if any will do |

The second has `from,to,minutes` for each pair of buildings. A walk takes as long in both
directions unless each has a row, and no time within a building unless that has a row to itself.

## What's proved
For the term as it was loaded:
- Two sections are only put together if no class of one overlaps a class of the other in a week
  that they share, and there's time to walk between them. A tied lab is only put with its own
  lecture groups. Nothing else keeps sections of different courses apart.
- A section of a picked course is on offer exactly when some complete timetable has it along with
  every pin. So a pin never leads to a dead end. There are never more than six courses.
- The choices that are blamed for a section do shut it out, each one in a cause is needed, and a
  timetable has the section once the blockers are undone, if one ever could. Handing the student's
  choices to that search, and putting its answer into words, are only tested.
- A timetable that's called finished is complete, has no conflict and has every pin.

## What's only tested
The counts are compared with a plain listing of every timetable on small random terms, and with
known answers on large ones. That listing also checks that a timetable is called finished whenever
it's the only one left. Reading the files, the screen, the grid and the printed page are tested by
examples, and `lp` only against a stand-in.

Counting takes about half a second for six courses with 6 lecture groups and 60 labs each, at
scattered times. With 10 groups each it takes about 15 seconds, and more can take minutes. It runs
in the background, so offers, pins and explanations don't wait for it, and each pin shortens it.
