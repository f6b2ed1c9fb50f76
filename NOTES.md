# Notes

## Open questions
None.

## Rules that must always hold
1. I'm never put in two different classes at once, even in one room. Classes at the same hour clash
   only if they share a teaching week.
2. I always have time to walk from one class to another, unless I stay in the same room.
3. A lab that's tied to a lecture group is never paired with another.
4. I can't pin my way into a dead end: every section that I'm offered belongs to a complete
   timetable. And no section that belongs to one is kept from me.
5. The number beside a section is exactly how many complete timetables it allows.
6. When a section is shut out, the choices that are blamed really do shut it out, and undoing the
   ones that I'm told to undo brings it back. I'm never told to undo one that I could keep.
7. What's printed is a complete timetable, with every section that I pinned.
8. What I type after `a` is a search. No letter of it prints, undoes, drops, clears or quits.
9. No timetable that's counted, offered or printed has a class in a busy time, or too near to walk,
   and no other timetable is lost.
10. I'm never told to give up a busy time when unpinning or dropping other courses would do.
11. Entering a busy time never changes my other choices, whatever letters it has.
12. Moving a pin never changes my courses, my busy times or any other pin.
13. One `u` after a move brings back my choices exactly as they were, in their order.
14. No key that I press with Alt closes what I'm typing, changes my choices, prints or quits.
15. The weeks that I'm told of for a clash or a walk are all the weeks in which it happens, and no
    others.
16. Splitting a row's weeks over several rows changes nothing that I see or print.

## Other rules
- There are only lectures and labs. A student takes one lecture group of a course if it has any, and
  one lab if it has any.
- A tie stays within its course. A lab is tied to one or more of its lecture groups, or goes with
  all of them.
- Walking time is needed between any two classes, and not just between one and the next. That
  matters if the direct walk is longer than going by way of a third class.
- A gap that's exactly as long as the walk is enough, and a class may start as another ends.
- A walk across midnight counts like any other. A week runs from Monday to Sunday, and the week with
  the next number starts straight after it.
- No walk is needed between two rows that name the same building and room, across midnight too. A
  row with no room is never in the same room as another.
- If a class is in several rooms in a week, there has to be time to walk from each and to each.
- A mistake in a file stops the program with its line. A missing walk is one, and is never guessed.
- Names of courses, sections, buildings and rooms are matched without regard to case. A course's
  title comes from its first row, and a row that repeats another is ignored. Each section shows a
  room as its own first row for that room spells it.
- A tie on any row of a lab applies to the whole lab. Rows that give different ties are a mistake.
- A section's rows with the same day, start, end and building are one class, whatever their rooms
  and weeks, and never conflict with each other. Its details and the page name each room.
- Those that have the same room too, or no room, count as one row with all of their weeks. It stands
  where the first of them does, which sets the order of a class's rooms.
- A section whose rows conflict in any other way is loaded, but is always shut out, and says why.
- Choosing a course in the search goes to the list of courses with that one selected, even if it
  was already picked. Esc goes back to where the search was opened.
- With six courses the search says that one has to be dropped first. Enter on a seventh changes
  nothing, and leaves the search open.
- A course can be added even if it leaves no timetable. The screen then says which choices conflict.
- Dropping a course removes its pins.
- A pinned lab shuts out its course's other labs, and they're listed and explained that way. Enter on
  one moves the pin there if that leaves a timetable, and just then the key help says "move".
  Otherwise it's refused like any section that's shut out. The same goes for lectures.
- A pin never moves to a section that something else shuts out too, even if there was no timetable
  before.
- A move is one step for `u`. The course stays open, with the newly pinned section selected.
- Sections that are shut out stay listed, below those on offer.
- A section's rows for one time of one day, as when its room changes by the week, are one class on
  the grid. If more classes share an hour than the day has columns, some aren't drawn, but the page
  lists them all.
- A course is only blamed for a section, as the thing to undo, if unpinning everything wouldn't
  bring it back, and a busy time only if dropping every other course as well wouldn't. Where
  there's a choice of what to undo, earlier choices are spared. A moved pin counts as made when it
  was moved.
- The explanation of why there's no timetable only says to unpin and drop, though its causes name
  the busy times that they need. A section that's selected then still says what would bring it
  back, which may be removing a busy time if nothing else does.
- A sentence about a clash or a walk is about one day, and the times that it gives. A clash has its
  weeks in any rooms and buildings. A walk has those in which the student has to go between the
  buildings that it names, and across midnight they're the weeks of the first day. Two busy times
  never share a sentence, even if they have the same name and hours.
- The pins of a course that has to be dropped aren't named in any cause, since they go with it.
- A student can have twelve busy times, and needs no course first. Names may repeat, and so may
  whole lines. Busy times never conflict with each other.
- No class may overlap a busy time in a week that they share. If it names a building, it needs the
  walks of a class with no room, across midnight too. Otherwise it needs none.
- A busy time with no weeks is in every week from 0 to 53.
- A busy time's building needn't have classes, but the walks must join it to every other building
  that has. It's all that follows the fourth comma, and is shown as the files first spell it.
- A line with a mistake, or a thirteenth, changes nothing and stays open, with the reason.
- If a line's start or end could mean the afternoon, the reason names the first that could. That comes
  before the reason about ending after the start.
- A busy time is accepted even if it hits a pin or leaves no timetable. The pins stay, and the
  screen says which choices conflict.
- A busy time is blamed by its name, days and hours. If another has the same ones, its building and
  weeks are given too.
- Busy times are listed below the courses in the order added, and a changed one keeps its place.
  Adding, changing and removing are each one step for `u`. A line that's left as it was is no step.
- `n` clears the busy times. Dropping a course leaves them, and ← → skip them.
- A busy time never adds days or hours to a grid, or takes space from a class, so some or all of it
  may not be drawn. Those that overlap are side by side. The page lists them all in full.
- Timetables that differ only in the room of a parallel section count as different ones.
- Counts are never estimated. The screen shows "…" until they're ready, and the waits that README.md
  gives are acceptable.
- If a count might not fit in 128 bits, the screen says "too many" in its place.
- The page is plain text. A line with a long place or list of weeks can pass 80 columns, and is left
  for the printer to wrap.
- If `lp` is stopped, or takes over 10 seconds, the page may have been queued, and the screen says so.
- Printing never replaces an earlier page. Nothing else is saved, so quitting forgets the choices.
- `q` and `n` don't ask first, and `u` undoes `n`.
