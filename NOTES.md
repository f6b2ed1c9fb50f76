# Notes

## Open questions
None.

## Rules that must always hold
1. I'm never put in two different classes at once, even in one room. Classes at the same hour clash
   only if they share a teaching week.
2. I always have time to walk from one class to another, unless I stay in the same room.
3. A lab that's tied to a lecture group is never paired with another.
4. I can't pin my way into a dead end: every section that I'm offered belongs to a complete
   timetable. And no section that belongs to one is kept from me.
5. The number beside a section is exactly how many complete timetables it allows.
6. When a section is shut out, the choices that are blamed really do shut it out, and undoing the
   ones that I'm told to undo brings it back. I'm never told to undo one that I could keep, or to
   give up a busy time when unpinning or dropping other courses would do.
7. What's printed is a complete timetable, with every section that I pinned.
8. What I type after `a` is a search, and no letter of it prints, undoes, drops, clears or quits.
   Entering a busy time never changes my other choices, whatever letters it has.
9. No key that I press with Alt closes what I'm typing, changes my choices, prints or quits.
10. No timetable that's counted, offered or printed has a class in a busy time, or too near to walk,
    and no other timetable is lost.
11. Moving a pin never changes my courses, my busy times or any other pin, and one `u` brings back
    my choices exactly as they were, in their order.
12. The weeks that I'm told of for a clash or a walk are all the weeks in which it happens, and no
    others.
13. Splitting a row's weeks over several rows changes nothing that I see or print.

## Other rules
These are the ones that neither SPEC.md nor README.md gives.

### The term
- A mistake in a file stops the program with its line. A missing walk is one, and is never guessed.
- Names of courses, sections, buildings and rooms are matched without regard to case. A course's
  title comes from its first row, and a section shows a room as its own first row there spells it.
- A tie on any row of a lab applies to the whole lab. Rows that give different ties are a mistake.
- A section's rows with the same day, hours and building are one class, whose details and page name
  each of its rooms. Rows that have the same room too, or no room, count as one row with all of their
  weeks, which stands where the first of them does. A section whose rows conflict in any other way
  is loaded, but is always shut out, and says why.
- A walk is needed between any two classes, and not just between one and the next. A gap that's
  exactly as long as the walk is enough, so with no walk a class may start as another ends. A row
  with no room is never in the same room as another. For a walk across midnight, a week runs from
  Monday to Sunday, and the week with the next number starts straight after it.

### Choices
- Choosing a course in the search goes to the list with that course selected, even if it was already
  picked, and Esc goes back to where the search was opened. With six courses the search says that
  one has to be dropped first, and Enter on a seventh changes nothing and leaves it open.
- A course or a busy time is accepted even if it hits a pin or leaves no timetable. The pins stay,
  and the screen says which choices conflict.
- Sections that are shut out stay listed, below those on offer. They include the other labs of a
  course with a pinned lab, and likewise for lectures.
- A move is refused if it would leave no timetable, even if there was none before. After a move the
  course stays open, with the newly pinned section selected.
- `n` clears every choice, and `u` undoes that. Neither `n` nor `q` asks first.

### Busy times
- A busy time needs no course first, and never conflicts with another. Names may repeat, and so may
  whole lines.
- Its building is all that follows the fourth comma, and is shown as the files first spell it.
- A line with a mistake, or a thirteenth, changes nothing and stays open, with the reason. If its
  start or end could mean the afternoon, the reason names the first that could, and comes before the
  one about ending after the start.
- Busy times are listed below the courses in the order added, and ← → skip them. Adding, changing
  and removing are each one step for `u`. A line that's left as it was is no step.

### Explanations
- Where there's a choice of what to undo, earlier choices are spared. The pins of a course that has
  to be dropped aren't named in any cause, since they go with it.
- With no timetable, the causes name the busy times that they need. A section that's selected then
  still says what would bring it back, which may be removing a busy time.
- A busy time is blamed by its name, days and hours. If another has the same ones, its building and
  weeks are given too.
- A sentence about a clash or a walk is about one day, and the times that it gives. A clash has its
  weeks in any rooms and buildings. A walk has those in which the student has to go between the
  buildings that it names, and across midnight they're the weeks of the first day. Two busy times
  never share a sentence, even if they have the same name and hours.

### Counts
- Timetables that differ only in the room of a parallel section count as different ones.
- A count is never estimated. The screen shows "…" until it's ready, and the waits that README.md
  gives are acceptable.

### The grid and the page
- A grid draws a section once for each of its times, however its place changes by the week. If more
  classes share an hour than the day has columns, some aren't drawn. A busy time never adds days or
  hours, or takes space from a class, so some or all of it may not be drawn, and those that overlap
  are side by side. The page lists every class and busy time in full.
- A line of the page with a long place or list of weeks can pass 80 columns, and isn't wrapped.
- If `lp` is stopped, or takes over 10 seconds, the page may have been queued, and the screen says so.
- Printing never replaces an earlier page. Nothing else is saved, so quitting forgets the choices.
