# Notes

## Open questions
- Are lectures and labs the only kinds of class? We assume so. A student takes one lecture group of
  a course if it has any, and one lab if it has any.
- Can a pairing reach into another course? We assume not. A lab is tied to one or more lecture
  groups of its own course, or goes with all of them.

## Rules that must always hold
1. I'm never put in two classes at once. Classes at the same hour clash only if they share a
   teaching week.
2. I always have time to walk from one class to another.
3. A lab that's tied to a lecture group is never paired with another.
4. I can't pin my way into a dead end: every section that I'm offered belongs to a complete
   timetable. And no section that belongs to one is kept from me.
5. The number beside a section is exactly how many complete timetables it allows.
6. When a section is shut out, the choices that are blamed really do shut it out, and undoing the
   ones that I'm told to undo brings it back.
7. What's printed is a complete timetable, with every section that I pinned.
