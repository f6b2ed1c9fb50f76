// Counts timetables in the background, since that can take seconds and keys mustn't wait for it.
import cores
import tasks
import ./counting { Counts }
import ./term { SectionId, Term }

pub type Tally = pending | counted(Counts) | too_many

// Where the screen leaves its latest question, and the counting task leaves the answer.
pub type Board {
  changed: tasks.Notify,
  offered: List<SectionId> = [],
  tally: Tally = :counted(Counts {}),
}

pub shared port Tallies = Board { tally_for, question, answer }

// The board wakes `changed` when it has a new question or answer.
pub fn Board.new(changed: tasks.Notify) -> Board { Board { changed } }

// Returns what's known about these sections so far, and asks for them to be counted if they're new.
fn Board.tally_for(edit self, offered: [SectionId]) -> Tally {
  if offered != @offered {
    (@offered, @tally) = (copy offered, :pending)
    @changed.wake_all()
  }

  @tally
}

fn Board.question(self) -> List<SectionId>? {
  if @tally is :pending { @offered } else { none }
}

// An answer to an earlier question is dropped.
fn Board.answer(edit self, offered: [SectionId], take tally: Tally) {
  if offered != @offered { return }
  @tally = tally
  @changed.wake_all()
}

pub fn tally_of(term: Term, offered: [SectionId]) -> Tally {
  if counting.count(term, offered) is some(counts) { :counted(counts) } else { :too_many }
}

// Answers the board's questions until it's canceled. A new question interrupts the one before.
pub fn keep_counting(term: Term, changed: tasks.Notify) {
  while changed.wait_for_item(() => Tallies.question()) is :ok(offered) {
    counted = tasks.cancel_when(
      () => cores.compute(() => tally_of(term, offered)),
      () => _ = changed.wait_until(() => Tallies.question() != offered),
    )
    if counted is some(tally) { Tallies.answer(offered, tally) }
  }
}
