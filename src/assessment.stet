// Decides what Enter does on the selected section, and what explanation the screen shows. Both can
// take several searches, so they're kept until the choices or the selection change.
import ./explain { Line }
import ./plan { Plan }
import ./rules
import ./search { Choice }
import ./term { SectionId }

// What Enter does on a section, and what the key help calls that.
pub table Action | help: Str {
  pin            | "pin"
  unpin          | "unpin"
  move_pin       | "move"
  refuse         | "pin"
}

pub type Assessment {
  choices: List<Choice> = [],
  section: SectionId? = none,
  // This is none if no section is selected.
  pub readonly action: Action? = none,
  // This is empty if nothing is wrong.
  pub readonly explanation: List<Line> = [],
}

pub fn Assessment.new() -> Assessment { Assessment {} }

// Assesses the section, or with none the whole plan.
pub fn Assessment.update(edit self, plan: Plan, section: SectionId?) {
  claim if old @choices == plan.choices and old @section == section {
    rules.conflict never called and rules.busy_conflict never called
  }

  if @choices == plan.choices and @section == section { return }
  (@choices, @section) = (copy plan.choices, section)
  (@action, @explanation) = match section {
    some(id) => assess(plan, id)
    none if plan.has_no_timetable() => (none, explain.why_no_timetable(plan))
    none => (none, [])
  }
}

fn assess(plan: Plan, section: SectionId) -> (Action?, List<Line>) {
  if plan.offered.has(section) {
    return (if plan.is_pinned(section) { :unpin } else { :pin }, [])
  }

  blockers = plan.blockers_of(section)
  action: Action = if plan.can_move_pin(section, blockers) {
    :move_pin
  } else if plan.is_pinned(section) {
    :unpin
  } else {
    :refuse
  }

  (action, explain.why_shut_out(plan, section, blockers))
}
