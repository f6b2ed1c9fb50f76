// Reads an explanation as the adviser would, and checks each thing that it says with the model.
import unicode
import ./busy { BusyTime }
import ./explain { Line }
import ./model
import ./plan { Plan }
import ./search { Choice }
import ./term { Meeting, Room, SectionId, Term, Week }
import ./words { between }

pub fn expect_true_of_section(plan: Plan, section: SectionId, lines: [Line]) {
  term = plan.term
  (pin, course) = (Choice.pin(section), term.sections[section].course)
  if not model.allows(term, [pin]) {
    expect lines[0] == :cause("Nobody can get to all of this section's classes.")
    expect_true_evidence(term, [pin], lines[1..])
  } else if not model.allows(term, [pin, :course(course)]) {
    expect lines[0]
      == :cause("No timetable for {term.courses[course].code} has it, whatever is chosen.")
    expect_true_evidence(term, [pin, :course(course)], lines[1..])
  } else {
    expect_true_causes(term, [pin], plan.choices, "Shut out by ", lines[..lines.size - 1])
    undone = read_remedy(term, plan.choices, "To get it back, ", lines[lines.size - 1])
    expect not undone.has(:course(course))
    expect_true_remedy(term, [pin, :course(course)], plan.choices, undone)
    expect lines.count(line => line is :cause(_)) == undone.size
  }
}

pub fn expect_true_of_plan(plan: Plan, lines: [Line]) {
  expect_true_causes(plan.term, [], plan.choices, "No timetable allows ", lines[..lines.size - 1])
  undone = read_remedy(plan.term, plan.choices, "To get a timetable, ", lines[lines.size - 1])
  expect undone.all(choice => choice is not :busy(_))
  expect_true_remedy(plan.term, [], plan.choices, undone)
  expect lines.count(line => line is :cause(_)) == undone.size
}

// Replaces the name of each busy time with its position among the choices, as in "#3". Those that
// are alike in everything are taken in order.
fn number_busy_times(term: Term, made: [Choice], sentence: Str) -> Text {
  times = made.filter_map(choice => if choice is :busy(time) { copy time } else { none })
  var numbered = copy sentence
  for at, choice in made {
    :busy(time) = choice else continue
    when = words.busy_when(time)
    is_clear = times.count(other => other.name == time.name and words.busy_when(other) == when) == 1
    name = "{time.name} ({if is_clear { when } else { words.busy_in_full(term, time) }})"
    if numbered.cut_text(name) is (before, some(after)) { numbered = "{before}#{at}{after}" }
  }

  numbered
}

fn busy_time_numbered(made: [Choice], number: Str) -> Choice {
  made[between(number, "#", "").to_int() else panic("no busy time is {number}")]
}

// Each cause names choices that the student made, and it takes all of them to rule out `wanted`.
fn expect_true_causes(term: Term, wanted: [Choice], made: [Choice], opening: Str, lines: [Line]) {
  :cause(sentence) = lines[0] else panic("a cause comes first")
  var cause = List<Choice>()
  phrases = number_busy_times(term, made, sentence).replace(" and keeping ", " while keeping ")
  for phrase in between(phrases, opening, ".").split_text(" while ") {
    cause.append(match phrase.strip_prefix("pinning ") {
      some(names) => words.items(names).map(name => words.pin_named(term, name))
      none if phrase.starts_with("keeping ") =>
        words.items(between(phrase, "keeping ", " free")).map(it => busy_time_numbered(made, it))
      none =>
        words.items(between(phrase, "taking ", "")).map(code => words.course_named(term, code))
    })
  }

  expect Set.of(cause).size == cause.size and cause.all(choice => made.has(choice))
  expect not model.allows(term, wanted + cause)
  for choice in cause {
    expect model.allows(term, wanted + cause.filter(other => other != choice))
  }

  next = 1 + (lines[1..].find_where(line => line is :cause(_)) else lines.size - 1)
  expect_true_evidence(term, wanted + cause, lines[1..next])
  if next < lines.size {
    expect_true_causes(term, wanted, made, opening, lines[next..])
  }
}

fn read_remedy(term: Term, made: [Choice], opening: Str, line: Line) -> List<Choice> {
  :remedy(sentence) = line else panic("the remedy comes last")
  actions = words.items(between(number_busy_times(term, made, sentence), opening, "."))
  actions.map(action => match action.strip_prefix("drop ") {
    some(code) => words.course_named(term, code)
    none if action.starts_with("remove ") =>
      busy_time_numbered(made, between(action, "remove ", ""))
    none => words.pin_named(term, between(action, "unpin ", ""))
  })
}

fn after_undoing(term: Term, made: [Choice], undone: [Choice]) -> List<Choice> {
  made.filter(choice => match choice {
    :course(_) => not undone.has(choice)
    :pin(id) => not undone.has(choice) and not undone.has(:course(term.sections[id].course))
    :busy(_) => not undone.has(choice)
  })
}

fn expect_true_remedy(term: Term, wanted: [Choice], made: [Choice], undone: [Choice]) {
  left = after_undoing(term, made, undone)
  expect Set.of(undone).size == undone.size and model.allows(term, wanted + left)
  for choice in undone {
    expect not model.allows(
      term,
      wanted + after_undoing(term, made, undone.filter(other => other != choice)),
    )

    // Undoing a later choice in its place wouldn't help, and nor would unpinning in place of a
    // drop, or unpinning and dropping in place of removing a busy time.
    earlier = made[..made.find(choice) else panic("it was never chosen")]
    spared = left.filter(other => match (choice, other) {
      (:pin(_), :course(_)) => true
      (:course(_), :pin(_)) => false
      (:pin(_) | :course(_), :busy(_)) => true
      (:busy(_), :pin(_) | :course(_)) => false
      else => earlier.has(other)
    })

    expect not model.allows(term, wanted + spared + [choice])
  }
}

// The evidence is about the sections of these choices, and shows why they leave no timetable.
fn expect_true_evidence(term: Term, choices: [Choice], lines: [Line]) {
  said =
    lines.map(line => if line is :evidence(text) { copy text } else { panic("it's not evidence") })
  var groups = List<List<SectionId>>(), times = List<BusyTime>()
  for choice in choices {
    match choice {
      :pin(id) => groups.push([id])
      :course(id) => groups.append([term.courses[id].lectures, term.courses[id].labs])
      :busy(time) => times.push(time)
    }
  }

  forced = groups.filter(group => group.size == 1).map(group => group[0])
  if said[0].strip_prefix("That leaves no ") is some(what) {
    group = groups.first_where(group => {
      group.size > 1 and words.name(term, group[0]).starts_with("{between(what, "", ":")} ")
    }) else panic("the cause doesn't need a {what}")

    expect said.size == 1 + group.size
    for at, id in group { expect faults(term, [id], forced, times).has(said[1 + at]) }
  } else if said.last() == "Each way to choose the remaining sections has a conflict among them." {
    expect faults(term, forced, forced, times).is_empty()
    true_ones = faults(term, groups.flat_map(group => group), forced, times)
    for sentence in said[..said.size - 1] { expect true_ones.has(sentence) }
  } else {
    expect said.size == 1 and faults(term, forced, forced, times).has(said[0])
  }
}

// Lists all that could truly be said against taking one of `sections` along with `forced` and the
// busy times.
fn faults(term: Term, sections: [SectionId], forced: [SectionId], times: [BusyTime]) -> List<Text> {
  sections.flat_map(a => {
    faults_in_order(term, a, a)
      + forced.flat_map(b => faults_in_order(term, a, b) + faults_in_order(term, b, a))
      + times.flat_map(time => busy_faults(term, a, time))
  })
}

// A sentence that has WEEKS in place of its weeks, and those in which two rows make it true.
type Fault { sentence: Text, weeks: List<Week> }

// A sentence has to name every week in which any rows make it true, and no other.
fn sentences(found: [Fault?]) -> List<Text> {
  alike = found.filter_map(fault => fault).group_by(fault => copy fault.sentence)
  alike.filter_map((sentence, same) => {
    weeks = Set.of(same.flat_map(fault => fault.weeks)).keys().sorted()
    words.week_list(weeks).map(list => sentence.replace("WEEKS", list))
  })
}

// A busy time is like a class with no room. One with no building is like a class in the same room.
fn busy_faults(term: Term, id: SectionId, time: BusyTime) -> List<Text> {
  name = words.name(term, id)
  var found = List<Fault?>()
  for meeting in term.sections[id].meetings {
    class = Meeting { ..meeting, room: Room(if time.building is none { "here" } else { "" }) }
    for day in time.days {
      building = time.building else class.building
      like = Meeting { ..class, day, start: time.start, end: time.end, weeks: time.weeks, building }
      found.push(fault_of_classes(term, name, class, time.name, like))
      found.push(fault_of_classes(term, time.name, like, name, class))
    }
  }

  sentences(found)
}

// These are the sentences that would name `a` before `b`.
fn faults_in_order(term: Term, a: SectionId, b: SectionId) -> List<Text> {
  (first, second) = (term.sections[a], term.sections[b])
  var found = List<Text>()
  if a != b and first.course == second.course {
    if first.kind == second.kind {
      found.push("A student takes only one {first.kind.name} of a course.")
    } else if not first.tied_to.is_empty() and not first.tied_to.has(b) {
      allowed = first.tied_to.map(id => term.sections[id].name).join(" or ")
      found.push("{words.name(term, a)} is tied to lecture {allowed}, not {second.name}.")
    }
  }

  var of_classes = List<Fault?>()
  for from in first.meetings {
    for to in second.meetings {
      if a == b and (Meeting { ..from, room: to.room, weeks: to.weeks }) == to { continue }
      of_classes.push(fault_of_classes(term, words.name(term, a), from, words.name(term, b), to))
    }
  }

  found + sentences(of_classes)
}

fn fault_of_classes(term: Term, first: Str, from: Meeting, second: Str, to: Meeting) -> Fault? {
  rooms = [from, to].map(class => (class.building, unicode.lower(class.room.name)))
  stays = rooms[0] == rooms[1] and from.room.name != ""
  walk = if stays { 0 } else { term.walks[(from.building, to.building)] }
  route = "from {term.buildings[from.building]} to {term.buildings[to.building]}"
  if "MonTueWedThuFriSatSunMon".contains("{words.day(from)}{words.day(to)}") {
    if 24 * 60 - from.end + to.start >= walk { return none }
    step = if from.day is :sunday { 1 } else { 0 }
    eves = from.weeks.filter(week => to.weeks.any(next => next == week + step))
    sentence = "{first} ends at {words.time(from.end)} on {words.day(from)} in WEEKS and {second} "
      + "starts at {words.time(to.start)} the next day, but the walk {route} takes {walk} minutes."
    return Fault { sentence, weeks: eves }
  }

  if from.day != to.day or from.start > to.start or to.start - from.end >= walk { return none }
  when = "on {words.day(from)} in WEEKS"
  sentence = if from.end > to.start {
    "{first} ({words.span(from)}) clashes with {second} ({words.span(to)}) {when}."
  } else {
    "{first} ends at {words.time(from.end)} and {second} starts at {words.time(to.start)} {when}, "
      + "but the walk {route} takes {walk} minutes."
  }

  Fault { sentence, weeks: from.weeks.filter(week => to.weeks.has(week)) }
}
