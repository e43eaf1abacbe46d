// Writes replayed plans out as text.
import printf
import time
import unicode { Align }
import ./academy { Academy, Day, Lesson, Marks }
import ./comparison { Comparison }
import ./replay { Replay }
import ./rules
import ./tally { Tally }

fn date(day: Day) -> Text { "{time.Date.from_day_number(day)}" }

fn start(lesson: Lesson) -> Text {
  "{date(lesson.day)} {(lesson.minute / 60).zero_pad(2)}:{(lesson.minute % 60).zero_pad(2)}"
}

// The first `text_columns` are aligned left, and the rest are numbers.
fn section(title: Str, headings: [Str], text_columns: Int, rows: [List<Text>]) -> Text {
  if rows.is_empty() { return "{title}: none\n" }
  alignments =
    List.filled_by(headings.size, at => if at < text_columns { Align.left } else { :right })
  var lines: List<List<Text>> = [headings.map(heading => "{heading}")]
  lines.extend(rows)
  "{title}\n{unicode.format_table(lines, alignments)}"
}

fn assignments(name: Str, academy: Academy, tally: Tally) -> Text {
  rows = tally.flights.map(flight => {
    lesson = academy.lessons[flight.lesson]
    row: List<Text> = [
      start(lesson),
      lesson.id,
      academy.fleet[flight.aircraft].registration,
      "{lesson.minutes}",
      "{flight.logged}",
      "{flight.minutes_left}",
    ]
    row
  })

  headings = ["Start", "Lesson", "Aircraft", "Minutes", "Logged", "Left"]
  section("{name}: assignments", headings, 3, rows)
}

fn visits(name: Str, academy: Academy, tally: Tally) -> Text {
  rows = tally.visits.map(visit => {
    row: List<Text> = [
      date(visit.day),
      academy.fleet[visit.aircraft].registration,
      "{visit.days}",
      "{visit.days_waited}",
      "{visit.logged}",
      "{visit.minutes_left}",
    ]
    row
  })

  section(
    "{name}: hangar visits",
    ["From", "Aircraft", "Days", "Waited", "Logged", "Left"],
    2,
    rows,
  )
}

fn cancellations(
  name: Str,
  academy: Academy,
  matches: [List<Size>],
  marks: Marks,
  tally: Tally,
) -> Text {
  rows = tally.canceled.map(number => {
    lesson = academy.lessons[number]
    reason = if matches[number].is_empty() {
      "no aircraft is equipped"
    } else {
      "no aircraft is available"
    }

    suffix = if marks.has(number) { " (priority)" } else { "" }
    row: List<Text> = [start(lesson), lesson.id, reason + suffix]
    row
  })

  section("{name}: canceled lessons", ["Start", "Lesson", "Reason"], 3, rows)
}

fn fleet(name: Str, academy: Academy, replay: Replay) -> Text {
  var rows = List<List<Text>>()
  for number, aircraft in academy.fleet {
    logbook = replay.logbooks[number]
    rows.push([
      aircraft.registration,
      "{aircraft.logged}",
      "{logbook.logged - aircraft.logged}",
      "{logbook.logged}",
      "{logbook.limit}",
      "{logbook.minutes_left()}",
    ])
  }

  headings = ["Aircraft", "Started", "Flown", "Logged", "Limit", "Left"]
  section("{name}: minutes at the end", headings, 1, rows)
}

// A plan's four lists, and the tally that they were made from.
data Listing { text: Text, tally: Tally }

fn listing(
  name: Str,
  academy: Academy,
  matches: [List<Size>],
  marks: Marks,
  replay: Replay,
) -> Listing {
  proved require rules.is_valid(academy, matches, replay.steps)

  tally = Tally(academy, matches, replay)
  text = [
    assignments(name, academy, tally),
    visits(name, academy, tally),
    cancellations(name, academy, matches, marks, tally),
    fleet(name, academy, replay),
  ].join("\n")

  Listing { text, tally }
}

fn summary(marks: Marks, old_tally: Tally?, new_tally: Tally) -> Text {
  var rows = List<List<Text>>()
  for measure in Measure.all {
    if measure is :priority and marks.is_empty() { continue }
    old_value = if old_tally is some(tally) { "{measure.of(tally, marks)}" } else { "-" }
    rows.push([measure.label, old_value, "{measure.of(new_tally, marks)}"])
  }

  section("Summary", ["", "Old", "New"], 1, rows)
}

table Measure | label: Str {
  flown       | "Lessons flown"
  canceled    | "Lessons canceled"
  priority    | "Priority lessons canceled"
  visits      | "Hangar visits"
  worst_week  | "Most falling due in 7 days"
  days_waited | "Days waiting for a bay"
  given_up    | "Minutes left unflown at visits"
}

fn Measure.of(self, tally: Tally, marks: Marks) -> Int {
  match self {
    :flown => tally.flights.size
    :canceled => tally.canceled.size
    :priority => tally.canceled.count(number => marks.has(number))
    :visits => tally.visits.size
    :worst_week => tally.worst_week()
    :days_waited => tally.days_waited
    :given_up => tally.minutes_given_up()
  }
}

fn remark(comparison: Comparison) -> Text? {
  match comparison.old_plan {
    :valid(_) if comparison.keeps_old_plan =>
      "The search canceled more lessons than the old plan, so the new plan is the old one.\n"
    :valid(_) => none
    :invalid(refusal) =>
      "The old plan is invalid at step {refusal.step + 1}: {refusal.fault.text}.\n"
    :failed(reason) => "The old module made no plan: {printf.replace_control_chars(reason)}\n"
  }
}

pub fn write(
  academy: Academy,
  matches: [List<Size>],
  marks: Marks,
  comparison: Comparison,
) -> Text {
  proved require rules.is_valid(academy, matches, comparison.new_plan.steps)
  proved require if comparison.old_plan is :valid(old_plan) {
    rules.is_valid(academy, matches, old_plan.steps)
  }

  // Each plan is listed under its own name.
  claim before listing(name, _, _, _, listed) {
    (name == "New plan" and listed == comparison.new_plan)
      or (name == "Old plan" and comparison.old_plan == :valid(listed))
  }

  new_listing = listing("New plan", academy, matches, marks, comparison.new_plan)
  var old_tally: Tally? = none, lists: List<Text> = [take new_listing.text]
  if comparison.old_plan is :valid(old_plan) {
    Listing { text, tally } = listing("Old plan", academy, matches, marks, old_plan)
    old_tally = tally
    lists.push(text)
  }

  var parts: List<Text> = [summary(marks, old_tally, new_listing.tally)]
  if remark(comparison) is some(text) { parts.push(text) }
  (parts + lists).join("\n")
}
