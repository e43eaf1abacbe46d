// Finds room for a day's canceled lessons, by moving other lessons to other aircraft.
import ./bookings { is_clear }
import ./draft { Agenda, Setting, Turn }
import ./plan { Logbook, Step }

// Which lessons each aircraft flies on one day. The logbooks are as of before its first flight.
type Roster {
  setting: read Setting,
  agenda: read Agenda,
  logbooks: [Logbook],
  flown: List<List<Size>>,
}
  claim @logbooks.size == @setting.academy.fleet.size and @flown.size == @logbooks.size
  claim @agenda.end_lesson <= @setting.academy.lessons.size
  claim every own in @flown {
    every lesson in own { @agenda.has(lesson) }
  }

fn Roster.clash(self, one: Size, other: Size) -> Bool {
  proved require @agenda.has(one) and @agenda.has(other)

  lessons = @setting.academy.lessons
  lessons[one].start() < lessons[other].end() and lessons[other].start() < lessons[one].end()
}

fn Roster.has_room(self, aircraft: Size, number: Size, in_place_of: Size? = none) -> Bool {
  proved require aircraft < @flown.size and @agenda.has(number)

  lessons = @setting.academy.lessons
  lesson = lessons[number]
  var spare_minutes = @logbooks[aircraft].minutes_left() - lesson.minutes
  if spare_minutes < 0 or lesson.start() < @logbooks[aircraft].free_at { return false }
  for own in @flown[aircraft] {
    if own == in_place_of { continue }
    if @clash(own, number) or spare_minutes < lessons[own].minutes { return false }
    spare_minutes -= lessons[own].minutes
  }

  is_clear(@setting.academy.fleet[aircraft], lesson.day, lesson.end())
}

// A lesson clashes with itself, so this is never the aircraft that already has it.
fn Roster.spare_aircraft(self, lesson: Size) -> Size? {
  proved require @agenda.has(lesson)
  claim if result is some(aircraft) { aircraft < @flown.size }

  for aircraft in @setting.matches[lesson] {
    if @has_room(aircraft, lesson) { return aircraft }
  }

  none
}

// Returns false if one move isn't enough. `stuck` has the lessons that were found to have nowhere
// to go.
fn Roster.add(edit self, lesson: Size, edit stuck: Set<Size>) -> Bool {
  proved require @agenda.has(lesson)
  claim identical(@agenda, old @agenda)

  // An earlier move may have left room.
  if @spare_aircraft(lesson) is some(aircraft) {
    @flown[aircraft].push(lesson)
    return true
  }

  for aircraft in @setting.matches[lesson] {
    // If one of its lessons clashes, moving any other would be no use.
    clash = @flown[aircraft].find_where(own => @clash(own, lesson))
    for at in 0..@flown[aircraft].size {
      if clash is some(only) and at != only { continue }
      moved = @flown[aircraft][at]
      if stuck.has(moved) or not @has_room(aircraft, lesson, in_place_of: moved) { continue }
      if @spare_aircraft(moved) is some(spare) {
        @flown[aircraft][at] = lesson
        @flown[spare].push(moved)
        return true
      }

      stuck.add(moved)
    }
  }

  false
}

// Makes moves until none would save a lesson, and returns a turn for each lesson that's then flown.
// If there's no move to make, it returns none.
pub fn turns_with_moves(
  setting: Setting,
  agenda: Agenda,
  logbooks: [Logbook],
  steps: [Step],
) -> List<Turn>? {
  proved require agenda.is_within(setting.academy) and logbooks.size == setting.academy.fleet.size
  proved require agenda.is_settled_by(setting.academy, steps)
  claim never panics
  claim terminates
  claim if result is some(turns) {
    every turn in turns { agenda.has(turn.lesson) }
  }

  var flown = List.filled(logbooks.size, List<Size>()), canceled = List<Size>()
  for step in steps {
    match step {
      :fly(lesson, aircraft) => flown[aircraft].push(lesson)
      :cancel(lesson) => canceled.push(lesson)
      :inspect(_, _) => {}
    }
  }

  canceled.sort_by_int(lesson => Int(not setting.marks.has(lesson)))
  canceled_at_first = canceled.size
  var roster = Roster { setting, agenda, logbooks, flown }
  loop {
    decreases canceled.size

    // One move can make way for another, so the last pass is one that changes nothing.
    var unsaved = List<Size>(), stuck = Set<Size>()
    for lesson in canceled {
      if not roster.add(lesson, edit stuck) { unsaved.push(lesson) }
    }

    if unsaved.size == canceled.size { break }
    canceled = unsaved
  }

  if canceled.size == canceled_at_first { return none }
  var turns = List<Turn>()
  for aircraft, own in roster.flown {
    for lesson in own { turns.push(Turn { lesson, aircraft }) }
  }

  turns
}
