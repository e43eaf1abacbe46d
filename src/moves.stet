// Finds room for a day's canceled lessons, by moving other lessons to other aircraft.
import ./draft { Agenda, Assignment, Setting, Turn }
import ./schedule { Schedule }

// The whole fleet's day, as the moves so far have left it.
type Roster { setting: read Setting, agenda: read Agenda, schedules: List<Schedule> }
  claim @schedules.size == @setting.academy.fleet.size and @agenda.covers(@schedules)
  claim @agenda.end_lesson <= @setting.academy.lessons.size

fn Roster.spare_aircraft(self, number: Size, other_than: Size? = none) -> Size? {
  proved require @agenda.has(number)
  claim if result is some(spare) {
    spare < @schedules.size
      and spare != other_than
      and @setting.academy.lessons[number].minutes <= @schedules[spare].minutes_left
  }

  academy = @setting.academy
  for aircraft in @setting.matches[number] {
    if aircraft != other_than
        and @schedules[aircraft].has_room_for(academy.fleet[aircraft], academy.lessons[number]) {
      return aircraft
    }
  }

  none
}

// Returns false if one move isn't enough. `stuck` has the lessons that were found to have nowhere
// to go.
fn Roster.add(edit self, number: Size, edit stuck: Set<Size>) -> Bool {
  proved require @agenda.has(number)
  claim identical(@agenda, old @agenda)

  academy = @setting.academy
  lesson = academy.lessons[number]

  // An earlier move may have left room.
  if @spare_aircraft(number) is some(aircraft) {
    @schedules[aircraft].add(number, lesson)
    return true
  }

  for aircraft in @setting.matches[number] {
    // If one of its flights clashes, moving any other would be no use.
    clash = @schedules[aircraft].first_clash(lesson)
    for at in 0..@schedules[aircraft].flights.size {
      if clash is some(only) and at != only { continue }
      moved = @schedules[aircraft].flights[at]
      if stuck.has(moved.lesson)
          or not @schedules[aircraft].has_room_for(academy.fleet[aircraft], lesson, moved) {
        continue
      }

      if @spare_aircraft(moved.lesson, other_than: aircraft) is some(spare) {
        @schedules[aircraft].replace(at, number, lesson)
        @schedules[spare].add(moved.lesson, academy.lessons[moved.lesson])
        return true
      }

      stuck.add(moved.lesson)
    }
  }

  false
}

// Makes moves until none would save a lesson, and returns a turn for each lesson that's then flown.
// If there's no move to make, it returns none.
pub fn turns_with_moves(setting: Setting, agenda: Agenda, assignment: Assignment) -> List<Turn>? {
  proved require agenda.is_within(setting.academy) and assignment.is_for(setting.academy, agenda)
  claim never panics
  claim terminates
  claim if result is some(turns) {
    every turn in turns { agenda.has(turn.lesson) }
  }

  var canceled = List<Size>()
  for step in assignment.steps {
    if step is :cancel(lesson) { canceled.push(lesson) }
  }

  if canceled.is_empty() { return none }
  canceled.sort_by_int(lesson => Int(not setting.marks.has(lesson)))
  canceled_at_first = canceled.size

  // An aircraft's earlier flights are the first to be moved, whichever chose it first.
  var schedules = copy assignment.schedules
  for edit schedule in schedules { schedule.sort() }
  var roster = Roster { setting, agenda, schedules }
  loop {
    decreases canceled.size

    // One move can make way for another, so the last pass is one that changes nothing.
    var unsaved = List<Size>(), stuck = Set<Size>()
    for lesson in canceled {
      if not roster.add(lesson, edit stuck) { unsaved.push(lesson) }
    }

    if unsaved.size == canceled.size { break }
    canceled = unsaved
  }

  if canceled.size == canceled_at_first { return none }
  var turns = List<Turn>()
  for aircraft, schedule in roster.schedules {
    for flight in schedule.flights { turns.push(Turn { lesson: flight.lesson, aircraft }) }
  }

  turns
}
