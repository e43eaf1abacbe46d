// Makes a finished plan again with a few changes, and finds the changes that could save a canceled
// priority lesson.
import ./academy { Academy, Day }
import ./bookings { is_clear }
import ./calendar
import ./draft { Agenda, Draft, Setting, Turn, Wishes }
import ./plan { Logbook, Step }
import ./rules
import ./search { agenda_for, cautious, next_agenda }

// `minutes_left` is as of taking off.
data Flight { aircraft: Size, minutes_left: Int }

// A plan, arranged for looking things up.
pub type Guide {
  flights: List<Flight?>,  // one for each lesson
  visits: List<(Day, Size)>,
}

pub fn Guide.new(academy: Academy, steps: [Step]) -> Guide {
  var guide = Guide { flights: [], visits: [] }
  var logbooks = academy.fleet.map(aircraft => Logbook(aircraft))
  for step in steps {
    match step {
      :cancel(_) => guide.flights.push(none)
      :fly(lesson, aircraft) => {
        guide.flights.push(Flight { aircraft, minutes_left: logbooks[aircraft].minutes_left() })
        logbooks[aircraft].fly(academy.lessons[lesson])
      }
      :inspect(aircraft, day) => {
        guide.visits.push((day, aircraft))
        logbooks[aircraft].inspect(academy.fleet[aircraft], calendar.visit_end(academy.hangar, day))
      }
    }
  }

  guide
}

fn Guide.visits_from(self, day: Int) -> [(Day, Size)] {
  @visits[@visits.partition_point(visit => visit.0 < day)..]
}

// A canceled priority lesson, and an aircraft that it could take from other lessons.
pub data Rescue { lesson: Size, aircraft: Size }

fn Guide.wishes(self, setting: Setting, agenda: Agenda, rescues: [Rescue]) -> Wishes {
  var first = List<Turn>(), priority = List<Turn>(), ordinary = List<Turn>()
  for Rescue { lesson, aircraft } in rescues {
    if agenda.has(lesson) { first.push(Turn { lesson, aircraft }) }
  }

  for lesson in agenda.first_lesson..agenda.end_lesson {
    turn = Turn { lesson, aircraft: (@flights[lesson] else continue).aircraft }
    if setting.marks.has(lesson) { priority.push(turn) } else { ordinary.push(turn) }
  }

  // A priority lesson that has lost its aircraft may take any other. An aircraft that has run short
  // of minutes drops its longest ordinary lessons.
  displaced = priority.map(turn => Turn { lesson: turn.lesson })
  ordinary.sort_by_int(turn => setting.academy.lessons[turn.lesson].minutes)

  var visits = List<Size>()
  for (day, aircraft) in @visits_from(agenda.day) {
    if day != agenda.day { break }
    visits.push(aircraft)
  }

  Wishes { visits, turns: first + priority + displaced + ordinary }
}

// Makes these rescues, and keeps each of the guide's flights and visits that still fits.
pub fn Guide.follow(self, setting: Setting, rescues: [Rescue]) -> List<Step> {
  academy = setting.academy
  first_lesson = academy.lessons.first() else return []
  var draft = Draft(academy), steps = List<Step>()
  var agenda = agenda_for(academy, first_lesson.day, 0)
  loop {
    steps.append(draft.plan_day(setting, agenda, cautious, @wishes(setting, agenda, rescues)))
    next = next_agenda(setting, [copy draft], agenda) else break

    // An early visit may be on a day that wouldn't otherwise need planning.
    visit = @visits_from(agenda.day + 1).first()
    agenda = if visit is some((day, _)) and day < next.day {
      agenda_for(academy, day, agenda.end_lesson)
    } else {
      next
    }
  }

  steps
}

// What a rescue seems to cost, going by its own day and aircraft alone.
data Cost { priority_lessons: Int = 0, lessons: Int = 0, added_minutes: Int }
Cost is Ordered

// `flown` is the aircraft's lessons on that day. If it has none, there's nothing to take it from.
fn Guide.cost_of(self, setting: Setting, rescue: Rescue, flown: [Size]) -> Cost? {
  academy = setting.academy
  lesson = academy.lessons[rescue.lesson]
  var minutes_left = (try @flights[try flown.first()]).minutes_left - lesson.minutes
  if minutes_left < 0 or not is_clear(academy.fleet[rescue.aircraft], lesson.day, lesson.end()) {
    return none
  }

  var cost = Cost { added_minutes: lesson.minutes }
  for number in flown {
    other = academy.lessons[number]
    if other.minutes <= minutes_left
        and (other.end() <= lesson.start() or lesson.end() <= other.start()) {
      minutes_left -= other.minutes
    } else {
      cost.priority_lessons += Int(setting.marks.has(number))
      cost.lessons += 1
      cost.added_minutes -= other.minutes
    }
  }

  cost
}

// `flown` has each aircraft's lessons on this lesson's day.
fn Guide.cheapest_rescue(
  self,
  setting: Setting,
  lesson: Size,
  flown: [List<Size>],
  failed: Set<Rescue>,
) -> (Cost, Rescue)? {
  var cheapest: (Cost, Rescue)? = none
  for aircraft in setting.matches[lesson] {
    rescue = Rescue { lesson, aircraft }
    cost = @cost_of(setting, rescue, flown[aircraft]) else continue
    if cheapest is some((lowest, _)) and lowest <= cost { continue }
    if not failed.has(rescue) { cheapest = (cost, rescue) }
  }

  cheapest
}

// Returns each canceled priority lesson's cheapest rescue that hasn't failed, cheapest first.
pub fn Guide.rescues(self, setting: Setting, failed: Set<Rescue>) -> List<Rescue> {
  lessons = setting.academy.lessons
  var found = List<(Cost, Rescue)>(), canceled = List<Size>()
  var flown = List.filled(setting.academy.fleet.size, List<Size>())
  for number, lesson in lessons {
    if @flights[number] is some(flight) {
      flown[flight.aircraft].push(number)
    } else if setting.marks.has(number) {
      canceled.push(number)
    }

    if lessons.get(number + 1) is some(next) and next.day == lesson.day { continue }
    found.append(canceled.filter_map(each => @cheapest_rescue(setting, each, flown, failed)))
    canceled.clear()
    for edit own in flown { own.clear() }
  }

  found.sort_by(((cost, _)) => cost)
  found.map(((_, rescue)) => rescue)
}
