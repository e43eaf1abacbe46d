// Chooses which days need planning. Lessons may be years apart, so the days on which nothing could
// change are skipped.
import ./academy { Academy, Day }
import ./bookings
import ./calendar
import ./draft { Agenda, Draft, Setting }
import ./occupancy

// The lessons before `end_lesson` are just those on or before the agenda's day.
pub spec fn ends_with_its_day(academy: Academy, agenda: Agenda) -> Bool {
  every number, lesson in academy.lessons {
    (number < agenda.end_lesson) == (lesson.day <= agenda.day)
  }
}

pub spec fn comes_next(done: Agenda, next: Agenda) -> Bool {
  done.day < next.day and done.end_lesson == next.first_lesson
}

pub fn agenda_for(academy: Academy, day: Day, first_lesson: Size) -> Agenda {
  claim ends_with_its_day(academy, result)

  Agenda {
    day,
    first_lesson,
    end_lesson: academy.lessons.partition_point(lesson => lesson.day <= day),
    slot: occupancy.slot_on(academy, day),
  }
}

const idle_days = 35

// There can be days for early visits all through a gap of years. So once no aircraft is due, the
// search skips the visits that would be over `idle_days` from any lesson.
fn is_idling(setting: Setting, beam: [Draft], done: Agenda) -> Bool {
  proved require done.is_within(setting.academy) and ends_with_its_day(setting.academy, done)
  proved require every draft in beam { draft.has_fleet_of(setting) }

  academy = setting.academy
  done.day > academy.lessons[done.end_lesson - 1].day + idle_days
    and (academy.hangar.bays == 0 or not beam.any(draft => draft.has_due_aircraft(setting)))
}

// A day with no lessons only needs planning if it's the first open one since an aircraft or a bay
// came free. That may have been on or before a closed day that was planned for its lessons.
pub fn next_day(setting: Setting, beam: [Draft], done: Agenda) -> Day? {
  proved require done.is_within(setting.academy) and ends_with_its_day(setting.academy, done)
  proved require every draft in beam { draft.has_fleet_of(setting) }
  claim if setting.academy.lessons.get(done.end_lesson) is some(lesson) {
    result is some(day) and done.day < day <= lesson.day
  } else {
    result is none
  }

  academy = setting.academy
  lesson_day = (try academy.lessons.get(done.end_lesson)).day
  var day = bookings.next_change(academy.fleet, done.day, lesson_day)
  if done.slot is none { day = done.day + 1 }
  for draft in beam {
    for logbook in draft.logbooks {
      if logbook.free_day() > done.day { day = min(day, logbook.free_day()) }
    }
  }

  if is_idling(setting, beam, done) {
    day = max(day, lesson_day - academy.hangar.inspection_days - idle_days)
  }

  while day < lesson_day and not calendar.is_open(academy.hangar, day) { day += 1 }
  day
}

pub fn next_agenda(setting: Setting, beam: [Draft], done: Agenda) -> Agenda? {
  proved require done.is_within(setting.academy) and ends_with_its_day(setting.academy, done)
  proved require every draft in beam { draft.has_fleet_of(setting) }
  claim if result is some(next) {
    comes_next(done, next)
      and next.is_within(setting.academy)
      and ends_with_its_day(setting.academy, next)
  } else {
    done.end_lesson == setting.academy.lessons.size
  }

  agenda_for(setting.academy, try next_day(setting, beam, done), done.end_lesson)
}
