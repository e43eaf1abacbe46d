// Reads an academy from the JSON that README.md describes.
import json { Json }
import time
import unicode
import ./academy {
  Academy, Aircraft, Booking, Bookings, Day, Hangar, Lesson, Marks, Minutes, Span, Weekday,
}

type Name = Text where not it.is_blank(), "can't be blank"

data AcademyFile { hangar: HangarEntry, aircraft: List<AircraftEntry>, lessons: List<LessonEntry> }

data HangarEntry {
  bays: Size,
  inspection_days: Span,
  closed_weekdays: List<Weekday> = [],
  closed_dates: List<time.Date> = [],
}

data AircraftEntry {
  registration: Name,
  equipment: List<Name> = [],
  logged_minutes: Minutes,
  limit_minutes: Minutes,
  interval_minutes: Span,
  back_on: time.Date?,
  bookings: List<BookingEntry> = [],
}

data BookingEntry { from: time.Date, back_on: time.Date, needs_bay: Bool = true }

data LessonEntry {
  id: Name,
  date: time.Date,
  start: Start,
  minutes: Span,
  needs: List<Name> = [],
  priority: Bool = false,
}

type Start = time.TimeOfDay where it.second == 0 and it.ms == 0, "has to be a whole minute"

AcademyFile is Json

pub data Input { academy: Academy, marks: Marks }
pub data Invalid { message: Text }

fn HangarEntry.hangar(self) -> Hangar {
  closed_weekdays = Weekday.all.filter(weekday => @closed_weekdays.has(weekday))
  if closed_weekdays.size == Weekday.all.size {
    fail Invalid { message: "the hangar is closed on all seven weekdays" }
  }

  Hangar {
    bays: @bays,
    inspection_days: @inspection_days,
    closed_weekdays,
    closed_dates: @closed_dates.map(date => date.day_number()).sorted(),
  }
}

// Leaves out those that are over by `first_day`, which is the first lesson's.
fn AircraftEntry.current_bookings(self, first_day: Day?) -> Bookings {
  var current = List<Booking>()
  for entry in @bookings.sorted_by(entry => entry.from) {
    (from, back_on) = (entry.from.day_number(), entry.back_on.day_number())
    if back_on <= from { fail @refusal(entry, "doesn't end after it begins") }
    if first_day is some(day) and back_on <= day { continue }

    if @back_on is some(date) and entry.from < date {
      fail @refusal(entry, "begins before it's back from the hangar")
    }

    if current.last() is some(last) and from < last.back_on {
      fail @refusal(entry, "overlaps another")
    }

    current.push(Booking { from, back_on, needs_bay: entry.needs_bay })
  }

  current
}

fn AircraftEntry.refusal(self, booking: BookingEntry, problem: Str) -> Invalid {
  Invalid { message: "aircraft {@registration} has a booking from {booking.from} that {problem}" }
}

fn AircraftEntry.aircraft(self, first_day: Day?) -> Aircraft {
  Aircraft {
    registration: @registration,
    equipment: @equipment.map(name => copy name),
    logged: @logged_minutes,
    limit: @limit_minutes,
    interval: @interval_minutes,
    back_on: @back_on.map(date => date.day_number()),
    bookings: @current_bookings(first_day),
  }
}

fn LessonEntry.lesson(self) -> Lesson {
  Lesson {
    id: @id,
    needs: @needs.map(name => copy name),
    day: @date.day_number(),
    minute: @start.hour * 60 + @start.minute,
    minutes: @minutes,
  }
}

fn refuse_repeats(kind: Str, names: [Text]) {
  var seen = Set<Text>()
  for name in names {
    if not seen.add(unicode.name_key(name)) {
      fail Invalid { message: "{kind} {name} is listed twice" }
    }
  }
}

// The academy has put its lessons in order, so they're found by their ids.
fn marks_of(academy: Academy, entries: [LessonEntry]) -> Marks {
  var ids = Set<Text>(), marks = Set<Size>()
  for entry in entries {
    if entry.priority { ids.add(entry.id) }
  }

  for number, lesson in academy.lessons {
    if ids.has(lesson.id) { marks.add(number) }
  }

  marks
}

pub fn parse(source: [u8]) -> Input {
  file = json.decode_strict<AcademyFile>(source) catch e { fail Invalid { message: "{e}" } }
  hangar = file.hangar.hangar()
  lessons = file.lessons.map(entry => entry.lesson())
  first_day = lessons.map(lesson => lesson.day).min()
  fleet = file.aircraft.map(entry => entry.aircraft(first_day))

  refuse_repeats("aircraft", fleet.map(aircraft => aircraft.registration))
  refuse_repeats("lesson", lessons.map(lesson => lesson.id))
  academy = Academy(hangar, fleet, lessons) catch overbooked {
    message: Text = match overbooked {
      :at_the_start => "more aircraft start in the hangar than it has bays"
      :first_on(day) =>
        "bookings need more bays than the hangar has on {time.Date.from_day_number(day)}"
    }

    fail Invalid { message }
  }

  marks = marks_of(academy, file.lessons)
  Input { academy, marks }
}
