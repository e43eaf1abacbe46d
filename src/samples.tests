// Builds small academies for the tests.
import ./academy {
  Academy, Aircraft, Booking, Bookings, Day, Hangar, Lesson, Minutes, Span, Weekday,
  minutes_per_day,
}

// An aircraft that has logged 1,000 minutes, and has `left` more before it's due.
pub fn trainer(
  left: Minutes,
  interval: Span = 600,
  back_on: Day? = none,
  bookings: Bookings = [],
) -> Aircraft {
  Aircraft { registration: "ET-AAA", logged: 1000, limit: 1000 + left, interval, back_on, bookings }
}

pub fn lesson(day: Day, hour: Int = 8, minutes: Span = 60) -> Lesson {
  Lesson { id: "lesson", day, minute: hour * 60, minutes }
}

// Generated academies use few values, so that lessons clash and the hangar fills up.
type Few = Int where 0 <= it <= 3
type Several = Int where 0 <= it <= 11

pub data DrawnAircraft {
  has_ifr: Bool,
  half_hours_left: Several,
  interval: Several,
  whole_days: Few?,  // These are added to its limit and its interval, so it can fly long lessons.
  back_on: Few?,
  bookings: [DrawnBooking?; 2],
}

pub data DrawnBooking { gap: Several, extra_days: Few, needs_bay: Bool }

pub data DrawnLesson { needs_ifr: Bool, day: Several, slot: Few, length: Few, whole_days: Few? }

pub data DrawnAcademy {
  bays: Few,
  extra_days: Few,
  closed_weekdays: [Weekday?; 3],
  closed_dates: [Several?; 3],
  fleet: List<DrawnAircraft>,
  lessons: List<DrawnLesson>,
}

const slot_hours = [0, 8, 9, 23]

fn ifr_if(is_wanted: Bool) -> List<Text> {
  if is_wanted { ["ifr"] } else { [] }
}

pub fn DrawnAcademy.academy(self) -> Academy {
  var fleet = List<Aircraft>(), free_bays = @bays
  for number, drawn in @fleet {
    starts_in_hangar = drawn.back_on is not none and free_bays > 0
    var bookings = List<Booking>(), free_on: Day = drawn.back_on else 0
    for booking in drawn.bookings.filter_map(booking => booking) {
      from = free_on + booking.gap
      free_on = from + 1 + booking.extra_days
      bookings.push(Booking {
        from,
        back_on: free_on,
        needs_bay: booking.needs_bay and free_bays > 0,
      })
    }

    if starts_in_hangar or bookings.any(booking => booking.needs_bay) { free_bays -= 1 }
    long_haul = (drawn.whole_days else 0) * minutes_per_day
    fleet.push(Aircraft {
      registration: "ET-{number}",
      equipment: ifr_if(drawn.has_ifr),
      logged: 1000 + number,
      limit: 970 + number + 30 * drawn.half_hours_left + long_haul,  // It may be overdue.
      interval: 30 + 45 * drawn.interval + long_haul,
      back_on: if starts_in_hangar { drawn.back_on } else { none },
      bookings,
    })
  }

  var lessons = List<Lesson>()
  for number, drawn in @lessons {
    minutes = 30 + 30 * drawn.length + (drawn.whole_days else 0) * minutes_per_day
    timed = lesson(drawn.day, slot_hours[drawn.slot], minutes)
    lessons.push(Lesson { ..timed, id: "L{number}", needs: ifr_if(drawn.needs_ifr) })
  }

  hangar = Hangar {
    bays: @bays,
    inspection_days: 1 + @extra_days,
    closed_weekdays: @closed_weekdays.filter_map(weekday => weekday),
    closed_dates: @closed_dates.filter_map(date => date.map(day => Day(day))).sorted(),
  }

  Academy(hangar, fleet, lessons)
}
