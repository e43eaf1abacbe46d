import ./academy { Booking }
import ./samples { lesson, trainer }

// The aircraft is free from 06:00, flies from 08:00 to 09:00, has 90 minutes left after that, and
// is booked from midnight.
fn fits(hour: Int, minutes: Span, takes_its_place: Bool) -> Bool {
  aircraft = trainer(left: 150, bookings: [Booking { from: 1, back_on: 2 }])
  var schedule = Schedule(free_from: 6 * 60, minutes_left: 150)
  schedule.add(0, lesson(0, 8))
  in_place_of = if takes_its_place { schedule.flights.first() } else { none }
  schedule.has_room_for(aircraft, lesson(0, hour, minutes), in_place_of)
}

test fits {
  5, 60, false  => false
  6, 60, false  => true
  7, 60, false  => true
  7, 61, false  => false
  9, 90, false  => true
  9, 91, false  => false
  23, 60, false => true
  23, 61, false => false
  7, 150, true  => true
  7, 151, true  => false
}

test "a flight that's replaced gives back its time and its minutes" {
  var schedule = Schedule(free_from: 0, minutes_left: 100)
  schedule.add(0, lesson(0, 8, minutes: 90))
  schedule.replace(0, 1, lesson(0, 14, minutes: 30))
  expect schedule.minutes_left == 70
  expect schedule.first_clash(lesson(0, 8)) is none and schedule.first_clash(lesson(0, 14)) == 0
}
