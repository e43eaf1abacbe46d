// Works out when aircraft are booked for other work, and how many bays that takes.
import ./academy { Aircraft, Booking, Day, minutes_per_day }
import ./rules

// The booking that the aircraft is away for on this day, or else its next one.
pub fn next_booking(aircraft: Aircraft, day: Int) -> Booking? {
  claim if result is some(next) { aircraft.bookings.has(next) and day < next.back_on }
  claim every booking in aircraft.bookings {
    booking.back_on <= day
      or (result is some(next) and (booking == next or next.back_on <= booking.from))
  }

  aircraft.bookings.get(aircraft.bookings.partition_point(booking => booking.back_on <= day))
}

// True if the aircraft has no booking from the start of this day until that time.
pub fn is_clear(aircraft: Aircraft, day: Day, until: Int) -> Bool {
  claim result == rules.is_clear(aircraft, day * minutes_per_day, until)

  next = next_booking(aircraft, day) else return true
  until <= next.from * minutes_per_day
}

fn holds_bay(aircraft: Aircraft, day: Int) -> Bool {
  claim result == rules.holds_booked_bay(aircraft, day)

  next_booking(aircraft, day) is some(next) and next.from <= day and next.needs_bay
}

pub fn booked_bays(fleet: [Aircraft], day: Int) -> Size {
  claim result == rules.booked_bays(fleet, day)

  fleet.count(aircraft => holds_bay(aircraft, day))
}

// The bays that are taken whatever the plan.
pub fn bays_held(fleet: [Aircraft], day: Int) -> Int {
  claim result == rules.bays_held(fleet, day)

  fleet.count(aircraft => aircraft.back_on is some(back_on) and day < back_on)
    + booked_bays(fleet, day)
}

// The next day on which a booking begins or ends, unless `end` comes first.
pub fn next_change(fleet: [Aircraft], day: Int, end: Int) -> Int {
  proved require day < end
  claim day < result <= end
  claim every later in day..result {
    rules.booked_bays(fleet, later) == rules.booked_bays(fleet, day)
  }

  var change = end
  for at, aircraft in fleet {
    // The aircraft so far hold the same bays on every day until the change.
    invariant day < change <= end and every later in day..change {
      rules.booked_bays(fleet[..at], later) == rules.booked_bays(fleet[..at], day)
    }

    next = next_booking(aircraft, day) else continue
    change = min(change, if day < next.from { next.from } else { next.back_on })
  }

  change
}

pub fn first_overbooked_day(fleet: [Aircraft], bays: Size) -> Day? {
  proved require fleet.count(aircraft => aircraft.back_on is not none) <= bays
  claim if result is some(first) { rules.bays_held(fleet, first) > bays }
  claim every day: Int {
    rules.bays_held(fleet, day) <= bays or (result is some(first) and first <= day)
  }

  var day = academy.dawn_of_time / minutes_per_day
  while day < academy.end_of_days {
    if bays_held(fleet, day) > bays { return day }
    day = next_change(fleet, day, academy.end_of_days)
  }

  none
}
