// One aircraft's day, and whether a lesson fits into it. The replay has its own test of that, since
// it checks the plans that are made with this one.
import ./academy { Aircraft, Lesson, Span, dawn_of_time, end_of_days, minutes_per_day }
import ./bookings { is_clear }
import ./plan { most_minutes }

type Start = Int where dawn_of_time <= it < end_of_days * minutes_per_day

pub data Flight { lesson: Size, start: Start, minutes: Span }

fn Flight.overlaps(self, lesson: Lesson) -> Bool {
  lesson.start() < @start + @minutes and @start < lesson.end()
}

// A Logbook can't stand in for this, since lessons may be added in any order.
pub type Schedule {
  pub readonly free_from: Int,
  pub readonly minutes_left: Int,  // after these flights
  pub readonly flights: List<Flight>,
}
  claim @minutes_left + @flights.sum(flight => flight.minutes) <= most_minutes

pub fn Schedule.new(free_from: Int, minutes_left: Int) -> Schedule {
  proved require minutes_left <= most_minutes

  Schedule { free_from, minutes_left, flights: [] }
}

// The position of the first flight that's in the air during this lesson.
pub fn Schedule.first_clash(self, lesson: Lesson) -> Size? {
  @flights.find_where(flight => flight.overlaps(lesson))
}

// `in_place_of` is one of its flights, which would give up its time and its minutes.
pub fn Schedule.has_room_for(
  self,
  aircraft: Aircraft,
  lesson: Lesson,
  in_place_of: Flight? = none,
) -> Bool {
  lesson.minutes - (in_place_of?.minutes else 0) <= @minutes_left
    and @free_from <= lesson.start()
    and @flights.all(flight => not flight.overlaps(lesson) or flight == in_place_of)
    and is_clear(aircraft, lesson.day, lesson.end())
}

pub fn Schedule.set_aside(edit self, minutes: Span) {
  proved require minutes <= @minutes_left

  @minutes_left -= minutes
}

pub fn Schedule.add(edit self, number: Size, lesson: Lesson) {
  proved require lesson.minutes <= @minutes_left

  @set_aside(lesson.minutes)
  @flights.push(Flight { lesson: number, start: lesson.start(), minutes: lesson.minutes })
}

pub fn Schedule.replace(edit self, at: Size, number: Size, lesson: Lesson) {
  proved require at < @flights.size and lesson.minutes <= @minutes_left + @flights[at].minutes

  @minutes_left += @flights[at].minutes - lesson.minutes
  @flights[at] = Flight { lesson: number, start: lesson.start(), minutes: lesson.minutes }
}

pub fn Schedule.sort(edit self) { @flights.sort_by_int(flight => flight.lesson) }
