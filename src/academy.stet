// The fleet, the hangar and the timetable that a plan is made for.
import time
import ./bookings { first_overbooked_day }
import ./rules

pub const minutes_per_day = 1440

// A time is a number of minutes since the start of day 0.
pub type Day = time.DayNumber
pub type MinuteOfDay = Int where 0 <= it < minutes_per_day
pub const dawn_of_time = -719_528 * minutes_per_day  // the start of the first Day
pub const end_of_days = 2_932_897                    // the day after the last Day

// These ranges only keep sums from overflowing. A billion minutes is 1,900 years.
pub type Minutes = Int where 0 <= it <= 1_000_000_000
pub type Span = Int where 1 <= it <= 1_000_000_000

pub type Weekday = monday | tuesday | wednesday | thursday | friday | saturday | sunday

pub data Hangar {
  bays: Size,
  inspection_days: Span,  // Only open days count.
  closed_weekdays: List<Weekday> = [],
  closed_dates: List<Day> = [],
} where closed_dates.is_sorted() and Weekday.all.any(weekday => not closed_weekdays.has(weekday))

// The aircraft is away for other work, from the start of one day until the start of another.
pub data Booking { from: Day, back_on: Day, needs_bay: Bool = true } where from < back_on

pub type Bookings = List<Booking> where every at in 1..it.size { it[at - 1].back_on <= it[at].from }

pub data Aircraft {
  registration: Text,
  equipment: List<Text> = [],
  logged: Minutes,
  limit: Minutes,        // It may not log more than this before it's inspected.
  interval: Span,        // An inspection allows this many more minutes.
  back_on: Day? = none,  // If it starts in the hangar, this is the day when it leaves.
  bookings: Bookings = [],
}

pub fn Aircraft.share_of_interval(self, minutes: Int) -> F64 { F64(minutes) / F64(@interval) }

pub data Lesson { id: Text, needs: List<Text> = [], day: Day, minute: MinuteOfDay, minutes: Span }

pub fn Lesson.start(self) -> Int { @day * minutes_per_day + @minute }
pub fn Lesson.end(self) -> Int { @start() + @minutes }

// Elsewhere, an aircraft or a lesson is named by its position in these lists.
pub type Academy {
  pub readonly hangar: Hangar,
  pub readonly fleet: List<Aircraft>,
  pub readonly lessons: List<Lesson>,
}
  claim @fleet.count(aircraft => aircraft.back_on is not none) <= @hangar.bays
  claim every day: Int { rules.bays_held(@fleet, day) <= @hangar.bays }
  // Both planners rely on the lessons being in order.
  claim @lessons.sorted((a, b) => starts_before(a, b))

// The positions of the lessons that have priority. They're kept apart from the Academy, so that
// whatever isn't given them, such as the old module, can't be affected by them.
pub type Marks = Set<Size>

pub spec fn starts_before(a: Lesson, b: Lesson) -> Bool {
  a.day < b.day or (a.day == b.day and a.minute < b.minute)
}

pub type Overbooked = at_the_start | first_on(Day)

pub fn Academy.new(hangar: Hangar, take fleet: List<Aircraft>, lessons: [Lesson]) -> Academy {
  claim succeeds
    == ((old fleet).count(aircraft => aircraft.back_on is not none) <= hangar.bays
      and every day: Int { rules.bays_held(old fleet, day) <= hangar.bays })
  claim if succeeds { result.hangar == hangar and result.fleet == old fleet }

  // No lesson is lost or repeated, and those that start together stay in the order given.
  claim if succeeds { is_permutation(result.lessons, lessons) }
  claim if succeeds {
    keeps_ties(result.lessons, lessons, (a, b) => starts_before(a, b))
  }

  if fleet.count(aircraft => aircraft.back_on is not none) > hangar.bays {
    fail Overbooked.at_the_start
  }

  if first_overbooked_day(fleet, hangar.bays) is some(day) { fail Overbooked.first_on(day) }

  Academy { hangar, fleet, lessons: lessons.sorted_by(lesson => lesson.start()) }
}
