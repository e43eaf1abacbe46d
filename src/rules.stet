// Says what a valid plan is, in terms of its steps alone. Nothing here runs: the replay is proved
// to accept exactly these plans.
import ./academy {
  Academy, Aircraft, Hangar, Marks, Weekday, dawn_of_time, end_of_days, minutes_per_day,
}
import ./plan { Logbook, Step }

pub spec fn minutes_flown(academy: Academy, step: Step, aircraft: Int) -> Int {
  if step is :fly(number, flier) and flier == aircraft and number < academy.lessons.size {
    academy.lessons[number].minutes
  } else {
    0
  }
}

// The aircraft's starting minutes, plus the flights that these steps give it.
pub spec fn logged(academy: Academy, steps: [Step], aircraft: Int) -> Int {
  if not 0 <= aircraft < academy.fleet.size { return 0 }
  academy.fleet[aircraft].logged + steps.sum(step => minutes_flown(academy, step, aircraft))
}

// The supplied limit until the aircraft is inspected, and then an interval past that inspection.
pub spec fn limit(academy: Academy, steps: [Step], aircraft: Int) -> Int {
  if not 0 <= aircraft < academy.fleet.size { return 0 }
  last = steps.last() else return academy.fleet[aircraft].limit
  earlier = steps[..steps.size - 1]
  if last is :inspect(inspected, _) and inspected == aircraft {
    logged(academy, earlier, aircraft) + academy.fleet[aircraft].interval
  } else {
    limit(academy, earlier, aircraft)
  }
}

pub spec fn weekday(day: Int) -> Weekday {
  match day.floor_mod(7) {
    0 => :thursday
    1 => :friday
    2 => :saturday
    3 => :sunday
    4 => :monday
    5 => :tuesday
    else => :wednesday
  }
}

pub spec fn is_open(hangar: Hangar, day: Int) -> Bool {
  not hangar.closed_weekdays.has(weekday(day)) and every date in hangar.closed_dates { date != day }
}

pub spec fn open_days(hangar: Hangar, first: Int, end: Int) -> Int {
  range_list(first, end).count(day => is_open(hangar, day))
}

// No date is closed after the last Day, and one of the weekdays is open. This counts down to it.
spec fn days_until_surely_open(hangar: Hangar, day: Int) -> Int {
  open_weekday = Weekday.all.find_where(each => not hangar.closed_weekdays.has(each)) else 0
  from = max(day, end_of_days)
  from - day + (open_weekday - from - 3).floor_mod(7)
}

// The day that begins once the hangar has been open for `count` days, from this one on.
pub spec fn after_open_days(hangar: Hangar, day: Int, count: Int) -> Int {
  claim day + max(0, count) <= result
  claim result <= day + days_until_surely_open(hangar, day) + 7 * max(0, count)
  decreases (count, days_until_surely_open(hangar, day))

  if count <= 0 { return day }
  after_open_days(hangar, day + 1, count - Int(is_open(hangar, day)))
}

pub spec fn visit_end(hangar: Hangar, first: Int) -> Int {
  after_open_days(hangar, first, hangar.inspection_days)
}

pub spec fn occupies(step: Step, aircraft: Int) -> Bool {
  match step {
    :fly(_, flier) => flier == aircraft
    :inspect(inspected, _) => inspected == aircraft
    :cancel(_) => false
  }
}

pub spec fn begins(academy: Academy, step: Step) -> Int {
  match step {
    :fly(number, _) | :cancel(number) => {
      lesson = academy.lessons.get(number) else return 0
      lesson.day * minutes_per_day + lesson.minute
    }
    :inspect(_, day) => day * minutes_per_day
  }
}

pub spec fn ends(academy: Academy, step: Step) -> Int {
  match step {
    :fly(number, _) | :cancel(number) => {
      lesson = academy.lessons.get(number) else return 0
      begins(academy, step) + lesson.minutes
    }
    :inspect(_, day) => visit_end(academy.hangar, day) * minutes_per_day
  }
}

// When the aircraft has left the hangar that it started in, and finished all of these steps.
pub spec fn free_at(academy: Academy, steps: [Step], aircraft: Int) -> Int {
  claim every step in steps {
    if 0 <= aircraft < academy.fleet.size and occupies(step, aircraft) {
      ends(academy, step) <= result
    }
  }

  claim if academy.fleet.get(aircraft) is some(craft) and craft.back_on is some(day) {
    day * minutes_per_day <= result
  }

  if not 0 <= aircraft < academy.fleet.size { return 0 }
  last = steps.last() else {
    day = academy.fleet[aircraft].back_on else return dawn_of_time
    return day * minutes_per_day
  }

  before = free_at(academy, steps[..steps.size - 1], aircraft)
  if occupies(last, aircraft) { max(before, ends(academy, last)) } else { before }
}

// True if there's a logbook for each aircraft, which is as these steps leave it.
pub spec fn logbooks_follow(academy: Academy, steps: [Step], logbooks: [Logbook]) -> Bool {
  logbooks.size == academy.fleet.size and every aircraft, logbook in logbooks {
    logbook.logged == logged(academy, steps, aircraft)
      and logbook.limit == limit(academy, steps, aircraft)
      and logbook.free_at == free_at(academy, steps, aircraft)
  }
}

pub spec fn is_in_hangar(academy: Academy, step: Step, day: Int) -> Bool {
  step is :inspect(_, first) and first <= day < visit_end(academy.hangar, first)
}

// True if none of the aircraft's bookings overlaps the time from `start` until `end`.
pub spec fn is_clear(aircraft: Aircraft, start: Int, end: Int) -> Bool {
  every booking in aircraft.bookings {
    end <= booking.from * minutes_per_day or booking.back_on * minutes_per_day <= start
  }
}

pub spec fn is_booked(aircraft: Aircraft, day: Int) -> Bool {
  any booking in aircraft.bookings { booking.from <= day < booking.back_on }
}

pub spec fn holds_booked_bay(aircraft: Aircraft, day: Int) -> Bool {
  any booking in aircraft.bookings { booking.needs_bay and booking.from <= day < booking.back_on }
}

pub spec fn booked_bays(fleet: [Aircraft], day: Int) -> Int {
  fleet.count(aircraft => holds_booked_bay(aircraft, day))
}

// The bays that are taken whatever the plan.
pub spec fn bays_held(fleet: [Aircraft], day: Int) -> Int {
  fleet.count(aircraft => aircraft.back_on is some(back_on) and day < back_on)
    + booked_bays(fleet, day)
}

pub spec fn bays_in_use(academy: Academy, steps: [Step], day: Int) -> Int {
  bays_held(academy.fleet, day) + steps.count(step => is_in_hangar(academy, step, day))
}

// True if there's room for this many more visits that begin on the day `first`.
pub spec fn has_free_bays(academy: Academy, steps: [Step], first: Int, count: Int) -> Bool {
  every day in first..visit_end(academy.hangar, first) {
    bays_in_use(academy, steps, day) + count <= academy.hangar.bays
  }
}

// How many of the days in `first..end` have every bay taken. With no bays, they all do.
pub spec fn full_days(academy: Academy, steps: [Step], first: Int, end: Int) -> Int {
  range_list(first, end).count(day => bays_in_use(academy, steps, day) >= academy.hangar.bays)
}

// How many of those days aren't in one of this aircraft's own bookings.
pub spec fn waiting_days(
  academy: Academy,
  steps: [Step],
  aircraft: Int,
  first: Int,
  end: Int,
) -> Int {
  craft = academy.fleet.get(aircraft) else return 0
  range_list(first, end).count(
    day => bays_in_use(academy, steps, day) >= academy.hangar.bays and not is_booked(craft, day)
  )
}

// True if there's a row for each lesson, and each names only aircraft of the fleet.
pub spec fn matches_fit(academy: Academy, matches: [List<Size>]) -> Bool {
  matches.size == academy.lessons.size and every row in matches {
    every aircraft in row { aircraft < academy.fleet.size }
  }
}

pub spec fn lessons_settled(steps: [Step]) -> Int {
  steps.count(step => step is not :inspect(_, _))
}

pub spec fn cancellations(steps: [Step]) -> Int { steps.count(step => step is :cancel(_)) }

pub spec fn priority_cancellations(marks: Marks, steps: [Step]) -> Int {
  steps.count(step => step is :cancel(lesson) and marks.has(lesson))
}

pub spec fn is_allowed(
  academy: Academy,
  matches: [List<Size>],
  earlier: [Step],
  step: Step,
) -> Bool {
  match step {
    :cancel(number) => number == lessons_settled(earlier) and number < academy.lessons.size
    :fly(number, aircraft) => number == lessons_settled(earlier)
      and number < academy.lessons.size
      and aircraft < academy.fleet.size
      and number < matches.size
      and matches[number].has(aircraft)
      and free_at(academy, earlier, aircraft) <= begins(academy, step)
      and is_clear(academy.fleet[aircraft], begins(academy, step), ends(academy, step))
      and logged(academy, earlier, aircraft) + academy.lessons[number].minutes
        <= limit(academy, earlier, aircraft)
    :inspect(aircraft, day) => aircraft < academy.fleet.size
      and academy.lessons.size > 0
      and academy.lessons[0].day <= day <= academy.lessons[academy.lessons.size - 1].day
      and (every other in earlier {
        if other is :inspect(_, other_day) { other_day <= day }
      })
      and free_at(academy, earlier, aircraft) <= begins(academy, step)
      and is_clear(academy.fleet[aircraft], begins(academy, step), ends(academy, step))
      and is_open(academy.hangar, day)
      and has_free_bays(academy, earlier, day, 1)
  }
}

pub spec fn all_allowed(academy: Academy, matches: [List<Size>], steps: [Step]) -> Bool {
  every at, step in steps { is_allowed(academy, matches, steps[..at], step) }
}

pub spec fn is_valid(academy: Academy, matches: [List<Size>], steps: [Step]) -> Bool {
  all_allowed(academy, matches, steps) and lessons_settled(steps) == academy.lessons.size
}

// The rest of this file says what must never happen over a whole plan, and shows that the rules for
// single steps are enough to prevent it.

spec fn stays_within_limits(academy: Academy, steps: [Step]) -> Bool {
  every at, step in steps {
    if step is :fly(_, aircraft) {
      logged(academy, steps[..at + 1], aircraft) <= limit(academy, steps[..at], aircraft)
    }
  }
}

spec fn never_overbooks(academy: Academy, steps: [Step]) -> Bool {
  every day: Int { bays_in_use(academy, steps, day) <= academy.hangar.bays }
}

// This also shows that each aircraft's steps are listed in the order that they really happen.
spec fn never_overlaps(academy: Academy, steps: [Step]) -> Bool {
  every at, step in steps {
    every aircraft, craft in academy.fleet {
      if occupies(step, aircraft) {
        (every other in steps[..at] {
          if occupies(other, aircraft) { ends(academy, other) <= begins(academy, step) }
        }) and if craft.back_on is some(day) { day * minutes_per_day <= begins(academy, step) }
      }
    }
  }
}

pub spec fn settles(step: Step, lesson: Int) -> Bool {
  match step {
    :fly(number, _) | :cancel(number) => number == lesson
    :inspect(_, _) => false
  }
}

spec fn settles_each_lesson_once(academy: Academy, steps: [Step]) -> Bool {
  every lesson in 0..academy.lessons.size { steps.count(step => settles(step, lesson)) == 1 }
}

spec fn only_flies_matches(matches: [List<Size>], steps: [Step]) -> Bool {
  every step in steps {
    if step is :fly(lesson, aircraft) { lesson < matches.size and matches[lesson].has(aircraft) }
  }
}

spec fn only_visits_in_term(academy: Academy, steps: [Step]) -> Bool {
  every step in steps {
    if step is :inspect(_, day) {
      (any lesson in academy.lessons { lesson.day <= day })
        and any lesson in academy.lessons { day <= lesson.day }
    }
  }
}

// Each visit has just its inspection's number of open days, among them its first day and its last.
spec fn gives_visits_their_days(academy: Academy, steps: [Step]) -> Bool {
  every step in steps {
    if step is :inspect(_, first) {
      end = ends(academy, step) / minutes_per_day
      open_days(academy.hangar, first, end) == academy.hangar.inspection_days
        and is_open(academy.hangar, first)
        and is_open(academy.hangar, end - 1)
    }
  }
}

// No minute of a flight or a visit is on a day that its aircraft is booked for.
spec fn honors_bookings(academy: Academy, steps: [Step]) -> Bool {
  every step in steps {
    every aircraft, craft in academy.fleet {
      every minute in begins(academy, step)..ends(academy, step) {
        not (occupies(step, aircraft) and is_booked(craft, minute.floor_div(minutes_per_day)))
      }
    }
  }
}

pub spec fn does_no_harm(academy: Academy, matches: [List<Size>], steps: [Step]) -> Bool {
  stays_within_limits(academy, steps)
    and never_overbooks(academy, steps)
    and never_overlaps(academy, steps)
    and settles_each_lesson_once(academy, steps)
    and only_flies_matches(matches, steps)
    and only_visits_in_term(academy, steps)
    and gives_visits_their_days(academy, steps)
    and honors_bookings(academy, steps)
}

proof fn open_days_are_counted(hangar: Hangar, day: Int, count: Int) {
  require count >= 0
  claim open_days(hangar, day, after_open_days(hangar, day, count)) == count
  claim if count > 0 { is_open(hangar, after_open_days(hangar, day, count) - 1) }
  decreases after_open_days(hangar, day, count) - day

  if count > 0 {
    open_days_are_counted(hangar, day + 1, count - Int(is_open(hangar, day)))
  }
}

proof fn hangar_has_room(academy: Academy, matches: [List<Size>], steps: [Step], day: Int) {
  require all_allowed(academy, matches, steps)
  claim bays_in_use(academy, steps, day) <= academy.hangar.bays

  last = steps.last() else return
  earlier = steps[..steps.size - 1]
  hangar_has_room(academy, matches, earlier, day)
  prove is_allowed(academy, matches, earlier, last)
}

proof fn lessons_come_in_turn(academy: Academy, matches: [List<Size>], steps: [Step], lesson: Int) {
  require all_allowed(academy, matches, steps)
  claim steps.count(step => settles(step, lesson)) == Int(0 <= lesson < lessons_settled(steps))

  last = steps.last() else return
  earlier = steps[..steps.size - 1]
  lessons_come_in_turn(academy, matches, earlier, lesson)
  prove is_allowed(academy, matches, earlier, last)
}

// An aircraft logs no more minutes than have gone by, which is why a logbook can't overflow.
pub proof fn flying_takes_time(
  academy: Academy,
  matches: [List<Size>],
  steps: [Step],
  aircraft: Size,
) {
  require all_allowed(academy, matches, steps)
  claim if academy.fleet.get(aircraft) is some(craft) {
    logged(academy, steps, aircraft) - craft.logged
      <= free_at(academy, steps, aircraft) - dawn_of_time
  }

  last = steps.last() else return
  earlier = steps[..steps.size - 1]
  flying_takes_time(academy, matches, earlier, aircraft)
  prove is_allowed(academy, matches, earlier, last)
}

pub proof fn valid_plans_do_no_harm(academy: Academy, matches: [List<Size>], steps: [Step]) {
  require is_valid(academy, matches, steps)
  claim does_no_harm(academy, matches, steps)

  // These three need induction. The others follow from the rule for each step.
  hangar = academy.hangar
  prove every day: Int {
    open_days(hangar, day, visit_end(hangar, day)) == hangar.inspection_days
      and is_open(hangar, visit_end(hangar, day) - 1)
  } by {
    open_days_are_counted(hangar, day, hangar.inspection_days)
  }

  prove every day: Int { bays_in_use(academy, steps, day) <= academy.hangar.bays } by {
    hangar_has_room(academy, matches, steps, day)
  }

  prove every lesson in 0..academy.lessons.size {
    steps.count(step => settles(step, lesson)) == 1
  } by {
    lessons_come_in_turn(academy, matches, steps, lesson)
  }
}
