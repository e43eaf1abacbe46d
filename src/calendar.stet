// Works out when the hangar is open, and how long a visit takes.
import ./academy { Day, Hangar, Weekday }
import ./rules

fn weekday(day: Int) -> Weekday {
  claim result == rules.weekday(day)

  Weekday.all[(day.floor_mod(7) + 3) % 7]  // Day 0 was a Thursday.
}

// The first of the closed dates that's on or after this day.
fn next_closed_date(hangar: Hangar, day: Int) -> Day? {
  hangar.closed_dates.get(hangar.closed_dates.partition_point(date => date < day))
}

pub fn is_open(hangar: Hangar, day: Int) -> Bool {
  claim result == rules.is_open(hangar, day)

  if next_closed_date(hangar, day) is some(date) and date == day { return false }
  not hangar.closed_weekdays.has(weekday(day))
}

// The day on which an aircraft is out again, if it goes in on this one.
pub fn visit_end(hangar: Hangar, first: Day) -> Int {
  claim never panics
  claim terminates
  claim result == rules.visit_end(hangar, first)
  claim first < result <= academy.end_of_days + 7 * (hangar.inspection_days + 1)

  open_per_week = Weekday.all.count(each => not hangar.closed_weekdays.has(each))
  var day: Int = first, days_left: Int = hangar.inspection_days
  while days_left > 0 {
    invariant rules.after_open_days(hangar, day, days_left) == rules.visit_end(hangar, first)
    decreases rules.visit_end(hangar, first) - day

    // A visit may take a billion days, so weeks that have no closed date are taken together.
    var weeks = (days_left - 1) / open_per_week
    if next_closed_date(hangar, day) is some(date) { weeks = min(weeks, (date - day) / 7) }
    proof weeks_are_alike(hangar, day, days_left, weeks, open_per_week)
    day += 7 * weeks
    days_left -= open_per_week * weeks

    if is_open(hangar, day) { days_left -= 1 }
    day += 1
  }

  day
}

proof fn weeks_are_alike(hangar: Hangar, day: Int, count: Int, weeks: Int, open_per_week: Int) {
  require open_per_week == Weekday.all.count(each => not hangar.closed_weekdays.has(each))
  require 0 <= weeks and open_per_week * weeks < count
  require every date in hangar.closed_dates { not day <= date < day + 7 * weeks }
  claim rules.after_open_days(hangar, day, count)
    == rules.after_open_days(hangar, day + 7 * weeks, count - open_per_week * weeks)
  decreases weeks

  if weeks == 0 { return }
  a_week_has_each_weekday(hangar.closed_weekdays, day)
  prove rules.open_days(hangar, day, day + 7) == open_weekdays(hangar.closed_weekdays, day, day + 7)
  days_go_by(hangar, day, count, day + 7)
  weeks_are_alike(hangar, day + 7, count - open_per_week, weeks - 1, open_per_week)
}

proof fn days_go_by(hangar: Hangar, day: Int, count: Int, later: Int) {
  require day <= later and rules.open_days(hangar, day, later) < count
  claim rules.after_open_days(hangar, day, count)
    == rules.after_open_days(hangar, later, count - rules.open_days(hangar, day, later))
  decreases later - day

  if day < later { days_go_by(hangar, day, count, later - 1) }
}

spec fn open_weekdays(closed: [Weekday], first: Int, end: Int) -> Int {
  range_list(first, end).count(day => not closed.has(rules.weekday(day)))
}

proof fn a_week_has_each_weekday(closed: [Weekday], day: Int) {
  claim open_weekdays(closed, day, day + 7) == Weekday.all.count(each => not closed.has(each))
  decreases max(day, -day)

  if day == 0 {
    prove range_list(0, 7) == [0, 1, 2, 3, 4, 5, 6]
    return
  }

  a_week_has_each_weekday(closed, if day > 0 { day - 1 } else { day + 1 })
  first = if day > 0 { day - 1 } else { day }
  prove rules.weekday(first) == rules.weekday(first + 7)
  prove open_weekdays(closed, first, first + 8)
    == open_weekdays(closed, first, first + 7) + Int(not closed.has(rules.weekday(first + 7)))
  prove open_weekdays(closed, first, first + 8)
    == open_weekdays(closed, first + 1, first + 8) + Int(not closed.has(rules.weekday(first)))
}
