import time
import ./academy { Span }

fn end_of(
  first: Day,
  inspection_days: Span,
  closed_weekdays: [Weekday],
  closed_dates: [Day],
) -> Int {
  visit_end(Hangar { bays: 1, inspection_days, closed_weekdays, closed_dates }, first)
}

// Days -4 and 3 are Sundays.
test end_of {
  1, 2, [], []                                        => 3
  1, 2, [:sunday], []                                 => 3
  2, 2, [:sunday], []                                 => 5
  -5, 2, [:sunday], []                                => -2
  2, 2, [:sunday, :sunday], [1, 3, 4, 4, 6]           => 6
  0, 1_000_000_000, [], []                            => 1_000_000_000
  4, 1_000_000_000, [:saturday, :sunday], [2_932_896] => 1_400_000_005
}

type Nearby = Int where -40 <= it <= 40
type Length = Int where 1 <= it <= 30

test "a visit ends with its last open day" (
  first: Nearby,
  length: Length,
  weekdays: List<Weekday>,
  open_weekday: Weekday,
  dates: List<Nearby>,
) {
  closed_weekdays = weekdays.filter(closed => closed != open_weekday)
  var open_days = List<Int>()
  for day in first..400 {
    its_weekday = Weekday.all[time.Date.from_day_number(day).weekday() - 1]
    if not closed_weekdays.has(its_weekday) and dates.all(date => date != day) {
      open_days.push(day)
    }
  }

  closed_dates = dates.map(date => Day(date)).sorted()
  expect end_of(first, length, closed_weekdays, closed_dates) == open_days[length - 1] + 1
}
