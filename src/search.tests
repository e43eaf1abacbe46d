import ./academy { Academy, Booking, Hangar, Lesson, Minutes, minutes_per_day }
import ./old_module
import ./replay { replay }
import ./samples { DrawnAcademy, lesson, trainer }
import ./tally { Tally }

fn tally_of(academy: Academy, steps: [Step]) -> Tally {
  matches = old_module.matches(academy)
  Tally(academy, matches, replay(academy, matches, steps))
}

fn first_plan(academy: Academy, width: Width = default_width) -> List<Step> {
  first_search(Setting(academy, old_module.matches(academy), Set()), width)
}

fn plan_looking_ahead(academy: Academy, width: Width, days: Size) -> List<Step> {
  strategy = looking_ahead(width, LookAhead { days })
  beam_search(Setting(academy, old_module.matches(academy), Set()), strategy)
}

fn staggered(academy: Academy, width: Width = default_width) -> Tally {
  tally_of(academy, first_plan(academy, width))
}

test "the search's plans are valid" (drawn: DrawnAcademy, is_narrow: Bool) {
  academy = drawn.academy()
  matches = old_module.matches(academy)
  width = if is_narrow { 1 } else { 4 }
  expect replay(academy, matches, first_plan(academy, width)) succeeds
  expect replay(academy, matches, plan_looking_ahead(academy, width, days: 3)) succeeds
}

test "an evenly flown fleet no longer falls due all at once" {
  var lessons = List<Lesson>()
  for day in 0..60 { lessons.grow_by(4, lesson(day)) }
  fleet = List.filled(6, trainer(left: 900, interval: 1800))
  academy = Academy(Hangar { bays: 1, inspection_days: 4 }, fleet, lessons)

  before = tally_of(academy, old_module.least_flown_plan(academy))
  expect before.worst_week() == 6 and before.canceled.size > 0

  after = staggered(academy)
  expect after.worst_week() <= 2 and after.canceled.is_empty() and after.days_waited == 0
}

test "a wider beam or a look ahead finds a visit that only pays off days later" {
  // The aircraft can't fly both of the last day's lessons unless it's inspected on the quiet days.
  lessons = [lesson(0), lesson(3, 8, minutes: 300), lesson(3, 14, minutes: 300)]
  academy = Academy(Hangar { bays: 1, inspection_days: 2 }, [trainer(left: 500)], lessons)
  expect staggered(academy, width: 1).canceled == [2]
  expect staggered(academy, width: 2).canceled.is_empty()

  // Day 2 needs no planning, so the look from day 1 skips it.
  expect tally_of(academy, plan_looking_ahead(academy, width: 1, days: 1)).canceled.is_empty()
}

test "aircraft queue for the hangar through a gap of thousands of years" {
  lessons = [lesson(-719_528), lesson(2_932_896), lesson(2_932_896, 23, minutes: 90)]
  academy =
    Academy(Hangar { bays: 1, inspection_days: 2 }, [trainer(left: 0), trainer(left: 0)], lessons)
  tally = staggered(academy)
  expect tally.canceled == [0] and tally.visits.map(visit => Int(visit.day)) == [-719_528, -719_526]
}

test "an aircraft that's away for a whole day neither flies nor is inspected until it's back" {
  // The first lesson lands at 01:00 on day 2, and leaves the aircraft due.
  lessons = [lesson(0, 23, minutes: 1560), lesson(1), lesson(4)]
  academy =
    Academy(Hangar { bays: 1, inspection_days: 1 }, [trainer(left: 1619, interval: 1620)], lessons)
  expected: List<Step> = [:fly(0, 0), :cancel(1), :inspect(0, 3), :fly(2, 0)]
  expect first_plan(academy) == expected
  expect old_module.least_flown_plan(academy) == expected
}

test "a long lesson that's over doesn't send an aircraft to the hangar" {
  // The aircraft has the minutes for all ten lessons.
  lessons = List.filled_by(10, day => lesson(day, minutes: if day == 0 { 600 } else { 30 }))
  fleet = [trainer(left: 900, interval: 6000)]
  tally = staggered(Academy(Hangar { bays: 1, inspection_days: 2 }, fleet, lessons))
  expect tally.canceled.is_empty() and tally.visits.is_empty()
}

type Ordinary = Int where 30 <= it <= 90
type AnyLength = Int where 1 <= it <= 6000

test "an aircraft with minutes to spare flies every lesson, however long one of them is" (
  ordinary: [Ordinary; 12],
  odd_one: AnyLength,
  position: Size,
) {
  count = each(1..=12)
  var lengths: List<AnyLength> = ordinary[..count].map(minutes => AnyLength(minutes))
  lengths.insert(position % (count + 1), odd_one)

  // Each lesson is on the day after the last one lands, so any visit would cancel one.
  var lessons = List<Lesson>(), day = 0
  for minutes in lengths {
    lessons.push(lesson(day, 0, minutes))
    day += minutes.ceil_div(minutes_per_day)
  }

  fleet = [trainer(left: lengths.sum() + 90, interval: 8000)]
  tally = staggered(Academy(Hangar { bays: 1, inspection_days: 2 }, fleet, lessons))
  expect tally.canceled.is_empty() and tally.visits.is_empty()
}

test "an aircraft that's due on a closed day goes in on the next open one, which has no lesson" {
  hangar = Hangar { bays: 1, inspection_days: 2, closed_weekdays: [:sunday], closed_dates: [4] }
  academy = Academy(hangar, [trainer(left: 0)], [lesson(3), lesson(2_932_896)])
  expected: List<Step> = [:cancel(0), :inspect(0, 5), :fly(1, 0)]
  expect first_plan(academy) == expected
  expect old_module.least_flown_plan(academy) == expected
}

test "a visit waits for a booking that ends years from any lesson, and doesn't hold up the next" {
  away = Booking { from: 1, back_on: 1_000_000, needs_bay: false }
  fleet = [trainer(left: 0, bookings: [away]), trainer(left: 10)]
  academy = Academy(Hangar { bays: 1, inspection_days: 2 }, fleet, [lesson(0), lesson(2_000_000)])
  expected: List<Step> = [:inspect(1, 0), :cancel(0), :inspect(0, 1_000_000), :fly(1, 0)]
  expect first_plan(academy) == expected
  expect old_module.least_flown_plan(academy) == expected
}

test "an early visit fits between a long booking and the lessons that follow a long gap" {
  bookings = [0, 100].map(from => Booking { from, back_on: from + 100 })
  lessons = [lesson(0), lesson(900, 8, minutes: 300), lesson(900, 14, minutes: 300)]
  fleet = [trainer(left: 500, bookings: bookings)]
  tally = staggered(Academy(Hangar { bays: 1, inspection_days: 2 }, fleet, lessons))
  expect tally.canceled == [0] and tally.visits.size == 1
}

// Returns what's canceled if aircraft 1 has these minutes. Moving lesson 0 to it would save lesson
// 2, and the last two lessons are the next day's, and can only use it.
fn canceled_beside_a_move(left: Minutes) -> List<Size> {
  lessons = [lesson(0), lesson(0), lesson(0), lesson(1, minutes: 30), lesson(1, 9, minutes: 30)]
  fleet = [trainer(left: 600), trainer(left: left), trainer(left: 600)]
  academy = Academy(Hangar { bays: 0, inspection_days: 1 }, fleet, lessons)
  steps = first_search(Setting(academy, [[0, 1], [0, 2], [0, 2], [1], [1]], Set()), default_width)
  steps.filter_map(step => if step is :cancel(number) { number } else { none })
}

test "a move is made, unless it would cost more lessons on a later day" {
  expect canceled_beside_a_move(left: 120) == []
  expect canceled_beside_a_move(left: 60) == [2]
}

test "an aircraft that hardly flies is inspected early, if a lesson of its own needs that" {
  // The other aircraft comes first for an early visit, but flies every day.
  lessons = List.filled_by(12, day => lesson(day, minutes: 30)) + [lesson(11, 9), lesson(11, 11)]
  fleet = [trainer(left: 390), trainer(left: 100, interval: 6000)]
  academy = Academy(Hangar { bays: 1, inspection_days: 2 }, fleet, lessons)
  matches: List<List<Size>> = List.filled(12, [0]) + [[1], [1]]
  steps = second_search(Setting(academy, matches, Set()), default_width, at_risk: [])
  expect not steps.any(step => step is :cancel(_) | :inspect(0, _))
}
