import ./academy { Booking, Hangar }
import ./samples { lesson, trainer }

test "a tally has each flight, visit and cancellation, and counts the waits for a bay" {
  fleet = [trainer(left: 70), trainer(left: 60), trainer(left: 200), trainer(left: 0, back_on: 1)]
  lessons = [lesson(0), lesson(0), lesson(1), lesson(9)]
  academy = Academy(Hangar { bays: 1, inspection_days: 2 }, fleet, lessons)
  matches = List.filled(4, List.filled_by(4, aircraft => Size(aircraft)))
  done = replay.replay(academy, matches, [
    :fly(0, 0),
    :fly(1, 1),
    :inspect(0, 1),
    :cancel(2),
    :inspect(1, 3),
    :inspect(2, 8),
    :fly(3, 0),
  ])

  tally = Tally(academy, matches, done)
  expect tally.flights == [
    Flight { lesson: 0, aircraft: 0, logged: 1060, minutes_left: 10 },
    Flight { lesson: 1, aircraft: 1, logged: 1060, minutes_left: 0 },
    Flight { lesson: 3, aircraft: 0, logged: 1120, minutes_left: 540 },
  ]
  expect tally.visits == [
    Visit { aircraft: 0, day: 1, days: 2, days_waited: 0, logged: 1060, minutes_left: 10 },
    Visit { aircraft: 1, day: 3, days: 2, days_waited: 2, logged: 1060, minutes_left: 0 },
    Visit { aircraft: 2, day: 8, days: 2, days_waited: 0, logged: 1000, minutes_left: 200 },
  ]
  expect tally.canceled == [2]
  expect tally.minutes_given_up() == 210

  // The last aircraft is due from day 1, and never goes in. The bay is free on days 5 to 7.
  expect tally.due_days == [1, 1, 8, 1] and tally.days_waited == 2 + 6
}

test "with no bays every day is a wait, even through a gap of thousands of years" {
  lessons = [lesson(-719_528), lesson(2_932_896)]
  academy = Academy(Hangar { bays: 0, inspection_days: 2 }, [trainer(left: 0)], lessons)
  done = replay.replay(academy, [[0], [0]], [:cancel(0), :cancel(1)])
  expect Tally(academy, [[0], [0]], done).days_waited == 3_652_425
}

test "a booked bay is taken, closed or not, but an aircraft doesn't wait during its own booking" {
  own = [Booking { from: -1, back_on: 1 }, Booking { from: 4, back_on: 6, needs_bay: false }]
  fleet = [
    trainer(left: 0, bookings: own),
    trainer(left: 600, bookings: [Booking { from: 2, back_on: 8 }]),
  ]
  hangar = Hangar { bays: 1, inspection_days: 2, closed_weekdays: [:sunday] }
  academy = Academy(hangar, fleet, [lesson(0), lesson(8)])
  var steps: List<Step> = [:cancel(0), :cancel(1)]
  if each(false, true) { steps.insert(1, :inspect(0, 8)) }

  // It waits on days 2, 3, 6 and 7.
  tally = Tally(academy, [[0], [0]], replay.replay(academy, [[0], [0]], steps))
  expect tally.due_days == [0] and tally.days_waited == 4
}

fn worst_week_of(due_days: [Int]) -> Int { Tally { due_days }.worst_week() }

test worst_week_of {
  []                   => 0
  [1, 7]               => 2
  [1, 8]               => 1
  [0, 5, 9, 9, 11, 12] => 4
  [9, 12, 0, 11, 5, 9] => 4
}
