import ./academy { Booking, Hangar }
import ./samples { lesson, trainer }

// There's a lesson on each of 40 days, which all but the last aircraft can fly. That one has only a
// short lesson of its own, on day 0.
fn weights_of(fleet: [Aircraft], day: Day) -> List<F64> {
  lessons = [lesson(0, 7, minutes: 5)] + List.filled_by(40, each => lesson(each))
  matches = [[Size(fleet.size)]] + List.filled(40, List.filled_by(fleet.size, each => Size(each)))
  academy = Academy(Hangar { bays: 1, inspection_days: 2 }, fleet + [trainer(left: 600)], lessons)
  copy Workload(academy, matches).weights_on(academy, day)
}

test "an aircraft that hardly flies has no weight, and nor has one with a far longer interval" {
  fleet = [trainer(left: 600), trainer(left: 0), trainer(left: 600, interval: 60_000)]
  expect weights_of(fleet, each(0, 39)) == [1.0, 1.0, 0.0, 0.0]
}

fn weight_when_away(from: Day, back_on: Day, day: Day) -> F64 {
  away = trainer(left: 600, bookings: [Booking { from, back_on }])
  weights_of([away, trainer(left: 600)], day)[0]
}

test "an aircraft counts until it leaves, and again once it's nearly back" {
  expect [9, 10, 27, 30].map(day => weight_when_away(10, 30, day)) == [1.0, 0.0, 1.0, 1.0]
  expect 0.0 < weight_when_away(10, 30, 19) < 1.0
}

test "one aircraft with a tiny interval doesn't make the others look idle" {
  fleet = List.filled(11, trainer(left: 600, interval: 6000)) + [trainer(left: 60, interval: 60)]
  expect weights_of(fleet, 0)[..12].all(weight => weight == 1.0)
}
