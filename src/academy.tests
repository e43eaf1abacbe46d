import ./samples { lesson, trainer }

test "lessons are put in order of their start, and ties stay in the order given" {
  lessons = [
    Lesson { ..lesson(1, 0), id: "next day" },
    Lesson { ..lesson(0, 9, minutes: 90), id: "z" },
    Lesson { ..lesson(0, 9, minutes: 30), id: "a" },
    Lesson { ..lesson(-1, 23, minutes: 3000), id: "ends last" },
  ]
  academy = Academy(Hangar { bays: 0, inspection_days: 1 }, [], lessons)
  expect academy.lessons.map(each => each.id) == ["ends last", "z", "a", "next day"]
}

// Each booking is another aircraft's, and one more aircraft is in the only bay until day 2.
fn overbooking(booked: [Booking]) -> Overbooked? {
  var fleet = booked.map(booking => trainer(left: 600, bookings: [booking]))
  fleet.push(trainer(left: 600, back_on: 2))
  _ = Academy(Hangar { bays: 1, inspection_days: 1 }, fleet, [lesson(0)]) catch e { return e }
  none
}

test overbooking {
  [Booking { from: 4, back_on: 5 }, Booking { from: 2, back_on: 4 }]       => none
  [Booking { from: 1, back_on: 4, needs_bay: false }]                      => none
  [Booking { from: 3, back_on: 5 }, Booking { from: 1, back_on: 4 }]       => :first_on(1)
  [Booking { from: 900, back_on: 901 }, Booking { from: 2, back_on: 901 }] => :first_on(900)
}
