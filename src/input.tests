const sample = `
  {
    "hangar": {"bays": 1, "inspection_days": 2},
    "aircraft": [
      {"registration": "ET-AAA", "equipment": ["ifr"], "logged_minutes": 10, "limit_minutes": 20,
       "interval_minutes": 30, "back_on": "1970-01-03"},
      {"registration": "ET-AAB", "logged_minutes": 0, "limit_minutes": 0, "interval_minutes": 1}
    ],
    "lessons": [
      {"id": "late", "date": "1970-01-02", "start": "07:30", "minutes": 45, "needs": ["ifr"]},
      {"id": "early", "date": "1970-01-01", "start": "23:59", "minutes": 60}
    ]
  }
  `

test "every field is read, and the lessons are put in order" {
  school = parse(sample).academy
  expect school.hangar == Hangar { bays: 1, inspection_days: 2 }
  expect school.fleet == [
    Aircraft {
      registration: "ET-AAA",
      equipment: ["ifr"],
      logged: 10,
      limit: 20,
      interval: 30,
      back_on: 2,
    },
    Aircraft { registration: "ET-AAB", logged: 0, limit: 0, interval: 1 },
  ]
  expect school.lessons == [
    Lesson { id: "early", day: 0, minute: 1439, minutes: 60 },
    Lesson { id: "late", needs: ["ifr"], day: 1, minute: 450, minutes: 45 },
  ]
}

fn complaint_after_replacing(good: Str, bad: Str) -> Text {
  _ = parse(sample.replace(good, bad)) catch e { return e.message }
  "accepted"
}

test complaint_after_replacing {
  "ET-AAB", "et-aaa"              => "aircraft et-aaa is listed twice"
  "ET-AAB", " ET-AAA "            => "aircraft  ET-AAA  is listed twice"
  "early", "LATE "                => "lesson LATE  is listed twice"
  "early", "late"                 => "lesson late is listed twice"
  `"bays": 1`, `"bays": 0`        => "more aircraft start in the hangar than it has bays"
  "early", " "                    => `"lessons[1].id": can't be blank`
  `"minutes": 45`, `"minutes": 0` => `"lessons[0].minutes": must be 1 to 1000000000`
  "07:30", "07:30:15"             => `"lessons[0].start": has to be a whole minute`
  "1970-01-02", "1970-02-30"      => `"lessons[0].date": must be a date, such as 2026-01-02`
  "needs", "need"                 => `"lessons[0]": line 9: need isn't allowed here. Did you mean needs?`
}

test "ids that differ only in how an accent was typed are the same" {
  source = sample.replace("late", "caf\u{e9}").replace("early", "cafe\u{301}")
  expect parse(source) fails Invalid { message: "lesson cafe\u{301} is listed twice" }
}

// The lesson that's listed first starts second.
fn with_priority(value: Str) -> Text { sample.replace(`"late"`, `"late", "priority": ` + value) }

test "a mark follows its lesson, and leaves the academy as it was" {
  plain = parse(sample)
  expect plain.marks.is_empty() and parse(with_priority("false")) == plain
  expect parse(with_priority("true")) == Input { academy: plain.academy, marks: Set.of([1]) }
}

test "priority has to be true or false" {
  value = each(`"yes"`, `"true"`, "1", "0", "null", "[]", `{}`)
  expect parse(with_priority(value)) fails Invalid { .. }
}

fn with_closed(lists: Str) -> Text { sample.replace(`"bays": 1`, `"bays": 1, ` + lists) }

test "closed days may be in any order, with repeats" {
  hangar = parse(with_closed(`"closed_weekdays": ["sunday", "monday", "sunday"]`)).academy.hangar
  expect hangar.closed_weekdays == [:monday, :sunday]

  dates = `"closed_dates": ["1970-01-09", "1970-01-02", "1970-01-09"]`
  expect parse(with_closed(dates)).academy.hangar.closed_dates == [1, 8, 8]
}

test "weekdays have to be known, and can't all be closed" {
  expect parse(
    with_closed(`"closed_weekdays": ["x"]`.replace("x", each("Sunday", "sun", "")))
  ) fails Invalid { .. }

  six = `"closed_weekdays": ["monday", "tuesday", "wednesday", "thursday", "friday", "saturday"`
  expect parse(with_closed(six + `, "monday"]`)) succeeds
  expect parse(with_closed(six + `, "sunday"]`)) fails Invalid {
    message: "the hangar is closed on all seven weekdays",
  }
}

// Books an aircraft between days of January. The lessons are on the 10th and the 11th, and ET-AAA
// is in the only bay until the 12th.
fn with_bookings(registration: Str, days: [(Int, Int)]) -> Text {
  entries = days.map(
    ((
      from,
      back_on,
    )) => "\{\"from\": \"1970-01-{from.zero_pad(2)}\", \"back_on\": \"1970-01-{back_on.zero_pad(2)}\"}"
  )
  sample
    .replace("01-01", "01-10")
    .replace("01-02", "01-11")
    .replace("01-03", "01-12")
    .replace("{registration}\"", "{registration}\", \"bookings\": [{entries.join(", ")}]")
}

test "bookings are put in order, and old ones are left out" {
  source = with_bookings("ET-AAB", [(14, 15), (2, 10), (12, 14)])
  expect parse(source.replace(`15"`, `15", "needs_bay": false`)).academy.fleet[1].bookings == [
    Booking { from: 11, back_on: 13, needs_bay: true },
    Booking { from: 13, back_on: 14, needs_bay: false },
  ]
}

fn booking_complaint(registration: Str, days: [(Int, Int)]) -> Text {
  _ = parse(with_bookings(registration, days)) catch e {
    return e.message.trim_prefix("aircraft {registration} has a booking from ")
  }

  "accepted"
}

test booking_complaint {
  "ET-AAA", [(12, 13), (1, 10), (2, 9)] => "accepted"
  "ET-AAB", [(20, 20)]                  => "1970-01-20 that doesn't end after it begins"
  "ET-AAB", [(3, 2)]                    => "1970-01-03 that doesn't end after it begins"
  "ET-AAB", [(22, 23), (20, 25)]        => "1970-01-22 that overlaps another"
  "ET-AAB", [(20, 21), (20, 21)]        => "1970-01-20 that overlaps another"
  "ET-AAA", [(11, 13)]                  => "1970-01-11 that begins before it's back from the hangar"
  "ET-AAB", [(10, 11)]                  => "bookings need more bays than the hangar has on 1970-01-10"
}
