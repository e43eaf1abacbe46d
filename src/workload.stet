// Works out how much each aircraft counts in the stagger, as the timetable goes on. One that hardly
// flies can't keep up with the others, and making room for it would only bunch them together.
import ./academy { Academy, Aircraft, Day, minutes_per_day }
import ./bookings { is_clear }
import ./rules

// An aircraft's pace is the share of its interval that it would fly in this many days of lessons.
const pace_days = 14

// Its weight rises from 0 to 1 between these fractions of the fleet's usual pace.
const idle_pace = 0.125
const full_pace = 0.5

// A day that has lessons, and a number for each aircraft.
data Row { day: Day, values: List<F64> }

spec fn rows_fit(rows: [Row], academy: Academy) -> Bool {
  (every row in rows { row.values.size == academy.fleet.size })
    and if academy.lessons.last() is some(lesson) {
      rows.last() is some(row) and row.day == lesson.day
    }
}

// The share of its interval that each aircraft would fly, if each lesson were split among its
// matches.
fn daily_shares(academy: Academy, matches: [List<Size>]) -> List<Row> {
  proved require rules.matches_fit(academy, matches)
  claim rows_fit(result, academy)

  var rows = List<Row>(), values = List.filled(academy.fleet.size, 0.0)
  for number, lesson in academy.lessons {
    for aircraft in matches[number] {
      interval = academy.fleet[aircraft].interval
      if lesson.minutes > interval { continue }
      values[aircraft] += F64(lesson.minutes) / F64(matches[number].size) / F64(interval)
    }

    if academy.lessons.get(number + 1) is some(next) and next.day == lesson.day { continue }
    rows.push(Row { day: lesson.day, values })
    values = List.filled(academy.fleet.size, 0.0)
  }

  rows
}

fn is_present(aircraft: Aircraft, day: Day) -> Bool {
  (aircraft.back_on else day) <= day and is_clear(aircraft, day, (day + 1) * minutes_per_day)
}

// This is a geometric mean over the minutes to be flown, so that neither a crowd of idle aircraft
// nor one with an odd interval moves it far. It's none if there's nothing to fly.
fn usual_pace(fleet: [Aircraft], paces: [F64]) -> F64? {
  proved require paces.size == fleet.size

  var total = 0.0, total_minutes = 0.0
  for number, pace in paces {
    if pace == 0.0 { continue }
    minutes = pace * F64(fleet[number].interval)
    total += minutes * pace.ln()
    total_minutes += minutes
  }

  if total_minutes > 0.0 { (total / total_minutes).exp() } else { none }
}

// An aircraft counts in full until it leaves, and while it's away, only for the days when it's
// back.
fn weights(fleet: [Aircraft], today: Day, coming: [Row]) -> List<F64> {
  proved require every row in coming { row.values.size == fleet.size }
  claim result.size == fleet.size

  var paces = List.filled(fleet.size, 0.0)
  for number, aircraft in fleet {
    is_here = is_present(aircraft, today)
    for row in coming {
      if is_here or is_present(aircraft, row.day) { paces[number] += row.values[number] }
    }
  }

  usual = usual_pace(fleet, paces) else return paces
  paces.map(pace => ((pace / usual - idle_pace) / (full_pace - idle_pace)).clamp(0.0, 1.0))
}

pub type Workload { weights: List<Row> }

pub spec fn Workload.fits(self, academy: Academy) -> Bool { rows_fit(@weights, academy) }

pub fn Workload.new(academy: Academy, matches: [List<Size>]) -> Workload {
  proved require rules.matches_fit(academy, matches)
  claim result.fits(academy)

  shares = daily_shares(academy, matches)
  var rows = List<Row>()
  for at, Row { day, .. } in shares {
    // Near the end of the timetable, its last days stand in for those that would follow.
    coming = shares.first_items(at + pace_days).last_items(pace_days)
    rows.push(Row { day, values: weights(academy.fleet, day, coming) })
  }

  Workload { weights: rows }
}

// A day with no lessons has the weights of the next one that has some.
pub fn Workload.weights_on(self, academy: Academy, day: Day) -> [F64] {
  proved require @fits(academy) and academy.lessons.last() is some(last) and day <= last.day
  claim result.size == academy.fleet.size

  @weights[@weights.partition_point(row => row.day < day)].values
}
