// Sorts a replayed plan into flights, visits and cancellations, and measures how well it staggers.
import ./academy { Academy, Day }
import ./plan { Logbook, reserves }
import ./replay { Replay }

// `minutes_left` is as of the landing.
pub data Flight { lesson: Size, aircraft: Size, logged: Int, minutes_left: Int }

// `minutes_left` is as of entering the hangar.
pub data Visit { aircraft: Size, day: Day, days_waited: Int, logged: Int, minutes_left: Int }

pub data Tally {
  flights: List<Flight> = [],
  visits: List<Visit> = [],
  canceled: List<Size> = [],
  due_days: List<Int> = [],  // An inspection that's done early falls due on the day that it's done.
  days_waited: Int = 0,  // This includes the aircraft that are still waiting when the plan ends.
}

pub fn Tally.new(academy: Academy, matches: [List<Size>], replay: Replay) -> Tally {
  var tally = Tally {}
  first_day = (academy.lessons.first() else return tally).day
  last_day = academy.lessons[academy.lessons.size - 1].day

  reserve = reserves(academy, matches)
  var logbooks = academy.fleet.map(aircraft => Logbook(aircraft))
  var due_since = List<Int?>()
  for aircraft, logbook in logbooks {
    is_due = logbook.minutes_left() < reserve[aircraft]
    due_since.push(if is_due { max(first_day, logbook.free_day()) } else { none })
  }

  for step in replay.steps {
    match step {
      :cancel(lesson) => tally.canceled.push(lesson)
      :fly(lesson, aircraft) => {
        edit logbook = logbooks[aircraft]
        logbook.fly(academy.lessons[lesson])
        minutes_left = logbook.minutes_left()
        tally.flights.push(Flight { lesson, aircraft, logged: logbook.logged, minutes_left })
        if due_since[aircraft] is none and minutes_left < reserve[aircraft] {
          due_since[aircraft] = logbook.free_day()
        }
      }
      :inspect(aircraft, day) => {
        edit logbook = logbooks[aircraft]
        due_day = due_since[aircraft].take() else day
        days_waited = day - due_day
        minutes_left = logbook.minutes_left()
        tally.visits.push(Visit {
          aircraft,
          day,
          days_waited,
          logged: logbook.logged,
          minutes_left,
        })

        tally.due_days.push(due_day)
        tally.days_waited += days_waited
        logbook.inspect(academy.fleet[aircraft], academy.hangar, day)
      }
    }
  }

  for since in due_since {
    if since is some(due_day) {
      tally.due_days.push(due_day)
      tally.days_waited += max(0, last_day + 1 - due_day)
    }
  }

  tally.due_days.sort()
  tally
}

// The most inspections that fall due in any seven days in a row.
pub fn Tally.worst_week(self) -> Int {
  var most = 0
  for at, first in @due_days {
    most = max(most, @due_days.partition_point(day => day < first + 7) - at)
  }

  most
}

// The flying that was still allowed when aircraft went into the hangar.
pub fn Tally.minutes_given_up(self) -> Int { @visits.sum(visit => max(0, visit.minutes_left)) }
