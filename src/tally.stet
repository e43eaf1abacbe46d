// Sorts a replayed plan into flights, visits and cancellations, and measures how well it staggers.
import ./academy { Academy, Day }
import ./calendar
import ./occupancy { FullDays }
import ./plan { Logbook, Step, reserves }
import ./replay { Replay }
import ./rules

// `minutes_left` is as of the landing.
pub data Flight { lesson: Size, aircraft: Size, logged: Int, minutes_left: Int }

// `days` includes closed days. `minutes_left` is as of entering the hangar.
pub data Visit {
  aircraft: Size,
  day: Day,
  days: Int,
  days_waited: Int,
  logged: Int,
  minutes_left: Int,
}

pub data Tally {
  flights: List<Flight> = [],
  visits: List<Visit> = [],
  canceled: List<Size> = [],
  // The day when each visit fell due, and then each aircraft that's still due when the plan ends.
  // An inspection that's done early falls due on the day that it's done.
  due_days: List<Int> = [],
  still_due: List<Size> = [],  // those last aircraft
  days_waited: Int = 0,  // This includes the aircraft that are still waiting when the plan ends.
}

// True if the step that comes after `earlier` has the right row, at the right place in its list.
spec fn Tally.has_row(self, academy: Academy, earlier: [Step], step: Step) -> Bool {
  match step {
    :cancel(lesson) => @canceled.get(rules.cancellations(earlier)) == lesson
    :fly(lesson, aircraft) => @flights.get(flight_count(earlier)) is some(flight)
      and flight.lesson == lesson
      and flight.aircraft == aircraft
      and flight.logged == rules.logged(academy, earlier + [step], aircraft)
      and flight.minutes_left == rules.limit(academy, earlier, aircraft) - flight.logged
    :inspect(aircraft, day) => @visits.get(visit_count(earlier)) is some(visit)
      and visit.aircraft == aircraft
      and visit.day == day
      and visit.days == rules.visit_end(academy.hangar, day) - day
      and visit.logged == rules.logged(academy, earlier, aircraft)
      and visit.minutes_left == rules.limit(academy, earlier, aircraft) - visit.logged
  }
}

spec fn flight_count(steps: [Step]) -> Int { steps.count(step => step is :fly(_, _)) }
spec fn visit_count(steps: [Step]) -> Int { steps.count(step => step is :inspect(_, _)) }

// True if the three lists have a row for each of these steps, and no others.
pub spec fn Tally.lists(self, academy: Academy, steps: [Step]) -> Bool {
  @flights.size == flight_count(steps)
    and @visits.size == visit_count(steps)
    and @canceled.size == rules.cancellations(steps)
    and every at, step in steps { @has_row(academy, steps[..at], step) }
}

// True if each wait counts just the days on which every bay is taken and its aircraft isn't booked,
// from the day of falling due until the visit, or else until `end`.
spec fn Tally.counts_full_days(self, academy: Academy, steps: [Step], end: Int) -> Bool {
  @visits.size + @still_due.size == @due_days.size
    and (every at, visit in @visits {
      visit.days_waited
        == rules.waiting_days(academy, steps, visit.aircraft, @due_days[at], visit.day)
    })
    and @days_waited
      == @visits.sum(visit => visit.days_waited) + range_list(0, @still_due.size).sum(
        at => rules.waiting_days(academy, steps, @still_due[at], @due_days[@visits.size + at], end)
      )
}

pub fn Tally.new(academy: Academy, matches: [List<Size>], replay: Replay) -> Tally {
  proved require rules.is_valid(academy, matches, replay.steps)
  claim result.lists(academy, replay.steps)

  // Whoever flies a listed flight has a matched aircraft, and lands within its limit.
  claim every flight in result.flights {
    flight.minutes_left >= 0
      and matches.get(flight.lesson) is some(row)
      and row.has(flight.aircraft)
  }

  // No day with a free bay is reported as a wait for one, and only booked days are left out.
  claim if academy.lessons.last() is some(last) {
    result.counts_full_days(academy, replay.steps, last.day + 1)
  } else {
    result.days_waited == 0
  }

  var tally = Tally {}
  first_day = (academy.lessons.first() else return tally).day
  last_day = academy.lessons[academy.lessons.size - 1].day

  full_days = FullDays(academy, replay.steps, first_day, last_day)
  reserve = reserves(academy, matches)
  var logbooks = academy.fleet.map(aircraft => Logbook(aircraft))
  var due_since = List<Int?>()
  for aircraft, logbook in logbooks {
    is_due = logbook.minutes_left() < reserve[aircraft]
    due_since.push(if is_due { max(first_day, logbook.free_day()) } else { none })
  }

  for at, step in replay.steps {
    invariant rules.logbooks_follow(academy, replay.steps[..at], logbooks)
    invariant tally.lists(academy, replay.steps[..at])
    invariant tally.counts_full_days(academy, replay.steps, last_day + 1)
    invariant tally.still_due.is_empty()
    invariant every since in due_since { (since else first_day) >= first_day }

    prove rules.is_allowed(academy, matches, replay.steps[..at], step)

    match step {
      :cancel(lesson) => tally.canceled.push(lesson)
      :fly(lesson, aircraft) => {
        edit logbook = logbooks[aircraft]
        logbook.fly(academy.lessons[lesson])
        minutes_left = logbook.minutes_left()
        tally.flights.push(Flight { lesson, aircraft, logged: logbook.logged, minutes_left })
        if due_since[aircraft] is none and minutes_left < reserve[aircraft] {
          due_since[aircraft] = logbook.free_day()
        }
      }
      :inspect(aircraft, day) => {
        edit logbook = logbooks[aircraft]
        end = calendar.visit_end(academy.hangar, day)
        due_day = due_since[aircraft].take() else day
        days_waited = full_days.wait_of(academy, replay.steps, aircraft, due_day, day)
        minutes_left = logbook.minutes_left()
        tally.visits.push(Visit {
          aircraft,
          day,
          days: end - day,
          days_waited,
          logged: logbook.logged,
          minutes_left,
        })

        tally.due_days.push(due_day)
        tally.days_waited += days_waited
        logbook.inspect(academy.fleet[aircraft], end)
      }
    }
  }

  for aircraft, since in due_since {
    invariant tally.counts_full_days(academy, replay.steps, last_day + 1)

    if since is some(due_day) {
      tally.due_days.push(due_day)
      tally.still_due.push(aircraft)
      tally.days_waited += full_days.wait_of(academy, replay.steps, aircraft, due_day, last_day + 1)
    }
  }

  tally
}

// The most inspections that fall due in any seven days in a row.
pub fn Tally.worst_week(self) -> Int {
  days = @due_days.sorted()
  var most = 0
  for at, first in days {
    most = max(most, days.partition_point(day => day < first + 7) - at)
  }

  most
}

// The flying that was still allowed when aircraft went into the hangar.
pub fn Tally.minutes_given_up(self) -> Int { @visits.sum(visit => max(0, visit.minutes_left)) }
