// Works out how full a plan leaves the hangar.
import ./academy { Academy, Day }
import ./plan { Step }
import ./rules

pub fn visit_day(step: Step) -> Day? {
  if step is :inspect(_, day) { day } else { none }
}

pub fn bays_in_use(academy: Academy, visit_days: [Day], day: Day) -> Int {
  academy.fleet.count(aircraft => aircraft.back_on is some(back_on) and day < back_on)
    + visit_days.count(first => first <= day < first + academy.hangar.inspection_days)
}

pub proof fn visits_are_counted(academy: Academy, steps: [Step], day: Int) {
  claim steps.count(step => rules.is_in_hangar(academy, step, day))
    == steps
      .filter_map(step => visit_day(step))
      .count(first => first <= day < first + academy.hangar.inspection_days)

  if steps.size > 0 { visits_are_counted(academy, steps[..steps.size - 1], day) }
}

// The next day on which an aircraft enters or leaves the hangar, unless `end` comes first.
fn next_change(academy: Academy, visit_days: [Day], day: Day, end: Int) -> Int {
  proved require day < end
  claim day < result <= end
  claim every later: Day {
    if day <= later < result {
      bays_in_use(academy, visit_days, later) == bays_in_use(academy, visit_days, day)
    }
  }

  var next = end
  for aircraft in academy.fleet {
    if aircraft.back_on is some(back_on) and day < back_on { next = min(next, back_on) }
  }

  for first in visit_days {
    change = if day < first { Int(first) } else { first + academy.hangar.inspection_days }
    if day < change { next = min(next, change) }
  }

  next
}

// The days in `first..end`. Days are taken in runs, since lessons may be thousands of years apart.
data Run { first: Int, end: Int }

// The days on which every bay is taken.
pub type FullDays { runs: List<Run> }

spec fn overlap(runs: [Run], first: Int, end: Int) -> Int {
  runs.sum(run => max(0, min(run.end, end) - max(run.first, first)))
}

pub spec fn FullDays.cover(
  self,
  academy: Academy,
  steps: [Step],
  first_day: Int,
  end: Int,
) -> Bool {
  every from: Int, to: Int {
    if first_day <= from {
      overlap(@runs, from, to) == rules.full_days(academy, steps, from, min(to, end))
    }
  }
}

pub fn FullDays.new(academy: Academy, steps: [Step], first_day: Day, last_day: Day) -> FullDays {
  claim result.cover(academy, steps, first_day, last_day + 1)

  visit_days = steps.filter_map(step => visit_day(step))
  var full = FullDays { runs: [] }, day: Int = first_day
  while day <= last_day {
    invariant first_day <= day <= max(first_day, last_day + 1)
    invariant full.cover(academy, steps, first_day, day)

    end = next_change(academy, visit_days, day, last_day + 1)
    is_full = bays_in_use(academy, visit_days, day) >= academy.hangar.bays
    prove every later in day..end {
      (rules.bays_in_use(academy, steps, later) >= academy.hangar.bays) == is_full
    } by {
      visits_are_counted(academy, steps, later)
    }

    prove every from: Int, to: Int {
      rules.full_days(academy, steps, from, min(to, end))
        == rules.full_days(academy, steps, from, min(to, day))
          + if is_full { max(0, min(end, to) - max(day, from)) } else { 0 }
    } by {
      runs_add_up(academy, steps, from, min(to, end), day, is_full)
    }

    if is_full { full.runs.push(Run { first: day, end }) }
    day = end
  }

  full
}

// How many of these days are in `first..end`.
pub fn FullDays.count(self, first: Int, end: Int) -> Int {
  claim result == overlap(@runs, first, end)

  @runs.sum(run => max(0, min(run.end, end) - max(run.first, first)))
}

proof fn runs_add_up(academy: Academy, steps: [Step], from: Int, to: Int, day: Int, is_full: Bool) {
  require every later in day..to {
    (rules.bays_in_use(academy, steps, later) >= academy.hangar.bays) == is_full
  }

  claim rules.full_days(academy, steps, from, to)
    == rules.full_days(academy, steps, from, min(to, day))
      + if is_full { max(0, to - max(day, from)) } else { 0 }
  decreases to - day

  if to > day and to > from { runs_add_up(academy, steps, from, to - 1, day, is_full) }
}
