// Works out how full a plan leaves the hangar.
import ./academy { Academy, Day }
import ./bookings
import ./calendar
import ./plan { Step }
import ./rules

// The days in `first..end`. Days are taken in runs, since lessons may be thousands of years apart.
pub data Run { first: Int, end: Int }

pub fn stay(academy: Academy, first: Day) -> Run {
  Run { first, end: calendar.visit_end(academy.hangar, first) }
}

// True if these stays take as many bays on each day as the visits in these steps do.
pub spec fn stays_follow(academy: Academy, steps: [Step], stays: [Run]) -> Bool {
  every day: Int {
    stays.count(run => run.first <= day < run.end)
      == steps.count(step => rules.is_in_hangar(academy, step, day))
  }
}

fn stays_of(academy: Academy, steps: [Step]) -> List<Run> {
  claim stays_follow(academy, steps, result)

  var stays = List<Run>()
  for step in steps {
    if step is :inspect(_, day) { stays.push(stay(academy, day)) }
  }

  stays
}

pub fn bays_in_use(academy: Academy, stays: [Run], day: Int) -> Int {
  bookings.bays_held(academy.fleet, day) + stays.count(run => run.first <= day < run.end)
}

// What a visit that begins on some day would take, whatever the plan. Its peaks are its first day,
// and each later one that has more booked bays than any before. Visits that began earlier only
// leave, so the hangar is fullest on one of those.
pub data Slot { end: Int, peaks: List<Peak> }
pub data Peak { day: Int, booked_bays: Size }

spec fn are_peaks(academy: Academy, peaks: [Peak], first: Int, end: Int) -> Bool {
  (every peak in peaks {
    first <= peak.day < end and peak.booked_bays == rules.booked_bays(academy.fleet, peak.day)
  })
    and every day in first..end {
      any peak in peaks {
        peak.day <= day and rules.booked_bays(academy.fleet, day) <= peak.booked_bays
      }
    }
}

pub spec fn Slot.is_for(self, academy: Academy, day: Day) -> Bool {
  rules.is_open(academy.hangar, day)
    and @end == rules.visit_end(academy.hangar, day)
    and are_peaks(academy, @peaks, day, @end)
}

pub fn slot_on(academy: Academy, first: Day) -> Slot? {
  claim if result is some(slot) {
    slot.is_for(academy, first)
  } else {
    not rules.is_open(academy.hangar, first)
  }

  if not calendar.is_open(academy.hangar, first) { return none }
  end = calendar.visit_end(academy.hangar, first)
  var peaks = List<Peak>(), day: Int = first
  while day < end {
    booked_bays = bookings.booked_bays(academy.fleet, day)
    if peaks.all(peak => peak.booked_bays < booked_bays) { peaks.push(Peak { day, booked_bays }) }
    day = bookings.next_change(academy.fleet, day, end)
  }

  Slot { end, peaks }
}

pub proof fn peaks_are_fullest(
  academy: Academy,
  steps: [Step],
  first: Day,
  slot: Slot,
  count: Int,
) {
  require slot.is_for(academy, first)
  require every step in steps {
    if step is :inspect(_, day) { day <= first }
  }

  claim rules.has_free_bays(academy, steps, first, count) == every peak in slot.peaks {
    rules.bays_in_use(academy, steps, peak.day) + count <= academy.hangar.bays
  }

  prove every day in first..slot.end {
    every peak in slot.peaks {
      if peak.day <= day and rules.booked_bays(academy.fleet, day) <= peak.booked_bays {
        rules.bays_in_use(academy, steps, day) <= rules.bays_in_use(academy, steps, peak.day)
      }
    }
  }
}

// The next day on which an aircraft enters or leaves the hangar, unless `end` comes first.
fn next_change(academy: Academy, stays: [Run], day: Day, end: Int) -> Int {
  proved require day < end
  claim day < result <= end
  claim every later: Day {
    if day <= later < result {
      bays_in_use(academy, stays, later) == bays_in_use(academy, stays, day)
    }
  }

  var next = bookings.next_change(academy.fleet, day, end)
  spec booking_change = next
  for at, aircraft in academy.fleet {
    invariant day < next <= booking_change
    invariant every other in academy.fleet[..at] {
      not (other.back_on is some(back_on) and day < back_on < next)
    }

    if aircraft.back_on is some(back_on) and day < back_on { next = min(next, back_on) }
  }

  spec fleet_change = next
  for run in stays {
    invariant day < next <= fleet_change

    change = if day < run.first { run.first } else { run.end }
    if day < change { next = min(next, change) }
  }

  next
}

// The days on which every bay is taken.
pub type FullDays { runs: List<Run> }

spec fn overlap(runs: [Run], first: Int, end: Int) -> Int {
  runs.sum(run => max(0, min(run.end, end) - max(run.first, first)))
}

pub spec fn FullDays.cover(
  self,
  academy: Academy,
  steps: [Step],
  first_day: Int,
  end: Int,
) -> Bool {
  every from: Int, to: Int {
    if first_day <= from {
      overlap(@runs, from, to) == rules.full_days(academy, steps, from, min(to, end))
    }
  }
}

pub fn FullDays.new(academy: Academy, steps: [Step], first_day: Day, last_day: Day) -> FullDays {
  claim result.cover(academy, steps, first_day, last_day + 1)

  stays = stays_of(academy, steps)
  var full = FullDays { runs: [] }, day: Int = first_day
  while day <= last_day {
    invariant first_day <= day <= max(first_day, last_day + 1)

    // The runs so far are just the full days before this one.
    invariant full.cover(academy, steps, first_day, day)

    end = next_change(academy, stays, day, last_day + 1)
    is_full = bays_in_use(academy, stays, day) >= academy.hangar.bays

    prove every from: Int, to: Int {
      rules.full_days(academy, steps, from, min(to, end))
        == rules.full_days(academy, steps, from, min(to, day))
          + if is_full { max(0, min(end, to) - max(day, from)) } else { 0 }
    } by {
      runs_add_up(academy, steps, from, min(to, end), day, is_full)
    }

    if is_full { full.runs.push(Run { first: day, end }) }
    day = end
  }

  full
}

// How many of these days are in `first..end`.
fn FullDays.count(self, first: Int, end: Int) -> Int {
  claim result == overlap(@runs, first, end)

  @runs.sum(run => max(0, min(run.end, end) - max(run.first, first)))
}

// The same, leaving out the days of this aircraft's own bookings. Only the claim needs `steps`.
pub fn FullDays.wait_of(
  self,
  academy: Academy,
  steps: [Step],
  aircraft: Size,
  first: Int,
  end: Int,
) -> Int {
  proved require every from: Int, to: Int {
    if first <= from and to <= end {
      overlap(@runs, from, to) == rules.full_days(academy, steps, from, to)
    }
  }

  claim result == rules.waiting_days(academy, steps, aircraft, first, end)

  var total = 0, day = first
  while bookings.next_booking(academy.fleet[aircraft], day) is some(next) and next.from < end {
    invariant first <= day
      and total == rules.waiting_days(academy, steps, aircraft, first, min(day, end))

    proof waits_add_up(
      academy,
      steps,
      aircraft,
      first,
      min(day, end),
      max(min(day, end), next.from),
      min(next.back_on, end),
    )
    total += @count(day, next.from)
    day = next.back_on
  }

  proof waits_add_up(academy, steps, aircraft, first, min(day, end), end, end)
  total + @count(day, end)
}

// The aircraft has no booking in `day..away`, and is booked for all of `away..end`.
proof fn waits_add_up(
  academy: Academy,
  steps: [Step],
  aircraft: Size,
  first: Int,
  day: Int,
  away: Int,
  end: Int,
) {
  require aircraft < academy.fleet.size and min(first, end) <= day <= away <= end
  require every later in day..end {
    rules.is_booked(academy.fleet[aircraft], later) == (away <= later)
  }

  claim rules.waiting_days(academy, steps, aircraft, first, end)
    == rules.waiting_days(academy, steps, aircraft, first, day)
      + rules.full_days(academy, steps, day, away)
  decreases end - day

  if day < end {
    waits_add_up(academy, steps, aircraft, first, day, min(away, end - 1), end - 1)
  }
}

proof fn runs_add_up(academy: Academy, steps: [Step], from: Int, to: Int, day: Int, is_full: Bool) {
  require every later in day..to {
    (rules.bays_in_use(academy, steps, later) >= academy.hangar.bays) == is_full
  }

  claim rules.full_days(academy, steps, from, to)
    == rules.full_days(academy, steps, from, min(to, day))
      + if is_full { max(0, to - max(day, from)) } else { 0 }
  decreases to - day

  if to > day and to > from { runs_add_up(academy, steps, from, to - 1, day, is_full) }
}
