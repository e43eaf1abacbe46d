// The queue for the hangar: who is in it, in what order, and who gets a bay. A caller can put some
// aircraft `first_in`, and the end of this file suggests which.
part of draft

fn Draft.is_due(self, setting: Setting, aircraft: Size) -> Bool {
  proved require @has_fleet_of(setting) and aircraft < @logbooks.size

  @logbooks[aircraft].minutes_left() < setting.reserves[aircraft]
}

pub fn Draft.has_due_aircraft(self, setting: Setting) -> Bool {
  proved require @has_fleet_of(setting)

  any aircraft in 0..@logbooks.size { @is_due(setting, aircraft) }
}

// How many more visits would have a bay throughout this slot.
fn Draft.free_bays(self, hangar: Hangar, slot: Slot) -> Int {
  claim every peak in slot.peaks {
    peak.booked_bays + @bays_free_on.count(free_on => free_on > peak.day) + result <= hangar.bays
  }

  var most_in_use = 0
  for peak in slot.peaks {
    in_use = peak.booked_bays + @bays_free_on.count(free_on => free_on > peak.day)
    most_in_use = max(most_in_use, in_use)
  }

  hangar.bays - most_in_use
}

// The aircraft whose visit would fit in this slot, in the order that they're offered a bay.
fn Draft.queue(self, setting: Setting, day: Day, slot: Slot, first_in: [Size] = []) -> List<Size> {
  proved require @has_fleet_of(setting) and is_in_term(setting.academy, day)
  proved require slot.is_for(setting.academy, day)
  claim result.all_distinct(queued => queued)
  claim every queued in result { @could_go_in(setting, day, slot, queued) }

  var queue = List<Size>()
  for aircraft, logbook in @logbooks {
    invariant queue.all_distinct(queued => queued)
    invariant every queued in queue {
      queued < aircraft and @could_go_in(setting, day, slot, queued)
    }

    if logbook.free_day() <= day
        and is_clear(setting.academy.fleet[aircraft], day, slot.end * minutes_per_day) {
      queue.push(aircraft)
    }
  }

  // An early visit is for the stagger's sake, so an aircraft that doesn't count in it comes last.
  weights = setting.weights_on(day)
  queue.sort_by(
    aircraft => (
      not @is_due(setting, aircraft),
      not first_in.has(aircraft),
      not @is_due(setting, aircraft) and weights[aircraft] == 0.0,
      @share_left(setting, aircraft),
    )
  )

  queue
}

fn Draft.fill_hangar(
  edit self,
  setting: Setting,
  day: Day,
  slot: Slot,
  early_visits: EarlyVisits,
  first_in: [Size],
) -> List<Step> {
  proved require @is_sound(setting, day) and is_in_term(setting.academy, day)
  proved require slot.is_for(setting.academy, day)
  claim @steps == old @steps + result
  claim @is_sound(setting, day) and @losses == old @losses
  claim rules.lessons_settled(@steps) == rules.lessons_settled(old @steps)

  hangar = setting.academy.hangar
  @bays_free_on.retain(free_on => free_on > day)
  var early_left: Int = match early_visits {
    :no_aircraft => 0
    :one_aircraft => 1
    :every_bay => hangar.bays
  }

  queue = @queue(setting, day, slot, first_in)
  free_bays = @free_bays(hangar, slot)
  proof occupancy.peaks_are_fullest(setting.academy, @steps, day, slot, free_bays)
  var visits = List<Step>()
  for at, aircraft in queue {
    invariant @steps == old @steps + visits
    invariant @is_sound(setting, day)
    invariant rules.lessons_settled(@steps) == rules.lessons_settled(old @steps)
    invariant rules.has_free_bays(setting.academy, @steps, day, free_bays - visits.size)
    invariant every later in at..queue.size { @could_go_in(setting, day, slot, queue[later]) }

    if visits.size >= free_bays {
      if @is_due(setting, aircraft) { @waits += 1.0 }
      continue
    }

    share_left = @share_left(setting, aircraft)
    if not @is_due(setting, aircraft) {
      // There's nothing to gain if the aircraft is fresh, or has no lesson to fly.
      if share_left >= 1.0 or setting.reserves[aircraft] == 0 { continue }
      if not first_in.has(aircraft) {
        if early_left == 0 { continue }
        early_left -= 1
      }
    }

    proof rules.flying_takes_time(setting.academy, setting.matches, @steps, aircraft)
    prove rules.is_allowed(setting.academy, setting.matches, @steps, :inspect(aircraft, day))
    @intervals_given_up += max(0.0, share_left)
    @logbooks[aircraft].inspect(setting.academy.fleet[aircraft], slot.end)
    @bays_free_on.push(slot.end)
    visits.push(:inspect(aircraft, day))
    @steps = proof_only(@steps + [:inspect(aircraft, day)])
  }

  visits
}

// The aircraft that `plan_day` would send to the hangar.
pub fn Draft.visitors(
  self,
  setting: Setting,
  agenda: Agenda,
  early_visits: EarlyVisits,
  first_in: [Size],
) -> List<Size> {
  proved require @is_ready_for(setting, agenda)

  slot = agenda.slot else return []
  var trial = copy self
  visits = trial.fill_hangar(setting, agenda.day, slot, early_visits, first_in)
  visits.filter_map(step => if step is :inspect(aircraft, _) { aircraft } else { none }).sorted()
}

// The days of the lessons that have the same matches, in order.
data Demand { matches: List<Size>, days: List<Day> = [], priority_days: List<Day> = [] }

spec fn demands_fit(academy: Academy, demands: [Demand]) -> Bool {
  every demand in demands {
    every aircraft in demand.matches { aircraft < academy.fleet.size }
  }
}

fn demands_of(academy: Academy, matches: [List<Size>], marks: Marks) -> List<Demand> {
  proved require rules.matches_fit(academy, matches)
  claim demands_fit(academy, result)

  var demands = Map<List<Size>, Demand>()
  for number, lesson in academy.lessons {
    edit demand =
      demands.get_or_insert_by(matches[number], () => Demand { matches: matches[number] })
    demand.days.push(lesson.day)
    if marks.has(number) { demand.priority_days.push(lesson.day) }
  }

  demands.values()
}

// The time after a visit is split into periods that are as long as it. A lesson counts for less
// with each period that it could wait.
const periods_ahead = 4
const period_discount = 0.25

// How much the lessons on these days count for, once a visit that begins today is over.
fn urgency(days: [Day], today: Day, end: Int) -> F64 {
  proved require today < end <= Int.max_value() / 2

  var total = 0.0
  for period in 0..periods_ahead {
    first = days.partition_point(day => (day - end).floor_div(end - today) < period)
    next = days.partition_point(day => (day - end).floor_div(end - today) <= period)
    total += F64(next - first) * period_discount.powi(period)
  }

  total
}

// The urgency of the priority lessons that wait for an aircraft, and of all those that do.
data Benefit { priority_lessons: F64 = 0.0, lessons: F64 = 0.0 }

// What each aircraft's visit would do for the lessons whose every match is grounded.
fn benefits(setting: Setting, day: Day, slot: Slot, is_grounded: [Bool]) -> List<Benefit> {
  proved require slot.is_for(setting.academy, day)
  proved require is_grounded.size == setting.academy.fleet.size
  claim result.size == is_grounded.size

  var benefits = List.filled(is_grounded.size, Benefit {})
  for demand in setting.demands {
    if not demand.matches.all(aircraft => is_grounded[aircraft]) { continue }
    priority = urgency(demand.priority_days, day, slot.end)
    all = urgency(demand.days, day, slot.end)
    for aircraft in demand.matches {
      benefits[aircraft].priority_lessons += priority
      benefits[aircraft].lessons += all
    }
  }

  benefits
}

// If more aircraft are due than there are bays for, this returns a `first_in` of those that the
// lessons need most.
pub fn Draft.most_needed(self, setting: Setting, agenda: Agenda) -> List<Size> {
  proved require @is_ready_for(setting, agenda)

  slot = agenda.slot else return []
  free_bays = @free_bays(setting.academy.hangar, slot)
  if free_bays <= 0 or not @has_due_aircraft(setting) { return [] }
  var waiting = @queue(setting, agenda.day, slot).filter(aircraft => @is_due(setting, aircraft))
  if waiting.size <= free_bays { return [] }

  var is_grounded = List.filled_by(@logbooks.size, aircraft => @is_due(setting, aircraft))
  var chosen = List<Size>()
  for _ in 0..free_bays {
    invariant every aircraft in waiting { aircraft < @logbooks.size }

    benefit = benefits(setting, agenda.day, slot, is_grounded)
    at = waiting.find_min_by(each => (-benefit[each].priority_lessons, -benefit[each].lessons))
      else break
    aircraft = waiting.remove(at)
    chosen.push(aircraft)
    is_grounded[aircraft] = false
  }

  chosen
}

// How many rivals for the last bay are worth a forecast each.
const most_rivals = 4

// Returns a `first_in` for each of some other queues, for a forecast to judge. Each gives the last
// bay to an aircraft that's due and was passed over, or to one that doesn't count in the stagger
// and so never goes in early.
pub fn Draft.rival_queues(self, setting: Setting, agenda: Agenda) -> List<List<Size>> {
  proved require @is_ready_for(setting, agenda)

  slot = agenda.slot else return []
  free_bays = @free_bays(setting.academy.hangar, slot)
  if free_bays <= 0 { return [] }
  needed = @most_needed(setting, agenda)
  chosen = @visitors(setting, agenda, :no_aircraft, needed)
  weights = setting.weights_on(agenda.day)
  rivals = @queue(setting, agenda.day, slot).filter(
    aircraft => not chosen.has(aircraft)
      and (@is_due(setting, aircraft) or weights[aircraft] == 0.0)
  )

  rivals.first_items(most_rivals).map(rival => needed.first_items(free_bays - 1) + [rival])
}
