// Suggests which aircraft should get the bays, other than those with the least left.
part of draft

// A turn is as long as a visit. A lesson counts for less with each turn that it could wait.
const turns_ahead = 4
const turn_discount = 0.25

// How many rivals for the last bay are worth a forecast each.
const most_rivals = 4

// The aircraft whose visit would fit in this slot if it had a bay, in their usual order.
fn Draft.entrants(self, setting: Setting, day: Day, slot: Slot) -> List<Size> {
  proved require @has_fleet_of(setting) and is_in_term(setting.academy, day)
  proved require slot.is_for(setting.academy, day)
  claim every aircraft in result { aircraft < @logbooks.size }

  @queue(setting, day)
    .filter(aircraft => is_clear(setting.academy.fleet[aircraft], day, slot.end * minutes_per_day))
}

// The days of the lessons that have the same matches, in order.
data Demand { matches: List<Size>, days: List<Day> = [], priority_days: List<Day> = [] }

spec fn demands_fit(academy: Academy, demands: [Demand]) -> Bool {
  every demand in demands {
    every aircraft in demand.matches { aircraft < academy.fleet.size }
  }
}

fn demands_of(academy: Academy, matches: [List<Size>], marks: Marks) -> List<Demand> {
  proved require rules.matches_fit(academy, matches)
  claim demands_fit(academy, result)

  var demands = Map<List<Size>, Demand>()
  for number, lesson in academy.lessons {
    edit demand =
      demands.get_or_insert_by(matches[number], () => Demand { matches: matches[number] })
    demand.days.push(lesson.day)
    if marks.has(number) { demand.priority_days.push(lesson.day) }
  }

  demands.values()
}

// How much the lessons on these days count for, once a visit that begins today is over.
fn urgency(days: [Day], today: Day, end: Int) -> F64 {
  proved require today < end <= Int.max_value() / 2

  var total = 0.0
  for turn in 0..turns_ahead {
    first = days.partition_point(day => (day - end).floor_div(end - today) < turn)
    next = days.partition_point(day => (day - end).floor_div(end - today) <= turn)
    total += F64(next - first) * turn_discount.powi(turn)
  }

  total
}

// What each aircraft would be wanted for once it's out: the priority lessons, and all the lessons,
// whose every match is grounded.
fn needs(setting: Setting, day: Day, slot: Slot, is_grounded: [Bool]) -> List<(F64, F64)> {
  proved require slot.is_for(setting.academy, day)
  proved require is_grounded.size == setting.academy.fleet.size
  claim result.size == is_grounded.size

  var needs = List.filled(is_grounded.size, (0.0, 0.0))
  for demand in setting.demands {
    if not demand.matches.all(aircraft => is_grounded[aircraft]) { continue }
    priority = urgency(demand.priority_days, day, slot.end)
    all = urgency(demand.days, day, slot.end)
    for aircraft in demand.matches {
      needs[aircraft].0 += priority
      needs[aircraft].1 += all
    }
  }

  needs
}

// If more aircraft are due than there are bays for, this chooses those that are needed most.
pub fn Draft.most_needed(self, setting: Setting, agenda: Agenda) -> List<Size> {
  proved require @is_ready_for(setting, agenda)

  slot = agenda.slot else return []
  free_bays = @free_bays(setting.academy.hangar, slot)
  if free_bays <= 0 or not @has_due_aircraft(setting) { return [] }
  var waiting = @entrants(setting, agenda.day, slot).filter(aircraft => @is_due(setting, aircraft))
  if waiting.size <= free_bays { return [] }

  var is_grounded = List.filled_by(@logbooks.size, aircraft => @is_due(setting, aircraft))
  var chosen = List<Size>()
  for _ in 0..free_bays {
    invariant every aircraft in waiting { aircraft < @logbooks.size }

    wanted = needs(setting, agenda.day, slot, is_grounded)
    at = waiting.find_min_by(aircraft => (-wanted[aircraft].0, -wanted[aircraft].1)) else break
    aircraft = waiting.remove(at)
    chosen.push(aircraft)
    is_grounded[aircraft] = false
  }

  chosen
}

// Some other aircraft to send in, for a forecast to judge. Each list gives the last bay to one
// that's due and was passed over, or to one that doesn't count in the stagger and so never goes in
// early.
pub fn Draft.rival_intakes(self, setting: Setting, agenda: Agenda) -> List<List<Size>> {
  proved require @is_ready_for(setting, agenda)

  slot = agenda.slot else return []
  free_bays = @free_bays(setting.academy.hangar, slot)
  if free_bays <= 0 { return [] }
  needed = @most_needed(setting, agenda)
  chosen = @visitors(setting, agenda, :no_aircraft, needed)
  weights = setting.weights_on(agenda.day)
  rivals = @entrants(setting, agenda.day, slot).filter(
    aircraft => not chosen.has(aircraft)
      and (@is_due(setting, aircraft) or weights[aircraft] == 0.0)
  )

  rivals.first_items(most_rivals).map(rival => needed.first_items(free_bays - 1) + [rival])
}
