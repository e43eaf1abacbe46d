// A plan that's being built a day at a time, and the ways to plan its next day.
part draft_flights, draft_queue, draft_rules

import ./academy { Academy, Aircraft, Day, Hangar, Lesson, Marks, minutes_per_day }
import ./bookings { is_clear }
import ./moves
import ./occupancy { Slot }
import ./plan { Logbook, Losses, Step, losses_of }
import ./rules
import ./schedule { Schedule }
import ./workload { Workload }

// What every draft plans for.
pub type Setting {
  pub readonly academy: read Academy,
  pub readonly matches: [List<Size>],
  pub readonly marks: read Marks,
  reserves: List<Int>,
  workload: Workload,
  demands: List<Demand>,
}
  claim rules.matches_fit(@academy, @matches)
  claim @reserves.size == @academy.fleet.size and @workload.fits(@academy)
  claim demands_fit(@academy, @demands)

pub fn Setting.new(academy: Academy, matches: [List<Size>], marks: Marks) -> Setting {
  proved require rules.matches_fit(academy, matches)

  Setting {
    academy,
    matches,
    marks,
    reserves: plan.reserves(academy, matches),
    workload: Workload(academy, matches),
    demands: demands_of(academy, matches, marks),
  }
}

// How much each aircraft counts in the stagger, from 0 to 1.
fn Setting.weights_on(self, day: Day) -> [F64] {
  proved require is_in_term(@academy, day)
  claim result.size == @academy.fleet.size

  @workload.weights_on(@academy, day)
}

// A day and the positions of its lessons, which may be none. It has a slot if the hangar is open.
pub data Agenda { day: Day, first_lesson: Size, end_lesson: Size, slot: Slot? }

pub fn Agenda.has(self, lesson: Size) -> Bool { @first_lesson <= lesson < @end_lesson }

// How many aircraft that aren't due yet may take a free bay.
pub type EarlyVisits = no_aircraft | one_aircraft | every_bay

// Which lessons choose their aircraft first.
pub type Order = earliest | fewest_matches | shortest | first_to_land

// Which aircraft a lesson chooses.
pub type Preference = above_its_target | nearest_due | furthest_from_due

pub data Tactic {
  early_visits: EarlyVisits,
  order: Order,
  preference: Preference,
  is_priority_first: Bool = false,  // The order then only applies within each kind of lesson.
  makes_moves: Bool = false,  // Lessons are then moved to other aircraft, to save canceled ones.
}

// This gives no thought to staggering, and keeps as many aircraft flying as it can.
pub const cautious = Tactic {
  early_visits: :no_aircraft,
  order: :fewest_matches,
  preference: :furthest_from_due,
  is_priority_first: true,
}

// A lesson's turn to choose. If it names an aircraft, it takes no other.
pub data Turn { lesson: Size, aircraft: Size? = none }

// What to try on one day, ahead of the tactic. A wish that doesn't fit is passed over.
pub data Wishes { visits: List<Size> = [], turns: List<Turn> = [] }

pub data Draft {
  logbooks: List<Logbook>,
  bays_free_on: List<Int>,  // one for each aircraft in the hangar, unless it's booked there
  losses: Losses = Losses {},
  waits: F64 = 0.0,  // how many times an aircraft that was due has found the hangar full
  intervals_given_up: F64 = 0.0,  // Each visit adds the share of its interval that went unflown.
  steps: ProofOnly<List<Step>> = proof_only([]),
}

pub fn Draft.new(academy: Academy) -> Draft {
  claim result.steps == [] and result.losses == Losses {}
  claim every day: Day { result.follows_its_steps(academy, day) } by {
    returns_are_counted(academy.fleet)
  }

  Draft {
    logbooks: academy.fleet.map(aircraft => Logbook(aircraft)),
    bays_free_on: academy.fleet.filter_map(aircraft => aircraft.back_on.map(day => Int(day))),
  }
}

fn Draft.share_left(self, setting: Setting, aircraft: Size) -> F64 {
  proved require @has_fleet_of(setting) and aircraft < @logbooks.size

  setting.academy.fleet[aircraft].share_of_interval(@logbooks[aircraft].minutes_left())
}

// The aircraft that count in the stagger, starting with the one that's nearest its inspection.
fn Draft.ranking(self, setting: Setting, weights: [F64]) -> List<Size> {
  proved require @has_fleet_of(setting) and weights.size == @logbooks.size
  claim every aircraft in result { aircraft < @logbooks.size }

  var ranking = List<Size>()
  for aircraft, weight in weights {
    if weight > 0.0 { ranking.push(aircraft) }
  }

  ranking.sort_by(aircraft => @share_left(setting, aircraft))
  ranking
}

// In a staggered fleet, the shares of their intervals that the aircraft have left are spread evenly
// from 0 to 1. This gives each aircraft the share that suits its rank, and takes up as much of
// that range as its weight calls for.
fn Draft.targets(self, setting: Setting, weights: [F64]) -> List<F64> {
  proved require @has_fleet_of(setting) and weights.size == @logbooks.size
  claim result.size == @logbooks.size

  total = weights.sum()
  var targets = List.filled_by(@logbooks.size, aircraft => @share_left(setting, aircraft))
  var below = 0.0
  for aircraft in @ranking(setting, weights) {
    targets[aircraft] = (below + weights[aircraft] / 2.0) / total
    below += weights[aircraft]
  }

  targets
}

// This is 0 for a perfectly staggered fleet, and grows as inspections bunch up.
pub fn Draft.bunching(self, setting: Setting, day: Day) -> F64 {
  proved require @has_fleet_of(setting) and is_in_term(setting.academy, day)

  weights = setting.weights_on(day)
  var total = 0.0
  for aircraft, target in @targets(setting, weights) {
    total += weights[aircraft] * (@share_left(setting, aircraft) - target).powi(2)
  }

  total
}

// How many more visits would have a bay throughout this slot.
fn Draft.free_bays(self, hangar: Hangar, slot: Slot) -> Int {
  claim every peak in slot.peaks {
    peak.booked_bays + @bays_free_on.count(free_on => free_on > peak.day) + result <= hangar.bays
  }

  var most_in_use = 0
  for peak in slot.peaks {
    in_use = peak.booked_bays + @bays_free_on.count(free_on => free_on > peak.day)
    most_in_use = max(most_in_use, in_use)
  }

  hangar.bays - most_in_use
}

// The aircraft that are free as this day begins, in the order that they're offered a bay.
fn Draft.queue(self, setting: Setting, day: Day, wished: [Size] = []) -> List<Size> {
  proved require @has_fleet_of(setting) and is_in_term(setting.academy, day)
  claim result.all_distinct(queued => queued)
  claim every queued in result {
    queued < @logbooks.size and @logbooks[queued].free_at <= day * minutes_per_day
  }

  var queue = List<Size>()
  for aircraft, logbook in @logbooks {
    invariant queue.all_distinct(queued => queued)
    invariant every queued in queue {
      queued < aircraft and @logbooks[queued].free_at <= day * minutes_per_day
    }

    if logbook.free_day() <= day { queue.push(aircraft) }
  }

  // An early visit is for the stagger's sake, so an aircraft that doesn't count in it comes last.
  weights = setting.weights_on(day)
  queue.sort_by(
    aircraft => (
      not @is_due(setting, aircraft),
      not wished.has(aircraft),
      not @is_due(setting, aircraft) and weights[aircraft] == 0.0,
      @share_left(setting, aircraft),
    )
  )

  queue
}

fn Draft.fill_hangar(
  edit self,
  setting: Setting,
  day: Day,
  slot: Slot,
  early_visits: EarlyVisits,
  wished: [Size],
) -> List<Step> {
  proved require @is_sound(setting, day) and is_in_term(setting.academy, day)
  proved require slot.is_for(setting.academy, day)
  claim @steps == old @steps + result
  claim @is_sound(setting, day) and @losses == old @losses
  claim rules.lessons_settled(@steps) == rules.lessons_settled(old @steps)

  hangar = setting.academy.hangar
  @bays_free_on.retain(free_on => free_on > day)
  var early_left: Int = match early_visits {
    :no_aircraft => 0
    :one_aircraft => 1
    :every_bay => hangar.bays
  }

  queue = @queue(setting, day, wished)
  free_bays = @free_bays(hangar, slot)
  proof occupancy.peaks_are_fullest(setting.academy, @steps, day, slot, free_bays)
  var visits = List<Step>()
  for at, aircraft in queue {
    invariant @steps == old @steps + visits
    invariant @is_sound(setting, day)
    invariant rules.lessons_settled(@steps) == rules.lessons_settled(old @steps)
    invariant rules.has_free_bays(setting.academy, @steps, day, free_bays - visits.size)
    invariant every later in at..queue.size {
      @logbooks[queue[later]].free_at <= day * minutes_per_day
    }

    if not is_clear(setting.academy.fleet[aircraft], day, slot.end * minutes_per_day) { continue }
    if visits.size >= free_bays {
      if @is_due(setting, aircraft) { @waits += 1.0 }
      continue
    }

    share_left = @share_left(setting, aircraft)
    if not @is_due(setting, aircraft) {
      // There's nothing to gain if the aircraft is fresh, or has no lesson to fly.
      if share_left >= 1.0 or setting.reserves[aircraft] == 0 { continue }
      if not wished.has(aircraft) {
        if early_left == 0 { continue }
        early_left -= 1
      }
    }

    proof rules.flying_takes_time(setting.academy, setting.matches, @steps, aircraft)
    prove rules.is_allowed(setting.academy, setting.matches, @steps, :inspect(aircraft, day))
    @intervals_given_up += max(0.0, share_left)
    @logbooks[aircraft].inspect(setting.academy.fleet[aircraft], slot.end)
    @bays_free_on.push(slot.end)
    visits.push(:inspect(aircraft, day))
    @steps = proof_only(@steps + [:inspect(aircraft, day)])
  }

  visits
}

// The aircraft that `plan_day` would send to the hangar.
pub fn Draft.visitors(
  self,
  setting: Setting,
  agenda: Agenda,
  early_visits: EarlyVisits,
  wished: [Size] = [],
) -> List<Size> {
  proved require @is_ready_for(setting, agenda)

  slot = agenda.slot else return []
  var trial = copy self
  visits = trial.fill_hangar(setting, agenda.day, slot, early_visits, wished)
  visits.filter_map(step => if step is :inspect(aircraft, _) { aircraft } else { none }).sorted()
}

fn Draft.is_due(self, setting: Setting, aircraft: Size) -> Bool {
  proved require @has_fleet_of(setting) and aircraft < @logbooks.size

  @logbooks[aircraft].minutes_left() < setting.reserves[aircraft]
}

pub fn Draft.has_due_aircraft(self, setting: Setting) -> Bool {
  proved require @has_fleet_of(setting)

  any aircraft in 0..@logbooks.size { @is_due(setting, aircraft) }
}

// Adds a day to the draft, and returns that day's steps.
pub fn Draft.plan_day(
  edit self,
  setting: Setting,
  agenda: Agenda,
  tactic: Tactic,
  wishes: Wishes = Wishes {},
) -> List<Step> {
  proved require @is_ready_for(setting, agenda)
  proved require every turn in wishes.turns { agenda.has(turn.lesson) }
  claim @steps == old @steps + result
  claim @has_planned(setting, agenda)

  slot = agenda.slot else return @plan_flights(setting, agenda, tactic, wishes.turns)
  visits = @fill_hangar(setting, agenda.day, slot, tactic.early_visits, wishes.visits)
  visits + @plan_flights(setting, agenda, tactic, wishes.turns)
}
