// A plan that's being built a day at a time, and the ways to plan its next day.
import ./academy { Academy, Day, Lesson }
import ./plan { Logbook, Step }

// What every draft plans for.
pub data Setting { academy: read Academy, matches: [List<Size>], reserves: List<Int> }

pub fn Setting.new(academy: Academy, matches: [List<Size>]) -> Setting {
  Setting { academy, matches, reserves: plan.reserves(academy, matches) }
}

// A day and the positions of its lessons, which may be none.
pub data Agenda { day: Day, first_lesson: Size, end_lesson: Size }

// How many aircraft that aren't due yet may take a free bay.
pub type EarlyVisits = no_aircraft | one_aircraft | every_bay

// Which lessons choose their aircraft first.
pub type Order = earliest | fewest_matches

// Which aircraft a lesson chooses.
pub type Preference = above_its_target | nearest_due | furthest_from_due

pub data Tactic { early_visits: EarlyVisits, order: Order, preference: Preference }

pub data Draft {
  logbooks: List<Logbook>,
  bays_free_on: List<Int>,  // one for each aircraft in the hangar
  cancellations: Int = 0,
  waits: Int = 0,  // how many times an aircraft that was due has found the hangar full
  intervals_given_up: F64 = 0.0,  // Each visit adds the share of its interval that went unflown.
}

pub fn Draft.new(academy: Academy) -> Draft {
  Draft {
    logbooks: academy.fleet.map(aircraft => Logbook(aircraft)),
    bays_free_on: academy.fleet.filter_map(aircraft => aircraft.back_on.map(day => Int(day))),
  }
}

fn Draft.share_left(self, setting: Setting, aircraft: Size) -> F64 {
  F64(@logbooks[aircraft].minutes_left()) / F64(setting.academy.fleet[aircraft].interval)
}

// The aircraft that have a lesson to fly, starting with the one that's nearest its inspection.
fn Draft.ranking(self, setting: Setting) -> List<Size> {
  var ranking = List<Size>()
  for aircraft, reserve in setting.reserves {
    if reserve > 0 { ranking.push(aircraft) }
  }

  ranking.sort_by(aircraft => @share_left(setting, aircraft))
  ranking
}

// In a staggered fleet, the shares of their intervals that the aircraft have left are spread evenly
// from 0 to 1. This gives each aircraft the share that suits its rank.
fn Draft.targets(self, setting: Setting) -> List<F64> {
  ranking = @ranking(setting)
  var targets = List.filled_by(@logbooks.size, aircraft => @share_left(setting, aircraft))
  for rank, aircraft in ranking { targets[aircraft] = (F64(rank) + 0.5) / F64(ranking.size) }
  targets
}

// This is 0 for a perfectly staggered fleet, and grows as inspections bunch up.
pub fn Draft.bunching(self, setting: Setting) -> F64 {
  var total = 0.0
  for aircraft, target in @targets(setting) {
    total += (@share_left(setting, aircraft) - target).powi(2)
  }

  total
}

fn Draft.fill_hangar(
  edit self,
  setting: Setting,
  day: Day,
  early_visits: EarlyVisits,
) -> List<Step> {
  hangar = setting.academy.hangar
  @bays_free_on.retain(free_on => free_on > day)
  var early_left: Int = match early_visits {
    :no_aircraft => 0
    :one_aircraft => 1
    :every_bay => hangar.bays
  }

  var queue = List<Size>()
  for aircraft, logbook in @logbooks {
    if logbook.free_day() <= day { queue.push(aircraft) }
  }

  queue.sort_by(aircraft => (not @is_due(setting, aircraft), @share_left(setting, aircraft)))

  var visits = List<Step>()
  for aircraft in queue {
    if @bays_free_on.size >= hangar.bays {
      if @is_due(setting, aircraft) { @waits += 1 }
      continue
    }

    share_left = @share_left(setting, aircraft)
    if not @is_due(setting, aircraft) {
      // There's nothing to gain if the aircraft is fresh, or has no lesson to fly.
      if early_left == 0 or share_left >= 1.0 or setting.reserves[aircraft] == 0 { continue }
      early_left -= 1
    }

    @intervals_given_up += max(0.0, share_left)
    @logbooks[aircraft].inspect(setting.academy.fleet[aircraft], hangar, day)
    @bays_free_on.push(day + hangar.inspection_days)
    visits.push(:inspect(aircraft, day))
  }

  visits
}

fn Draft.is_due(self, setting: Setting, aircraft: Size) -> Bool {
  @logbooks[aircraft].minutes_left() < setting.reserves[aircraft]
}

// When an aircraft is taken during one day. A Logbook can't say, since lessons may choose out of
// order.
data Bookings { free_from: Int, flights: List<(Int, Int)> = [] }

fn Bookings.has_room_for(self, lesson: Lesson) -> Bool {
  @free_from <= lesson.start()
    and @flights.all(((start, end)) => end <= lesson.start() or lesson.end() <= start)
}

fn Draft.assign(edit self, setting: Setting, agenda: Agenda, tactic: Tactic) -> List<Step> {
  var steps = List<Step>(), turns = List<Size>()
  for number in agenda.first_lesson..agenda.end_lesson {
    steps.push(:cancel(number))
    turns.push(number)
  }

  if tactic.order is :fewest_matches { turns.sort_by_int(number => setting.matches[number].size) }

  targets = @targets(setting)
  var bookings = @logbooks.map(logbook => Bookings { free_from: logbook.free_at })
  for number in turns {
    lesson = setting.academy.lessons[number]
    var chosen: Size? = none, best_appeal = -F64.infinity()
    for aircraft in setting.matches[number] {
      if @logbooks[aircraft].minutes_left() < lesson.minutes { continue }
      appeal = match tactic.preference {
        :above_its_target => @share_left(setting, aircraft) - targets[aircraft]
        :nearest_due => -@share_left(setting, aircraft)
        :furthest_from_due => @share_left(setting, aircraft)
      }

      if appeal > best_appeal and bookings[aircraft].has_room_for(lesson) {
        chosen = aircraft
        best_appeal = appeal
      }
    }

    if chosen is some(aircraft) {
      @logbooks[aircraft].fly(lesson)
      bookings[aircraft].flights.push((lesson.start(), lesson.end()))
      steps[number - agenda.first_lesson] = :fly(number, aircraft)
    } else {
      @cancellations += 1
    }
  }

  steps
}

// Adds a day to the draft, and returns that day's steps.
pub fn Draft.plan_day(edit self, setting: Setting, agenda: Agenda, tactic: Tactic) -> List<Step> {
  visits = @fill_hangar(setting, agenda.day, tactic.early_visits)
  visits + @assign(setting, agenda, tactic)
}
