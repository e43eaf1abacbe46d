// A plan that's being built a day at a time, and the ways to plan its next day. A day's visits are
// settled first, in draft_queue.stet, and then its flights, in draft_flights.stet.
part draft_flights, draft_queue, draft_rules, draft_stagger

import ./academy { Academy, Aircraft, Day, Hangar, Lesson, Marks, minutes_per_day }
import ./bookings { is_clear }
import ./moves
import ./occupancy { Slot }
import ./plan { Logbook, Losses, Step, losses_of }
import ./rules
import ./schedule { Schedule }
import ./workload { Workload }

// What every draft plans for.
pub type Setting {
  pub readonly academy: read Academy,
  pub readonly matches: [List<Size>],
  pub readonly marks: read Marks,
  reserves: List<Int>,
  workload: Workload,
  demands: List<Demand>,
}
  claim rules.matches_fit(@academy, @matches)
  claim @reserves.size == @academy.fleet.size and @workload.fits(@academy)
  claim demands_fit(@academy, @demands)

pub fn Setting.new(academy: Academy, matches: [List<Size>], marks: Marks) -> Setting {
  proved require rules.matches_fit(academy, matches)

  Setting {
    academy,
    matches,
    marks,
    reserves: plan.reserves(academy, matches),
    workload: Workload(academy, matches),
    demands: demands_of(academy, matches, marks),
  }
}

// How much each aircraft counts in the stagger, from 0 to 1.
fn Setting.weights_on(self, day: Day) -> [F64] {
  proved require is_in_term(@academy, day)
  claim result.size == @academy.fleet.size

  @workload.weights_on(@academy, day)
}

// A day and the positions of its lessons, which may be none. It has a slot if the hangar is open.
pub data Agenda { day: Day, first_lesson: Size, end_lesson: Size, slot: Slot? }

pub fn Agenda.has(self, lesson: Size) -> Bool { @first_lesson <= lesson < @end_lesson }

// How many aircraft that aren't due yet may take a free bay.
pub type EarlyVisits = no_aircraft | one_aircraft | every_bay

// Which lessons choose their aircraft first.
pub type Order = earliest | fewest_matches | shortest | first_to_land

// Which aircraft a lesson chooses.
pub type Preference = above_its_target | nearest_due | furthest_from_due

pub data Tactic {
  early_visits: EarlyVisits,
  order: Order,
  preference: Preference,
  is_priority_first: Bool = false,  // The order then only applies within each kind of lesson.
  makes_moves: Bool = false,  // Lessons are then moved to other aircraft, to save canceled ones.
}

// This gives no thought to staggering, and keeps as many aircraft flying as it can.
pub const cautious = Tactic {
  early_visits: :no_aircraft,
  order: :fewest_matches,
  preference: :furthest_from_due,
  is_priority_first: true,
}

// A lesson's turn to choose. If it names an aircraft, it takes no other.
pub data Turn { lesson: Size, aircraft: Size? = none }

// What to try on one day, ahead of the tactic. A wish that doesn't fit is passed over.
pub data Wishes {
  // These aircraft go ahead of the others in the queue for the hangar, though never ahead of a due
  // one if they aren't due themselves.
  first_in: List<Size> = [],
  first_turns: List<Turn> = [],
}

pub data Draft {
  logbooks: List<Logbook>,
  bays_free_on: List<Int>,  // one for each aircraft in the hangar, unless it's booked there
  losses: Losses = Losses {},
  waits: F64 = 0.0,  // how many times an aircraft that was due has found the hangar full
  intervals_given_up: F64 = 0.0,  // Each visit adds the share of its interval that went unflown.
  steps: ProofOnly<List<Step>> = proof_only([]),
}

pub fn Draft.new(academy: Academy) -> Draft {
  claim result.steps == [] and result.losses == Losses {}
  claim every day: Day { result.follows_its_steps(academy, day) } by {
    returns_are_counted(academy.fleet)
  }

  Draft {
    logbooks: academy.fleet.map(aircraft => Logbook(aircraft)),
    bays_free_on: academy.fleet.filter_map(aircraft => aircraft.back_on.map(day => Int(day))),
  }
}

// Adds a day to the draft, and returns that day's steps.
pub fn Draft.plan_day(
  edit self,
  setting: Setting,
  agenda: Agenda,
  tactic: Tactic,
  wishes: Wishes = Wishes {},
) -> List<Step> {
  proved require @is_ready_for(setting, agenda)
  proved require every turn in wishes.first_turns { agenda.has(turn.lesson) }
  claim @steps == old @steps + result
  claim @has_planned(setting, agenda)

  slot = agenda.slot else return @plan_flights(setting, agenda, tactic, wishes.first_turns)
  visits = @fill_hangar(setting, agenda.day, slot, tactic.early_visits, wishes.first_in)
  visits + @plan_flights(setting, agenda, tactic, wishes.first_turns)
}
