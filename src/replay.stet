// Carries out a plan step by step, and refuses it if it breaks a rule. The old plan and the new one
// both come through here, so neither planner has to be trusted.
import ./academy { Academy, minutes_per_day }
import ./bookings { is_clear }
import ./occupancy { Run, bays_in_use, stays_follow }
import ./plan { Logbook, Step }
import ./rules

pub table Fault     | text: Str {
  out_of_turn       | "a lesson is skipped, repeated or unknown"
  no_such_aircraft  | "the aircraft doesn't exist"
  not_matched       | "the aircraft isn't equipped for the lesson"
  busy              | "the aircraft is in the air or in the hangar"
  booked            | "the aircraft is booked for other work"
  past_limit        | "the flight would take the aircraft past its inspection limit"
  visit_in_the_past | "the visit is before the first lesson's day, or before an earlier visit"
  visit_too_late    | "the visit is after the last lesson's day"
  hangar_closed     | "the visit begins on a closed day"
  hangar_full       | "the hangar is full"
  unfinished        | "the plan ends before the lessons do"
}

pub data Refusal { step: Size, fault: Fault }

// A plan that has been carried out, and the state that it leaves each aircraft in.
pub type Replay { pub readonly steps: List<Step>, pub readonly logbooks: List<Logbook> }

// True if this replay has just these steps, and each logbook is as they leave it.
pub spec fn Replay.is_of(self, academy: Academy, steps: [Step]) -> Bool {
  @steps == steps and rules.logbooks_follow(academy, steps, @logbooks)
}

type Progress { logbooks: List<Logbook>, stays: List<Run> = [], next_lesson: Size = 0 }

spec fn visit_day(step: Step) -> Int? {
  if step is :inspect(_, day) { Int(day) } else { none }
}

spec fn Progress.follows(self, academy: Academy, steps: [Step]) -> Bool {
  rules.logbooks_follow(academy, steps, @logbooks)
    and @next_lesson == rules.lessons_settled(steps)
    and stays_follow(academy, steps, @stays)
    and @stays.map(stay => stay.first) == steps.filter_map(step => visit_day(step))
}

fn Progress.fault(self, academy: Academy, matches: [List<Size>], step: Step) -> Fault? {
  match step {
    :cancel(number) => if number != @next_lesson or number >= academy.lessons.size {
      return :out_of_turn
    }
    :fly(number, aircraft) => {
      if number != @next_lesson { return :out_of_turn }
      lesson = academy.lessons.get(number) else return :out_of_turn
      logbook = @logbooks.get(aircraft) else return :no_such_aircraft
      if not matches[number].has(aircraft) { return :not_matched }
      if logbook.free_at > lesson.start() { return :busy }
      if not is_clear(academy.fleet[aircraft], lesson.day, lesson.end()) { return :booked }
      if logbook.minutes_left() < lesson.minutes { return :past_limit }
    }
    :inspect(aircraft, day) => {
      logbook = @logbooks.get(aircraft) else return :no_such_aircraft
      first_lesson = academy.lessons.first() else return :visit_in_the_past
      if day < first_lesson.day or @stays.any(stay => day < stay.first) {
        return :visit_in_the_past
      }

      if day > academy.lessons[academy.lessons.size - 1].day { return :visit_too_late }
      if logbook.free_at > day * minutes_per_day { return :busy }

      slot = occupancy.slot_on(academy, day) else return :hangar_closed
      if not is_clear(academy.fleet[aircraft], day, slot.end * minutes_per_day) { return :booked }
      if slot.peaks.any(peak => bays_in_use(academy, @stays, peak.day) >= academy.hangar.bays) {
        return :hangar_full
      }
    }
  }

  none
}

fn Progress.apply(edit self, academy: Academy, step: Step) {
  match step {
    :cancel(_) => @next_lesson += 1
    :fly(lesson, aircraft) => {
      @logbooks[aircraft].fly(academy.lessons[lesson])
      @next_lesson += 1
    }
    :inspect(aircraft, day) => {
      stay = occupancy.stay(academy, day)
      @logbooks[aircraft].inspect(academy.fleet[aircraft], stay.end)
      @stays.push(stay)
    }
  }
}

// `matches` lists the aircraft that are equipped for each lesson.
pub fn replay(academy: Academy, matches: [List<Size>], steps: [Step]) -> Replay {
  require matches.size == academy.lessons.size
  claim never panics
  claim succeeds == rules.is_valid(academy, matches, steps)
  claim if succeeds { result.is_of(academy, steps) }

  var progress = Progress { logbooks: academy.fleet.map(aircraft => Logbook(aircraft)) }
  for at, step in steps {
    invariant progress.follows(academy, steps[..at])
    invariant rules.all_allowed(academy, matches, steps[..at])

    if step is :inspect(aircraft, day) {
      proof rules.flying_takes_time(academy, matches, steps[..at], aircraft)
      prove every slot: occupancy.Slot {
        if slot.is_for(academy, day) and not progress.stays.any(stay => day < stay.first) {
          rules.has_free_bays(academy, steps[..at], day, 1) == every peak in slot.peaks {
            rules.bays_in_use(academy, steps[..at], peak.day) + 1 <= academy.hangar.bays
          }
        }
      } by {
        occupancy.peaks_are_fullest(academy, steps[..at], day, slot, 1)
      }
    }

    found = progress.fault(academy, matches, step)
    prove (found is none) == rules.is_allowed(academy, matches, steps[..at], step)
    if found is some(fault) { fail Refusal { step: at, fault } }
    progress.apply(academy, step)
  }

  if progress.next_lesson != academy.lessons.size {
    fail Refusal { step: steps.size, fault: :unfinished }
  }

  Replay { steps, logbooks: progress.logbooks }
}
