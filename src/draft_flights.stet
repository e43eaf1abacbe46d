// Gives a day's lessons their aircraft. The lessons take turns, and each chooses the most appealing
// aircraft that has room for it.
part of draft

// A step for each of the day's lessons, in order, and each aircraft's day as they leave it.
pub data Assignment { steps: List<Step>, schedules: List<Schedule> }

fn turns_for(setting: Setting, agenda: Agenda, tactic: Tactic) -> List<Turn> {
  proved require agenda.is_within(setting.academy)
  claim every turn in result { agenda.has(turn.lesson) }

  var turns = List<Turn>()
  for lesson in agenda.first_lesson..agenda.end_lesson { turns.push(Turn { lesson }) }

  match tactic.order {
    :earliest => {}
    :fewest_matches => turns.sort_by_int(turn => setting.matches[turn.lesson].size)
    :shortest => turns.sort_by_int(turn => setting.academy.lessons[turn.lesson].minutes)
    :first_to_land => turns.sort_by_int(turn => setting.academy.lessons[turn.lesson].end())
  }

  if tactic.is_priority_first {
    turns.sort_by_int(turn => Int(not setting.marks.has(turn.lesson)))
  }

  turns
}

fn Preference.appeal(self, aircraft: Aircraft, schedule: Schedule, target: F64) -> F64 {
  share_left = aircraft.share_of_interval(schedule.minutes_left)
  match self {
    :above_its_target => share_left - target
    :nearest_due => -share_left
    :furthest_from_due => share_left
  }
}

fn choose_aircraft(setting: Setting, turn: Turn, appeals: [F64], schedules: [Schedule]) -> Size? {
  proved require turn.lesson < setting.academy.lessons.size
  proved require appeals.size == setting.academy.fleet.size and schedules.size == appeals.size
  claim if result is some(aircraft) {
    setting.matches[turn.lesson].has(aircraft)
      and aircraft < schedules.size
      and schedules[aircraft].has_room_for(
        setting.academy.fleet[aircraft],
        setting.academy.lessons[turn.lesson],
      )
  }

  fleet = setting.academy.fleet
  lesson = setting.academy.lessons[turn.lesson]
  matches = setting.matches[turn.lesson]
  if turn.aircraft is some(only) {
    fits = matches.has(only) and schedules[only].has_room_for(fleet[only], lesson)
    return if fits { only } else { none }
  }

  var chosen: Size? = none, best_appeal = -F64.infinity()
  for aircraft in matches {
    if appeals[aircraft] > best_appeal
        and schedules[aircraft].has_room_for(fleet[aircraft], lesson) {
      chosen = aircraft
      best_appeal = appeals[aircraft]
    }
  }

  chosen
}

// Works out the day's flights, without adding them to the draft. A lesson that has no aircraft
// after its first turn gets another, in the tactic's order.
fn Draft.assign(
  self,
  setting: Setting,
  agenda: Agenda,
  tactic: Tactic,
  first_turns: [Turn],
) -> Assignment {
  proved require @is_ready_for(setting, agenda)
  proved require every turn in first_turns { agenda.has(turn.lesson) }
  claim @can_add(setting, agenda, result.steps) and result.is_for(setting.academy, agenda)

  var steps = List<Step>()
  for number in agenda.first_lesson..agenda.end_lesson {
    invariant steps.size == number - agenda.first_lesson
    invariant every at, step in steps {
      step is :cancel(lesson) and lesson == agenda.first_lesson + at
    }

    steps.push(:cancel(number))
  }

  var turns = turns_for(setting, agenda, tactic)
  if not first_turns.is_empty() { turns = first_turns + turns }
  prove every turn in turns { agenda.has(turn.lesson) }

  fleet = setting.academy.fleet
  targets = @targets(setting, setting.weights_on(agenda.day))
  var schedules = @logbooks.map(logbook => Schedule(logbook.free_at, logbook.minutes_left()))
  var appeals = List.filled_by(
    fleet.size,
    each => tactic.preference.appeal(fleet[each], schedules[each], targets[each]),
  )

  for turn in turns {
    invariant steps.size == agenda.end_lesson - agenda.first_lesson
    invariant is_in_order(setting, @steps, steps)
    invariant can_fly(setting, @steps, steps)
    invariant has_no_clash(setting.academy, steps)
    invariant is_scheduled(setting.academy, @steps, steps, schedules)
    invariant agenda.covers(schedules)

    at = turn.lesson - agenda.first_lesson
    if steps[at] is not :cancel(_) { continue }
    if choose_aircraft(setting, turn, appeals, schedules) is some(aircraft) {
      schedules[aircraft].add(turn.lesson, setting.academy.lessons[turn.lesson])
      appeals[aircraft] =
        tactic.preference.appeal(fleet[aircraft], schedules[aircraft], targets[aircraft])
      steps[at] = :fly(turn.lesson, aircraft)
    }
  }

  Assignment { steps, schedules }
}

fn Draft.log_flights(edit self, setting: Setting, agenda: Agenda, steps: [Step]) {
  proved require @is_ready_for(setting, agenda) and @can_add(setting, agenda, steps)
  claim @steps == old @steps + steps
  claim @has_planned(setting, agenda)

  for at, step in steps {
    invariant is_logged(setting.academy, @steps, steps[..at], @logbooks)

    if step is :fly(lesson, aircraft) { @logbooks[aircraft].fly(setting.academy.lessons[lesson]) }
  }

  @losses.add(losses_of(steps, setting.marks))
  proof flights_are_allowed(setting, @steps, steps)
  proof flights_are_logged(setting, @steps, steps, @logbooks)
  @steps = proof_only(@steps + steps)
}

fn Draft.plan_flights(
  edit self,
  setting: Setting,
  agenda: Agenda,
  tactic: Tactic,
  first_turns: [Turn],
) -> List<Step> {
  proved require @is_ready_for(setting, agenda)
  proved require every turn in first_turns { agenda.has(turn.lesson) }
  claim @steps == old @steps + result
  claim @has_planned(setting, agenda)

  var assignment = @assign(setting, agenda, tactic, first_turns)

  // Only `assign` is proved to make valid flights. So the moves just suggest an aircraft for each
  // lesson, and the day is assigned afresh with those as its first turns.
  if tactic.makes_moves and moves.turns_with_moves(setting, agenda, assignment) is some(turns) {
    assignment = @assign(setting, agenda, tactic, turns)
  }

  @log_flights(setting, agenda, assignment.steps)
  take assignment.steps
}
