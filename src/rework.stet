// Makes a finished plan again with a few changes, and finds the changes that could save a canceled
// priority lesson.
import ./academy { Academy, Day, dawn_of_time }
import ./calendar
import ./draft { Agenda, Draft, Setting, Tactic, Turn, Wishes, cautious }
import ./plan { Logbook, Step, TotalMinutes }
import ./planning_days { agenda_for, ends_with_its_day }
import ./rules
import ./schedule { Schedule }

// `minutes_left` is as of taking off.
data Flight { aircraft: Size, minutes_left: TotalMinutes }

// A plan, arranged for looking things up.
pub type Guide {
  flights: List<Flight?>,  // one for each lesson
  visits: List<(Day, Size)>,
}

pub spec fn Guide.fits(self, academy: Academy) -> Bool {
  @flights.size == academy.lessons.size and every flight in @flights {
    if flight is some(flown) { flown.aircraft < academy.fleet.size }
  }
}

pub fn Guide.new(setting: Setting, steps: [Step]) -> Guide {
  proved require rules.is_valid(setting.academy, setting.matches, steps)
  claim result.fits(setting.academy)

  academy = setting.academy
  var guide = Guide { flights: [], visits: [] }
  var logbooks = academy.fleet.map(aircraft => Logbook(aircraft))
  for at, step in steps {
    invariant rules.logbooks_follow(academy, steps[..at], logbooks)
    invariant guide.flights.size == rules.lessons_settled(steps[..at])

    prove rules.is_allowed(academy, setting.matches, steps[..at], step)

    match step {
      :cancel(_) => guide.flights.push(none)
      :fly(lesson, aircraft) => {
        guide.flights.push(Flight { aircraft, minutes_left: logbooks[aircraft].minutes_left() })
        logbooks[aircraft].fly(academy.lessons[lesson])
      }
      :inspect(aircraft, day) => {
        proof rules.flying_takes_time(academy, setting.matches, steps[..at], aircraft)
        guide.visits.push((day, aircraft))
        logbooks[aircraft].inspect(academy.fleet[aircraft], calendar.visit_end(academy.hangar, day))
      }
    }
  }

  guide
}

fn Guide.visits_from(self, day: Int) -> [(Day, Size)] {
  @visits[@visits.partition_point(visit => visit.0 < day)..]
}

// A canceled priority lesson, and an aircraft that it could take from other lessons.
pub data Rescue {
  lesson: Size,
  aircraft: Size,
  is_trade: Bool = false,  // It would displace another priority lesson.
}

fn Guide.wishes(self, setting: Setting, agenda: Agenda, rescues: [Rescue]) -> Wishes {
  proved require @fits(setting.academy) and agenda.is_within(setting.academy)
  claim every turn in result.first_turns { agenda.has(turn.lesson) }

  var rescued = List<Turn>(), priority = List<Turn>(), ordinary = List<Turn>()
  for Rescue { lesson, aircraft, .. } in rescues {
    if agenda.has(lesson) { rescued.push(Turn { lesson, aircraft }) }
  }

  for lesson in agenda.first_lesson..agenda.end_lesson {
    turn = Turn { lesson, aircraft: (@flights[lesson] else continue).aircraft }
    if setting.marks.has(lesson) { priority.push(turn) } else { ordinary.push(turn) }
  }

  // A priority lesson that has lost its aircraft may take any other. An aircraft that has run short
  // of minutes drops its longest ordinary lessons.
  displaced = priority.map(turn => Turn { lesson: turn.lesson })
  ordinary.sort_by_int(turn => setting.academy.lessons[turn.lesson].minutes)

  // A trade only pays if more priority lessons fit on its aircraft, so they get what it frees.
  var heirs = List<Turn>()
  for rescue in rescues {
    invariant every turn in heirs { agenda.has(turn.lesson) }

    if not (rescue.is_trade and agenda.has(rescue.lesson)) { continue }
    for lesson in agenda.first_lesson..agenda.end_lesson {
      if setting.marks.has(lesson) { heirs.push(Turn { lesson, aircraft: rescue.aircraft }) }
    }
  }

  var first_in = List<Size>()
  for (day, aircraft) in @visits_from(agenda.day) {
    if day != agenda.day { break }
    first_in.push(aircraft)
  }

  prove every turn in priority { agenda.has(turn.lesson) }
  prove every turn in displaced { agenda.has(turn.lesson) }
  prove every turn in ordinary { agenda.has(turn.lesson) }
  Wishes { first_in, first_turns: rescued + priority + displaced + heirs + ordinary }
}

// An early visit may be on a day that wouldn't otherwise need planning.
fn Guide.next_day(self, setting: Setting, draft: Draft, done: Agenda) -> Day? {
  proved require done.is_within(setting.academy) and ends_with_its_day(setting.academy, done)
  proved require draft.has_fleet_of(setting)
  claim if setting.academy.lessons.get(done.end_lesson) is some(lesson) {
    result is some(day) and done.day < day <= lesson.day
  } else {
    result is none
  }

  next = try planning_days.next_day(setting, [draft], done)
  if @visits_from(done.day + 1).first() is some((day, _)) and done.day < day < next { return day }
  next
}

// An agenda is slow to work out among many bookings, and every attempt needs much the same ones.
pub type Agendas { known: Map<Day, Agenda> }

pub spec fn Agendas.are_for(self, academy: Academy) -> Bool {
  every day, agenda in @known {
    agenda.day == day
      and ends_with_its_day(academy, agenda)
      and agenda.end_lesson <= academy.lessons.size
      and if agenda.slot is some(slot) { slot.is_for(academy, day) }
  }
}

pub fn Agendas.new() -> Agendas { Agendas { known: Map() } }

fn Agendas.on(edit self, academy: Academy, day: Day, first_lesson: Size) -> Agenda {
  proved require @are_for(academy)
  claim @are_for(academy)
  claim result.day == day and result.first_lesson == first_lesson
  claim ends_with_its_day(academy, result) and result.end_lesson <= academy.lessons.size
  claim if result.slot is some(slot) { slot.is_for(academy, day) }

  if @known.get(day) is some(agenda) { return Agenda { ..agenda, first_lesson } }
  agenda = agenda_for(academy, day, first_lesson)
  @known[day] = agenda
  agenda
}

// Makes these rescues, and keeps each of the guide's flights and visits that still fits.
pub fn Guide.follow(
  self,
  setting: Setting,
  rescues: [Rescue],
  edit agendas: Agendas,
) -> List<Step> {
  proved require @fits(setting.academy) and agendas.are_for(setting.academy)
  claim agendas.are_for(setting.academy)
  claim never panics
  claim terminates
  claim rules.is_valid(setting.academy, setting.matches, result)

  academy = setting.academy
  first_lesson = academy.lessons.first() else return []
  var draft = Draft(academy), steps = List<Step>()
  var agenda = agendas.on(academy, first_lesson.day, 0)
  loop {
    invariant draft.steps == steps and draft.is_ready_for(setting, agenda)
    invariant agendas.are_for(academy) and ends_with_its_day(academy, agenda)

    // A rescue may leave room for moves, on its own day or any later one.
    makes_moves = rescues.any(rescue => rescue.lesson < agenda.end_lesson)
    tactic = Tactic { ..cautious, makes_moves }
    steps.append(draft.plan_day(setting, agenda, tactic, @wishes(setting, agenda, rescues)))
    day = @next_day(setting, draft, agenda) else break
    agenda = agendas.on(academy, day, agenda.end_lesson)
  }

  steps
}

// What a rescue seems to cost, going by its own day and aircraft alone.
data Cost { priority_lessons: Int = 0, lessons: Int = 0, added_minutes: i128 }
Cost is Ordered

// `flown` is the aircraft's lessons on that day. If it has none, there's nothing to take it from.
fn Guide.cost_of(self, setting: Setting, rescue: Rescue, flown: [Size]) -> Cost? {
  proved require @fits(setting.academy) and rescue.aircraft < setting.academy.fleet.size
  proved require rescue.lesson < @flights.size and every number in flown { number < @flights.size }
  claim never panics

  academy = setting.academy
  lesson = academy.lessons[rescue.lesson]
  aircraft = academy.fleet[rescue.aircraft]

  // A guide doesn't say when the aircraft landed the day before, so it's taken to be free.
  var schedule = Schedule(dawn_of_time, (try @flights[try flown.first()]).minutes_left)
  if not schedule.has_room_for(aircraft, lesson) { return none }
  schedule.add(rescue.lesson, lesson)

  // The other lessons already fit beside each other, so one that stays only takes its minutes.
  var cost = Cost { added_minutes: lesson.minutes }
  for number in flown {
    other = academy.lessons[number]
    if schedule.has_room_for(aircraft, other) {
      schedule.set_aside(other.minutes)
    } else {
      cost.priority_lessons += Int(setting.marks.has(number))
      cost.lessons += 1
      cost.added_minutes -= other.minutes
    }
  }

  cost
}

// `flown` has each aircraft's lessons on this lesson's day.
fn Guide.cheapest_rescue(
  self,
  setting: Setting,
  lesson: Size,
  flown: [List<Size>],
  failed: Set<Rescue>,
) -> (Cost, Rescue)? {
  proved require @fits(setting.academy) and lesson < @flights.size
  proved require flown.size == setting.academy.fleet.size and every own in flown {
    every number in own { number < @flights.size }
  }

  claim never panics

  var cheapest: (Cost, Rescue)? = none
  for aircraft in setting.matches[lesson] {
    cost = @cost_of(setting, Rescue { lesson, aircraft }, flown[aircraft]) else continue
    rescue = Rescue { lesson, aircraft, is_trade: cost.priority_lessons > 0 }
    if cheapest is some((lowest, _)) and lowest <= cost { continue }
    if not failed.has(rescue) { cheapest = (cost, rescue) }
  }

  cheapest
}

// Returns each canceled priority lesson's cheapest rescue that hasn't failed, cheapest first.
pub fn Guide.rescues(self, setting: Setting, failed: Set<Rescue>) -> List<Rescue> {
  proved require @fits(setting.academy)
  claim never panics
  claim terminates

  lessons = setting.academy.lessons
  var found = List<(Cost, Rescue)>(), canceled = List<Size>()
  var flown = List.filled(setting.academy.fleet.size, List<Size>())
  for number, lesson in lessons {
    if @flights[number] is some(flight) {
      flown[flight.aircraft].push(number)
    } else if setting.marks.has(number) {
      canceled.push(number)
    }

    if lessons.get(number + 1) is some(next) and next.day == lesson.day { continue }
    found.append(canceled.filter_map(each => @cheapest_rescue(setting, each, flown, failed)))
    canceled.clear()
    for edit own in flown { own.clear() }
  }

  found.sort_by(((cost, _)) => cost)
  found.map(((_, rescue)) => rescue)
}
