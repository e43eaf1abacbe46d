// Says what keeps a draft valid from one day to the next. Nothing here runs.
part of draft

pub spec fn Draft.has_fleet_of(self, setting: Setting) -> Bool {
  @logbooks.size == setting.academy.fleet.size
}

// The draft's logbooks and bays allow nothing, from this day on, that its steps rule out.
pub spec fn Draft.follows_its_steps(self, academy: Academy, day: Day) -> Bool {
  logbooks_cover(academy, @steps, @logbooks)
    and (every step in @steps {
      if step is :inspect(_, first) { first <= day }
    })
    and every later: Int {
      if day <= later {
        rules.bays_in_use(academy, @steps, later)
          == rules.booked_bays(academy.fleet, later)
            + @bays_free_on.count(free_on => free_on > later)
      }
    }
}

spec fn logbooks_cover(academy: Academy, steps: [Step], logbooks: [Logbook]) -> Bool {
  logbooks.size == academy.fleet.size and every aircraft, logbook in logbooks {
    logbook.logged == rules.logged(academy, steps, aircraft)
      and logbook.limit == rules.limit(academy, steps, aircraft)
      and logbook.free_at >= rules.free_at(academy, steps, aircraft)
  }
}

spec fn Draft.is_sound(self, setting: Setting, day: Day) -> Bool {
  rules.all_allowed(setting.academy, setting.matches, @steps)
    and @follows_its_steps(setting.academy, day)
}

// True if the aircraft is free as this day begins, and has no booking until the slot ends.
spec fn Draft.could_go_in(self, setting: Setting, day: Day, slot: Slot, aircraft: Size) -> Bool {
  aircraft < @logbooks.size
    and aircraft < setting.academy.fleet.size
    and @logbooks[aircraft].free_at <= day * minutes_per_day
    and rules.is_clear(
      setting.academy.fleet[aircraft],
      day * minutes_per_day,
      slot.end * minutes_per_day,
    )
}

pub spec fn is_in_term(academy: Academy, day: Day) -> Bool {
  academy.lessons.size > 0
    and academy.lessons[0].day <= day <= academy.lessons[academy.lessons.size - 1].day
}

pub spec fn Agenda.is_within(self, academy: Academy) -> Bool {
  is_in_term(academy, @day)
    and @first_lesson <= @end_lesson <= academy.lessons.size
    and if @slot is some(slot) { slot.is_for(academy, @day) }
}

// True if these steps name only the agenda's lessons, and aircraft of the fleet.
pub spec fn Agenda.is_settled_by(self, academy: Academy, steps: [Step]) -> Bool {
  every step in steps {
    match step {
      :fly(lesson, aircraft) => @has(lesson) and aircraft < academy.fleet.size
      :cancel(lesson) => @has(lesson)
      :inspect(_, _) => false
    }
  }
}

pub spec fn Agenda.covers(self, schedules: [Schedule]) -> Bool {
  every schedule in schedules {
    every flight in schedule.flights { @has(flight.lesson) }
  }
}

pub spec fn Assignment.is_for(self, academy: Academy, agenda: Agenda) -> Bool {
  agenda.is_settled_by(academy, @steps)
    and @schedules.size == academy.fleet.size
    and agenda.covers(@schedules)
}

pub spec fn Draft.is_ready_for(self, setting: Setting, agenda: Agenda) -> Bool {
  agenda.is_within(setting.academy)
    and @is_sound(setting, agenda.day)
    and rules.lessons_settled(@steps) == agenda.first_lesson
    and @losses.priority_lessons <= @losses.lessons <= agenda.first_lesson
}

pub spec fn Draft.has_planned(self, setting: Setting, agenda: Agenda) -> Bool {
  @is_sound(setting, agenda.day)
    and rules.lessons_settled(@steps) == agenda.end_lesson
    and @losses.priority_lessons <= @losses.lessons <= agenda.end_lesson
}

proof fn returns_are_counted(fleet: [Aircraft]) {
  claim every day: Int {
    fleet.count(aircraft => aircraft.back_on is some(back_on) and day < back_on)
      == fleet
        .filter_map(aircraft => aircraft.back_on.map(back_on => Int(back_on)))
        .count(free_on => free_on > day)
  }

  if fleet.size > 0 { returns_are_counted(fleet[..fleet.size - 1]) }
}

// A day's lessons may choose their aircraft out of order, but the replay takes them in order. So
// the rest of this file describes `today`, their steps, as a whole, and shows that that's enough.

spec fn Draft.can_add(self, setting: Setting, agenda: Agenda, today: [Step]) -> Bool {
  today.size == agenda.end_lesson - agenda.first_lesson
    and is_in_order(setting, @steps, today)
    and can_fly(setting, @steps, today)
    and has_no_clash(setting.academy, today)
}

spec fn is_in_order(setting: Setting, earlier: [Step], today: [Step]) -> Bool {
  rules.lessons_settled(earlier) + today.size <= setting.academy.lessons.size
    and every at, step in today { rules.settles(step, rules.lessons_settled(earlier) + at) }
}

spec fn flown(academy: Academy, today: [Step], aircraft: Int) -> Int {
  today.sum(step => rules.minutes_flown(academy, step, aircraft))
}

spec fn can_fly(setting: Setting, earlier: [Step], today: [Step]) -> Bool {
  academy = setting.academy
  every step in today {
    if step is :fly(lesson, aircraft) {
      aircraft < academy.fleet.size
        and lesson < setting.matches.size
        and setting.matches[lesson].has(aircraft)
        and rules.free_at(academy, earlier, aircraft) <= rules.begins(academy, step)
        and rules.is_clear(
          academy.fleet[aircraft],
          rules.begins(academy, step),
          rules.ends(academy, step),
        )
        and rules.logged(academy, earlier, aircraft) + flown(academy, today, aircraft)
          <= rules.limit(academy, earlier, aircraft)
    }
  }
}

spec fn has_no_clash(academy: Academy, today: [Step]) -> Bool {
  every second in 0..today.size {
    every first in 0..second {
      if today[second] is :fly(_, aircraft) and rules.occupies(today[first], aircraft) {
        rules.ends(academy, today[first]) <= rules.begins(academy, today[second])
      }
    }
  }
}

spec fn is_free_by(
  academy: Academy,
  earlier: [Step],
  today: [Step],
  aircraft: Int,
  time: Int,
) -> Bool {
  rules.free_at(academy, earlier, aircraft) <= time and every step in today {
    if rules.occupies(step, aircraft) { rules.ends(academy, step) <= time }
  }
}

spec fn is_logged(academy: Academy, earlier: [Step], today: [Step], logbooks: [Logbook]) -> Bool {
  logbooks.size == academy.fleet.size and every aircraft, logbook in logbooks {
    logbook.logged == rules.logged(academy, earlier, aircraft) + flown(academy, today, aircraft)
      and logbook.limit == rules.limit(academy, earlier, aircraft)
      and is_free_by(academy, earlier, today, aircraft, logbook.free_at)
  }
}

spec fn is_scheduled(
  academy: Academy,
  earlier: [Step],
  today: [Step],
  schedules: [Schedule],
) -> Bool {
  schedules.size == academy.fleet.size
    and (every aircraft, schedule in schedules {
      rules.free_at(academy, earlier, aircraft) <= schedule.free_from
        and rules.logged(academy, earlier, aircraft)
            + flown(academy, today, aircraft)
            + schedule.minutes_left
          == rules.limit(academy, earlier, aircraft)
    })
    and every step in today {
      if step is :fly(_, aircraft) {
        aircraft < schedules.size and any flight in schedules[aircraft].flights {
          flight.start == rules.begins(academy, step)
            and flight.start + flight.minutes == rules.ends(academy, step)
        }
      }
    }
}

proof fn flights_keep_limit(academy: Academy, earlier: [Step], today: [Step], aircraft: Int) {
  require every step in today { step is not :inspect(_, _) }
  claim rules.limit(academy, earlier + today, aircraft) == rules.limit(academy, earlier, aircraft)

  if today.size > 0 {
    flights_keep_limit(academy, earlier, today[..today.size - 1], aircraft)
  }
}

proof fn lands_by(academy: Academy, earlier: [Step], today: [Step], aircraft: Int, time: Int) {
  require is_free_by(academy, earlier, today, aircraft, time)
  claim rules.free_at(academy, earlier + today, aircraft) <= time

  if today.size > 0 {
    lands_by(academy, earlier, today[..today.size - 1], aircraft, time)
  }
}

proof fn flights_are_logged(setting: Setting, earlier: [Step], today: [Step], logbooks: [Logbook]) {
  require is_in_order(setting, earlier, today), is_logged(setting.academy, earlier, today, logbooks)
  claim logbooks_cover(setting.academy, earlier + today, logbooks)
  claim every day: Int {
    rules.bays_in_use(setting.academy, earlier + today, day)
      == rules.bays_in_use(setting.academy, earlier, day)
  }

  academy = setting.academy
  prove every aircraft, logbook in logbooks {
    logbook.limit == rules.limit(academy, earlier + today, aircraft)
      and logbook.free_at >= rules.free_at(academy, earlier + today, aircraft)
  } by {
    flights_keep_limit(academy, earlier, today, aircraft)
    lands_by(academy, earlier, today, aircraft, logbook.free_at)
  }
}

proof fn flights_are_allowed(setting: Setting, earlier: [Step], today: [Step]) {
  require rules.all_allowed(setting.academy, setting.matches, earlier)
  require is_in_order(setting, earlier, today), can_fly(setting, earlier, today)
  require has_no_clash(setting.academy, today)
  claim rules.all_allowed(setting.academy, setting.matches, earlier + today)
  claim rules.lessons_settled(earlier + today) == rules.lessons_settled(earlier) + today.size

  academy = setting.academy
  last = today.last() else return
  others = today[..today.size - 1]

  flights_are_allowed(setting, earlier, others)
  if last is :fly(_, aircraft) {
    flights_keep_limit(academy, earlier, others, aircraft)
    lands_by(academy, earlier, others, aircraft, rules.begins(academy, last))
  }
}
