// What a plan is made of, and what each of its steps does to an aircraft.
import ./academy { Academy, Aircraft, Day, Lesson, Marks, Span, dawn_of_time, minutes_per_day }
import ./rules

// A plan is a list of these, in the order that they happen. A visit to the hangar begins at the
// start of its day.
pub type Step =
  | fly(lesson: Size, aircraft: Size)
  | cancel(lesson: Size)
  | inspect(aircraft: Size, day: Day)

pub fn cancellations(steps: [Step]) -> Int {
  claim result == rules.cancellations(steps)

  steps.count(step => step is :cancel(_))
}

// How many lessons are canceled. Lower losses are better, and the priority lessons decide first.
pub data Losses {
  priority_lessons: Int = 0,
  lessons: Int = 0,  // of both kinds
}

pub Losses is Ordered

pub fn losses_of(steps: [Step], marks: Marks) -> Losses {
  claim result.priority_lessons == rules.priority_cancellations(marks, steps)
  claim result.lessons == rules.cancellations(steps)

  Losses {
    priority_lessons: steps.count(step => step is :cancel(lesson) and marks.has(lesson)),
    lessons: cancellations(steps),
  }
}

pub fn Losses.add(edit self, more: Losses) {
  @priority_lessons += more.priority_lessons
  @lessons += more.lessons
}

// No valid plan comes near this, since the calendar has far fewer minutes.
pub const most_minutes = 1_000_000_000_000
pub type TotalMinutes = Int where 0 <= it <= most_minutes

// One aircraft's state, partway through a plan.
pub data Logbook { logged: TotalMinutes, limit: TotalMinutes, free_at: Int }

pub fn Logbook.new(aircraft: Aircraft) -> Logbook {
  free_at = if aircraft.back_on is some(day) { day * minutes_per_day } else { dawn_of_time }
  Logbook { logged: aircraft.logged, limit: aircraft.limit, free_at }
}

// This is negative for an aircraft that starts out overdue.
pub fn Logbook.minutes_left(self) -> Int { @limit - @logged }

pub fn Logbook.fly(edit self, lesson: Lesson) {
  @logged += lesson.minutes
  @free_at = max(@free_at, lesson.end())
}

// `end` is the day on which the aircraft is out again.
pub fn Logbook.inspect(edit self, aircraft: Aircraft, end: Int) {
  @limit = @logged + aircraft.interval
  @free_at = end * minutes_per_day
}

// The first day on which the aircraft could enter the hangar.
pub fn Logbook.free_day(self) -> Int { @free_at.ceil_div(minutes_per_day) }

// An aircraft is due once over a tenth of its lessons, and at least two, are too long for it. So a
// rare long lesson doesn't send it to the hangar early. If it has only one lesson, that's enough.
fn reserve(lengths: [Span]) -> Int {
  if lengths.size <= 1 { return lengths.first() else 0 }
  may_be_too_long = max(1, lengths.size / 10)
  lengths.sorted()[lengths.size - 1 - may_be_too_long]
}

// Each aircraft is due once it has fewer minutes left than its reserve. Its lessons are those that
// it's equipped for. One that's longer than its whole interval doesn't count, or it would never
// stop being due.
pub fn reserves(academy: Academy, matches: [List<Size>]) -> List<Int> {
  claim result.size == academy.fleet.size

  var lengths = List.filled(academy.fleet.size, List<Span>())
  for number, lesson in academy.lessons {
    for aircraft in matches[number] {
      if lesson.minutes <= academy.fleet[aircraft].interval {
        lengths[aircraft].push(lesson.minutes)
      }
    }
  }

  lengths.map(own => reserve(own))
}
