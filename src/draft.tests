import ./academy { Aircraft, Hangar }
import ./samples { lesson, trainer }

const plain = Tactic { early_visits: :no_aircraft, order: :earliest, preference: :nearest_due }

fn first_day(
  fleet: [Aircraft],
  lessons: [Lesson],
  matches: [List<Size>],
  tactic: Tactic,
  marked: [Size] = [],
) -> List<Step> {
  academy = Academy(Hangar { bays: 3, inspection_days: 2 }, fleet, lessons)
  var draft = Draft(academy)
  agenda = Agenda {
    day: 0,
    first_lesson: 0,
    end_lesson: lessons.size,
    slot: occupancy.slot_on(academy, 0),
  }

  draft.plan_day(Setting(academy, matches, Set.of(marked)), agenda, tactic)
}

// The targets of these aircraft are 100, 300 and 500 minutes.
fn choice(preference: Preference) -> List<Step> {
  fleet = [trainer(left: 120), trainer(left: 400), trainer(left: 500)]
  first_day(fleet, [lesson(0)], [[0, 1, 2]], Tactic { ..plain, preference })
}

test choice {
  :nearest_due       => [:fly(0, 0)]
  :above_its_target  => [:fly(0, 1)]
  :furthest_from_due => [:fly(0, 2)]
}

fn visits(early_visits: EarlyVisits) -> List<Step> {
  fleet = [trainer(left: 300), trainer(left: 59), trainer(left: 60), trainer(left: 400)]
  first_day(fleet, [lesson(0)], [[0, 1, 2, 3]], Tactic { ..plain, early_visits })
}

test visits {
  :no_aircraft  => [:inspect(1, 0), :fly(0, 2)]
  :one_aircraft => [:inspect(1, 0), :inspect(2, 0), :fly(0, 0)]
  :every_bay    => [:inspect(1, 0), :inspect(2, 0), :inspect(0, 0), :fly(0, 3)]
}

test "an aircraft that's fresh, or has no lesson to fly, isn't inspected early" {
  fleet = [trainer(left: 600), trainer(left: 100)]
  expect first_day(fleet, [lesson(0)], [[0]], Tactic { ..plain, early_visits: :every_bay })
    == [:fly(0, 0)]
}

// Only aircraft 0 is equipped for the second lesson, which overlaps the first.
fn clash(order: Order) -> List<Step> {
  lessons = [lesson(0, 8, minutes: 90), lesson(0, 9)]
  first_day([trainer(left: 200), trainer(left: 300)], lessons, [[0, 1], [0]], Tactic {
    ..plain,
    order,
  })
}

test clash {
  :earliest       => [:fly(0, 0), :cancel(1)]
  :fewest_matches => [:fly(0, 1), :fly(1, 0)]
}

test "a move can free an aircraft's time or its minutes" {
  lessons = [lesson(0), lesson(0, each(8, 14))]
  tactic = Tactic { ..plain, makes_moves: true }
  expect first_day([trainer(left: 100), trainer(left: 300)], lessons, [[0, 1], [0]], tactic)
    == [:fly(0, 1), :fly(1, 0)]
}

test "a priority lesson gets the only move" {
  lessons = [lesson(0), lesson(0), lesson(0)]
  (fleet, tactic) =
    ([trainer(left: 100), trainer(left: 300)], Tactic { ..plain, makes_moves: true })
  expect first_day(fleet, lessons, [[0, 1], [0], [0]], tactic, marked: [2])
    == [:fly(0, 1), :cancel(1), :fly(2, 0)]
}

test "a priority lesson that chooses first gets the aircraft, and its minutes" {
  lessons = [lesson(0, 7, minutes: 90), lesson(0, each(8, 14))]
  tactic = Tactic { ..plain, is_priority_first: true }
  expect first_day([trainer(left: 100)], lessons, [[0], [0]], tactic, marked: [1])
    == [:cancel(0), :fly(1, 0)]
}

fn bunching_of(first_left: Int, second_left: Int) -> F64 {
  fleet = [trainer(left: first_left), trainer(left: second_left)]
  academy = Academy(Hangar { bays: 1, inspection_days: 1 }, fleet, [lesson(0)])
  Draft(academy).bunching(Setting(academy, [[0, 1]], Set()), 0)
}

expect bunching_of(450, 150) == 0.0
expect bunching_of(300, 300) == 0.125
