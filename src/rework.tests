import ./academy { Aircraft, Hangar, Lesson }
import ./old_module
import ./replay { replay }
import ./samples { DrawnAcademy, lesson, trainer }
import ./search

test "with no rescues, a search's plan is made again as it was" (drawn: DrawnAcademy) {
  academy = drawn.academy()
  matches = old_module.matches(academy)
  marks = Set<Size>()
  setting = Setting(academy, matches, marks)
  steps = search.first_search(setting, 4)

  // The second time, the agendas are already known.
  var agendas = Agendas()
  for _ in 0..2 {
    expect Guide(setting, steps).follow(setting, [], edit agendas) == steps
  }
}

// Tries the cheapest rescue. Every aircraft is equipped for every lesson.
fn rescued(fleet: [Aircraft], lessons: [Lesson], marked: [Size], steps: [Step]) -> List<Step> {
  academy = Academy(Hangar { bays: 1, inspection_days: 1 }, fleet, lessons)
  matches = old_module.matches(academy)
  expect replay(academy, matches, steps) succeeds

  marks = Set.of(marked)
  setting = Setting(academy, matches, marks)
  guide = Guide(setting, steps)
  var agendas = Agendas()
  guide.follow(setting, guide.rescues(setting, Set()).first_items(1), edit agendas)
}

test "a rescue takes the aircraft on which it displaces the fewest" {
  lessons = [lesson(0, 8, minutes: 90), lesson(0, 9), lesson(0, 9, minutes: 120), lesson(0, 10)]
  fleet = [trainer(left: 600), trainer(left: 170)]
  expect rescued(fleet, lessons, [2], [:fly(0, 0), :fly(1, 1), :cancel(2), :fly(3, 0)])
    == [:fly(0, 0), :cancel(1), :fly(2, 1), :fly(3, 0)]
}

test "a rescue that needs minutes takes them from one long lesson, and not two short ones" {
  lessons = [lesson(0, 7), lesson(0, 9, minutes: 30), lesson(0, 10, minutes: 30), lesson(0, 14)]
  expect rescued(
    [trainer(left: 120)],
    lessons,
    [3],
    [:fly(0, 0), :fly(1, 0), :fly(2, 0), :cancel(3)],
  ) == [:cancel(0), :fly(1, 0), :fly(2, 0), :fly(3, 0)]
}

test "an aircraft that a rescue makes due goes in, and an early visit on an idle day is kept" {
  lessons = [lesson(0), lesson(0, minutes: 90), lesson(9)]
  fleet = [trainer(left: 130), trainer(left: 300, back_on: 1)]
  expect rescued(fleet, lessons, [1], [:fly(0, 0), :cancel(1), :inspect(1, 5), :fly(2, 0)])
    == [:cancel(0), :fly(1, 0), :inspect(0, 1), :inspect(1, 5), :fly(2, 0)]
}
