import ./academy { Aircraft, Hangar, Lesson }
import ./old_module
import ./samples { DrawnAcademy, lesson, trainer }

fn unmarked_plan(academy: Academy, old_answer: OldAnswer) -> Comparison {
  matches = old_module.matches(academy)
  compare(academy, matches, old_answer, first_search(Setting(academy, matches, Set()), 4))
}

fn canceled(comparison: Comparison) -> List<Size> {
  comparison.new_plan.steps.filter_map(step => if step is :cancel(lesson) { lesson } else { none })
}

// The hangar has no bays, so the minutes have to last.
fn canceled_with_marks(
  fleet: [Aircraft],
  lessons: [Lesson],
  marked: [Size],
  has_old_plan: Bool = true,
) -> List<Size> {
  academy = Academy(Hangar { bays: 0, inspection_days: 1 }, fleet, lessons)
  old_answer: OldAnswer = if has_old_plan {
    :planned(old_module.least_flown_plan(academy))
  } else {
    :failed("KeyError")
  }

  unmarked = unmarked_plan(academy, old_answer)
  matches = old_module.matches(academy)
  canceled(give_first_call(academy, matches, Set.of(marked), old_answer, unmarked, 4))
}

// The second of these overlaps both of the others.
fn one_over_two(day: Int) -> List<Lesson> {
  [lesson(day, 8, minutes: 90), lesson(day, 9, minutes: 120), lesson(day, 10)]
}

test "a priority lesson displaces two, unless that would cancel more than a valid old plan" {
  fleet = [trainer(left: 600)]
  expect canceled_with_marks(fleet, one_over_two(0), [1], has_old_plan: false) == [0, 2]
  expect canceled_with_marks(fleet, one_over_two(0), [1]) == [1]
}

test "a priority lesson that costs nothing is saved, though another would cancel too many" {
  (day, hour) = each((0, 14), (1, 8))
  lessons = one_over_two(0) + [lesson(day, hour), lesson(day, hour)]
  expect canceled_with_marks([trainer(left: 6000)], lessons, [1, 4]) == [1, 3]
}

test "a lesson in hand over the old plan saves one of two priority lessons" {
  // The old plan gives the first of these the less flown IFR aircraft, and cancels the second.
  in_hand = [lesson(2), Lesson { ..lesson(2), needs: ["ifr"] }]
  clashes = (one_over_two(0) + one_over_two(1)).map(each => Lesson { ..each, needs: ["ifr"] })
  fleet = [Aircraft { ..trainer(left: 6000), logged: 0, equipment: ["ifr"] }, trainer(left: 6000)]
  expect canceled_with_marks(fleet, clashes + in_hand, [1, 4]) == [0, 2, 4]
}

test "a priority lesson stays canceled if its minutes would cost a later lesson too many" {
  lessons = [lesson(0), lesson(0, minutes: 90), lesson(1), lesson(1), lesson(2)]
  expect canceled_with_marks([trainer(left: 180)], lessons, [1, 3]) == [1, 2]
}

test "priority lessons rank alike, so two short ones displace a long one" {
  lessons = [lesson(0, 8, minutes: 240), lesson(0, 9), lesson(0, 10)]
  expect canceled_with_marks([trainer(left: 600)], lessons, [0, 1, 2]) == [0]
}

test "one priority lesson gives way to two, though another day's would cancel too many" {
  // The aircraft has 180 minutes left for the second day.
  checkrides = [lesson(1, 10, minutes: 120), lesson(1, 10), lesson(1, 11, minutes: 100)]
  lessons = one_over_two(0) + [lesson(1, 7)] + checkrides
  expect canceled_with_marks([trainer(left: 330)], lessons, [1, 4, 5, 6]) == [1, 3, 4]
}

test "marks do no harm to their own lessons, or to the old plan" (
  drawn: DrawnAcademy,
  marked: Set<u8>,
) {
  academy = drawn.academy()
  marks: Marks = Set.of(marked.map(number => Size(number % max(1, academy.lessons.size))))
  old_steps = old_module.least_flown_plan(academy)
  before = unmarked_plan(academy, :planned(old_steps))
  after =
    give_first_call(academy, old_module.matches(academy), marks, :planned(old_steps), before, 4)

  expect canceled(after).count(number => marks.has(number))
    <= canceled(before).count(number => marks.has(number))
  expect canceled(after).size <= old_steps.count(step => step is :cancel(_))
  expect after.old_plan == before.old_plan
}
