import ./replay { replay }
import ./samples { DrawnAcademy, lesson, trainer }

fn sample() -> Academy {
  fleet = [trainer(left: 60), Aircraft { ..trainer(left: 600, back_on: 1), equipment: ["IFR"] }]
  lessons = [lesson(0), Lesson { ..lesson(0, 9), needs: ["ifr"] }, lesson(1)]
  Academy(Hangar { bays: 1, inspection_days: 2 }, fleet, lessons)
}

test "the matches and the plan come from Python" {
  expect matches(sample()) == [[0, 1], [1], [0, 1]]
  expect least_flown_plan(sample()) == [:fly(0, 0), :cancel(1), :inspect(0, 1), :fly(2, 1)]
}

test "the old module's plans are valid" (drawn: DrawnAcademy) {
  academy = drawn.academy()
  expect replay(academy, matches(academy), least_flown_plan(academy)) succeeds
}

test "matches that make no sense are refused" {
  OldModule.match_equipment.answer_next(:ok([[0], [1]]))
  expect matches(sample()) fails Failed { reason: "it didn't answer once for each lesson" }

  OldModule.match_equipment.answer_next(:ok([[0], [1], [2]]))
  expect matches(sample()) fails Failed { reason: "it named an aircraft that doesn't exist" }

  OldModule.match_equipment.answer_next(:malformed)
  expect matches(sample()) fails Failed { reason: "it gave no usable answer" }
}
