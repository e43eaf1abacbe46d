import ./academy { Hangar }
import ./plan { Step }
import ./samples { lesson, trainer }

test "a listing has the assignments, the visits, the cancellations and the minutes" {
  lessons = [
    Lesson { ..lesson(0), id: "solo", minute: 425 },
    Lesson { ..lesson(1), id: "night" },
    Lesson { ..lesson(2), id: "floats" },
  ]
  academy = Academy(Hangar { bays: 1, inspection_days: 2 }, [trainer(left: 70)], lessons)
  matches: List<List<Size>> = [[0], [0], []]
  done = replay.replay(academy, matches, [:fly(0, 0), :cancel(1), :inspect(0, 2), :cancel(2)])

  expect listing("Plan", academy, matches, Set(), done).text == """
    Plan: assignments
    Start             Lesson  Aircraft  Minutes  Logged  Left
    1970-01-01 07:05  solo    ET-AAA         60    1060    10

    Plan: hangar visits
    From        Aircraft  Days  Waited  Logged  Left
    1970-01-03  ET-AAA       2       0    1060    10

    Plan: canceled lessons
    Start             Lesson  Reason
    1970-01-02 08:00  night   no aircraft is available
    1970-01-03 08:00  floats  no aircraft is equipped

    Plan: minutes at the end
    Aircraft  Started  Flown  Logged  Limit  Left
    ET-AAA       1000     60    1060   1660   600

    """
}

test "an empty section says so" {
  academy = Academy(Hangar { bays: 1, inspection_days: 2 }, [], [])
  expect listing("Plan", academy, [], Set(), replay.replay(academy, [], [])).text
    .contains("visits: none\n")
}

fn report_for(old_answer: comparison.OldAnswer, proposed: [Step], marked: [Size] = []) -> Text {
  academy = Academy(Hangar { bays: 1, inspection_days: 2 }, [trainer(left: 600)], [lesson(0)])
  write(academy, [[0]], Set.of(marked), comparison.compare(academy, [[0]], old_answer, proposed))
}

test "the report says when the old plan is kept" {
  text = report_for(:planned([:fly(0, 0)]), [:cancel(0)])
  expect text.contains("so the new plan is the old one.\n")
  expect text.contains("New plan: canceled lessons: none\n")
}

test "an invalid old plan is explained, and isn't listed" {
  text = report_for(:planned([:fly(0, 7)]), [:fly(0, 0)])
  expect text.contains("Lessons flown                     -    1\n")
  expect text.contains("The old plan is invalid at step 1: the aircraft doesn't exist.\n")
  expect text.contains("New plan: assignments") and not text.contains("Old plan:")
}

test "the report says why there's no old plan" {
  expect report_for(:failed("KeyError"), [:fly(0, 0)]).contains("made no plan: KeyError\n")
}

test "a canceled priority lesson is counted under both headings, and its reason says so" {
  text = report_for(:planned([:cancel(0)]), [:fly(0, 0)], marked: [0])
  rows = """
    Lessons canceled                  1    0
    Priority lessons canceled         1    0
    """
  expect text.contains(rows) and text.contains("  no aircraft is available (priority)\n")
}
