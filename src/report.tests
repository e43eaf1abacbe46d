import ./academy { Hangar }
import ./samples { lesson, trainer }

test "a listing has the assignments, the visits, the cancellations and the minutes" {
  lessons = [
    Lesson { ..lesson(0), id: "solo", minute: 425 },
    Lesson { ..lesson(1), id: "night" },
    Lesson { ..lesson(2), id: "floats" },
  ]
  academy = Academy(Hangar { bays: 1, inspection_days: 2 }, [trainer(left: 70)], lessons)
  matches: List<List<Size>> = [[0], [0], []]
  done = replay.replay(academy, matches, [:fly(0, 0), :cancel(1), :inspect(0, 2), :cancel(2)])

  expect listing("Plan", academy, matches, done) == """
    Plan: assignments
    Start             Lesson  Aircraft  Minutes  Logged  Left
    1970-01-01 07:05  solo    ET-AAA         60    1060    10

    Plan: hangar visits
    From        Aircraft  Days  Waited  Logged  Left
    1970-01-03  ET-AAA       2       1    1060    10

    Plan: canceled lessons
    Start             Lesson  Reason
    1970-01-02 08:00  night   no aircraft is available
    1970-01-03 08:00  floats  no aircraft is equipped

    Plan: minutes at the end
    Aircraft  Started  Flown  Logged  Limit  Left
    ET-AAA       1000     60    1060   1660   600

    """
}

test "an empty section says so" {
  academy = Academy(Hangar { bays: 1, inspection_days: 2 }, [], [])
  expect listing("Plan", academy, [], replay.replay(academy, [], [])).contains("visits: none\n")
}
