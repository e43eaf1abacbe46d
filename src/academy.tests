import ./samples { lesson }

test "lessons are put in order of their start, and ties stay in the order given" {
  lessons = [
    Lesson { ..lesson(1, 0), id: "next day" },
    Lesson { ..lesson(0, 9, minutes: 90), id: "z" },
    Lesson { ..lesson(0, 9, minutes: 30), id: "a" },
    Lesson { ..lesson(-1, 23, minutes: 3000), id: "ends last" },
  ]
  academy = Academy(Hangar { bays: 0, inspection_days: 1 }, [], lessons)
  expect academy.lessons.map(each => each.id) == ["ends last", "z", "a", "next day"]
}
