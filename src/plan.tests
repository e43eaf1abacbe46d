import ./academy { Hangar }
import ./samples { lesson, trainer }

fn reserve_for(short_lessons: Size, long_lessons: Size, long_minutes: Span) -> Int {
  lessons = List.filled(long_lessons, lesson(0, minutes: long_minutes))
    + List.filled(short_lessons, lesson(1, minutes: 60))
  academy = Academy(Hangar { bays: 1, inspection_days: 1 }, [trainer(left: 600)], lessons)
  reserves(academy, List.filled(lessons.size, [0]))[0]
}

// The aircraft's interval is 600 minutes.
test reserve_for {
  0, 0, 300  => 0
  0, 1, 300  => 300
  1, 1, 300  => 60
  8, 1, 300  => 60
  9, 1, 300  => 60
  1, 2, 300  => 300
  17, 2, 300 => 300
  18, 2, 300 => 60
  1, 2, 600  => 600
  1, 2, 601  => 60
  0, 1, 601  => 0
}
