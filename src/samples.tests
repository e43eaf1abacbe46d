// Builds small academies for the tests.
import ./academy { Aircraft, Day, Lesson, Minutes, Span }

// An aircraft that has logged 1,000 minutes, and has `left` more before it's due.
pub fn trainer(left: Minutes, interval: Span = 600, back_on: Day? = none) -> Aircraft {
  Aircraft { registration: "ET-AAA", logged: 1000, limit: 1000 + left, interval, back_on }
}

pub fn lesson(day: Day, hour: Int = 8, minutes: Span = 60) -> Lesson {
  Lesson { id: "lesson", day, minute: hour * 60, minutes }
}
