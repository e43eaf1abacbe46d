import ./academy { Booking, Hangar }
import ./samples { lesson, trainer }

// Aircraft 2 is in the only bay until day 1, and is the only one that isn't equipped for lesson 3.
// Lesson 2 runs past midnight.
fn replay_sample(steps: [Step]) -> Replay {
  fleet = [trainer(left: 120), trainer(left: 59), trainer(left: 600, back_on: 1)]
  lessons = [lesson(0, 8), lesson(0, 9), lesson(0, 23, minutes: 61), lesson(3, 0)]
  matches: List<List<Size>> = [[0, 1, 2], [0, 1, 2], [0, 1, 2], [0, 1]]
  replay(Academy(Hangar { bays: 1, inspection_days: 2 }, fleet, lessons), matches, steps)
}

fn first_fault(steps: [Step]) -> (Int, Fault)? {
  _ = replay_sample(steps) catch Refusal(refusal) { return (refusal.step, refusal.fault) }
  none
}

test "a plan may use an aircraft's last minute, and fly it the moment that it's free" {
  done = replay_sample([:fly(0, 0), :fly(1, 0), :cancel(2), :inspect(0, 1), :fly(3, 0)])
  expect plan.cancellations(done.steps) == 1
  expect done.logbooks.map(book => (book.logged, book.limit))
    == [(1180, 1720), (1000, 1059), (1000, 1600)]
}

test first_fault {
  [:cancel(0), :cancel(1), :cancel(2), :cancel(3)]     => none
  [:cancel(0), :cancel(1), :cancel(2)]                 => (3, :unfinished)
  [:cancel(1)]                                         => (0, :out_of_turn)
  [:fly(0, 0), :fly(0, 0)]                             => (1, :out_of_turn)
  [:cancel(0), :cancel(1), :cancel(2), :cancel(3), :cancel(4)] => (4, :out_of_turn)
  [:cancel(0), :cancel(1), :cancel(2), :cancel(3), :fly(4, 0)] => (4, :out_of_turn)
  [:fly(0, 3)]                                         => (0, :no_such_aircraft)
  [:inspect(3, 1)]                                     => (0, :no_such_aircraft)
  [:cancel(0), :cancel(1), :cancel(2), :fly(3, 2)]     => (3, :not_matched)
  [:fly(0, 1)]                                         => (0, :past_limit)
  [:fly(0, 0), :cancel(1), :fly(2, 0)]                 => (2, :past_limit)
  [:fly(0, 2)]                                         => (0, :busy)
  [:cancel(0), :cancel(1), :fly(2, 0), :inspect(0, 1)] => (3, :busy)
  [:cancel(0), :cancel(1), :cancel(2), :inspect(0, 2), :fly(3, 0)] => (4, :busy)
  [:inspect(0, 0)]                                     => (0, :hangar_full)
  [:inspect(0, 1), :inspect(1, 2)]                     => (1, :hangar_full)
  [:inspect(0, 1), :inspect(1, 3)]                     => (2, :unfinished)
  [:inspect(0, 2), :inspect(1, 1)]                     => (1, :visit_in_the_past)
  [:inspect(0, -2)]                                    => (0, :visit_in_the_past)
  [:inspect(0, 4)]                                     => (0, :visit_too_late)
}

// Day 3 is a Sunday.
fn fault_with_calendar(steps: [Step]) -> Fault? {
  hangar = Hangar { bays: 1, inspection_days: 2, closed_weekdays: [:sunday], closed_dates: [0] }
  academy =
    Academy(hangar, [trainer(left: 600), trainer(left: 600)], [lesson(0), lesson(3), lesson(4)])
  _ = replay(academy, [[0, 1], [0, 1], [0, 1]], steps) catch refusal { return refusal.fault }
  none
}

test fault_with_calendar {
  [:fly(0, 0), :inspect(0, 1), :fly(1, 0), :inspect(1, 4), :fly(2, 0)] => none
  [:inspect(0, 0)]                                     => :hangar_closed
  [:inspect(0, 3)]                                     => :hangar_closed
  [:inspect(0, 2), :inspect(1, 4)]                     => :hangar_full
  [:cancel(0), :inspect(0, 2), :cancel(1), :fly(2, 0)] => :busy
}

// Aircraft 0 is booked for days 3 and 6. The second lesson lands as day 3 begins.
fn fault_with_bookings(needs_bay: Bool, steps: [Step]) -> Fault? {
  bookings = [3, 6].map(from => Booking { from, back_on: from + 1, needs_bay })
  fleet = [trainer(left: 600, bookings: bookings), trainer(left: 600)]
  lessons = [lesson(0), lesson(2, 23), lesson(2, 23, minutes: 61), lesson(4, 0), lesson(5)]
  academy = Academy(Hangar { bays: 1, inspection_days: 2 }, fleet, lessons)
  _ = replay(academy, List.filled(5, [0, 1]), steps) catch refusal { return refusal.fault }
  none
}

test fault_with_bookings {
  true, [:cancel(0), :fly(1, 0), :cancel(2), :fly(3, 0), :cancel(4)] => none
  false, [:cancel(0), :cancel(1), :fly(2, 0)] => :booked
  true, [:inspect(0, 1), :inspect(0, 4)]      => :unfinished
  false, [:inspect(0, 2)]                     => :booked
  false, [:inspect(1, 2)]                     => :unfinished
  true, [:inspect(1, 2)]                      => :hangar_full
  true, [:inspect(1, 5)]                      => :hangar_full
}
