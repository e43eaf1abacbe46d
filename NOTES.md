# Notes

## Open questions
None.

## Rules that must always hold
1. No aircraft is given a flight that would take it past its inspection limit.
2. An aircraft's logged minutes are its starting minutes plus the flights that it was given.
3. Counting bookings, the hangar never holds more aircraft than it has bays.
4. Whichever way the new plan was found, it's valid, and never cancels more lessons than a valid old plan, counting priority and ordinary ones alike. That holds even if canceling more would save a priority lesson.
5. No aircraft is in two places at once, so its flights, visits and bookings never overlap.
6. Every lesson is either canceled or given one aircraft, which the old module matched to it.
7. No day with a free bay is reported as a wait for one.
8. No aircraft leaves an inspection before the hangar has been open for all of its inspection days.
9. Marking lessons as priority never leaves more of them canceled than the same input does with no marks, and never changes the old plan's flights or visits.
10. A closed date before the first lesson's day changes no report.
11. In a one-day timetable, unless the old plan is kept, the new plan cancels no lesson that moving one other lesson to another aircraft would let it fly.

## Other rules

### The input
- Names are compared without regard to case, surrounding spaces or how an accent was typed, though `camera` isn't `caméra`. That goes for matching equipment, and for two registrations or two lesson ids, which are refused if they're the same.
- An aircraft may start out past its limit. It's then grounded until it has been inspected.
- Bays count before the first lesson's day too, for each booking that isn't ignored and each aircraft with a `back_on`. So a refusal may name a date before the first lesson. With no lessons, no booking is ignored.

### Flights
- A flight, a visit or a booking may begin the minute that the aircraft's last one ends. No time is allowed for refueling.
- Lessons that start at the same time are taken in the order of the input, unless priority decides, or another order flies more.
- On any day, the new plan moves a lesson to another aircraft if that saves one and costs no other. It may also make a move whose minutes a later lesson then lacks.

### Visits
- An aircraft is due once it has too few minutes left for over a tenth of its lessons, and for at least two of them. If it has only one, that one is enough. Its lessons are all those in the timetable that it's equipped for, not counting any that's longer than its whole interval. A booking doesn't move the day that it falls due.
- The old module sends an aircraft in sooner, once it can't fly the very longest of its lessons. The summary measures both plans alike, so it counts such a visit as early.
- A visit runs from midnight to midnight. It may begin only if all of it fits: the aircraft has landed, has no booking, and has a bay on each of the days, even after the last lesson.
- In both plans, a due aircraft goes in on the first day that its visit fits, even if it could have flown a shorter lesson, or its visit runs into a shutdown. One that can't doesn't hold up the next. It may fly while it waits, even over midnight, which puts off its visit.
- When there aren't bays for all the due aircraft, the new plan chooses among them to save priority lessons, and then ordinary ones. So one that the lessons don't need may be passed over for as long as others are due. An aircraft that isn't due never takes a bay from one that is.
- A closed day can count as a wait. A bay is taken if it's booked or a visit begins in it that day, and a hangar with no bays is always full. An aircraft that's still due when the plan ends counts in the summary as falling due, and waits through the last lesson's day.

### Choosing a plan
- Every lesson counts as one, however long it is. The minutes that an early visit gives up count against it, but the new plan gives up any number of them where it finds that that saves a lesson, as it may ahead of a shutdown, a long booking or a busy spell.
- An aircraft counts in the stagger as far as it has flying to do in the next 14 days of lessons. One that's away for long, or would use up its interval far more slowly than the rest, is left out, and is only inspected early to save lessons.
- The new plan leaves the fleet staggered for whatever follows the last lesson. So a short plan may have early visits that only pay off after it ends.
- If the first search loses to the old plan, the second is twice as wide as usual. That's the only time that a beam of 1 gets a second search.
- If a search's plan ties with the old one, the search's is used. A kept old plan may still be reworked to save a priority lesson, and the report then doesn't call it the old one.
