# Notes

## Open questions
None.

## Rules that must always hold
1. No aircraft is given a flight that would take it past its inspection limit.
2. An aircraft's logged minutes are its starting minutes plus the flights that it was given.
3. Counting bookings, the hangar never holds more aircraft than it has bays.
4. Whichever way the new plan was found, it's valid, and never cancels more lessons than a valid old plan, counting priority and ordinary ones alike. That holds even if canceling more would save a priority lesson.
5. No aircraft is in two places at once, whether on two flights or on a flight and in the hangar.
6. Every lesson is either canceled or given one aircraft, which the old module matched to it.
7. No day with a free bay is reported as a wait for one.
8. No aircraft leaves an inspection before the hangar has been open for all of its inspection days.
9. No aircraft flies or is inspected during its own booking.
10. Marking lessons as priority never leaves more of them canceled than the same input does with no marks.
11. Marks never change the old plan's flights or visits.
12. A closed date before the first lesson's day changes no report.
13. In a one-day timetable, unless the old plan is kept, the new plan cancels no lesson that moving one other lesson to another aircraft would let it fly.

## Other rules
- Two registrations, or two lesson ids, that differ only in case, in surrounding spaces or in how an accent was typed are the same, and the input is refused.
- Lessons that start at the same time are taken in the order of the input, unless priority decides, or another order flies more.
- On any day, the new plan moves a lesson to another aircraft if that saves one and costs no other. It may also make a move whose minutes a later lesson then lacks.
- As far as rule 4 allows, the new plan gives a day's priority lessons first call on the aircraft and their minutes, even if one displaces several ordinary lessons. It needn't cancel a lesson on an earlier day to save one.
- All priority lessons rank alike. Saving ordinary lessons comes after them, and staggering after that. With priority lessons, a run may take up to three times as long as without.
- Equipment is matched without regard to case or surrounding spaces, and names that Unicode calls canonically equivalent match. So it doesn't matter how an accent was typed, but `camera` isn't `caméra`.
- A lesson may start the minute that the aircraft's last one ends, so leave time between lessons for refueling.
- A visit begins at the midnight that starts an open day, so an aircraft that's still flying then can't go in until the next open day.
- A visit keeps its bay over closed days, and ends at the midnight after its last open day. Closed days don't stop lessons, or move a `back_on`.
- A visit may begin only if all of it fits: a bay on each of its days, even after the last lesson, and no booking of that aircraft.
- A flight or a visit may end just as its aircraft's booking begins, or begin as it ends.
- A booking changes no minutes or limit, doesn't move the day that an aircraft falls due, and isn't listed or counted as a visit.
- A booking whose `back_on` is on or before the first lesson's day is old. It's refused if it doesn't end after it begins, and is otherwise ignored, whatever it overlaps. With no lessons, no booking is old.
- Bays count before the first lesson's day too, for a booking that isn't old, and an aircraft with a `back_on` holds a bay on every day before it. So a refusal may name a date before the first lesson.
- Visits only begin from the first lesson's day to the last one's, and a plan with any other is invalid.
- An inspection sets the limit to the minutes logged at that moment plus the aircraft's interval. So minutes that were left are lost.
- An aircraft may start out past its limit. It's then grounded until it has been inspected.
- An aircraft is due once it has too few minutes left for over a tenth of its lessons, and for at least two of them. If it has only one, that one is enough. Its lessons are all those in the timetable that it's equipped for, not counting any that's longer than its whole interval.
- In both plans, a due aircraft goes in on the first day that its visit fits, even if it could have flown a shorter lesson, priority or not, or its visit runs into a shutdown. One that can't doesn't hold up the next. It may fly while it waits, even over midnight, which puts off its visit.
- When there aren't bays for all the due aircraft, the new plan chooses among them to save priority lessons, and then ordinary ones. So one that the lessons don't need may be passed over for as long as others are due. An aircraft that isn't due never takes a bay from one that is.
- An aircraft may be inspected before it's due. The search counts the lost minutes against doing so, and the report shows them.
- The new plan inspects ahead of a shutdown, a long booking or a busy spell where it finds that that saves lessons, however many minutes it gives up. That takes a second search, which is made whenever the first cancels a lesson that an aircraft is equipped for. A beam width of 1 leaves it out unless the old plan would win. With closed days or bookings, a run may take up to three times as long.
- The old module sends an aircraft in sooner, once it can't fly the very longest of its lessons. The summary measures both plans alike, so it counts such a visit as early.
- From the day that an aircraft falls due, a day counts as waiting only if every bay is taken on it, closed or not, counting booked bays and visits that begin then. A day of its own booking never counts. With no bays, every other day does.
- The summary counts an aircraft that's still due when the plan ends as falling due, and counts its wait through the last lesson's day.
- A better stagger is never worth a canceled lesson, however short the timetable. Every lesson counts as one, however long it is.
- An aircraft counts in the stagger as far as it has flying to do in the next 14 days of lessons. One that's away for long, or would use up its interval far more slowly than the rest, is left out, and is only inspected early to save lessons.
- The search doesn't know what comes after the last lesson, but still leaves the fleet staggered. So a short plan may have early visits that only pay off after it ends.
- If the search cancels more lessons than a valid old plan, the second search is twice as wide, and the run may take up to five times as long. Only if that cancels more too is the whole old plan kept as the new one, unstaggered. On a tie a search's plan is used. A kept plan may still be reworked to save a priority lesson, and the report then doesn't call it the old one.
- An old plan that's invalid, or that the old module fails to make, is explained in the report and isn't listed. The run still succeeds.
