# Notes

## Open questions
- **Where does the next limit come from?** The spec supplies one inspection limit. Here each aircraft also has an interval, and an inspection sets the limit to the minutes logged at that moment plus the interval. So minutes that were left are lost.
- **When is an aircraft due?** The spec only says by hours flown. Here it's due once over a tenth of its lessons are too long for it, and it then takes the first free bay, even if that cancels a shorter lesson that it could have flown. A larger share would use more of each interval, but leave more aircraft unable to fly the long lessons.
- **Should a due aircraft be kept from flying over midnight?** Here it isn't, so night lessons can put off its visit, and the report counts those days as waiting for a bay even if one was free. Holding it back could cancel the night lesson.
- **May an aircraft be inspected before it's due?** Here it may. The search counts the lost minutes against doing so, and the report shows them.
- **Is a canceled lesson ever worth a better stagger?** Here it never is: cancellations come first, and every lesson counts as one, however long it is.
- **Should a short plan be staggered even if that costs a lesson?** The spec says not, so a fortnight that ends just before the fleet falls due often gets the old plan, unstaggered. The search could instead stop staggering for its last days. In a trial, that canceled fewer lessons and seldom lost to the old plan, but more aircraft fell due in one week and more minutes went unflown, so it isn't done. Doing it only when the search has lost would leave the other plans alone, and hasn't been tried. A long term gets the old plan too, about one time in fifty.

## Rules that must always hold
1. No aircraft is given a flight that would take it past its inspection limit.
2. An aircraft's logged minutes are its starting minutes plus the flights that it was given.
3. The hangar never holds more aircraft than it has bays.
4. The new plan never cancels more lessons than the old plan, if the old plan is valid.
5. No aircraft is in two places at once, whether on two flights or on a flight and in the hangar.
6. Every lesson is either canceled or given one aircraft, which the old module matched to it.

## Other rules
- Two registrations, or two lesson ids, that differ only in case or in surrounding spaces are the same, and the input is refused.
- Lessons that start at the same time are taken in the order of the input.
- Equipment is matched without regard to case or surrounding spaces.
- A lesson may start the minute that the aircraft's last one ends, so leave time between lessons for refueling.
- The hangar works every day. A visit begins at midnight, so an aircraft that's still flying then can't go in until the next day.
- Visits only begin from the first lesson's day to the last one's, and a plan with any other is invalid.
- An aircraft may start out past its limit. It's then grounded until it has been inspected.
- An aircraft is due once it has too few minutes left for over a tenth of the lessons that it's equipped for, not counting any that's longer than its whole interval. Both planners send it to the first free bay, and it may fly shorter lessons while it waits.
- The old module sends an aircraft in sooner, once it can't fly the very longest of those lessons. The summary measures both plans alike, so it counts such a visit as early.
- The summary counts an aircraft that's still due when the plan ends as falling due, and as waiting through the last lesson's day.
- The search doesn't know what comes after the last lesson, but still leaves the fleet staggered. So a short plan may have early visits that only pay off after it ends.
- If the search cancels more lessons than a valid old plan, the whole old plan is kept as the new one, unstaggered. On a tie the search's plan is used.
- An old plan that's invalid, or that the old module fails to make, is explained in the report and isn't listed. The run still succeeds.
