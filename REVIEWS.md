# Reviews

## 2027-01-08, after priority lessons were added

Four bugs were found. No plan broke a limit, the minutes, the hangar or a booking, and none canceled more than the old plan.

### What was tried

- 1,500 new odd academies, with and without marks, through test/auditor.py. All passed.
- 4,000 one-day timetables with no bays, against an exhaustive search. All canceled the fewest priority lessons that rule 4 allows, and 36 canceled more ordinary ones than they had to.
- 200 crowded terms, looking for a priority lesson that a plain swap would save. There was none. The ticket's term cancels no marked lesson, whichever last digit is marked.
- 6,000 timetables of two to five days, 300 terms with idle weekdays, and 936 terms with a checkride that only one aircraft can fly. These found bugs 1 to 3.
- Times with and without marks, at beam widths of 1 to 16 and with up to 100 aircraft. The worst was 2.8 times as long.
- Bad values of `priority`, the field given twice, Amharic ids and ids that end in `(priority)`, no aircraft, extreme dates and minutes, input that's cut short or doubled, the report piped back in, and a full disk. Only far dates found anything, which is bug 4.

### Bugs

README.md calls the searches heuristics, but in bugs 1 to 3 the program finds the right plan itself once the hangar is given `"closed_dates": ["2030-01-01"]`, years after the last lesson.

**1. An early inspection cancels a checkride, with 503 lessons in hand over the old plan.** This is the README's term, with one checkride that only ET-012 can fly:

    python3 examples/make_term.py | python3 -c '
    import json, sys
    a = json.load(sys.stdin)
    a["aircraft"][11]["equipment"].append("spin")
    a["lessons"].append({"id": "check-1", "date": "2027-01-28", "start": "08:30",
                         "minutes": 60, "needs": ["spin"], "priority": True})
    json.dump(a, sys.stdout)' | tmp/main

- Right: check-1 is flown. The ticket puts priority lessons before staggering, and saving this one costs no lesson on any day. The plan made with the closed date passes the audit for this input, and cancels nothing.
- Seen: ET-012 goes in on 27 January with 115 minutes left, before it's due. check-1 is the new plan's only cancellation, and the old plan flies it. A beam of 256 does no better. Over every aircraft and every day that has lessons, the checkride was canceled in 52 of 936 terms, and the old plan flew it in 11 of those.

**2. An aircraft that isn't due goes in on a checkride's own day, so that an ordinary lesson flies in its place.**

    {"hangar": {"bays": 1, "inspection_days": 2},
     "aircraft": [{"registration": "ET-AAA", "logged_minutes": 300, "limit_minutes": 480, "interval_minutes": 6000}],
     "lessons": [
      {"id": "check-1", "date": "2027-01-11", "start": "09:00", "minutes": 90, "priority": true},
      {"id": "nav-1", "date": "2027-01-13", "start": "10:00", "minutes": 120},
      {"id": "nav-2", "date": "2027-01-15", "start": "08:00", "minutes": 60},
      {"id": "nav-3", "date": "2027-01-15", "start": "10:00", "minutes": 90}]}

- Right: fly check-1, inspect on the 12th, and cancel nav-1, as the old plan does. That's one cancellation either way, so rule 4 allows it, and a day's priority lessons get first call on the aircraft.
- Seen: ET-AAA goes in on the 11th with 180 minutes left, and check-1 is canceled. `Priority lessons canceled` is 0 for the old plan and 1 for the new. Beams of 1 and 4 get it right, and the default and 1,024 don't.

**3. Lessons are canceled for want of an inspection, after a week in which the aircraft and the hangar stood idle.** This needs no marks. The academy flies on Saturdays:

    {"hangar": {"bays": 1, "inspection_days": 2},
     "aircraft": [{"registration": "ET-AAA", "logged_minutes": 0, "limit_minutes": 180, "interval_minutes": 6000}],
     "lessons": [
      {"id": "nav-1", "date": "2027-01-16", "start": "08:00", "minutes": 60},
      {"id": "nav-2", "date": "2027-01-16", "start": "10:00", "minutes": 60},
      {"id": "nav-3", "date": "2027-01-23", "start": "08:00", "minutes": 60},
      {"id": "nav-4", "date": "2027-01-23", "start": "10:00", "minutes": 60}]}

- Right: inspect during the week, and fly all four. NOTES.md allows an early visit, and puts saving a lesson before a better stagger.
- Seen: there's no visit, and nav-4 is canceled, even with a beam of 1,024 or with all four marked as priority. Of 300 made-up terms for one to four aircraft, flying on one to three days a week, 115 canceled more than they did with the closed date. One canceled 11 against none.
- A cure would change reports that have no priority lesson, which rule 12 says to keep.

**4. One mistyped year turns a run of seconds into minutes.** Take `make_term.py 100 20`, and change the year of its last lesson, L4616, on 2027-01-30.

- Right: about 2 seconds, since nothing happens in the gap. With `"closed_dates": ["2020-01-01"]`, both 2207 and 2702 take that long. README.md warns of such gaps only with closed days or bookings.
- Seen, in a release build with three runs at once: 1.6 seconds as it is, 26 for 2072, 99 for 2207, and 328 for 2702.

### For the owner to decide

README.md or NOTES.md names each of these gaps. Each was tried, and cancels a checkride.

- **Rule 4 can block the ticket's main case.** One aircraft has hour-long lessons at 08:00 and 09:30, and a two-hour checkride at 08:30. The checkride is canceled, since displacing both would cancel more than the old plan does. Its reason is just `no aircraft is available (priority)`, so the reader can't tell that moving two lessons would save it. Should a checkride outrank rule 4, or the report say when that rule is why?
- **A due aircraft goes in though it could fly that day's checkride.** One aircraft has 70 minutes left, a 60-minute checkride today, and two 90-minute lessons in three days. It goes in today. Going in tomorrow, for two days, would fly all three.
- **Reworking stops after 64 attempts, and the report doesn't say so.** One aircraft had 70 checkrides that rule 4 wouldn't let it save. A checkride on a second aircraft then stayed canceled, though it only had to change places with one ordinary lesson. With 64 on the first aircraft, it was saved.
- **Yesterday's circuits can use up a checkride's minutes,** as the ticket allows. With 90 minutes left and no bay, an ordinary hour is flown on Monday, and Tuesday's 90-minute checkride is canceled.
