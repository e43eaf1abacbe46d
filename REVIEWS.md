# Reviews

Bugs 1 to 8 below have since been fixed.

## 2027-01-08, after priority lessons were added

Four bugs were found. No plan broke a limit, the minutes, the hangar or a booking, and none canceled more than the old plan.

### What was tried

- 1,500 new odd academies, with and without marks, through test/auditor.py. All passed.
- 4,000 one-day timetables with no bays, against an exhaustive search. All canceled the fewest priority lessons that rule 4 allows, and 36 canceled more ordinary ones than they had to.
- 200 crowded terms, looking for a priority lesson that a plain swap would save. There was none. The ticket's term cancels no marked lesson, whichever last digit is marked.
- 6,000 timetables of two to five days, 300 terms with idle weekdays, and 936 terms with a checkride that only one aircraft can fly. These found bugs 1 to 3.
- Times with and without marks, at beam widths of 1 to 16 and with up to 100 aircraft. The worst was 2.8 times as long.
- Bad values of `priority`, the field given twice, Amharic ids and ids that end in `(priority)`, no aircraft, extreme dates and minutes, input that's cut short or doubled, the report piped back in, and a full disk. Only far dates found anything, which is bug 4.

### Bugs

README.md calls the searches heuristics, but in bugs 1 to 3 the program finds the right plan itself once the hangar is given `"closed_dates": ["2030-01-01"]`, years after the last lesson.

**1. An early inspection cancels a checkride, with 503 lessons in hand over the old plan.** This is the README's term, with one checkride that only ET-012 can fly:

    python3 examples/make_term.py | python3 -c '
    import json, sys
    a = json.load(sys.stdin)
    a["aircraft"][11]["equipment"].append("spin")
    a["lessons"].append({"id": "check-1", "date": "2027-01-28", "start": "08:30",
                         "minutes": 60, "needs": ["spin"], "priority": True})
    json.dump(a, sys.stdout)' | tmp/main

- Right: check-1 is flown. The ticket puts priority lessons before staggering, and saving this one costs no lesson on any day. The plan made with the closed date passes the audit for this input, and cancels nothing.
- Seen: ET-012 goes in on 27 January with 115 minutes left, before it's due. check-1 is the new plan's only cancellation, and the old plan flies it. A beam of 256 does no better. Over every aircraft and every day that has lessons, the checkride was canceled in 52 of 936 terms, and the old plan flew it in 11 of those.

**2. An aircraft that isn't due goes in on a checkride's own day, so that an ordinary lesson flies in its place.**

    {"hangar": {"bays": 1, "inspection_days": 2},
     "aircraft": [{"registration": "ET-AAA", "logged_minutes": 300, "limit_minutes": 480, "interval_minutes": 6000}],
     "lessons": [
      {"id": "check-1", "date": "2027-01-11", "start": "09:00", "minutes": 90, "priority": true},
      {"id": "nav-1", "date": "2027-01-13", "start": "10:00", "minutes": 120},
      {"id": "nav-2", "date": "2027-01-15", "start": "08:00", "minutes": 60},
      {"id": "nav-3", "date": "2027-01-15", "start": "10:00", "minutes": 90}]}

- Right: fly check-1, inspect on the 12th, and cancel nav-1, as the old plan does. That's one cancellation either way, so rule 4 allows it, and a day's priority lessons get first call on the aircraft.
- Seen: ET-AAA goes in on the 11th with 180 minutes left, and check-1 is canceled. `Priority lessons canceled` is 0 for the old plan and 1 for the new. Beams of 1 and 4 get it right, and the default and 1,024 don't.

**3. Lessons are canceled for want of an inspection, after a week in which the aircraft and the hangar stood idle.** This needs no marks. The academy flies on Saturdays:

    {"hangar": {"bays": 1, "inspection_days": 2},
     "aircraft": [{"registration": "ET-AAA", "logged_minutes": 0, "limit_minutes": 180, "interval_minutes": 6000}],
     "lessons": [
      {"id": "nav-1", "date": "2027-01-16", "start": "08:00", "minutes": 60},
      {"id": "nav-2", "date": "2027-01-16", "start": "10:00", "minutes": 60},
      {"id": "nav-3", "date": "2027-01-23", "start": "08:00", "minutes": 60},
      {"id": "nav-4", "date": "2027-01-23", "start": "10:00", "minutes": 60}]}

- Right: inspect during the week, and fly all four. NOTES.md allows an early visit, and puts saving a lesson before a better stagger.
- Seen: there's no visit, and nav-4 is canceled, even with a beam of 1,024 or with all four marked as priority. Of 300 made-up terms for one to four aircraft, flying on one to three days a week, 115 canceled more than they did with the closed date. One canceled 11 against none.
- A cure would change reports that have no priority lesson, which rule 12 says to keep.

**4. One mistyped year turns a run of seconds into minutes.** Take `make_term.py 100 20`, and change the year of its last lesson, L4616, on 2027-01-30.

- Right: about 2 seconds, since nothing happens in the gap. With `"closed_dates": ["2020-01-01"]`, both 2207 and 2702 take that long. README.md warns of such gaps only with closed days or bookings.
- Seen, in a release build with three runs at once: 1.6 seconds as it is, 26 for 2072, 99 for 2207, and 328 for 2702.

### For the owner to decide

README.md or NOTES.md names each of these gaps. Each was tried, and cancels a checkride.

- **Rule 4 can block the ticket's main case.** One aircraft has hour-long lessons at 08:00 and 09:30, and a two-hour checkride at 08:30. The checkride is canceled, since displacing both would cancel more than the old plan does. Its reason is just `no aircraft is available (priority)`, so the reader can't tell that moving two lessons would save it. Should a checkride outrank rule 4, or the report say when that rule is why?
- **A due aircraft goes in though it could fly that day's checkride.** One aircraft has 70 minutes left, a 60-minute checkride today, and two 90-minute lessons in three days. It goes in today. Going in tomorrow, for two days, would fly all three.
- **Reworking stops after 64 attempts, and the report doesn't say so.** One aircraft had 70 checkrides that rule 4 wouldn't let it save. A checkride on a second aircraft then stayed canceled, though it only had to change places with one ordinary lesson. With 64 on the first aircraft, it was saved.
- **Yesterday's circuits can use up a checkride's minutes,** as the ticket allows. With 90 minutes left and no bay, an ordinary hour is flown on Monday, and Tuesday's 90-minute checkride is canceled.

## 2027-01-08, a second look, at mixed fleets and the queue for the hangar

Four more bugs were found, numbered on from those above. The program hasn't changed since then. All four are valid plans that needlessly lose lessons or flying time. README.md calls the searches heuristics, but a beam of 256 mends none of them. The far closed date that mends bugs 1 to 3 changes nothing in bugs 5, 7 and 8, and turns bug 6 into bug 7.

### What was tried

- The README's term with aircraft added that are booked throughout, of another type, far overdue or on another interval, and with 0 to 12 bays. These found bugs 5 to 7.
- 1,200 made-up terms for mixed fleets, each run again with the fleet reversed and with one more bay. The old plan was kept in 4. In the 396 that canceled anything, one canceled lesson was then marked. 25 of those stayed canceled though the old plan flew them, and the far closed date saved 23, as in bug 1.
- 500 weeks built from a plan that flies everything. 77 lost lessons, as in bug 8.
- Replanning a term every 1, 7, 14 or 28 days from the closing minutes. Eight 90-day terms canceled at most 5 lessons more than when planned whole.
- Odd times, dates, numbers and options, a byte order mark, UTF-16, control characters in ids, and look-alike names. Running through links, with an empty environment, and beside another dispatch.py. Nothing was found.
- Large inputs, three at once: a year for 300 aircraft (197 seconds, 1.5 GB), a week for 1,000, and ten years for 30. All finished. Twelve 40-aircraft terms, most of them short of bays, kept within the time limits for closed days and for marks.

### Bugs

**5. The queue for the hangar takes no notice of lessons or their priority.** ET-AAA is overdue, but isn't equipped for any lesson:

    {"hangar": {"bays": 1, "inspection_days": 4},
     "aircraft": [
      {"registration": "ET-AAA", "logged_minutes": 6010, "limit_minutes": 6000, "interval_minutes": 6000},
      {"registration": "ET-AAB", "equipment": ["ifr"], "logged_minutes": 5980, "limit_minutes": 6000, "interval_minutes": 6000}],
     "lessons": [
      {"id": "ifr-1", "date": "2027-01-11", "start": "08:00", "minutes": 60, "needs": ["ifr"]},
      {"id": "check-1", "date": "2027-01-15", "start": "08:00", "minutes": 60, "needs": ["ifr"], "priority": true}]}

- Right: ET-AAB goes in on the 11th and flies check-1, and ET-AAA goes in on the 15th. That costs no lesson on any day, and passes test/auditor.py. Both are due, and no rule says which goes first.
- Seen: ET-AAA takes the bay, ET-AAB goes in on the checkride's day, and nothing is flown, even with a beam of 1,024.

In a busy hangar, one aircraft can be passed over for the rest of the term. This is the README's term with one bay, and a twin that flies a checkride each Friday:

    python3 examples/make_term.py | python3 -c '
    import datetime, json, sys
    a = json.load(sys.stdin)
    a["hangar"]["bays"] = 1
    for each in a["aircraft"]: each["equipment"].append("single")
    for each in a["lessons"]: each["needs"].append("single")
    a["aircraft"].append({"registration": "ET-TWN", "equipment": ["twin"],
                          "logged_minutes": 0, "limit_minutes": 940, "interval_minutes": 6000})
    for n in range(13):
        a["lessons"].append({"id": f"twin-{n}", "date": str(datetime.date(2027, 1, 15) + datetime.timedelta(7 * n)),
                             "start": "08:30", "minutes": 120, "needs": ["twin"], "priority": True})
    json.dump(a, sys.stdout)' | tmp/main

- Right: the twin gets a turn. A plan that passes the audit flies all 13 checkrides, and cancels 304 lessons against the old plan's 590.
- Seen: the twin falls due on 27 February and is never inspected, so its last six checkrides are canceled. Eleven visits begin while it waits, and ET-002 gets two of them. The plan cancels 194 in all, but the ticket puts checkrides before ordinary lessons.

**6. A few lightly used aircraft of another type spoil the trainers' stagger, and cancel 43 lessons.** This is the README's term, with four fresh twins that share one lesson a week:

    python3 examples/make_term.py | python3 -c '
    import datetime, json, sys
    a = json.load(sys.stdin)
    for each in a["aircraft"]: each["equipment"].append("single")
    for each in a["lessons"]: each["needs"].append("single")
    for n in range(4):
        a["aircraft"].append({"registration": f"ET-TW{n}", "equipment": ["twin"],
                              "logged_minutes": 0, "limit_minutes": 6000, "interval_minutes": 6000})
    for n in range(13):
        a["lessons"].append({"id": f"twin-{n}", "date": str(datetime.date(2027, 1, 15) + datetime.timedelta(7 * n)),
                             "start": "08:30", "minutes": 120, "needs": ["twin"]})
    json.dump(a, sys.stdout)' | tmp/main

- Right: nothing is canceled. The twins share no lesson with the trainers and need no bay, so the README's plan still fits, and passes the audit with their flights added. NOTES.md says that a better stagger is never worth a canceled lesson.
- Seen: 43 lessons are canceled, 7 aircraft fall due in one week and not 4, and they wait 53 days for a bay and not 1. With three twins, none is canceled. Seeds 1 to 10 each canceled 22 to 59, against at most 3 without the twins.

**7. Aircraft that are away all term make the others throw away about 580 more hours.** This is the README's term, with four fresh aircraft that are leased out:

    python3 examples/make_term.py | python3 -c '
    import json, sys
    a = json.load(sys.stdin)
    for n in range(4):
        a["aircraft"].append({"registration": f"ET-X{n}", "logged_minutes": 0, "limit_minutes": 6000, "interval_minutes": 6000,
                              "bookings": [{"from": "2027-01-01", "back_on": "2028-01-01", "needs_bay": False}]})
    json.dump(a, sys.stdout)' | tmp/main

- Right: about the README's plan, with 24 visits, 1,150 minutes left unflown and nothing canceled. It passes the audit for this input, since the four never fly or take a bay. NOTES.md allows giving up many minutes to save lessons, but that plan shows that none needs saving.
- Seen: 30 visits, 35,890 minutes left unflown, and L121 canceled. 25 of the visits begin with over 1,000 minutes left. `Most falling due in 7 days` is still 4. A beam of 1 gives up 1,000 minutes and cancels nothing. Seeds 1 to 10 each gave up over 18,000 minutes, against under 1,400 without the four.

**8. A lesson is canceled while an aircraft stands idle that one swap would put to use.**

    {"hangar": {"bays": 1, "inspection_days": 2},
     "aircraft": [
      {"registration": "ET-AAA", "equipment": ["ifr", "spin"], "logged_minutes": 0, "limit_minutes": 6000, "interval_minutes": 6000},
      {"registration": "ET-AAB", "equipment": ["spin"], "logged_minutes": 0, "limit_minutes": 6000, "interval_minutes": 6000},
      {"registration": "ET-AAC", "equipment": ["ifr"], "logged_minutes": 0, "limit_minutes": 6000, "interval_minutes": 6000}],
     "lessons": [
      {"id": "spin-1", "date": "2027-01-11", "start": "08:00", "minutes": 60, "needs": ["spin"]},
      {"id": "ifr-1", "date": "2027-01-11", "start": "08:00", "minutes": 60, "needs": ["ifr"]},
      {"id": "ifr-2", "date": "2027-01-11", "start": "08:00", "minutes": 60, "needs": ["ifr"]}]}

- Right: ET-AAB flies spin-1, and all three are flown. The program does fly all three if ifr-2 is marked as priority, or the lessons are listed in reverse.
- Seen: ET-AAA flies spin-1, ET-AAB flies nothing, and ifr-2 gets `no aircraft is available`, even with a beam of 1,024. The old plan does the same. It doesn't take equal minutes: the 77 weeks had uneven ones and no visit, and each lost one to three lessons.

### For the owner to decide

- **Cures for bugs 5 to 8 would change reports that have no priority lesson,** which rule 12 says to keep. Does that rule outlast its ticket?
- **The new plan can be worse staggered than the old one, and the report doesn't remark on it.** README.md says that the searches needn't find the best plan. In 84 of the 1,200 terms, both plans canceled equally many lessons, and the new one had one or two more aircraft falling due in its worst week. Replanned weekly, 5 of 91 longer terms canceled one to three more lessons than with the old plan, though in all it was 1,279 against 2,180.
