# Staggering trainer inspections

`stagger` is for whoever schedules a flight academy's training aircraft. Each aircraft has to be inspected after so many minutes of flying. If they're all flown equally, they all fall due in the same week, and lessons are canceled while they queue for the hangar.

You give the program your hangar, your fleet and your timetable. It chooses an aircraft for each lesson and a day for each inspection, so that few lessons are canceled and the inspections fall due at different times. It prints this new plan beside the old one, which comes from the academy's Python module, legacy/dispatch.py, and always picks the least-flown aircraft.

## Running it

To build it, you need Stet, Python 3.11 or later and a C compiler. These commands build the program, and plan a week for three aircraft:

    stet release -o out/stagger
    out/stagger examples/week.json

If you move the program, keep the folder stagger.foreign beside it. Without a file, it reads standard input, so this plans a made-up term of 90 days for 12 aircraft:

    python3 examples/make_term.py | out/stagger > out/term.txt

The only option is `--beam-width N`, which is how many partial plans the search keeps each day. The default is 16. A wider beam is slower, and may find a better plan.

The program exits with 1 if the Python module fails to match equipment, with 2 for a bad option or input, and with 3 if the report can't be written.

## Reading the report

The report begins with a summary of both plans. This is the week's:

    Summary
                                    Old  New
    Lessons flown                     9   11
    Lessons canceled                  3    1
    Hangar visits                     1    3
    Most falling due in 7 days        3    3
    Days waiting for a bay            3    1
    Minutes left unflown at visits    0  120

An aircraft falls due when it has too few minutes left for its usual lessons. The new plan may inspect it sooner, which counts as falling due on that day, and gives up the minutes that it had left. Here, giving up 120 minutes saves two lessons. A longer timetable gains more: in the 90-day term, the most that fall due in 7 days drops from 12 to 4, and the canceled lessons from 508 to none.

Four lists follow for the new plan, and then the same four for the old one. They give the assignments, the hangar visits, the canceled lessons, and each aircraft's minutes at the end. These are the week's visits:

    New plan: hangar visits
    From        Aircraft  Days  Waited  Logged  Left
    2027-01-12  ET-AAA       2       0   11880   120
    2027-01-14  ET-AAC       2       0   12000     0
    2027-01-16  ET-AAB       2       1   12000     0

- `Logged` is the aircraft's minutes after the flight or at the visit, and `Left` is how many more its limit allows.
- `Days` is how many calendar days the visit takes.
- `Waited` counts the days on which every bay was taken, from falling due until the visit. It leaves out the days of the aircraft's own bookings.
- A canceled lesson's reason is either that no aircraft is equipped for it, or that none is available.

If any lesson has priority, the summary gains the row `Priority lessons canceled`, and such a lesson's reason ends with `(priority)`. `Lessons canceled` still counts both kinds.

If the search cancels more lessons than the old plan, the old plan is kept as the new one, and a line under the summary says so. If the old plan is invalid or couldn't be made, that line explains why, and only the new plan is listed. The run still succeeds.

## The input

The input is JSON. This example uses every field:

    {
      "hangar": {"bays": 1, "inspection_days": 2,
                 "closed_weekdays": ["sunday"], "closed_dates": ["2027-01-19"]},
      "aircraft": [
        {"registration": "ET-AAA", "equipment": ["ifr"], "logged_minutes": 11820,
         "limit_minutes": 12000, "interval_minutes": 6000, "back_on": "2027-01-11",
         "bookings": [{"from": "2027-02-01", "back_on": "2027-02-04", "needs_bay": false}]}
      ],
      "lessons": [
        {"id": "nav-1", "date": "2027-01-11", "start": "07:30", "minutes": 60, "needs": ["ifr"]},
        {"id": "check-1", "date": "2027-01-11", "start": "09:00", "minutes": 90, "priority": true}
      ]
    }

You may leave out `closed_weekdays`, `closed_dates`, `equipment`, an aircraft's `back_on`, `bookings`, `needs_bay`, `needs` and `priority`. Every list may be in any order. No number of minutes or days may be over a billion.

**The hangar.** An inspection takes one bay until the hangar has been open for `inspection_days`, and keeps that bay over closed days. Weekdays are `monday` to `sunday`, in lower case, and one of them has to stay open. The lists of closed days may have repeats. Closed days don't stop lessons, or move a `back_on`.

**Aircraft.** `limit_minutes` is the most that an aircraft may have logged before its next inspection. An inspection sets the limit to the minutes logged at that moment plus `interval_minutes`. Give `back_on` only for an aircraft that's in the hangar now. It holds a bay until that day, and its limit is the one that it comes out with.

**Bookings.** A booking takes an aircraft away for other work, from the start of `from` until the start of `back_on`, whether the hangar is open or not. It holds a bay unless `needs_bay` is false. It changes no minutes or limit, and isn't a visit. Every booking has to end after it begins, and one whose `back_on` is on or before the first lesson's day is then ignored. The rest are refused if two of one aircraft's overlap, if one begins before its aircraft's own `back_on`, or if they need more bays than there are, counting the aircraft that start in the hangar.

**Lessons.** A lesson can only be flown by an aircraft whose `equipment` has all that it `needs`. One with `"priority": true`, such as a checkride, gets first call on its day's aircraft and their minutes, even if it displaces several ordinary lessons. The value has to be true or false. All priority lessons rank alike. Saving ordinary lessons comes after them, and staggering comes last. The old plan takes no notice of priority.

## Limits

- **The new plan may not be the best one.** Only the lessons in the timetable count, so give it the whole term if you can. If the old plan is kept, try a wider beam.
- **It looks only a few weeks ahead,** and less with a beam narrower than 4. So a hangar that's never free can still be busy just when an aircraft falls due.
- **A priority lesson can still be canceled.** It stays canceled if saving it would cancel more lessons in all than a valid old plan does. A due aircraft still goes in, and a lesson on an earlier day needn't be canceled to save it. The program stops reworking a plan for priority lessons after 64 attempts, or fewer with a beam narrower than 4, though one attempt can save many. It can occasionally cancel more of them than the old plan happens to.
- **A large academy takes time.** A year for 100 aircraft, with 80,000 lessons, takes about 22 seconds and 170 MB. If the first search cancels a lesson that an aircraft is equipped for, a second one follows. Because of that, closed days or bookings can make a run up to three times as long, and so can priority lessons. If the first search loses to the old plan, the run can be five times as long. It can be slower still if thousands of bookings or closed dates meet inspections that last many months, or a gap of decades between lessons.

## What's proved

`stet prove` checks the proofs. They cover the planning, for every input, and take Stet's libraries as given.

Both plans are replayed before they're listed, and the replay accepts exactly the valid plans, as src/rules.stet defines them. In a valid plan:

- No flight takes an aircraft past its inspection limit.
- Each aircraft's closing minutes are its starting minutes plus its flights.
- On no day does the hangar hold more aircraft than it has bays, counting bookings.
- No aircraft leaves an inspection before the hangar has been open for all of its inspection days. A visit's first and last days are open ones.
- No aircraft has two flights or visits that overlap, or has either during its own booking.
- Each lesson is either canceled or flown once, by an aircraft that the Python module matched to it.
- No visit begins before the first lesson's day, or after the last one's.

These are proved too:

- **The timetable** keeps every lesson, in order of their start, with ties in the order given.
- **Searching** for a plan, or reworking one for a priority lesson, always ends with a valid plan, given enough memory and time. Neither can crash, and nor can comparing the two plans.
- **The old plan** that's listed is the one that the Python module returned for this academy. That module is never told which lessons have priority.
- **The new plan** is valid, and cancels no more lessons than a valid old plan, with or without priority lessons.
- **With no priority lessons,** the new plan cancels no more lessons than the first search's plan. A second search is made only if the first cancels a lesson. With a beam wider than 1, it's always made before a lesson that an aircraft is equipped for is given up. The old plan is kept only if the second search cancels more than it too.
- **Marking lessons as priority** never leaves more of them canceled than if none were marked. It only raises the total canceled if it saves a priority lesson, and it doesn't change a plan that already flies them all.
- **The lists** of flights, visits and canceled lessons have a row for each of those in the plan, in order, and no others. Each row has the right lesson, aircraft or day, and the right `Days`, `Logged` and `Left`.
- **The waits,** in `Waited` and in the summary, count just the days on which every bay is taken and the aircraft isn't booked, from when it falls due until its visit or the plan's end.

## What's only tested

`stet test --scripts` runs the tests. Most of the scripts in test/ pass the program's reports to test/helpers/auditor.py, which works out every number again from the input alone.

- **Reading and printing** are only tested. That covers the JSON, which lessons are marked, and ignoring or refusing an aircraft's bookings. It also covers turning the rows into text, the reasons for cancellations, and every number in the summary but the days of waiting.
- **The Python module** is only tested, along with its matching of equipment and the code that calls it.
- **How good the new plan is** isn't proved, since a plan that canceled everything would be valid. The auditor checks that no lesson is canceled while an aircraft could add it to its day. Other scripts limit the cancellations and the bunching over whole terms, short plans, shutdowns and mixed fleets.
- **When an aircraft falls due** is only tested, and so is its going in on the first day that its visit fits.
- **Moving a lesson to save another** is tested by test/moves.py, which tries every move in 120 plans. A plan of one day misses none, unless it's the old one. A longer plan could miss one.
- **Who gets a contested bay** is tested by test/queues.py, where the new plan does as well as the best order for each of 150 small queues.
- **First call for priority lessons** isn't proved to save any. In test/best_days.py, the new plan cancels as few of them as an exhaustive search does, on each of 200 crowded days. It can miss the best on others.
- **Old closed dates** are tested by test/old_dates.py, which checks that one before the first lesson changes no report.
- **Run times** are measured by hand. The two scripts in slow/ check that a year takes at most three times as long with closed days and bookings, or with priority lessons.
