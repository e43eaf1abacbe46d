# Staggering trainer inspections

Flying every trainer equally brings a whole fleet to the hangar in the same week. `stagger` assigns aircraft to lessons so that their inspections fall due at different times.

It asks the academy's old Python module, legacy/dispatch.py, which aircraft are equipped for each lesson, and for its least-flown-first plan. It then makes a new plan by a beam search over the days, replays both, and lists their assignments, hangar visits, canceled lessons and closing minutes.

If the search cancels a lesson that an aircraft is equipped for, a second search looks ahead at what each choice would cost, so as to inspect ahead of a shutdown, a long booking or a busy spell. Its plan is used if it cancels fewer, and that run takes two or three times as long. The old plan is kept only if both searches cancel more lessons than it does.

Both plans work around the hangar's closed days and the aircraft's bookings. The new plan also:

- leaves out of the stagger any aircraft that hardly flies, or is away for long
- gives a contested bay to the due aircraft that the lessons need most
- moves a lesson to another aircraft, where that lets a canceled one fly

Lessons that are marked as priority, such as checkrides, get first call on the aircraft in the new plan.

## Running it

Building needs Python 3.11 or later and a C compiler. Keep the folder stagger.foreign beside the program.

    stet release -o out/stagger
    out/stagger examples/week.json
    python3 examples/make_term.py | out/stagger --beam-width 16 > out/term.txt

The second run plans 90 days for 12 made-up trainers, and its report begins:

    Summary
                                     Old   New
    Lessons flown                   1918  2426
    Lessons canceled                 508     0
    Hangar visits                     18    24
    Most falling due in 7 days        12     4
    Days waiting for a bay           210     1
    Minutes left unflown at visits   235  1150

With only one bay, that term cancels 90 lessons, against the old plan's 584.

In the lists, `Logged` is an aircraft's minutes after the flight or at the visit, and `Left` is how many more its limit allows. `Days` is the calendar days that a visit takes. `Waited` is the days on which every bay was taken, from falling due until the visit, leaving out the aircraft's own bookings. An early visit counts as falling due on its own day.

`--beam-width` is how many drafts the search keeps each day, 16 by default. A wider beam is slower, and may find a better plan. A year for 100 aircraft, with 80,000 lessons, takes about 25 seconds and 170 MB.

It exits with 1 if the Python matching fails, 2 for a bad option or input, and 3 if the report can't be written.

## The input

    {
      "hangar": {"bays": 1, "inspection_days": 2},
      "aircraft": [
        {"registration": "ET-AAA", "equipment": ["ifr"], "logged_minutes": 11820,
         "limit_minutes": 12000, "interval_minutes": 6000, "back_on": "2027-01-11"}
      ],
      "lessons": [
        {"id": "nav-1", "date": "2027-01-11", "start": "07:30", "minutes": 60, "needs": ["ifr"]},
        {"id": "check-1", "date": "2027-01-11", "start": "09:00", "minutes": 90, "priority": true}
      ]
    }

- `limit_minutes` is the most that the aircraft may have logged before its next inspection. An inspection takes one bay until the hangar has been open for `inspection_days`, and then allows `interval_minutes` more.
- `back_on` is only for an aircraft that's in the hangar now. It holds a bay until that day, and its limit is the one that it comes out with.
- `equipment`, `needs` and `priority` may be left out. Lessons may be in any order, and no number of minutes or days may be over a billion.

### Priority lessons

A lesson with `"priority": true` gets first call on its day's aircraft and their minutes, even if it displaces several ordinary lessons. If that's left out or false, the lesson is ordinary, and any other value is refused. All priority lessons rank alike. Saving ordinary lessons comes after them, and then staggering. The old plan takes no notice of priority.

**The new plan still never cancels more lessons than a valid old plan.** So a priority lesson stays canceled if saving it would take the total past the old plan's. A due aircraft still goes in, and a lesson on an earlier day needn't be canceled to save one.

If any lesson has priority, the summary gains the row `Priority lessons canceled`. `Lessons canceled` counts both kinds, and in both plans' lists a canceled priority lesson's reason ends with `(priority)`.

The plan without marks is made first, and stands unless it cancels a priority lesson that an aircraft is equipped for. If it does, the searches are made again with priority lessons first, both for the aircraft and in the queue for the hangar. Then the plan without marks, and a search's if that's better, are reworked to hand an aircraft to each priority lesson that's still canceled, starting with those that displace the fewest. That stops after 64 attempts for each plan, or fewer with a beam narrower than 4, and one attempt can save many lessons.

| The 90-day term, closed on Sundays and 1 to 13 March | Canceled, new | Of those, ids that end in 6 |
|-|-:|-:|
| with no marks | 21 | 3 |
| with the ids that end in 6 marked | 12 | 0 |

With priority lessons, a run may take up to three times as long as without. A year with half of its 80,000 lessons marked, and too few aircraft, takes about two and a half times as long, which slow/priority_year.py checks.

### Closed days

The hangar may have either of these lists or both, in any order, with repeats:

    "hangar": {"bays": 2, "inspection_days": 4,
               "closed_weekdays": ["sunday"], "closed_dates": ["2027-01-19"]}

Weekdays are `monday` to `sunday`, in lower case, and one has to stay open. No visit begins on a closed day. A visit keeps its bay over closed days, and ends with its last open day. Lessons are flown as usual, and no `back_on` moves.

| The 90-day term above, closed on | Canceled, old | Canceled, new | Minutes left unflown, new |
|-|-:|-:|-:|
| no days | 508 | 0 | 1,150 |
| Sundays | 551 | 0 | 1,075 |
| Sundays, and 1 to 13 March 2027 | 438 | 21 | 10,315 |

### Bookings

An aircraft that's booked for other work has a list, in any order:

    "bookings": [{"from": "2027-02-01", "back_on": "2027-02-04", "needs_bay": false}]

It's away from the start of `from` until the start of `back_on`, whether the hangar is open or not. It holds a bay unless `needs_bay` is false. A booking changes no minutes or limit, and isn't a visit.

Every booking has to end after it begins. One whose `back_on` is on or before the first lesson's day is then ignored. The rest are refused if two of one aircraft's overlap, if one begins before its aircraft's own `back_on`, or if they need more bays than there are, counting aircraft that start in the hangar.

With closed days or bookings, a run may take up to three times as long. The 100-aircraft year takes about twice as long, which slow/calendar_year.py checks. It can be slower if thousands of bookings or closed dates meet inspections that last many months, or a gap of decades between lessons.

## What's proved

The proofs cover the planning, and take Stet's libraries as given. Reading the input, matching equipment and printing the report are only tested, and so is every number in the summary but the days of waiting.

Both plans are replayed before they're listed, and the replay is proved to accept exactly the valid plans, as src/rules.stet defines them. In a valid plan:

- No flight takes an aircraft past its inspection limit.
- Each aircraft's closing minutes are its starting minutes plus its flights.
- On no day does the hangar hold more aircraft than it has bays, counting bookings.
- No aircraft leaves an inspection before the hangar has been open for all of its inspection days. A visit's first and last days are open ones.
- No aircraft flies or is inspected during its own booking.
- No aircraft has two flights or visits that overlap.
- Each lesson is either canceled or flown once, by an aircraft that the old module matched to it.
- No visit begins before the first lesson's day, or after the last one's.

These are proved too:

- **The timetable** keeps every lesson, in order of their start, with ties in the order given.
- **Searching** for a plan, or reworking one for a priority lesson, always ends with a valid plan, given enough memory and time. Neither can crash, and nor can comparing the two plans.
- **The old plan** that's listed is the one that the Python module returned for this academy. That module is never told which lessons have priority.
- **The new plan** is valid, and cancels no more lessons than a valid old plan, with or without priority lessons.
- **With no priority lessons,** the new plan cancels no more lessons than the first search's plan. A second search is made only if the first cancels a lesson. With a beam wider than 1, it's always made before a lesson that has a matching aircraft is given up, whatever the calendar. The old plan is kept only if the second search cancels more than it too.
- **Marking lessons as priority** never leaves more of them canceled than if none were marked. It only raises the total canceled if it saves a priority lesson, and it doesn't change a plan that already flies them all. It isn't proved to save any: first call is only tested.
- **The lists** of flights, visits and canceled lessons have a row for each of those in the plan, in order, and no others. Each row has the right lesson, aircraft or day, and the right `Days`, `Logged` and `Left`.
- **The waits.** `Waited`, and the summary's days of waiting, count just the days on which every bay is taken and the aircraft isn't booked, from when it falls due until its visit or the plan's end. Finding which aircraft are due, and since when, is only tested.

## What's only tested

- **Reading the JSON,** which includes leaving out old bookings, refusing an aircraft's bad ones, and finding which lessons are marked without changing the rest of the academy.
- **The Python module,** with its matching and the code that passes calls to it.
- **Turning the rows into text,** the rest of the summary, when an aircraft falls due, and the reason given for a cancellation.
- **That no lesson is canceled while an aircraft could add it to its day,** and that a due aircraft goes in on the first day that its visit fits. A plan that canceled everything would be valid.
- **That no lesson is canceled which one move would save at no cost.** test/moves.py tries every move in 120 plans of a day to a month. A plan of one day leaves none, unless it's the old one. A longer one could, since the first search makes or leaves out a day's moves together.
- **That a closed date before the first lesson changes no report,** which test/old_dates.py checks.
- **Who gets a contested bay.** In test/queues.py, the new plan does as well as the best order for each of 150 small queues. But it looks only about three weeks ahead, so a hangar that's never free can still be busy just when an aircraft falls due. The one-bay term there flies all 13 of its twin's checkrides, but with 13 of the seeds 1 to 100 it doesn't.
- **That priority lessons get first call.** A new plan that ignored the marks would meet every claim. Against an exhaustive search of 2,000 small, crowded days, the new plan canceled the fewest priority lessons possible in all but 3, and test/best_days.py checks 200 such days. Over several days, it can miss one that needs a change on an earlier day. It can occasionally cancel more priority lessons than the old plan happens to.
- **How well the searches stagger, and inspect ahead.** They're heuristics, and needn't find the best plan. Their speed is only measured by hand.

test/auditor.py checks a printed report against the input alone, and works out all of its numbers again. test/audit.py runs it on whole terms, and test/odd_academies.py on overdue aircraft, full hangars, flights that last for days, odd calendars and a kept old plan. test/shutdowns.py limits what's canceled around shutdowns and long bookings, test/checkrides.py does so for priority lessons, test/mixed_fleets.py for aircraft that are lightly used or away, and test/reports/ has whole reports to match. test/split_terms.py plans a term's first weeks, and then the rest from where they end.

**Both searches can lose to the old plan.** The old plan is then kept, unstaggered, and the report says so, unless marks lead to a better plan. In trials with no closed days or bookings, that happened in 2 of those 2,000 crowded days, and in none of 600 made-up plans of one to four weeks or 200 terms of 90 to 180 days. In test/fortnights.py, which fails if the searches get worse, it never does:

| 36 fortnights whose fleet is | Old plan kept | Canceled, old | Canceled, new |
|-|-:|-:|-:|
| already staggered | 0 | 205 | 63 |
| all due in the second week | 0 | 1,825 | 687 |
| all due just after the end | 0 | 30 | 14 |

Staggering can cost a lesson now to save many later, and only lessons in the timetable count. So give it the whole term if you can, and try a wider beam if the old plan is kept. A beam narrower than 4 also shortens the second search's look ahead.
