# Staggering trainer inspections

Flying every trainer equally brings a whole fleet to the hangar in the same week. `stagger` assigns aircraft to lessons so that their inspections fall due at different times.

It asks the academy's old Python module, legacy/dispatch.py, which aircraft are equipped for each lesson, and for its least-flown-first plan. It then makes a new plan by a beam search over the days, replays both, and lists their assignments, hangar visits, canceled lessons and closing minutes.

## Running it

Building needs Python 3.11 or later and a C compiler. Keep the folder stagger.foreign beside the program.

    stet release -o out/stagger
    out/stagger examples/week.json
    python3 examples/make_term.py | out/stagger --beam-width 16 > out/term.txt

The second run plans 90 days for 12 made-up trainers, and its report begins:

    Summary
                                     Old   New
    Lessons flown                   1918  2426
    Lessons canceled                 508     0
    Hangar visits                     18    24
    Most falling due in 7 days        12     4
    Days waiting for a bay           210     1
    Minutes left unflown at visits   235  1150

In the lists, `Logged` is an aircraft's minutes after the flight or at the visit, and `Left` is how many more its limit allows. `Waited` is the days between falling due and getting a bay. An early visit counts as falling due on its own day.

`--beam-width` is how many drafts the search keeps each day, 16 by default. A wider beam is slower, and may find a better plan. A year for 100 aircraft, with 80,000 lessons, takes about 12 seconds and 150 MB.

It exits with 1 if the Python matching fails, 2 for a bad option or input, and 3 if the report can't be written.

## The input

    {
      "hangar": {"bays": 1, "inspection_days": 2},
      "aircraft": [
        {"registration": "ET-AAA", "equipment": ["ifr"], "logged_minutes": 11820,
         "limit_minutes": 12000, "interval_minutes": 6000, "back_on": "2027-01-11"}
      ],
      "lessons": [
        {"id": "nav-1", "date": "2027-01-11", "start": "07:30", "minutes": 60, "needs": ["ifr"]}
      ]
    }

- `limit_minutes` is the most that the aircraft may have logged before its next inspection. An inspection takes one bay for `inspection_days`, and then allows `interval_minutes` more.
- `back_on` is only for an aircraft that's in the hangar now. It holds a bay until that day, and its limit is the one that it comes out with.
- `equipment` and `needs` may be left out. Lessons may be in any order, and no number of minutes or days may be over a billion.

## What's proved

Neither planner is trusted. Every plan is checked on every run by the replay, which is proved to accept exactly the plans that src/rules.stet calls valid. It's also proved that in any plan that it accepts:

- No flight takes an aircraft past its inspection limit.
- Each aircraft's closing minutes are its starting minutes plus its flights.
- On no day does the hangar hold more aircraft than it has bays.
- No aircraft has two flights or visits that overlap.
- Each lesson is either canceled or flown once, by an aircraft that the old module matched to it.

The plan that's chosen as the new one is proved to be such a plan, and to cancel no more lessons than the old plan if that's valid.

## What's only tested

That the search's plan passes the replay is only tested. If it ever didn't, the program would stop without printing a plan. How well it staggers is only tested too: the search is a heuristic, and needn't find the best plan.

Reading the input, the Python module and its matching, and the report, with its summary and its running minutes, are also only tested. test/audit.py checks the printed reports of whole terms against the rules above.
