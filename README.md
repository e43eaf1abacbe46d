# Staggering trainer inspections

Flying every trainer equally brings a whole fleet to the hangar in the same week. `stagger` assigns aircraft to lessons so that their inspections fall due at different times.

It asks the academy's old Python module, legacy/dispatch.py, which aircraft are equipped for each lesson, and for its least-flown-first plan. It then makes a new plan by a beam search over the days, replays both, and lists their assignments, hangar visits, canceled lessons and closing minutes.

If the search cancels more lessons than a valid old plan, a second search looks ahead at what each choice would cost, and that run takes two or three times as long. Only if it loses too is the old plan kept.

## Running it

Building needs Python 3.11 or later and a C compiler. Keep the folder stagger.foreign beside the program.

    stet release -o out/stagger
    out/stagger examples/week.json
    python3 examples/make_term.py | out/stagger --beam-width 16 > out/term.txt

The second run plans 90 days for 12 made-up trainers, and its report begins:

    Summary
                                     Old   New
    Lessons flown                   1918  2426
    Lessons canceled                 508     0
    Hangar visits                     18    24
    Most falling due in 7 days        12     4
    Days waiting for a bay           210     1
    Minutes left unflown at visits   235  1150

In the lists, `Logged` is an aircraft's minutes after the flight or at the visit, and `Left` is how many more its limit allows. `Waited` is the days on which every bay was taken, from falling due until the visit. An early visit counts as falling due on its own day.

`--beam-width` is how many drafts the search keeps each day, 16 by default. A wider beam is slower, and may find a better plan. A year for 100 aircraft, with 80,000 lessons, takes about 12 seconds and 180 MB.

It exits with 1 if the Python matching fails, 2 for a bad option or input, and 3 if the report can't be written.

## The input

    {
      "hangar": {"bays": 1, "inspection_days": 2},
      "aircraft": [
        {"registration": "ET-AAA", "equipment": ["ifr"], "logged_minutes": 11820,
         "limit_minutes": 12000, "interval_minutes": 6000, "back_on": "2027-01-11"}
      ],
      "lessons": [
        {"id": "nav-1", "date": "2027-01-11", "start": "07:30", "minutes": 60, "needs": ["ifr"]}
      ]
    }

- `limit_minutes` is the most that the aircraft may have logged before its next inspection. An inspection takes one bay for `inspection_days`, and then allows `interval_minutes` more.
- `back_on` is only for an aircraft that's in the hangar now. It holds a bay until that day, and its limit is the one that it comes out with.
- `equipment` and `needs` may be left out. Lessons may be in any order, and no number of minutes or days may be over a billion.

## What's proved

Every plan is replayed on every run, and the replay is proved to accept exactly the plans that src/rules.stet calls valid. In any such plan:

- No flight takes an aircraft past its inspection limit.
- Each aircraft's closing minutes are its starting minutes plus its flights.
- On no day does the hangar hold more aircraft than it has bays.
- No aircraft has two flights or visits that overlap.
- Each lesson is either canceled or flown once, by an aircraft that the old module matched to it.
- No visit begins before the first lesson's day, or after the last one's.

These are proved too, for any academy that has been read:

- **The timetable** keeps every lesson, in order of their start, with ties in the order given.
- **Each search** always ends with a valid plan. Neither a search nor the comparison of the two plans can panic, given enough memory and time.
- **The old plan** that's listed is the one that the Python side returned for this academy.
- **The new plan** is valid, and cancels no more lessons than a valid old plan. It's the first search's unless that very old plan cancels fewer, and only then is the second search made. It's then the second's, unless the old plan cancels fewer than that too and is kept.
- **The lists** of flights, visits and canceled lessons have a row for each step of their plan, in order, and no others. Each row has the right lesson, aircraft or day, and the right `Logged` and `Left`. This proof stops at the rows' values, before they're turned into text.
- **The waits.** `Waited`, and the summary's days of waiting, count just the days on which every bay is taken, from each due day until the visit or the plan's end. Finding the due days is only tested, and so is the text.

The proofs take Stet's libraries as given.

## What's only tested

- **Reading the JSON, and the Python module** with its matching and the code that passes calls to it.
- **Turning the rows into text,** the rest of the summary, when an aircraft falls due, and the reason given for a cancellation.
- **That no lesson is canceled while an aircraft could add it to its day,** and that a due aircraft gets the first free bay. A plan that canceled everything would be valid.
- **How well the searches stagger.** They're heuristics, and needn't find the best plan. Their speed is only measured by hand.

test/auditor.py checks a printed report against the input alone, and works out all of its numbers again. test/audit.py runs it on whole terms, and test/odd_academies.py on overdue aircraft, full hangars, flights that last for days and a kept old plan. test/split_terms.py plans a term's first weeks, and then the rest from where they end.

**Both searches can lose to the old plan.** The old plan is then kept, unstaggered, and the report says so. In trials, that happened in 1 of 624 made-up plans of one to four weeks, and in 2 of 900 terms of 90 to 180 days. In test/fortnights.py, which fails if the searches get worse, it never does:

| 36 fortnights whose fleet is | Old plan kept | Canceled, old | Canceled, new |
|-|-:|-:|-:|
| already staggered | 0 | 205 | 87 |
| all due in the second week | 0 | 1,825 | 794 |
| all due just after the end | 0 | 30 | 19 |

Staggering can cost a lesson now to save many later, and only lessons in the timetable count. So give it the whole term if you can, and try a wider beam if the old plan is kept. A beam narrower than 4 also shortens the second search's look ahead.
