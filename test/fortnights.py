#!/usr/bin/env python3
"""Checks that the search gets no worse on short plans.

A poor search breaks no rule, since the old plan is then kept in its place. So this counts how often
that happens, and adds up the new plans' summaries.
"""

import random
import sys
from collections import Counter

sys.dont_write_bytecode = True

from helpers.auditor import CANCELED, UNFLOWN, Report
from helpers.terms import term, term_date

MEASURES = [
    "Old plans kept",
    CANCELED,
    "Most falling due in 7 days",
    "Days waiting for a bay",
    UNFLOWN,
]

# Each kind of fleet has a range for the minutes that its aircraft have left, and a ceiling for each
# measure. The ceilings aren't from the spec. They're today's number of kept plans, and a little
# over today's other totals, so lower them when the search improves.
FLEETS = {
    "already staggered": (range(0, 6000, 5), [0, 70, 85, 84, 7500]),
    "all due in the second week": (range(1500, 1800, 5), [0, 695, 208, 511, 62000]),
    "all due just after the end": (range(2400, 2700, 5), [0, 15, 111, 11, 39000]),
}


def fortnight(fleet_size, seed, minutes_left):
    """Makes up two weeks that have four waves a day, and a 300-minute lesson on each Saturday."""
    academy, rng = term(fleet_size, 14, seed), random.Random(f"{fleet_size} {seed}")
    for aircraft in academy["aircraft"]:
        aircraft["logged_minutes"] = aircraft["limit_minutes"] - rng.choice(minutes_left)
    for day in 5, 12:
        date = term_date(day)
        academy["lessons"].append({"id": f"X{day}", "date": date, "start": "08:30", "minutes": 300})
    return academy


def totals(minutes_left):
    old, new = Counter(), Counter()
    for fleet_size in range(4, 13):
        for seed in range(4):
            report = Report(fortnight(fleet_size, seed, minutes_left))
            old.update(report.old)
            new.update(report.new)
            new["Old plans kept"] += report.keeps_old_plan
    return old, new


is_worse = False
for fleet, (minutes_left, ceilings) in FLEETS.items():
    old, new = totals(minutes_left)
    for measure, ceiling in zip(MEASURES, ceilings, strict=True):
        print(f"{fleet}: {measure}: old {old[measure]}, new {new[measure]}, ceiling {ceiling}")
        is_worse |= new[measure] > ceiling

if is_worse:
    sys.exit("a total is over its ceiling")
