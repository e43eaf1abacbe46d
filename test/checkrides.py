#!/usr/bin/env python3
"""Checks how many priority lessons are canceled over whole terms, and audits marked academies."""

import random
import sys

sys.dont_write_bytecode = True

from helpers.auditor import CANCELED, MARKED, report_with_marks
from helpers.small_academies import drawn_academy, with_drawn_calendar
from helpers.terms import MARCH_SHUTDOWN, closed_on_sundays, overloaded_term, term


def ends_in_6(lesson):
    return lesson["id"].endswith("6")


# The owner's term is the first of these. Marks leave it within the owner's ceiling for a shutdown.
for seed in range(1, 9):
    academy = closed_on_sundays(term(seed=seed), MARCH_SHUTDOWN)
    new = report_with_marks(academy, ends_in_6).new
    assert new[MARKED] == 0 and new[CANCELED] <= 40, (seed, new)

# If they aren't marked, about 400 of these lessons are canceled.
assert report_with_marks(overloaded_term(), ends_in_6).new[MARKED] <= 50

# With half of its fleet, this academy is short of aircraft and not minutes. The new plan has no
# lesson in hand over the old one, so the searches cancel too many, and only rescues can help.
crowded, rng = term(16), random.Random(1)
del crowded["aircraft"][8:]
for aircraft in crowded["aircraft"]:
    aircraft.update(limit_minutes=10**8, interval_minutes=10**8, equipment=["ifr", "night"])
for lesson in crowded["lessons"]:
    lesson["start"] = f"{rng.randrange(7, 12):02}:{rng.choice([0, 30]):02}"
    lesson["minutes"] = rng.choice([45, 60, 60, 90, 120])
report = report_with_marks(crowded, ends_in_6)
assert (report.old[MARKED], report.new[MARKED]) == (101, 0), (report.old, report.new)

for seed in range(150):
    print("drawn academy", seed)
    rng = random.Random(seed)
    school, share = drawn_academy(rng), rng.choice([0.1, 0.3, 0.8])
    if seed % 2:
        school = with_drawn_calendar(school, rng)
    report_with_marks(school, lambda _: rng.random() < share)
