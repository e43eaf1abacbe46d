#!/usr/bin/env python3
"""Checks that the planning doesn't depend on closed dates that no visit could meet."""

import random
import sys
from datetime import date

sys.dont_write_bytecode = True

from helpers.auditor import CANCELED, Report, Term
from helpers.small_academies import drawn_academy, with_drawn_calendar
from helpers.terms import term


def also_closed(academy, closed):
    dates = [*academy["hangar"].get("closed_dates", []), closed]
    return {**academy, "hangar": {**academy["hangar"], "closed_dates": dates}}


# This ceiling is the owner's.
one_bay = term()
one_bay["hangar"]["bays"] = 1
for academy in one_bay, also_closed(one_bay, "2020-01-01"):
    new = Report(academy).new
    assert new[CANCELED] <= 120, new

for seed in range(60):
    rng = random.Random(seed)
    academy = drawn_academy(rng)
    if seed % 3 == 0:
        academy = with_drawn_calendar(academy, rng)
    for lesson in academy["lessons"]:
        lesson["priority"] = seed % 2 == 0 and rng.random() < 0.3

    earlier = date.fromordinal(Term(academy).days.start - rng.choice([1, 2, 3000]))
    expected = Report(academy).sections
    for closed in str(earlier), "2099-01-01":
        assert Report(also_closed(academy, closed)).sections == expected, (seed, closed)
