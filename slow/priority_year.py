#!/usr/bin/env python3
"""Audits and times a large academy's year with priority lessons. It takes some minutes.

usage: PROGRAM=out/stagger slow/priority_year.py
"""

import sys
from pathlib import Path

sys.dont_write_bytecode = True
sys.path.insert(0, str(Path(__file__).resolve().parent.parent / "test"))

from helpers.auditor import MARKED, Report
from helpers.program import seconds_for
from helpers.terms import term

# With half of its fleet, it cancels lessons on most days, so marks take the most work.
year = term(100, 365)
del year["aircraft"][50:]
year["hangar"]["closed_weekdays"] = ["sunday"]
plain_seconds = seconds_for(year)

for lesson in year["lessons"][::2]:
    lesson["priority"] = True

seconds = seconds_for(year)
print(f"{plain_seconds:.0f} s without marks, and {seconds:.0f} s with them")
assert seconds <= 3 * plain_seconds

report = Report(year)
assert report.new[MARKED] <= report.old[MARKED] / 4, (report.old, report.new)
