#!/usr/bin/env python3
"""Audits and times a large academy's year with closed days and bookings. It takes some minutes.

usage: PROGRAM=out/stagger slow/calendar_year.py
"""

import sys
from pathlib import Path

sys.dont_write_bytecode = True
sys.path.insert(0, str(Path(__file__).resolve().parent.parent / "test"))

from helpers.auditor import CANCELED, Report
from helpers.program import seconds_for
from helpers.terms import MARCH_SHUTDOWN, closed_on_sundays, term, term_date

year = term(100, 365)
plain_seconds = seconds_for(year)

closed_on_sundays(year, MARCH_SHUTDOWN)
for number, aircraft in enumerate(year["aircraft"]):
    aircraft["bookings"] = [
        {"from": term_date(day), "back_on": term_date(day + 14), "needs_bay": number % 5 == 0}
        for day in range(number, 365, 120)
    ]

seconds = seconds_for(year)
print(f"{plain_seconds:.0f} s without the calendar, and {seconds:.0f} s with it")
assert seconds <= 3 * plain_seconds

report = Report(year)
assert report.new[CANCELED] <= report.old[CANCELED] / 2, report.new
