#!/usr/bin/env python3
"""Audits and times a large academy's year with closed days and bookings. It takes some minutes.

usage: PROGRAM=out/stagger slow/calendar_year.py
"""

import json
import os
import subprocess
import sys
import time
from datetime import timedelta
from pathlib import Path

sys.dont_write_bytecode = True
for folder in "examples", "test":
    sys.path.insert(0, str(Path(__file__).resolve().parent.parent / folder))

from auditor import Report
from make_term import FIRST_DAY, term


def on(day):
    return str(FIRST_DAY + timedelta(day))


def seconds_for(academy):
    source, started = json.dumps(academy), time.monotonic()
    subprocess.check_output([os.environ["PROGRAM"]], input=source, text=True)
    return time.monotonic() - started


year = term(100, 365)
plain_seconds = seconds_for(year)

year["hangar"].update(closed_weekdays=["sunday"], closed_dates=[on(day) for day in range(49, 62)])
for number, aircraft in enumerate(year["aircraft"]):
    aircraft["bookings"] = [
        {"from": on(day), "back_on": on(day + 14), "needs_bay": number % 5 == 0}
        for day in range(number, 365, 120)
    ]

seconds = seconds_for(year)
print(f"{plain_seconds:.0f} s without the calendar, and {seconds:.0f} s with it")
assert seconds <= 3 * plain_seconds

report = Report(year)
assert report.new["Lessons canceled"] <= report.old["Lessons canceled"] / 2, report.new
