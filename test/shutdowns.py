#!/usr/bin/env python3
"""Checks that the new plan inspects ahead of shutdowns and long bookings, and audits it."""

import sys
from datetime import timedelta
from pathlib import Path

sys.dont_write_bytecode = True
sys.path.insert(0, str(Path(__file__).resolve().parent.parent / "examples"))

from auditor import Report
from make_term import FIRST_DAY, term

CANCELED = "Lessons canceled"
MARCH = [f"2027-03-{day:02}" for day in range(1, 14)]


def on(day):
    return str(FIRST_DAY + timedelta(day))


def closed(academy, dates):
    academy["hangar"].update(closed_weekdays=["sunday"], closed_dates=dates)
    return academy


def booked(academy, first, end):
    academy["aircraft"][0]["bookings"] = [{"from": on(first), "back_on": on(end)}]
    return academy


def assert_cancels_at_most(ceiling, academy):
    report = Report(academy)
    assert report.new[CANCELED] <= ceiling, (report.old, report.new)
    return report


# These two ceilings are the owner's, for the term in README.md.
assert_cancels_at_most(5, closed(term(), []))
assert assert_cancels_at_most(40, closed(term(), MARCH)).old[CANCELED] == 438

# That shouldn't be down to luck with one timetable.
for seed in range(2, 8):
    assert_cancels_at_most(40, closed(term(seed=seed), MARCH))

# A booking that holds the only bay is as bad as a shutdown.
assert_cancels_at_most(40, booked(term(6), 49, 62))


def quiet_term():
    """Left alone, this fleet runs out on day 60."""
    academy = term(6, days=0)
    for aircraft in academy["aircraft"]:
        aircraft["logged_minutes"] = aircraft["limit_minutes"] - 1800
    academy["lessons"] = [
        {"id": f"L{at}", "date": on(at // 3), "start": "08:00", "minutes": 60} for at in range(300)
    ]
    return academy


# That's six weeks after the last chance of a visit. The old plan cancels over 100 lessons.
assert_cancels_at_most(0, closed(quiet_term(), [on(day) for day in range(18, 95)]))
assert_cancels_at_most(5, booked(quiet_term(), 18, 95))

# Old bookings change nothing.
assert Report(booked(term(6), -30, 0)).sections == Report(term(6)).sections
