#!/usr/bin/env python3
"""Checks that the new plan inspects ahead of shutdowns and long bookings, and audits it."""

import sys

sys.dont_write_bytecode = True

from helpers.auditor import CANCELED, Report
from helpers.terms import MARCH_SHUTDOWN, closed_on_sundays, term, term_date


def booked(academy, first, end):
    academy["aircraft"][0]["bookings"] = [{"from": term_date(first), "back_on": term_date(end)}]
    return academy


def assert_cancels_at_most(ceiling, academy):
    report = Report(academy)
    assert report.new[CANCELED] <= ceiling, (report.old, report.new)
    return report


# These two ceilings are the owner's, for the term in README.md.
assert_cancels_at_most(5, closed_on_sundays(term()))
assert assert_cancels_at_most(40, closed_on_sundays(term(), MARCH_SHUTDOWN)).old[CANCELED] == 438

# That shouldn't be down to luck with one timetable.
for seed in range(2, 8):
    assert_cancels_at_most(40, closed_on_sundays(term(seed=seed), MARCH_SHUTDOWN))

# A booking that holds the only bay is as bad as a shutdown.
assert_cancels_at_most(40, booked(term(6), 49, 62))


def quiet_term():
    """Left alone, this fleet runs out on day 60."""
    academy = term(6, days=0)
    for aircraft in academy["aircraft"]:
        aircraft["logged_minutes"] = aircraft["limit_minutes"] - 1800
    academy["lessons"] = [
        {"id": f"L{at}", "date": term_date(at // 3), "start": "08:00", "minutes": 60}
        for at in range(300)
    ]
    return academy


# That's six weeks after the last chance of a visit. The old plan cancels over 100 lessons.
assert_cancels_at_most(0, closed_on_sundays(quiet_term(), map(term_date, range(18, 95))))
assert_cancels_at_most(5, booked(quiet_term(), 18, 95))

# Old bookings change nothing.
assert Report(booked(term(6), -30, 0)).sections == Report(term(6)).sections
