#!/usr/bin/env python3
"""Plans the first weeks of some terms, and then the rest from where those weeks end.

The first search loses to the old plan on each of these beginnings. If the old plan were kept, the
whole fleet would fall due together in the rest of the term.
"""

import sys
from datetime import date, timedelta

sys.dont_write_bytecode = True

from helpers.auditor import CANCELED, Report
from helpers.terms import term


def carry_over(report, rest):
    """Starts each aircraft as the report's new plan leaves it, which may be in the hangar."""
    _, visits, _, closing = report.lists("New plan")
    fleet = {aircraft["registration"]: aircraft for aircraft in rest["aircraft"]}
    for registration, _, _, logged, limit, _ in closing:
        fleet[registration].update(logged_minutes=int(logged), limit_minutes=int(limit))

    for first_day, registration, days, *_ in visits:
        back_on = str(date.fromisoformat(first_day) + timedelta(int(days)))
        if back_on > rest["lessons"][0]["date"]:
            fleet[registration]["back_on"] = back_on


canceled_later = []
for fleet_size, days, seed in [(6, 21, 4), (8, 21, 7), (12, 14, 7)]:
    beginning, rest = term(fleet_size, days, seed), term(fleet_size, 90, seed)
    report = Report(beginning)
    assert not report.keeps_old_plan and report.new[CANCELED] == 0, report.new

    del rest["lessons"][: len(beginning["lessons"])]
    carry_over(report, rest)
    canceled_later.append(Report(rest).new[CANCELED])

print("canceled in the rests of the terms:", canceled_later)
assert sum(canceled_later) <= 100
