#!/usr/bin/env python3
"""Plans the first weeks of some terms, and then the rest from the closing minutes and limits.

The first search loses to the old plan on each of these beginnings. If the old plan were kept, the
whole fleet would fall due together in the rest of the term.
"""

import sys

sys.dont_write_bytecode = True

from helpers.auditor import CANCELED, Report
from helpers.terms import term

canceled_later = []
for fleet_size, days, seed in [(6, 21, 4), (8, 21, 7), (12, 14, 7)]:
    beginning, rest = term(fleet_size, days, seed), term(fleet_size, 90, seed)
    report = Report(beginning)
    assert not report.keeps_old_plan and report.new[CANCELED] == 0, report.new

    del rest["lessons"][: len(beginning["lessons"])]
    closing = report.sections["New plan: minutes at the end"]
    for aircraft, (_, _, _, logged, limit, _) in zip(rest["aircraft"], closing, strict=True):
        aircraft.update(logged_minutes=int(logged), limit_minutes=int(limit))
    canceled_later.append(Report(rest).new[CANCELED])

print("canceled in the rests of the terms:", canceled_later)
assert sum(canceled_later) <= 100
