#!/usr/bin/env python3
"""Audits the built program's reports on whole terms."""

import sys
from itertools import product

sys.dont_write_bytecode = True

from helpers.auditor import CANCELED, UNFLOWN, Report
from helpers.terms import overloaded_term, term

# The last of these is a large academy's whole year, of about 80,000 lessons.
for aircraft, days in [(6, 90), (12, 90), (30, 180), (100, 365)]:
    report = Report(term(aircraft, days))
    assert not report.keeps_old_plan
    for label in [CANCELED, "Most falling due in 7 days"]:
        assert report.new[label] <= report.old[label] / 2, (aircraft, days, report.old, report.new)

assert not Report(overloaded_term()).keeps_old_plan

# The first search loses on these, and the second has to look past the end of a long visit.
for aircraft, inspection_days in product([4, 8, 12], [14, 28]):
    academy = term(aircraft, 28)
    academy["hangar"] = {"bays": 3, "inspection_days": inspection_days}
    assert not Report(academy).keeps_old_plan, (aircraft, inspection_days)

# One ferry flight is less than an interval's flying. So however long it is, and whenever it is, it
# may cost one more visit, and shouldn't change how the rest of the term is flown by much.
plain = Report(term()).new
for minutes, date in product([600, 1200, 3000], ["2027-01-11", "2027-02-25", "2027-04-10"]):
    academy = term()
    academy["lessons"].append({"id": "ferry", "date": date, "start": "08:00", "minutes": minutes})
    new = Report(academy).new
    assert new[CANCELED] == plain[CANCELED], (minutes, date, new)
    assert new["Hangar visits"] <= plain["Hangar visits"] + 1, (minutes, date, new)
    assert new[UNFLOWN] <= 2 * plain[UNFLOWN], (minutes, date, new)
