#!/usr/bin/env python3
"""Audits the built program's reports on whole terms."""

import sys
from pathlib import Path

sys.dont_write_bytecode = True
sys.path.insert(0, str(Path(__file__).resolve().parent.parent / "examples"))

from auditor import Report
from make_term import term

# The last of these is a large academy's whole year, of about 80,000 lessons.
for aircraft, days in [(6, 90), (12, 90), (30, 180), (100, 365)]:
    report = Report(term(aircraft, days))
    assert not report.keeps_old_plan
    for label in ["Lessons canceled", "Most falling due in 7 days"]:
        assert report.new[label] <= report.old[label] / 2, (aircraft, days, report.old, report.new)

# This hangar can't keep up, whatever the plan.
overloaded = term(24, 120)
overloaded["hangar"] = {"bays": 1, "inspection_days": 9}
assert not Report(overloaded).keeps_old_plan
