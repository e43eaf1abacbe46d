#!/usr/bin/env python3
"""Checks that the aircraft which the lessons need most get the bays."""

import sys

sys.dont_write_bytecode = True

from auditor import MARKED, Report
from mixed_fleets import term, with_twins

# The twin falls due on 27 February, when the hangar is never free for long.
busy = with_twins(term(), 1, priority=True, limit_minutes=940)
busy["hangar"]["bays"] = 1
report = Report(busy)
assert report.new[MARKED] == 0, report.new
