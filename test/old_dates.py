#!/usr/bin/env python3
"""Checks that the planning doesn't depend on closed dates that no visit could meet."""

import sys
from pathlib import Path

sys.dont_write_bytecode = True
sys.path.insert(0, str(Path(__file__).resolve().parent.parent / "examples"))

from auditor import Report
from make_term import term


def also_closed(academy, date):
    dates = [*academy["hangar"].get("closed_dates", []), date]
    return {**academy, "hangar": {**academy["hangar"], "closed_dates": dates}}


# This ceiling is the owner's.
one_bay = term()
one_bay["hangar"]["bays"] = 1
for academy in one_bay, also_closed(one_bay, "2020-01-01"):
    new = Report(academy).new
    assert new["Lessons canceled"] <= 120, new
