#!/usr/bin/env python3
"""Runs the built program on whole terms, and checks what it prints against the rules in NOTES.md.

This reads only the input and the report, and shares no code with either planner.
"""

import json
import os
import re
import subprocess
import sys
from collections import Counter, defaultdict
from datetime import datetime, timedelta
from pathlib import Path

sys.dont_write_bytecode = True
sys.path.insert(0, str(Path(__file__).resolve().parent.parent / "examples"))

from make_term import term


def report_on(academy):
    """Returns the rows of each section, by its title."""
    text = subprocess.check_output([os.environ["PROGRAM"]], input=json.dumps(academy), text=True)
    sections = {}
    for block in text.split("\n\n"):
        title, *lines = block.splitlines()
        sections[title.removesuffix(": none")] = [re.split("  +", line) for line in lines[1:]]
    return sections


def audit(academy, report, name):
    lessons = {lesson["id"]: lesson for lesson in academy["lessons"]}
    flights, canceled = report[f"{name}: assignments"], report[f"{name}: canceled lessons"]
    assert sorted(row[1] for row in flights + canceled) == sorted(lessons)

    events, bays_in_use = defaultdict(list), Counter()
    for start, lesson_id, registration, *numbers in flights:
        lesson = lessons[lesson_id]
        assert start == f"{lesson['date']} {lesson['start']}"
        length = timedelta(minutes=lesson["minutes"])
        events[registration].append((datetime.fromisoformat(start), length, lesson, numbers))

    days = academy["hangar"]["inspection_days"]
    for date, registration, *numbers in report[f"{name}: hangar visits"]:
        start = datetime.fromisoformat(date)
        events[registration].append((start, timedelta(days), None, numbers))
        bays_in_use.update(start + timedelta(day) for day in range(days))
    assert max(bays_in_use.values(), default=0) <= academy["hangar"]["bays"]

    closing = report[f"{name}: minutes at the end"]
    for aircraft, row in zip(academy["aircraft"], closing, strict=True):
        started = logged = aircraft["logged_minutes"]
        limit, free_at = aircraft["limit_minutes"], datetime.min
        for start, length, lesson, numbers in sorted(events.pop(row[0], []), key=lambda e: e[0]):
            assert free_at <= start
            free_at = start + length
            if lesson:
                logged += lesson["minutes"]
                assert logged <= limit and set(lesson["needs"]) <= set(aircraft["equipment"])
            assert numbers[-2:] == [str(logged), str(limit - logged)]
            if not lesson:
                limit = logged + aircraft["interval_minutes"]

        totals = [started, logged - started, logged, limit, limit - logged]
        assert row == [aircraft["registration"], *map(str, totals)]
    assert not events
    return len(canceled)


def check(academy):
    """Audits both plans, and returns the summary's old and new numbers by their labels."""
    report = report_on(academy)
    old, new = audit(academy, report, "Old plan"), audit(academy, report, "New plan")
    summary = {label: (int(before), int(after)) for label, before, after in report["Summary"]}
    assert new <= old and summary["Lessons canceled"] == (old, new)
    return summary


# The last of these is a large academy's whole year, of about 80,000 lessons.
for aircraft, days in [(6, 90), (12, 90), (30, 180), (100, 365)]:
    summary = check(term(aircraft, days))
    for label in ["Lessons canceled", "Most falling due in 7 days"]:
        old, new = summary[label]
        assert new <= old / 2, (aircraft, days, summary)

# This hangar can't keep up, whatever the plan.
overloaded = term(24, 120)
overloaded["hangar"] = {"bays": 1, "inspection_days": 9}
check(overloaded)
