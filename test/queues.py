#!/usr/bin/env python3
"""Checks that the aircraft which the lessons need most get the bays."""

import random
import sys
from collections import defaultdict
from itertools import permutations

sys.dont_write_bytecode = True

from helpers.auditor import CANCELED, MARKED, Report
from helpers.small_academies import academy, lesson, on, trainer
from helpers.terms import term, with_twins

# The twin falls due on 27 February, when the hangar is never free for long.
busy = with_twins(term(), 1, priority=True, limit_minutes=940)
busy["hangar"]["bays"] = 1
report = Report(busy)
assert report.new[MARKED] == 0, report.new


def drawn_queue(rng):
    """Every aircraft is out of minutes, and has one kind of equipment. Some have nothing to fly."""
    kinds = rng.choices(["ifr", "night", "spin", "twin"], k=rng.randint(2, 5))
    fleet = [trainer(left=-rng.choice([1, 10]), interval=6000, equipment=[kind]) for kind in kinds]
    days, share_marked = rng.choice([1, 2, 4]), rng.choice([0, 0.2])
    lessons = [
        lesson(
            day=rng.randrange(days * len(fleet) + 1) if number else 0,
            start=rng.choice(["08:00", "08:00", "10:00"]),
            needs=[rng.choice(kinds)],
            priority=rng.random() < share_marked,
        )
        for number in range(rng.randint(3, 14))
    ]
    return academy(fleet, lessons, bays=rng.choice([1, 1, 2]), inspection_days=days)


def losses(school, queue):
    """Returns the priority lessons, and all the lessons, that this order of visits would cancel."""
    bays, days = school["hangar"]["bays"], school["hangar"]["inspection_days"]
    waves = defaultdict(list)
    for each in school["lessons"]:
        waves[each["date"], each["start"], each["needs"][0]].append(each["priority"])

    canceled = []
    for (date, _, kind), marks in waves.items():
        ready = [each for at, each in enumerate(queue) if on((at // bays + 1) * days) <= date]
        canceled += sorted(marks, reverse=True)[sum(kind in each["equipment"] for each in ready) :]
    return sum(canceled), len(canceled)


missed = []
for seed in range(150):
    school = drawn_queue(random.Random(seed))
    report = Report(school)
    possible = [losses(school, queue) for queue in permutations(school["aircraft"])]
    best = min(each for each in possible if each[1] <= report.old[CANCELED])
    if (report.new.get(MARKED, 0), report.new[CANCELED]) != best:
        missed.append(seed)

assert not missed, missed

# L1 would displace two lessons, which is more than the old plan cancels. L3 only needs the bay.
fleet = [trainer(left=left, equipment=[kind]) for left, kind in [(600, "a"), (0, "b"), (10, "c")]]
lessons = [
    lesson(0, "08:00", needs=["a"]),
    lesson(0, "08:30", 120, needs=["a"], priority=True),
    lesson(0, "09:30", needs=["a"]),
    lesson(2, needs=["c"], priority=True),
    lesson(2, needs=["b"]),
]
_, _, canceled, _ = Report(academy(fleet, lessons)).lists("New plan")
assert [row[1] for row in canceled] == ["L1", "L4"], canceled
