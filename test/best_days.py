#!/usr/bin/env python3
"""Compares the new plan for small, crowded days with the best that trying everything finds."""

import random
import sys

sys.dont_write_bytecode = True

from helpers.auditor import CANCELED, MARKED, Report, span_of
from helpers.small_academies import academy, lesson, trainer


def outcomes(lessons, fleet):
    """Returns how many priority lessons, and how many in all, each plan would cancel.

    The lessons are in order, and each aircraft is when it's free and the minutes that it has left.
    """
    if not lessons:
        return {(0, 0)}

    first, *rest = lessons
    start, end = span_of(first)
    found = {(marked + first["priority"], total + 1) for marked, total in outcomes(rest, fleet)}
    for at, (free_at, left) in enumerate(fleet):
        if free_at <= start and end - start <= left:
            found |= outcomes(rest, [*fleet[:at], (end, left - (end - start)), *fleet[at + 1 :]])
    return found


def drawn_day(rng):
    """Returns each aircraft's minutes, and the lessons. Long checkrides tend to come first."""
    lessons = [
        lesson(
            day=0,
            start=f"{rng.randrange(7, 12):02}:{rng.choice([0, 30]):02}",
            minutes=rng.choice([30, 60, 90, 120]),
            priority=rng.random() < 0.7,
        )
        for _ in range(rng.randint(5, 8))
    ]
    lessons.sort(key=lambda each: (each["start"], -each["minutes"]))
    return [rng.choice([150, 200, 240]) for _ in range(rng.choice([1, 1, 2]))], lessons


missed = []
for seed in range(200):
    minutes, lessons = drawn_day(random.Random(seed))
    report = Report(academy([trainer(left, interval=6000) for left in minutes], lessons, bays=0))
    possible = outcomes(lessons, [(0, left) for left in minutes])
    fewest = min(marked for marked, total in possible if total <= report.old[CANCELED])
    if report.new.get(MARKED, 0) != fewest:
        missed.append(seed)

assert not missed, missed
