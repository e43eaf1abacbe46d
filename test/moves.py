#!/usr/bin/env python3
"""Checks that no lesson stays canceled if moving one other would save it, at no cost to the rest."""

import random
import sys
from math import inf

sys.dont_write_bytecode = True

from helpers.auditor import DAY, Report, Term, audit_fleet, names, span_of
from helpers.terms import term


def free_moves(academy, report):
    """Returns each canceled lesson that a move would save, with every other flight and visit kept."""
    timetable = Term(academy)
    flights, visits, canceled, closing = report.lists("New plan")
    logbooks = audit_fleet(timetable, flights, visits, closing)
    own = {
        book: [timetable.lessons[flight[1]] for flight in flights if flight[2] == row[0]]
        for book, row in zip(logbooks, closing)
    }

    def could_fly(book, lesson, in_place_of=None):
        start, end = span_of(lesson)
        stays = [(days.start * DAY, days.stop * DAY) for days in book.visits]
        busy = stays + [span_of(other) for other in own[book] if other is not in_place_of]
        next_visit = min((first for first, _ in stays if first > start), default=inf)
        spare = book.state_before(next_visit).left + (in_place_of["minutes"] if in_place_of else 0)
        return (
            names(lesson, "needs") <= book.equipment
            and lesson["minutes"] <= spare
            and book.states[0].free_at <= start
            and book.is_clear(start, end)
            and all(last <= start or end <= first for first, last in busy)
        )

    return [
        (lesson["id"], moved["id"])
        for lesson in (timetable.lessons[row[1]] for row in canceled)
        for book in logbooks
        for moved in own[book]
        if moved["date"] == lesson["date"]
        and could_fly(book, lesson, in_place_of=moved)
        and any(could_fly(other, moved) for other in logbooks if other is not book)
    ]


def mixed_academy(seed):
    """Makes up a fleet with overlapping equipment, and crowds its lessons into the morning."""
    rng = random.Random(seed)
    academy = term(rng.randint(4, 12), rng.choice([1, 1, 1, 3, 7, 30]), seed)
    most_left, share_marked = rng.choice([300, 3000]), rng.choice([0, 0.2])
    for aircraft in academy["aircraft"]:
        aircraft["equipment"] = rng.sample(["ifr", "night", "spin"], rng.choice([1, 2]))
        aircraft["logged_minutes"] = aircraft["limit_minutes"] - rng.randrange(0, most_left, 5)
    for lesson in academy["lessons"]:
        lesson["needs"] = [rng.choice(["ifr", "night", "spin"])]
        lesson["start"] = f"{rng.randrange(7, 13):02}:{rng.choice([0, 30]):02}"
        lesson["priority"] = rng.random() < share_marked
    return academy


missed = {}
for seed in range(120):
    academy = mixed_academy(seed)
    report = Report(academy)
    if not report.keeps_old_plan and (moves := free_moves(academy, report)):
        missed[seed] = moves
assert not missed, missed
