#!/usr/bin/env python3
"""Checks that aircraft which fly little or nothing don't spoil the plan for the others."""

import random
import sys
from datetime import timedelta
from pathlib import Path

sys.dont_write_bytecode = True
sys.path.insert(0, str(Path(__file__).resolve().parent.parent / "examples"))

from auditor import Report
from make_term import FIRST_DAY, term

CANCELED, UNFLOWN = "Lessons canceled", "Minutes left unflown at visits"


def on(day):
    return str(FIRST_DAY + timedelta(day))


def with_more(academy, count, **details):
    fresh = {"logged_minutes": 0, "limit_minutes": 6000, "interval_minutes": 6000}
    academy["aircraft"] += [{"registration": f"X{at}", **fresh, **details} for at in range(count)]
    return academy


def with_twins(academy, count, days=range(4, 90, 7), priority=False, **details):
    """Adds aircraft of another type, and a lesson on each of these days that only they can fly."""
    for aircraft in academy["aircraft"]:
        aircraft["equipment"].append("single")
    for lesson in academy["lessons"]:
        lesson["needs"].append("single")

    lesson = {"start": "08:30", "minutes": 120, "needs": ["twin"], "priority": priority}
    academy["lessons"] += [{"id": f"twin-{day}", "date": on(day), **lesson} for day in days]
    return with_more(academy, count, equipment=["twin"], **details)


def lease(first, back_on):
    return {"from": first, "back_on": back_on, "needs_bay": False}


def check_the_owners_targets():
    for seed in range(1, 11):
        academies = [with_twins(term(seed=seed), 4)]
        for back_on in "2028-01-01", "2027-04-05":
            academies.append(with_more(term(seed=seed), 4, bookings=[lease("2027-01-01", back_on)]))

        for academy in academies:
            new = Report(academy).new
            assert new[CANCELED] <= 5 and new[UNFLOWN] <= 3000, (seed, academy["aircraft"][-1], new)


def with_drawn_bystanders(academy, rng):
    """Adds aircraft that need no bay from the others, and take few of their lessons or none."""
    count, minutes = rng.randint(3, 9), {"limit_minutes": rng.choice([2000, 4000, 6000])}
    match rng.choice(["light", "leased", "leased by the week", "in the hangar"]):
        case "light":
            days = range(rng.randrange(60), 90, rng.randint(5, 20))
            return with_twins(academy, count, days, **minutes)
        case "leased":
            bookings = [lease(on(-5), on(rng.randint(70, 120)))]
            return with_more(academy, count, bookings=bookings, **minutes)
        case "leased by the week":
            bookings = [lease(on(day), on(day + 7)) for day in range(0, 90, 7)]
            return with_more(academy, count, bookings=bookings, **minutes)
        case "in the hangar":
            academy["hangar"]["bays"] += count
            return with_more(academy, count, back_on=on(120), **minutes)


def check_drawn_bystanders():
    """The plan without them would still do, so the one with them should be about as good."""
    for seed in range(16):
        rng = random.Random(seed)
        size = rng.choice([6, 12, 18])
        alone = Report(term(size, seed=seed)).new
        new = Report(with_drawn_bystanders(term(size, seed=seed), rng)).new
        assert new[CANCELED] <= alone[CANCELED] + 5, (seed, alone, new)
        assert new[UNFLOWN] <= 2 * alone[UNFLOWN], (seed, alone, new)


if __name__ == "__main__":
    check_the_owners_targets()
    check_drawn_bystanders()
