#!/usr/bin/env python3
"""Checks that aircraft which fly little or nothing don't spoil the plan for the others."""

import random
import sys

sys.dont_write_bytecode = True

from helpers.auditor import CANCELED, UNFLOWN, Report
from helpers.terms import term, term_date, with_more, with_twins


def lease(first, back_on):
    return {"from": first, "back_on": back_on, "needs_bay": False}


def check_the_owners_targets():
    for seed in range(1, 11):
        academies = [with_twins(term(seed=seed), 4)]
        for back_on in "2028-01-01", "2027-04-05":
            academies.append(with_more(term(seed=seed), 4, bookings=[lease("2027-01-01", back_on)]))

        for academy in academies:
            new = Report(academy).new
            assert new[CANCELED] <= 5 and new[UNFLOWN] <= 3000, (seed, academy["aircraft"][-1], new)


def with_drawn_bystanders(academy, rng):
    """Adds aircraft that need no bay from the others, and take few of their lessons or none."""
    count, minutes = rng.randint(3, 9), {"limit_minutes": rng.choice([2000, 4000, 6000])}
    match rng.choice(["light", "leased", "leased by the week", "in the hangar"]):
        case "light":
            days = range(rng.randrange(60), 90, rng.randint(5, 20))
            return with_twins(academy, count, days, **minutes)
        case "leased":
            bookings = [lease(term_date(-5), term_date(rng.randint(70, 120)))]
            return with_more(academy, count, bookings=bookings, **minutes)
        case "leased by the week":
            bookings = [lease(term_date(day), term_date(day + 7)) for day in range(0, 90, 7)]
            return with_more(academy, count, bookings=bookings, **minutes)
        case "in the hangar":
            academy["hangar"]["bays"] += count
            return with_more(academy, count, back_on=term_date(120), **minutes)


def check_drawn_bystanders():
    """The plan without them would still do, so the one with them should be about as good."""
    for seed in range(16):
        rng = random.Random(seed)
        size = rng.choice([6, 12, 18])
        alone = Report(term(size, seed=seed)).new
        new = Report(with_drawn_bystanders(term(size, seed=seed), rng)).new
        assert new[CANCELED] <= alone[CANCELED] + 5, (seed, alone, new)
        assert new[UNFLOWN] <= 2 * alone[UNFLOWN], (seed, alone, new)


check_the_owners_targets()
check_drawn_bystanders()
