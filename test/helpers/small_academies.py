"""Builds small academies, by hand or at random."""

from collections import Counter
from datetime import date, timedelta
from itertools import pairwise

from .auditor import WEEKDAYS, day_of


def on(day):
    return str(date(2028, 2, 27) + timedelta(day))  # Day 2 is a leap day.


def trainer(left, interval=600, logged=1000, **more):
    minutes = {"logged_minutes": logged, "limit_minutes": logged + left}
    return {**minutes, "interval_minutes": interval, **more}


def lesson(day, start="08:00", minutes=60, **more):
    return {"date": on(day), "start": start, "minutes": minutes, **more}


def booking(first, end, **more):
    return {"from": on(first), "back_on": on(end), **more}


def academy(fleet, lessons, bays=1, inspection_days=2, **closed):
    return {
        "hangar": {"bays": bays, "inspection_days": inspection_days, **closed},
        "aircraft": [{"registration": f"ET-{at}", **each} for at, each in enumerate(fleet)],
        "lessons": [{"id": f"L{at}", **each} for at, each in enumerate(lessons)],
    }


def drawn_academy(rng):
    """Uses few values, so that lessons tie and clash, and the hangar fills up."""
    kits = [[], [], ["ifr"], [" IFR", "night"]]
    fleet = [
        trainer(
            left=rng.choice([-30, 0, 60, 90, 240, 600, 3000]),
            interval=rng.choice([60, 180, 600, 3000]),
            logged=rng.choice([1000, 1060]),
            equipment=rng.choice(kits),
        )
        for _ in range(rng.randint(0, 6))
    ]
    bays = rng.randint(0, 3)
    for aircraft in rng.sample(fleet, rng.randint(0, min(bays, len(fleet)))):
        aircraft["back_on"] = on(rng.choice([-2, 0, 1, 3, 20]))

    lessons = [
        lesson(
            day=rng.randrange(12),
            start=rng.choice(["00:00", "08:00", "09:00", "23:00"]),
            minutes=rng.choice([30, 60, 60, 61, 90, 1440, 2900]),
            needs=rng.choice(kits),
        )
        for _ in range(rng.randint(1, 40))
    ]
    return academy(fleet, lessons, bays, inspection_days=rng.randint(1, 4))


def with_drawn_calendar(school, rng):
    """Spreads some timetables out, so that things happen on days with no lessons."""
    spacing = rng.choice([1, 1, 3, 9, 50])
    for each in school["lessons"]:
        each["date"] = on((day_of(each["date"]) - day_of(on(0))) * spacing)

    days = range(-3, 12 * spacing + 6)
    school["hangar"]["closed_weekdays"] = rng.choices(WEEKDAYS, k=rng.choice([0, 1, 2, 6]))
    school["hangar"]["closed_dates"] = list(map(on, rng.choices(days, k=rng.choice([0, 2, 12]))))

    fleet = school["aircraft"]
    held = Counter(day for each in fleet for day in days if on(day) < each.get("back_on", ""))
    for aircraft in fleet:
        aircraft["bookings"] = [booking(-9, 0)]  # This one is old, so it may clash.
        for first, end in pairwise(sorted(rng.sample(days, rng.choice([0, 2, 6])))):
            if on(first) >= aircraft.get("back_on", "") and rng.random() < 0.6:
                has_bay = all(held[day] < school["hangar"]["bays"] for day in range(first, end))
                needs_bay = has_bay and rng.random() < 0.7
                held.update(range(first, end) if needs_bay else [])
                aircraft["bookings"].append(booking(first, end, needs_bay=needs_bay))
        rng.shuffle(aircraft["bookings"])
    return school
