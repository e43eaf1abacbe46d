"""Prints a made-up academy whose trainers have all been flown about equally.

usage: make_term.py [AIRCRAFT [DAYS [SEED]]]
"""

import datetime
import json
import random
import sys

FIRST_DAY = datetime.date(2027, 1, 11)
WAVES = ["06:30", "08:30", "10:30", "14:30"]


def aircraft(number, rng):
    return {
        "registration": f"ET-{number + 1:03}",
        "equipment": [[], ["ifr"], [], ["ifr", "night"]][number % 4],
        "logged_minutes": 62_000 + rng.randrange(0, 300, 5),
        "limit_minutes": 66_000,
        "interval_minutes": 6_000,
    }


def lessons_on(date, fleet_size, rng):
    if date.isoweekday() == 7:
        return

    for start in WAVES:
        for _ in range(round(fleet_size * rng.uniform(0.5, 0.75))):
            needs = ["ifr"] if rng.random() < 0.25 else []
            yield {"start": start, "minutes": rng.choice([45, 60, 60, 90]), "needs": needs}

    for _ in range(fleet_size // 8):
        yield {"start": "19:00", "minutes": 60, "needs": ["night"]}


def term(fleet_size=12, days=90, seed=1):
    rng = random.Random(seed)
    fleet = [aircraft(number, rng) for number in range(fleet_size)]
    lessons = []
    for day in range(days):
        date = FIRST_DAY + datetime.timedelta(day)
        for lesson in lessons_on(date, fleet_size, rng):
            lessons.append({"id": f"L{len(lessons) + 1}", "date": str(date), **lesson})

    hangar = {"bays": max(1, fleet_size // 6), "inspection_days": 4}
    return {"hangar": hangar, "aircraft": fleet, "lessons": lessons}


if __name__ == "__main__":
    json.dump(term(*map(int, sys.argv[1:])), sys.stdout)
