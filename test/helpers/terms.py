"""Makes up whole terms, and varies them. A function that's given an academy changes it."""

from datetime import timedelta

from examples.make_term import FIRST_DAY, term

MARCH_SHUTDOWN = [f"2027-03-{day:02}" for day in range(1, 14)]


def term_date(day):
    return str(FIRST_DAY + timedelta(day))


def closed_on_sundays(academy, dates=()):
    """Closes the hangar on Sundays, and on these dates too."""
    academy["hangar"].update(closed_weekdays=["sunday"], closed_dates=list(dates))
    return academy


def overloaded_term():
    """This hangar can't keep up, whatever the plan."""
    return {**term(24, 120), "hangar": {"bays": 1, "inspection_days": 9}}


def with_more(academy, count, **details):
    fresh = {"logged_minutes": 0, "limit_minutes": 6000, "interval_minutes": 6000}
    academy["aircraft"] += [{"registration": f"X{at}", **fresh, **details} for at in range(count)]
    return academy


def with_twins(academy, count, days=range(4, 90, 7), priority=False, **details):
    """Adds aircraft of another type, and a lesson on each of these days that only they can fly."""
    for aircraft in academy["aircraft"]:
        aircraft["equipment"].append("single")
    for lesson in academy["lessons"]:
        lesson["needs"].append("single")

    lesson = {"start": "08:30", "minutes": 120, "needs": ["twin"], "priority": priority}
    academy["lessons"] += [{"id": f"twin-{day}", "date": term_date(day), **lesson} for day in days]
    return with_more(academy, count, equipment=["twin"], **details)
