"""The Python side of old_module.stet, which translates for legacy/dispatch.py."""

import dispatch
from stet import Step, Weekday


def _bookings(bookings):
    return [dispatch.Booking(each.from_, each.back_on, each.needs_bay) for each in bookings]


def _fleet(fleet):
    return [
        dispatch.Aircraft(
            a.equipment, a.logged, a.limit, a.interval, a.back_on, _bookings(a.bookings)
        )
        for a in fleet
    ]


def _lessons(lessons):
    return [
        dispatch.Lesson(each.needs, each.day * dispatch.MINUTES_PER_DAY + each.minute, each.minutes)
        for each in lessons
    ]


def _weekday(weekday):
    weekdays = list(Weekday)
    return (weekdays.index(weekday) - weekdays.index(Weekday.thursday)) % 7  # Day 0 was a Thursday.


def _step(step):
    match step:
        case dispatch.Flight(lesson, aircraft):
            return Step.fly(lesson, aircraft)
        case dispatch.Cancellation(lesson):
            return Step.cancel(lesson)
        case dispatch.Visit(aircraft, day):
            return Step.inspect(aircraft, day)
    raise TypeError(f"{step!r} isn't a step")


def match_equipment(fleet, lessons):
    return dispatch.match(_fleet(fleet), _lessons(lessons))


def least_flown_plan(hangar, fleet, lessons):
    steps = dispatch.plan(
        _fleet(fleet),
        _lessons(lessons),
        hangar.bays,
        hangar.inspection_days,
        [_weekday(weekday) for weekday in hangar.closed_weekdays],
        hangar.closed_dates,
    )
    return [_step(step) for step in steps]
