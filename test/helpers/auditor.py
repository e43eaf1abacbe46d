"""Runs the built program, and checks what it prints against README.md and NOTES.md.

This reads only the input and the report, and shares no code with either planner. Days are numbered,
and a time is a number of minutes.
"""

import re
from bisect import bisect_left
from collections import Counter, defaultdict
from datetime import date
from itertools import count as count_from, islice
from typing import NamedTuple
from unicodedata import normalize

from .program import report_text

DAY = 24 * 60
KEPT = "The search canceled more lessons than the old plan, so the new plan is the old one."
CANCELED = "Lessons canceled"
MARKED = "Priority lessons canceled"
UNFLOWN = "Minutes left unflown at visits"
LISTS = ["assignments", "hangar visits", "canceled lessons", "minutes at the end"]
WEEKDAYS = ["monday", "tuesday", "wednesday", "thursday", "friday", "saturday", "sunday"]


def day_of(text):
    return date.fromisoformat(text).toordinal()


def span_of(lesson):
    hour, minute = map(int, lesson["start"].split(":"))
    start = day_of(lesson["date"]) * DAY + hour * 60 + minute
    return start, start + lesson["minutes"]


def names(entry, field):
    return frozenset(normalize("NFC", name).strip().lower() for name in entry.get(field, []))


class Event(NamedTuple):
    start: int
    end: int
    lesson: dict | None  # A visit has none.
    numbers: list[int]  # as they were printed


class Wait(NamedTuple):
    due_day: int
    visit_day: int | None  # This is none if the aircraft is still due when the plan ends.
    printed: int | None = None  # the visit's `Waited`


class State(NamedTuple):
    since: int  # when the latest flight or visit began
    free_at: int
    left: int


class Term:
    """What follows from the input alone."""

    def __init__(self, academy):
        self.hangar, self.fleet = academy["hangar"], academy["aircraft"]
        in_order = sorted(academy["lessons"], key=lambda lesson: span_of(lesson)[0])
        self.lessons = {lesson["id"]: lesson for lesson in in_order}
        self.marked = {lesson["id"] for lesson in in_order if lesson.get("priority")}
        days = [day_of(lesson["date"]) for lesson in in_order]
        self.days = range(days[0], days[-1] + 1)
        self.kinds = Counter((names(lesson, "needs"), lesson["minutes"]) for lesson in in_order)
        self.closed_dates = set(map(day_of, self.hangar.get("closed_dates", [])))

    def is_open(self, day):
        weekday = WEEKDAYS[date.fromordinal(day).weekday()]
        return not (weekday in self.hangar.get("closed_weekdays", []) or day in self.closed_dates)

    def visit_days(self, first):
        *_, last = islice(filter(self.is_open, count_from(first)), self.hangar["inspection_days"])
        return range(first, last + 1)

    def reserve(self, aircraft):
        """Returns the fewest minutes that the aircraft can have left without being due."""
        equipment, interval = names(aircraft, "equipment"), aircraft["interval_minutes"]
        counts = Counter()
        for (needs, length), count in self.kinds.items():
            if needs <= equipment and length <= interval:
                counts[length] += count

        def is_enough(left):
            too_long = sum(counts[length] for length in counts if length > left)
            if counts.total() == 1:
                return too_long == 0
            return 10 * too_long <= counts.total() or too_long < 2

        return min(filter(is_enough, [0, *counts]))

    def days_of(self, wait):
        return range(wait.due_day, wait.visit_day or self.days.stop)


class Logbook:
    """Follows one aircraft through its listed flights and visits, and checks each of them."""

    def __init__(self, term, aircraft, events):
        self.logged, self.limit = aircraft["logged_minutes"], aircraft["limit_minutes"]
        self.equipment, self.reserve = names(aircraft, "equipment"), term.reserve(aircraft)
        back_on = day_of(aircraft["back_on"]) if "back_on" in aircraft else term.days.start
        self.free_at = max(back_on, term.days.start) * DAY
        self.held_days = list(range(term.days.start, back_on))  # in a bay, but not for a visit
        self.booked_days, self.visits = set(), []
        for booking in aircraft.get("bookings", []):
            days = range(max(term.days.start, day_of(booking["from"])), day_of(booking["back_on"]))
            self.booked_days.update(days)
            if booking.get("needs_bay", True):
                self.held_days += days
        self.due_day, self.waits, self.states, self.unflown = None, [], [], 0

        self.note_state(since=0)
        for event in events:
            assert self.free_at <= event.start and self.is_clear(event.start, event.end), event
            self.free_at = event.end
            if event.lesson:
                self.fly(event)
            else:
                self.inspect(event, aircraft["interval_minutes"])
            self.note_state(since=event.start)

        if self.due_day is not None:
            self.waits.append(Wait(self.due_day, None))

    def left(self):
        return self.limit - self.logged

    def is_clear(self, start, end):
        return self.booked_days.isdisjoint(range(start // DAY, -(-end // DAY)))

    def note_state(self, since):
        self.states.append(State(since, self.free_at, self.left()))
        if self.due_day is None and self.left() < self.reserve:
            self.due_day = -(-self.free_at // DAY)

    def fly(self, event):
        self.logged += event.lesson["minutes"]
        assert self.logged <= self.limit and names(event.lesson, "needs") <= self.equipment, event
        assert event.numbers == [event.lesson["minutes"], self.logged, self.left()], event

    def inspect(self, event, interval):
        days = range(event.start // DAY, event.end // DAY)
        length, waited, *minutes = event.numbers
        assert (length, minutes) == (len(days), [self.logged, self.left()]), event
        self.visits.append(days)
        self.waits.append(Wait(self.due_day or days.start, days.start, waited))
        self.unflown += max(0, self.left())
        self.limit, self.due_day = self.logged + interval, None

    def state_before(self, time):
        return self.states[bisect_left(self.states, time, key=lambda state: state.since) - 1]

    def has_room_for(self, start, end):
        """Could it fly such a lesson as well as the others that it has that day?"""
        midnight = (start // DAY + 1) * DAY
        is_idle = self.state_before(end).free_at <= start and self.is_clear(start, end)
        return is_idle and self.state_before(midnight).left >= end - start


def audit_lessons(term, flights, canceled):
    assert sorted(row[1] for row in flights + canceled) == sorted(term.lessons)
    for rows in flights, canceled:
        listed = {row[1] for row in rows}
        assert [row[:2] for row in rows] == [
            [f"{lesson['date']} {lesson['start']}", lesson_id]
            for lesson_id, lesson in term.lessons.items()
            if lesson_id in listed
        ]


def audit_fleet(term, flights, visits, closing):
    """Returns each aircraft's logbook."""
    events = defaultdict(list)
    for _, lesson_id, registration, *numbers in flights:
        lesson = term.lessons[lesson_id]
        events[registration].append(Event(*span_of(lesson), lesson, list(map(int, numbers))))

    for first_day, registration, *numbers in visits:
        assert day_of(first_day) in term.days and term.is_open(day_of(first_day)), first_day
        days = term.visit_days(day_of(first_day))
        start, end = days.start * DAY, days.stop * DAY
        events[registration].append(Event(start, end, None, list(map(int, numbers))))

    logbooks = []
    for aircraft, row in zip(term.fleet, closing, strict=True):
        own_events = sorted(events.pop(row[0], []), key=lambda event: event.start)
        book, started = Logbook(term, aircraft, own_events), aircraft["logged_minutes"]
        totals = [started, book.logged - started, book.logged, book.limit, book.left()]
        assert row == [aircraft["registration"], *map(str, totals)], row
        logbooks.append(book)

    assert not events
    return logbooks


def audit_cancellations(term, canceled, logbooks):
    for _, lesson_id, reason in canceled:
        lesson = term.lessons[lesson_id]
        needs, span = names(lesson, "needs"), span_of(lesson)
        equipped = [book for book in logbooks if needs <= book.equipment]
        expected = "no aircraft is available" if equipped else "no aircraft is equipped"
        assert reason == expected + (" (priority)" if lesson_id in term.marked else "")
        assert not any(book.has_room_for(*span) for book in equipped), lesson


def audit_hangar(term, logbooks):
    """Returns the days that the aircraft spent waiting for a bay."""
    taken_since = defaultdict(list)  # when each of a day's bays was spoken for
    for book in logbooks:
        for since, days in [(0, book.held_days), *((days.start, days) for days in book.visits)]:
            for day in days:
                taken_since[day].append(since)

    bays_in_use = Counter({day: len(taken) for day, taken in taken_since.items()})
    assert max(bays_in_use.values(), default=0) <= term.hangar["bays"]

    def visit_fits(book, first):
        """A visit that began later is no reason to have kept this one out."""
        days = term.visit_days(first)
        fullest = max(sum(since <= first for since in taken_since[day]) for day in days)
        return (
            term.is_open(first)
            and book.state_before(first * DAY).free_at <= first * DAY
            and book.is_clear(days.start * DAY, days.stop * DAY)
            and fullest < term.hangar["bays"]
        )

    total = 0
    for book in logbooks:
        for wait in book.waits:
            full_days = 0
            for day in term.days_of(wait):
                assert not visit_fits(book, day), wait
                is_full = bays_in_use[day] == term.hangar["bays"]
                full_days += is_full and day not in book.booked_days
            assert wait.printed in (None, full_days), wait
            total += full_days
    return total


def audit_plan(term, flights, visits, canceled, closing):
    """Returns what the summary should say of the plan that has these lists."""
    audit_lessons(term, flights, canceled)
    logbooks = audit_fleet(term, flights, visits, closing)
    audit_cancellations(term, canceled, logbooks)
    days_waited = audit_hangar(term, logbooks)

    waits = [wait for book in logbooks for wait in book.waits]
    due_in_week_from = Counter(wait.due_day - before for wait in waits for before in range(7))
    marked = sum(row[1] in term.marked for row in canceled)
    return {
        "Lessons flown": len(flights),
        CANCELED: len(canceled),
        **({MARKED: marked} if term.marked else {}),
        "Hangar visits": len(visits),
        "Most falling due in 7 days": max(due_in_week_from.values(), default=0),
        "Days waiting for a bay": days_waited,
        UNFLOWN: sum(book.unflown for book in logbooks),
    }


class Report:
    """The program's report on an academy that has lessons. Making one audits both of its plans."""

    def __init__(self, academy):
        self.sections = {}
        for block in report_text(academy).split("\n\n"):
            title, *lines = block.splitlines()
            rows = [re.split("  +", line) for line in lines[1:]]
            self.sections[title.removesuffix(": none")] = rows

        term = Term(academy)
        self.old = audit_plan(term, *self.lists("Old plan"))
        self.new = audit_plan(term, *self.lists("New plan"))
        summary = [[label, str(self.old[label]), str(self.new[label])] for label in self.old]
        assert self.sections["Summary"] == summary, (self.sections["Summary"], summary)
        assert self.new[CANCELED] <= self.old[CANCELED]

        self.keeps_old_plan = KEPT in self.sections
        if self.keeps_old_plan:
            assert self.lists("New plan") == self.lists("Old plan")

    def lists(self, plan):
        return [self.sections[f"{plan}: {title}"] for title in LISTS]


def report_with_marks(academy, has_priority):
    """Marks some lessons, and audits the report against the one that has no marks."""
    lessons = [{**lesson, "priority": has_priority(lesson)} for lesson in academy["lessons"]]
    marked = {lesson["id"] for lesson in lessons if lesson["priority"]}
    before, after = Report(academy), Report({**academy, "lessons": lessons})

    _, _, canceled, _ = before.lists("New plan")
    assert after.new.get(MARKED, 0) <= sum(row[1] in marked for row in canceled)
    assert after.lists("Old plan")[:2] == before.lists("Old plan")[:2]
    assert marked or after.sections == before.sections
    return after
