"""The academy's old dispatcher: it matches equipment, and then picks the least-flown aircraft.

Days are numbered, and a time is the number of minutes since the start of day 0. An aircraft or a
lesson is named by its position in its list.
"""

from bisect import bisect_left, bisect_right
from dataclasses import dataclass, field
from math import inf
from typing import NamedTuple
from unicodedata import normalize

MINUTES_PER_DAY = 24 * 60


class Booking(NamedTuple):
    first_day: int
    back_on: int
    needs_bay: bool = True


@dataclass
class Aircraft:
    equipment: list[str]
    logged: int
    limit: int  # It may not log more minutes than this before it's inspected.
    interval: int  # An inspection allows this many more minutes.
    back_on: int | None = None  # If it's in the hangar, this is the day when it flies again.
    bookings: list[Booking] = field(default_factory=list)  # These mustn't overlap.


@dataclass
class Lesson:
    needs: list[str]
    start: int
    minutes: int


class Flight(NamedTuple):
    lesson: int
    aircraft: int


class Cancellation(NamedTuple):
    lesson: int


class Visit(NamedTuple):
    aircraft: int
    day: int


def _names(equipment):
    # This is Unicode's canonical caseless match, which normalizes on both sides of the folding.
    return {normalize("NFD", normalize("NFD", name.strip()).casefold()) for name in equipment}


def match(fleet, lessons):
    """Returns, for each lesson, the aircraft that carry all that it needs."""
    carried = [_names(aircraft.equipment) for aircraft in fleet]
    needed = [_names(lesson.needs) for lesson in lessons]
    return [[number for number, has in enumerate(carried) if needs <= has] for needs in needed]


class _Calendar:
    def __init__(self, closed_weekdays, closed_dates):
        self.open_weekdays = set(range(7)) - set(closed_weekdays)
        self.closed_dates = sorted(closed_dates)

    def next_closed_date(self, day):
        at = bisect_left(self.closed_dates, day)
        return self.closed_dates[at] if at < len(self.closed_dates) else None

    def is_open(self, day):
        return day % 7 in self.open_weekdays and self.next_closed_date(day) != day

    def after_open_days(self, day, count):
        """Returns the day that begins after `count` open days, from this one on."""
        while count > 0:
            # Weeks that have no closed date are taken together.
            weeks = (count - 1) // len(self.open_weekdays)
            if (closed := self.next_closed_date(day)) is not None:
                weeks = min(weeks, (closed - day) // 7)
            day += 7 * weeks
            count -= len(self.open_weekdays) * weeks + self.is_open(day)
            day += 1
        return day


class _Bookings:
    def __init__(self, fleet):
        in_bays = [each for aircraft in fleet for each in aircraft.bookings if each.needs_bay]
        self.bays_taken_on = sorted(each.first_day for each in in_bays)
        self.bays_freed_on = sorted(each.back_on for each in in_bays)

        # Each aircraft's next booking is last in its list, and begins at its `away_at`.
        self.coming = [sorted(aircraft.bookings, reverse=True) for aircraft in fleet]
        self.away_at = [inf] * len(fleet)

    def drop_finished(self, day):
        for number, own in enumerate(self.coming):
            while own and own[-1].back_on <= day:
                own.pop()
            self.away_at[number] = own[-1].first_day * MINUTES_PER_DAY if own else inf

    def next_return(self):
        return min((own[-1].back_on for own in self.coming if own), default=inf)

    def bays_on(self, day):
        return bisect_right(self.bays_taken_on, day) - bisect_right(self.bays_freed_on, day)

    def arrivals(self, first, end):
        """Returns the days from `first` until `end` on which a booking takes a bay."""
        days = self.bays_taken_on
        return days[bisect_left(days, first) : bisect_left(days, end)]


class _Dispatcher:
    def __init__(self, fleet, lessons, bays, inspection_days, calendar):
        self.fleet, self.lessons = fleet, lessons
        self.bays, self.inspection_days, self.calendar = bays, inspection_days, calendar
        self.bookings = _Bookings(fleet)
        self.matches = match(fleet, lessons)
        self.logged = [aircraft.logged for aircraft in fleet]
        self.limit = [aircraft.limit for aircraft in fleet]
        self.steps = []

        # These are the days when the bays that are in use come free.
        self.hangar = [aircraft.back_on for aircraft in fleet if aircraft.back_on is not None]
        opening = lessons[0].start // MINUTES_PER_DAY
        self.free_at = [
            (opening if aircraft.back_on is None else aircraft.back_on) * MINUTES_PER_DAY
            for aircraft in fleet
        ]

        # An aircraft is due once it can't fly its longest lesson. One that's longer than the whole
        # interval doesn't count, or the aircraft would never leave the hangar.
        self.reserve = [0] * len(fleet)
        for lesson, numbers in zip(lessons, self.matches):
            for number in numbers:
                if self.reserve[number] < lesson.minutes <= fleet[number].interval:
                    self.reserve[number] = lesson.minutes

    def minutes_left(self, number):
        return self.limit[number] - self.logged[number]

    def due(self):
        """Returns the aircraft that are due, starting with the one that has the least left."""
        numbers = (n for n, reserve in enumerate(self.reserve) if self.minutes_left(n) < reserve)
        return sorted(numbers, key=self.minutes_left)

    def free_bays(self, day):
        return self.bays - self.bookings.bays_on(day) - sum(day < end for end in self.hangar)

    def fill_hangar(self, day):
        self.bookings.drop_finished(day)
        self.hangar = [back_on for back_on in self.hangar if back_on > day]
        if not self.calendar.is_open(day):
            return

        end = self.calendar.after_open_days(day, self.inspection_days)
        free_bays = min(map(self.free_bays, {day, *self.bookings.arrivals(day, end)}))
        for number in self.due():
            if (
                free_bays > 0
                and self.free_at[number] <= day * MINUTES_PER_DAY
                and end * MINUTES_PER_DAY <= self.bookings.away_at[number]
            ):
                free_bays -= 1
                self.hangar.append(end)
                self.free_at[number] = end * MINUTES_PER_DAY
                self.limit[number] = self.logged[number] + self.fleet[number].interval
                self.steps.append(Visit(number, day))

    def next_hangar_day(self, day, lesson_day):
        """Skips the idle days before a lesson on which no aircraft could enter the hangar."""
        ready = [-(-self.free_at[number] // MINUTES_PER_DAY) for number in self.due()]
        if not ready or self.bays == 0:
            return lesson_day

        # A visit that didn't fit on an open day won't until an aircraft or a bay comes free.
        changes = [lesson_day, *ready, *self.hangar, self.bookings.next_return()]
        day = min(each for each in changes if each > day) if self.calendar.is_open(day) else day + 1
        while day < lesson_day and not self.calendar.is_open(day):
            day += 1
        return day

    def assign(self, position):
        lesson = self.lessons[position]
        end, away_at = lesson.start + lesson.minutes, self.bookings.away_at
        able = [
            number
            for number in self.matches[position]
            if self.free_at[number] <= lesson.start
            and self.minutes_left(number) >= lesson.minutes
            and end <= away_at[number]
        ]
        if not able:
            self.steps.append(Cancellation(position))
            return

        number = min(able, key=self.logged.__getitem__)
        self.logged[number] += lesson.minutes
        self.free_at[number] = end
        self.steps.append(Flight(position, number))


def plan(fleet, lessons, bays, inspection_days, closed_weekdays=(), closed_dates=()):
    """Returns the flights, cancellations and hangar visits, in the order that they happen.

    The lessons have to be in order of their start times. A day's weekday is its number modulo 7,
    and at least one weekday has to be open.
    """
    if not lessons:
        return []

    calendar = _Calendar(closed_weekdays, closed_dates)
    dispatcher = _Dispatcher(fleet, lessons, bays, inspection_days, calendar)
    day = lessons[0].start // MINUTES_PER_DAY
    dispatcher.fill_hangar(day)
    for position, lesson in enumerate(lessons):
        lesson_day = lesson.start // MINUTES_PER_DAY
        while day < lesson_day:
            day = dispatcher.next_hangar_day(day, lesson_day)
            dispatcher.fill_hangar(day)
        dispatcher.assign(position)
    return dispatcher.steps
