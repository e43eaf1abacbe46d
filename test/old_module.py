#!/usr/bin/env python3
"""Tests the old Python module by itself."""

import sys
import unicodedata
import unittest
from pathlib import Path

sys.dont_write_bytecode = True
sys.path.insert(0, str(Path(__file__).resolve().parent.parent / "legacy"))

from dispatch import Aircraft, Booking, Cancellation, Flight, Lesson, Visit, match, plan


def trainer(logged=0, limit=6000, equipment=(), back_on=None, bookings=()):
    return Aircraft(list(equipment), logged, limit, 6000, back_on, list(bookings))


def lesson(day, hour=8, minutes=60, needs=()):
    return Lesson(list(needs), (day * 24 + hour) * 60, minutes)


class OldModule(unittest.TestCase):
    def assert_plan(self, fleet, lessons, expected, bays=1, **closed):
        # A repr has the kind of step in it, which comparing the tuples would ignore.
        steps = plan(fleet, lessons, bays, inspection_days=2, **closed)
        self.assertEqual(repr(steps), repr(expected))

    def test_an_aircraft_needs_all_of_the_equipment_however_it_is_capitalized(self):
        fleet = [trainer(), trainer(equipment=["IFR"]), trainer(equipment=["night", " ifr "])]
        lessons = [lesson(0, needs=n) for n in ([], ["ifr"], ["ifr", "Night"], ["floats"])]
        self.assertEqual(match(fleet, lessons), [[0, 1, 2], [1, 2], [2], []])

    def assert_names_match(self, carried, needed, do_match=True):
        found = match([trainer(equipment=[carried])], [lesson(0, needs=[needed])])
        self.assertEqual(found, [[0] if do_match else []], ascii((carried, needed)))

    def test_every_character_matches_its_canonical_parts_and_needs_all_of_them(self):
        for character in map(chr, range(sys.maxunicode + 1)):
            parts = unicodedata.normalize("NFD", character)
            if parts != character:
                self.assert_names_match(f"x{character}x", f"x{parts}x")
                self.assert_names_match(f" X{parts.upper()}X", f"x{character}x ")
                self.assert_names_match(f"x{character}x", f"x{parts[:-1]}x", do_match=False)

    def test_marks_that_do_not_touch_may_be_typed_in_either_order(self):
        self.assert_names_match("a\u0301\u0323", "A\u0323\u0301")
        # Folding the case turns this iota below into a letter, which the accent mustn't move to.
        self.assert_names_match("\u03b1\u0345\u0301", "\u1fb4")

    def test_names_that_are_only_alike_do_not_match(self):
        self.assert_names_match("mk2", "mk\u00b2", do_match=False)

    def test_the_least_flown_aircraft_flies_and_the_first_wins_a_tie(self):
        lessons = [lesson(0), lesson(1), lesson(2)]
        expected = [Flight(0, 1), Flight(1, 0), Flight(2, 1)]
        self.assert_plan([trainer(logged=60), trainer()], lessons, expected)

    def test_an_aircraft_flies_one_lesson_at_a_time(self):
        lessons = [lesson(0, 8), lesson(0, 8), lesson(0, 9)]
        self.assert_plan([trainer()], lessons, [Flight(0, 0), Cancellation(1), Flight(2, 0)])

    def test_an_aircraft_flies_up_to_its_limit_and_is_then_inspected(self):
        lessons = [lesson(0, 8), lesson(0, 9), lesson(2), lesson(3)]
        expected = [Flight(0, 0), Cancellation(1), Visit(0, 1), Cancellation(2), Flight(3, 0)]
        self.assert_plan([trainer(limit=60)], lessons, expected)

    def test_aircraft_queue_for_a_bay_even_over_idle_days(self):
        fleet = [trainer(limit=10), trainer(limit=0), trainer(back_on=1)]
        expected = [Cancellation(0), Visit(1, 1), Visit(0, 3), Flight(1, 0)]
        self.assert_plan(fleet, [lesson(0), lesson(2_000_000)], expected)

    def test_an_aircraft_that_flies_past_midnight_waits_a_day_for_the_hangar(self):
        lessons = [lesson(0, 23, minutes=90), lesson(9)]
        self.assert_plan([trainer(limit=90)], lessons, [Flight(0, 0), Visit(0, 2), Flight(1, 0)])

    def test_a_lesson_longer_than_the_interval_sends_nobody_to_the_hangar(self):
        self.assert_plan([trainer()], [lesson(0, minutes=6001)], [Cancellation(0)])

    def test_nothing_is_inspected_without_a_bay(self):
        expected = [Cancellation(0), Cancellation(1)]
        self.assert_plan([trainer(limit=0)], [lesson(0), lesson(9)], expected, bays=0)

    def test_a_visit_keeps_its_bay_over_closed_days_and_never_begins_on_one(self):
        fleet, lessons = [trainer(limit=0), trainer(limit=10)], [lesson(2), lesson(4), lesson(5)]
        expected = [Visit(0, 2), Cancellation(0), Cancellation(1), Flight(2, 0)]
        closed = {"closed_weekdays": [3], "closed_dates": [6, 5, 6]}
        self.assert_plan(fleet, lessons, expected, **closed)

        expected += [Visit(1, 7), Flight(3, 1)]
        self.assert_plan(fleet, [*lessons, lesson(2_000_000)], expected, **closed)

    def test_the_least_flown_aircraft_is_passed_over_if_it_would_land_in_its_booking(self):
        fleet = [trainer(bookings=[Booking(3, 4), Booking(1, 2)]), trainer(logged=600)]
        lessons = [lesson(0, 23), lesson(1), lesson(2, 0), lesson(2, 23, minutes=61)]
        self.assert_plan(fleet, lessons, [Flight(0, 0), Flight(1, 1), Flight(2, 0), Flight(3, 1)])

    def test_a_visit_needs_a_bay_on_each_day_even_after_the_last_lesson(self):
        fleet = [trainer(limit=0), trainer(bookings=[Booking(1, 3)])]
        self.assert_plan(fleet, [lesson(0)], [Flight(0, 1)])
        self.assert_plan(fleet, [lesson(0), lesson(9)], [Flight(0, 1), Visit(0, 3), Flight(1, 0)])

    def test_an_aircraft_whose_visit_does_not_fit_does_not_hold_up_the_next(self):
        fleet = [trainer(limit=0, bookings=[Booking(1, 4, needs_bay=False)]), trainer(limit=10)]
        expected = [Visit(1, 0), Cancellation(0), Visit(0, 4), Flight(1, 0)]
        self.assert_plan(fleet, [lesson(0), lesson(9)], expected)

    def test_no_lessons_need_no_plan(self):
        self.assert_plan([trainer(limit=0)], [], [])


unittest.main()
