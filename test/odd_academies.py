#!/usr/bin/env python3
"""Audits the built program's reports on small academies that no ordinary term is like."""

import random
import sys
import unittest
from datetime import date

sys.dont_write_bytecode = True

from helpers.auditor import WEEKDAYS, Report, Term, day_of, report_with_marks, span_of
from helpers.small_academies import academy, drawn_academy, lesson, on, trainer, with_drawn_calendar
from legacy import dispatch


def listed(report, plan):
    """Returns the aircraft of each flown lesson, and the day and aircraft of each visit."""
    flights, visits, _, _ = report.lists(plan)
    return {row[1]: row[2] for row in flights}, [(row[0], row[1]) for row in visits]


def dispatched(school):
    """Returns the same of the old module's plan, without going through the program."""
    lessons = list(Term(school).lessons.values())
    fleet = [
        dispatch.Aircraft(
            equipment=each["equipment"],
            logged=each["logged_minutes"],
            limit=each["limit_minutes"],
            interval=each["interval_minutes"],
            back_on=day_of(each["back_on"]) if "back_on" in each else None,
            bookings=[
                dispatch.Booking(day_of(own["from"]), day_of(own["back_on"]), own["needs_bay"])
                for own in each.get("bookings", [])
                if own["back_on"] > lessons[0]["date"]
            ],
        )
        for each in school["aircraft"]
    ]
    timed = [dispatch.Lesson(each["needs"], span_of(each)[0], each["minutes"]) for each in lessons]

    hangar = {"closed_weekdays": [], "closed_dates": [], **school["hangar"]}
    hangar["closed_weekdays"] = [(WEEKDAYS.index(day) + 1) % 7 for day in hangar["closed_weekdays"]]
    hangar["closed_dates"] = list(map(day_of, hangar["closed_dates"]))

    flights, visits = {}, []
    for step in dispatch.plan(fleet, timed, **hangar):
        match step:
            case dispatch.Flight(number, aircraft):
                flights[lessons[number]["id"]] = f"ET-{aircraft}"
            case dispatch.Visit(aircraft, day):
                visits.append((str(date.fromordinal(day)), f"ET-{aircraft}"))
    return flights, visits


class OddAcademies(unittest.TestCase):
    def assert_both_plans(self, school, flights, visits):
        report = Report(school)
        self.assertFalse(report.keeps_old_plan)
        self.assertEqual(listed(report, "Old plan"), (flights, visits))
        self.assertEqual(listed(report, "New plan"), (flights, visits))
        return report

    def assert_days_waiting(self, report, days):
        label = "Days waiting for a bay"
        self.assertIn([label, str(days), str(days)], report.sections["Summary"])

    def test_an_aircraft_past_its_limit_is_grounded_until_it_is_inspected(self):
        fleet, lessons = [trainer(left=-1)], [lesson(0), lesson(2)]
        self.assert_both_plans(academy(fleet, lessons), {"L1": "ET-0"}, [(on(0), "ET-0")])
        self.assert_both_plans(academy(fleet, lessons, bays=0), {}, [])

    def test_an_aircraft_that_starts_in_the_hangar_holds_its_bay(self):
        fleet = [trainer(left=600, back_on=on(2)), trainer(left=0)]
        school = academy(fleet, [lesson(0), lesson(1, "23:59"), lesson(2, "00:00")])
        report = self.assert_both_plans(school, {"L2": "ET-0"}, [(on(2), "ET-1")])
        self.assertEqual(report.new["Days waiting for a bay"], 2)

    def test_a_flight_over_midnight_puts_off_a_visit(self):
        for minutes, visit_day in [(60, 1), (61, 2), (1501, 3)]:
            lessons = [lesson(0, "23:00", minutes), lesson(9)]
            school = academy([trainer(left=minutes, interval=3000)], lessons)
            self.assert_both_plans(school, {"L0": "ET-0", "L1": "ET-0"}, [(on(visit_day), "ET-0")])

    def test_one_long_lesson_does_not_ground_an_aircraft_in_a_short_timetable(self):
        lessons = [lesson(0, minutes=600)] + [lesson(day, minutes=30) for day in range(1, 9)]
        report = Report(academy([trainer(left=900, interval=6000)], lessons))
        self.assertEqual(list(report.new.values()), [9, 0, 0, 0, 0, 0])
        self.assertEqual(list(report.old.values()), [7, 2, 1, 1, 0, 300])

    def test_two_long_lessons_make_an_aircraft_due_in_a_short_timetable(self):
        lessons = [lesson(0, minutes=300), lesson(3, minutes=30), lesson(4, minutes=300)]
        school = academy([trainer(left=500, interval=6000)], lessons)
        flights = {"L0": "ET-0", "L1": "ET-0", "L2": "ET-0"}
        self.assert_both_plans(school, flights, [(on(1), "ET-0")])

    def test_night_flights_beside_a_free_bay_are_not_a_wait_for_one(self):
        # The aircraft falls due on day 2, and is flying as days 2 and 3 begin.
        nights = [lesson(day, "23:30", minutes) for day, minutes in enumerate([70, 45, 45])]
        lessons = [lesson(0, minutes=120), *nights, lesson(7, minutes=120)]
        lessons = [{**each, "needs": ["ifr"]} for each in lessons]
        flights = {f"L{number}": "ET-0" for number in range(5)}
        flier = trainer(left=300, interval=6000, equipment=["ifr"])
        for others, waited in [([], 0), ([trainer(left=6000, back_on=on(3))], 1)]:
            school = academy([flier, *others], lessons)
            report = self.assert_both_plans(school, flights, [(on(4), "ET-0")])
            self.assert_days_waiting(report, waited)

    def test_an_aircraft_that_is_still_due_at_the_end_only_waits_if_no_bay_is_free(self):
        nights = [lesson(day, "23:30", minutes) for day, minutes in enumerate([70, 45, 45])]
        lessons = [lesson(0, minutes=120), lesson(0, "12:00", minutes=120), *nights]
        self.assert_days_waiting(Report(academy([trainer(left=400, interval=6000)], lessons)), 0)

        no_bays = academy([trainer(left=100)], [lesson(0), lesson(1), lesson(3)], bays=0)
        self.assert_days_waiting(Report(no_bays), 3)

    def test_equipment_matches_however_its_accent_was_typed(self):
        needs = ["came\u0301ra", " CAME\u0301RA", "camera"]
        lessons = [lesson(0, f"{10 + 2 * at}:00", needs=[name]) for at, name in enumerate(needs)]
        school = academy([trainer(left=3000, interval=6000, equipment=["cam\u00e9ra"])], lessons)
        self.assert_both_plans(school, {"L0": "ET-0", "L1": "ET-0"}, [])

    def test_the_first_of_two_lessons_that_start_together_gets_the_aircraft(self):
        school = academy([trainer(left=600)], [lesson(1), lesson(0, minutes=90), lesson(0)])
        self.assert_both_plans(school, {"L1": "ET-0", "L0": "ET-0"}, [])

    def test_a_kept_old_plan_is_listed_as_the_new_one(self):
        # Only the least flown aircraft can be spared overnight, and no tactic prefers it.
        fleet = [
            trainer(left=200, equipment=["ifr"]),
            trainer(left=300, logged=0),
            trainer(left=600, equipment=["night"]),
        ]
        lessons = [
            lesson(0, "23:00", minutes=90),
            lesson(1, "00:00", needs=["ifr"]),
            lesson(1, "00:00", needs=["night"]),
        ]
        report = Report(academy(fleet, lessons, bays=0))
        self.assertTrue(report.keeps_old_plan)
        flights = {"L0": "ET-1", "L1": "ET-0", "L2": "ET-2"}
        self.assertEqual(listed(report, "New plan"), (flights, []))

        # A priority lesson can still take another's place in it.
        lessons += [lesson(2, needs=["night"]), lesson(2, needs=["night"])]
        report = report_with_marks(academy(fleet, lessons, bays=0), lambda each: each["id"] == "L4")
        self.assertFalse(report.keeps_old_plan)
        self.assertEqual(listed(report, "New plan"), ({**flights, "L4": "ET-2"}, []))

    def test_drawn_academies_pass_the_audit_and_list_the_old_modules_own_plan(self):
        for seed in range(200):
            with self.subTest(seed=seed):
                school = drawn_academy(random.Random(seed))
                self.assertEqual(listed(Report(school), "Old plan"), dispatched(school))

    def test_so_do_drawn_academies_that_have_calendars(self):
        for seed in range(200):
            with self.subTest(seed=seed):
                rng = random.Random(seed)
                school = with_drawn_calendar(drawn_academy(rng), rng)
                self.assertEqual(listed(Report(school), "Old plan"), dispatched(school))


unittest.main()
