#!/usr/bin/env python3
"""Tests the old Python module by itself."""

import sys
import unittest
from datetime import date, datetime, timezone
from pathlib import Path

sys.dont_write_bytecode = True
sys.path.insert(0, str(Path(__file__).resolve().parent.parent / "legacy"))
import mvt


def utc(*parts):
    return datetime(*parts, tzinfo=timezone.utc)


NEW_YEAR = mvt.Flight(
    "G-EUPA", "BA304", "LHR", "CDG",
    utc(2026, 12, 31, 23, 30), utc(2026, 12, 31, 23, 45),
    utc(2027, 1, 1, 0, 40), utc(2027, 1, 1, 0, 48),
)
LINES = [
    "G-EUPA 5 OUT BA304 312330 LHR CDG",
    "G-EUPA 6 OFF BA304 312345 LHR",
    "G-EUPA 7 ON BA304 010040 CDG",
    "G-EUPA 8 IN BA304 010048 CDG",
]
TODAY = date(2027, 1, 8)


class OldModule(unittest.TestCase):
    def test_writes_four_numbered_messages(self):
        self.assertEqual(mvt.write(NEW_YEAR, 5), LINES)

    def test_reads_a_flight_across_new_year(self):
        self.assertEqual(mvt.read(LINES, TODAY), [NEW_YEAR])
        self.assertEqual(NEW_YEAR.minutes_flown, 55)

    def test_keeps_aircraft_apart(self):
        mixed = [each for line in LINES for each in (line, line.replace("G-EUPA", "N12"))]
        self.assertEqual([flight.aircraft for flight in mvt.read(mixed, TODAY)], ["G-EUPA", "N12"])

    def test_leaves_out_a_flight_that_has_not_parked(self):
        self.assertEqual(mvt.read(LINES[:3], TODAY), [])

    def test_skips_a_month_without_the_day(self):
        self.assertEqual(mvt.read_stamp("301200", date(2027, 3, 1)), utc(2027, 1, 30, 12, 0))

    def test_refuses_what_it_does_not_know(self):
        for line in ["G-EUPA 9 COR 7 ON BA304 010042 CDG", "G-EUPA 1 OUT BA304 320930 LHR CDG"]:
            with self.assertRaises(ValueError):
                mvt.read([line], TODAY)


unittest.main()
