#!/usr/bin/env python3
"""Runs a year of the old writer's messages, resent and shuffled, through each command."""

import os
import random
import re
import statistics
import subprocess
import sys
import time
from datetime import datetime, timedelta, timezone
from pathlib import Path

sys.dont_write_bytecode = True
sys.path.insert(0, str(Path(__file__).resolve().parent.parent / "legacy"))
import mvt

AIRCRAFT = 100
AIRPORTS = ["LHR", "CDG", "AMS", "FRA", "MAD"]
MOST_MINUTES = (240, 30, 240, 15)  # At the gate, taxiing out, in the air and taxiing in.
rng = random.Random(1)


def year_of_flights(aircraft):
    now, origin = datetime(2026, 1, 1, tzinfo=timezone.utc), "LHR"
    while now.year == 2026:
        destination = rng.choice([airport for airport in AIRPORTS if airport != origin])
        times = [now := now + timedelta(minutes=rng.randint(1, most)) for most in MOST_MINUTES]
        yield mvt.Flight(aircraft, f"XX{rng.randint(1, 999)}", origin, destination, *times)
        origin = destination


def sent_again(line):
    """Stamps a movement up to 5 minutes later, within its own day."""
    aircraft, number, code, name, stamp, *airports = line.split()
    minute = min(int(stamp[2:4]) * 60 + int(stamp[4:]) + rng.randint(1, 5), 24 * 60 - 1)
    fresh = f"{stamp[:2]}{minute // 60:02}{minute % 60:02}"
    return " ".join([aircraft, number, code, name, fresh, *airports])


def run(command, lines, *options):
    started = time.monotonic()
    output = subprocess.check_output(
        [os.environ["PROGRAM"], command, "--today", "2027-01-08", *options],
        input="\n".join(lines),
        text=True,
    )
    print(f"{command}: {len(lines)} messages in {time.monotonic() - started:.1f} s")
    return output


fleet = [list(year_of_flights(f"N{number:03}")) for number in range(AIRCRAFT)]
lines = [
    line for own in fleet for at, flight in enumerate(own) for line in mvt.write(flight, 4 * at + 1)
]
histories = run("history", lines)

for flights, history in zip(fleet, histories.split("\n\n"), strict=True):
    location, _, *rows, total = history.splitlines()
    last = flights[-1]
    assert location == f"{last.aircraft}: parked at {last.destination} since {last.parked:%F %R}"
    assert [row.split()[0] for row in rows] == [f"{flight.left_gate:%F}" for flight in flights]
    assert total == f"  {sum(flight.minutes_flown for flight in flights):,} minutes flown", total

flight_count = len(lines) // 4
lines += [sent_again(line) for line in rng.choices(lines, k=10_000)]
rng.shuffle(lines)
assert run("history", lines + lines[:1000]) == histories
assert run("compare", lines) == (
    f"Ordinary flights: {flight_count} the same, 0 different. Other journeys, not compared: 0.\n"
)

moment = datetime(2026, 12, 30, 12, tzinfo=timezone.utc)
landed = [flight for own in fleet for flight in own if flight.landed <= moment]
title, _, *rows = run("board", lines, "--at", f"{moment:%FT%R}").splitlines()
board = {cells[0]: cells for cells in (re.split("  +", row) for row in rows)}
assert len(rows) == AIRCRAFT and title.startswith(f"Fleet at {moment:%F %R}: {AIRCRAFT} aircraft")

for flights in fleet:
    last = [flight for flight in flights if flight.left_gate <= moment][-1]
    _, name, flown, due, _, location = board[last.aircraft]
    that_day = [f for f in flights if f.landed <= moment and f.landed.date() == moment.date()]
    assert (name, int(flown)) == (last.name, sum(flight.minutes_flown for flight in that_day))
    assert location.startswith("airborne") == (last.took_off <= moment < last.landed)
    if location.startswith("airborne"):
        alike = [f for f in landed if (f.origin, f.destination) == (last.origin, last.destination)]
        usual = statistics.median_high(flight.minutes_flown for flight in alike)
        assert due == f"{last.took_off + timedelta(minutes=usual):%F %R}"
