"""Writes and reads movement messages, assuming that every flight goes as planned.

A flight is four messages, which each aircraft numbers in order:

    G-EUPA 1 OUT BA304 310930 LHR CDG
    G-EUPA 2 OFF BA304 310945 LHR
    G-EUPA 3 ON BA304 311040 CDG
    G-EUPA 4 IN BA304 311048 CDG

This is the old reader. It knows nothing of gate returns, diversions, corrections or lost
messages. It's kept as it is, so that its replacement can be compared with it.
"""

from dataclasses import dataclass
from datetime import datetime, time, timedelta, timezone


@dataclass(frozen=True)
class Flight:
    """All four times are in UTC."""

    aircraft: str
    name: str
    origin: str
    destination: str
    left_gate: datetime
    took_off: datetime
    landed: datetime
    parked: datetime

    @property
    def minutes_flown(self):
        return (self.landed - self.took_off) // timedelta(minutes=1)


def write(flight, first_number=1):
    """Returns the flight's four messages."""
    movements = [
        ("OUT", flight.left_gate, f"{flight.origin} {flight.destination}"),
        ("OFF", flight.took_off, flight.origin),
        ("ON", flight.landed, flight.destination),
        ("IN", flight.parked, flight.destination),
    ]
    return [
        f"{flight.aircraft} {number} {code} {flight.name} {when:%d%H%M} {airports}"
        for number, (code, when, airports) in enumerate(movements, first_number)
    ]


def read(lines, today):
    """Returns the flights that have parked, from messages of the month up to the date `today`."""
    flights, under_way = [], {}
    for line in lines:
        aircraft, _, code, name, stamp, *airports = line.split()
        if code not in ("OUT", "OFF", "ON", "IN"):
            raise ValueError(f"unknown code {code}")

        if code == "OUT":
            under_way[aircraft] = (airports, [])
        (origin, destination), times = under_way[aircraft]
        times.append(read_stamp(stamp, today))
        if code == "IN":
            flights.append(Flight(aircraft, name, origin, destination, *times))
            del under_way[aircraft]
    return flights


def read_stamp(stamp, today):
    """Puts DDHHMM on the latest date with that day of the month, up to `today`."""
    day, hour, minute = int(stamp[:2]), int(stamp[2:4]), int(stamp[4:])
    if not 1 <= day <= 31:
        raise ValueError(f"no month has a day {day}")

    date = today
    while date.day != day:
        date -= timedelta(days=1)
    return datetime.combine(date, time(hour, minute), timezone.utc)
