"""The Python side of old_module.stet."""

import mvt
from stet import Flight

FIELDS = ("aircraft", "name", "origin", "destination", "left_gate", "took_off", "landed", "parked")


def shared_fields(flight):
    return {name: getattr(flight, name) for name in FIELDS}


def read(lines, today):
    return [
        Flight(**shared_fields(flight), minutes_flown=flight.minutes_flown)
        for flight in mvt.read(lines, today)
    ]


def write(flight, first_number):
    return mvt.write(mvt.Flight(**shared_fields(flight)), first_number)
