// Calls the old Python module, legacy/mvt.py. old_module.py answers the port.
import glue
import time
import ./message { Number }

pub data Flight {
  aircraft: Text,
  name: Text,
  origin: Text,
  destination: Text,
  left_gate: Moment,
  took_off: Moment,
  landed: Moment,
  parked: Moment,
  minutes_flown: Int,
}

pub port OldModule {
  read(lines: [Text], today: time.Date) readonly -> List<Flight> fails glue.LibraryError

  // Tests use this to try the new reader on what the old writer sends.
  write(flight: Flight, first_number: Number) readonly -> List<Text>
}
