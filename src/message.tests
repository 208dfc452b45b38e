test "reads a departure from the gate" {
  stamp = Stamp { day: 31, hour: 9, minute: 30 }
  out = Movement { stage: :left_gate, flight: "BA304", stamp, airport: "LHR", bound_for: "CDG" }
  expect parse(
    each("G-EUPA 1 OUT BA304 310930 LHR CDG", " G-EUPA\t001 OUT  BA304 310930 LHR CDG\r")
  ) == Message { aircraft: "G-EUPA", number: 1, content: :report(out) }
  expect "{stamp}" == "310930"
}

test "reads the other movements, and corrections of them" {
  (code, stage) = each(("OFF", Stage.took_off), ("ON", Stage.landed), ("IN", Stage.parked))
  stamp = Stamp { day: 1, hour: 23, minute: 59 }
  movement = Movement { stage, flight: "U21", stamp, airport: "CDG", bound_for: none }
  expect parse("N12 3 {code} U21 012359 CDG").content == :report(movement)
  expect parse("N12 9 COR 3 {code} U21 012359 CDG").content == :correct(3, movement)
}

expect parse("N12 9 CNL 8").content == :cancel(8)

test "says why a line can't be read" {
  expect parse([0xff]) fails :not_text
  expect parse(each("", "N12 1", "N12 1 OFF U21 010900", "N12 2 COR 1")) fails :bad_shape
  expect parse("n12 1 OFF U21 010900 LHR") fails :bad_aircraft
  expect parse("N12 1 UP U21 010900 LHR") fails :bad_code
  expect parse("N12 1 OFF U/21 010900 LHR") fails :bad_flight
  expect parse("N12 1 OFF U21 010900 EGLL") fails :bad_airport
  expect parse("N12 1 OUT U21 010900 LHR cdg") fails :bad_airport
  expect parse("N12 1 OUT U21 010900 LHR") fails :airport_count
  expect parse("N12 1 OFF U21 010900 LHR CDG") fails :airport_count
  expect parse("N12 2 CNL 1 OFF") fails :long_cancel
}

test "refuses a number that's out of range" {
  number = each("0", "-1", "+1", "x", "9223372036854775808")
  expect parse("N12 {number} OFF U21 010900 LHR") fails :bad_number
}

test "refuses an impossible time" {
  stamp = each("000900", "320900", "012400", "010960", "10900", "0109000", "+10900")
  expect parse("N12 1 OFF U21 {stamp} LHR") fails :bad_stamp
}

test "a correction has to name an earlier message" {
  rest = each("CNL", "CNL 0", "CNL 5", "CNL 6", "COR", "COR 5 ON U21 010900 LHR")
  expect parse("N12 5 {rest}") fails :bad_target
}

const capitals = "ABCDEFGHIJKLMNOPQRSTUVWXYZ"

test "each code takes its own characters, and no others" {
  for byte in 33..127 {
    c = Char(u8(byte))
    is_capital = capitals.contains("{c}")
    is_digit = "0123456789".contains("{c}")
    expect is_read("N{c}2 1 OFF U21 010900 LHR") == (is_capital or is_digit or c == '-')
    expect is_read("N12 1 OFF U{c}1 010900 LHR") == (is_capital or is_digit)
    expect is_read("N12 1 OFF U21 010900 L{c}R") == is_capital
  }

  expect parse(each("N12 1 OFF U21 010900 LH", "N12 1 OUT U21 010900 LHR C")) fails :bad_airport
}

fn is_read(line: Str) -> Bool {
  (some(parse(line)) catch _ { none }) is not none
}

test "any movement reads back, alone or in a correction" (
  stage: Stage,
  stamp: Stamp,
  a: Number,
  b: Number,
) {
  bound_for: Text? = if stage is :left_gate { "ZRH" } else { none }
  movement = Movement { stage, flight: "Z90", stamp, airport: "AMS", bound_for }
  text = "{stage.code} Z90 {stamp} AMS {bound_for else ""}"
  expect parse("9H-AZ {a} {text}")
    == Message { aircraft: "9H-AZ", number: a, content: :report(movement) }
  if b < a {
    expect parse("9H-AZ {a} COR {b} {text}").content == :correct(b, movement)
    expect parse("9H-AZ {a} CNL {b}").content == :cancel(b)
  } else {
    expect parse("9H-AZ {a} COR {b} {text}") fails :bad_target
  }
}

test "a damaged line is read or refused, and never panics" (position: u8, new_byte: u8?) {
  var line = copy "G-EUPA 12 COR 3 OUT BA304 310930 LHR CDG".bytes
  at = Int(position) % line.size
  if new_byte is some(byte) { line[at] = byte } else { line.truncate(at) }
  _ = parse(line) catch _ {}
}
