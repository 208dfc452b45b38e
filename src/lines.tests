test "each time that a number came with keeps its own line, whichever sorts first" {
  received = ["N12 3 ON U21 080955 CDG", "N12 03 ON U21 080957 CDG", "N12  3 CNL 1"]
  var originals = Lines()
  for line in received { originals.add(message.parse(line), line) }

  expect originals.get("N12", 3, Stamp { day: 8, hour: 9, minute: 55 }) == received[0]
  expect originals.get("N12", 3, Stamp { day: 8, hour: 9, minute: 57 }) == received[1]
  expect originals.get("N12", 3, Stamp { day: 8, hour: 9, minute: 56 }) is none
  expect originals.kept.size == 2
}
