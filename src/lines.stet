// Each message as it was received, by aircraft and number. The old reader gets these, so that a
// mistake in the new parser can't reach both sides.
import ./message { Message, Number }

type Id = (Text, Number)

// If a number came in several spellings, this keeps the one that sorts first. Keeping the first or
// the last to arrive would let arrival order decide what the old reader gets.
pub type Lines {
  kept: Map<Id, Text> = Map(),
  offered: ProofOnly<List<(Id, Text)>> = proof_only([]),
}
  claim every id, line in @kept { @offered.has((id, line)) }
  claim every offer in @offered { @kept.get(offer.0) is some(line) and line <= offer.1 }

pub fn Lines.new() -> Lines { Lines {} }

pub fn Lines.add(edit self, sent: Message, line: Str) {
  claim @offered == old @offered + [((sent.aircraft, sent.number), line)]

  edit kept = @kept.get_or_insert((sent.aircraft, sent.number), line)
  if line < kept { kept = line }
  @offered = proof_only(@offered + [((sent.aircraft, sent.number), line)])
}

pub fn Lines.get(self, aircraft: Str, number: Number) -> Text? { @kept.get((aircraft, number)) }

// The same set of lines leaves the same line under each number, in any order and with any repeats.
pub proof fn arrival_order_is_ignored(a: Lines, b: Lines, aircraft: Text, number: Number) {
  require every offer in a.offered { b.offered.has(offer) }
  require every offer in b.offered { a.offered.has(offer) }
  claim a.get(aircraft, number) == b.get(aircraft, number)
}
