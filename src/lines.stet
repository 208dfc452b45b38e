// Each movement as it was received, by aircraft, number and time. The old reader gets these, so
// that a mistake in the new parser can't reach both sides.
import ./message { Message, Number, Stamp }

// The stamp tells apart the repeats of a movement.
type Id = (Text, Number, Stamp)

// If a message came in several spellings, this keeps the one that sorts first. Keeping the first or
// the last to arrive would let arrival order decide what the old reader gets.
pub type Lines {
  kept: Map<Id, Text> = Map(),
  offered: ProofOnly<List<(Id, Text)>> = proof_only([]),
}
  claim every id, line in @kept { @offered.has((id, line)) }
  claim every offer in @offered { @kept.get(offer.0) is some(line) and line <= offer.1 }

pub fn Lines.new() -> Lines { Lines {} }

// A COR or a CNL is left out, since a corrected flight isn't compared.
pub fn Lines.add(edit self, sent: Message, line: Str) {
  claim if sent.content is :report(movement) {
    @offered == old @offered + [((sent.aircraft, sent.number, movement.stamp), line)]
  } else {
    @offered == old @offered
  }

  :report(movement) = sent.content else return
  edit kept = @kept.get_or_insert((sent.aircraft, sent.number, movement.stamp), line)
  if line < kept { kept = line }
  @offered = proof_only(@offered + [((sent.aircraft, sent.number, movement.stamp), line)])
}

pub fn Lines.get(self, aircraft: Str, number: Number, stamp: Stamp) -> Text? {
  @kept.get((aircraft, number, stamp))
}

// The same set of lines leaves the same line for each message, in any order and with any copies.
pub proof fn arrival_order_is_ignored(
  a: Lines,
  b: Lines,
  aircraft: Text,
  number: Number,
  stamp: Stamp,
) {
  require every offer in a.offered { b.offered.has(offer) }
  require every offer in b.offered { a.offered.has(offer) }
  claim a.get(aircraft, number, stamp) == b.get(aircraft, number, stamp)
}
