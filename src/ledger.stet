// Settles what one aircraft has said: applies its corrections, and finds the numbers that are lost.
import ./message { Message, Movement, Number }

// A movement as it stands after corrections.
pub data Entry {
  number: Number,
  movement: Movement,
  corrected_by: Number?,
  lost_before: Int,  // How many numbers since the last entry are missing or disputed.
}

pub data Span { first: Number, last: Number }

pub data Ledger {
  entries: List<Entry>,
  missing: List<Span>,
  disputed: List<Number>,     // Different messages came with each of these, and none is used.
  misdirected: List<Number>,  // These corrections name another correction, so they aren't used.
}

// Takes one aircraft's distinct messages, in order of number.
pub fn settle(messages: [Message]) -> Ledger {
  versions = messages.chunks_by(sent => sent.number)
  undisputed = versions.filter(group => group.size == 1).map(group => group[0])
  corrections = Set.of(undisputed.filter(is_correction).map(sent => sent.number))
  latest = last_words(undisputed.filter(sent => not corrections.has(subject(sent))))

  // A correction stands in for the message that it names, so that one is no longer needed.
  known = Set.of(undisputed.map(sent => sent.number) + latest.keys())
  disputed = versions.map(group => group[0].number).filter(number => not known.has(number))

  Ledger {
    entries: entries(known.keys().sorted(), latest),
    missing: gaps((known.keys() + disputed).sorted()),
    disputed,
    misdirected: undisputed.filter(sent => corrections.has(subject(sent))).map(sent => sent.number),
  }
}

fn is_correction(sent: Message) -> Bool { sent.content is not :report(_) }

// Returns the number of the movement that a message is about.
fn subject(sent: Message) -> Number {
  match sent.content {
    :report(_) => sent.number
    :correct(target, _) | :cancel(target) => target
  }
}

// Finds the highest-numbered message about each movement.
fn last_words(messages: [Message]) -> Map<Number, Message> {
  claim every number, word in result { messages.has(word) and subject(word) == number }
  claim every sent in messages {
    result.get(subject(sent)) is some(word) and word.number >= sent.number
  }

  var latest = Map<Number, Message>()
  for sent in messages {
    if latest.get(subject(sent)) is some(word) and word.number > sent.number { continue }
    latest[subject(sent)] = sent
  }

  latest
}

fn entries(known: [Number], latest: Map<Number, Message>) -> List<Entry> {
  var found = List<Entry>(), previous = 0, lost_before = 0
  for number in known {
    lost_before += number - previous - 1
    previous = number

    word = latest.get(number) else continue
    match word.content {
      :report(movement) => found.push(Entry { number, movement, corrected_by: none, lost_before })
      :correct(_, movement) =>
        found.push(Entry { number, movement, corrected_by: word.number, lost_before })
      :cancel(_) => continue
    }

    lost_before = 0
  }

  found
}

// Returns the numbers from 1 that an ascending list skips. They're spans, since one garbled number
// can skip billions.
fn gaps(numbers: [Number]) -> List<Span> {
  require numbers.is_sorted()
  claim every span in result {
    every number in numbers { not (span.first <= number <= span.last) }
  }

  claim every number in 1..(numbers.last() else 1) {
    numbers.has(number) or any span in result { span.first <= number <= span.last }
  }

  var spans = List<Span>(), previous = 0
  for number in numbers {
    if number - 1 > previous { spans.push(Span { first: previous + 1, last: number - 1 }) }
    previous = number
  }

  spans
}
