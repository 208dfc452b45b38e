// Settles what one aircraft has said: applies its corrections, and finds the numbers that are lost.
part ledger_rules, ledger_proofs

import ./message { Message, Movement, Number, Stamp }
import ./runs { pairwise }
import ./standing {
  has_come, is_a_correction, is_disputed, is_last_word, is_later_repeat, is_misdirected, is_missing,
  is_rewrite, is_settled, is_undisputed, is_usable, lost_between,
}

const max_repeat_minutes = 5

// A movement as it stands after corrections.
pub data Entry {
  number: Number,
  movement: Movement,
  corrected_by: Number?,
  lost_before: Int,  // How many numbers since the last entry are missing or disputed.
}

pub data Span { first: Number, last: Number }

// A number that came in versions that aren't repeats, so that none is used.
pub data Dispute {
  number: Number,
  stamps: List<Stamp>,  // One for each version that's an OUT, OFF, ON or IN.
}

// A COR that changes both the flight and the day of a movement, and so may name the wrong one.
pub data Rewrite { number: Number, target: Number }

pub data Ledger {
  entries: List<Entry>,
  missing: List<Span>,
  disputed: List<Dispute>,
  misdirected: List<Number>,  // These corrections name another correction, so they aren't used.
  rewrites: List<Rewrite>,
}

// Takes one aircraft's messages.
pub fn settle(messages: [Message]) -> Ledger {
  proved require are_distinct_and_in_order(messages)
  claim are_what_stands(result.entries, messages) and count_losses(result.entries, messages)
  claim invent_nothing(result.entries, messages)
  claim are_apart(result.missing)
  claim every number: Number {
    cover(result.missing, number) == is_missing(messages, number)
  }

  claim are_the_disputes(result.disputed, messages)
  claim every number: Number {
    result.misdirected.has(number) == is_misdirected(messages, number)
  }

  claim every rewrite: Rewrite {
    result.rewrites.has(rewrite) == is_rewrite(messages, rewrite.number, rewrite.target)
  }

  versions = messages.chunks_by(sent => sent.number)
  undisputed = versions.filter_map(version_to_use)
  proof used_versions_are_undisputed(messages, undisputed)

  corrections = correction_numbers(messages)
  usable = undisputed.filter(sent => not corrections.has(subject(sent)))
  latest = last_words(usable)
  proof last_words_are_found(messages, undisputed, corrections, usable, latest)

  // A correction stands in for the message that it names, so that one is no longer needed.
  known = Set.of(undisputed.map(sent => sent.number) + latest.keys())
  proof known_is_settled(messages, undisputed, latest, known)

  disputed = versions.filter(group => not known.has(group[0].number)).map(dispute)
  proof disputes_are_found(messages, known, disputed)

  standing_entries = entries(ascending(known), latest)
  proof entries_are_what_stands(messages, ascending(known), latest, standing_entries)
  proof losses_are_counted(messages, ascending(known), standing_entries)

  accounted_for = merged(known, disputed.map(each => each.number))
  missing = missing_spans(accounted_for)
  proof missing_spans_are_found(messages, accounted_for, missing)

  misdirected = undisputed.filter(sent => corrections.has(subject(sent))).map(sent => sent.number)
  proof misdirections_are_found(messages, undisputed, corrections, misdirected)

  rewrites = undisputed.filter_map(sent => rewrite_of(sent, latest)).sorted_by(each => each.number)
  proof rewrites_are_found(messages, undisputed, latest, rewrites)

  Ledger { entries: standing_entries, missing, disputed, misdirected, rewrites }
}

// Takes the versions of one number, and returns the only one, or the earliest if they're repeats.
// Using the first to arrive would let arrival order decide the history.
fn version_to_use(versions: [Message]) -> Message? {
  claim if result is some(used) { versions.has(used) and stands_for_all(used, versions) }
  claim every sent in versions {
    if stands_for_all(sent, versions) { result == sent }
  }

  if versions is [only] { return only }

  // A message has at most five later repeats, so each `all` ends soon, however many versions came.
  versions.first_where(first => versions.all(other => other == first or repeats(other, first)))
}

// Both report the same movement on the same day, and `later` is stamped a few minutes afterward.
fn repeats(later: Message, earlier: Message) -> Bool {
  claim result == is_later_repeat(later, earlier)

  (:report(again), :report(first)) = (later.content, earlier.content) else return false
  minutes = (again.stamp.hour - first.stamp.hour) * 60 + again.stamp.minute - first.stamp.minute
  again.stamp.day == first.stamp.day
    and 0 < minutes <= max_repeat_minutes
    and Movement { ..again, stamp: first.stamp } == first
}

fn dispute(versions: [Message]) -> Dispute {
  require versions.size > 0
  claim result.number == versions[0].number
  claim every stamp: Stamp {
    result.stamps.has(stamp) == any sent in versions {
      sent.content is :report(movement) and movement.stamp == stamp
    }
  }

  stamps = versions.filter_map(sent => {
    :report(movement) = sent.content else return none
    some(movement.stamp)
  })

  Dispute { number: versions[0].number, stamps }
}

fn ascending(numbers: Set<Number>) -> List<Number> {
  claim every number: Number { result.has(number) == numbers.has(number) }
  claim every j in 0..result.size {
    every i in 0..j { result[i] < result[j] }
  }

  numbers.keys().sorted()
}

fn merged(numbers: Set<Number>, more: [Number]) -> List<Number> {
  claim every number: Number {
    result.has(number) == (numbers.has(number) or more.has(number))
  }

  claim every number in result { number <= (result.last() else 1) }

  (numbers.keys() + more).sorted()
}

// A disputed number is among these if none of its versions is a movement.
fn correction_numbers(messages: [Message]) -> Set<Number> {
  claim every number: Number { result.has(number) == is_a_correction(messages, number) }

  reported = Set.of(messages.filter(sent => sent.content is :report(_)).map(sent => sent.number))
  Set.of(messages.map(sent => sent.number).filter(number => not reported.has(number)))
}

// Returns the number of the movement that a message is about.
fn subject(sent: Message) -> Number {
  match sent.content {
    :report(_) => sent.number
    :correct(target, _) | :cancel(target) => target
  }
}

// Finds the highest-numbered message about each movement.
fn last_words(messages: [Message]) -> Map<Number, Message> {
  claim every number, word in result { messages.has(word) and subject(word) == number }
  claim every sent in messages {
    result.get(subject(sent)) is some(word) and word.number >= sent.number
  }

  var latest = Map<Number, Message>()
  for sent in messages {
    if latest.get(subject(sent)) is some(word) and word.number > sent.number { continue }
    latest[subject(sent)] = sent
  }

  latest
}

// The last word is compared with the movement as it came, and not with an earlier correction.
fn rewrite_of(original: Message, latest: Map<Number, Message>) -> Rewrite? {
  :report(reported) = original.content else return none
  word = try latest.get(original.number)
  :correct(_, corrected) = word.content else return none
  if corrected.flight == reported.flight or corrected.stamp.day == reported.stamp.day {
    return none
  }

  Rewrite { number: word.number, target: original.number }
}

fn entries(known: [Number], latest: Map<Number, Message>) -> List<Entry> {
  proved require every j in 0..known.size {
    every i in 0..j { known[i] < known[j] }
  }

  claim quote_the_latest(result, known, latest) and count_skips(result, known)

  var found = List<Entry>(), previous = 0, lost_before = 0
  for at, number in known {
    invariant lost_before == skipped(known, number_before(found, found.size), previous + 1)

    proof skips_add_up(known, at, number_before(found, found.size), previous)
    lost_before += number - previous - 1
    previous = number

    word = latest.get(number) else continue
    match word.content {
      :report(movement) => found.push(Entry { number, movement, corrected_by: none, lost_before })
      :correct(_, movement) =>
        found.push(Entry { number, movement, corrected_by: word.number, lost_before })
      :cancel(_) => continue
    }

    lost_before = 0
  }

  found
}

// Returns the numbers from 1 that an ascending list skips. They're spans, since one garbled number
// can skip billions.
fn missing_spans(numbers: [Number]) -> List<Span> {
  require numbers.is_sorted()
  claim every span in result {
    every number in numbers { not (span.first <= number <= span.last) }
  }

  claim every number in 1..(numbers.last() else 1) {
    numbers.has(number) or any span in result { span.first <= number <= span.last }
  }

  claim are_apart(result) and every span in result { span.last < (numbers.last() else 1) }

  var spans = List<Span>(), previous = 0
  for at, number in numbers {
    invariant previous == if at == 0 { 0 } else { numbers[at - 1] }

    if number - 1 > previous { spans.push(Span { first: previous + 1, last: number - 1 }) }
    previous = number
  }

  spans
}
