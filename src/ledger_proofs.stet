// Ties each stage of `settle` to the rules in standing.stet.
part of ledger

spec fn are_the_undisputed(undisputed: [Message], received: [Message]) -> Bool {
  (every sent in undisputed { is_undisputed(received, sent) and received.has(sent) })
    and (every sent in received {
      if is_undisputed(received, sent) { undisputed.has(sent) }
    })
}

spec fn stands_for_all(sent: Message, versions: [Message]) -> Bool {
  every other in versions { other == sent or is_later_repeat(other, sent) }
}

proof fn used_versions_are_undisputed(received: [Message], undisputed: [Message]) {
  spec versions = received.chunks_by(sent => sent.number)

  require are_distinct_and_in_order(received)
  require undisputed == versions.filter_map(version_to_use)

  claim are_the_undisputed(undisputed, received)

  runs.are_groups(received, sent => sent.number)
  prove every group in versions {
    every sent in group {
      received.has(sent) and is_undisputed(received, sent) == stands_for_all(sent, group)
    }
  }
}

spec fn are_the_last_words(latest: Map<Number, Message>, received: [Message]) -> Bool {
  (every number, word in latest { received.has(word) and is_last_word(received, word, number) })
    and (every sent in received {
      every number: Number {
        if is_last_word(received, sent, number) { latest.get(number) == sent }
      }
    })
}

proof fn last_words_are_found(
  received: [Message],
  undisputed: [Message],
  corrections: Set<Number>,
  usable: [Message],
  latest: Map<Number, Message>,
) {
  require are_the_undisputed(undisputed, received)
  require every number: Number { corrections.has(number) == is_a_correction(received, number) }
  require usable == undisputed.filter(sent => not corrections.has(subject(sent)))
  require every number, word in latest { usable.has(word) and subject(word) == number }
  require every sent in usable {
    latest.get(subject(sent)) is some(word) and word.number >= sent.number
  }

  claim are_the_last_words(latest, received)

  standing.one_version_counts(received)
  prove every sent in usable {
    received.has(sent) and is_usable(received, sent, subject(sent))
  }

  prove every sent in received {
    if is_usable(received, sent, subject(sent)) { usable.has(sent) }
  }
}

spec fn quote_the_latest(found: [Entry], known: [Number], latest: Map<Number, Message>) -> Bool {
  (every j in 0..found.size {
    every i in 0..j { found[i].number < found[j].number }
  })
    and (every entry in found {
      latest.get(entry.number) is some(word) and quotes(entry, word)
    })
    and (every number in known {
      if latest.get(number) is some(word) and word.content is not :cancel(_) {
        any entry in found { entry.number == number }
      }
    })
}

proof fn entries_are_what_stands(
  received: [Message],
  known: [Number],
  latest: Map<Number, Message>,
  found: [Entry],
) {
  require are_the_last_words(latest, received), quote_the_latest(found, known, latest)
  require every number: Number { known.has(number) == is_settled(received, number) }
  claim are_what_stands(found, received)
}

proof fn known_is_settled(
  received: [Message],
  undisputed: [Message],
  latest: Map<Number, Message>,
  known: Set<Number>,
) {
  require are_the_undisputed(undisputed, received), are_the_last_words(latest, received)
  require every sent in undisputed {
    known.has(sent.number)
      and (known.has(subject(sent)) or is_a_correction(received, subject(sent)))
  }

  require every number: Number {
    if known.has(number) {
      latest.has(number) or any sent in undisputed { sent.number == number }
    }
  }

  claim every number: Number { known.has(number) == is_settled(received, number) }
}

proof fn disputes_are_found(received: [Message], known: Set<Number>, disputed: [Dispute]) {
  spec versions = received.chunks_by(sent => sent.number)

  require are_distinct_and_in_order(received)
  require every number: Number { known.has(number) == is_settled(received, number) }
  require disputed == versions.filter(group => not known.has(group[0].number)).map(dispute)

  claim are_the_disputes(disputed, received)

  runs.are_groups(received, sent => sent.number)
  prove every group in versions { has_its_stamps(dispute(group), received) }
}

proof fn missing_spans_are_found(received: [Message], numbers: [Number], spans: [Span]) {
  require every number: Number {
    numbers.has(number) == (is_settled(received, number) or has_come(received, number))
  }

  require every number in numbers { number <= (numbers.last() else 1) }
  require every span in spans { span.last < (numbers.last() else 1) }
  require every span in spans {
    every number in numbers { not (span.first <= number <= span.last) }
  }

  require every number in 1..(numbers.last() else 1) { numbers.has(number) or cover(spans, number) }
  claim every number: Number { cover(spans, number) == is_missing(received, number) }
}

proof fn misdirections_are_found(
  received: [Message],
  undisputed: [Message],
  corrections: Set<Number>,
  misdirected: [Number],
) {
  spec wrong = undisputed.filter(sent => corrections.has(subject(sent)))

  require are_the_undisputed(undisputed, received)
  require every number: Number { corrections.has(number) == is_a_correction(received, number) }
  require misdirected == wrong.map(sent => sent.number)

  claim every number: Number { misdirected.has(number) == is_misdirected(received, number) }

  prove every sent in undisputed {
    if corrections.has(subject(sent)) { misdirected.has(sent.number) }
  }
}

proof fn rewrites_are_found(
  received: [Message],
  undisputed: [Message],
  latest: Map<Number, Message>,
  rewrites: [Rewrite],
) {
  require are_the_undisputed(undisputed, received), are_the_last_words(latest, received)
  require every rewrite: Rewrite {
    rewrites.has(rewrite) == any sent in undisputed { rewrite_of(sent, latest) == rewrite }
  }

  claim every rewrite: Rewrite {
    rewrites.has(rewrite) == is_rewrite(received, rewrite.number, rewrite.target)
  }
}

// How many of the numbers between these two the list lacks.
spec fn skipped(known: [Number], low: Int, high: Int) -> Int {
  opaque
  range_list(low + 1, high).count(number => not any other in known { other == number })
}

spec fn count_skips(found: [Entry], known: [Number]) -> Bool {
  every at, entry in found {
    entry.lost_before == skipped(known, number_before(found, at), entry.number)
  }
}

proof fn skips_add_up(known: [Number], at: Int, low: Int, previous: Int) {
  require every j in 0..known.size {
    every i in 0..j { known[i] < known[j] }
  }

  require 0 <= at < known.size, low <= previous, previous == if at == 0 { 0 } else { known[at - 1] }
  claim skipped(known, low, known[at])
    == skipped(known, low, previous + 1) + known[at] - previous - 1
  claim skipped(known, low, known[at] + 1) == skipped(known, low, known[at])
  claim skipped(known, known[at], known[at] + 1) == 0
}

proof fn losses_are_counted(received: [Message], known: [Number], found: [Entry]) {
  require every number: Number { known.has(number) == is_settled(received, number) }
  require count_skips(found, known)
  claim count_losses(found, received)
}
