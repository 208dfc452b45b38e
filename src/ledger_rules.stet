// The terms in the claims about a ledger.
part of ledger

// The entry has just what this message says, and names it if it's a correction.
pub spec fn quotes(entry: Entry, sent: Message) -> Bool {
  match sent.content {
    :report(movement) => entry.movement == movement and entry.corrected_by is none
    :correct(_, movement) => entry.movement == movement and entry.corrected_by == sent.number
    :cancel(_) => false
  }
}

// The entries are the last word on each movement that isn't canceled, once each and in order.
pub spec fn are_what_stands(entries: [Entry], received: [Message]) -> Bool {
  (every j in 0..entries.size {
    every i in 0..j { entries[i].number < entries[j].number }
  })
    and (every entry in entries {
      any sent in received {
        is_last_word(received, sent, entry.number) and quotes(entry, sent)
      }
    })
    and (every sent in received {
      every number: Number {
        if is_last_word(received, sent, number) and sent.content is not :cancel(_) {
          any entry in entries { entry.number == number }
        }
      }
    })
}

// No movement is made up: if anything came with an entry's number, a movement did.
pub spec fn invent_nothing(entries: [Entry], received: [Message]) -> Bool {
  every entry in entries {
    if has_come(received, entry.number) {
      any sent in received { sent.number == entry.number and sent.content is :report(_) }
    }
  }
}

// Each entry says how many numbers are missing or disputed between it and the entry before.
pub spec fn count_losses(entries: [Entry], received: [Message]) -> Bool {
  every at, entry in entries {
    entry.lost_before == lost_between(received, number_before(entries, at), entry.number)
  }
}

spec fn number_before(entries: [Entry], at: Int) -> Int {
  if entries.get(at - 1) is some(entry) { entry.number } else { 0 }
}

// Just the disputed numbers are listed, with the stamps of just the movements that came with each.
pub spec fn are_the_disputes(disputes: [Dispute], received: [Message]) -> Bool {
  (every number: Number {
    (any listed in disputes { listed.number == number }) == is_disputed(received, number)
  }) and every listed in disputes { has_its_stamps(listed, received) }
}

pub spec fn has_its_stamps(listed: Dispute, received: [Message]) -> Bool {
  every stamp: Stamp {
    listed.stamps.has(stamp) == any sent in received {
      sent.number == listed.number and sent.content is :report(movement) and movement.stamp == stamp
    }
  }
}

// No span is empty, and each begins more than one above the last, so none overlap or could be
// joined.
pub spec fn are_apart(spans: [Span]) -> Bool {
  every j, span in spans {
    span.first <= span.last and every i in 0..j { spans[i].last + 1 < span.first }
  }
}

pub spec fn cover(spans: [Span], number: Int) -> Bool {
  any span in spans { span.first <= number <= span.last }
}

pub spec fn are_distinct_and_in_order(messages: [Message]) -> Bool {
  every j in 0..messages.size {
    every i in 0..j {
      messages[i] != messages[j] and messages[i].number <= messages[j].number
    }
  }
}
