// Which of one aircraft's messages stand. These are README.md's rules for the claims to use, so
// they share nothing with the ledger's code, and ignore the order of `received`.
import ./message { Message, Movement }

// It was received, and any different message that came with its number is a later repeat of it.
pub spec fn is_undisputed(received: [Message], sent: Message) -> Bool {
  opaque
  received.has(sent) and every other in received {
    if other.number == sent.number { other == sent or is_later_repeat(other, sent) }
  }
}

pub spec fn is_later_repeat(later: Message, earlier: Message) -> Bool {
  opaque
  (:report(a), :report(b)) = (later.content, earlier.content) else return false
  are_close(a, b) and minute_of_day(a) > minute_of_day(b)
}

// They're alike in everything but the hour and minute, and at most 5 minutes apart.
pub spec fn are_close(a: Movement, b: Movement) -> Bool {
  a.stage == b.stage
    and a.flight == b.flight
    and a.airport == b.airport
    and a.bound_for == b.bound_for
    and a.stamp.day == b.stamp.day
    and -5 <= minute_of_day(a) - minute_of_day(b) <= 5
}

pub spec fn minute_of_day(movement: Movement) -> Int {
  movement.stamp.hour * 60 + movement.stamp.minute
}

// At most one version of a number is undisputed, since no two are each later than the other.
pub proof fn one_version_counts(received: [Message]) {
  claim every a in received {
    every b in received {
      if a.number == b.number and is_undisputed(received, a) and is_undisputed(received, b) {
        a == b
      }
    }
  }
}

// It reports the movement with this number, corrects it or cancels it.
pub spec fn is_about(sent: Message, number: Int) -> Bool {
  match sent.content {
    :report(_) => sent.number == number
    :correct(target, _) | :cancel(target) => target == number
  }
}

// The number belongs to a COR or a CNL, and so not to a movement, whichever version of it is right.
pub spec fn is_a_correction(received: [Message], number: Int) -> Bool {
  opaque
  has_come(received, number) and every sent in received {
    if sent.number == number { sent.content is not :report(_) }
  }
}

pub spec fn is_usable(received: [Message], sent: Message, number: Int) -> Bool {
  is_undisputed(received, sent) and is_about(sent, number) and not is_a_correction(received, number)
}

// Of the usable messages about the movement with this number, it's the highest-numbered.
pub spec fn is_last_word(received: [Message], sent: Message, number: Int) -> Bool {
  opaque
  is_usable(received, sent, number) and every other in received {
    if is_usable(received, other, number) { other.number <= sent.number }
  }
}

// An undisputed message has this number, or stands in for it.
pub spec fn is_settled(received: [Message], number: Int) -> Bool {
  opaque
  any sent in received {
    (sent.number == number and is_undisputed(received, sent)) or is_usable(received, sent, number)
  }
}

pub spec fn has_come(received: [Message], number: Int) -> Bool {
  any sent in received { sent.number == number }
}

// A later message came, but this one didn't, and no correction stands in for it.
pub spec fn is_missing(received: [Message], number: Int) -> Bool {
  (any later in received { number < later.number })
    and not has_come(received, number)
    and not is_settled(received, number)
}

// This number came in versions that aren't repeats, and no correction has settled it.
pub spec fn is_disputed(received: [Message], number: Int) -> Bool {
  has_come(received, number) and not is_settled(received, number)
}

// The message with this number names a correction, and not a movement.
pub spec fn is_misdirected(received: [Message], number: Int) -> Bool {
  any sent in received {
    sent.number == number
      and is_undisputed(received, sent)
      and (sent.content is :correct(target, _) | :cancel(target))
      and is_a_correction(received, target)
  }
}

// The COR with this number stands, and changes both the flight and the day of the movement that
// came, undisputed, with the number `target`.
pub spec fn is_rewrite(received: [Message], number: Int, target: Int) -> Bool {
  any word in received {
    any original in received {
      word.number == number
        and is_last_word(received, word, target)
        and word.content is :correct(_, corrected)
        and original.number == target
        and is_undisputed(received, original)
        and original.content is :report(reported)
        and corrected.flight != reported.flight
        and corrected.stamp.day != reported.stamp.day
    }
  }
}

// How many of the numbers between these two are missing or disputed.
pub spec fn lost_between(received: [Message], low: Int, high: Int) -> Int {
  range_list(low + 1, high).count(number => not is_settled(received, number))
}
