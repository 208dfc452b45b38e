// The terms in the claims about a history's warnings.
part of warnings

pub spec fn list_numbers(warnings: [Warning], received: [Message]) -> Bool {
  are_apart(spans_in(warnings))
    and are_the_disputes(disputes_in(warnings), received)
    and every number: Number {
      cover(spans_in(warnings), number) == is_missing(received, number)
        and warnings.has(:misdirected(number)) == is_misdirected(received, number)
    }
}

spec fn spans_in(warnings: [Warning]) -> [Span] {
  warnings.filter_map(warning => if warning is :missing(span) { some(span) } else { none })
}

spec fn disputes_in(warnings: [Warning]) -> [Dispute] {
  warnings.filter_map(warning => if warning is :disputed(dispute) { some(dispute) } else { none })
}

pub spec fn lists_dispute(warnings: [Warning], number: Int) -> Bool {
  any warning in warnings { warning is :disputed(dispute) and dispute.number == number }
}

pub spec fn list_rewrites(warnings: [Warning], received: [Message]) -> Bool {
  every rewrite: Rewrite {
    warnings.has(:rewritten(rewrite)) == is_rewrite(received, rewrite.number, rewrite.target)
  }
}

pub spec fn list_doubts(warnings: [Warning], journeys: [Journey]) -> Bool {
  every trip in journeys {
    every event in trip.events {
      if event.time is none { warnings.has(:doubted(event.entry)) }
    }
  }
}

// An aircraft changes airport only in the air. Where it does so between journeys, with neither a
// takeoff before nor a landing after, that's listed.
pub spec fn list_jumps(warnings: [Warning], journeys: [Journey]) -> Bool {
  every at in 1..journeys.size {
    earlier = journeys[at - 1].events
    (from, to) = (earlier[earlier.size - 1].entry, journeys[at].events[0].entry)
    from.movement.airport == to.movement.airport
      or from.movement.stage is :took_off
      or to.movement.stage is :landed
      or warnings.has(:jumped(from, to))
  }
}

// Each journey of over a day is listed by its first movement: for its flying time if that's over a
// day too, and otherwise for its whole length.
pub spec fn list_overruns(warnings: [Warning], journeys: [Journey]) -> Bool {
  every first: Entry {
    warnings.has(:flew_too_long(first)) == (any trip in journeys {
      trip.events[0].entry == first and flies_over_a_day(trip.events)
    })
      and warnings.has(:took_too_long(first)) == (any trip in journeys {
        trip.events[0].entry == first
          and not fit_in_a_day(trip.events)
          and not flies_over_a_day(trip.events)
      })
  }
}
