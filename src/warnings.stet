// Finds what a controller should chase in one aircraft's messages and journeys.
part warnings_rules

import ./journey { Journey, fit_in_a_day, flies_over_a_day }
import ./ledger { Dispute, Entry, Ledger, Rewrite, Span, are_apart, are_the_disputes, cover }
import ./message { Message, Number, Stage }
import ./standing { is_misdirected, is_missing, is_rewrite }
import ./timeline { Event }

pub type Warning =
  | missing(Span)
  | disputed(Dispute)
  | misdirected(Number)
  | rewritten(Rewrite)
  | doubted(Entry)
  | unreported(Entry, List<Stage>)  // The journey that begins with this entry lacks these.
  | flew_too_long(Entry)  // The journey that begins with this entry has an impossible flying time.
  | took_too_long(Entry)  // Its flying time is possible or unknown, but its whole length isn't.
  | jumped(Entry, Entry)  // One journey ends at an airport, and the next begins at another.

// Returns the highest message number that it names.
pub fn Warning.highest_number(self) -> Number {
  match self {
    :missing(span) => span.last
    :disputed(dispute) => dispute.number
    :misdirected(number) => number
    :rewritten(rewrite) => rewrite.number
    :doubted(entry) | :unreported(entry, _) | :flew_too_long(entry) | :took_too_long(entry) =>
      entry.number
    :jumped(_, to) => to.number
  }
}

// Returns the warnings about messages, and then those about each journey in turn.
pub fn find(settled: Ledger, journeys: [Journey]) -> List<Warning> {
  claim spans_in(result) == settled.missing
  claim list_doubts(result, journeys) and list_jumps(result, journeys)
  claim list_overruns(result, journeys)
  claim disputes_in(result) == settled.disputed
  claim every rewrite: Rewrite {
    result.has(:rewritten(rewrite)) == settled.rewrites.has(rewrite)
  }

  claim every number: Number {
    result.has(:misdirected(number)) == settled.misdirected.has(number)
  }

  missing = settled.missing.map(span => Warning.missing(span))
  others = settled.disputed.map(dispute => Warning.disputed(dispute))
    + settled.misdirected.map(number => Warning.misdirected(number))
    + settled.rewrites.map(rewrite => Warning.rewritten(rewrite))
    + about_journeys(journeys)
  missing + others
}

fn about_journeys(journeys: [Journey]) -> List<Warning> {
  claim every warning in result {
    warning is :doubted(_)
      | :unreported(_, _)
      | :flew_too_long(_)
      | :took_too_long(_)
      | :jumped(_, _)
  }

  claim list_doubts(result, journeys) and list_jumps(result, journeys)
  claim list_overruns(result, journeys)

  var warnings = List<Warning>()
  for at, trip in journeys {
    if at > 0 and is_jump(journeys[at - 1].last(), trip.first()) {
      warnings.push(:jumped(journeys[at - 1].last().entry, trip.first().entry))
    }

    stages = trip.unreported(journeys.get(at - 1), journeys.get(at + 1))
    if not stages.is_empty() { warnings.push(:unreported(trip.first().entry, stages)) }
    if trip.flew_too_long() {
      warnings.push(:flew_too_long(trip.first().entry))
    } else if trip.took_too_long() {
      warnings.push(:took_too_long(trip.first().entry))
    }

    for event in trip.events {
      if event.time is none { warnings.push(:doubted(event.entry)) }
    }
  }

  warnings
}

fn is_jump(from: Event, to: Event) -> Bool {
  from.stage() is not :took_off and to.stage() is not :landed and from.airport() != to.airport()
}
