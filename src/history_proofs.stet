// Lemmas about histories, for the proofs of the location and the board.
part of history

pub spec fn are_numbered_upward(events: [Event]) -> Bool {
  every j in 0..events.size {
    every i in 0..j { events[i].entry.number < events[j].entry.number }
  }
}

// The order of the movements holds within each journey, and from one journey to another.
pub proof fn journeys_keep_number_order(journeys: [Journey]) {
  require are_numbered_upward(movements_of(journeys))
  decreases journeys.size
  claim every trip in journeys { are_numbered_upward(trip.events) }
  claim every j in 0..journeys.size {
    every i in 0..j {
      every a in journeys[i].events {
        every b in journeys[j].events { a.entry.number < b.entry.number }
      }
    }
  }

  claim if journeys.last() is some(trip) { movements_of(journeys).last() == trip.events.last() }

  if journeys.size > 0 { journeys_keep_number_order(journeys[..journeys.size - 1]) }
}

pub proof fn movements_are_not_missing(found: History) {
  claim every event in movements_of(found.journeys) {
    not is_missing(found.received, event.entry.number)
  }
}
