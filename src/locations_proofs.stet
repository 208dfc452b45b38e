// A step in the proof of the location.
part of locations

proof fn filter_keeps_number_order(journeys: [Journey], limit: Number?) {
  require are_numbered_upward(movements_of(journeys))
  claim are_numbered_upward(movements_before(journeys, limit))
  claim every event: Event {
    movements_before(journeys, limit).has(event)
      == (movements_of(journeys).has(event) and not is_to_come(event.entry.number, limit))
  }
}
