// Shows where the whole fleet is at one moment, and what needs chasing.
import time
import ./history { History, Location }
import ./journey { Journey }

pub data Row { aircraft: Text, location: Location?, flown: Flown }

// The flying on the moment's date, up to the moment.
pub data Flown { minutes: Int, may_be_more: Bool }

pub fn rows(fleet: [History], moment: Moment) -> List<Row> {
  fleet.map(found => row(found, moment))
}

fn row(found: History, moment: Moment) -> Row {
  location = found.location(found.first_to_come(moment))
  Row { aircraft: found.aircraft, location, flown: flown(found.journeys, location, moment) }
}

fn flown(journeys: [Journey], location: Location?, moment: Moment) -> Flown {
  midnight = time.date(moment).start_of_day()
  var minutes = 0, may_be_more = false
  for trip in journeys {
    if trip.minutes_flown() is some(known) {
      if is_between(trip.time(:landed), midnight, moment) { minutes += known }
    } else if trip.events.any(event => is_between(event.time, midnight, moment)) {
      if not is_under_way(trip, location) { may_be_more = true }
    }
  }

  Flown { minutes, may_be_more }
}

fn is_between(believed: Moment?, from: Moment, to: Moment) -> Bool {
  believed is some(at) and from <= at <= to
}

// The location shows this journey taxiing out or airborne, so it has no minutes to count yet.
fn is_under_way(trip: Journey, location: Location?) -> Bool {
  location is some(place) and place.event.stage().is_departure and trip.events.has(place.event)
}
