// Works out how long the fleet usually takes to fly each route.
import ./history { History }
import ./journey { Journey, minutes_in_air }

pub data Route { from: Text, to: Text }

data Sample { route: Route, minutes: Int }

pub type UsualTimes {
  pub readonly by_route: Map<Route, Int>,
  pub readonly longest: Int?,  // This is found once, since every row of the board may need it.
}
  claim if @longest is some(most) {
    (any _, minutes in @by_route { minutes == most })
      and every _, minutes in @by_route { minutes <= most }
  } else {
    @by_route.size == 0
  }

// A route is left out until a flight with known minutes has flown it as planned.
pub fn times(fleet: [History], moment: Moment) -> UsualTimes {
  claim every route: Route {
    flown = minutes_on(route, fleet, moment)
    if result.by_route.get(route) is some(usual) {
      is_median(usual, flown)
    } else {
      flown.size == 0
    }
  }

  samples = fleet.flat_map(found => found.journeys.filter_map(trip => sample(trip, moment)))
  prove every route: Route {
    minutes_in(samples, route) == minutes_on(route, fleet, moment)
  } by {
    samples_are_flights(fleet, route, moment)
  }

  by_route = medians(samples)
  longest = by_route.values().max()
  UsualTimes { by_route, longest }
}

fn medians(samples: [Sample]) -> Map<Route, Int> {
  claim every route: Route {
    flown = minutes_in(samples, route)
    if result.get(route) is some(usual) { is_median(usual, flown) } else { flown.size == 0 }
  }

  var usual = Map<Route, Int>()
  for route, flights in samples.group_by(flight => flight.route) {
    usual[route] = median(flights.map(flight => flight.minutes))
  }

  usual
}

fn sample(trip: Journey, moment: Moment) -> Sample? {
  claim every route: Route {
    (result is some(flight) and flight.route == route) == has_flown(trip, route, moment)
  }

  claim if result is some(flight) { flight.minutes == minutes_in_air(trip.events) }

  landed = try trip.time(:landed)
  if landed > moment or trip.outcome() is not :as_planned { return none }
  route = Route { from: try trip.origin(), to: try trip.arrival() }
  Sample { route, minutes: try trip.minutes_flown() }
}

// Of two middle values, it takes the higher.
fn median(values: [Int]) -> Int {
  require values.size > 0
  claim is_median(result, values)

  values.sorted()[values.size / 2]
}

// It would be in the middle if the values were sorted, or the higher of the two that are.
spec fn is_median(middle: Int, values: [Int]) -> Bool {
  values.count(value => value < middle) <= values.size / 2 < values.count(value => value <= middle)
}

spec fn minutes_on(route: Route, fleet: [History], moment: Moment) -> [Int] {
  fleet
    .flat_map(found => found.journeys)
    .filter(trip => has_flown(trip, route, moment))
    .map(trip => minutes_in_air(trip.events))
}

// It was planned for this route, flew it in a known time, and had landed by the moment.
spec fn has_flown(trip: Journey, route: Route, moment: Moment) -> Bool {
  off = trip.events.first_where(event => event.entry.movement.stage is :took_off) else return false
  on = trip.events.first_where(event => event.entry.movement.stage is :landed) else return false
  (some(took_off), some(landed)) = (off.time, on.time) else return false
  off.entry.movement.airport == route.from
    and on.entry.movement.airport == route.to
    and trip.events[0].entry.movement.bound_for == route.to
    and landed - took_off <= 24h
    and landed <= moment
}

spec fn minutes_in(samples: [Sample], route: Route) -> [Int] {
  samples.filter(flight => flight.route == route).map(flight => flight.minutes)
}

proof fn samples_are_flights(fleet: [History], route: Route, moment: Moment) {
  decreases fleet.size
  claim minutes_in(
    fleet.flat_map(found => found.journeys.filter_map(trip => sample(trip, moment))),
    route,
  ) == minutes_on(route, fleet, moment)

  if fleet.last() is some(found) {
    others = fleet[..fleet.size - 1]
    samples_are_flights(others, route, moment)
    own_samples_are_flights(found.journeys, route, moment)
    prove minutes_on(route, fleet, moment)
      == minutes_on(route, others, moment)
        + found.journeys
          .filter(trip => has_flown(trip, route, moment))
          .map(trip => minutes_in_air(trip.events))
  }
}

proof fn own_samples_are_flights(trips: [Journey], route: Route, moment: Moment) {
  decreases trips.size
  claim minutes_in(trips.filter_map(trip => sample(trip, moment)), route)
    == trips.filter(trip => has_flown(trip, route, moment)).map(trip => minutes_in_air(trip.events))

  if trips.size > 0 {
    own_samples_are_flights(trips[..trips.size - 1], route, moment)
  }
}
