// Works out how long the fleet usually takes to fly each route.
import ./history { History }
import ./journey { Journey }

pub data Route { from: Text, to: Text }

data Sample { route: Route, minutes: Int }

// A route is left out until a flight with known minutes has flown it as planned.
pub fn minutes_by_route(fleet: [History], moment: Moment) -> Map<Route, Int> {
  samples = fleet.flat_map(found => found.journeys.filter_map(trip => sample(trip, moment)))
  var usual = Map<Route, Int>()
  for route, flights in samples.group_by(flight => flight.route) {
    usual[route] = median(flights.map(flight => flight.minutes))
  }

  usual
}

fn sample(trip: Journey, moment: Moment) -> Sample? {
  landed = try trip.time(:landed)
  if landed > moment or trip.outcome() is not :as_planned { return none }
  route = Route { from: try trip.origin(), to: try trip.arrival() }
  Sample { route, minutes: try trip.minutes_flown() }
}

// Of two middle values, it takes the higher.
fn median(values: [Int]) -> Int {
  require values.size > 0

  values.sorted()[values.size / 2]
}
