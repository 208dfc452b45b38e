// Shows where the whole fleet is at one moment, and what needs chasing.
import ./history { History, Location }

pub data Row { aircraft: Text, location: Location? }

pub fn rows(fleet: [History], moment: Moment) -> List<Row> {
  fleet.map(found => row(found, moment))
}

fn row(found: History, moment: Moment) -> Row {
  Row { aircraft: found.aircraft, location: found.location(found.first_to_come(moment)) }
}
