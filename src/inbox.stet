// Forgets how the messages arrived, so that nothing after this can depend on it.
import ./message { Message, Movement }
import ./runs { pairwise }

// Returns each distinct message once, in order of aircraft and then number.
pub fn in_order(arrivals: [Message]) -> List<Message> {
  claim are_same_set(result, arrivals)
  claim are_in_order(result)
  claim result.strictly_sorted((a, b) => sort_key(a) < sort_key(b))

  prove every a: Message {
    every b: Message {
      if sort_key(a) == sort_key(b) { a == b }
    }
  }

  var messages = arrivals.sorted_by(sort_key)
  messages.dedup()
  messages
}

pub spec fn are_in_order(messages: [Message]) -> Bool { pairwise(messages, comes_before) }

pub spec fn comes_before(a: Message, b: Message) -> Bool {
  a != b and (a.aircraft < b.aircraft or (a.aircraft == b.aircraft and a.number <= b.number))
}

pub spec fn are_same_set(a: [Message], b: [Message]) -> Bool {
  (every message in a { b.has(message) }) and (every message in b { a.has(message) })
}

pub proof fn arrival_is_forgotten(a: [Message], b: [Message]) {
  require are_same_set(a, b)
  claim identical(in_order(a), in_order(b))

  same_members_sorted(in_order(a), in_order(b), (x, y) => sort_key(x) < sort_key(y))
}

type MovementKey = (Int, Str, (Int, Int, Int), Str, (Bool, Str))

// Every field is in the key. If two different messages could tie, arrival order would decide.
fn sort_key(message: Message) -> (Str, Int, (Int, Int, MovementKey)) {
  content: (Int, Int, MovementKey) = match message.content {
    :report(movement) => (0, 0, movement_key(movement))
    :correct(target, movement) => (1, target, movement_key(movement))
    :cancel(target) => (2, target, (0, "", (0, 0, 0), "", (false, "")))
  }

  (message.aircraft, message.number, content)
}

fn movement_key(movement: Movement) -> MovementKey {
  stamp = movement.stamp
  bound_for: (Bool, Str) = if movement.bound_for is some(code) { (true, code) } else { (false, "") }
  (
    Int(movement.stage),
    movement.flight,
    (stamp.day, stamp.hour, stamp.minute),
    movement.airport,
    bound_for,
  )
}
