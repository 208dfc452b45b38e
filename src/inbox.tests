import random
import ./samples { sent }

test "puts messages in order of number, and drops exact copies" {
  expect in_order(sent(["10 CNL 1", "9 CNL 2", "10  CNL 01", "9 CNL 1"]))
    == sent(["9 CNL 1", "9 CNL 2", "10 CNL 1"])
}

test "neither shuffling nor copies change the result" (messages: List<Message>, seed: u64) {
  var arrivals = messages + messages[..messages.size / 2], rng = random.new(seed)
  rng.shuffle(edit arrivals)
  expect in_order(arrivals) == in_order(messages)
}
