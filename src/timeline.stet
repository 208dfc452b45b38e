// Gives movements their times. The numbers say what order things happened in, so a time that
// contradicts them is doubted: the movement still counts, but its time is unknown.
import time { Date }
import ./calendar
import ./ledger { Entry }
import ./message { Stage }

pub data Event { entry: Entry, time: Moment? }

pub fn Event.stage(self) -> Stage { @entry.movement.stage }
pub fn Event.flight(self) -> Str { @entry.movement.flight }
pub fn Event.airport(self) -> Str { @entry.movement.airport }

pub spec fn is_no_later(a: Moment?, b: Moment?) -> Bool {
  if a is some(first) and b is some(second) { first <= second } else { true }
}

pub spec fn run_forward(events: [Event]) -> Bool {
  every j in 0..events.size {
    every i in 0..j { is_no_later(events[i].time, events[j].time) }
  }
}

pub fn dated(entries: [Entry], today: Date) -> List<Event> {
  claim if succeeds { run_forward(result) }

  times = believable(calendar.moments(entries.map(entry => entry.movement.stamp), today))
  List.filled_by(entries.size, at => Event { entry: entries[at], time: times[at] })
}

// Keeps as many times as can be in order. Where either of two could be the wrong one, it doubts
// both, since a guess could make up flying time. Searching from each end finds those.
fn believable(times: [Moment]) -> List<Moment?> {
  claim result.size == times.size
  claim every j in 0..result.size {
    every i in 0..j { is_no_later(result[i], result[j]) }
  }

  values = times.map(moment => moment.micros())
  latest = longest_rise(values)
  earliest = longest_rise(values.reversed().map(value => -value)).reversed()
  List.filled_by(times.size, at => if latest[at] and earliest[at] { some(times[at]) } else { none })
}

spec fn marked_rise(values: [Int], marks: [Bool]) -> Bool {
  marks.size == values.size and every j in 0..values.size {
    every i in 0..j {
      if marks[i] and marks[j] { values[i] <= values[j] }
    }
  }
}

// Marks a longest subsequence that never falls. Given a choice, it takes the later positions.
fn longest_rise(values: [Int]) -> List<Bool> {
  claim marked_rise(values, result)

  ranks = rise_ranks(values)
  var marks = List.filled(values.size, false), ceiling = Int.max_value()
  var wanted = ranks.max() else return marks
  for at, value in reverse values {
    invariant every j in 0..values.size {
      if marks[j] { j >= at and ceiling <= values[j] }
    }

    if ranks[at] == wanted and value <= ceiling {
      marks[at] = true
      ceiling = value
      wanted -= 1
    }
  }

  marks
}

// For each value, how many can come before it in a subsequence that never falls (patience sorting).
fn rise_ranks(values: [Int]) -> List<Int> {
  var ranks = List<Int>(), lowest_ends = List<Int>()
  for value in values {
    rank = lowest_ends.partition_point(end => end <= value)
    if rank == lowest_ends.size { lowest_ends.push(value) } else { lowest_ends[rank] = value }
    ranks.push(rank)
  }

  ranks
}
