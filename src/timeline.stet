// Gives movements their times. The numbers say what order things happened in, so a time that
// contradicts them is doubted: the movement still counts, but its time is unknown.
import time { Date, date_of }
import ./calendar { agrees_with, could_be_sent_on }
import ./ledger { Entry }
import ./message { Stage }

pub data Event { entry: Entry, time: Moment? }

pub fn Event.stage(self) -> Stage { @entry.movement.stage }
pub fn Event.flight(self) -> Str { @entry.movement.flight }
pub fn Event.airport(self) -> Str { @entry.movement.airport }
pub fn Event.is_after(self, moment: Moment) -> Bool { @time is some(at) and at > moment }

pub spec fn is_no_later(a: Moment?, b: Moment?) -> Bool {
  if a is some(first) and b is some(second) { first <= second } else { true }
}

pub spec fn run_forward(events: [Event]) -> Bool {
  every j in 0..events.size {
    every i in 0..j { is_no_later(events[i].time, events[j].time) }
  }
}

// Each time that's believed is the one in its own message, on a date no later than `today`.
pub spec fn keep_their_stamps(events: [Event], today: Date) -> Bool {
  every event in events {
    if event.time is some(moment) { agrees_with(moment, event.entry.movement.stamp, today) }
  }
}

// These could be the full times that the messages meant, with no wrong day and no long silence.
pub spec fn could_mean(entries: [Entry], meant: [Moment], today: Date) -> Bool {
  stamps = entries.map(entry => entry.movement.stamp)
  could_be_sent_on(stamps, meant.map(moment => date_of(moment)), today)
    and every at, moment in meant { agrees_with(moment, stamps[at], today) }
}

// Each movement has the time that was meant, unless that contradicts another and is doubted.
pub spec fn show(events: [Event], meant: [Moment]) -> Bool {
  events.size == meant.size and every at, event in events {
    event.time == meant[at]
      or (event.time is none and not fits_in(meant.map(moment => moment.micros()), at))
  }
}

// The value at this position is in order with every other.
spec fn fits_in(values: [Int], at: Int) -> Bool {
  0 <= at < values.size
    and (every i in 0..at { values[i] <= values[at] })
    and (every j in at + 1..values.size { values[at] <= values[j] })
}

pub fn dated(entries: [Entry], today: Date) -> List<Event> {
  // No movement is dropped, added, changed or moved.
  claim if succeeds { result.map(event => event.entry) == entries }
  claim if succeeds { run_forward(result) and keep_their_stamps(result, today) }
  claim every meant: List<Moment> {
    if could_mean(entries, meant, today) { succeeds and show(result, meant) }
  }

  moments = calendar.moments(entries.map(entry => entry.movement.stamp), today)

  // A date and a stamp leave only one moment.
  prove every meant: List<Moment> {
    if could_mean(entries, meant, today) { moments == meant }
  }

  times = believable(moments)
  List.filled_by(entries.size, at => Event { entry: entries[at], time: times[at] })
}

// Keeps as many times as can be in order. Where either of two could be the wrong one, it doubts
// both, since a guess could make up flying time. Searching from each end finds those.
fn believable(times: [Moment]) -> List<Moment?> {
  claim result.size == times.size
  claim every j in 0..result.size {
    every i in 0..j { is_no_later(result[i], result[j]) }
  }

  claim every at, moment in times { result[at] is none or result[at] == moment }

  // A time is doubted only if it contradicts another.
  claim every at, moment in times {
    if fits_in(times.map(other => other.micros()), at) { result[at] == moment }
  }

  values = times.map(moment => moment.micros())
  latest = longest_rise(values)
  earliest = longest_rise(values.reversed().map(value => -value)).reversed()
  List.filled_by(times.size, at => if latest[at] and earliest[at] { some(times[at]) } else { none })
}

spec fn marked_rise(values: [Int], marks: [Bool]) -> Bool {
  marks.size == values.size and every j in 0..values.size {
    every i in 0..j {
      if marks[i] and marks[j] { values[i] <= values[j] }
    }
  }
}

// Marks a longest subsequence that never falls. Given a choice, it takes the later positions.
fn longest_rise(values: [Int]) -> List<Bool> {
  claim marked_rise(values, result)
  claim every k in 0..values.size {
    if fits_in(values, k) { result[k] }
  }

  ranks = rise_ranks(values)
  var marks = List.filled(values.size, false), ceiling = Int.max_value()
  var wanted = ranks.max() else return marks
  for at, value in reverse values {
    invariant every j in 0..values.size {
      if marks[j] { j >= at and ceiling <= values[j] }
    }

    invariant wanted < 0 or any i in 0..at { ranks[i] == wanted and values[i] <= ceiling }
    invariant every k in 0..values.size {
      if fits_in(values, k) {
        if k < at { ranks[k] <= wanted and values[k] <= ceiling } else { marks[k] }
      }
    }

    if ranks[at] == wanted and value <= ceiling {
      marks[at] = true
      ceiling = value
      wanted -= 1
    }
  }

  marks
}

// Each rank is one more than the highest among the earlier values that are no greater, or else 0.
spec fn are_ranks(ranks: [Int], values: [Int]) -> Bool {
  ranks.size <= values.size and every j, rank in ranks {
    rank >= 0
      and (every i in 0..j {
        if values[i] <= values[j] { ranks[i] < rank }
      })
      and (rank == 0 or any i in 0..j { values[i] <= values[j] and ranks[i] == rank - 1 })
  }
}

// For each value, how many can come before it in a subsequence that never falls (patience sorting).
fn rise_ranks(values: [Int]) -> List<Int> {
  claim result.size == values.size and are_ranks(result, values)

  var ranks = List<Int>(), lowest_ends = List<Int>()
  for at, value in values {
    invariant every s in 0..lowest_ends.size {
      every r in 0..s { lowest_ends[r] <= lowest_ends[s] }
    }

    invariant every i in 0..at {
      ranks[i] < lowest_ends.size and lowest_ends[ranks[i]] <= values[i]
    }

    invariant every r, end in lowest_ends {
      any i in 0..at { ranks[i] == r and values[i] == end }
    }

    rank = lowest_ends.partition_point(end => end <= value)
    if rank == lowest_ends.size { lowest_ends.push(value) } else { lowest_ends[rank] = value }
    ranks.push(rank)
  }

  ranks
}
