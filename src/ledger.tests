import ./inbox
import ./samples { sent }

const off = "1 OFF U21 080900 LHR"
const on = "2 ON U21 081000 CDG"

fn settled(lines: [Str]) -> Ledger { settle(inbox.in_order(sent(lines))) }

fn Ledger.airports(self) -> List<Text> { @entries.map(entry => entry.movement.airport) }
fn Ledger.disputed_numbers(self) -> List<Number> { @disputed.map(each => each.number) }

expect settled([])
  == Ledger { entries: [], missing: [], disputed: [], misdirected: [], rewrites: [] }

test "the highest-numbered correction wins, though it came first" {
  ledger = settled(["4 COR 2 ON U21 081000 BRU", "3 COR 2 ON U21 081000 ORY", off, on])
  expect ledger.airports() == ["LHR", "BRU"]
  expect ledger.entries.map(entry => (entry.number, entry.corrected_by)) == [(1, none), (2, 4)]
}

expect last_words(sent(["4 CNL 2", "3 COR 2 ON U21 081000 ORY", on]))[2].number == 4

test "a correction stands in for a message that never came" {
  ledger = settled([off, "3 COR 2 ON U21 081000 ORY"])
  expect ledger.airports() == ["LHR", "ORY"] and ledger.missing.is_empty()
}

test "a cancellation withdraws a movement, until a later correction restores it" {
  expect settled([off, on, "3 CNL 2"]).airports() == ["LHR"]
  expect settled([off, on, "3 COR 2 ON U21 081000 ORY", "4 CNL 2"]).airports() == ["LHR"]
  expect settled([off, on, "3 CNL 2", "4 COR 2 ON U21 081000 ORY"]).airports() == ["LHR", "ORY"]
}

test "two versions of a number are both set aside, until a correction settles it" {
  rival = "2 ON U21 081000 ORY"
  open = settled([off, on, rival])
  expect open.airports() == ["LHR"] and open.disputed_numbers() == [2] and open.missing.is_empty()

  closed = settled([off, on, rival, "3 COR 2 ON U21 081000 ORY"])
  expect closed.airports() == ["LHR", "ORY"] and closed.disputed.is_empty()
}

test "of repeats, the one with the earliest time is used, though it arrived last" {
  again = each("2 ON U21 081001 CDG", "2 ON U21 081005 CDG")
  expect settled([off, again, "2 ON U21 081003 CDG", on]) == settled([off, on])
}

test "versions stay disputed if any two differ in more than a few minutes, though some are close" {
  rival = each(
    "2 ON U21 081006 CDG",
    "2 ON U21 080957 CDG",
    "2 ON U21 081101 CDG",
    "2 ON U21 091001 CDG",
    "2 IN U21 081001 CDG",
    "2 ON U22 081001 CDG",
    "2 ON U21 081001 ORY",
    "2 COR 1 ON U21 081001 CDG",
    "2 CNL 1",
  )
  ledger = settled([off, on, "2 ON U21 081003 CDG", rival])
  expect ledger.airports() == ["LHR"] and ledger.disputed_numbers() == [2]
}

test "a dispute keeps the stamps of its movements, and not of its corrections" {
  ledger = settled([off, on, "2 OUT U22 091100 CDG LHR", "2 COR 1 OFF U21 101200 LHR", "2 CNL 1"])
  expect ledger.disputed[0].stamps.map(stamp => "{stamp}").sorted() == ["081000", "091100"]
}

test "a disputed correction isn't applied" {
  ledger = settled([off, on, "3 CNL 2", "3 CNL 1"])
  expect ledger.airports() == ["LHR", "CDG"] and ledger.disputed_numbers() == [3]
}

test "a correction that names another correction is reported, and not applied" {
  ledger =
    settled([off, on, "3 COR 2 ON U21 081000 ORY", each("4 CNL 3", "4 COR 3 ON U21 081000 BRU")])
  expect ledger.airports() == ["LHR", "ORY"] and ledger.misdirected == [4]
}

test "a correction settles a disputed number that may have been a movement" {
  ledger = settled([off, on, "2 CNL 1", "3 COR 2 ON U21 081000 ORY"])
  expect ledger.airports() == ["LHR", "ORY"] and ledger.disputed == [] and ledger.misdirected == []
}

test "only missing and disputed numbers count as lost between two movements" {
  ledger = settled([on, "5 CNL 4", "6 CNL 2", "6 CNL 3", "9 IN U21 081010 CDG"])
  expect ledger.entries.map(entry => entry.lost_before) == [1, 4]
  expect ledger.missing.map(span => (span.first, span.last)) == [(1, 1), (3, 3), (7, 8)]
}

test "the largest number leaves one span" {
  expect settled([off, "9223372036854775807 ON U21 081000 CDG"]).missing
    == [Span { first: 2, last: Int.max_value() - 1 }]
}
