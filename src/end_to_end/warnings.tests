// The warnings' wording and order, and how long the board keeps them.
import server/scenarios
import ../main { with_tool }
import ./helpers { history_of, output_of }

with scenarios

test "each other warning is explained" {
  with_tool(() => {
    lines = [
      "3 ON U21 080955 CDG",
      "4 IN U21 081005 CDG",
      "4 IN U21 081011 CDG",
      "5 OUT U22 081200 ORY LHR",
      "6 COR 5 OUT U22 081200 AMS LHR",
      "7 CNL 6",
    ]

    expect history_of(lines).lines()[5..] == [
      "  missing: #1 to #2",
      "  disputed: #4 came in different versions, so none is used",
      "  not applied: #7 names a correction, and not a movement",
      "  unreported: OUT, OFF, IN of U21 (see #3)",
      "  unreported: how it got from CDG (#3) to AMS (#5)",
    ]
  })
}

test "a long journey's warning comes between what it lacks and its doubted times" {
  with_tool(() => {
    lines = [
      "2 OFF U21 040900 LHR",
      "3 ON U21 080955 CDG",
      "4 IN U21 061005 CDG",
      "5 OUT U22 071200 CDG LHR",
      "6 IN U22 071210 CDG",
    ]
    expect history_of(lines).lines()[5..] == [
      "  missing: #1",
      "  unreported: OUT of U21 (see #2)",
      "  doubted: U21 (see #2) would have taken over a day",
      "  doubted: #3 says 080955, which is out of order",
    ]
  })
}

test "a warning is left out once its journey has been over for more than 24 hours" {
  with_tool(() => {
    log = """
      N1 57 OUT UA1 072200 ORD EWR
      N1 58 OFF UA1 072210 ORD
      N1 60 IN UA1 080059 EWR
      N1 62 OFF UA2 080900 EWR
      N1 63 ON UA2 081100 ORD
      N1 64 IN UA2 081110 ORD
      N2 1 OUT UA3 072200 ORD EWR
      N2 2 OFF UA3 072210 ORD
      N2 4 IN UA3 080100 EWR
      """

    expect output_of("board --at 2027-01-09T01:00", log) == """
      Fleet at 2027-01-09 01:00: 2 aircraft, 0 overdue
      aircraft  flight  flown  due  alert  location
      N1        UA2         0  -    -      parked at ORD since 2027-01-08 11:10
      N2        UA3         0  -    -      parked at EWR since 2027-01-08 01:00

      N1 missing: #61
      N1 unreported: OUT of UA2 (see #62)
      N2 missing: #3
      N2 unreported: ON of UA3 (see #1)

      """
  })
}
