// How movements are joined into journeys, and dated.
import server/scenarios
import ../main { with_tool }
import ./helpers { output_of }

with scenarios

test "a gate return, a flight back and a diversion that goes on are shown, and aren't compared" {
  with_tool(() => {
    log = """
      G-A 1 OUT BA1 080600 LHR CDG
      G-A 2 IN BA1 080620 LHR
      G-A 3 OUT BA1 080700 LHR CDG
      G-A 4 OFF BA1 080710 LHR
      G-A 5 ON BA1 080735 LHR
      G-A 6 IN BA1 080745 LHR
      G-A 7 OUT BA1 080900 LHR CDG
      G-A 8 OFF BA1 080910 LHR
      G-A 9 ON BA1 080950 LIL
      G-A 10 OFF BA1 081030 LIL
      G-A 11 ON BA1 081100 CDG
      G-A 12 IN BA1 081110 CDG
      G-A 13 OUT BA2 081200 CDG LHR
      G-A 14 OFF BA2 081210 CDG
      G-A 15 ON BA2 081300 LHR
      G-A 16 IN BA2 081310 LHR
      """

    expect output_of("history", log) == """
      G-A: parked at LHR since 2027-01-08 13:10
        date        flight  from  plan  to   out    off    on     in     flown  outcome
        2027-01-08  BA1     LHR   CDG   LHR  06:00  -      -      06:20      0  returned to gate
        2027-01-08  BA1     LHR   CDG   LHR  07:00  07:10  07:35  07:45     25  flew back
        2027-01-08  BA1     LHR   CDG   LIL  09:00  09:10  09:50  -         40  diverted
        2027-01-08  BA1     LIL   -     CDG  -      10:30  11:00  11:10     30  arrived, plan unknown
        2027-01-08  BA2     CDG   LHR   LHR  12:00  12:10  13:00  13:10     50  as planned
        145 minutes flown

      """

    scenarios.write_file("day.log", log.lines().reversed().join("\n") + "\n")
    expect output_of("compare day.log", "")
      == "Ordinary flights: 1 the same, 0 different. Other journeys, not compared: 4.\n"
  })
}

test "a log may cross two months' ends and a leap day" {
  with_tool(() => {
    log = """
      G-A 1 OUT BA1 312330 LHR CDG
      G-A 2 OFF BA1 312345 LHR
      G-A 3 ON BA1 010040 CDG
      G-A 4 IN BA1 010050 CDG
      G-A 5 OUT BA2 151000 CDG LHR
      G-A 6 OFF BA2 151010 CDG
      G-A 7 ON BA2 151100 LHR
      G-A 8 IN BA2 151110 LHR
      G-A 9 OUT BA1 292330 LHR CDG
      G-A 10 OFF BA1 292350 LHR
      G-A 11 ON BA1 010050 CDG
      G-A 12 IN BA1 010100 CDG
      """

    expect output_of("history", log, today: "2028-03-01") == """
      G-A: parked at CDG since 2028-03-01 01:00
        date        flight  from  plan  to   out    off    on       in       flown  outcome
        2028-01-31  BA1     LHR   CDG   CDG  23:30  23:45  00:40+1  00:50+1     55  as planned
        2028-02-15  BA2     CDG   LHR   LHR  10:00  10:10  11:00    11:10       50  as planned
        2028-02-29  BA1     LHR   CDG   CDG  23:30  23:50  00:50+1  01:00+1     60  as planned
        165 minutes flown

      """
  })
}
