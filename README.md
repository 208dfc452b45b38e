# Aircraft Movement Message Reader

Reads the terse messages that aircraft send as they leave the gate, take off, land and park. It
shows each aircraft's actual journeys, minutes flown, location and missing messages, through gate
returns, diversions and late corrections, and a board of who is overdue. It replaces the reader in
legacy/mvt.py, which assumes that every flight goes as planned.

## Running it
Build it with `stet build`, which needs Python 3.11 or later and a C compiler. That writes tmp/main,
and the folder tmp/main.foreign, which has to stay beside it.

    $ tmp/main history examples/new-year.log --today 2027-01-01
    G-EUPA: parked at LGW since 2027-01-01 00:55
      date        flight  from  plan  to   out    off    on       in       flown  outcome
      2026-12-31  BA304   LHR   CDG   CDG  17:30  17:45  18:40    18:48       55  as planned
      2026-12-31  BA305   CDG   LHR   CDG  21:00  -      -        21:25        0  returned to gate
      2026-12-31  BA305   CDG   LHR   LGW  23:20  23:35  00:45+1  00:55+1     70  diverted, corrected by #11
      125 minutes flown

    N512UA: airborne from EWR for LHR since 2027-01-01 01:12
      date        flight  from  plan  to   out    off    on  in     flown  outcome
      2026-12-31  UA90    ORD   EWR   EWR  21:05  21:20  -   23:15      ?  as planned
      2027-01-01  UA14    EWR   LHR   -    00:50  01:12  -   -          ?  no arrival reported
      0 minutes flown, not counting 2 journeys marked ?
      missing: #3
      unreported: ON of UA90 (see #1)

`-` is something that wasn't reported, `?` a time that's unknown or doubted, and `+1` the next day.

A number that's garbled upward can make an old movement look like the last. A movement *follows a
gap* if the two numbers just before its own are both listed as missing. The location passes over a
*stray* movement, whose time is doubted and which follows a gap. The heading then ends with the last
movement's number, as in `, unless #200 is right`.

`compare` gives each ordinary flight's original lines to the Python reader, and prints any
difference. A flight is ordinary if it went as planned, with four uncorrected, undoubted messages,
and took at most 24 hours from gate to gate.

    $ tmp/main compare examples/new-year.log --today 2027-01-01
    Ordinary flights: 1 the same, 0 different. Other journeys, not compared: 4.

With no file, each command reads standard input. Messages have no month, so dates are worked back
from `--today`, which defaults to the date in UTC. For an old log, give the date on which it ends.

| Exit code | Meaning |
|-|-|
| 0 | Every line was read, though messages may be missing |
| 1 | The readers differ, or a line couldn't be read. Such a line is named on standard error and left out |
| 2 | A wrong option, or input that can't be opened or dated |
| 3 | The output is incomplete |

## The board
`board` shows where every aircraft is at one moment, and what needs chasing.

    $ tmp/main board examples/overdue.log --today 2027-01-08 --at 2027-01-08T14:30
    Fleet at 2027-01-08 14:30: 2 aircraft, 1 overdue
    aircraft  flight  flown  due               alert    location
    G-EUPB    BA306       0  2027-01-08 13:50  overdue  airborne from LHR for CDG since 2027-01-08 13:00
    G-EUPA    BA305    50+?  -                 -        parked at LHR since 2027-01-08 11:20

    G-EUPA missing: #7
    G-EUPA unreported: ON of BA305 (see #5)

`--at` gives the moment in UTC, in just that form. It defaults to 23:59 on `--today` if that's given,
and otherwise to the current minute. It doesn't date the messages, so it may be after `--today`, and
an old log needs `--today` too.

- `location` is what history's heading would say, without the movements that are *still to come*. Those
  are the aircraft's first movement with a believed time after the moment, and all higher numbers. If a
  journey's first believed time is over 24 hours after the moment, its first movement and all higher
  numbers are still to come too.
- `flown` adds up the flights that have landed so far on the moment's date, each whole. `+?` means
  that a journey that day has unknown minutes, besides one that's shown taxiing out or airborne.
- `due` is an estimate of the next movement, and not a schedule. It's 30 minutes after taxiing began,
  or the fleet's median flying time on that route after takeoff. It's `?` if the location's time is
  doubted, if a flight has no plan, or if no flight has yet been timed on that route as planned. It's
  `-` for an aircraft that's parked or has no location.
- `alert` is `overdue` over 30 minutes after `due`, or after over 24 hours in the air. Rows with an alert
  come first. `overdue` always outranks `check`, which is shown if:
  - the location's time is doubted, however long ago that may have been
  - the location's movement follows a gap
  - a disputed movement could be newer than the location: one of the number's OUT, OFF, ON or IN
    versions has the day, hour and minute of some time after the location's believed time, and no later
    than the moment. That version is still not used
  - a flight with no plan has been airborne over 30 minutes longer than the longest usual time of any
    route, if a route has one. Its `due` stays `?`
- History's warnings follow, except those that are still to come or *old*. The old ones are those up to
  the last movement of a journey, if that was over 24 hours before the moment. A movement that follows
  a gap never makes a warning old. A dispute that could be newer than the location is always listed,
  whatever its number. `history` still lists them all.

The board is made from the whole log. So a past moment is shown with corrections and warnings that
came later, and isn't what a controller would have seen at the time.

## The messages
There's one on each line, in any order. It starts with the aircraft and a number. Each aircraft
counts from 1, in the order that things happen. Times are DDHHMM in UTC.

| Message | Meaning |
|-|-|
| `G-EUPA 1 OUT BA304 311730 LHR CDG` | Flight BA304 left its gate at LHR, bound for CDG |
| `G-EUPA 2 OFF BA304 311745 LHR` | It took off |
| `G-EUPA 3 ON BA304 311840 CDG` | It landed |
| `G-EUPA 4 IN BA304 311848 CDG` | It parked |
| `G-EUPA 5 COR 3 ON BA304 311842 CDG` | This is what message 3 should have said |
| `G-EUPA 6 CNL 4` | Message 4 is withdrawn |

- An aircraft never starts its numbers again. A log that begins at 57 shows 1 to 56 as missing.
- A radio may send a movement again, under the same number and with a fresh time. The versions of a
  number are *repeats* if all are OUT, OFF, ON or IN messages, they're alike in everything but the hour
  and minute, and no two are more than 5 minutes apart. The one with the earliest time is used,
  wherever it is in the log. Every command answers as if only that one had come, with no warning, and
  the old reader gets its line. A COR or a CNL of that number applies as usual.
- Any other number with different versions is disputed, as is a COR that comes with two times. None of
  them is used, even if some are close, until a correction settles it.
- COR and CNL name a movement, and only by an earlier number. `6 CNL 200` is refused, since it would
  one day withdraw the real #200.
- If the COR that stands changes both the flight and the day of a movement that came undisputed, it may
  name the wrong number. It's still applied, with the warning `doubted: #13 changes the flight and the
  day of #1`. These follow any `not applied` warnings, in order of the COR's number, and the board
  judges them like any other.
- No flight lasts over 24 hours. One that seems to is doubted, and its minutes are unknown. A journey
  that takes over 24 hours with its taxiing is doubted too, but keeps its minutes.
- An aircraft may land and take off again without parking. So if two or more numbers are lost between
  an OFF and an ON, they aren't paired, and the minutes are unknown.

NOTES.md has the other rules for messages that contradict each other.

## Limits
- Garbled numbers can still give a wrong location or month. One whose time looks in order gives the
  location. That can happen a month later, when its day comes round again, or within days if two are
  garbled. One that doesn't follow a gap gives the location too, and raises no `check`. So if 3 and 4
  come as 200 and 201, the board may show an overdue aircraft as parked, with no alert or warning.
- A new message with an old number raises `check` only through a dispute. If a correction names that
  number, or its real message was lost, there's no dispute, and the board may show nothing.
- An old dispute can raise `check` when its day comes round again.
- A correction whose number is garbled upward outranks later ones.
- A flight with a plan, on a route that's never been timed, waits 24 hours for its alert.
- A day of the month can't show a silence of about a month. If three movements in a row (or the last
  two and `--today`) span 27 days or more, the earlier ones may be doubted, or dated a month late
  with no warning. The movements after the silence may be doubted in their place.
- Two or more wrong days in a row, or a `--today` before the log's end, can date the movements before
  them a month early. So can two garbled numbers, once the aircraft has flown on for some days. One
  wrong day can date them a month late, if it's in a gate return with weeks of rest on both sides.
- `compare` doesn't check the month. The old reader only looks back one month, so it's told the date
  on which each flight parked, and a flight that's dated a month early counts as the same.
- The board has the same dates. An aircraft that's been silent for a month can look recent, or its
  last movements can seem still to come, and then it may not be shown as overdue.
- Versions on either side of midnight, such as 072359 and 080001, aren't repeats, since their days
  differ. They're disputed, and need a correction.
- A `due` after the year 9999 is printed as that year's last minute.
- A COR that names a lost correction is taken for a movement, since nothing says that it isn't one.
- A log must hold whole lines. A last line with no newline is read as whole, so `CNL 12` cut to
  `CNL 1` withdraws the wrong message.

## What's proved
The proofs start from the messages, once they're parsed, and end at the histories and the board's
rows, before they're printed. They hold for every run that produces a history.

A time is *believed* unless it's doubted and shown as `?`. The rules below go by each message's number
and by the date that it's given. So a garbled number or a wrong month can still make a location, a
day's minutes or an alert wrong, sometimes with no warning, as "Limits" explains.

**Movements and corrections**
- Each aircraft that sent anything has one history, made from all of its messages and no others.
- Its journeys hold each movement that *stands*, once and in order of number, and nothing else. A
  movement stands as the highest-numbered message about it says, unless that's a CNL.
- Disputed messages and later repeats don't count. Nor does a COR or a CNL that names another
  correction, if that one came. A number that came only as a correction is never shown as a movement.
- Repeats are never disputed, and the earliest stands if no COR or CNL names their number.
- If two versions of a number differ in anything but the hour and minute, or by more than 5 minutes,
  no version is used. The number is listed as disputed if no COR or CNL names it.
- The same set of messages gives the same histories, in any order and however often each came.

**Times**
- An aircraft is never on two journeys at once: no time in a journey is later than a time in any
  journey after it. Times that would break this are doubted, and each has a warning.
- A believed time has the day, hour and minute of one message that the aircraft sent for that movement,
  and so is never a blend of two. It isn't dated after `--today`.
- Suppose that an aircraft's days are right and in order, and that no three movements in a row span
  more than 26 days, with `--today` counted as one more. Then each time is on its real date, and is
  doubted only if it contradicts another. Which of two such times is doubted is only tested. After a
  wrong day, a garbled number or a longer silence, neither the month nor how many times are doubted is
  proved.

**Journeys and flying time**
- A journey ends just where NOTES.md says. An OUT that's followed by the same flight's IN at the same
  airport, with at most one number lost between them, is a journey by itself. It counts 0 minutes,
  and nothing else is called a gate return.
- An aircraft's total is exactly the minutes from each OFF to the same flight's ON that follows it,
  where both times are believed, at most one number is lost between them, and they're at most 24
  hours apart. So a gate return adds none, though its times, like any others, can affect which times
  are believed and their month.
- A journey with no such OFF and ON has an unknown flying time, and not 0, unless it's a gate return.
- A journey is doubted for its length just if two of its believed times are more than 24 hours apart.
  It's said to have flown for over a day if its OFF and ON are, and otherwise to have taken over a day.
- An aircraft that never reported a takeoff has flown 0 minutes, and no total is longer than the time
  from the first believed movement to the last.

**Location**
- An aircraft has a location just if one of its movements stands. It comes from the last movement
  that isn't stray, or from the last of all if every one is, with the plan of that movement's journey.
- No later movement has a believed time. If there's a later movement at all, the location names the
  last one, as in `unless #200 is right`. The heading's wording is only tested.

**Missing messages**
- A number is listed as missing, once, just if it never came, a higher one did, and no undisputed
  correction stands in for it. The numbers listed as disputed and as not applied are exact too.
- A correction is doubted just if it stands, and changes both the flight and the day of a movement that
  came undisputed.
- A change of airport between journeys is listed, unless a takeoff is before it or a landing after it.

**The board**
- Each aircraft has one row. Overdue rows come first, then `check`, then the rest, each in history's
  order.
- A row's location follows the rules above, among just the movements that aren't still to come. Once
  the moment reaches the aircraft's last believed time, it's the location that history has.
- A location never comes from a journey whose first believed time is over 24 hours after the moment.
- `flown`, `+?`, `due` and `alert` follow the rules in "The board" and NOTES.md, and so does each
  route's usual time.
- An aircraft's `flown` at 23:59, added over all days, is its total in history.
- An aircraft whose location has it airborne for over 24 hours, or taxiing for over an hour, is always
  overdue, and a parked one never is. That needs the location's time to be believed.
- An aircraft that's over 30 minutes past its `due` is overdue, and never only at `check`.
- A row always has an alert if its location follows a gap, or a disputed movement could be newer than
  it. Its warnings then have that gap or that dispute.
- Once any route has a usual time, no aircraft is airborne for over 30 minutes longer than all of them
  without an alert, unless its plan is for a route that's never been timed.
- The warnings are history's, in order, without just those that are old or still to come, though a
  dispute that could be newer stays. Which number each is judged by is only tested.

**The comparison**
- Just the ordinary flights qualify for `compare`, with the times, airports and minutes that the
  history has.
- The line that's kept for the old reader is one that came with that movement's number and time, and
  is the same in any arrival order. Handing it over, judging the answer and counting the flights are
  only tested.

## What's only tested
Besides those:
- Reading and parsing the input, the exit codes, and that a log is refused only if it would date from
  before the year 1.
- A journey's `from`, `plan` and `to`, and every outcome but `returned to gate`. So calling a flight
  `diverted` or `flew back` is only tested.
- Which of OUT, OFF, ON and IN are called unreported, the order of the warnings, and that a journey's
  length is doubted only once.
- Printing, with the count of journeys marked `?`. A test reads the table's rows and total back, and
  compares them with the history.
- Reading `--at` and choosing its default, and printing the board, with its `flight` column and its
  count of overdue aircraft. A test compares the printed board with a plain model's, on untidy logs.
- That the whole output is the same as if the later repeats had never come. A test compares the two on
  generated logs, with a plain model of the rule.
- The Python module, and agreement with it.

The tests fly made-up aircraft, spoil, lose and shuffle their messages, and compare the history with
what happened. A script runs a year of 100 aircraft, about 800,000 messages, which takes a few
seconds and up to about 600 MB.

It isn't proved that the program never panics. Indexes and sums that the compiler can't prove safe
are checked at run time, and so is that each compared message has its line.
