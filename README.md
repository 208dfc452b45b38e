# Aircraft Movement Message Reader

Aircraft send terse messages as they leave the gate, take off, land and park. This command reads a
log of those messages for an operations controller. `history` shows each aircraft's actual journeys,
through gate returns, diversions and late corrections, and `board` shows where the fleet is and who
is overdue. It replaces the reader in legacy/mvt.py, which assumes that every flight goes as planned,
and `compare` checks that the two agree about the flights that do.

## The messages
A log has one message on each line, in any order. Each starts with the aircraft and a number. An
aircraft counts from 1 in the order that things happen, and never starts again. A time is the day of
the month, the hour and the minute in UTC, so 311730 is 17:30 on the 31st.

| Message | Meaning |
|-|-|
| `G-EUPA 1 OUT BA304 311730 LHR CDG` | Flight BA304 left its gate at LHR, bound for CDG |
| `G-EUPA 2 OFF BA304 311745 LHR` | It took off |
| `G-EUPA 3 ON BA304 311840 CDG` | It landed |
| `G-EUPA 4 IN BA304 311848 CDG` | It parked |
| `G-EUPA 5 COR 3 ON BA304 311842 CDG` | This is what message 3 should have said |
| `G-EUPA 6 CNL 4` | Message 4 is withdrawn |

The first four are *movements*, and the last two are *corrections*.

## Showing histories
Build the program with `stet build`, which needs Python 3.11 or later and a C compiler. That writes
tmp/main, and the folder tmp/main.foreign, which has to stay beside it. Then give it a log:

    $ tmp/main history examples/new-year.log --today 2027-01-01
    G-EUPA: parked at LGW since 2027-01-01 00:55
      date        flight  from  plan  to   out    off    on       in       flown  outcome
      2026-12-31  BA304   LHR   CDG   CDG  17:30  17:45  18:40    18:48       55  as planned
      2026-12-31  BA305   CDG   LHR   CDG  21:00  -      -        21:25        0  returned to gate
      2026-12-31  BA305   CDG   LHR   LGW  23:20  23:35  00:45+1  00:55+1     70  diverted, corrected by #11
      125 minutes flown

    N512UA: airborne from EWR for LHR since 2027-01-01 01:12
      date        flight  from  plan  to   out    off    on  in     flown  outcome
      2026-12-31  UA90    ORD   EWR   EWR  21:05  21:20  -   23:15      ?  as planned
      2027-01-01  UA14    EWR   LHR   -    00:50  01:12  -   -          ?  no arrival reported
      0 minutes flown, not counting 2 journeys marked ?
      missing: #3
      unreported: ON of UA90 (see #1)

With no file, each command reads standard input. Messages have no month, so dates are worked back
from `--today`, which defaults to the date in UTC. For an old log, give the date on which it ends.

Each history begins with a *heading*, which gives the aircraft's *location*. A row follows for each
journey, then the total of the minutes from takeoff to landing, and then any warnings. In a row,
`plan` is where the flight was bound, and `to` is where it arrived. `-` is something that wasn't
reported, `?` is a time that isn't known, and `+1` means the next day.

The numbers decide the order of an aircraft's movements. A time that contradicts that order is
*doubted*, and is shown as `?`, though its movement still counts. Every other time is *believed*.

### Outcomes
| Outcome | Meaning |
|-|-|
| `as planned` | The flight arrived where it was bound. |
| `diverted` | It arrived somewhere other than where it was bound or where it began. |
| `flew back` | It took off, and came back to where it began. Its minutes count. |
| `returned to gate` | It left its gate and parked again without taking off, so it counts 0 minutes. |
| `no arrival reported` | It's still under way, or its ON and IN never came. It counts no minutes yet. |
| `arrived, plan unknown` | It arrived, but has no OUT to say where it was bound. |
| `parked, may not have flown` | It has only an IN, which could end a flight or a gate return. |

An outcome ends with a note such as `corrected by #11` if a COR changed one of the journey's movements.

### Warnings
| Warning | Meaning |
|-|-|
| `missing: #3` | That number never came, though a higher one did, and no correction stands in for it. A log that begins at 57 shows `#1 to #56`. |
| `disputed: #4 came in different versions, so none is used` | The messages with that number disagree. See "Corrections, repeats and disputes". |
| `not applied: #7 names a correction, and not a movement` | A COR or a CNL has to name the original movement, so this one is ignored. |
| `doubted: #13 changes the flight and the day of #1` | #1 came undisputed, and its latest COR changes both, so that COR may name the wrong number. It's still applied. |
| `unreported: ON of UA90 (see #1)` | The journey that begins with #1 lacks that movement, though it must have happened. |
| `unreported: how it got from CDG (#4) to LHR (#5)` | One journey ends at one airport and the next begins at another, with neither an OFF just before the change nor an ON just after it. |
| `doubted: BA304 (see #1) would have flown for over a day` | Its OFF and ON are over 24 hours apart. No flight lasts that long, so its minutes are unknown. |
| `doubted: BA304 (see #1) would have taken over a day` | Its first and last believed times are over 24 hours apart, though the warning above doesn't apply. It keeps its minutes. |
| `doubted: #4 says 080010, which is out of order` | That movement's time is doubted. |

## The board
`board` shows where every aircraft is at one moment, and what needs chasing.

    $ tmp/main board examples/overdue.log --today 2027-01-08 --at 2027-01-08T14:30
    Fleet at 2027-01-08 14:30: 2 aircraft, 1 overdue
    aircraft  flight  flown  due               alert    location
    G-EUPB    BA306       0  2027-01-08 13:50  overdue  airborne from LHR for CDG since 2027-01-08 13:00
    G-EUPA    BA305    50+?  -                 -        parked at LHR since 2027-01-08 11:20

    G-EUPA missing: #7
    G-EUPA unreported: ON of BA305 (see #5)

`--at` gives the moment in UTC, in just that form, and comes after the word `board`. It defaults to
23:59 on `--today` if that's given, and otherwise to the current minute. It doesn't date the messages,
so it may be after `--today`, and an old log needs `--today` too.

- `location` is what history's heading would say, without the movements that are *still to come*. Those
  are the aircraft's first movement with a believed time after the moment, and all higher numbers. If a
  journey's first believed time is over 24 hours after the moment, its first movement and all higher
  numbers are still to come too.
- `flown` adds up the flights that have landed so far on the moment's date, each whole. `+?` means
  that a journey that day has unknown minutes, besides one that's shown taxiing out or airborne.
- `due` is an estimate of the next movement, and not a schedule. It's 30 minutes after taxiing began,
  or the route's *usual time* after takeoff, which is the fleet's median flying time on it. It's `?` if
  the location's time is doubted, if a flight has no plan, or if its route has no usual time yet. It's
  `-` for an aircraft that's parked or has no location.
- `alert` is `overdue` over 30 minutes after `due`, or after over 24 hours in the air. Otherwise it's
  `check` for any of these four reasons:
  1. The location's time is doubted, however long ago that may have been.
  2. The location's movement *follows a gap*, which means that the two numbers just before its own are
     both listed as missing.
  3. A disputed movement *could be newer* than the location. That is, one of the number's OUT, OFF, ON
     or IN versions has the day, hour and minute of some time after the location's believed time, and
     no later than the moment. That version is still not used.
  4. A flight with no plan has been airborne over 30 minutes longer than the longest usual time of any
     route, if a route has one.

Overdue rows come first, then those to check, and then the rest, each in order of aircraft.

History's warnings follow, except those that are still to come or *old*. The old ones are those up to
the last movement of a journey, if its believed time was over 24 hours before the moment and it
doesn't follow a gap. A dispute that could be newer is always listed, whatever its number.

The board is made from the whole log. So a past moment is shown with corrections and warnings that
came later, and isn't what a controller would have seen at the time.

## Comparing with the old reader
`compare` gives each ordinary flight's original lines to the Python reader, and prints any
difference. A flight is *ordinary* if it went as planned, with four uncorrected messages whose times
are believed, and took at most 24 hours from gate to gate.

    $ tmp/main compare examples/new-year.log --today 2027-01-01
    Ordinary flights: 1 the same, 0 different. Other journeys, not compared: 4.

## Exit codes
| Code | Meaning |
|-|-|
| 0 | Every line was read, though there may be warnings. |
| 1 | The readers differ, or a line couldn't be read. Such a line is named on standard error and left out. |
| 2 | An option is wrong, or the input can't be opened or dated. |
| 3 | The output is incomplete. |

## When messages go wrong
### Corrections, repeats and disputes
- A movement *stands* as the highest-numbered undisputed message about it says, unless that's a CNL. So
  a COR can override an earlier COR, restore a canceled movement or stand in for one that was lost.
- A correction can only name an earlier number. `6 CNL 200` is refused, since it would one day
  withdraw the real #200.
- Exact *copies* of a message count as one.
- A radio may send a movement again, under the same number and with a fresh time. The versions of a
  number are *repeats* if all are movements, they're alike in everything but the hour and minute, and
  no two are more than 5 minutes apart. Every command answers as if only the one with the earliest time
  had come, wherever it is in the log, and gives no warning.
- Any other number with different versions is *disputed*, as is a COR that comes with two times. None
  of the versions is used, even if some are close, until a correction settles it.

### Lost and garbled numbers
- An aircraft may land and take off again without parking. So if two or more numbers are lost between
  an OFF and an ON, they aren't paired, and the minutes are unknown.
- A number that's garbled upward can make an old movement look like the last. So a movement is a
  *stray* if its time is doubted and it follows a gap. The location comes from the last movement that
  isn't a stray, or from the last of all if every one is. If a stray is passed over, the heading ends
  with the last movement's number, as in `, unless #200 is right`.

NOTES.md has the finer rules, such as where one journey ends and the next begins.

## Limits
- Garbled numbers can still give a wrong location or month. One whose time looks in order gives the
  location. That can happen a month later, when its day comes round again, or within days if two are
  garbled. One that doesn't follow a gap gives the location too, and raises no `check`. So if 3 and 4
  come as 200 and 201, the board may show an overdue aircraft as parked, with no alert or warning.
- A new message with an old number raises `check` only through a dispute. If a correction names that
  number, or its real message was lost, there's no dispute, and the board may show nothing.
- An old dispute can raise `check` when its day comes round again.
- A correction whose number is garbled upward outranks later ones.
- A flight with a plan, on a route that's never been timed, waits 24 hours for its alert.
- A day of the month can't show a silence of about a month. If three movements in a row (or the last
  two and `--today`) span 27 days or more, the earlier ones may be doubted, or dated a month late
  with no warning. The movements after the silence may be doubted in their place.
- Two or more wrong days in a row, or a `--today` before the log's end, can date the movements before
  them a month early. So can two garbled numbers, once the aircraft has flown on for some days. One
  wrong day can date them a month late, if it's in a gate return with weeks of rest on both sides.
- `compare` doesn't check the month. The old reader only looks back one month, so it's told the date
  on which each flight parked, and a flight that's dated a month early counts as the same.
- The board has the same dates. An aircraft that's been silent for a month can look recent, or its
  last movements can seem still to come, and then it may not be shown as overdue.
- Versions on either side of midnight, such as 072359 and 080001, aren't repeats, since their days
  differ. They're disputed, and need a correction.
- A `due` after the year 9999 is printed as that year's last minute.
- A COR that names a lost correction is taken for a movement, since nothing says that it isn't one.
- A log must hold whole lines. A last line with no newline is read as whole, so `CNL 12` cut to
  `CNL 1` withdraws the wrong message.
- Nothing can show that an aircraft's very last messages were lost.
- The whole log is held in memory. A year of 100 aircraft, which is about 800,000 messages, takes a few
  seconds and up to about 600 MB. A very untidy log of that size can take up to about 2 GB.

## What's proved
The proofs start from the messages, once they're parsed, and end at the histories and the board's
rows, before they're printed. They hold for every run that produces a history. They go by each
message's number and by the date that it's given, so they don't rule out the mistakes in "Limits".

- **Messages.** Each aircraft that sent anything has one history, made from all of its messages and no
  others. Its journeys hold each movement that stands, once and in order, and nothing else, by the rules
  for corrections, repeats and disputes. Neither arrival order nor copies can change a history.
- **Times.** An aircraft is never on two journeys at once. Each believed time is one that was sent for
  that movement, and isn't dated after `--today`.
- **Dates.** Suppose that an aircraft's days are right and in order, and that no three movements in a
  row span more than 26 days, with `--today` counted as one more. Then each time is on its real date,
  and is doubted only if it contradicts another. For other logs, neither of those is proved.
- **Journeys.** They end just where NOTES.md says, and just the gate returns are called that.
- **Minutes.** The total is exactly the minutes of the paired takeoffs and landings whose times are
  believed and at most 24 hours apart, so no minute is counted twice. A gate return adds none, though
  its times, like any others, can affect which times are believed and their month. Any other journey
  with no such pair has unknown minutes, and not 0.
- **Locations.** An aircraft has one just if a movement stands. It's chosen by the rule for strays, in
  a history and on the board, and no later movement so far has a believed time.
- **Warnings.** Just the right numbers are listed as missing, disputed or not applied, and just the
  right corrections and journeys are doubted. Every doubted time is listed, and so is every unexplained
  change of airport.
- **The board.** Each aircraft has one row. The rows' order, `flown`, `due`, `alert`, the usual times
  and the choice of warnings follow the rules here and in NOTES.md. What NOTES.md says must always hold
  of the board is proved too, though being overdue needs the location's time to be believed. A parked
  aircraft is never overdue, and a row that has an alert for a gap or a dispute lists it.
- **The comparison.** Just the ordinary flights qualify, with the times, airports and minutes that the
  history has. The line that's kept for the old reader is one that came with that movement's number and
  time, and is the same in any arrival order.

## What's only tested
- Reading and parsing the input is only tested, as are the options, their defaults and the exit codes.
  So is the rule that a log is refused only if it would date from before the year 1.
- A journey's `from`, `plan` and `to` are only tested, and so is every outcome but `returned to gate`.
- Tests alone check which of two contradicting times is doubted, which movements are called
  unreported, the order of the warnings, that a journey's length is doubted only once, and which number
  the board judges each warning by.
- All printing is only tested, with the heading's wording, the board's `flight` column, and the counts
  of overdue aircraft and of journeys marked `?`. So is the rule that the whole output is the same as if
  the later repeats had never come.
- The Python module is only tested, as are handing it the lines, judging its answers and counting the
  flights. So it isn't proved that the two readers agree.

The tests fly made-up aircraft, spoil, lose and shuffle their messages, and compare the history with
what happened. They also read the printed table back, and compare the board with a slow, plain model.

It isn't proved that the program never panics. Indexes and sums that the compiler can't prove safe
are checked at run time, and so is that each compared message has its line.

## Working on the code
A change has to pass `stet prove --thorough`, and then `stet test --thorough --scripts`.

| In src/ | Job |
|-|-|
| main, minute | They read the options and the input. |
| message, inbox | They parse each line, and put the messages in order. |
| ledger | It applies the corrections, and finds what's missing or disputed. |
| calendar, timeline | They date the movements, and doubt the times that are out of order. |
| journey, warnings, history | They join movements into journeys, find the warnings, and build each history. |
| locations, usual, board | They work out the locations, the usual times and the board's rows. |
| lines, comparison, old_module | They hand ordinary flights to the old reader. |
| report | It prints histories and the board. |

The files named `_rules`, and standing.stet, state the promises and the terms that claims use. They're
kept apart from the code that they check, so that one slip can't change both. The files named
`_proofs`, and runs.stet, hold lemmas. Each module's tests are beside it, src/end_to_end/ tests whole
commands by subject, and the scripts in test/ run the built program.
