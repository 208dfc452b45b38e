# Reviews

## 2027-01-08, at 23c7098
No bug was found. Some of the gaps that README.md and NOTES.md name can hurt, and are listed below.

### What was tried
- About 90,000 made-up aircraft, with gate returns and diversions, over a year's end and both kinds of
  February. Each log was sound, or had a wrong day, a wrong hour, a garbled number, lost messages,
  repeats or a correction. Times and totals were checked against what happened, and the logs were
  shuffled and doubled. Only 12 had another movement's time wrong. Those were dated late, and had both
  lost or garbled numbers and rests of up to 22 days, which fits the limit on silence.
- CR LF, tabs, byte-order marks, a 300 MB line, the largest number, links, pipes, its own output as
  input, a full disk, the years 1 and 9999, and wrong forms of `--at`.
- Eight extreme logs of 800,000 lines, through each command. The slowest took 20 s (`compare`, on a busy
  machine), and the largest 1.8 GB (`history`, with two numbers in three lost and random hours).

### Gaps for the owner to decide
The worst come first. Each was seen with `--today 2027-01-08`, unless it says otherwise.

1. **Two garbled numbers can hide an overdue aircraft, and all of its warnings.** Here 2 came as 200,
   and 4 as 400:

       G-A 1 OUT BA1 020800 LHR CDG
       G-A 200 OFF BA1 020810 LHR
       G-A 3 ON BA1 020900 CDG
       G-A 400 IN BA1 020910 CDG
       G-A 5 OUT BA2 070800 CDG LHR
       G-A 6 OFF BA2 070810 CDG

   BA2 took off almost 40 hours ago, so it should be overdue, as it is with only #200 garbled. `board`
   says `0 overdue` and `parked at CDG since 2027-01-02 09:10`, with no alert, no `unless` and no
   warning. `history` has the same heading, and dates BA2 2026-12-07. The two garbled lines needn't be
   from one flight, and no CNL can name them until the aircraft's count passes them. "Limits" names the
   month and the location, but not that the board falls silent.
2. **A correction whose number is garbled upward outranks the later ones.** After a flight that's off
   at 08:10, `500 COR 3 ON BA1 080830 CDG` (sent as 5) and then `6 COR 3 ON BA1 080902 CDG` give 20
   minutes, and not 52. Numbers are listed as missing, but nothing says that #6 was passed over.
3. **A landing that's sent again across midnight looks overdue.** `3 ON BA1 072359 CDG` and
   `3 ON BA1 080001 CDG` are disputed, and the board shows the aircraft airborne and overdue. The ticket
   asks for this.
4. **Is the repeat that "came first" the earliest, or the first in the log?** That's NOTES.md's open
   question. An ON at 09:00 and then at 08:58 gives 08:58. After an OUT at 08:00, an OFF at 07:58 and at
   08:02 has both movements doubted, and the flight loses its minutes.

These were seen too, but earlier tickets settled them as built:
- **A month in the hangar.** Flights of December 2 and 3, before one on January 8, are dated January 2
  and 3 with no warning. A flight of December 8, before a takeoff on January 7, counts in January 8's
  `flown`. The real takeoff is then the one that's doubted, so it's at `check` and never `overdue`.
- **A month's silence.** An aircraft that took off on January 8 at 08:10 and never landed is
  `location unknown`, with no alert, on the board for February 8 at 07:00 (`--today 2027-02-08`).
- **A clock that's a day fast** for the last OUT and OFF, or a `--today` that's a day early, dates the
  whole history a month early with no warning. `compare` still calls the flights the same.
- **A doubted takeoff** stays at `check` after 30 hours in the air.
- **A garbled number just above the last**, as 6 for 2 in one flight, shows a parked aircraft airborne.
- **A COR that names a lost correction** adds a journey, and shows a parked aircraft taxiing in.
- **`13 CNL 12` cut to `13 CNL 1`** withdraws #1, and exits with 0.

## 2027-01-08, at 0db15dd
No bug was found. This review looked where the last one didn't, and its gaps are besides those above.

### What was tried
- About a million logs with one character of one line changed, dropped, added or swapped, or the line
  cut short, after the aircraft's name. Each board's alert was judged by what happened. The wrong ones
  came from gap 1 below, a clash of numbers or a month's wait, or from a wrong time that looks in order.
- Every choice of lost messages in 148 stories of gate returns, diversions, flights back and stops with
  no gate, all under one flight name (326,640 logs). No row joined two journeys, or had a wrong `from`,
  `plan`, `to`, outcome or minutes. Nothing that came was called unreported.
- `compare` with other time zones, an empty environment, a stranger's mvt.py in the folder, no
  main.foreign and a 20 s pause. If its Python is killed, it says so and exits with 101, with no counts.
- Slow and nonblocking pipes, closed streams, repeated options, UTF-16, Unicode spaces, odd digits, and
  aircraft, flights and airports that are named like codes.
- Logs of 800,000 aircraft, versions of one number, chained CNLs, far-apart numbers or bad lines, and
  one of 200,000 routes, through each command. The slowest took 5 s, and the largest 1.5 GB.

### Gaps for the owner to decide
The worst come first. Each follows from a rule in README.md or NOTES.md, and was seen with
`--today 2027-01-08`. Each log begins with these lines:

    G-A 1 OUT BA1 050800 LHR CDG
    G-A 2 OFF BA1 050810 LHR
    G-A 3 ON BA1 050900 CDG
    G-A 4 IN BA1 050910 CDG
    G-A 5 OUT BA2 051000 CDG LHR
    G-A 6 OFF BA2 051010 CDG
    G-A 7 ON BA2 051100 LHR
    G-A 8 IN BA2 051110 LHR

1. **A new message with an old number leaves no trace on the board.** The number is disputed, and that
   warning counts as old, however new the message is. Add `G-A 3 OUT BA3 080800 LHR CDG`, which was sent
   as 9. The aircraft left its gate 16 hours ago, but `board` has it `parked at LHR since 2027-01-05
   11:10`, with no alert and no warning. The same goes for a radio that starts its numbers again, which
   README.md says never happens: `G-A 1 OUT BA3 070800 LHR CDG` and `G-A 2 OFF BA3 070810 LHR` hide
   almost 40 hours in the air. Only `history` lists the disputes.
2. **A flight that goes on from a diversion without parking isn't overdue for 24 hours.** Its second leg
   has no plan, though no message is lost or wrong. Add these, and after over 14 hours in the air the
   board has `due` as `?`, with no alert and no warning:

       G-A 9 OUT BA3 080800 LHR CDG
       G-A 10 OFF BA3 080810 LHR
       G-A 11 ON BA3 080850 ORY
       G-A 12 OFF BA3 080930 ORY

   A flight whose OUT is lost waits as long for its alert, though the lost number is listed.
3. **A COR that names the wrong number rewrites an old flight, and the board says nothing.** Add a BA3
   from LHR to CDG as 9 to 12, and then `G-A 13 COR 1 ON BA3 080900 CDG`, which was meant for 11. BA3 keeps
   its wrong minutes. `history` gains a landing on 2026-12-08, and warns only of unreported movements.
4. **A past board can show a flight days before it began.** Add `G-A 9 OUT BA3 080811 LHR CDG`,
   `G-A 10 OFF BA3 080810 LHR` and `G-A 11 ON BA3 080850 CDG`. The first two are doubted, and so count at
   any moment. `--at 2027-01-06T12:00` shows the parked aircraft as airborne, at `check`.
