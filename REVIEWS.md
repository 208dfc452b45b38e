# Reviews

## 2027-01-08, at 23c7098
No bug was found. Some of the gaps that README.md and NOTES.md name can hurt, and are listed below.

### What was tried
- About 90,000 made-up aircraft, with gate returns and diversions, over a year's end and both kinds of
  February. Each log was sound, or had a wrong day, a wrong hour, a garbled number, lost messages,
  repeats or a correction. Times and totals were checked against what happened, and the logs were
  shuffled and doubled. Only 12 had another movement's time wrong. Those were dated late, and had both
  lost or garbled numbers and rests of up to 22 days, which fits the limit on silence.
- CR LF, tabs, byte-order marks, a 300 MB line, the largest number, links, pipes, its own output as
  input, a full disk, the years 1 and 9999, and wrong forms of `--at`.
- Eight extreme logs of 800,000 lines, through each command. The slowest took 20 s (`compare`, on a busy
  machine), and the largest 1.8 GB (`history`, with two numbers in three lost and random hours).

### Gaps for the owner to decide
The worst come first. Each was seen with `--today 2027-01-08`, unless it says otherwise.

1. **Two garbled numbers can hide an overdue aircraft, and all of its warnings.** Here 2 came as 200,
   and 4 as 400:

       G-A 1 OUT BA1 020800 LHR CDG
       G-A 200 OFF BA1 020810 LHR
       G-A 3 ON BA1 020900 CDG
       G-A 400 IN BA1 020910 CDG
       G-A 5 OUT BA2 070800 CDG LHR
       G-A 6 OFF BA2 070810 CDG

   BA2 took off almost 40 hours ago, so it should be overdue, as it is with only #200 garbled. `board`
   says `0 overdue` and `parked at CDG since 2027-01-02 09:10`, with no alert, no `unless` and no
   warning. `history` has the same heading, and dates BA2 2026-12-07. The two garbled lines needn't be
   from one flight, and no CNL can name them until the aircraft's count passes them. "Limits" names the
   month and the location, but not that the board falls silent.
2. **A correction whose number is garbled upward outranks the later ones.** After a flight that's off
   at 08:10, `500 COR 3 ON BA1 080830 CDG` (sent as 5) and then `6 COR 3 ON BA1 080902 CDG` give 20
   minutes, and not 52. Numbers are listed as missing, but nothing says that #6 was passed over.
3. **A landing that's sent again across midnight looks overdue.** `3 ON BA1 072359 CDG` and
   `3 ON BA1 080001 CDG` are disputed, and the board shows the aircraft airborne and overdue. The ticket
   asks for this.
4. **Is the repeat that "came first" the earliest, or the first in the log?** That's NOTES.md's open
   question. An ON at 09:00 and then at 08:58 gives 08:58. After an OUT at 08:00, an OFF at 07:58 and at
   08:02 has both movements doubted, and the flight loses its minutes.

These were seen too, but earlier tickets settled them as built:
- **A month in the hangar.** Flights of December 2 and 3, before one on January 8, are dated January 2
  and 3 with no warning. A flight of December 8, before a takeoff on January 7, counts in January 8's
  `flown`. The real takeoff is then the one that's doubted, so it's at `check` and never `overdue`.
- **A month's silence.** An aircraft that took off on January 8 at 08:10 and never landed is
  `location unknown`, with no alert, on the board for February 8 at 07:00 (`--today 2027-02-08`).
- **A clock that's a day fast** for the last OUT and OFF, or a `--today` that's a day early, dates the
  whole history a month early with no warning. `compare` still calls the flights the same.
- **A doubted takeoff** stays at `check` after 30 hours in the air.
- **A garbled number just above the last**, as 6 for 2 in one flight, shows a parked aircraft airborne.
- **A COR that names a lost correction** adds a journey, and shows a parked aircraft taxiing in.
- **`13 CNL 12` cut to `13 CNL 1`** withdraws #1, and exits with 0.
