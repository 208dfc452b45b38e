# Notes

## Rules that must always hold
1. An aircraft is never shown on two journeys at once.
2. Returning to the gate without taking off adds no flying time.
3. The same set of numbered messages gives the same history in any arrival order.
4. The latest correction has the last word, even if it arrives before the message that it corrects.
5. A message that never came is shown as missing, and no flying time is made up in its place. The
   board leaves that warning out only if it's old or still to come.
6. An ordinary flight reads the same as it did in the old reader.
7. The location always comes from a movement that stands. If that isn't the last one, the heading
   says so. The board does the same, with the movements that aren't still to come.
8. No journey is shown as taking more than 24 hours without a warning.
9. Once the board's moment reaches an aircraft's last believed time, its location is history's heading.
10. An aircraft's `flown` on the board at 23:59, added over all days, is its total in history.
11. An aircraft whose location has it airborne for over 24 hours, or taxiing for over an hour, is
    always overdue.
12. Every movement's time that's shown is one that its aircraft sent for that movement, and never a
    blend of two.
13. Versions of a number that differ in anything but the hour and minute, or by more than 5 minutes,
    are never settled without a correction.
14. A row always has an alert if its location follows a gap, or a disputed movement could be newer
    than it.
15. An overdue aircraft is never shown as only `check`.
16. The board never takes a location from a journey whose first believed time is over 24 hours after
    the moment.

## Other rules that a user would notice
- Of repeats, the earliest is used even if its time is then doubted, and a later one's wouldn't be.
- The latest correction is the one with the highest number. A COR can restore a canceled movement.
- COR and CNL name the original movement. One that names another correction is reported, not applied.
- So a number whose versions are all corrections stays disputed. A new correction of the original
  movement still applies.
- A message that never came isn't listed as missing once a correction replaces or cancels it.
- Nothing can show that an aircraft's very last messages were lost.
- Numbers decide the order of movements.
- The last movement that isn't stray gives the location, even if its time is doubted, with the plan
  of its own journey. If every movement is stray, the last one does.
- As many times are believed as can be in that order. If either of two could be wrong, both are doubted.
- Equal times are in order, so a journey may begin in the minute that the last one ended.
- A journey goes OUT, OFF, ON, IN under one flight name, and doesn't change airport on the ground. A
  movement that doesn't fit begins another, as does a second takeoff with no stop at a gate.
- Two movements aren't joined if enough numbers are lost between them to end one journey and begin another.
- An IN or an OUT between two journeys is called unreported only if the other of the two came, or the
  flight name changed. Otherwise the aircraft may not have parked.
- A change of airport between journeys is reported, unless an OFF is before it or an ON after it.
- A flight that lands back where it began counts its minutes. One that's still in the air counts none yet.
- Any journey whose first and last believed times are more than 24 hours apart "would have taken over
  a day", unless it's already said that it "would have flown for over a day". The first of those
  warnings doesn't change the row, the minutes flown, the location or the exit code.
- Codes are in capitals, and airports have three letters. Blank lines and extra spaces are ignored.
- A doubted movement that isn't still to come, as README.md defines that, counts at any moment.
- The board's `flown` has `+?` if a journey that history marks `?` has a believed time on the moment's
  date, by the moment. The journey that the location shows taxiing out or airborne doesn't count.
- A route's usual time is the median of the known minutes of the whole fleet's "as planned" flights on
  it, in that direction, that landed by the moment. Of two middle values, it's the higher.
- The board judges a warning by the highest number that it names. That's old if it's no higher than
  the last movement of a journey, and that movement's believed time is over 24 hours before the moment,
  and it doesn't follow a gap.
- A dispute gives `check` only if there's a location to be newer than, and a version that's a COR or a
  CNL never does. Nor does a number that a correction has settled, since that isn't disputed.
- `--at` comes after the word `board`. The board's numbers have no commas.
