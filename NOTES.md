# Notes

## Rules that must always hold
1. An aircraft is never shown on two journeys at once.
2. Returning to the gate without taking off adds no flying time.
3. The same set of numbered messages gives the same history in any arrival order.
4. The latest correction, which is the one with the highest number, has the last word, even if it
   arrives before the message that it corrects.
5. A message that never came is shown as missing unless a correction replaces or cancels it, and no
   flying time is made up in its place. The board leaves that warning out only if it's old or still to
   come.
6. An ordinary flight reads the same as it did in the old reader.
7. The location always comes from a movement that stands, and the heading says so if that isn't the
   last one. The board does the same with the movements that aren't still to come. It never uses a
   journey whose first believed time is over 24 hours after the moment, and once the moment reaches
   an aircraft's last believed time, its location is history's heading.
8. No journey is shown as taking more than 24 hours without a warning.
9. An aircraft's `flown` on the board at 23:59, added over all days, is its total in history.
10. An aircraft whose location has it airborne for over 24 hours, or taxiing for over an hour, is
    always overdue, and an overdue aircraft is never shown as only `check`. A row always has an alert
    if its location follows a gap, or a disputed movement could be newer than it.
11. Every movement's time that's shown is one that its aircraft sent for that movement, and never a
    blend of two.
12. Versions of a number that differ in anything but the hour and minute, or by more than 5 minutes,
    are never settled without a correction.

## Other rules that a user would notice
### Messages
- Codes are in capitals, and airports have three letters. Blank lines and extra spaces are ignored.
- A number whose versions are all corrections stays disputed, since no correction can name it. A new
  correction of the original movement still applies.
- Warnings that a COR changes the flight and the day follow any `not applied` warnings, in order of
  the COR's number.

### Times
- As many times are believed as can be in order. If either of two could be wrong, both are doubted.
- Equal times are in order, so a journey may begin in the minute that the last one ended.
- Of repeats, the earliest is used even if its time is then doubted, and a later one's wouldn't be.

### Journeys
- A journey goes OUT, OFF, ON, IN under one flight name, and doesn't change airport on the ground. A
  movement that doesn't fit begins another, as does a second takeoff with no stop at a gate.
- Two movements aren't joined if enough numbers are missing or disputed between them to end one
  journey and begin another. So a gate return has at most one such number between its OUT and its IN.
- An IN or an OUT between two journeys is called unreported only if the other of the two came, or the
  flight name changed. Otherwise the aircraft may not have parked.
- A location has the plan of its own movement's journey.

### The board
- A doubted movement that isn't still to come counts at any moment.
- For `+?`, a journey is "that day" if it has a believed time on the moment's date, by the moment.
- A route's usual time comes from the "as planned" flights on it, in that direction, that have known
  minutes and had landed by the moment. Of two middle values, it's the higher.
- A warning is old or still to come by the highest number that it names.
- An aircraft with no location has no alert, since there's nothing for a dispute to be newer than.
- Numbers have no commas.
