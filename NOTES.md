# Notes

## Open questions for the owner
- **What do the real messages look like?** SPEC.md gives no format, so this project defines one.
- **Who numbers the messages?** We assume that each aircraft numbers its own from 1, in the order
  that things happen, and never starts again. A log that begins at 57 shows 1-56 as missing.
- **Which of two different messages with one number is right?** Taking the first or the last would
  depend on arrival order, so neither is used until a correction settles it.
- **Can an aircraft be silent for about a month?** A day of the month can't show that. If three
  movements in a row span 27 days or more, the earlier ones may be dated a month late, or doubted.

## Rules that must always hold
1. An aircraft is never shown on two journeys at once.
2. Returning to the gate without taking off adds no flying time.
3. The same set of numbered messages gives the same history in any arrival order.
4. The latest correction has the last word, even if it arrives before the message that it corrects.
5. A message that never came is shown as missing, and no flying time is made up in its place.
6. An ordinary flight reads the same as it did in the old reader.
