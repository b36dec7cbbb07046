# Notes

## Open questions
- **Does a `done` end the latest attempt?** Today it doesn't, since it may have been written late, in
  the middle of the new turn. So `attempt done` and then `top` scores T1, with no warning. And after
  `attempt done` for a turn that was cut short, the ranges still allow for T1, so a rival with T2
  isn't called secure, though they could only be tied. If it did, ranges would be exact and that
  `top` would be reported, but a late `done` could then overturn a secure place.
- **Should the display warn of more `done` marks than turns that have begun?** Today it doesn't, so a
  `done` that's written twice can have the wrong winner called secure. A warning would catch it only
  until the new turn begins.
- **Should the round go on while the folder's disk hangs?** Today the screen, the keys and, after two
  seconds, the clock all wait for it. Going on would mean showing suspensions that aren't saved.
- **What if a card's turns are written up out of order?** The marks count in the file's order, and a
  top closes the card at once. So an earlier turn's `attempt` is refused after the `top`, and putting
  it above marks that are already there is a correction, which can change a secure place.
- **Can a secure place still improve?** Yes. Secure means that the climber can't fall below it.
- **What if a climb can't be mended?** The spec only suspends climbs, so the round waits for it.
  A climb can't be struck from the round. The wait has no limit, so a clock.json that's been edited
  to hold a suspension of centuries is played through, and the display seems to hang as it starts.
- **Should the whole waiting list be shown?** Today it gives the number of cards, and as many as fit
  on a line. The others have only their `?` until those are closed. It could turn pages.

## What must always hold
1. No climb has two people on it, and nobody is called to two climbs at once.
2. Everyone gets their whole rest between turns, however the turns are rescheduled.
3. Nobody is sent up a suspended climb.
4. Nobody loses a turn to a loose hold: everyone gets one whole turn on every climb.
5. Nobody finishes outside the best and worst place shown, unless the judges correct their file.
6. A place is called secure only if it survives every rival finishing perfectly.
7. Equal records share a rank.
8. Writing up a turn late never takes away a secure place, or puts anyone outside the range shown,
   however often turns were cut short.

## Other rules
- A round has at most 9 climbs, one for each digit key, and each of its times is at most a day.
- A rest is rounded up to whole rotations, and changeovers count toward it. After a turn that's cut
  short, it counts from when that turn would have ended.
- The clock can't be skipped forward, since that would shorten a rest. So if the program freezes, as
  when the disk hangs, only two seconds of that count, and the clock then runs on by itself.
- Escape answers no to the question about reopening. Alt with a key is read as Escape and that key.
- A climb that reopens during a changeover keeps that rotation's climber. One that reopens during a
  turn stays empty until the next.
- The schedule never depends on the judges' file. A climber who had already topped is still given a
  new turn after an interruption, and needn't take it.
- Attempts before an interruption still count, unless the judges remove them from their file.
- A mark after `done` opens the card again. Only `done` may follow a `top`.
- The standings always keep a row. If the climbers who have to come down can't have a line each, one
  line names their climbs, and their new turns are shown a page at a time, as the standings turn.
- Names are shortened to fit, and a climb's then begins with its number. The standings' last column
  narrows before a bib is cut off.
- The waiting list is one line, and is cut off at the screen's edge. Cards with a count of missing
  `done` marks come first in it.
- A line of the judges' file that can't be understood counts for nothing, and is reported. While
  there's such a line, or the file can't be read, no place is called secure.
- Last place isn't called secure while the climber can still improve on it.
- After a tie, places are skipped: 1, 1, 3. Tied climbers are listed in starting order.
- round.json is read at startup. Once clock.json exists, only names, the title and the scoring order
  may change, so nobody can be added to a round that has begun.
- Only one display at a time can run a folder. If saving fails, it says so and the round goes on.
