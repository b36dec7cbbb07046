# Notes

## Open questions
None.

## What must always hold
1. No climb has two people on it, and nobody is called to two climbs at once.
2. Everyone gets their whole rest between turns, however turns are moved, people come and go, and
   rotations are skipped. Time that's skipped isn't rest.
3. Nobody is sent up a suspended climb.
4. Nobody loses a turn to a loose hold or by being away: everyone who isn't withdrawn gets one whole
   turn on every climb.
5. Nobody finishes outside the best and worst place shown, unless the judges correct their file.
6. A place is called secure only if it survives every rival finishing perfectly.
7. Equal records share a rank.
8. Writing up a turn late never takes away a secure place, or puts anyone outside the range shown,
   however often turns were cut short.
9. Marking someone away, back or withdrawn never moves anyone else's turn, takes away a secure place
   or puts anyone outside the range shown.
10. No turn begins for someone who's away or withdrawn.
11. A skip never takes a turn from anyone, or cuts one short.
12. Only `s` makes the clock jump, and never past the start of the next rotation.
13. No place is called secure while a card is doubtful, and turns that are written up correctly,
    however late, never make one doubtful.
14. A climb reopens only on a `y` within ten seconds of its own key.
15. Reordering the climbs never moves a suspension or a mark to another climb, once their names have
    been saved.

## Other rules
- A round has at most 9 climbs, one for each digit key, and each of its times is at most a day.
- A rest is rounded up to whole rotations, and changeovers count toward it. After a turn that's cut
  short, it counts from when that turn would have ended, or from the skip if that ends its rotation.
- A skip never shortens a rest, and a pause doesn't count toward one. So a skip that's refused for a
  rest stays refused until the clock has run on.
- Someone who's away never holds up a skip. If they're back before they've had their rest, their
  turns are placed late enough for it.
- A turn on a suspended climb can hold up a skip for its climber's rest, since the climb may reopen.
- With no changeover, the turn after a skip begins once the clock runs, as the round's first does.
- The reason for not skipping takes the title's place. It names one climber, on the lowest-numbered
  climb if several are on the wall or called. Its five seconds run in a pause too, and start again at
  each refusal. A skip clears it.
- If the program freezes, as when the disk hangs, only two seconds of that count, and the clock then
  runs on by itself. The screen and the keys wait for the disk too, and a key that's pressed
  meanwhile counts as pressed when the freeze ends.
- The key that drops the question about withdrawing also does its usual job, except for `x` and Enter,
  which may have been meant as a yes. So Escape closes the list as well.
- If a climber goes away a second time, a turn is due in the rotation that it was last given, so going
  away again never brings it forward.
- Escape answers no to the question about reopening. Alt with a key is read as Escape and that key.
- `x` drops the question about reopening even if the list is closed, or the chosen climber can't be
  withdrawn, so that the `y` after it can't reopen a climb.
- That question's ten seconds run in a pause or a freeze too. A `y` at exactly ten is too late.
- The list's choice stops at each end, and `c` puts it back on the first climber. The list's 30
  seconds run in a pause too. When they're up, a question about withdrawing is dropped.
- A climber has finished once their last turn is over, even if they were marked away during it, or
  while the question about withdrawing them was open.
- The round only ends as a rotation does. If the last climber is withdrawn in a changeover, or
  everyone is before the start, that rotation still runs.
- The line that says who the round is waiting for names as many as fit, and counts the others.
- A climb can't be struck from the round, which waits for it, or for someone who's away, with no
  limit. So a clock.json that's been edited to hold a wait of centuries seems to hang at startup.
- A climb that reopens during a changeover keeps that rotation's climber. One that reopens during a
  turn stays empty until the next.
- The schedule never depends on the judges' file. A climber who had already topped is still given a
  new turn after an interruption, and needn't take it.
- Attempts before an interruption still count, unless the judges remove them from their file.
- A mark after `done` opens the card again, and so does one on a withdrawn climber's blank card. Only
  `done` may follow a `top`.
- A `done` doesn't end the latest attempt, since it may have been written late. So `attempt done` and
  then `top` scores T1, with no warning, and the ranges allow for that.
- A turn has begun once its changeover is over, and still has if it's then cut short. A card that's
  doubtful for both reasons is reported as having marks before its turn.
- Marks count in the file's order. Putting an earlier turn's marks above those that are already
  there is a correction, which can change a secure place.
- The standings always keep a row. If the climbers who have to come down can't have a line each, one
  line names their climbs, and their new turns are shown a page at a time, as the standings turn.
- Names are shortened to fit, and a climb's then begins with its number. The standings' last column
  narrows before a bib is cut off.
- The waiting list is one line, which gives the number of cards and is cut off at the screen's edge.
  Cards with a count of missing `done` marks come first in it.
- A line of the judges' file that can't be understood counts for nothing, and is reported. While
  there's such a line, or the file can't be read, no place is called secure.
- A secure place can still improve. But someone who's alone in last place isn't called secure while
  it can. That exception isn't for a last place that's shared.
- After a tie, places are skipped: 1, 1, 3. Tied climbers are listed in starting order.
- round.json is read at startup. Once clock.json exists, only names, the title and the scoring order
  may change, so nobody can be added to a round that has begun.
- Climbs' names are compared exactly, and two climbs may share one. If several have moved, the
  message names the first in round.json.
- The climbs' names are saved as soon as the display starts, if clock.json has other names or none.
- Only one display at a time can run a folder. If saving fails, it says so and the round goes on.
