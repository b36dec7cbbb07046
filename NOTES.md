# Notes

## What must always hold
1. No climb has two people on it, and nobody is called to two climbs at once or sent up a suspended one.
2. A climb reopens only on a `y` within ten seconds of its own key.
3. Everyone gets their whole rest between turns, however turns are moved, people come and go, and
   rotations are skipped. Time that's skipped isn't rest.
4. Nobody loses a turn to a loose hold or by being away: everyone who isn't withdrawn gets one whole
   turn on every climb.
5. No turn begins for someone who's away or withdrawn, and their coming or going moves nobody else's.
6. Only `s` makes the clock jump. It never goes past the start of the next rotation, takes a turn from
   anyone or cuts one short.
7. Nobody finishes outside the range shown or loses a secure place, unless the judges correct their
   file. That holds however late turns are written up, however often they're cut short, and whoever is
   away, back or withdrawn.
8. A place is called secure only if it survives every rival finishing perfectly, and never while a card
   is doubtful. Turns that are written up correctly, however late, never make one doubtful.
9. Equal records share a rank.
10. Reordering the climbs never moves a suspension or a mark to another climb, once their names have
    been saved.

## Other rules
### The clock and rests
- Each of a round's times is at most a day.
- A rest is rounded up to whole rotations. Changeovers count toward it, and pauses don't. After a turn
  that's cut short, it counts from when that turn would have ended, or from the skip if that ends its
  rotation.
- If the program freezes, as when the disk hangs, only two seconds of that count, and the clock then
  runs on by itself. A key that's pressed meanwhile counts as pressed when the freeze ends.
- The round only ends as a rotation does, even if nobody is left to climb in that one.
- The round waits for a suspended climb, or for someone who's away, with no limit. So a clock.json
  that's been edited to hold a wait of centuries seems to hang at startup.

### Loose holds
- A climb that reopens during a changeover keeps that rotation's climber. One that reopens during a
  turn stays empty until the next.
- The schedule never depends on the judges' file. A climber who had already topped is still given a
  new turn after an interruption, and needn't take it. Attempts before an interruption still count.

### Attendance
- A climber has finished once their last turn is over, even if they were set as away during it, or
  while the question about withdrawing them was open.
- If a climber goes away a second time, a turn is due in the rotation that it was last given, so going
  away again never brings it forward.

### Skips
- Someone who's away never holds up a skip. If they're back before they've had their rest, their
  turns are placed late enough for it.
- A turn on a suspended climb can hold up a skip for its climber's rest, since the climb may reopen.
- With no changeover, the turn after a skip begins once the clock runs, as the round's first does.
- The reason for not skipping names one climber, on the lowest-numbered open climb if several are on
  the wall or called. A skip clears it, and clears any call to come down.

### Keys and questions
- The question about reopening, the reason for not skipping and the list of climbers lapse in a pause
  or a freeze too. The first two get their whole time again at each press of their key. A `y` at
  exactly ten seconds is too late.
- The question about withdrawing is dropped when the list closes. A key that drops it also does its
  usual job, except for `x` and Enter, which may have been meant as a yes.
- `x` drops the question about reopening even if the list is closed, or the chosen climber can't be
  withdrawn, so that the `y` after it can't reopen a climb.
- The list's choice stops at each end, and `c` puts it back on the first climber.
- Alt with a key is read as Escape and that key.

### Cards and places
- A zone or a top needs an attempt before it, and only `done` may follow a `top`.
- Marks count in the file's order. Putting an earlier turn's marks above those that are already
  there is a correction, which can change a secure place.
- A turn has begun once its changeover is over, and still has if it's then cut short.
- After a tie, places are skipped: 1, 1, 3. Tied climbers are listed in starting order.
- A secure place can still improve. But someone who's alone in last place isn't called secure while
  it can.

### Fitting the screen
- Names are shortened to fit, and a climb's then begins with its number. The standings' last column
  narrows before a bib is cut off.
- The standings always keep a row. If the climbers who have to come down can't have a line each, one
  line names their climbs, and their new turns are shown a page at a time, as the standings turn.
- The line that says who the round is waiting for names as many as fit, and counts the others.
- The waiting list is one line, which gives the number of cards and names up to 20, as far as the
  screen's edge. Cards with a count of missing `done` marks come first.
- One warning names the first bad line, or else the first doubtful card by starting order and then
  climb, and counts the others. A card that's doubtful for both reasons is reported as having marks
  before its turn.

### The round's folder
- round.json is only read at startup, and only one display at a time can run a folder.
- If saving fails, the display says so and the round goes on. A clock.json that's refused at startup is
  left untouched.
- Climbs' names are compared exactly, and two climbs may share one. If several have moved, the
  message names the first in round.json.
- The climbs' names are saved as soon as the display starts, if clock.json has other names or none.
