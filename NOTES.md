# Notes

## Open questions
- **When is a climb over for scoring?** Judges write later than things happen, so the clock alone
  never closes a card. It takes a `top`, or a `done` once the climber's turn has been climbed.
- **Can a secure place still improve?** Yes. Secure means that the climber can't fall below it.
- **What if a climb can't be mended?** The spec only suspends climbs, so the round waits for it.
  A climb can't be struck from the round.

## What must always hold
1. No climb has two people on it, and nobody is called to two climbs at once.
2. Everyone gets their whole rest between turns, however the turns are rescheduled.
3. Nobody is sent up a suspended climb.
4. Nobody loses a turn to a loose hold: everyone gets one whole turn on every climb.
5. Nobody finishes outside the best and worst place shown, unless the judges correct their file.
6. A place is called secure only if it survives every rival finishing perfectly.
7. Equal records share a rank.
