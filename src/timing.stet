// How a round's time is divided. It runs in rotations, numbered from 0, and each is a changeover
// followed by a turn on every climb at once. Times are seconds from the start of the round.
import ./setup { Seconds, TurnSeconds }

pub data Timing { changeover: Seconds, turn: TurnSeconds, rest: Seconds }

pub fn Timing.period(self) -> Int { @changeover + @turn }

pub fn Timing.turn_start(self, rotation: Size) -> Int { rotation * @period() + @changeover }

pub fn Timing.turn_end(self, rotation: Size) -> Int { (rotation + 1) * @period() }

// The fewest rotations from one of a climber's turns to their next. It's 2 if they sit one out.
pub fn Timing.spacing(self) -> Size {
  claim 1 <= result <= @rest + 1

  (@turn + @rest).ceil_div(@period())
}

// Two turns leave the whole rest between them exactly when they're at least `spacing` apart.
pub proof fn spacing_gives_the_rest(timing: Timing, earlier: Size, later: Size) {
  claim (later - earlier >= timing.spacing())
    == (timing.turn_start(later) - timing.turn_end(earlier) >= timing.rest)
}

test "a rest is rounded up to whole rotations, and changeovers count toward it" {
  spacings =
    [0, 15, 16, 240, 270, 271].map(rest => { Timing { changeover: 15, turn: 240, rest }.spacing() })
  expect spacings == [1, 1, 2, 2, 2, 3]
}
