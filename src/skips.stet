// The time that the clock has jumped over. It's on the round's clock, but nobody rested in it.
import ./timing { Timing }

pub type Skips {
  total_ms: Size = 0,
  before_ms: List<Size> = [],  // the total as each rotation began, up to the last that was skipped
}

pub fn Skips.new() -> Skips { Skips {} }

// How much was skipped in all the rotations before this one.
pub fn Skips.ms_before(self, rotation: Size) -> Size { @before_ms.get(rotation) else @total_ms }

// Rotations have to be added in order.
pub fn Skips.add(edit self, rotation: Size, ms: Size) {
  @before_ms.grow_to(rotation + 1, @total_ms)
  @total_ms += ms
}

// Whether the whole rest passes between turns in these two rotations, in time that isn't skipped.
pub fn Skips.leave_rest(self, timing: Timing, earlier: Size, later: Size) -> Bool {
  skipped_ms = @ms_before(later) - @ms_before(earlier + 1)
  1000 * (timing.turn_start(later) - timing.turn_end(earlier)) - skipped_ms >= 1000 * timing.rest
}
