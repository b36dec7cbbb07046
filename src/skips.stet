// The time that the clock has jumped over. It's on the round's clock, but nobody rested in it.
import ./timing { Timing }

pub type Skips {
  total_ms: Size = 0,
  before_ms: List<Size> = [],  // the total as each rotation began, up to the last that was skipped
}

pub fn Skips.new() -> Skips {
  claim every rotation: Size { result.ms_before(rotation) == 0 }

  Skips {}
}

pub spec fn Skips.are_all_before(self, rotation: Int) -> Bool { @before_ms.size <= rotation }

// How much was skipped in all the rotations before this one.
pub fn Skips.ms_before(self, rotation: Size) -> Size { @before_ms.get(rotation) else @total_ms }

pub fn Skips.add(edit self, rotation: Size, ms: Size) {
  proved require @are_all_before(rotation)

  claim @are_all_before(rotation + 1) and @has_added(old self, rotation, ms)

  @before_ms.grow_to(rotation + 1, @total_ms)
  @total_ms += ms
}

pub spec fn Skips.has_added(self, before: Skips, rotation: Int, ms: Int) -> Bool {
  every other: Size {
    @ms_before(other) == before.ms_before(other) + if other > rotation { ms } else { 0 }
  }
}

// The time from the end of one rotation to the start of a later one's turn, less what was skipped.
pub spec fn Skips.rest_ms(self, timing: Timing, earlier: Size, later: Size) -> Int {
  opaque

  between = later - earlier - 1
  1000 * (between * (timing.changeover + timing.turn) + timing.changeover)
    - (@ms_before(later) - @ms_before(earlier + 1))
}

pub spec fn Skips.is_whole_rest(self, timing: Timing, earlier: Size, later: Size) -> Bool {
  opaque

  @rest_ms(timing, earlier, later) >= 1000 * timing.rest
}

// Whether the whole rest passes between turns in these two rotations, in time that isn't skipped.
pub fn Skips.leave_rest(self, timing: Timing, earlier: Size, later: Size) -> Bool {
  claim result == @is_whole_rest(timing, earlier, later)

  skipped_ms = @ms_before(later) - @ms_before(earlier + 1)
  1000 * (timing.turn_start(later) - timing.turn_end(earlier)) - skipped_ms >= 1000 * timing.rest
}

// Nothing has been skipped from this rotation on. So from there, the spacing gives a whole rest,
// and a turn that moves later keeps its rest.
pub proof fn later_is_rested(skips: Skips, timing: Timing, from: Size) {
  require skips.are_all_before(from)

  claim every earlier: Size {
    every later: Size {
      if earlier + 1 >= from and later - earlier >= timing.spacing() {
        skips.is_whole_rest(timing, earlier, later)
      }
    }
  }

  claim every earlier: Size {
    every due: Size {
      every later: Size {
        if earlier < from <= due <= later and skips.is_whole_rest(timing, earlier, due) {
          skips.is_whole_rest(timing, earlier, later)
        }
      }
    }
  }
}
