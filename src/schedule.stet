// Who is on which climb in each rotation. Climbers and climbs are known by their positions in the
// setup's lists.

pub data Turn { climber: Size, climb: Size, rotation: Size }

pub type Schedule {
  pub readonly climbers: Size,
  pub readonly climbs: Size,
  pub readonly spacing: Size,  // the fewest rotations from a climber's turn to their next
  pub readonly turns: List<Turn>,
}
  claim @spacing >= 1
  // No climb has two people on it.
  claim every i, a in @turns {
    every j, b in @turns {
      if i != j and a.climb == b.climb { a.rotation != b.rotation }
    }
  }
  // A climber's turns are always a whole rest apart.
  claim every i, a in @turns {
    every j, b in @turns {
      if i != j and a.climber == b.climber and a.rotation <= b.rotation {
        b.rotation - a.rotation >= @spacing
      }
    }
  }
  // Everyone has one turn on every climb.
  claim every climber in 0..@climbers {
    every climb in 0..@climbs {
      @turns.count(turn => turn.climber == climber and turn.climb == climb) == 1
    }
  }

// Climbers start one rotation apart, and take the climbs in order with a rest after each.
pub fn Schedule.new(climbers: Size, climbs: Size, spacing: Size) -> Schedule {
  require spacing >= 1

  var turns = List<Turn>()
  for climber in 0..climbers {
    invariant is_laid_out(turns, climbs, spacing, climber, 0)

    for climb in 0..climbs {
      invariant is_laid_out(turns, climbs, spacing, climber, climb)

      turns.push(Turn { climber, climb, rotation: climber + climb * spacing })
    }
  }

  Schedule { climbers, climbs, spacing, turns }
}

// Whether `turns` is the opening schedule, up to but not including this climber's turn on this
// climb.
spec fn is_laid_out(turns: [Turn], climbs: Int, spacing: Int, climber: Int, climb: Int) -> Bool {
  are_on_time = every turn in turns {
    turn.rotation == turn.climber + turn.climb * spacing
      and turn.climb < climbs
      and (turn.climber, turn.climb) < (climber, climb)
  }

  are_distinct = every i, a in turns {
    every j, b in turns { i == j or a.climber != b.climber or a.climb != b.climb }
  }

  are_all_there = every who in 0..=climber {
    every which in 0..climbs {
      turns.count(turn => turn.climber == who and turn.climb == which)
        == Int(who < climber or which < climb)
    }
  }

  are_on_time and are_distinct and are_all_there
}
