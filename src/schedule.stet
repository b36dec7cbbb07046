// Who is on which climb in each rotation. Climbers and climbs are known by their positions in the
// setup's lists. This file has the rules that every schedule keeps, and how rotations go by.
part schedule/changes
part schedule/comparisons
part schedule/postponing
part schedule/questions
part schedule/resuming

import json { Json }

pub type Status =
  | booked     // a whole turn, in the past, the present or the future
  | cut_short  // It stays in the schedule, since the climber needs a rest after it too.
  | owed       // Its climber is away. It's off the schedule, and its rotation is when it was due.
  | forfeited  // Its climber has withdrawn. It's off the schedule for good.

pub data Turn { climber: Size, climb: Size, rotation: Size, status: Status = :booked }

// Whether the turn takes up its rotation on the climb.
pub fn Turn.is_scheduled(self) -> Bool { @status is :booked | :cut_short }

// A climber's attendance decides the status of their turns that haven't begun.
pub table Attendance | status: Status {
  present            | :booked
  away               | :owed
  withdrawn          | :forfeited
}

pub Attendance is Json

pub type Schedule {
  pub readonly climbers: Size,
  pub readonly climbs: Size,
  pub readonly spacing: Size,  // the fewest rotations from a climber's turn to their next
  pub readonly turns: List<Turn>,
  pub readonly attendance: List<Attendance>,
  pub readonly suspended: Set<Size> = Set(),
  pub readonly rotation: Size = 0,
  pub readonly is_climbing: Bool = false,  // false during the rotation's changeover
  has_ended: Bool = false,
}
  claim @spacing >= 1 and @attendance.size == @climbers
  claim every turn in @turns { turn.climber < @climbers and turn.climb < @climbs }
  // No climb has two people on it.
  claim every i, a in @turns {
    every j, b in @turns {
      if i != j and a.is_scheduled() and b.is_scheduled() and a.climb == b.climb {
        a.rotation != b.rotation
      }
    }
  }
  // A climber's turns are always a whole rest apart.
  claim every i, a in @turns {
    every j, b in @turns {
      if i != j and a.is_scheduled() and b.is_scheduled() and a.climber == b.climber {
        (a.rotation - b.rotation).abs() >= @spacing
      }
    }
  }
  // Nobody is climbing on a suspended climb.
  claim every turn in @turns {
    if @is_climbing and turn.rotation == @rotation and @suspended.has(turn.climb) {
      turn.status is not :booked
    }
  }
  // Only someone who's present has a turn still to begin. Only someone who's away is owed one, and
  // only someone who's withdrawn has forfeited one.
  claim every turn in @turns {
    (turn.is_scheduled() and turn.rotation < @rotation + Int(@is_climbing))
      or turn.status == @attendance[turn.climber].status
  }
  // What's owed is due after the turn that's running, so if that's cut short, it's owed first.
  claim every a in @turns {
    every b in @turns {
      if a.climber == b.climber and a.status is :booked and b.status is :owed {
        a.rotation < b.rotation
      }
    }
  }
  // The round isn't over while anyone has a turn or is owed one.
  claim every turn in @turns {
    if @has_ended {
      turn.status is not :owed and (not turn.is_scheduled() or turn.rotation < @rotation)
    }
  }
  // Everyone has one whole turn on every climb, unless they're owed it or have forfeited it.
  claim every climber in 0..@climbers {
    every climb in 0..@climbs {
      @turns.count(
        turn => turn.climber == climber and turn.climb == climb and turn.status is not :cut_short
      ) == 1
    }
  }
  // That implies this, which is easier for proofs to use.
  claim every i, a in @turns {
    every j, b in @turns {
      if i != j and a.climber == b.climber and a.climb == b.climb {
        a.status is :cut_short or b.status is :cut_short
      }
    }
  }

// Climbers start one rotation apart, and take the climbs in order with a rest after each.
pub fn Schedule.new(climbers: Size, climbs: Size, spacing: Size) -> Schedule {
  require spacing >= 1

  var turns = List<Turn>()
  for climber in 0..climbers {
    for climb in 0..climbs {
      invariant is_laid_out(turns, climbs, spacing, climber, climb)

      turns.push(Turn { climber, climb, rotation: climber + climb * spacing })
    }
  }

  Schedule {
    climbers,
    climbs,
    spacing,
    turns,
    attendance: List.filled(climbers, Attendance.present),
  }
}

// Whether `turns` is the opening schedule, up to but not including this climber's turn on this
// climb.
spec fn is_laid_out(turns: [Turn], climbs: Int, spacing: Int, climber: Int, climb: Int) -> Bool {
  are_on_time = every turn in turns {
    turn.rotation == turn.climber + turn.climb * spacing
      and turn.status is :booked
      and turn.climb < climbs
      and (turn.climber, turn.climb) < (climber, climb)
  }

  are_distinct = every i, a in turns {
    every j, b in turns { i == j or a.climber != b.climber or a.climb != b.climb }
  }

  are_all_there = every who in 0..=climber {
    every which in 0..climbs {
      turns.count(
        turn => turn.climber == who and turn.climb == which and turn.status is not :cut_short
      ) == Int(who < climber or which < climb)
    }
  }

  are_on_time and are_distinct and are_all_there
}

pub fn Schedule.is_finished(self) -> Bool { @has_ended }

// The first rotation whose turn hasn't begun.
pub fn Schedule.next_start(self) -> Size { @rotation + Int(@is_climbing) }

// Whether this is a whole turn in the current rotation.
pub fn Schedule.is_due(self, turn: Turn) -> Bool {
  turn.rotation == @rotation and turn.status is :booked
}

// Whether this is a whole turn that hasn't ended yet, or one that's owed.
pub fn Schedule.is_pending(self, turn: Turn) -> Bool { is_left(turn, @rotation) }

fn is_left(turn: Turn, rotation: Size) -> Bool {
  turn.status is :owed or (turn.status is :booked and turn.rotation >= rotation)
}

// Ends the changeover. A turn that's due on a suspended climb is postponed.
pub fn Schedule.start_climbing(edit self) {
  require not @is_climbing

  claim identical(self, Schedule { ..old self, turns: @turns, is_climbing: true })
  claim @has_same_ended_turns(old self) and @keeps_turns_begun(old self)

  // No turn begins for someone who's away or withdrawn.
  claim every turn in @turns {
    if @is_due(turn) { @attendance[turn.climber] is :present }
  }

  // No other turn moves, and these only move later.
  claim @turns.size == (old @turns).size
  claim every i, turn in old @turns {
    if @is_due(turn) and @suspended.has(turn.climb) {
      @turns[i].rotation > @rotation
        and identical(@turns[i], Turn { ..turn, rotation: @turns[i].rotation })
    } else {
      @turns[i] == turn
    }
  }

  // Each moves no further than it has to.
  claim every i, turn in old @turns {
    if @is_due(turn) and @suspended.has(turn.climb) {
      is_first_postponement(@turns[i], turn, (old @turns).filter(other => other != turn), @spacing)
    }
  }

  for i in 0..@turns.size {
    // Only turns that haven't begun are moved.
    invariant @has_same_turns_begun(old self)

    turn = @turns[i]
    if @is_due(turn) and @suspended.has(turn.climb) {
      @turns[i] = postponed_turn(turn, @turns.filter(other => other != turn), @spacing)
    }
  }

  @is_climbing = true
}

// Ends the rotation. The round ends with it, unless someone has a turn or is owed one.
pub fn Schedule.stop_climbing(edit self) {
  require @is_climbing

  claim identical(self, Schedule {
    ..old self,
    rotation: old @rotation + 1,
    is_climbing: false,
    has_ended: @has_ended,
  })

  claim @has_ended == every turn in @turns { not @is_pending(turn) }
  claim @has_same_turns_begun(old self)

  @rotation += 1
  @is_climbing = false
  @has_ended = not @turns.any(turn => is_left(turn, @rotation))
}
