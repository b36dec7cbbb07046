// The search for a rotation for an owed turn, when its climber is back. Their owed turns keep their
// order, so each goes after all of their others, and never between two, unlike in postponing.stet.
part of schedule

// Returns the first turn for this climber on this climb that's no earlier than `from` or than it
// was due, that has the climb to itself, and that comes a whole rest after all of their others.
fn resumed_turn(owed: Turn, from: Size, turns: [Turn], spacing: Size) -> Turn {
  claim result == Turn { ..owed, rotation: result.rotation, status: :booked }
  claim result.rotation >= from and result.rotation >= owed.rotation
  claim can_resume_after_turns(owed, result.rotation, turns, spacing)
  claim every sooner in max(from, owed.rotation)..result.rotation {
    not can_resume_after_turns(owed, sooner, turns, spacing)
  }

  related = turns.filter(other => other.climb == owed.climb or other.climber == owed.climber)
  var turn = Turn { ..owed, rotation: max(owed.rotation, from), status: :booked }
  while related.any(other => blocks_resuming(other, turn, spacing)) { turn.rotation += 1 }
  turn
}

// Whether the two would put two people on a climb, or `turn` isn't a whole rest after `other`.
fn blocks_resuming(other: Turn, turn: Turn, spacing: Size) -> Bool {
  shares_climb = other.climb == turn.climb and other.rotation == turn.rotation
  is_too_soon = other.climber == turn.climber and turn.rotation - other.rotation < spacing
  other.is_scheduled() and (shares_climb or is_too_soon)
}

// Finds the turn that was due first, of those that the climber is owed.
fn first_owed(turns: [Turn], climber: Size) -> Size? {
  claim if result is some(i) {
    i < turns.size and turns[i].climber == climber and turns[i].status is :owed
  }

  claim every j, turn in turns {
    if turn.climber == climber and turn.status is :owed {
      result is some(i) and (turns[i].rotation, i) <= (turn.rotation, j)
    }
  }

  var first: Size? = none
  for i, turn in turns {
    if turn.climber != climber or turn.status is not :owed { continue }
    if first is some(sooner) and turns[sooner].rotation <= turn.rotation { continue }
    first = i
  }

  first
}

// Whether the climb is free in this rotation, and it's a whole rest after all the climber's turns.
spec fn can_resume_after_turns(owed: Turn, rotation: Int, turns: [Turn], spacing: Int) -> Bool {
  every other in turns {
    if other.status is :booked | :cut_short {
      (other.climb != owed.climb or other.rotation != rotation)
        and (other.climber != owed.climber or other.rotation + spacing <= rotation)
    }
  }
}

// Whether the owed turn `before[i]` can go in this rotation. That can't be before `from`, or before
// it was due. The climb has to be free, and the climber rested after each turn that they've begun,
// and after each that was due sooner and has been placed in `after`.
spec fn can_resume_in_due_order(
  i: Int,
  rotation: Int,
  before: [Turn],
  after: [Turn],
  from: Int,
  spacing: Int,
) -> Bool {
  owed = before.get(i) else return false
  before.size == after.size
    and rotation >= from
    and rotation >= owed.rotation
    and every j, other in before {
      if other.status is :booked | :cut_short {
        (other.climb != owed.climb or other.rotation != rotation)
          and (other.climber != owed.climber or other.rotation + spacing <= rotation)
      } else if other.climber == owed.climber and (other.rotation, j) < (owed.rotation, i) {
        after[j].rotation + spacing <= rotation
      } else {
        true
      }
    }
}

// Whether `after[i]` books the owed turn `before[i]` in the first rotation that it can go in.
pub spec fn is_first_resumption(
  i: Int,
  before: [Turn],
  after: [Turn],
  from: Int,
  spacing: Int,
) -> Bool {
  owed = before.get(i) else return false
  turn = after.get(i) else return false
  (turn.climber, turn.climb, turn.status) == (owed.climber, owed.climb, :booked)
    and can_resume_in_due_order(i, turn.rotation, before, after, from, spacing)
    and every sooner in 0..turn.rotation {
      not can_resume_in_due_order(i, sooner, before, after, from, spacing)
    }
}

// Whether `after` is `before` with some of the climber's owed turns placed, from the first due.
spec fn has_resumed_some(
  climber: Int,
  before: [Turn],
  after: [Turn],
  from: Int,
  spacing: Int,
) -> Bool {
  before.size == after.size and every i, turn in before {
    after[i] == turn
      or (turn.climber == climber
        and turn.status is :owed
        and is_first_resumption(i, before, after, from, spacing)
        and every j, other in after {
          if other.climber == climber and other.status is :owed {
            (turn.rotation, i) < (other.rotation, j)
          }
        })
  }
}
