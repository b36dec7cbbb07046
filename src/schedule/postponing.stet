// The search for a new rotation, for a turn that's cut short or falls due on a suspended climb. The
// climber keeps their other turns, so it may go between two of those, unlike in resuming.stet.
part of schedule

// Returns the first later turn for this climber on this climb that none of `turns` blocks.
fn postponed_turn(missed: Turn, turns: [Turn], spacing: Size) -> Turn {
  claim result.climber == missed.climber and result.climb == missed.climb
  claim result.rotation > missed.rotation and result.status is :booked
  claim every other in turns { not blocks_postponing(other, result, spacing) }
  claim is_first_postponement(result, missed, turns, spacing)

  related = turns.filter(other => other.climb == missed.climb or other.climber == missed.climber)
  var turn = Turn { ..missed, rotation: missed.rotation + 1, status: :booked }
  while related.any(other => blocks_postponing(other, turn, spacing)) { turn.rotation += 1 }
  turn
}

// Whether the two would put two people on a climb, or leave too little rest before or after `turn`.
fn blocks_postponing(other: Turn, turn: Turn, spacing: Size) -> Bool {
  shares_climb = other.climb == turn.climb and other.rotation == turn.rotation
  is_too_near = other.climber == turn.climber and (turn.rotation - other.rotation).abs() < spacing
  other.is_scheduled() and (shares_climb or is_too_near)
}

// Whether the climb is free in this rotation, and the climber has a whole rest before and after it.
spec fn can_postpone_between_turns(
  missed: Turn,
  rotation: Int,
  turns: [Turn],
  spacing: Int,
) -> Bool {
  every other in turns {
    if other.status is :booked | :cut_short {
      (other.climb != missed.climb or other.rotation != rotation)
        and (other.climber != missed.climber
          or other.rotation + spacing <= rotation
          or rotation + spacing <= other.rotation)
    }
  }
}

// Whether `turn` makes up for `missed`, in the first later rotation that has room for it.
spec fn is_first_postponement(turn: Turn, missed: Turn, turns: [Turn], spacing: Int) -> Bool {
  (turn.climber, turn.climb, turn.status) == (missed.climber, missed.climb, :booked)
    and turn.rotation > missed.rotation
    and can_postpone_between_turns(missed, turn.rotation, turns, spacing)
    and every sooner in missed.rotation + 1..turn.rotation {
      not can_postpone_between_turns(missed, sooner, turns, spacing)
    }
}
