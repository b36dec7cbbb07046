// What the operator can do to the schedule.
part of schedule

// Closes a climb. Whoever is climbing it comes down, and gets a whole new turn later, or is owed
// one if they're away. Someone who's withdrawn gets nothing.
pub fn Schedule.suspend(edit self, climb: Size) {
  claim identical(self, Schedule { ..old self, turns: @turns, suspended: @suspended })
  claim @keeps_ended_turns(old self) and @has_same_turns_begun(old self)
  claim if not @attendance.has(:withdrawn) { @has_same_ended_turns(old self) }
  claim every other: Size {
    @suspended.has(other) == (other == climb or (old @suspended).has(other))
  }

  // No other turn changes, and the new turn is still to come.
  claim @turns.size >= (old @turns).size
  claim every i, turn in @turns {
    if i >= (old @turns).size {
      turn.status is not :cut_short and not @is_due(turn)
    } else {
      before = (old @turns)[i]
      is_interrupted = @is_climbing and @is_due(before) and before.climb == climb
      turn == if is_interrupted { Turn { ..before, status: :cut_short } } else { before }
    }
  }

  // The new turn is as soon as it can be, if the climber is here to take it.
  claim every turn in old @turns {
    if @is_climbing and @is_due(turn) and turn.climb == climb {
      @turns.size == (old @turns).size + 1 and match @attendance[turn.climber] {
        :present => is_first_postponement(@turns[@turns.size - 1], turn, old @turns, @spacing)
        :away => @turns[@turns.size - 1] == Turn { ..turn, status: :owed }
        :withdrawn => @turns[@turns.size - 1] == Turn { ..turn, status: :forfeited }
      }
    }
  }

  if @is_climbing and @turns.find_where(turn => @is_due(turn) and turn.climb == climb) is some(i) {
    attendance = @attendance[@turns[i].climber]
    new_turn = if attendance is :present {
      postponed_turn(@turns[i], @turns, @spacing)
    } else {
      Turn { ..@turns[i], status: attendance.status }
    }

    @turns[i].status = :cut_short
    @turns.push(new_turn)
  }

  @suspended.add(climb)
}

// Opens a climb again. Turns that were moved keep their new times.
pub fn Schedule.reopen(edit self, climb: Size) {
  claim identical(self, Schedule { ..old self, suspended: @suspended })
  claim every other: Size {
    @suspended.has(other) == (other != climb and (old @suspended).has(other))
  }

  _ = @suspended.swap_remove(climb)
}

// Whether the climber's attendance can change, which it can't once they've finished or withdrawn.
pub fn Schedule.is_still_in(self, climber: Size) -> Bool {
  claim result
    == (climber < @climbers
      and @attendance[climber] is not :withdrawn
      and any climb in 0..@climbs { @has_turn_left(climber, climb) })

  prove every turn in @turns {
    if @is_pending(turn) { @has_turn_left(turn.climber, turn.climb) }
  }

  @turns.any(turn => turn.climber == climber and @is_pending(turn))
    and @attendance[climber] is not :withdrawn
}

// Sets a climber as away, back or withdrawn. A turn that's running goes on. Someone who's back
// gets no owed turn before the rotation `earliest`.
pub fn Schedule.set_attendance(
  edit self,
  climber: Size,
  attendance: Attendance,
  earliest: Size = 0,
) {
  proved require @is_still_in(climber)

  claim identical(self, Schedule { ..old self, turns: @turns, attendance: @attendance })
  claim @keeps_ended_turns(old self) and @has_same_turns_begun(old self)
  claim every who, current in @attendance {
    current == if who == climber { attendance } else { (old @attendance)[who] }
  }

  // Nobody else's turn changes, and nor does one that has begun.
  claim @turns.size == (old @turns).size
  claim every i, turn in old @turns {
    if turn.climber != climber or (turn.is_scheduled() and turn.rotation < @next_start()) {
      @turns[i] == turn
    } else if attendance is :present and turn.status is :owed {
      is_first_resumption(i, old @turns, @turns, max(@next_start(), earliest), @spacing)
    } else {
      @turns[i] == Turn { ..turn, status: attendance.status }
    }
  }

  if attendance is :present {
    @bring_back(climber, earliest)
  } else {
    @set_aside(climber, attendance)
  }
}

// Takes the climber's turns that haven't begun off the schedule.
fn Schedule.set_aside(edit self, climber: Size, attendance: Attendance) {
  proved require attendance is not :present,
    climber < @climbers,
    @attendance[climber] is not :withdrawn

  from = @next_start()
  for edit turn in @turns {
    if turn.climber == climber and is_left(turn, from) { turn.status = attendance.status }
  }

  @attendance[climber] = attendance
}

// Places the turns that the climber is owed, in the order that they were due.
fn Schedule.bring_back(edit self, climber: Size, earliest: Size) {
  proved require climber < @climbers, @attendance[climber] is not :withdrawn

  claim has_resumed_some(climber, old @turns, @turns, max(@next_start(), earliest), @spacing)
  claim every turn in @turns { turn.climber != climber or turn.status is not :owed }

  from = max(@next_start(), earliest)
  while first_owed(@turns, climber) is some(i) {
    invariant has_resumed_some(climber, old @turns, @turns, from, @spacing)

    @turns[i] = resumed_turn(@turns[i], from, @turns, @spacing)
  }

  @attendance[climber] = :present
}
