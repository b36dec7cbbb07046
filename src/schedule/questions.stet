// What the screen and the board ask of the schedule.
part of schedule

// Who has a whole turn on this climb in this rotation.
pub fn Schedule.climber_on(self, climb: Size, rotation: Size) -> Size? {
  claim every turn in @turns {
    if turn.climb == climb and turn.rotation == rotation and turn.status is :booked {
      result == turn.climber
    }
  }

  claim if result is some(climber) { @turns.has(Turn { climber, climb, rotation }) }

  @turns.first_where(
    turn => turn.climb == climb and turn.rotation == rotation and turn.status is :booked
  )?.climber
}

// The turn that this climber has on this climb, other than those that were cut short.
pub fn Schedule.turn_of(self, climber: Size, climb: Size) -> Turn {
  require climber < @climbers, climb < @climbs

  @turns.first_where(
    turn => turn.climber == climber and turn.climb == climb and turn.status is not :cut_short
  ) else panic("everyone has a turn on every climb")
}

// The turn that this climber is on, or else their next.
pub fn Schedule.next_turn_of(self, climber: Size) -> Turn? {
  claim if result is some(next) {
    @turns.has(next)
      and next.climber == climber
      and next.rotation >= @rotation
      and next.status is :booked
  }

  claim every turn in @turns {
    if turn.climber == climber and turn.rotation >= @rotation and turn.status is :booked {
      result is some(next) and next.rotation <= turn.rotation
    }
  }

  @turns
    .filter(turn => turn.climber == climber and turn.status is :booked and @is_pending(turn))
    .min_by(turn => turn.rotation)
}

// Who the round is waiting for, in starting order. It only waits when all that's left is owed.
pub fn Schedule.overdue_climbers(self) -> List<Size> {
  if @turns.any(turn => turn.status is :booked and @is_pending(turn)) { return [] }
  var climbers = @turns.filter(turn => turn.status is :owed).map(turn => turn.climber).sorted()
  climbers.dedup()
  climbers
}

// The number of rotations up to the last that has a turn, or to the present one if that's later.
pub fn Schedule.rotation_count(self) -> Int {
  var last = @rotation - Int(@has_ended)
  for turn in @turns {
    if turn.is_scheduled() { last = max(last, turn.rotation) }
  }

  last + 1
}

// Returns a list for each climber, with the number of turns that they've begun on each climb.
pub fn Schedule.count_turns_begun(self) -> List<List<Size>> {
  claim result.size == @climbers and every climber, own in result {
    own.size == @climbs and every climb, count in own { count == @turns_begun(climber, climb) }
  }

  var counts = List.filled(@climbers, List.filled(@climbs, Size(0)))
  for at, turn in @turns {
    invariant every climber, own in counts {
      every climb, count in own {
        count == @turns[..at].count(seen => @has_begun_on(seen, climber, climb))
      }
    }

    if turn.is_scheduled() and turn.rotation < @next_start() {
      counts[turn.climber][turn.climb] += 1
    }
  }

  counts
}

// How many turns this climber has begun on this climb, with those that were cut short.
pub spec fn Schedule.turns_begun(self, climber: Int, climb: Int) -> Int {
  @turns.count(turn => @has_begun_on(turn, climber, climb))
}

spec fn Schedule.has_begun_on(self, turn: Turn, climber: Int, climb: Int) -> Bool {
  turn.climber == climber
    and turn.climb == climb
    and turn.status is :booked | :cut_short
    and (turn.rotation < @rotation or (turn.rotation == @rotation and @is_climbing))
}

// Whether this climber's whole turn on this climb hasn't ended yet, or is owed.
pub spec fn Schedule.has_turn_left(self, climber: Int, climb: Int) -> Bool {
  @turns.any(
    turn => turn.climber == climber
      and turn.climb == climb
      and (turn.status is :owed or (turn.status is :booked and turn.rotation >= @rotation))
  )
}

// How many turns this climber has on this climb, with those that were cut short or are owed.
pub spec fn Schedule.turn_count(self, climber: Int, climb: Int) -> Int {
  @turns.count(
    turn => turn.climber == climber and turn.climb == climb and turn.status is not :forfeited
  )
}

// Whether this climber has had a turn cut short on this climb.
pub spec fn Schedule.was_cut_short(self, climber: Int, climb: Int) -> Bool {
  @turns.any(turn => turn.climber == climber and turn.climb == climb and turn.status is :cut_short)
}
