// How a schedule compares with an earlier one, for claims. If it has the same ended turns and the
// same turns begun, the board needn't be made again. If it keeps them, no range widens and no card
// becomes doubtful.
part of schedule

// Whether the same whole turns have ended in both, each after as many that were cut short.
pub spec fn Schedule.has_same_ended_turns(self, other: Schedule) -> Bool {
  @climbers == other.climbers and @climbs == other.climbs and every climber in 0..@climbers {
    every climb in 0..@climbs {
      @has_turn_left(climber, climb) == other.has_turn_left(climber, climb)
        and (@has_turn_left(climber, climb)
          or (@turn_count(climber, climb) == other.turn_count(climber, climb)
            and @was_cut_short(climber, climb) == other.was_cut_short(climber, climb)))
    }
  }
}

// Whether everyone has begun as many turns on each climb in both.
pub spec fn Schedule.has_same_turns_begun(self, other: Schedule) -> Bool {
  every climber in 0..@climbers {
    every climb in 0..@climbs {
      @turns_begun(climber, climb) == other.turns_begun(climber, climb)
    }
  }
}

// Whether each card that has no turn left in `before` still has none, and has as many as it had.
pub spec fn Schedule.keeps_ended_turns(self, before: Schedule) -> Bool {
  @climbers == before.climbers and @climbs == before.climbs and every climber in 0..@climbers {
    every climb in 0..@climbs {
      before.has_turn_left(climber, climb)
        or (not @has_turn_left(climber, climb)
          and @turn_count(climber, climb) == before.turn_count(climber, climb))
    }
  }
}

// Whether everyone has begun at least as many turns on each climb as they had in `before`.
pub spec fn Schedule.keeps_turns_begun(self, before: Schedule) -> Bool {
  every climber in 0..@climbers {
    every climb in 0..@climbs {
      @turns_begun(climber, climb) >= before.turns_begun(climber, climb)
    }
  }
}
