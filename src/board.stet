// The scoreboard, which is where the judges' cards meet the schedule.
import ./card { Card }
import ./schedule { Schedule, Turn }
import ./score { Order }
import ./standings { Standing }

pub data Board {
  cards: List<List<Card>>,
  standings: List<Standing>,
  by_place: List<Size>,  // the climbers from first to last, and in starting order within a tie
  unjudged: List<Turn>,  // turns that are over, but whose cards the judges haven't closed
}

pub fn Board.new(judged: [List<Card>], schedule: Schedule, order: Order) -> Board {
  cards = with_owed_turns_open(judged, schedule)
  ranked = standings.rank(cards, order)
  by_place =
    List.filled_by(cards.size, climber => Size(climber)).sorted_by(climber => ranked[climber].place)
  unjudged = schedule.turns.filter(turn => {
    not turn.is_cut_short
      and not schedule.is_owed(turn)
      and not cards[turn.climber][turn.climb].is_closed()
  })

  Board { cards, standings: ranked, by_place, unjudged }
}

// A climber who is still owed a turn can still score on it, even if a judge has written `done`, as
// one might when a loose hold stops the climber.
fn with_owed_turns_open(judged: [List<Card>], schedule: Schedule) -> List<List<Card>> {
  claim every turn in schedule.turns {
    if schedule.is_owed(turn) { not result[turn.climber][turn.climb].is_done }
  }

  var cards = copy judged
  for at, turn in schedule.turns {
    invariant every seen in schedule.turns[..at] {
      if schedule.is_owed(seen) {
        seen.climber < cards.size
          and seen.climb < cards[seen.climber].size
          and not cards[seen.climber][seen.climb].is_done
      }
    }

    if schedule.is_owed(turn) { cards[turn.climber][turn.climb].reopen() }
  }

  cards
}
