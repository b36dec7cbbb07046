// The scoreboard, which is where the judges' cards meet the schedule.
import ./card { Card }
import ./schedule { Schedule, Turn }
import ./score { Order }
import ./standings { Standing }

pub data Board {
  cards: List<List<Card>>,
  standings: List<Standing>,
  by_place: List<Size>,  // the climbers from first to last, and in starting order within a tie
  unjudged: List<Turn>,  // turns that are over, but whose cards the judges haven't closed
}

pub fn Board.new(judged: [List<Card>], schedule: Schedule, order: Order) -> Board {
  cards = with_unfinished_cards_open(judged, schedule)
  ranked = standings.rank(cards, order)
  by_place =
    List.filled_by(cards.size, climber => Size(climber)).sorted_by(climber => ranked[climber].place)
  unjudged = schedule.turns.filter(turn => {
    not turn.is_cut_short
      and not schedule.is_owed(turn)
      and not cards[turn.climber][turn.climb].is_closed()
  })

  Board { cards, standings: ranked, by_place, unjudged }
}

// The judges' lines have no times, so only the number of `done` marks shows that every turn has
// been written up. A card needs one for its whole turn, and one for each that was cut short.
fn dones_needed(turn: Turn, cut_short: [Turn]) -> Size {
  1 + cut_short.count(other => other.climber == turn.climber and other.climb == turn.climb)
}

// A card can still gain a score while its climber is owed a turn, or while a turn hasn't been
// written up, even if its last mark is `done`.
fn with_unfinished_cards_open(judged: [List<Card>], schedule: Schedule) -> List<List<Card>> {
  claim every turn in schedule.turns {
    if schedule.is_owed(turn) { not result[turn.climber][turn.climb].is_done }
  }

  cut_short = schedule.turns.filter(turn => turn.is_cut_short)
  var cards = copy judged
  for at, turn in schedule.turns {
    invariant every seen in schedule.turns[..at] {
      if schedule.is_owed(seen) {
        seen.climber < cards.size
          and seen.climb < cards[seen.climber].size
          and not cards[seen.climber][seen.climb].is_done
      }
    }

    edit card = cards[turn.climber][turn.climb]
    if schedule.is_owed(turn) or card.dones < dones_needed(turn, cut_short) { card.reopen() }
  }

  cards
}
