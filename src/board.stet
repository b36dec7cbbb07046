// The scoreboard, which is where the judges' cards meet the schedule.
import ./card { Card }
import ./schedule { Schedule, Turn }
import ./score { Order }
import ./standings { Standing }

// A card that the judges haven't closed, though its whole turn is over. `missing_dones` is 0 unless
// it had a turn cut short.
pub data Unjudged { climber: Size, climb: Size, missing_dones: Size = 0 }

pub data Board {
  cards: List<List<Card>>,
  standings: List<Standing>,
  by_place: List<Size>,  // the climbers from first to last, and in starting order within a tie
  unjudged: List<Unjudged>,
}

pub fn Board.new(judged: [List<Card>], schedule: Schedule, order: Order) -> Board {
  cards = with_unfinished_cards_open(judged, schedule)
  ranked = standings.rank(cards, order)
  by_place =
    List.filled_by(cards.size, climber => Size(climber)).sorted_by(climber => ranked[climber].place)
  Board { unjudged: find_unjudged(cards, schedule), cards, standings: ranked, by_place }
}

// The screen may have room for only a few. Those that are missing a `done` come first, since their
// judges may think that they've finished.
fn find_unjudged(cards: [List<Card>], schedule: Schedule) -> List<Unjudged> {
  cut_short = schedule.turns.filter(turn => turn.is_cut_short)
  var unjudged = List<Unjudged>()
  for turn in schedule.turns {
    card = cards[turn.climber][turn.climb]
    if turn.is_cut_short or schedule.is_owed(turn) or card.is_closed() { continue }
    needed = dones_needed(turn, cut_short)
    missing_dones = if needed > 1 { max(needed - card.dones, 0) } else { 0 }
    unjudged.push(Unjudged { climber: turn.climber, climb: turn.climb, missing_dones })
  }

  unjudged.sorted_by(card => card.missing_dones == 0)
}

// The judges' lines have no times, so only the number of `done` marks shows that every turn has
// been written up. A card needs one for its whole turn, and one for each that was cut short.
fn dones_needed(turn: Turn, cut_short: [Turn]) -> Size {
  1 + cut_short.count(other => other.climber == turn.climber and other.climb == turn.climb)
}

// A card can still gain a score while its climber is owed a turn, or while a turn hasn't been
// written up, even if its last mark is `done`.
fn with_unfinished_cards_open(judged: [List<Card>], schedule: Schedule) -> List<List<Card>> {
  claim every turn in schedule.turns {
    if schedule.is_owed(turn) { not result[turn.climber][turn.climb].is_done }
  }

  cut_short = schedule.turns.filter(turn => turn.is_cut_short)
  var cards = copy judged
  for at, turn in schedule.turns {
    invariant every seen in schedule.turns[..at] {
      if schedule.is_owed(seen) {
        seen.climber < cards.size
          and seen.climb < cards[seen.climber].size
          and not cards[seen.climber][seen.climb].is_done
      }
    }

    edit card = cards[turn.climber][turn.climb]
    if schedule.is_owed(turn) or card.dones < dones_needed(turn, cut_short) { card.reopen() }
  }

  cards
}
