// The scoreboard, which is where the judges' cards meet the schedule.
import ./board_card { BoardCard, CardStatus }
import ./card { Card, can_become, can_grow_into, covers_everyone, has_same_holds }
import ./doubts { Doubt, lists_doubts }
import ./schedule { Schedule, Turn }
import ./score { Order }
import ./standings { Standing }

// A card in the waiting list, which the judges haven't closed, though it has no turn left.
// `missing_dones` is 0 unless it had a turn cut short.
pub data WaitingCard { climber: Size, climb: Size, missing_dones: Size = 0 }

pub data Board {
  cards: List<List<BoardCard>>,
  standings: List<Standing>,
  by_place: List<Size>,  // the climbers from first to last, and in starting order within a tie
  waiting_list: List<WaitingCard>,
  doubts: List<Doubt>,
}

pub fn Board.new(judged: [List<Card>], schedule: Schedule, order: Order) -> Board {
  proved require covers_everyone(judged, schedule)

  claim result.cards == board_cards(judged, schedule)
  claim result.standings == standings.rank(result.cards, order)
  claim result.is_for(judged, schedule, order)

  cards = board_cards(judged, schedule)
  ranked = standings.rank(cards, order)
  by_place =
    List.filled_by(cards.size, climber => Size(climber)).sorted_by(climber => ranked[climber].place)
  Board {
    waiting_list: waiting_list_for(cards, schedule),
    doubts: doubts.find(judged, schedule),
    cards,
    standings: ranked,
    by_place,
  }
}

// Whether every part of the board is right for these cards and this schedule.
pub spec fn Board.is_for(self, judged: [List<Card>], schedule: Schedule, order: Order) -> Bool {
  shows_cards(@cards, judged, schedule)
    and standings.is_ranking(@standings, @cards, order)
    and lists_by_place(@by_place, @standings)
    and lists_waiting_cards(@waiting_list, @cards, schedule)
    and lists_doubts(@doubts, judged, schedule)
}

// The cards have the judges' marks, each with the right status.
spec fn shows_cards(cards: [List<BoardCard>], judged: [List<Card>], schedule: Schedule) -> Bool {
  covers_everyone(judged, schedule)
    and covers_everyone(cards, schedule)
    and every climber, own in judged {
      every climb, card in own {
        cards[climber][climb].marks == card
          and cards[climber][climb].status == right_status(card, climber, climb, schedule)
      }
    }
}

// A top always closes a card. A `done` doesn't close one that has more to be written, and a blank
// one needs no `done` if it has had no turn and will have none.
spec fn right_status(card: Card, climber: Int, climb: Int, schedule: Schedule) -> CardStatus {
  if card.top is not none { return :written_up }
  if has_more_to_write(card, climber, climb, schedule) { return :open }
  if card.ends_in_done { return :written_up }
  if card.is_blank() { :unused } else { :open }
}

// Whether all that the judges have written can have happened by now. An attempt takes a turn that
// has begun, and each `done` takes one of its own.
pub spec fn can_have_happened(judged: [List<Card>], schedule: Schedule) -> Bool {
  every climber, own in judged {
    every climb, card in own {
      begun = schedule.turns_begun(climber, climb)
      (card.attempts == 0 or begun > 0) and card.dones <= begun
    }
  }
}

// Everyone is listed once, from first place to last, and in starting order within a tie.
spec fn lists_by_place(by_place: [Size], ranked: [Standing]) -> Bool {
  by_place.size == ranked.size
    and by_place.all(climber => climber < ranked.size)
    and every climber in 0..ranked.size { by_place.any(listed => listed == climber) }
    and every i, a in by_place {
      every j, b in by_place {
        if i < j { (ranked[a].place, a) < (ranked[b].place, b) }
      }
    }
}

// The waiting list has just the open cards that have no turn left, with the right counts.
spec fn lists_waiting_cards(
  waiting: [WaitingCard],
  cards: [List<BoardCard>],
  schedule: Schedule,
) -> Bool {
  are_all_listed = every climber, own in cards {
    every climb, card in own {
      if not schedule.has_turn_left(climber, climb) and not card.is_closed() {
        waiting.any(listed => listed.climber == climber and listed.climb == climb)
      }
    }
  }

  are_all_listed and every listed in waiting { belongs_in_waiting_list(listed, cards, schedule) }
}

spec fn belongs_in_waiting_list(
  listed: WaitingCard,
  cards: [List<BoardCard>],
  schedule: Schedule,
) -> Bool {
  own = cards.get(listed.climber) else return false
  card = own.get(listed.climb) else return false
  turns = schedule.turn_count(listed.climber, listed.climb)
  not schedule.has_turn_left(listed.climber, listed.climb)
    and not card.is_closed()
    and listed.missing_dones
      == if schedule.was_cut_short(listed.climber, listed.climb) {
        max(turns - card.marks.dones, 0)
      } else {
        0
      }
}

// The screen may have room for only a few. Those that are missing a `done` come first, since their
// judges may think that they've finished.
fn waiting_list_for(cards: [List<BoardCard>], schedule: Schedule) -> List<WaitingCard> {
  proved require covers_everyone(cards, schedule)

  claim lists_waiting_cards(result, cards, schedule)

  cut_short = schedule.turns.filter(turn => turn.status is :cut_short)
  proof every_turn_needs_a_done(schedule)
  var waiting = List<WaitingCard>()
  for at, turn in schedule.turns {
    invariant every listed in waiting { belongs_in_waiting_list(listed, cards, schedule) }
    invariant every seen in schedule.turns[..at] {
      seen.status is :cut_short
        or schedule.is_pending(seen)
        or cards[seen.climber][seen.climb].is_closed()
        or waiting.any(listed => listed.climber == seen.climber and listed.climb == seen.climb)
    }

    card = cards[turn.climber][turn.climb]
    if turn.status is :cut_short or schedule.is_pending(turn) or card.is_closed() { continue }

    // If nothing was cut short, the card just needs its usual top or `done`, and gets no count.
    was_cut_short = times_cut_short(turn, cut_short) > 0
    missing_dones = if was_cut_short {
      max(dones_needed(turn, cut_short) - card.marks.dones, 0)
    } else {
      0
    }

    waiting.push(WaitingCard { climber: turn.climber, climb: turn.climb, missing_dones })
  }

  waiting.sorted_by(card => card.missing_dones == 0)
}

// The judges' lines have no times, so only the number of `done` marks shows that every turn has
// been written up. A card needs one for its whole turn, unless that's forfeited, and one for each
// that was cut short.
fn dones_needed(turn: Turn, cut_short: [Turn]) -> Size {
  Int(turn.status is not :forfeited) + times_cut_short(turn, cut_short)
}

fn times_cut_short(turn: Turn, cut_short: [Turn]) -> Size {
  cut_short.count(other => other.climber == turn.climber and other.climb == turn.climb)
}

// Gives each of the judges' cards its status.
fn board_cards(judged: [List<Card>], schedule: Schedule) -> List<List<BoardCard>> {
  proved require covers_everyone(judged, schedule)

  claim shows_cards(result, judged, schedule)

  cut_short = schedule.turns.filter(turn => turn.status is :cut_short)
  var cards = judged.map(own => own.map(marks => BoardCard { marks, status: :open }))
  proof every_turn_needs_a_done(schedule)
  for at, turn in schedule.turns {
    invariant covers_everyone(cards, schedule)
    invariant every climber, own in judged {
      every climb, card in own {
        is_seen = schedule.turns[..at].any(
          seen => seen.climber == climber and seen.climb == climb and seen.status is not :cut_short
        )
        cards[climber][climb].marks == card
          and (not is_seen
            or cards[climber][climb].status == right_status(card, climber, climb, schedule))
      }
    }

    if turn.status is :cut_short { continue }
    edit card = cards[turn.climber][turn.climb]
    is_unfinished = schedule.is_pending(turn) or card.marks.dones < dones_needed(turn, cut_short)
    card.status = status_of(card.marks, is_unfinished)
  }

  cards
}

// A card with no top can still gain a score while a turn is left or hasn't been written up, even if
// its last mark is `done`. Otherwise, a blank card has nothing to wait for.
fn status_of(card: Card, has_unfinished_turn: Bool) -> CardStatus {
  if has_unfinished_turn and card.top is none { return :open }
  if card.is_concluded() { return :written_up }
  if card.is_blank() { :unused } else { :open }
}

// A card's turns are those that were cut short, and one more, which says whether any is left.
proof fn every_turn_needs_a_done(schedule: Schedule) {
  spec cut_short = schedule.turns.filter(turn => turn.status is :cut_short)
  claim every turn in schedule.turns {
    if turn.status is not :cut_short {
      earlier =
        cut_short.count(other => other.climber == turn.climber and other.climb == turn.climb)
      schedule.turn_count(turn.climber, turn.climb) == Int(turn.status is not :forfeited) + earlier
        and schedule.was_cut_short(turn.climber, turn.climb) == (earlier > 0)
        and schedule.has_turn_left(turn.climber, turn.climb) == schedule.is_pending(turn)
    }
  }
}

// Whether the judges can add to a card without correcting it: a turn is still to be climbed, or
// there are more turns than `done` marks.
spec fn has_more_to_write(card: Card, climber: Int, climb: Int, schedule: Schedule) -> Bool {
  schedule.has_turn_left(climber, climb) or card.dones < schedule.turn_count(climber, climb)
}

// Whether the judges' cards can end like this with no correction. They may add to any card that's
// open, and to one that's marked `done` if there's more to write. A blank card with no turn gains
// nothing.
pub spec fn can_end_as(
  judged: [List<Card>],
  ending: [List<BoardCard>],
  schedule: Schedule,
) -> Bool {
  covers_everyone(judged, schedule)
    and covers_everyone(ending, schedule)
    and every climber, own in judged {
      every climb, card in own {
        later = ending[climber][climb].marks
        if has_more_to_write(card, climber, climb, schedule) {
          can_become(card, later) or can_grow_into(card, later)
        } else if card.is_blank() {
          has_same_holds(card, later)
        } else {
          can_become(card, later)
        }
      }
    }
}

// However late the judges write up a turn, and however many were cut short, nobody ends outside the
// bounds that the board showed, or below a place that was secure.
pub proof fn late_marks_keep_the_bounds(
  board: Board,
  judged: [List<Card>],
  ending: [List<BoardCard>],
  schedule: Schedule,
  order: Order,
  who: Size,
) {
  require board.is_for(judged, schedule, order), can_end_as(judged, ending, schedule)
  require who < judged.size

  spec shown = board.standings[who]
  spec final_place = standings.place_in(ending, order, who)
  claim shown.best <= final_place <= shown.worst
  claim if shown.is_secure() { final_place <= shown.place }

  standings.bounds_hold(board.standings, board.cards, ending, order, who)
}

// As long as no turn that had ended comes back, places stay as they are, and ranges only narrow.
pub proof fn ranges_only_narrow(
  board: Board,
  later: Board,
  judged: [List<Card>],
  before: Schedule,
  after: Schedule,
  order: Order,
) {
  require board.is_for(judged, before, order), later.is_for(judged, after, order)
  require after.keeps_ended_turns(before)

  claim standings.is_narrower(later.standings, board.standings)

  standings.closing_cards_narrows_ranges(
    board.standings, board.cards, later.standings, later.cards, order,
  )
}

// Turns can be moved or cut short without a new board, as long as none begins or ends.
pub proof fn outlasts_rescheduling(
  board: Board,
  judged: [List<Card>],
  before: Schedule,
  after: Schedule,
  order: Order,
) {
  require board.is_for(judged, before, order), after.has_same_ended_turns(before)
  require after.has_same_turns_begun(before)

  claim board.is_for(judged, after, order)
}
