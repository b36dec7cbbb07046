// Everyone's place, and the best and worst place that they can still take. `cards` always has a
// list for each climber, with a card for each climb.
import ./board_card { BoardCard }
import ./score { Order, Score, can_all_become, exact_best_score, exact_score }

pub data Standing { place: Size, best: Size, worst: Size }

// A secure place can't be lost, though it may still be improved on.
pub fn Standing.is_secure(self) -> Bool { @worst == @place }

// Returns each climber's standing, in the order of `cards`.
pub fn rank(cards: [List<BoardCard>], order: Order) -> List<Standing> {
  claim is_ranking(result, cards, order)

  scores = cards.map(own => score.score(own, order))
  best_scores = cards.map(own => score.best_score(own, order))

  // These steps keep the proof's search short.
  spec everyone = range_list(0, cards.size)
  prove every i in 0..cards.size {
    scores[i] == exact_score(cards[i], order)
      and best_scores[i] == exact_best_score(cards[i], order)
  }

  prove every climber in 0..cards.size {
    place_in(cards, order, climber)
      == 1 + everyone.count(rival => rival != climber and scores[rival] > scores[climber])
  }

  List.filled_by(cards.size, climber => Standing {
    place: place_among(scores, climber, scores[climber]),
    best: place_among(scores, climber, best_scores[climber]),
    worst: place_among(best_scores, climber, scores[climber]),
  })
}

// The place that this climber would take with the score `own`, if their rivals had these scores.
fn place_among(scores: [Score], climber: Size, own: Score) -> Size {
  claim result
    == 1 + range_list(0, scores.size).count(rival => rival != climber and scores[rival] > own)

  var place = 1
  for rival, other in scores {
    if rival != climber and other > own { place += 1 }
  }

  place
}

pub spec fn is_ranking(ranked: [Standing], cards: [List<BoardCard>], order: Order) -> Bool {
  ranked.size == cards.size and every climber, standing in ranked {
    standing.place == place_in(cards, order, climber)
      and standing.best == best_place_in(cards, order, climber)
      and standing.worst == worst_place_in(cards, order, climber)
  }
}

// A place is one more than the number of climbers who are ahead.
pub spec fn place_in(cards: [List<BoardCard>], order: Order, climber: Int) -> Int {
  1 + count_ahead(cards, order, climber, among: cards.size)
}

spec fn count_ahead(cards: [List<BoardCard>], order: Order, climber: Int, among: Int) -> Int {
  range_list(0, among)
    .count(rival => exact_score(cards[rival], order) > exact_score(cards[climber], order))
}

// The climber finishes perfectly, and no rival gains anything.
spec fn best_place_in(cards: [List<BoardCard>], order: Order, climber: Int) -> Int {
  1 + range_list(0, cards.size).count(
    rival => rival != climber
      and exact_score(cards[rival], order) > exact_best_score(cards[climber], order)
  )
}

// Every rival finishes perfectly, and the climber gains nothing.
spec fn worst_place_in(cards: [List<BoardCard>], order: Order, climber: Int) -> Int {
  1 + range_list(0, cards.size).count(
    rival => rival != climber
      and exact_best_score(cards[rival], order) > exact_score(cards[climber], order)
  )
}

// However the round goes on, nobody ends outside their bounds, or below a place that was secure.
pub proof fn bounds_hold(
  ranked: [Standing],
  cards: [List<BoardCard>],
  ending: [List<BoardCard>],
  order: Order,
  climber: Size,
) {
  require is_ranking(ranked, cards, order), climber < cards.size, ending.size == cards.size
  require every i in 0..cards.size { can_all_become(cards[i], ending[i]) }

  spec now = ranked[climber]
  spec final_place = place_in(ending, order, climber)
  claim now.best <= final_place <= now.worst
  claim if now.is_secure() { final_place <= now.place }

  prove every i in 0..cards.size {
    exact_score(cards[i], order)
      <= exact_score(ending[i], order)
      <= exact_best_score(cards[i], order)
  } by {
    score.score_stays_in_bounds(cards[i], ending[i], order)
  }
}

// Whether everyone has the place that they had, and a range that's within their old one.
pub spec fn is_narrower(later: [Standing], ranked: [Standing]) -> Bool {
  later.size == ranked.size and every climber, was in ranked {
    now = later[climber]
    now.place == was.place and was.best <= now.best <= now.place <= now.worst <= was.worst
  }
}

// Whether the marks are the same, and no card that was closed has been opened.
spec fn only_closes(cards: [BoardCard], later: [BoardCard]) -> Bool {
  later.size == cards.size and every i, card in cards {
    later[i].marks == card.marks and (later[i].is_closed() or not card.is_closed())
  }
}

pub proof fn closing_cards_narrows_ranges(
  ranked: [Standing],
  cards: [List<BoardCard>],
  later_ranked: [Standing],
  later: [List<BoardCard>],
  order: Order,
) {
  require is_ranking(ranked, cards, order), is_ranking(later_ranked, later, order)
  require later.size == cards.size, every i in 0..cards.size { only_closes(cards[i], later[i]) }

  claim is_narrower(later_ranked, ranked)

  prove every i in 0..cards.size {
    exact_score(cards[i], order) == exact_score(later[i], order)
      and exact_score(later[i], order)
        <= exact_best_score(later[i], order)
        <= exact_best_score(cards[i], order)
  } by {
    score.score_stays_in_bounds(cards[i], later[i], order)
    score.score_stays_in_bounds(later[i], cards[i], order)
    score.score_stays_in_bounds(cards[i], later[i].map(card => card.finished_perfectly()), order)
  }

  prove every i in 0..cards.size {
    best_place_in(cards, order, i) <= best_place_in(later, order, i)
  }
}

// The cards at the end, if the chosen climbers finish perfectly and the others gain nothing.
pub spec fn with_perfect_finishes(
  cards: [List<BoardCard>],
  is_chosen: fn(Int) -> Bool,
) -> [List<BoardCard>] {
  range_list(0, cards.size).map(who => if is_chosen(who) {
    cards[who].map(card => card.finished_perfectly())
  } else {
    cards[who]
  })
}

// A range is no wider than it has to be, since both of its ends can happen.
pub proof fn bounds_are_reached(
  ranked: [Standing],
  cards: [List<BoardCard>],
  order: Order,
  climber: Size,
) {
  require is_ranking(ranked, cards, order), climber < cards.size

  spec best_ending = with_perfect_finishes(cards, who => who == climber)
  spec worst_ending = with_perfect_finishes(cards, who => who != climber)
  claim place_in(best_ending, order, climber) == ranked[climber].best
  claim place_in(worst_ending, order, climber) == ranked[climber].worst
}

pub proof fn closed_cards_settle_places(
  ranked: [Standing],
  cards: [List<BoardCard>],
  order: Order,
  climber: Size,
) {
  require is_ranking(ranked, cards, order), climber < cards.size

  claim if cards.all(own => own.all(card => card.is_closed())) {
    ranked[climber].best == ranked[climber].place and ranked[climber].worst == ranked[climber].place
  }

  prove every own in cards {
    if own.all(card => card.is_closed()) { own.map(card => card.finished_perfectly()) == own }
  }
}

// Equal records share a place, and a better record always has a better place.
pub proof fn places_follow_records(cards: [List<BoardCard>], order: Order, a: Size, b: Size) {
  require a < cards.size, b < cards.size

  claim if order.all(
    criterion => score.total(cards[a], criterion) == score.total(cards[b], criterion)
  ) {
    rank(cards, order)[a].place == rank(cards, order)[b].place
  }

  claim if exact_score(cards[a], order) > exact_score(cards[b], order) {
    rank(cards, order)[a].place < rank(cards, order)[b].place
  }

  more_are_ahead_of_a_lower_score(cards, order, a, b, cards.size)
}

// Among the first `count` climbers, all who are ahead of `a` are ahead of `b`, and so is `a`.
proof fn more_are_ahead_of_a_lower_score(
  cards: [List<BoardCard>],
  order: Order,
  a: Size,
  b: Size,
  count: Size,
) {
  require a < cards.size, b < cards.size, count <= cards.size

  claim if exact_score(cards[a], order) > exact_score(cards[b], order) {
    count_ahead(cards, order, a, count) + Int(a < count) <= count_ahead(cards, order, b, count)
  }

  if count > 0 {
    more_are_ahead_of_a_lower_score(cards, order, a, b, count - 1)
  }
}
