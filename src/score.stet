// A climber's record, and how the gym's scoring order compares two of them.
import json { Json }
import ./board_card { BoardCard }

// More tops and zones are better, and so are fewer attempts to reach them.
pub table Criterion | heading: Str {
  tops              | "T"
  zones             | "Z"
  top_attempts      | "AT"
  zone_attempts     | "AZ"
}

pub Criterion is Json

// The first criterion on which two records differ decides between them.
pub type Order = List<Criterion>
  where is_fair(it),
    "needs each criterion at most once, with tops before top_attempts and zones before zone_attempts"

// If attempts counted before what they achieve, a climber could lose places by reaching a hold, and
// a rival's perfect finish wouldn't be the worst that could happen.
pub fn is_fair(order: [Criterion]) -> Bool {
  1 <= order.size <= 4 and every i, criterion in order {
    not order[..i].has(criterion)
      and (criterion is not :top_attempts or order[..i].has(:tops))
      and (criterion is not :zone_attempts or order[..i].has(:zones))
  }
}

pub fn total(cards: [BoardCard], criterion: Criterion) -> Int {
  match criterion {
    :tops => cards.count(card => card.marks.top is not none)
    :zones => cards.count(card => card.marks.zone is not none)
    :top_attempts => cards.sum(card => Int(card.marks.top else 0))
    :zone_attempts => cards.sum(card => Int(card.marks.zone else 0))
  }
}

// A record as the order sees it, so that the greater score is ahead.
pub type Score = (Int, Int, Int, Int)

pub fn score(cards: [BoardCard], order: Order) -> Score {
  claim result == exact_score(cards, order)

  (
    merit(cards, order.get(0)),
    merit(cards, order.get(1)),
    merit(cards, order.get(2)),
    merit(cards, order.get(3)),
  )
}

fn merit(cards: [BoardCard], criterion: Criterion?) -> Int {
  counted = criterion else return 0
  if counted is :tops | :zones { total(cards, counted) } else { -total(cards, counted) }
}

pub spec fn exact_score(cards: [BoardCard], order: [Criterion]) -> (Int, Int, Int, Int) {
  (
    exact_merit(cards, order, 0),
    exact_merit(cards, order, 1),
    exact_merit(cards, order, 2),
    exact_merit(cards, order, 3),
  )
}

spec fn exact_merit(cards: [BoardCard], order: [Criterion], position: Int) -> Int {
  match order.get(position) {
    none => 0
    some(:tops) => cards.count(card => card.marks.top is not none)
    some(:zones) => cards.count(card => card.marks.zone is not none)
    some(:top_attempts) => -cards.sum(card => Int(card.marks.top else 0))
    some(:zone_attempts) => -cards.sum(card => Int(card.marks.zone else 0))
  }
}

pub spec fn can_all_become(cards: [BoardCard], later: [BoardCard]) -> Bool {
  later.size == cards.size and every i in 0..cards.size { cards[i].can_finish_as(later[i]) }
}

pub fn best_score(cards: [BoardCard], order: Order) -> Score {
  claim result == exact_best_score(cards, order)

  score(cards.map(card => card.finished_perfectly()), order)
}

pub spec fn exact_best_score(cards: [BoardCard], order: [Criterion]) -> (Int, Int, Int, Int) {
  exact_score(cards.map(card => card.finished_perfectly()), order)
}

// Under any fair order, climbing on can't lower a score, and nothing beats a perfect finish.
pub proof fn score_stays_in_bounds(cards: [BoardCard], later: [BoardCard], order: Order) {
  require can_all_become(cards, later)

  claim exact_score(cards, order) <= exact_score(later, order) <= exact_best_score(cards, order)

  perfect = cards.map(card => card.finished_perfectly())
  better_cards_score_no_less(cards, later, order)
  better_cards_score_no_less(later, perfect, order)
}

// Whether a hold that was reached at all is also reached in `better`, and no later.
spec fn is_no_worse(better: Size?, worse: Size?) -> Bool {
  if worse is some(attempt) { better is some(sooner) and sooner <= attempt } else { true }
}

spec fn are_no_worse(better: [BoardCard], worse: [BoardCard]) -> Bool {
  better.size == worse.size and every i in 0..worse.size {
    is_no_worse(better[i].marks.top, worse[i].marks.top)
      and is_no_worse(better[i].marks.zone, worse[i].marks.zone)
  }
}

proof fn better_cards_score_no_less(worse: [BoardCard], better: [BoardCard], order: Order) {
  require are_no_worse(better, worse)

  claim exact_score(worse, order) <= exact_score(better, order)

  better_cards_add_up(worse, better)
}

proof fn better_cards_add_up(worse: [BoardCard], better: [BoardCard]) {
  require are_no_worse(better, worse)

  claim exact_score(worse, [:tops, :top_attempts]) <= exact_score(better, [:tops, :top_attempts])
  claim exact_score(worse, [:zones, :zone_attempts])
    <= exact_score(better, [:zones, :zone_attempts])

  if worse.size > 0 {
    better_cards_add_up(worse[..worse.size - 1], better[..better.size - 1])
  }
}
