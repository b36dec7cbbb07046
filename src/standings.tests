import ./card { Card, Mark }
import ./samples { cards_of, on_board }
import ./score { Criterion }

const usual_order: Order = [:tops, :zones, :top_attempts, :zone_attempts]

// Returns each climber's place and bounds, with a ! if the place is secure.
fn summary(climbers: [Str]) -> List<Text> {
  rank(climbers.map(marks => on_board(cards_of(marks))), usual_order).map(standing => {
    mark = if standing.is_secure() { "!" } else { "" }
    "{standing.place}{mark} {standing.best}-{standing.worst}"
  })
}

test "before anyone climbs, anything can happen" {
  expect summary([",", ",", ","]) == ["1 1-3", "1 1-3", "1 1-3"]
  expect summary([","]) == ["1! 1-1"]
}

test "equal records share a place, and the next place is skipped" {
  climbers = ["attempt top, done", "done, attempt top", "attempt zone done, done"]
  expect summary(climbers) == ["1! 1-1", "1! 1-1", "3! 3-3"]
}

test "a place is secure if a perfect rival could only tie, but not if they could pass" {
  expect summary(["attempt top", ""]) == ["1! 1-1", "2! 1-2"]
  expect summary(["attempt attempt top", "attempt"]) == ["1 1-2", "2! 1-2"]
  expect summary(["attempt attempt top", "attempt attempt attempt"]) == ["1! 1-1", "2! 2-2"]
}

// A plain model: it compares two records criterion by criterion.
fn is_ahead(a: [Card], b: [Card], order: [Criterion]) -> Bool {
  for criterion in order {
    difference = score.total(on_board(a), criterion) - score.total(on_board(b), criterion)
    if difference != 0 { return (difference > 0) == (criterion is :tops | :zones) }
  }

  false
}

// Every way in which two more marks can end a card. That's enough to reach both extremes.
fn endings_of(card: Card) -> List<Card> {
  if card.is_concluded() { return [card] }
  var endings: List<Card> = [card]
  for first in Mark.all {
    for second in Mark.all {
      var ending = card
      {
        ending.add(first)
        ending.add(second)
      } catch _ {
        continue
      }

      endings.push_unique(ending)
    }
  }

  endings
}

type Who = Int where 0 <= it < 3

const orders: List<Order> = [
  usual_order,
  [:tops, :top_attempts, :zones, :zone_attempts],
  [:zones, :zone_attempts, :tops],
  [:zones],
]

test "the bounds are exactly the extremes of every way that the round can end" (
  marks: List<(Who, Bool, Mark)>,
) {
  order = orders[each(0..4)]
  var cards = List.filled(3, cards_of(","))
  for (climber, is_second, mark) in marks {
    cards[climber][Int(is_second)].add(mark) catch _ {}  // A refused mark changes nothing.
  }

  // Rivals climb independently, so each can be ahead of an ending, or not, by themselves.
  endings = cards.map(own => endings_of(own[0])
    .flat_map(first => { endings_of(own[1]).map(second => [first, second]) }))
  for climber, standing in rank(cards.map(own => on_board(own)), order) {
    rivals = [0, 1, 2].filter(rival => rival != climber)
    best = endings[climber].map(
      own => rivals.count(rival => endings[rival].all(other => is_ahead(other, own, order)))
    )
    worst = endings[climber].map(
      own => rivals.count(rival => endings[rival].any(other => is_ahead(other, own, order)))
    )
    expect best.min() == standing.best - 1 and worst.max() == standing.worst - 1
    expect standing.place == 1 + cards.count(other => is_ahead(other, cards[climber], order))
  }
}
