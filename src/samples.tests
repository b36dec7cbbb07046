// Small rounds that several modules' tests share.
import ./board_card { BoardCard }
import ./card { Card, Mark }
import ./setup { Entrant, Setup }

// A rotation takes 70 seconds, and the rest takes one rotation.
pub const round_json = """
  \{
    "title": "Winter Bloc",
    "climbs": ["Slab", "Roof"],
    "turn_seconds": 60,
    "changeover_seconds": 10,
    "rest_seconds": 60,
    "order": ["tops", "zones", "top_attempts", "zone_attempts"],
    "entrants": [
      \{"bib": 11, "name": "Ana"},
      \{"bib": 12, "name": "Bo"},
      \{"bib": 13, "name": "Chidi"}
    ]
  }
  """

// The same times, with only Ana and Bo on Slab. Bo's turn runs from 80 seconds to 140.
pub const slab_json = """
  \{
    "title": "Winter Bloc",
    "climbs": ["Slab"],
    "turn_seconds": 60,
    "changeover_seconds": 10,
    "rest_seconds": 60,
    "order": ["tops", "zones", "top_attempts", "zone_attempts"],
    "entrants": [\{"bib": 11, "name": "Ana"}, \{"bib": 12, "name": "Bo"}]
  }
  """

// The same times with five entrants, who have Slab in rotations 1 to 5 and Roof in 3 to 7.
pub fn five_json() -> Text {
  round_json.replace(`"Chidi"}`, `"Cy"}, {"bib": 14, "name": "Di"}, {"bib": 15, "name": "Ed"}`)
}

// The same times with no rest, so that every climb is soon busy. Bibs begin at 1001.
pub fn busy_setup(entrants: Size, climbs: Size) -> Setup {
  Setup {
    ..setup.parse(round_json),
    climbs: List.filled_by(climbs, climb => "Wall{climb + 1}"),
    rest_seconds: 0,
    entrants: List.filled_by(entrants, climber => Entrant { bib: 1001 + climber, name: "Kim" }),
  }
}

// Reads one climber's marks, with a comma between climbs.
pub fn cards_of(marks: Str) -> List<Card> {
  var cards = List<Card>()
  for climb in marks.split(',') {
    var card = Card.new()
    for word in climb.words() { card.add(Mark.from_name(word) else panic("not a mark")) }
    cards.push(card)
  }

  cards
}

// One climber's cards on the board, if none has a turn left or one that isn't written up.
pub fn on_board(cards: [Card]) -> List<BoardCard> {
  cards.map(marks => BoardCard {
    marks,
    status: if marks.is_concluded() { :written_up } else { :open },
  })
}
