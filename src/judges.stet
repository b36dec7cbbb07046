// The judges' file. Each line is a bib, a climb's number and some marks, as in `12 3 attempt zone`.
// Anything after a # is a comment.
import ./card { BadMark, Card, Mark }
import ./setup { Setup }

pub table Fault  | message: Str {
  not_utf8       | "it isn't UTF-8 text"
  too_short      | "expected a bib, a climb's number and a mark"
  unknown_bib    | "nobody has that bib"
  unknown_climb  | "no climb has that number"
  unknown_mark   | "a mark is attempt, zone, top or done"
  no_attempt     | "a zone or a top needs an attempt before it"
  already_topped | "that climb is already topped"
}

pub data BadLine { number: Size, fault: Fault }

// `cards` has a list for each climber, with a card for each climb. A bad line counts for nothing.
pub data Results { cards: List<List<Card>>, bad_lines: List<BadLine> = [] }

pub fn parse(source: [u8], setup: Setup) -> Results {
  var results = Results {
    cards: List.filled(setup.entrants.size, List.filled(setup.climbs.size, Card.new())),
  }

  var climbers = Map<Int, Size>(), number = 0
  for climber, entrant in setup.entrants { climbers[entrant.bib] = climber }

  // Some editors begin a file with a byte-order mark.
  for line in (source.strip_prefix("\u{feff}") else source).split('\n') {
    number += 1
    add_line(edit results.cards, line, climbers) catch fault {
      results.bad_lines.push(BadLine { number, fault })
    }
  }

  results
}

fn add_line(edit cards: List<List<Card>>, line: [u8], climbers: Map<Int, Size>) {
  (before_comment, _) = line.cut('#')
  words = (before_comment.utf8() else fail Fault.not_utf8).words().list()
  if words.is_empty() { return }
  [bib_word, climb_word, _, ..] = words else fail Fault.too_short
  bib = bib_word.to_int() else fail Fault.unknown_bib
  climber = climbers.get(bib) else fail Fault.unknown_bib
  climb_number = climb_word.to_int() else fail Fault.unknown_climb
  if not 1 <= climb_number <= cards[climber].size { fail Fault.unknown_climb }

  var card = cards[climber][climb_number - 1]
  for word in words[2..] {
    card.add(Mark.from_name(word.lower_ascii()) else fail Fault.unknown_mark) catch BadMark(bad) {
      match bad {
        :no_attempt => fail Fault.no_attempt
        :already_topped => fail Fault.already_topped
      }
    }
  }

  cards[climber][climb_number - 1] = card
}
