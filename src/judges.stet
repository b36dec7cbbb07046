// The judges' file. Each line is a bib, a climb's number and some marks, as in `12 3 attempt zone`.
// Anything after a # is a comment, unless the line begins like `#11`, which may be a bib.
import ./card { BadMark, Card, Mark, marks_add_up }
import ./judges_meaning {
  are_marks, bad_numbers, good_marks, has_every_card, has_good_marks, is_bad, is_blank, lines_of,
  mark_named, marks_for, marks_in,
}
import ./setup { Entrant, Entrants, Setup }

pub table Fault  | message: Str {
  not_utf8       | "it isn't UTF-8 text"
  too_short      | "expected a bib, a climb's number and a mark"
  hash_and_digit | "remove the #, or put a space after it for a comment"
  unknown_bib    | "nobody has that bib"
  unknown_climb  | "no climb has that number"
  unknown_mark   | "a mark is attempt, zone, top or done"
  no_attempt     | "a zone or a top needs an attempt before it"
  already_topped | "that climb is already topped"
}

pub data BadLine { number: Size, fault: Fault }

// `cards` has a list for each climber, with a card for each climb. A bad line counts for nothing.
pub data Results { cards: List<List<Card>>, bad_lines: List<BadLine> = [] }

pub fn parse(source: [u8], setup: Setup) -> Results {
  spec lines = lines_of(source)
  claim has_good_marks(result.cards, lines, setup)
  claim result.bad_lines.map(bad => Int(bad.number)) == bad_numbers(lines, setup)

  var results = Results {
    cards: List.filled(setup.entrants.size, List.filled(setup.climbs.size, Card.new())),
  }

  climbers = climbers_by_bib(setup.entrants)
  var number = 0

  // Some editors begin a file with a byte-order mark.
  for line in (source.strip_prefix("\u{feff}") else source).split('\n') {
    invariant 0 <= number <= lines.size and _rest.remaining() == lines[number..]

    // The cards are right for the lines that have been read so far.
    invariant has_good_marks(results.cards, lines[..number], setup)

    // So is the list of bad lines.
    invariant results.bad_lines.map(bad => Int(bad.number)) == bad_numbers(lines[..number], setup)

    spec before = results
    number += 1
    add_line(edit results.cards, line, climbers, proof_only(setup)) catch fault {
      results.bad_lines.push(BadLine { number, fault })
    }

    proof one_more_line(before.cards, results.cards, lines[..number], setup)
  }

  results
}

fn climbers_by_bib(entrants: Entrants) -> Map<Int, Size> {
  claim finds_everyone(result, entrants)

  var climbers = Map<Int, Size>()
  for climber, entrant in entrants {
    invariant finds_everyone(climbers, entrants[..climber])

    climbers[entrant.bib] = climber
  }

  climbers
}

spec fn finds_everyone(climbers: Map<Int, Size>, entrants: [Entrant]) -> Bool {
  every climber, entrant in entrants { climbers.get(entrant.bib) == climber }
    and every bib, climber in climbers { climber < entrants.size and entrants[climber].bib == bib }
}

fn add_line(
  edit cards: List<List<Card>>,
  line: [u8],
  climbers: Map<Int, Size>,
  setup: ProofOnly<Setup>,
) {
  proved require finds_everyone(climbers, setup.entrants), has_every_card(cards, setup)

  claim if fails { cards == old cards }
  claim succeeds == (is_blank(line) or fits_a_card(line, old cards, setup))
  claim is_line_added(old cards, line, cards, setup)

  (before_comment, comment) = line.cut('#')
  words = (before_comment.utf8() else fail Fault.not_utf8).words().list()
  if words.is_empty() {
    if comment?.first() is some('0'..='9') { fail Fault.hash_and_digit }
    return
  }

  [bib_word, climb_word, _, ..] = words else fail Fault.too_short
  bib = bib_word.to_int() else fail Fault.unknown_bib
  climber = climbers.get(bib) else fail Fault.unknown_bib
  climb_number = climb_word.to_int() else fail Fault.unknown_climb
  if not 1 <= climb_number <= cards[climber].size { fail Fault.unknown_climb }

  cards[climber][climb_number - 1] = with_marks(cards[climber][climb_number - 1], words[2..])
}

fn with_marks(card: Card, words: [Str]) -> Card {
  claim succeeds == (are_marks(words) and card.allows(marks_in(words)))
  claim if succeeds { card.gains(marks_in(words), result) }

  var marked = card
  for at, word in words {
    // The words so far are all marks that the card can take.
    invariant are_marks(words[..at]) and card.allows(marks_in(words[..at]))

    // They go on a copy, so that a bad word leaves the card alone.
    invariant card.gains(marks_in(words[..at]), marked)

    spec before = marked
    mark = Mark.from_name(word.lower_ascii()) else fail Fault.unknown_mark
    prove mark_named(word) == mark
    proof marks_add_up(card, marks_in(words[..at]), before, [mark], before)
    marked.add(mark) catch BadMark(bad) {
      match bad {
        :no_attempt => fail Fault.no_attempt
        :already_topped => fail Fault.already_topped
      }
    }

    proof marks_add_up(card, marks_in(words[..at]), before, [mark], marked)
  }

  marked
}

spec fn fits_a_card(line: [u8], cards: [List<Card>], setup: Setup) -> Bool {
  has_every_card(cards, setup) and any climber, own in cards {
    any climb, card in own {
      marks_for(line, setup.entrants[climber].bib, climb + 1) is some(marks) and card.allows(marks)
    }
  }
}

// Whether the line's marks went on the card that it names, if they could, and nothing else changed.
spec fn is_line_added(before: [List<Card>], line: [u8], after: [List<Card>], setup: Setup) -> Bool {
  has_every_card(before, setup) and has_every_card(after, setup) and every climber, own in before {
    every climb, card in own {
      if marks_for(line, setup.entrants[climber].bib, climb + 1) is some(marks)
          and card.allows(marks) {
        card.gains(marks, after[climber][climb])
      } else {
        after[climber][climb] == card
      }
    }
  }
}

// Checking a line against the cards is the same as checking it against the earlier lines.
proof fn one_more_line(before: [List<Card>], after: [List<Card>], lines: [List<u8>], setup: Setup) {
  require lines.size > 0

  spec earlier = lines[..lines.size - 1]
  spec line = lines[lines.size - 1]

  require has_good_marks(before, earlier, setup), is_line_added(before, line, after, setup)

  claim has_good_marks(after, lines, setup)
  claim is_bad(line, earlier, setup) == not (is_blank(line) or fits_a_card(line, before, setup))

  prove every climber, own in before {
    every climb, card in own {
      bib = setup.entrants[climber].bib
      Card.new().gains(good_marks(lines, bib, climb + 1), after[climber][climb])
        and if marks_for(line, bib, climb + 1) is some(marks) {
          Card.new().allows(good_marks(earlier, bib, climb + 1) + marks) == card.allows(marks)
        }
    }
  } by {
    marks_add_up(
      Card.new(),
      good_marks(earlier, setup.entrants[climber].bib, climb + 1),
      card,
      marks_for(line, setup.entrants[climber].bib, climb + 1) else [],
      after[climber][climb],
    )
  }
}
