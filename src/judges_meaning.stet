// What a judges' file means, for the claims in judges.stet. None of this runs, and it shares
// nothing with the code that reads the file.
import ./card { Card, Mark, can_grow_into, more_marks_grow_a_card }
import ./setup { Setup }

pub spec fn lines_of(source: [u8]) -> [List<u8>] {
  (source.strip_prefix("\u{feff}") else source).parts('\n')
}

spec fn words_of(line: [u8]) -> [List<u8>] { line.cut('#').0.word_list() }

spec fn is_text(line: [u8]) -> Bool { is_utf8(line.cut('#').0) }

// Whether the line can be passed over with no warning. One that begins like `#11` can't, since that
// may be a bib.
pub spec fn is_blank(line: [u8]) -> Bool {
  may_have_bib = line.cut('#').1 is some(comment) and comment.size > 0 and '0' <= comment[0] <= '9'
  is_text(line) and words_of(line).size == 0 and not may_have_bib
}

pub spec fn mark_named(word: [u8]) -> Mark? {
  name = word.lower_ascii()
  if name == "attempt" { return :attempt }
  if name == "zone" { return :zone }
  if name == "top" { return :top }
  if name == "done" { :done } else { none }
}

pub spec fn are_marks(words: [List<u8>]) -> Bool {
  every word in words { mark_named(word) is not none }
}

pub spec fn marks_in(words: [List<u8>]) -> [Mark] { words.map(word => mark_named(word) else :done) }

// The line's marks, if it's well formed and names this bib and this climb.
pub spec fn marks_for(line: [u8], bib: Int, climb_number: Int) -> [Mark]? {
  words = words_of(line)
  if not is_text(line) or words.size < 3 { return none }
  if parsed_int(words[0]) != bib or parsed_int(words[1]) != climb_number { return none }
  if are_marks(words[2..]) { marks_in(words[2..]) } else { none }
}

// A card's marks from all of the good lines, in the file's order.
pub spec fn good_marks(lines: [List<u8>], bib: Int, climb_number: Int) -> [Mark] {
  claim Card.new().allows(result)

  last = lines.last() else return []
  earlier = good_marks(lines[..lines.size - 1], bib, climb_number)
  marks = marks_for(last, bib, climb_number) else return earlier
  if Card.new().allows(earlier + marks) { earlier + marks } else { earlier }
}

// A line is bad if it isn't blank, and no card can take its marks after those of the earlier lines.
pub spec fn is_bad(line: [u8], earlier: [List<u8>], setup: Setup) -> Bool {
  not is_blank(line) and not any entrant in setup.entrants {
    any climb in 0..setup.climbs.size {
      marks_for(line, entrant.bib, climb + 1) is some(marks)
        and Card.new().allows(good_marks(earlier, entrant.bib, climb + 1) + marks)
    }
  }
}

pub spec fn has_every_card(cards: [List<Card>], setup: Setup) -> Bool {
  cards.size == setup.entrants.size and every own in cards { own.size == setup.climbs.size }
}

// Whether each card has just the marks of the good lines that name it.
pub spec fn has_good_marks(cards: [List<Card>], lines: [List<u8>], setup: Setup) -> Bool {
  has_every_card(cards, setup) and every climber, own in cards {
    every climb, card in own {
      Card.new().gains(good_marks(lines, setup.entrants[climber].bib, climb + 1), card)
    }
  }
}

// The numbers of the bad lines, counting from 1.
pub spec fn bad_numbers(lines: [List<u8>], setup: Setup) -> [Int] {
  last = lines.last() else return []
  earlier = lines[..lines.size - 1]
  bad_numbers(earlier, setup) + if is_bad(last, earlier, setup) { [lines.size] } else { [] }
}

// Adding lines to the file only adds to the cards: no attempt, zone or top is taken away, and none
// is put on an attempt before the latest.
pub proof fn later_lines_only_add(
  before: [List<Card>],
  after: [List<Card>],
  lines: [List<u8>],
  more: [List<u8>],
  setup: Setup,
) {
  require has_good_marks(before, lines, setup), has_good_marks(after, lines + more, setup)

  claim every climber, own in before {
    every climb, card in own { can_grow_into(card, after[climber][climb]) }
  } by {
    spec bib = setup.entrants[climber].bib
    good_marks_are_kept(lines, more, bib, climb + 1)
    more_marks_grow_a_card(
      good_marks(lines, bib, climb + 1),
      card,
      good_marks(lines + more, bib, climb + 1),
      after[climber][climb],
    )
  }
}

proof fn good_marks_are_kept(lines: [List<u8>], more: [List<u8>], bib: Int, climb_number: Int) {
  claim good_marks(lines, bib, climb_number)
    .is_prefix_of(good_marks(lines + more, bib, climb_number))

  if more.size > 0 {
    good_marks_are_kept(lines, more[..more.size - 1], bib, climb_number)
  }
}
