import ./samples { round_json }

fn read_sample(source: [u8]) -> Results { parse(source, setup.parse(round_json)) }

test "marks go on the card that the line names" {
  results =
    read_sample("\u{feff}# Roof\r\n12 2 attempt\r\n\n 12\t2 Zone attempt # slipped\n12 2 top")
  card = results.cards[1][1]
  expect results.bad_lines == [] and (card.attempts, card.zone, card.top) == (2, 1, 2)
  expect results.cards.sum(cards => cards.count(other => other != Card.new())) == 1
}

test "a bad line is reported and counts for nothing, and later lines still count" {
  (line, fault) = each(
    ("11 1", Fault.too_short),
    ("#11 1 attempt", Fault.hash_and_digit),
    (" \t#9", Fault.hash_and_digit),
    ("99 1 attempt", Fault.unknown_bib),
    ("Ana 1 attempt", Fault.unknown_bib),
    ("11 0 attempt", Fault.unknown_climb),
    ("11 3 attempt", Fault.unknown_climb),
    ("11 Slab attempt", Fault.unknown_climb),
    ("11 1 attempt to", Fault.unknown_mark),
    ("11 1 top", Fault.no_attempt),
    ("11 1 attempt top attempt", Fault.already_topped),
  )
  results = read_sample("\n{line}\n12 1 attempt\n")
  expect results.bad_lines == [BadLine { number: 2, fault }]
  expect results.cards == read_sample("12 1 attempt").cards
}

test "a comment can have digits anywhere but straight after a line's opening #" {
  comment = each("#", "# 11 1 attempt", "##11", "#-1", "#a1", "#:", "#/")
  expect read_sample("{comment}\n12 1 attempt #2") == read_sample("12 1 attempt")
}

test "bytes that aren't text spoil only their own line, and are allowed in a comment" {
  results = read_sample(concat([[0xff], "\n11 1 attempt #", [0xe9]]))
  expect results.bad_lines == [BadLine { number: 1, fault: :not_utf8 }]
  expect results.cards[0][0].attempts == 1
}

test "a line that begins with a bib is counted or reported, however it's indented" (
  bib: u16,
  rest: List<u8>,
) {
  start = each("", " ", "\t ", "\u{feff}") + each("", "#")
  results = read_sample(concat(["{start}{bib} 1 attempt ", rest.filter(byte => byte != '\n')]))
  expect (results.bad_lines.size == 1) == (results.cards == read_sample("").cards)
}

test "any file gives everyone a card for every climb" (source: List<u8>) {
  expect read_sample(source).cards.map(cards => cards.size) == [2, 2, 2]
}
