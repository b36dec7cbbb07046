fn card_after(marks: [Mark]) -> Card {
  var card = Card.new()
  for mark in marks { card.add(mark) }
  card
}

test "a zone and a top count the attempt on which they were first reached" {
  card = card_after([:attempt, :attempt, :zone, :attempt, :zone, :attempt, :top])
  expect card == Card { attempts: 4, zone: 2, top: 4 }
}

test "a top includes the zone" {
  expect card_after([:attempt, :top]) == Card { attempts: 1, zone: 1, top: 1 }
}

test "a top or done concludes the marks, unless a new attempt follows the done" {
  expect not card_after([:attempt, :zone]).is_concluded()
  expect card_after([:done]).is_concluded() and card_after([:attempt, :top, :done]).is_concluded()
  expect not card_after([:attempt, :done, :attempt]).is_concluded()
}

test "every done is counted, even one that's written twice" {
  expect card_after([:attempt, :done, :attempt]).dones == 1
  expect card_after([:attempt, :done, :done]).dones == 2
}

test "marks that can't have happened are refused" {
  expect card_after([each(Mark.zone, Mark.top)]) fails BadMark.no_attempt
  expect card_after([:attempt, :top, :attempt]) fails BadMark.already_topped
}

test "a perfect finish tops on the attempt that's under way" {
  expect Card.new().topped() == card_after([:attempt, :top])
  expect card_after([:attempt, :zone, :attempt]).topped() == Card { attempts: 2, zone: 1, top: 2 }
  expect card_after([:attempt, :done]).topped().top == 1
}
