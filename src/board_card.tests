import ./samples { cards_of }

test "only an open card can be finished perfectly" {
  status = each(CardStatus.all)
  card = BoardCard { marks: cards_of("attempt done")[0], status }
  expect card.finished_perfectly().marks.top == if status is :open { 1 } else { none }
}
