import ./samples { cards_of, on_board }

test "a record adds up the tops, the zones and the attempts that they took" {
  cards =
    on_board(cards_of("attempt zone attempt top, attempt attempt attempt zone, attempt attempt"))
  expect Criterion.all.map(criterion => total(cards, criterion)) == [1, 2, 2, 4]
}

test "the gym's order decides who is ahead" {
  one_top = on_board(cards_of("attempt top, attempt"))
  two_zones = on_board(cards_of("attempt zone, attempt zone"))
  slow_top = on_board(cards_of("attempt attempt top, attempt zone"))
  expect score(one_top, [:tops, :zones]) > score(two_zones, [:tops, :zones])
  expect score(one_top, [:zones, :tops]) < score(two_zones, [:zones, :tops])
  expect score(one_top, [:tops, :zones]) < score(slow_top, [:tops, :zones])
  expect score(one_top, [:tops, :top_attempts]) > score(slow_top, [:tops, :top_attempts])
  expect score(one_top, [:tops]) == score(slow_top, [:tops])
}

test "an order that repeats itself, or that would punish reaching a hold, is unfair" {
  expect is_fair([:zones, :zone_attempts, :tops, :top_attempts])
  expect not is_fair([]) and not is_fair([:tops, :tops])
  expect not is_fair([:top_attempts, :tops]) and not is_fair([:tops, :zone_attempts, :zones])
}
