import ./samples { cards_of }

// Two climbers on one climb. The first has a zone, and the second has been marked done.
fn board_for(schedule: Schedule, second: Str = "attempt done") -> Board {
  Board.new([cards_of("attempt zone"), cards_of(second)], schedule, [:tops, :zones])
}

fn Schedule.climb_rotations(edit self, count: Size) {
  for _ in 0..count {
    if not @is_climbing { @start_climbing() }
    @stop_climbing()
  }
}

test "done counts only once the climber's turn is over" {
  var schedule = Schedule.new(2, 1, spacing: 2)
  schedule.climb_rotations(1)
  expect not board_for(schedule).standings[0].is_secure()
  schedule.climb_rotations(1)
  expect board_for(schedule).standings[0].is_secure()
}

test "a rival whose turn was cut short is a threat until their new turn is over and written up" {
  var schedule = Schedule.new(2, 1, spacing: 2)
  schedule.climb_rotations(1)
  schedule.start_climbing()
  schedule.suspend(0)
  schedule.reopen(0)
  schedule.climb_rotations(2)
  expect not board_for(schedule).standings[0].is_secure()
  expect not board_for(schedule, "attempt done done").standings[0].is_secure()
  schedule.climb_rotations(1)
  expect not board_for(schedule).standings[0].is_secure()
  expect not board_for(schedule, "attempt done done attempt").standings[0].is_secure()
  expect board_for(schedule, "attempt done done").standings[0].is_secure()
}

test "the clock doesn't close a card, since the judges may be late" {
  var schedule = Schedule.new(2, 1, spacing: 2)
  schedule.climb_rotations(2)
  board = Board.new([cards_of("attempt"), cards_of("attempt zone done")], schedule, [:tops, :zones])
  expect board.by_place == [1, 0] and not board.standings[1].is_secure()
  expect board.unjudged == [Unjudged { climber: 0, climb: 0 }]
}
