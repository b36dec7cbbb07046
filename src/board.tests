import ./samples { cards_of }

// Two climbers on one climb. The first has a zone, and the second has been marked done.
fn board_for(schedule: Schedule, second: Str = "attempt done") -> Board {
  Board.new([cards_of("attempt zone"), cards_of(second)], schedule, [:tops, :zones])
}

fn Schedule.climb_rotations(edit self, count: Size) {
  for _ in 0..count {
    if not @is_climbing { @start_climbing() }
    @stop_climbing()
  }
}

test "done counts only once the climber's turn is over" {
  var schedule = Schedule.new(2, 1, spacing: 2)
  schedule.climb_rotations(1)
  expect not board_for(schedule).standings[0].is_secure()
  schedule.climb_rotations(1)
  expect board_for(schedule).standings[0].is_secure()
}

test "a rival whose turn was cut short is a threat until their new turn is over and written up" {
  var schedule = Schedule.new(2, 1, spacing: 2)
  schedule.climb_rotations(1)
  schedule.start_climbing()
  schedule.suspend(0)
  schedule.reopen(0)
  schedule.climb_rotations(2)
  expect not board_for(schedule).standings[0].is_secure()
  expect not board_for(schedule, "attempt done done").standings[0].is_secure()
  schedule.climb_rotations(1)
  expect not board_for(schedule).standings[0].is_secure()
  expect not board_for(schedule, "attempt done done attempt").standings[0].is_secure()
  expect board_for(schedule, "attempt done done").standings[0].is_secure()
}

test "the clock doesn't close a card, since the judges may be late" {
  var schedule = Schedule.new(2, 1, spacing: 2)
  schedule.climb_rotations(2)
  board = Board.new([cards_of("attempt"), cards_of("attempt zone done")], schedule, [:tops, :zones])
  expect board.by_place == [1, 0] and not board.standings[1].is_secure()
  expect board.waiting_list == [WaitingCard { climber: 0, climb: 0 }]
}

test "an owed card stays open, and isn't waited for" {
  var schedule = Schedule.new(2, 1, spacing: 2)
  schedule.set_attendance(1, :away)
  schedule.climb_rotations(5)
  board = board_for(schedule, each("", "attempt done"))
  expect not board.standings[0].is_secure() and board.standings[1].best == 1
  expect board.waiting_list == [WaitingCard { climber: 0, climb: 0 }]
}

// The second climber withdraws after this many turns that were cut short, and none that was whole.
fn after_withdrawal(cut_short: Size) -> Schedule {
  var schedule = Schedule.new(2, 1, spacing: 1)
  schedule.climb_rotations(1)
  for _ in 0..cut_short {
    schedule.start_climbing()
    schedule.suspend(0)
    schedule.reopen(0)
    schedule.stop_climbing()
  }

  schedule.set_attendance(1, :withdrawn)
  schedule
}

// `missing` is none if the card is closed.
test "a withdrawn climber's card needs a done for each turn begun, and to end in one if it has marks" {
  cases: List<(Size, Text, Size?)> = [
    (0, "", none),
    (0, "done", none),
    (0, "attempt", 0),
    (0, "attempt done", none),
    (1, "", 1),
    (1, "attempt", 1),
    (1, "attempt done", none),
    (1, "done attempt", 0),
    (1, "attempt top", none),
    (2, "", 2),
    (2, "attempt done", 1),
    (2, "done done", none),
  ]

  for (cut_short, marks, missing) in cases {
    board = board_for(after_withdrawal(cut_short), marks)
    expect board.cards[1][0].is_closed() == (missing is none)
    expect board.waiting_list.first_where(card => card.climber == 1)?.missing_dones == missing
  }
}

test "a withdrawn climber's running turn keeps its card open until it ends or is cut short" {
  var schedule = Schedule.new(2, 1, spacing: 2)
  schedule.climb_rotations(1)
  schedule.start_climbing()
  schedule.set_attendance(1, :withdrawn)
  expect not board_for(schedule).standings[0].is_secure()
  expect board_for(schedule, "").waiting_list == [WaitingCard { climber: 0, climb: 0 }]
  if each(false, true) { schedule.suspend(0) } else { schedule.stop_climbing() }
  expect board_for(schedule).standings[0].is_secure()
  expect board_for(schedule, "").waiting_list.size == 2
}
