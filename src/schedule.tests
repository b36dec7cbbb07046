// Returns a row for each climb, with the climber's letter in each rotation, or a dot for nobody.
fn chart(schedule: Schedule) -> List<Text> {
  rotations = (schedule.turns.map(turn => turn.rotation).max() else 0) + 1
  var rows = List.filled(schedule.climbs, List.filled(rotations, u8('.')))
  for turn in schedule.turns { rows[turn.climb][turn.rotation] = u8(65 + turn.climber) }
  rows.map(row => row.utf8_lossy())
}

test "climbers follow each other through the climbs, with a rest after each" {
  expect chart(Schedule.new(4, 3, spacing: 2)) == ["ABCD....", "..ABCD..", "....ABCD"]
  expect chart(Schedule.new(2, 2, spacing: 4)) == ["AB....", "....AB"]
  expect chart(Schedule.new(1, 1, spacing: 2)) == ["A"]
}
