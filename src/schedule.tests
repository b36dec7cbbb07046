// Returns a row for each climb, with the climber's letter in each rotation, or a dot for nobody.
// The letter is small if the turn was cut short.
fn chart(schedule: Schedule) -> List<Text> {
  var rows = List.filled(schedule.climbs, List.filled(schedule.rotation_count(), u8('.')))
  for turn in schedule.turns.filter(turn => turn.is_scheduled()) {
    letters = if turn.status is :cut_short { "abcde" } else { "ABCDE" }
    rows[turn.climb][turn.rotation] = letters[turn.climber]
  }

  rows.map(row => row.utf8_lossy())
}

fn Schedule.step(edit self) {
  if @is_climbing { @stop_climbing() } else { @start_climbing() }
}

fn Schedule.climb_in(edit self, rotation: Size) {
  while @rotation < rotation or not @is_climbing { @step() }
}

test "climbers follow each other through the climbs, with a rest after each" {
  expect chart(Schedule.new(4, 3, spacing: 2)) == ["ABCD....", "..ABCD..", "....ABCD"]
  expect chart(Schedule.new(2, 2, spacing: 4)) == ["AB....", "....AB"]
  expect chart(Schedule.new(1, 1, spacing: 2)) == ["A"]
}

test "an interrupted climber gets a new turn, between two whole rests" {
  var schedule = Schedule.new(4, 3, spacing: 2)
  schedule.climb_in(3)
  schedule.suspend(1)
  schedule.suspend(1)
  expect chart(schedule) == ["ABCD....", "..AbCD.B", "....ABCD"]
}

test "the last climber rests after a turn that was cut short" {
  var schedule = Schedule.new(1, 1, spacing: 3)
  schedule.climb_in(0)
  schedule.suspend(0)
  expect chart(schedule) == ["a..A"]
}

test "only the turns that fall due while a climb is suspended are moved" {
  var schedule = Schedule.new(4, 3, spacing: 2)
  schedule.suspend(1)
  schedule.climb_in(3)
  schedule.reopen(1)
  schedule.climb_in(7)
  expect chart(schedule) == ["ABCD....", "....CDAB", "....ABCD"]
}

test "nothing moves if a climb reopens before the changeover ends" {
  var schedule = Schedule.new(2, 1, spacing: 2)
  schedule.suspend(0)
  schedule.reopen(0)
  schedule.start_climbing()
  expect chart(schedule) == ["AB"]
}

test "the round waits for a suspended climb" {
  var schedule = Schedule.new(1, 1, spacing: 2)
  schedule.suspend(0)
  schedule.climb_in(5)
  expect chart(schedule) == ["......A"] and not schedule.is_finished()
}

test "turns are freed while their climber is away, and placed in order when they're back" {
  var schedule = Schedule.new(5, 2, spacing: 2)
  schedule.set_attendance(1, :away)
  expect chart(schedule) == ["A.CDE..", "..A.CDE"]
  schedule.climb_in(0)
  schedule.step()
  is_late = each(false, true)
  if is_late { schedule.step() }
  schedule.set_attendance(1, :present)
  expect chart(schedule) == if is_late { ["A.CDEB..", "..A.CDEB"] } else { ["ABCDE..", "..ABCDE"] }
}

test "a freed turn is taken by one that moves afterward, and nobody is brought forward" {
  is_away_first = each(true, false)
  var schedule = Schedule.new(5, 2, spacing: 2)
  if is_away_first { schedule.set_attendance(4, :away) }
  schedule.climb_in(0)
  schedule.suspend(0)
  schedule.reopen(0)
  if not is_away_first { schedule.set_attendance(4, :away) }
  schedule.set_attendance(4, :present)
  expect chart(schedule)
    == if is_away_first { ["aBCDAE..", "..ABCD.E"] } else { ["aBCDEA.", "..ABCDE"] }
}

test "a turn that's cut short while its climber is away is the first that they're owed" {
  var schedule = Schedule.new(1, 2, spacing: 2)
  schedule.climb_in(0)
  schedule.set_attendance(0, :away)
  expect chart(schedule) == ["A", "."]
  schedule.suspend(0)
  expect chart(schedule) == ["a", "."]
  schedule.set_attendance(0, :present)
  expect chart(schedule) == ["a.A..", "....A"]
}

test "owed turns keep the order that a suspension gave them" {
  var schedule = Schedule.new(1, 2, spacing: 2)
  schedule.climb_in(0)
  schedule.suspend(0)
  schedule.reopen(0)
  schedule.set_attendance(0, :away)
  schedule.climb_in(5)
  schedule.set_attendance(0, :present)
  expect chart(schedule) == ["a.......A", "......A.."]
}

test "the round waits for someone who's away, once everyone else has finished" {
  var schedule = Schedule.new(3, 2, spacing: 1)
  schedule.set_attendance(2, :away)
  schedule.set_attendance(0, :away)
  schedule.climb_in(2)
  expect schedule.overdue_climbers().is_empty()
  schedule.climb_in(7)
  expect schedule.overdue_climbers() == [0, 2] and schedule.rotation_count() == 8
  expect not schedule.is_finished()
}

test "the round doesn't wait for someone who's set as away during their last turn" {
  var schedule = Schedule.new(1, 1, spacing: 2)
  schedule.climb_in(0)
  schedule.set_attendance(0, :away)
  schedule.step()
  expect schedule.is_finished() and not schedule.is_still_in(0)
}

test "someone who's withdrawn is owed nothing, even for a turn that's then cut short" {
  var schedule = Schedule.new(2, 2, spacing: 2)
  schedule.climb_in(0)
  if each(false, true) { schedule.set_attendance(0, :away) }
  schedule.set_attendance(0, :withdrawn)
  expect chart(schedule) == ["AB..", "...B"] and not schedule.is_still_in(0)
  schedule.suspend(0)
  schedule.reopen(0)
  expect chart(schedule) == ["aB..", "...B"]
  schedule.climb_in(3)
  schedule.step()
  expect schedule.is_finished()
}

test "withdrawing the last climber doesn't end the round until the rotation does" {
  var schedule = Schedule.new(1, 2, spacing: 2)
  schedule.set_attendance(0, :withdrawn)
  expect schedule.rotation_count() == 1 and not schedule.is_finished()
  schedule.step()
  schedule.step()
  expect schedule.is_finished()
}

type Few = Int where 1 <= it <= 4
type Step = wait | suspend(u8) | reopen(u8) | set_attendance(u8, Attendance)

// This watches the wall as a steward would, and knows nothing of how turns are moved.
test "whatever is suspended and whoever comes and goes, the round ends with every turn climbed" (
  climbers: Few,
  climbs: Few,
  spacing: Few,
  steps: List<Step>,
) {
  var schedule = Schedule.new(climbers, climbs, spacing)
  var last_climbed = Map<Size, Size>(), completed = List<(Size, Size)>()
  var told = List.filled(climbers, Attendance.present)
  var script = Deque<Step>()
  for step in steps { script.push_back(step) }
  for climb in 0..climbs { script.push_back(:reopen(u8(climb))) }
  for climber in 0..climbers { script.push_back(:set_attendance(u8(climber), :present)) }

  while not schedule.is_finished() {
    match script.pop_front() else :wait {
      :suspend(key) => schedule.suspend(key % climbs)
      :reopen(key) => schedule.reopen(key % climbs)
      :set_attendance(key, attendance) => {
        climber = key % climbers
        has_finished = completed.count(card => card.0 == climber) == climbs
        expect schedule.is_still_in(climber)
          == (not has_finished and told[climber] is not :withdrawn)
        if schedule.is_still_in(climber) {
          others = schedule.turns.filter(turn => turn.climber != climber)
          schedule.set_attendance(climber, attendance)
          told[climber] = attendance
          expect schedule.turns.filter(turn => turn.climber != climber) == others
        }
      }
      :wait => {
        schedule.step()
        rotation = schedule.rotation - Int(not schedule.is_climbing)
        on_wall =
          schedule.turns.filter(turn => turn.rotation == rotation and turn.status is :booked)
        expect Set.of(on_wall.map(turn => turn.climb)).size == on_wall.size
        for turn in on_wall {
          expect not schedule.suspended.has(turn.climb)
          if schedule.is_climbing {
            expect told[turn.climber] is :present
            if last_climbed.get(turn.climber) is some(last) { expect rotation - last >= spacing }
            last_climbed[turn.climber] = rotation
          } else {
            completed.push((turn.climber, turn.climb))
          }
        }
      }
    }
  }

  expect Set.of(completed).size == completed.size
  for climber, attendance in told {
    expect attendance is :withdrawn or completed.count(card => card.0 == climber) == climbs
  }
}
