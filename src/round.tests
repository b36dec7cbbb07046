import ./samples { busy_setup, round_json }
import ./schedule { Attendance }

fn sample_round() -> Round { Round.new(setup.parse(round_json)) }

fn Round.phase(self) -> (Size, Bool, Int) {
  (@schedule.rotation, @schedule.is_climbing, @remaining_ms())
}

test "changeovers and turns alternate, to the millisecond" {
  var round = sample_round()
  round.advance(9_999)
  expect round.phase() == (0, false, 1)
  round.advance(1)
  expect round.phase() == (0, true, 60_000)
  round.advance(60_000)
  expect round.phase() == (1, false, 10_000)
}

test "with no changeover, one turn follows another" {
  var round = Round.new(Setup { ..setup.parse(round_json), changeover_seconds: 0 })
  round.advance(60_000)
  expect round.phase() == (1, true, 60_000)
}

test "the clock stops when the last turn ends" {
  var round = sample_round()
  round.advance(1_000_000)
  expect round.schedule.is_finished() and round.elapsed_ms == 5 * 70_000
}

test "a suspension has the same effect however finely time is sliced" (slices: List<u16>) {
  var sliced = sample_round()
  sliced.advance(15_000)
  sliced.suspend(0)
  var whole = copy sliced
  for ms in slices { sliced.advance(ms) }
  whole.advance(slices.sum(ms => Int(ms)))
  expect sliced == whole
}

test "a skip does what the time would have done, from the changeover or the turn" {
  var skipped = sample_round()
  skipped.suspend(0)
  skipped.advance(each(0, 5_000, 10_000, 69_999))
  var waited = copy skipped
  skipped.skip()
  waited.advance(70_000 - waited.elapsed_ms)
  expect skipped.phase() == (1, false, 10_000) and skipped.schedule == waited.schedule
}

test "a rotation isn't empty while someone is called or climbing, even if they've withdrawn" {
  var round = sample_round()
  expect round.skip_refusal() == :called(0, 0)
  round.advance(10_000)
  round.set_attendance(0, :withdrawn)
  expect round.skip_refusal() == :climbing(0, 0)
  round.advance(200_000)
  expect round.skip_refusal() == :called(1, 1)
}

test "with no changeover, a skip doesn't begin the next turn before the clock runs" {
  var round = Round.new(Setup { ..setup.parse(round_json), changeover_seconds: 0 })
  round.set_attendance(0, :away)
  round.skip()
  expect round.phase() == (1, false, 0)
  round.advance(1)
  expect round.phase() == (1, true, 59_999)
}

// Ana is alone in the round. Her turn on Slab has just ended, at 70 seconds.
fn after_anas_slab(rest_seconds: Size) -> Round {
  var round = Round.new(Setup { ..busy_setup(entrants: 1, climbs: 2), rest_seconds })
  round.advance(70_000)
  round
}

test "a skip waits until the changeover is enough to finish the rest, even for a suspended climb" {
  var round = after_anas_slab(rest_seconds: 60)
  if each(false, true) { round.suspend(1) }
  round.advance(49_999)
  expect round.skip_refusal() == :resting(0)
  round.advance(1)
  expect round.can_skip()
}

test "skips add up against one rest" {
  var round = after_anas_slab(rest_seconds: 100)  // Her Roof begins 150 seconds later.
  round.advance(40_000)
  round.skip()
  round.advance(49_999)
  expect round.skip_refusal() == :resting(0)
  round.advance(1)
  expect round.can_skip()
}

test "the rest after a turn that's cut short counts from the skip that ends its rotation" {
  var round = Round.new(Setup { ..busy_setup(entrants: 1, climbs: 2), rest_seconds: 60 })
  round.advance(30_000)
  round.suspend(0)
  expect round.can_skip()
  round.skip()
  round.advance(49_999)
  expect round.skip_refusal() == :resting(0)
  round.advance(1)
  expect round.can_skip()
}

test "someone who's away holds up no skip, and still gets their rest when they're back" {
  (waited_ms, rotation) = each((0, 3), (49_999, 3), (50_000, 2))
  var round = after_anas_slab(rest_seconds: 60)
  round.set_attendance(0, :away)
  round.advance(waited_ms)
  round.skip()
  round.set_attendance(0, :present)
  expect round.schedule.turn_of(0, 1).rotation == rotation
}

type Few = Int where 1 <= it <= 3
type Brief = Int where 0 <= it <= 12
type Step = wait(Few) | skip | suspend(Few) | reopen(Few) | set_attendance(Few, Attendance)
type Steps = List<Step> where it.size <= 60

// Watches the wall with a stopwatch, which no skip moves.
data Steward {
  round: Round,
  seconds: Int = 0,
  rested_at: Map<Size, Int> = Map(),
  completed: List<(Size, Size)> = [],
}

// Call this as a rotation ends. The rest after a turn that was cut short begins then too.
fn Steward.start_rests(edit self) {
  for turn in @round.schedule.turns {
    if turn.is_scheduled() and turn.rotation == @round.schedule.rotation - 1 {
      @rested_at[turn.climber] = @seconds + @round.timing.rest
      if turn.status is :booked { @completed.push((turn.climber, turn.climb)) }
    }
  }
}

fn Steward.wait_a_second(edit self) {
  rotation = @round.schedule.rotation
  @round.advance(1)
  for turn in @round.schedule.turns {
    if @round.schedule.is_climbing and @round.schedule.is_due(turn) {
      expect @seconds >= (@rested_at.get(turn.climber) else 0)
    }
  }

  @round.advance(999)
  @seconds += 1
  if @round.schedule.rotation > rotation { @start_rests() }
}

// Tries a skip, which has to work exactly when the wall is empty and everyone would be rested.
fn Steward.skip(edit self) {
  schedule = copy @round.schedule
  timing = @round.timing
  is_empty =
    schedule.turns.all(turn => not schedule.is_due(turn) or schedule.suspended.has(turn.climb))
  are_rested = schedule.turns.all(turn => {
    between = turn.rotation - schedule.rotation - 1
    starts_at = @seconds + between * (timing.changeover + timing.turn) + timing.changeover
    turn.status is not :booked or between < 0 or starts_at >= (@rested_at.get(turn.climber) else 0)
  })

  expect @round.can_skip() == (is_empty and are_rested and not schedule.is_finished())
  if @round.can_skip() {
    @round.skip()
    expect @round.phase() == (schedule.rotation + 1, false, 1000 * timing.changeover)
    expect not schedule.turns.any(
      turn => turn.status is :booked
        and turn.rotation == schedule.rotation
        and @round.schedule.turns.has(turn)
    )
    @start_rests()
  }
}

test "whatever is skipped, everyone gets every turn, and their whole rest by a stopwatch" (
  size: (Few, Few),
  times: (Few, Few, Brief),
  steps: Steps,
) {
  (climbers, climbs) = size
  plan = Setup {
    ..busy_setup(climbers, climbs),
    changeover_seconds: times.0 - 1,
    turn_seconds: times.1,
    rest_seconds: times.2,
  }

  var steward = Steward { round: Round.new(plan) }
  for step in steps {
    match step {
      :wait(seconds) => for _ in 0..seconds { steward.wait_a_second() }
      :skip => steward.skip()
      :suspend(key) => steward.round.suspend(key % climbs)
      :reopen(key) => steward.round.reopen(key % climbs)
      :set_attendance(key, attendance) => if steward.round.schedule.is_still_in(key % climbers) {
        steward.round.set_attendance(key % climbers, attendance)
      }
    }
  }

  for climb in 0..climbs { steward.round.reopen(climb) }
  for climber in 0..climbers {
    if steward.round.schedule.is_still_in(climber) {
      steward.round.set_attendance(climber, :present)
    }
  }

  while not steward.round.schedule.is_finished() {
    steward.skip()
    steward.wait_a_second()
  }

  for climber, attendance in steward.round.schedule.attendance {
    expect attendance is :withdrawn or steward.completed.count(card => card.0 == climber) == climbs
  }
}
