// The round in progress: a clock that drives the schedule. It stands still in a pause, which
// can lengthen a rest but never shorten it. It only jumps when an empty rotation is skipped.
import json { Json }
import ./schedule { Attendance, Schedule, Turn }
import ./setup { Setup }
import ./skips { Skips }
import ./timing { Timing }

pub type Event =
  | suspend(climb: Size)
  | reopen(climb: Size)
  | set_attendance(climber: Size, attendance: Attendance)
  | skip

// clock.json keeps the name that this case was first saved under.
pub Event is Json { set_attendance as "mark" }

// What the operator did to the schedule, and when.
pub data Change { at_ms: Size, event: Event }

pub Change is Json {
  version = 2
  fn upgrade(take old: ChangeV1) -> Change {
    Change {
      at_ms: old.at_ms,
      event: if old.is_suspended { :suspend(old.climb) } else { :reopen(old.climb) },
    }
  }
}

// This is how a change was saved before climbers could be away or withdrawn.
data ChangeV1 { at_ms: Size, climb: Size, is_suspended: Bool }

pub ChangeV1 is Json

// Why a rotation can't be skipped.
pub type Refusal =
  | climbing(climber: Size, climb: Size)
  | called(climber: Size, climb: Size)
  | resting(climber: Size)

pub type Round {
  pub readonly timing: Timing,
  pub readonly schedule: Schedule,
  pub readonly elapsed_ms: Size = 0,
  pub readonly changes: List<Change> = [],
  skips: Skips = Skips.new(),
}
  claim @schedule.spacing == @timing.spacing()
  // The schedule is always in the phase that the clock says.
  claim is_in_phase(@timing, @schedule.rotation, @schedule.is_climbing, @elapsed_ms)
  // The changes, which are all that's saved of the schedule, say which climbs are suspended.
  claim every climb: Size {
    @schedule.suspended.has(climb) == is_left_suspended(climb, @changes)
  }
  // They also say who is away or withdrawn.
  claim every climber, attendance in @schedule.attendance {
    attendance == last_attendance(climber, @changes)
  }
  // Only a skip adds to the time that's been skipped, and it ends its rotation.
  claim every method except [skip] { @skips == old @skips }
  claim @skips.are_all_before(@schedule.rotation)
  // Everyone's rests are whole, without counting any time that's been skipped.
  claim has_whole_rests(@schedule.turns, @timing, @skips)

spec fn has_whole_rests(turns: [Turn], timing: Timing, skips: Skips) -> Bool {
  every a in turns {
    every b in turns {
      if a.climber == b.climber and a.is_scheduled() and b.is_scheduled() {
        a.rotation >= b.rotation or skips.is_whole_rest(timing, a.rotation, b.rotation)
      }
    }
  }
}

spec fn is_left_suspended(climb: Int, changes: [Change]) -> Bool {
  last = changes.last() else return false
  match last.event {
    :suspend(which) if which == climb => true
    :reopen(which) if which == climb => false
    else => is_left_suspended(climb, changes[..changes.size - 1])
  }
}

spec fn last_attendance(climber: Int, changes: [Change]) -> Attendance {
  last = changes.last() else return :present
  match last.event {
    :set_attendance(who, attendance) if who == climber => attendance
    else => last_attendance(climber, changes[..changes.size - 1])
  }
}

spec fn is_in_phase(timing: Timing, rotation: Int, is_climbing: Bool, elapsed_ms: Int) -> Bool {
  into_rotation = elapsed_ms - rotation * (timing.changeover + timing.turn) * 1000
  if is_climbing {
    timing.changeover * 1000 <= into_rotation <= (timing.changeover + timing.turn) * 1000
  } else {
    0 <= into_rotation <= timing.changeover * 1000
  }
}

// Whether the round has the gym's own entrants, climbs and times.
pub spec fn Round.follows(self, setup: Setup) -> Bool {
  (@schedule.climbers, @schedule.climbs) == (setup.entrants.size, setup.climbs.size)
    and (@timing.changeover, @timing.turn, @timing.rest)
      == (setup.changeover_seconds, setup.turn_seconds, setup.rest_seconds)
}

pub fn Round.new(setup: Setup) -> Round {
  claim result.follows(setup) and result.elapsed_ms == 0 and result.schedule.suspended.is_empty()

  timing = Timing {
    changeover: setup.changeover_seconds,
    turn: setup.turn_seconds,
    rest: setup.rest_seconds,
  }

  Round { timing, schedule: Schedule.new(setup.entrants.size, setup.climbs.size, timing.spacing()) }
}

// When the current changeover or turn ends.
fn Round.phase_end_ms(self) -> Int {
  rotation = @schedule.rotation
  1000
    * if @schedule.is_climbing { @timing.turn_end(rotation) } else { @timing.turn_start(rotation) }
}

// The time that's left in the current changeover or turn.
pub fn Round.remaining_ms(self) -> Int { @phase_end_ms() - @elapsed_ms }

// The time until a turn in this rotation starts.
pub fn Round.ms_until(self, rotation: Size) -> Int {
  1000 * @timing.turn_start(rotation) - @elapsed_ms
}

// Lets time pass. The clock stops when the round ends.
pub fn Round.advance(edit self, ms: Size) {
  claim @timing == old @timing and @changes == old @changes

  // No climb reopens by itself, and only turns still to come on a suspended climb move.
  claim identical(@schedule.suspended, old @schedule.suspended)
  claim @schedule.turns.size == (old @schedule.turns).size
  claim every i, turn in old @schedule.turns {
    if turn.rotation < old @schedule.rotation or not @schedule.suspended.has(turn.climb) {
      @schedule.turns[i] == turn
    }
  }

  // A turn only ends with its rotation.
  claim @schedule.climbers == old @schedule.climbers and @schedule.climbs == old @schedule.climbs
  claim if @schedule.rotation == old @schedule.rotation {
    @schedule.has_same_ended_turns(old @schedule)
  }

  // A turn only begins as a changeover ends, and then stays begun.
  claim @schedule.keeps_turns_begun(old @schedule)
  claim if @schedule.rotation == old @schedule.rotation
      and @schedule.is_climbing == old @schedule.is_climbing {
    identical(@schedule, old @schedule)
  }

  // The clock never runs fast, and it only falls behind once the round is over.
  claim old @elapsed_ms <= @elapsed_ms <= old @elapsed_ms + ms
  claim @elapsed_ms == old @elapsed_ms + ms or @schedule.is_finished()

  // Otherwise a round with no changeover would begin its first turn before the clock had started.
  if ms == 0 { return }

  target_ms = @elapsed_ms + ms
  while not @schedule.is_finished() {
    proof skips.later_is_rested(@skips, @timing, @schedule.rotation)
    phase_end_ms = @phase_end_ms()
    if target_ms < phase_end_ms {
      @elapsed_ms = target_ms
      return
    }

    @elapsed_ms = phase_end_ms
    if @schedule.is_climbing { @schedule.stop_climbing() } else { @schedule.start_climbing() }
  }
}

pub fn Round.suspend(edit self, climb: Size) {
  claim @schedule.suspended.has(climb) and @elapsed_ms == old @elapsed_ms

  proof skips.later_is_rested(@skips, @timing, @schedule.rotation)
  @schedule.suspend(climb)
  @changes.push(Change { at_ms: @elapsed_ms, event: :suspend(climb) })
}

pub fn Round.reopen(edit self, climb: Size) {
  claim not @schedule.suspended.has(climb) and @elapsed_ms == old @elapsed_ms

  @schedule.reopen(climb)
  @changes.push(Change { at_ms: @elapsed_ms, event: :reopen(climb) })
}

pub fn Round.set_attendance(edit self, climber: Size, attendance: Attendance) {
  proved require @schedule.is_still_in(climber)

  claim @schedule.attendance[climber] == attendance and @elapsed_ms == old @elapsed_ms

  // Someone who's back waits no longer than their rest and the climbs' queues make them.
  claim every i, turn in old @schedule.turns {
    if attendance is :present and turn.climber == climber and turn.status is :owed {
      from = (old self).first_rested_rotation(climber)
      schedule.is_first_resumption(i, old @schedule.turns, @schedule.turns, from, @schedule.spacing)
    }
  }

  proof skips.later_is_rested(@skips, @timing, @schedule.rotation)
  @schedule.set_attendance(climber, attendance, earliest: @first_rested_rotation(climber))
  @changes.push(Change { at_ms: @elapsed_ms, event: :set_attendance(climber, attendance) })
}

// The first rotation whose turn hasn't begun, and by which the climber has rested from those that
// have. After a skip, that can be later than the schedule's spacing says.
fn Round.first_rested_rotation(self, climber: Size) -> Size {
  claim result >= @schedule.next_start() and @is_rested_by(climber, result)
  claim every sooner in @schedule.next_start()..result { not @is_rested_by(climber, sooner) }

  var rotation = @schedule.next_start()
  begun = @schedule.turns.filter(
    turn => turn.climber == climber and turn.is_scheduled() and turn.rotation < rotation
  )

  while begun.any(turn => not @skips.leave_rest(@timing, turn.rotation, rotation)) { rotation += 1 }
  rotation
}

spec fn Round.is_rested_by(self, climber: Int, rotation: Size) -> Bool {
  every turn in @schedule.turns {
    if turn.climber == climber and turn.is_scheduled() and turn.rotation < @schedule.next_start() {
      @skips.is_whole_rest(@timing, turn.rotation, rotation)
    }
  }
}

spec fn Round.calls(self, climber: Size, climb: Size) -> Bool {
  @schedule.turns.has(Turn { climber, climb, rotation: @schedule.rotation })
    and not @schedule.suspended.has(climb)
}

// Whether the calls name nobody under "Go now" or "Climbing".
pub spec fn Round.is_empty(self) -> Bool {
  every turn in @schedule.turns {
    if turn.rotation == @schedule.rotation and turn.status is :booked {
      @schedule.suspended.has(turn.climb)
    }
  }
}

spec fn Round.rotation_left_ms(self) -> Int {
  1000 * (@schedule.rotation + 1) * (@timing.changeover + @timing.turn) - @elapsed_ms
}

// Whether the climber needs some of what's left of this rotation, to rest between two turns.
pub spec fn Round.needs_rest(self, climber: Int) -> Bool {
  any last in @schedule.turns {
    any next in @schedule.turns {
      last.climber == climber
        and next.climber == climber
        and last.is_scheduled()
        and next.is_scheduled()
        and last.rotation < @schedule.rotation < next.rotation
        and @skips.rest_ms(@timing, last.rotation, next.rotation) - @rotation_left_ms()
          < 1000 * @timing.rest
    }
  }
}

// Why what's left of this rotation can't be skipped, or none if it can.
pub fn Round.skip_refusal(self) -> Refusal? {
  claim match result {
    none => @is_empty() and every climber in 0..@schedule.climbers { not @needs_rest(climber) }
    some(:resting(climber)) => @needs_rest(climber)
    some(:climbing(climber, climb)) => @schedule.is_climbing and @calls(climber, climb)
    some(:called(climber, climb)) => not @schedule.is_climbing and @calls(climber, climb)
  }

  for climb in 0..@schedule.climbs {
    invariant every turn in @schedule.turns {
      if turn.climb < climb and @schedule.is_due(turn) { @schedule.suspended.has(turn.climb) }
    }

    if @schedule.suspended.has(climb) { continue }
    climber = @schedule.climber_on(climb, @schedule.rotation) else continue
    return if @schedule.is_climbing { :climbing(climber, climb) } else { :called(climber, climb) }
  }

  :resting(try @rest_cut_by_skip())
}

// Finds someone whom a skip would leave without their whole rest before a turn that's booked.
fn Round.rest_cut_by_skip(self) -> Size? {
  claim if result is some(climber) {
    @needs_rest(climber)
  } else {
    every climber in 0..@schedule.climbers { not @needs_rest(climber) }
  }

  after = @skips_with_this_rotation()
  for last in @schedule.turns {
    if not last.is_scheduled() or last.rotation >= @schedule.rotation { continue }
    if after.leave_rest(@timing, last.rotation, @schedule.rotation + 1) { continue }
    is_cut = @schedule.turns.any(
      next => next.climber == last.climber
        and next.status is :booked
        and next.rotation > @schedule.rotation
        and not after.leave_rest(@timing, last.rotation, next.rotation)
    )

    if is_cut { return last.climber }
  }

  none
}

fn Round.rotation_end_ms(self) -> Int { 1000 * @timing.turn_end(@schedule.rotation) }

fn Round.skips_with_this_rotation(self) -> Skips {
  var after = copy @skips
  after.add(@schedule.rotation, @rotation_end_ms() - @elapsed_ms)
  after
}

pub fn Round.can_skip(self) -> Bool { not @schedule.is_finished() and @skip_refusal() is none }

// Ends this rotation at once. Even with no changeover, the next turn waits for the clock to run.
pub fn Round.skip(edit self) {
  proved require @can_skip()

  claim @timing == old @timing
  claim @changes == old @changes + [Change { at_ms: old @elapsed_ms, event: :skip }]

  // The next rotation begins with its whole changeover, and all of the jump counts as skipped.
  claim @schedule.rotation == old @schedule.rotation + 1 and not @schedule.is_climbing
  claim @elapsed_ms == 1000 * @schedule.rotation * (@timing.changeover + @timing.turn)
  claim @elapsed_ms >= old @elapsed_ms
  claim @skips.has_added(old @skips, old @schedule.rotation, @elapsed_ms - old @elapsed_ms)

  // Nobody loses a turn or has one cut short. One that's due is on a suspended climb, and moves.
  claim @schedule.keeps_turns_begun(old @schedule)
  claim @schedule.turns.size == (old @schedule.turns).size
  claim every i, turn in old @schedule.turns {
    if (old @schedule).is_due(turn) {
      @schedule.suspended.has(turn.climb)
        and not (old @schedule).is_climbing
        and @schedule.turns[i].rotation >= @schedule.rotation
        and @schedule.turns[i] == Turn { ..turn, rotation: @schedule.turns[i].rotation }
    } else {
      @schedule.turns[i] == turn
    }
  }

  (after, end_ms) = (@skips_with_this_rotation(), @rotation_end_ms())
  proof skips.later_is_rested(after, @timing, @schedule.rotation + 1)
  proof skip_keeps_rests(self, after)
  @changes.push(Change { at_ms: @elapsed_ms, event: :skip })
  (@skips, @elapsed_ms) = (after, end_ms)
  if not @schedule.is_climbing { @schedule.start_climbing() }
  @schedule.stop_climbing()
}

// A skip that nobody needs for their rest leaves every rest whole.
proof fn skip_keeps_rests(round: Round, after: Skips) {
  require every climber in 0..round.schedule.climbers { not round.needs_rest(climber) }
  require after.has_added(round.skips, round.schedule.rotation, round.rotation_left_ms())

  spec now = round.schedule.rotation
  spec timing = round.timing
  claim has_whole_rests(round.schedule.turns, timing, after)

  // Someone who was rested for this rotation's turn is rested for the next one's.
  claim every earlier in 0..now {
    if not round.schedule.is_climbing and round.skips.is_whole_rest(timing, earlier, now) {
      after.is_whole_rest(timing, earlier, now + 1)
    }
  }

  prove every turn in round.schedule.turns { not round.needs_rest(turn.climber) }

  // Only a rest that spans the rotation changes.
  prove every earlier: Size {
    every later: Size {
      if earlier < later {
        lost_ms = if earlier < now < later { round.rotation_left_ms() } else { 0 }
        after.rest_ms(timing, earlier, later)
          == round.skips.rest_ms(timing, earlier, later) - lost_ms
      }
    }
  }
}

// From the end of any turn to the start of the same climber's next, the whole rest is on the clock.
pub proof fn every_rest_is_whole(round: Round, i: Size, j: Size) {
  require i < round.schedule.turns.size, j < round.schedule.turns.size, i != j
  require round.schedule.turns[i].is_scheduled(), round.schedule.turns[j].is_scheduled()
  require round.schedule.turns[i].climber == round.schedule.turns[j].climber
  require round.schedule.turns[i].rotation <= round.schedule.turns[j].rotation

  claim round.timing.turn_start(round.schedule.turns[j].rotation)
    >= round.timing.turn_end(round.schedule.turns[i].rotation) + round.timing.rest
}
