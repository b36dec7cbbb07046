// What clock.json holds, so that a round can carry on after a restart. It has no turns in it. They
// are worked out again from the changes, so no file can put a clash into the schedule.
import json { Json }
import ./round { Change, Round }
import ./setup { Setup }

// The parts of the setup that the schedule depends on. Names and the scoring order may change.
pub data Plan {
  bibs: List<Size>,
  climbs: Size,
  turn_seconds: Size,
  changeover_seconds: Size,
  rest_seconds: Size,
}

pub data Saved {
  plan: Plan,
  elapsed_ms: Size,
  changes: List<Change>,
  climb_names: List<Text> = [],  // empty in a file from before they were saved
}

pub Saved is Json { is_saved = true }

pub table Mismatch | message: LogLine {
  other_plan       | "it's for other entrants, climbs or times than round.json now has"
  impossible       | "its times and changes can't have happened"
}

// A climb has the name that another had when the round was saved.
pub data MovedClimb { name: Text, was: Size }

fn plan_of(setup: Setup) -> Plan {
  Plan {
    bibs: setup.entrants.map(entrant => entrant.bib),
    climbs: setup.climbs.size,
    turn_seconds: setup.turn_seconds,
    changeover_seconds: setup.changeover_seconds,
    rest_seconds: setup.rest_seconds,
  }
}

pub fn Saved.new(round: Round, setup: Setup) -> Saved {
  Saved {
    plan: plan_of(setup),
    elapsed_ms: round.elapsed_ms,
    changes: round.changes,
    climb_names: setup.climbs,
  }
}

// Any other change of name is a renaming. Climbs may share a name, and go on sharing it.
fn Saved.moved_climb(self, setup: Setup) -> MovedClimb? {
  for climb, name in setup.climbs {
    if @climb_names.get(climb) != name and @climb_names.find(name) is some(was) {
      return MovedClimb { name, was }
    }
  }

  none
}

pub fn Saved.restore(self, setup: Setup) -> Round {
  claim if succeeds {
    result.follows(setup) and result.elapsed_ms == @elapsed_ms and result.changes == @changes
  }

  claim if succeeds {
    @plan.climbs == setup.climbs.size and every climb, name in setup.climbs {
      if @climb_names.has(name) { @climb_names.get(climb) == name }
    }
  }

  if @plan != plan_of(setup) { fail Mismatch.other_plan }
  if @moved_climb(setup) is some(moved) { fail moved }

  var round = Round.new(setup)
  for at, change in @changes {
    invariant round.follows(setup) and round.changes == @changes[..at]

    advance_to(edit round, change.at_ms)
    match change.event {
      :suspend(climb) if climb < setup.climbs.size => round.suspend(climb)
      :reopen(climb) if climb < setup.climbs.size => round.reopen(climb)
      :set_attendance(climber, attendance) if round.schedule.is_still_in(climber) =>
        round.set_attendance(climber, attendance)
      :skip if round.can_skip() => round.skip()
      else => fail Mismatch.impossible
    }
  }

  advance_to(edit round, @elapsed_ms)
  round
}

// A restart loses no time and no suspension, and doesn't suspend a climb that was open.
pub proof fn restoring_keeps_suspensions(round: Round, setup: Setup, climb: Size) {
  claim if Saved.new(round, setup).restore(setup) returns restored {
    restored.elapsed_ms == round.elapsed_ms
      and restored.schedule.suspended.has(climb) == round.schedule.suspended.has(climb)
  }
}

// Nor does it change who is away or withdrawn.
pub proof fn restoring_keeps_attendance(round: Round, setup: Setup) {
  require round.follows(setup)

  claim if Saved.new(round, setup).restore(setup) returns restored {
    restored.schedule.attendance == round.schedule.attendance
  }
}

// Suspensions and marks go by a climb's number. So however round.json is edited, a round only
// carries on if each name that was saved, and is still there, has a number that it had.
pub proof fn restoring_moves_no_climb(round: Round, before: Setup, after: Setup) {
  claim if Saved.new(round, before).restore(after) returns _ {
    after.climbs.size == before.climbs.size and every climb, name in after.climbs {
      if before.climbs.has(name) { before.climbs[climb] == name }
    }
  }
}

fn advance_to(edit round: Round, elapsed_ms: Size) {
  round.advance(Size.of(elapsed_ms - round.elapsed_ms) else fail Mismatch.impossible)
  if round.elapsed_ms != elapsed_ms { fail Mismatch.impossible }
}
