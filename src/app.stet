// The state of the display, and what the operator can do to it. This module knows nothing about
// the screen or the files. Each `now` is how long the program has been running.
import ./round { Round }
import ./setup { Setup }

pub type App {
  pub readonly setup: Setup,
  pub readonly round: Round,
  pub readonly asking_to_reopen: Size? = none,  // the climb that the operator is being asked about
  ticked_at: Duration? = none,  // when the clock last moved, or none while it's paused
}

pub fn App.new(take setup: Setup) -> App { App { round: Round.new(setup), setup } }

pub fn App.is_running(self) -> Bool { @ticked_at is not none }

// Brings the round up to the present.
pub fn App.tick(edit self, now: Duration) {
  if @ticked_at is some(before) {
    @round.advance(now.ms() - before.ms())
    @ticked_at = now
  }
}

pub fn App.start_or_pause(edit self, now: Duration) {
  @tick(now)
  @ticked_at = if @is_running() { none } else { now }
}

// A climb's key suspends it at once. Reopening takes a confirmation, so that a key that's pressed
// twice or held down can't send someone up a broken climb.
pub fn App.press_climb_key(edit self, climb: Size, now: Duration) {
  claim @round.schedule.suspended.has(climb)

  @tick(now)
  @asking_to_reopen = if @round.schedule.suspended.has(climb) { climb } else { none }
  if @asking_to_reopen is none { @round.suspend(climb) }
}

pub fn App.answer_reopening(edit self, is_confirmed: Bool, now: Duration) {
  @tick(now)
  if @asking_to_reopen.take() is some(climb) and is_confirmed { @round.reopen(climb) }
}

pub fn App.climber_name(self, climber: Size) -> Text {
  entrant = @setup.entrants[climber]
  "{entrant.bib} {entrant.name}"
}
