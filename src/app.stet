// The state of the display, and what the operator can do to it. This module knows nothing about
// the screen or the files. Each `now` is how long the program has been running.
import ./round { Round }
import ./setup { Setup }

pub type App {
  pub readonly setup: Setup,
  pub readonly round: Round,
  ticked_at: Duration? = none,  // when the clock last moved, or none while it's paused
}

pub fn App.new(take setup: Setup) -> App { App { round: Round.new(setup), setup } }

pub fn App.is_running(self) -> Bool { @ticked_at is not none }

// Brings the round up to the present.
pub fn App.tick(edit self, now: Duration) {
  if @ticked_at is some(before) {
    @round.advance(now.ms() - before.ms())
    @ticked_at = now
  }
}

pub fn App.start_or_pause(edit self, now: Duration) {
  @tick(now)
  @ticked_at = if @is_running() { none } else { now }
}

pub fn App.climber_name(self, climber: Size) -> Text {
  entrant = @setup.entrants[climber]
  "{entrant.bib} {entrant.name}"
}
