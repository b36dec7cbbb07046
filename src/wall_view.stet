// The top of the screen: the countdown, and who goes to which climb.
import extra/term_ui as ui
import extra/tui { Style }
import ./app { App }
import ./digits

// The countdown turns red when a turn has this long to go.
const last_call_ms = 10_000

table Phase  | title: Str    | color: tui.Color {
  ready      | "Ready"       | :cyan
  paused     | "PAUSED"      | :magenta
  changeover | "CHANGE OVER" | :yellow
  climbing   | "CLIMB"       | :green
  last_call  | "CLIMB"       | :red
  finished   | "Round over"  | :cyan
}

fn phase_of(app: App) -> Phase {
  if app.round.schedule.is_finished() { return :finished }
  if not app.is_running() {
    return if app.round.elapsed_ms == 0 { :ready } else { :paused }
  }

  if not app.round.schedule.is_climbing { return :changeover }
  if app.round.remaining_ms() <= last_call_ms { :last_call } else { :climbing }
}

pub fn show(app: App, scale: Size) {
  ui.row(height: :fit, () => {
    show_clock(app, scale)
    show_calls(app)
  })
}

fn show_clock(app: App, scale: Size) {
  phase = phase_of(app)
  timing = app.round.timing
  style = Style { color: phase.color, bold: true }
  remaining_ms = if phase is :finished { 0 } else { app.round.remaining_ms() }
  whole_ms = 1000 * if app.round.schedule.is_climbing { timing.turn } else { timing.changeover }

  // The panel has room for the longest time, so that it keeps its width.
  longest = digits.countdown(1000 * max(timing.turn, timing.changeover))
  width = tui.display_width(digits.enlarge(longest, scale)[0]) + 4
  ui.panel(phase.title, width: :fixed(width), padding: (1, 0), border_style: style, () => {
    for row in digits.enlarge(digits.countdown(remaining_ms), scale) {
      ui.label(row, style, align: :right)
    }

    ui.progress_bar(remaining_ms, whole_ms, style)
  })
}

fn show_calls(app: App) {
  schedule = app.round.schedule
  count = schedule.rotation_count()
  title = if schedule.is_finished() {
    "Climbs"
  } else {
    "Rotation {schedule.rotation + 1} of {count}"
  }

  ui.panel(title, width: :fill, padding: (1, 0), () => {
    ui.row(gap: 1, style: Style { dim: true }, () => {
      ui.label("Climb", width: :weighted(2))
      ui.label(if schedule.is_climbing { "Climbing" } else { "Go now" }, width: :weighted(3))
      ui.label("Next", width: :weighted(3))
    })

    for climb in 0..schedule.climbs { show_call(app, climb) }
  })
}

fn show_call(app: App, climb: Size) {
  schedule = app.round.schedule
  ui.row(gap: 1, () => {
    ui.label("{climb + 1} {app.setup.climbs[climb]}", width: :weighted(2))
    if schedule.suspended.has(climb) {
      ui.label("SUSPENDED", Style { color: :red, bold: true, reverse: true }, width: :weighted(3))

      // This is who will climb if it reopens before the next turn starts.
      next_rotation = schedule.rotation + Int(schedule.is_climbing)
      ui.label(who_is_on(app, climb, next_rotation), Style { dim: true }, width: :weighted(3))
    } else {
      ui.label(who_is_on(app, climb, schedule.rotation), Style { bold: true }, width: :weighted(3))
      ui.label(who_is_on(app, climb, schedule.rotation + 1), width: :weighted(3))
    }
  })
}

// Tells each climber whose turn has just been cut short when they'll get a new one.
pub fn show_interruptions(app: App) {
  schedule = app.round.schedule
  for turn in schedule.turns {
    if turn.is_cut_short and turn.rotation == schedule.rotation {
      name = app.climber_name(turn.climber)
      wait =
        digits.countdown(app.round.ms_until(schedule.turn_of(turn.climber, turn.climb).rotation))
      message = "{name}: come down. Your new turn on {app.setup.climbs[turn.climb]} is in {wait}."
      ui.label(message, Style { color: :red, bold: true }, align: :center)
    }
  }
}

fn who_is_on(app: App, climb: Size, rotation: Size) -> Text {
  climber = app.round.schedule.climber_on(climb, rotation) else return "-"
  app.climber_name(climber)
}
