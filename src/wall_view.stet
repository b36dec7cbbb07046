// The top of the screen: the countdown, and who goes to which climb.
import extra/term_ui as ui
import extra/tui { Style }
import ./app { App }
import ./digits
import ./names { climber_name, fit_climber, fit_climber_and_climb }
import ./schedule { Turn }

// The countdown turns red when a turn has this long to go.
const last_call_ms = 10_000

pub const alarm_style = Style { color: :red, bold: true }
const come_down = ": come down."

table Phase  | title: Str    | color: tui.Color {
  ready      | "Ready"       | :cyan
  paused     | "PAUSED"      | :magenta
  changeover | "CHANGE OVER" | :yellow
  climbing   | "CLIMB"       | :green
  last_call  | "CLIMB"       | :red
  finished   | "Round over"  | :cyan
}

fn phase_of(app: App) -> Phase {
  if app.round.schedule.is_finished() { return :finished }
  if not app.is_running() {
    return if app.round.elapsed_ms == 0 { :ready } else { :paused }
  }

  if not app.round.schedule.is_climbing { return :changeover }
  if app.round.remaining_ms() <= last_call_ms { :last_call } else { :climbing }
}

pub fn show(app: App, scale: Size) {
  ui.row(height: :fit, () => {
    show_clock(app, scale)
    show_calls(app)
  })
}

fn show_clock(app: App, scale: Size) {
  phase = phase_of(app)
  timing = app.round.timing
  style = Style { color: phase.color, bold: true }
  remaining_ms = if phase is :finished { 0 } else { app.round.remaining_ms() }
  whole_ms = 1000 * if app.round.schedule.is_climbing { timing.turn } else { timing.changeover }

  // The panel has room for the longest time, so that it keeps its width.
  longest = digits.countdown(1000 * max(timing.turn, timing.changeover))
  width = tui.display_width(digits.enlarge(longest, scale)[0]) + 4
  ui.panel(phase.title, width: :fixed(width), padding: (1, 0), border_style: style, () => {
    for row in digits.enlarge(digits.countdown(remaining_ms), scale) {
      ui.label(row, style, align: :right)
    }

    ui.progress_bar(remaining_ms, whole_ms, style)
  })
}

fn show_calls(app: App) {
  schedule = app.round.schedule
  count = schedule.rotation_count()
  title = if schedule.is_finished() {
    "Climbs"
  } else {
    "Rotation {schedule.rotation + 1} of {count}"
  }

  ui.panel(title, width: :fill, padding: (1, 0), () => {
    ui.row(gap: 1, style: Style { dim: true }, () => {
      ui.label("Climb", width: :weighted(2))
      ui.label(if schedule.is_climbing { "Climbing" } else { "Go now" }, width: :weighted(3))
      ui.label("Next", width: :weighted(3))
    })

    for climb in 0..schedule.climbs { show_call(app, climb) }
  })
}

fn show_call(app: App, climb: Size) {
  schedule = app.round.schedule
  ui.row(gap: 1, () => {
    ui.label("{climb + 1} {app.setup.climbs[climb]}", width: :weighted(2))
    if schedule.suspended.has(climb) {
      ui.label("SUSPENDED", Style { color: :red, bold: true, reverse: true }, width: :weighted(3))

      // This is who will climb if it reopens before the next turn starts.
      next = who_is_on(app, climb, schedule.next_start())
      ui.label(next, Style { dim: true }, width: :weighted(3))
    } else {
      ui.label(who_is_on(app, climb, schedule.rotation), Style { bold: true }, width: :weighted(3))
      ui.label(who_is_on(app, climb, schedule.rotation + 1), width: :weighted(3))
    }
  })
}

// Says who the round is waiting for. It names as many as there's room for, and counts the others.
pub fn show_overdue_climbers(app: App, columns: Size) {
  overdue = app.round.schedule.overdue_climbers()
  if overdue.is_empty() { return }

  var names = List<Text>(), line = ""
  for climber in overdue {
    names.push(climber_name(app.setup, climber))
    named = "Waiting for {names.join(", ")}"
    others = overdue.size - names.size
    longer = if others > 0 { "{named} and {others} more" } else { named }
    if line.is_empty() or tui.display_width(longer) <= columns { line = longer }
    if tui.display_width(named) > columns { break }
  }

  ui.label(line, Style { color: :yellow, bold: true }, align: :center)
}

// Tells each climber whose turn has just been cut short when they'll get a new one, unless they're
// away or withdrawn. If there isn't a row for each, one line calls them all down, and their new
// turns are shown a page at a time.
pub fn show_interruptions(app: App, pages_turned: Int, columns: Size, max_rows: Size) {
  schedule = app.round.schedule
  turns =
    schedule.turns.filter(turn => turn.status is :cut_short and turn.rotation == schedule.rotation)
  if turns.size <= max_rows {
    for turn in turns { show_new_turn(app, turn, columns) }
    return
  }

  climbs = turns.map(turn => turn.climb + 1).sorted().map(number => "{number}")
  page_size = max(max_rows - 1, 1)
  page = pages_turned.floor_mod(turns.size.ceil_div(page_size))

  // A short last page keeps its height, or the standings' pages would change size and skip people.
  ui.column(height: :fixed(max_rows), () => {
    ui.label("Come down from climbs {climbs.join(", ")}.", alarm_style, align: :center)
    for turn in turns[page * page_size..].first_items(page_size) {
      show_new_turn(app, turn, columns)
    }
  })
}

fn show_new_turn(app: App, cut_short: Turn, columns: Size) {
  Turn { climber, climb, .. } = cut_short
  new_turn = app.round.schedule.turn_of(climber, climb)
  message = if new_turn.is_scheduled() {
    wait = digits.countdown(app.round.ms_until(new_turn.rotation))
    between = "{come_down} Your new turn on "
    fit_climber_and_climb(app.setup, climber, between, climb, " is in {wait}.", columns)
  } else {
    fit_climber(app.setup, "", climber, come_down, columns)
  }

  ui.label(message, alarm_style, align: :center)
}

fn who_is_on(app: App, climb: Size, rotation: Size) -> Text {
  climber = app.round.schedule.climber_on(climb, rotation) else return "-"
  climber_name(app.setup, climber)
}
