// The list of climbers, in which the operator marks who is away or withdrawn. It takes the
// standings' place.
import extra/term_ui as ui
import extra/tui { Style }
import ./app { App }

// The list closes by itself, so that the standings aren't left hidden.
const idle_time = 30s

const page_step = 10
const frame_rows = 2
const status_width = 9

pub const help = "↑↓ PgUp PgDn choose   Enter away or back   x withdraw   s skip   Esc close"

pub fn show(app: App, chosen: Size) {
  ui.with_size((_, rows) => {
    count = app.setup.entrants.size
    page_size = max(rows - frame_rows, 1)
    first = chosen - chosen % page_size
    ui.panel("Climbers, {chosen + 1} of {count}", height: :fill, padding: (1, 0), () => {
      for climber in first..min(first + page_size, count) {
        show_climber(app, climber, is_chosen: climber == chosen)
      }
    })
  })
}

fn show_climber(app: App, climber: Size, is_chosen: Bool) {
  ui.row(gap: 1, style: Style { bold: is_chosen, reverse: is_chosen }, () => {
    ui.label(if is_chosen { ">" } else { "" }, width: :fixed(1))
    ui.label(app.climber_name(climber), width: :fill)
    ui.label(status_text(app, climber), width: :fixed(status_width))
  })
}

fn status_text(app: App, climber: Size) -> Str {
  match app.round.schedule.attendance[climber] {
    :withdrawn => "withdrawn"
    _ if not app.round.schedule.is_still_in(climber) => "finished"
    :away => "away"
    :present => ""
  }
}

// While the list is open, it sees each key first, and passes on those that aren't just for it.
pub fn handle_events(edit app: App, now: Duration) {
  if ui.is_pressed(:char('c')) { app.open_roster() }
  if app.chosen is none { return }

  ui.intercept_keys(event => {
    app.last_key_at = now
    was_asking = app.question is some(:withdraw(_))
    if event is not :key(:char('y'), :plain) { app.drop_withdrawal() }
    match event {
      // These may have been meant as a yes, so they only drop the question.
      :key(:enter | :char('x'), :plain) if was_asking => {}
      :key(:up, :plain) => app.move_choice(-1)
      :key(:down, :plain) => app.move_choice(1)
      :key(:page_up, :plain) => app.move_choice(-page_step)
      :key(:page_down, :plain) => app.move_choice(page_step)
      :key(:enter, :plain) => app.mark_away_or_back(now)
      :key(:char('x'), :plain) => app.ask_to_withdraw()
      :key(:escape, :plain) => {
        app.close_roster()
        return false  // It also answers no to the question about reopening.
      }
      else => return false
    }

    true
  })

  if ui.after("roster {app.last_key_at.ms()}", idle_time) { app.close_roster() }
}
