// The list of climbers, in which the operator says who is away or withdrawn. It takes the
// standings' place.
import extra/term_ui as ui
import extra/tui { Style }
import ./app { App }
import ./names { climber_name, climber_status }

const frame_rows = 2
const status_width = 9

pub const help = "↑↓ PgUp PgDn choose   Enter away or back   x withdraw   s skip   Esc close"

pub fn show(app: App, chosen: Size) {
  ui.with_size((_, rows) => {
    count = app.setup.entrants.size
    page_size = max(rows - frame_rows, 1)
    first = chosen - chosen % page_size
    ui.panel("Climbers, {chosen + 1} of {count}", height: :fill, padding: (1, 0), () => {
      for climber in first..min(first + page_size, count) {
        show_climber(app, climber, is_chosen: climber == chosen)
      }
    })
  })
}

fn show_climber(app: App, climber: Size, is_chosen: Bool) {
  ui.row(gap: 1, style: Style { bold: is_chosen, reverse: is_chosen }, () => {
    ui.label(if is_chosen { ">" } else { "" }, width: :fixed(1))
    ui.label(climber_name(app.setup, climber), width: :fill)
    ui.label(climber_status(app.round.schedule, climber), width: :fixed(status_width))
  })
}
