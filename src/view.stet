// How the screen is laid out, and what each key does.
import extra/term_ui as ui
import extra/tui { Style }
import ./app { App }
import ./wall_view

// This runs again after every key or timer, so it changes the state only inside a handler.
pub fn show(edit app: App) {
  handle_events(edit app)
  ui.with_size((columns, rows) => {
    ui.label(app.setup.title, Style { bold: true }, align: :center)
    wall_view.show(app, scale: if columns >= 130 and rows >= 36 { 2 } else { 1 })
    ui.spacer()
    ui.key_help()
  })
}

fn handle_events(edit app: App) {
  now = ui.elapsed()
  if ui.every("tick", 100ms) { app.tick(now) }
  if ui.is_pressed(:char(' '), help: if app.is_running() { "pause" } else { "start" }) {
    app.start_or_pause(now)
  }

  if ui.is_pressed(:char('q'), help: "quit") { ui.quit() }
}
