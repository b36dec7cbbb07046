// How the screen is laid out, and its title, warnings and last line.
import extra/term_ui as ui
import extra/tui { Style }
import ./app { App, Question }
import ./board { WaitingCard }
import ./controls { ScreenState }
import ./doubts { Doubt }
import ./names { climb_name, fit_climb, fit_climber }
import ./climber_list_view
import ./round { Refusal }
import ./standings_view
import ./wall_view { alarm_style }

// This leaves room, in 80 columns, to say how many `done` marks the first waiting card is missing.
const waiting_climb_width = 20

// The waiting list can have thousands of cards, and its one line is made again for every frame.
// This many fill a line of 190 columns, even with the shortest bibs and names.
const max_waiting_cards = 20

pub fn show(app: App, screen: ScreenState) {
  ui.with_size((columns, rows) => {
    show_title(app, screen.refusal, columns)
    wall_view.show(app, scale: if columns >= 130 and rows >= 36 { 2 } else { 1 })
    wall_view.show_overdue_climbers(app, columns)
    ui.with_size((_, rows_left) => {
      spare_rows = max(rows_left - standings_view.min_rows, 0)
      wall_view.show_interruptions(app, screen.page, columns, max_rows: spare_rows)
      if app.chosen is some(climber) {
        climber_list_view.show(app, climber)
      } else {
        standings_view.show(app, screen.page)
      }
    })

    show_warnings(app, columns)
    show_keys(app, columns)
  })
}

// A refusal takes the title's row, since the smallest screen may have none to spare.
fn show_title(app: App, refusal: Refusal?, columns: Size) {
  reason = refusal else return ui.label(app.setup.title, Style { bold: true }, align: :center)
  ui.label(refusal_text(app, reason, columns), Style { color: :yellow, bold: true }, align: :center)
}

// A climb's name takes at most a third of the row.
fn refusal_text(app: App, refusal: Refusal, columns: Size) -> Text {
  (climber, reason) = match refusal {
    :climbing(who, climb) => (who, " is on {climb_name(app.setup, climb, columns / 3)}")
    :called(who, climb) => (who, " is called to {climb_name(app.setup, climb, columns / 3)}")
    :resting(who) => (who, " wouldn't get their whole rest")
  }

  fit_climber(app.setup, "Can't skip: ", climber, reason, columns)
}

fn show_warnings(app: App, columns: Size) {
  if app.save_problem is some(problem) { ui.label("The clock isn't saved: {problem}", alarm_style) }
  if app.read_problem is some(problem) {
    ui.label("Can't read the judges' file: {problem}", alarm_style)
  }

  if app.results.bad_lines.first() is some(bad) {
    more = more_text(app.results.bad_lines.size - 1)
    ui.label("Judges' line {bad.number} is ignored: {bad.fault.message}{more}", alarm_style)
  } else if app.board.doubts.first() is some(doubt) {
    ui.label(doubt_text(app, doubt, others: app.board.doubts.size - 1, columns), alarm_style)
  }

  if not app.board.waiting_list.is_empty() {
    cards = app.board.waiting_list.first_items(max_waiting_cards)
      .map(card => waiting_card_text(app, card))
    ui.label(
      "Waiting for a top or done ({app.board.waiting_list.size}): {cards.join(", ")}",
      Style { color: :yellow },
    )
  }
}

fn more_text(others: Int) -> Text {
  if others > 0 { " (and {others} more)" } else { "" }
}

fn doubt_text(app: App, doubt: Doubt, others: Int, columns: Size) -> Text {
  (marks, when) = match doubt.reason {
    :before_turn => ("marks", " before their turn")
    :too_many_dones => ("too many done marks", "")
  }

  opening = "Doubtful card: {app.setup.entrants[doubt.climber].bib} has {marks} on "
  fit_climb(app.setup, opening, doubt.climb, "{when}{more_text(others)}", columns)
}

fn waiting_card_text(app: App, card: WaitingCard) -> Text {
  climb = climb_name(app.setup, card.climb, waiting_climb_width)
  name = "{app.setup.entrants[card.climber].bib} on {climb}"
  if card.missing_dones > 0 { "{name} ({card.missing_dones} done missing)" } else { name }
}

fn show_keys(app: App, columns: Size) {
  if app.question is some(question) {
    ui.label(question_text(app, question, columns), Style {
      color: :yellow,
      bold: true,
      reverse: true,
    })
  } else if app.chosen is not none {
    ui.label(climber_list_view.help, Style { dim: true })
  } else {
    clock_action = if app.is_running() { "pause" } else { "start" }
    help = "Space {clock_action}  s skip  1-{app.setup.climbs.size} suspend or reopen a climb  ↑↓ page  c climbers  q quit"
    ui.label(help, Style { dim: true })
  }
}

fn question_text(app: App, question: Question, columns: Size) -> Text {
  match question {
    :reopen(climb, _) =>
      "Is it safe? y reopens, n keeps it suspended: {climb + 1} {app.setup.climbs[climb]}"
    :withdraw(climber) => {
      ending = "? It's final. y withdraws, any other key doesn't"
      fit_climber(app.setup, "Withdraw ", climber, ending, columns)
    }
  }
}
