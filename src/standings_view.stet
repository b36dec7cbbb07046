// The table of places, records and bounds.
import extra/term_ui as ui
import extra/tui { Run, Style }
import ./app { App }
import ./board_card { BoardCard }
import ./digits
import ./names { climber_name, climber_status, fit_climb }
import ./score
import ./standings { Standing }

// What the table has room for. A narrow one gives each card one letter, and a wide one draws each
// climber's range of places as a bar.
data Layout {
  place_width: Size,
  card_width: Size,
  total_width: Size,
  bar_width: Size,
  next_width: Size,
}

const frame_rows = 3  // the border and the headings
pub const min_rows = frame_rows + 1

const min_name_width = 16
const roomy_name_width = 28
const usual_next_width = 15
const min_bar_width = 12

fn layout_for(app: App, climbers: [Size], columns: Size) -> Layout {
  place_width = "{app.setup.entrants.size}".size
  var total_width = 2, bib_width = 0
  for climber in climbers {
    bib_width = max(bib_width, "{app.setup.entrants[climber].bib} …".char_count())
    for criterion in app.setup.order {
      total_width = max(total_width, "{score.total(app.board.cards[climber], criterion)}".size)
    }
  }

  // Each column is followed by a gap, and a card in full takes three cells.
  totals = app.setup.order.size * (total_width + 1)
  fixed = place_width + totals + range_width(place_width) + usual_next_width + 3
  spare = columns - fixed - app.setup.climbs.size * 4

  // The last column gives way, if the names would otherwise be too narrow even for the bibs.
  shortfall = max(bib_width - (columns - fixed - app.setup.climbs.size * 2), 0)
  Layout {
    place_width,
    card_width: if spare >= min_name_width { 3 } else { 1 },
    total_width,
    bar_width: if spare >= roomy_name_width + min_bar_width { spare - roomy_name_width } else { 0 },
    next_width: max(usual_next_width - shortfall, 0),
  }
}

// There's room for "10-12 secure".
fn range_width(place_width: Size) -> Size { 2 * place_width + 8 }

pub fn show(app: App, pages_turned: Int) {
  ui.with_size((columns, rows) => {
    climbers = app.board.by_place
    page_size = max(rows - frame_rows, 1)
    pages = climbers.size.ceil_div(page_size)
    page = pages_turned.floor_mod(pages)
    title = if pages == 1 { "Standings" } else { "Standings, page {page + 1} of {pages}" }
    shown = climbers[page * page_size..].first_items(page_size)
    layout = layout_for(app, shown, max(columns - 4, 0))
    ui.panel(title, height: :fill, padding: (1, 0), () => {
      show_headings(app, layout)
      for climber in shown { show_climber(app, climber, layout) }
    })
  })
}

fn show_headings(app: App, layout: Layout) {
  ui.row(gap: 1, style: Style { dim: true }, () => {
    ui.label("#", align: :right, width: :fixed(layout.place_width))
    ui.label("Climber", width: :fill)
    for climb in 0..app.setup.climbs.size {
      ui.label("{climb + 1}", width: :fixed(layout.card_width))
    }

    for criterion in app.setup.order {
      ui.label(criterion.heading, align: :right, width: :fixed(layout.total_width))
    }

    ui.label("Range", width: :fixed(range_width(layout.place_width)))
    if layout.bar_width > 0 { ui.label("", width: :fixed(layout.bar_width)) }
    ui.label("Next", width: :fixed(layout.next_width))
  })
}

fn show_climber(app: App, climber: Size, layout: Layout) {
  standing = app.board.standings[climber]
  cards = app.board.cards[climber]
  is_secure = app.calls_secure(climber)
  range_style = if is_secure { Style { color: :green, bold: true } } else { Style { color: :cyan } }
  ui.row(gap: 1, () => {
    ui.label(
      "{standing.place}",
      Style { bold: true },
      align: :right,
      width: :fixed(layout.place_width),
    )
    ui.label(climber_name(app.setup, climber), width: :fill)
    for climb, card in cards {
      is_waiting =
        app.board.waiting_list.any(open => open.climber == climber and open.climb == climb)
      show_card(card, is_waiting, layout.card_width)
    }

    for criterion in app.setup.order {
      ui.label("{score.total(cards, criterion)}", align: :right, width: :fixed(layout.total_width))
    }

    ui.label(
      range_text(standing, is_secure),
      range_style,
      width: :fixed(range_width(layout.place_width)),
    )
    if layout.bar_width > 0 {
      ui.styled_text(
        range_bar(standing, app.setup.entrants.size, layout.bar_width, range_style),
        wraps: false,
        width: :fixed(layout.bar_width),
      )
    }

    ui.label(next_text(app, climber, layout.next_width), width: :fixed(layout.next_width))
  })
}

// The letter says how far the climber has got, and the number how many attempts that took. A `?`
// says that the card is in the waiting list.
fn show_card(card: BoardCard, is_waiting: Bool, width: Size) {
  (letter, attempts, color) = match (card.marks.top, card.marks.zone) {
    (some(attempt), _) => ("T", attempt, tui.Color.green)
    (none, some(attempt)) => ("Z", attempt, tui.Color.yellow)
    else => (
      if card.marks.attempts > 0 or card.status is :written_up { "x" } else { "·" },
      card.marks.attempts,
      tui.Color.usual,
    )
  }

  sign = if is_waiting { "?" } else { "" }
  full = if attempts > 0 { "{letter}{attempts}{sign}" } else { "{letter}{sign}" }
  brief = if is_waiting { "?" } else { letter }
  ui.label(
    if tui.display_width(full) <= width { full } else { brief },
    Style { color },
    width: :fixed(width),
  )
}

fn range_text(standing: Standing, is_secure: Bool) -> Text {
  range = if standing.best == standing.worst {
    "{standing.best}"
  } else {
    "{standing.best}-{standing.worst}"
  }

  if is_secure { "{range} secure" } else { range }
}

// First place is at the left. The ends are rounded outward, so the bar never understates the range.
fn range_bar(standing: Standing, places: Size, bar_width: Size, style: Style) -> List<Run> {
  start = (standing.best - 1) * bar_width / places
  end = (standing.worst * bar_width).ceil_div(places)
  [
    Run { text: "·".repeat(start), style: Style { dim: true } },
    Run { text: "━".repeat(end - start), style },
    Run { text: "·".repeat(bar_width - end), style: Style { dim: true } },
  ]
}

fn next_text(app: App, climber: Size, width: Size) -> Text {
  schedule = app.round.schedule
  turn = schedule.next_turn_of(climber) else return climber_status(schedule, climber)
  if schedule.is_climbing and schedule.is_due(turn) {
    return fit_climb(app.setup, "on ", turn.climb, "", width)
  }

  // The time on a suspended climb can't be promised.
  ending = if schedule.suspended.has(turn.climb) {
    " on hold"
  } else {
    " in {digits.countdown(app.round.ms_until(turn.rotation))}"
  }

  fit_climb(app.setup, "", turn.climb, ending, width)
}
