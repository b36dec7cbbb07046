// The countdown, the calls and the keys that are offered.
import extra/tui
import ./harness { Display, five_climbers, three_climbers }

test "the first climber is called, and the clock waits for Space" {
  var display = Display.new()
  display.wait(1h)
  expect display.shows("Ready") and display.shows("Rotation 1 of 5")
  expect display.shows("Climb Go now Next") and display.shows("1 Slab 11 Ana 12 Bo")
  expect display.shows("2 Roof - -")
}

test "the calls follow the clock to the end of the round" {
  var display = Display.new()
  display.press(" ")
  expect display.shows("CHANGE OVER")
  display.wait(150s)
  expect display.shows("CLIMB") and display.shows("Rotation 3 of 5")
  expect display.shows("1 Slab 13 Chidi -") and display.shows("2 Roof 11 Ana 12 Bo")
  display.wait(200s)
  expect display.shows("Round over") and display.shows("2 Roof - -")
}

test "paused time doesn't count" {
  var display = Display.new()
  display.press(" ")
  display.wait(20s)
  display.press(" ")
  display.wait(1h)
  expect display.shows("PAUSED")
  display.press(" ")
  display.wait(1s)
  expect display.app.round.elapsed_ms == 21_000
}

test "no more than two seconds of a freeze count, and the clock then runs on" {
  (freeze, counted_ms) = each((1999ms, 1999), (2s, 2000), (2001ms, 2000), (1h, 2000))
  var display = Display.new()
  display.press(" ")
  display.freeze(freeze)
  display.wait(5s)
  expect display.app.round.elapsed_ms == counted_ms + 5000
}

test "the large digits have the color of the phase" {
  (seconds, is_paused, color) = each(
    (5, false, tui.Color.yellow),
    (59, false, tui.Color.green),
    (60, false, tui.Color.red),
    (65, true, tui.Color.magenta),
  )
  var display = three_climbers(["Slab"])
  display.press(" ")
  display.wait_until(seconds)
  if is_paused { display.press(" ") }
  for row in display.frame().runs()[2..7] {
    blocks = row.filter(run => run.text.contains("██"))
    expect not blocks.is_empty() and blocks.all(run => run.style.color == color)
  }
}

test "the large digits double in size at 130 columns by 36 rows" {
  (size, scale) = each(((130, 36), 2), ((129, 36), 1), ((130, 35), 1))
  var display = three_climbers(["Slab"], size)
  expect display.shows_time("0:10", scale)
}

test "both footers name s, and fit in 80 columns" {
  var display = five_climbers()
  expect display.shows("Space start s skip 1-2 suspend or reopen a climb ↑↓ page c climbers q quit")
  display.press("c")
  expect display.shows("x withdraw s skip Esc close")
}
