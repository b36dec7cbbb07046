// What can still be read when the screen is small, or has a great deal to show.
import ../controls { ScreenState }
import ../samples { busy_setup }
import ../setup { Setup }
import ./harness { ClimbCount, Columns, Display, Rows, busy_wall, down, enter, escape }

test "it can be drawn at any size" (columns: u8, rows: u8) {
  var display = Display.new((columns, rows))
  display.press(" ")
  display.wait(15s)
  if columns >= 80 and rows >= 24 { expect display.shows("1 Slab 11 Ana 12 Bo") }
}

test "a crowded round can be drawn at any size" (columns: u8, rows: u8, cut_short: ClimbCount) {
  display = busy_wall(busy_setup(entrants: 9, climbs: 9), cut_short, (columns, rows))
  expect display.app.round.schedule.suspended.size == cut_short
}

test "six turns cut short in one rotation leave room for the standings" {
  var display = busy_wall(busy_setup(entrants: 9, climbs: 9), cut_short: 6)
  display.screen_state = ScreenState.new()  // back on the first page
  expect display.shows("Come down from climbs 1, 2, 3, 4, 5, 6.")
  expect display.shows("1004 Kim: come down. Your new turn on Wall6 is in 7:00.")
  expect display.shows("│ 1 1001 Kim ? ? ? ? ? ? ? ? · 0 0 0 0 1-9 on Wall9 │")
  display.press(down)
  expect display.shows("Come down from climbs 1, 2, 3, 4, 5, 6.")
  expect display.shows("1009 Kim: come down. Your new turn on Wall1 is in 10:30.")
}

// Expects the calls, the keys and every warning on each page, and on some page, each climber's
// standing and each new turn. Nine climbers start, so the last is on the first climb.
fn expect_readable(climbs: Size, cut_short: Size, has_warnings: Bool, size: (Int, Int)) {
  var display = busy_wall(busy_setup(entrants: 9, climbs), cut_short, size)
  if has_warnings {
    display.app.read_judges("nonsense")
    display.app.lose_judges("no such file")
    display.app.save_problem = "the disk is full"
  }

  var pages = ""
  for _ in 0..9 {
    page = display.words()
    for climb in 1..=climbs {
      bib = 1001 + climbs - climb
      call = if climb <= cut_short { "SUSPENDED" } else { "{bib} Kim" }
      expect page.contains("│ {climb} Wall{climb} {call}")
    }

    numbers = List.filled_by(cut_short, climb => "{climb + 1}").join(", ")
    expect page.count(": come down.") == cut_short or page.contains("from climbs {numbers}.")
    expect page.contains("q quit") and page.contains("Waiting for") == (climbs > 1)
    for warning in ["isn't saved", "Can't read", "is ignored"] {
      expect page.contains(warning) == has_warnings
    }

    pages.add(page)
    display.press(down)
  }

  for bib in 1001..=1009 { expect pages.contains("│ 1 {bib} Kim") }
  for climb in 1..=cut_short {
    expect pages.contains("{1001 + climbs - climb} Kim: come down. Your new turn on Wall{climb} is")
  }
}

test "the smallest screens can be read, however many turns are cut short" {
  expect_readable(climbs: 9, each(0..10), each(false, true), each((80, 24), (130, 36)))
}

test "every screen that's large enough can be read" (
  size: (Columns, Rows),
  climbs: ClimbCount,
  cut_short: ClimbCount,
  has_warnings: Bool,
) {
  expect_readable(climbs, min(cut_short, climbs), has_warnings, (size.0, size.1))
}

test "the smallest screen can be read while the round waits, with every warning and climb" {
  var display = busy_wall(busy_setup(entrants: 9, climbs: 9), cut_short: 9)
  display.app.read_judges("nonsense")
  display.app.lose_judges("no such file")
  display.app.save_problem = "the disk is full"
  display.press("c" + "{enter}{down}".repeat(9))
  expect display.shows("> 1009 Kim away") and display.shows("Esc close")
  display.press(escape)
  for words in [
    "9 Wall9 SUSPENDED",
    "Waiting for 1001 Kim",
    "Come down from climbs 1, 2, 3, 4, 5, 6, 7, 8, 9.",
    "1-9 away │",
    "isn't saved",
    "Can't read",
    "is ignored",
    "Waiting for a top",
    "q quit",
  ] {
    expect display.shows(words)
  }
}

test "a refusal takes no row from the rest of a crowded screen" {
  var display = busy_wall(busy_setup(entrants: 9, climbs: 9), cut_short: 8)
  before = display.screen()
  display.press("s")
  after = display.screen()
  expect display.shows("Can't skip: 1001 Kim is on Wall9")
    and after.lines()[1..] == before.lines()[1..]
}

test "the longest turn leaves room for the calls" {
  plan = Setup { ..busy_setup(entrants: 2, climbs: 9), turn_seconds: 86_400 }
  size = each((80, 24), (130, 36))
  var display = Display.of(plan, size)
  display.press("2")
  wall = if size == (80, 24) { "Wal…" } else { "Wall1" }
  expect display.shows("│ 1 {wall} 1001 Kim 1002 Kim │") and display.shows("SUSPENDED - │")
}

test "the widest standings still show each bib" {
  var display = Display.of(busy_setup(entrants: 1000, climbs: 9))
  display.app.read_judges("2000 1 attempt\n".repeat(each(1, 100)) + "2000 1 top")
  expect display.shows("│ 1 2000 ") and display.shows(" 1-1000 ")
}
