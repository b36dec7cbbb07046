// The list of climbers: its keys, its 30 seconds and the question about withdrawing.
import ../samples { busy_setup }
import ./harness { Display, down, enter, escape, five_climbers, page_down, page_up, up }

test "c lists the climbers in starting order, in place of the standings, until Escape" {
  var display = five_climbers()
  display.app.read_judges("15 1 attempt top")
  expect display.shows("c climbers q quit")
  display.press("c{down}{enter}{down}")
  expect display.shows("│ 11 Ana │ │ 12 Bo away │ │ > 13 Cy │ │ 14 Di │ │ 15 Ed │")
  expect display.shows("Enter away or back") and not display.shows("Standings")
  display.press(escape)
  expect display.shows("Standings") and not display.shows("Enter")
  display.press("{enter}c")
  expect display.shows("│ > 11 Ana │ │ 12 Bo away │ │ 13 Cy │")
}

test "the choice moves by one or by ten, stops at each end, and is always on the screen" {
  var display = Display.of(busy_setup(entrants: 25, climbs: 9))
  display.press("c")
  moves = [
    (up, 1),
    (page_down, 11),
    (down, 12),
    (page_down, 22),
    (page_down, 25),
    (down, 25),
    (page_up, 15),
    (up, 14),
    (page_up, 4),
    (page_up, 1),
  ]

  for (key, position) in moves {
    display.press(key)
    expect display.shows("│ > {1000 + position} Kim │") and display.screen_state.page == 0
  }
}

test "the list closes after 30 seconds without a key, even in a pause" {
  var display = five_climbers()
  display.wait(1m)
  display.press("c")
  for key in [down, " ", "1", "z", " "] {
    display.wait(29s)
    display.press(key)
  }

  display.wait(29_999ms)
  expect display.shows("> 12 Bo")
  display.wait(1ms)
  expect display.shows("Standings")
  display.press("c")
  display.wait(29s)
  expect display.shows("> 11 Ana")
  display.wait(1s)
  expect display.shows("Standings")
}

test "the clock, the calls and the climbs' keys work while the list is open" {
  var display = five_climbers()
  display.press("c ")
  display.wait(20s)
  expect display.shows("CLIMB") and display.shows("1 Slab 11 Ana 12 Bo")
  display.press("1")
  expect display.shows("11 Ana: come down. Your new turn")
  display.press("1y")
  expect not display.shows("SUSPENDED") and display.shows("> 11 Ana")
  display.press("11{escape}")
  expect display.shows("Standings") and not display.shows("Is it safe?")
}

test "only one question is open, and a digit still suspends its climb" {
  var display = five_climbers()
  display.press(" ")
  display.wait_until(30)
  display.press("c{down}{down}x")
  expect display.shows("Withdraw 13 Cy?")
  display.press("1")
  expect display.shows("1 Slab SUSPENDED") and not display.shows("Withdraw")
  display.press("y")
  expect display.app.round.changes.size == 1
  display.press("1")
  expect display.shows("Is it safe?")
  display.press("x")
  expect display.shows("Withdraw 13 Cy?") and not display.shows("Is it safe?")
  display.press("y")
  expect display.shows("> 13 Cy withdrawn") and display.shows("1 Slab SUSPENDED")
}

test "any key but y drops the question about withdrawing, and changes no attendance" {
  key = each(
    "n",
    "x",
    "c",
    "Y",
    "z",
    "9",
    "s",
    " ",
    "\t",
    "\x19",
    enter,
    escape,
    up,
    down,
    page_down,
  )
  var display = five_climbers()
  display.press("cx")
  display.press(key)
  expect not display.shows("Withdraw") and display.app.is_running() == (key == " ")
  display.press("y")
  expect display.app.round.changes.is_empty()
}

test "no question is left when the list closes by itself" {
  var display = five_climbers()
  display.press(each("cx", "c11"))
  display.wait(30s)
  expect display.shows("Standings") and display.app.question is none
}

test "someone who finishes while the question is open isn't withdrawn" {
  var display = five_climbers()
  display.press(" ")
  display.wait_until(200)
  display.press("cx")
  display.wait_until(210)
  display.press("y")
  expect display.shows("> 11 Ana finished")
}
