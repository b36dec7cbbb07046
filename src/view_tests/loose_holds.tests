// Suspending a climb, and the question about reopening it.
import ./harness { Display, down, escape, five_climbers, slab_at }

test "a digit suspends its climb, and the climber on it is told of their new turn" {
  var display = Display.new()
  display.press(" ")
  display.wait(20s)
  display.press("1")
  expect display.shows("1 Slab SUSPENDED 12 Bo") and display.shows("Rotation 1 of 5")
  expect display.shows("11 Ana: come down. Your new turn on Slab is in 4:30.")

  display.wait(70s)  // Bo's turn falls due, and is moved.
  expect display.shows("1 Slab SUSPENDED 13 Chidi") and display.shows("Rotation 2 of 6")
  expect not display.shows("come down")
}

test "a climber whose turn was moved is sent to the climb that now comes first" {
  var display = Display.new()
  display.press(" ")
  display.suspend_slab(from: 20, until: 30)
  expect display.shows("1 11 Ana · · 0 0 0 0 1-3 Roof in 2:00")
}

test "a climb reopens only when that's confirmed" {
  var display = Display.new()
  display.press("1111")
  expect display.shows("SUSPENDED") and display.shows("Is it safe?")
  display.press("ny")
  expect display.shows("SUSPENDED") and not display.shows("Is it safe?")
  display.press("1y")
  expect display.shows("1 Slab 11 Ana 12 Bo")
}

test "Escape keeps a climb suspended" {
  var display = Display.new()
  display.press("11")
  display.press(escape)
  expect not display.shows("Is it safe?")
  display.press("y")
  expect display.shows("SUSPENDED")
}

test "another climb can be suspended while the question is open" {
  var display = Display.new()
  display.press("112y3")
  expect display.app.round.schedule.suspended == Set.of([0, 1])
}

test "the question about reopening lapses ten seconds after its climb's key, even in a pause" {
  (presses, time, reopens) =
    each((1, 8s, true), (1, 9_900ms, true), (1, 10s, false), (1, 11s, false), (2, 8s, true))
  var display = slab_at(30)
  display.press(" 1")
  for _ in 0..presses {
    display.press("1")
    display.wait(time)
  }

  expect display.shows("Is it safe?") == reopens and display.shows("q quit") == not reopens
  display.press("y")
  expect display.shows("SUSPENDED") == not reopens
}

test "x and y can't reopen a climb, even on someone who can't be withdrawn" {
  var display = five_climbers()
  display.press("cxy11xy")
  expect display.shows("1 Slab SUSPENDED")
}

test "x and y with the list closed reopen no climb, and withdraw nobody" {
  var display = slab_at(30)
  display.press("11")
  if each(false, true) {
    display.press("c{down}")
    display.wait(31s)
  }

  display.press("xy")
  expect display.shows("SUSPENDED") and display.app.round.changes.size == 1
}
