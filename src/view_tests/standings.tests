// The places, the ranges and the pages of the standings.
import ./harness { Display, down, three_climbers, up }

test "the standings show each record, its bounds and the next turn" {
  var display = Display.new()
  display.press(" ")
  display.wait(90s)
  display.app.read_judges("11 1 attempt zone done\n12 1 attempt attempt top")
  expect display.shows("# Climber 1 2 T Z AT AZ Range Next")
  expect display.shows("1 12 Bo T2 · 1 1 2 2 1-3 on Slab")
  expect display.shows("2 11 Ana Z1 · 0 1 0 1 1-3 Roof in 1:00")
  expect display.shows("3 13 Chidi · · 0 0 0 0 1-3 Slab in 1:00")
}

test "a place becomes secure when the last threat's turn ends" {
  var display = Display.new()
  display.app.read_judges("""
    11 1 attempt top
    11 2 attempt attempt top
    12 1 done
    13 1 attempt done
    """)
  display.press(" ")
  display.wait(209s)
  expect display.shows("1 11 Ana T1 T2 2 2 3 3 1-2 on Roof")
  display.wait(1s)
  expect display.shows("1 11 Ana T1 T2 2 2 3 3 1 secure finished")
}

test "last place is called secure only when it's settled" {
  var display = Display.new()
  display.press(" ")
  display.wait_until(220)
  display.app.read_judges("11 1 attempt zone\n12 1 attempt zone")
  expect display.shows("3 13 Chidi ·? · 0 0 0 0 1-3 Roof")
  display.app.read_judges(
    "11 1 attempt top\n11 2 attempt top\n12 1 attempt top\n12 2 attempt top\n13 1 attempt attempt"
  )
  expect display.shows("3 13 Chidi x2? · 0 0 0 0 3 secure")
}

test "a last place that's shared is called secure, though it can still improve" {
  var display = three_climbers(["Slab"])
  display.press(" ")
  display.wait_until(140)
  display.app.read_judges("11 1 attempt top\n12 1 done")
  expect display.shows("2 12 Bo x 0 0 0 0 2-3 finished")
  expect display.shows("2 13 Cy · 0 0 0 0 1-2 secure")
  display.app.read_judges("11 1 attempt top\n12 1 attempt zone done")
  expect display.shows("3 13 Cy · 0 0 0 0 1-3 Slab in 0:10")
}

test "a total of three digits is shown whole" {
  var display = Display.new()
  display.app.read_judges("11 1 attempt\n".repeat(100) + "11 1 top")
  expect display.shows("11 Ana T · 1 1 100 100")
}

test "a wide screen draws each range as a bar" {
  var display = Display.new((120, 24))
  display.press(" ")
  display.wait_until(150)
  display.app.read_judges("11 1 attempt top\n11 2 attempt top\n12 1 attempt attempt")
  third = 13
  expect display.shows("1 secure {"━".repeat(third)}{"·".repeat(2 * third)} on Roof")
  expect display.shows("2-3 {"·".repeat(third)}{"━".repeat(2 * third)} Roof")
}

test "standings that don't fit are shown a page at a time" {
  var display = Display.new((80, 15))
  expect display.shows("page 1 of 2") and not display.shows("13 Chidi")
  display.wait(8s)
  expect display.shows("page 2 of 2") and display.shows("13 Chidi")
  display.press(down)
  expect display.shows("page 1 of 2")
  display.press(up.repeat(3))
  expect display.shows("page 2 of 2")
}
