// Skipping an empty rotation, and the reason when that is refused.
import ./harness { enter, five_climbers, slab_at, three_climbers }

test "each s skips one empty rotation, until someone is called" {
  var display = five_climbers()
  display.press_on(:ana, "xy")
  display.press_on(:bo, "xy")
  display.press(" ")
  display.wait_until(3)
  display.press("s")
  expect display.shows("Rotation 2 of 7") and display.shows("CHANGE OVER")
  expect display.shows_time("0:10") and display.shows("13 Cy · · 0 0 0 0 1-3 Slab in 1:20")
  display.wait(1s)
  expect display.shows_time("0:09")

  display.press("s")
  expect display.shows("Rotation 3 of 7") and display.shows_time("0:10")
  expect display.shows("Climb Go now Next") and display.shows("1 Slab 13 Cy 14 Di")
  before = copy display.app.round
  display.press("s")
  expect display.app.round == before and display.shows("Can't skip: 13 Cy is called to Slab")
}

test "s works while the list is open, and a latecomer then goes last" {
  var display = five_climbers()
  display.press_on(:ana, enter)
  display.press(" ")
  display.wait_until(30)
  display.press("cs")
  expect display.shows("Rotation 2 of 7") and display.shows_time("0:10")
  expect display.shows("Climb Go now Next") and display.shows("1 Slab 12 Bo 13 Cy")
  expect display.shows("> 11 Ana away")
  display.press(enter)
  expect display.rotations(:ana) == [6, 8]
}

test "a turn that's due on a suspended climb moves when its rotation is skipped" {
  var display = five_climbers()
  display.press("1 ")
  display.wait_until(5)
  display.press("s")
  expect display.shows("Rotation 2 of 7") and display.shows("1 Slab SUSPENDED")
  expect display.rotations(:ana) == [6, 3]
}

test "skipping the last rotation ends the round, and s then does nothing" {
  var display = five_climbers()
  display.press_on(:ed, enter)
  display.press(" ")
  display.wait_until(500)
  display.press_on(:ed, "xy")
  expect display.shows("Rotation 8 of 8")
  display.press("s")
  expect display.shows("Round over")
  (round, words) = (copy display.app.round, display.words())
  display.press("s")
  expect display.app.round == round and display.words() == words
}

test "after a skip before the start or in a pause, the clock stays stopped" {
  var display = five_climbers()
  display.press_on(:ana, "xy")
  if each(false, true) {
    display.press(" ")
    display.wait_until(30)
    display.press(" ")
  }

  display.press("s")
  display.wait(1m)
  expect display.shows("PAUSED") and display.shows("Rotation 2 of 7") and display.shows_time("0:10")
}

test "s doesn't end a turn, even after a top, and says why for five seconds" {
  var display = five_climbers()
  display.press(" ")
  display.wait_until(30)
  display.app.read_judges("11 1 attempt top")
  before = copy display.app.round
  display.press("s")
  expect display.app.round == before
  display.wait(4_999ms)
  expect display.shows("Can't skip: 11 Ana is on Slab")
  display.wait(1ms)
  expect not display.shows("Can't skip") and display.shows("Winter Bloc")
  display.wait_until(69)
  expect display.shows("1-5 on Slab │")
  display.wait_until(70)
  expect display.shows("Rotation 2 of 7")
}

test "the reason names whoever is on the first open climb" {
  var display = three_climbers(["Slab", "Roof"])
  display.press(" ")
  display.wait_until(160)
  display.press("s")
  expect display.shows("Can't skip: 13 Cy is on Slab")
  display.press("1s")
  expect display.shows("Can't skip: 11 Ana is on Roof")
}

test "s is refused while it would shorten a rest, and a skip clears the reason" {
  var display = five_climbers()
  display.press_on(:bo, "xy")
  display.press(" ")
  display.wait_until(119)
  display.press("s")
  expect display.shows("Can't skip: 11 Ana wouldn't get their whole rest")
  expect display.shows("Rotation 2 of 7")
  display.wait_until(120)
  display.press("s")
  expect display.shows("Rotation 3 of 7") and not display.shows("Can't skip")
}

test "the reason's five seconds run in a pause, and start again at each refusal" {
  var display = five_climbers()
  display.press("s")
  display.wait(4s)
  display.press("s")
  display.wait(4_999ms)
  expect display.shows("Can't skip: 11 Ana is called to Slab")
  display.wait(1ms)
  expect not display.shows("Can't skip")
}

test "once the round is over, s neither clears the reason nor renews it" {
  var display = slab_at(138)
  display.press("s")
  display.wait(4s)
  display.press("s")
  expect display.shows("Round over") and display.shows("Can't skip: 12 Bo is on Slab")
  display.wait(1s)
  expect not display.shows("Can't skip")
}

test "s leaves the question about reopening open, and drops the one about withdrawing" {
  var display = five_climbers()
  display.press("11s")
  expect display.shows("Rotation 2 of 7") and display.shows("Is it safe?")
  display.press("cxs")
  expect display.shows("Rotation 3 of 7") and not display.shows("Withdraw")
  display.press("1s")
  expect display.shows("Can't skip: 11 Ana is called to Roof") and display.shows("Is it safe?")
}
