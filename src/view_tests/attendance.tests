// What happens to the turns and cards of someone who's away, back or withdrawn.
import ../samples { busy_setup }
import ./harness { Display, down, enter, five_climbers, three_climbers }

test "a latecomer keeps their turns if they're back in time, and otherwise goes last" {
  (back_at, rotations, count) = each((75, [2, 4], 7), (90, [6, 8], 8))
  var display = five_climbers()
  display.press_on(:bo, enter)
  expect display.shows("1 Slab 11 Ana - │") and display.shows("12 Bo · · 0 0 0 0 1-5 away │")
  display.press(" ")
  display.wait_until(back_at)
  display.press_on(:bo, enter)
  expect display.rotations(:bo) == rotations and display.shows("Rotation 2 of {count}")
  expect not display.shows("away")
}

test "a new turn takes a freed one, but isn't brought forward to it" {
  is_away_first = each(true, false)
  var display = five_climbers()
  if is_away_first { display.press_on(:ed, enter) }
  display.press(" ")
  display.suspend_slab(from: 30, until: 40)
  display.wait_until(45)
  if not is_away_first { display.press_on(:ed, enter) }
  display.wait_until(50)
  display.press_on(:ed, enter)
  expect display.rotations(:ana) == if is_away_first { [5, 3] } else { [6, 3] }
  expect display.rotations(:ed) == if is_away_first { [6, 8] } else { [5, 7] }
}

test "going away again doesn't bring a turn forward" {
  var display = three_climbers(["Slab"])
  display.press_on(:ana, enter)
  display.press(" ")
  display.wait_until(30)
  display.press(" ")
  display.press_on(:ana, enter)
  expect display.shows("11 Ana · 0 0 0 0 1-3 Slab in 3:10")
  display.press_on(:cy, "xy")
  display.press_on(:ana, enter)
  expect display.shows("11 Ana · 0 0 0 0 1-2 away")
  display.press_on(:ana, enter)
  expect display.shows("11 Ana · 0 0 0 0 1-2 Slab in 3:10")
}

test "someone who's set as away on their last turn finishes, and can't be set as back" {
  var display = five_climbers()
  display.press(" ")
  display.wait_until(160)
  display.press_on(:ana, enter)
  expect display.shows("1-5 on Roof │")
  display.wait_until(210)
  expect display.shows("11 Ana ·? ·? 0 0 0 0 1-5 finished │")
  display.press("c{enter}xy")
  expect display.shows("> 11 Ana finished") and display.app.round.changes.size == 1
}

test "a turn that's cut short while its climber is away is owed, with no time" {
  var display = five_climbers()
  display.press_on(:bo, "xy")
  display.press_on(:cy, "xy")
  display.press(" ")
  display.wait_until(30)
  display.press_on(:ana, enter)
  expect display.shows("11 Ana · · 0 0 0 0 1-3 on Slab │")
  display.wait_until(40)
  display.press("1")
  expect display.shows("11 Ana: come down.") and not display.shows("new turn")
  expect display.shows("11 Ana · · 0 0 0 0 1-3 away │")
  display.wait_until(50)
  display.press("1y")
  display.wait_until(60)
  display.press_on(:ana, enter)
  expect display.rotations(:ana) == [3, 5] and display.shows("Your new turn on Slab is in 1:30.")
}

test "someone who's withdrawn finishes the turn that they're on, and keeps its marks" {
  var display = five_climbers()
  display.press(" ")
  display.wait_until(100)
  display.press_on(:bo, "xy")
  display.wait_until(139)
  expect display.shows("12 Bo · · 0 0 0 0 1-5 on Slab │")
  display.wait_until(140)
  expect display.shows("12 Bo ·? · 0 0 0 0 1-5 withdrawn │")
  display.app.read_judges("12 1 attempt top")
  expect display.shows("1 12 Bo T1 · 1 1 1 1 1-5 withdrawn │")
  display.wait_until(220)
  expect display.shows("Rotation 4 of 7") and display.shows("2 Roof - 13 Cy")
  display.press("c{down}{enter}x")
  expect display.shows("> 12 Bo withdrawn") and not display.shows("Withdraw 12")
  expect display.app.round.changes.size == 1
}

test "withdrawing after a loose hold frees the new turn, and the card waits for one done" {
  var display = five_climbers()
  display.press(" ")
  display.suspend_slab(from: 100, until: 110)
  display.wait_until(120)
  display.press_on(:bo, "xy")
  expect display.shows("(2): 12 on Slab (1 done missing), 11 on Slab")
  display.app.read_judges("12 1 attempt zone done")
  expect display.shows("12 Bo Z1 · 0 1 0 1") and not display.shows("12 on Slab")
  display.wait_until(360)
  expect display.shows("Rotation 6 of 7") and display.shows("1 Slab - -")
}

test "a withdrawn climber who has to come down gets no new turn, and their card waits at once" {
  var display = five_climbers()
  display.press(" ")
  display.wait_until(30)
  display.press_on(:ana, "xy")
  display.press("1")
  expect display.shows("11 Ana: come down.") and not display.shows("new turn")
  expect display.shows("11 Ana ·? · 0 0 0 0 1-5 withdrawn │")
  expect display.shows("(1): 11 on Slab (1 done missing)")
}

test "the round waits for a no-show, and withdrawing them settles the places and ends it" {
  var display = five_climbers(), file = ""
  for climb in 1..=2 {
    file.add("11 {climb} attempt attempt top\n")
    for bib in 12..=14 { file.add("{bib} {climb} attempt done\n") }
  }

  display.app.read_judges(file)
  display.press_on(:ed, enter)
  display.press(" ")
  display.wait_until(419)
  expect display.shows("Rotation 6 of 6") and not display.shows("Waiting")
  display.wait_until(500)
  expect display.shows("Rotation 8 of 8") and display.shows("Waiting for 15 Ed ")
  expect display.shows("1 11 Ana T2 T2 2 2 4 4 1-2 finished") and not display.shows("?")

  before = display.words()
  display.press_on(:ed, "xn")
  expect display.words() == before
  display.press_on(:ed, "xy")
  expect display.shows("1 11 Ana T2 T2 2 2 4 4 1 secure") and display.words().count("2 secure") == 4
  display.wait_until(559)
  expect display.shows("Rotation 8 of 8") and not display.shows("Waiting")
  display.wait_until(560)
  expect display.shows("Round over")
}

test "the round names as many as fit of those it's waiting for, and counts the others" {
  (entrants, ending) = each(
    (2, "1002 Kim ╭"),
    (7, "1007 Kim ╭"),
    (8, "1005 Kim and 3 more"),
    (30, "1005 Kim and 25 more"),
  )
  var display = Display.of(busy_setup(entrants, climbs: 1))
  display.press("c" + "{enter}{down}".repeat(entrants))
  expect display.shows("Waiting for 1001 Kim, 1002 Kim") and display.shows(ending)
}
