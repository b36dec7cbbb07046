// Doubtful cards and bad lines, which hold back every secure place.
import ../samples { slab_json }
import ./harness { Display, after_bo_comes_down, slab_at }

test "a top under a mistyped bib is doubtful, until it's corrected or that climber's turn begins" {
  var display = slab_at(30)
  display.app.read_judges("12 1 attempt top")
  expect display.shows("1 12 Bo T1 1 1 1 1 1 Slab in 0:50") and not display.shows("secure")
  expect display.shows("Doubtful card: 12 has marks on Slab before their turn Space")

  if each(true, false) {
    display.app.read_judges("11 1 attempt top")
    expect display.shows("1 11 Ana T1 1 1 1 1 1 secure")
  } else {
    display.wait_until(79)
    expect display.shows("12 has marks on Slab") and not display.shows("secure")
    display.wait_until(80)
    expect display.shows("1 12 Bo T1 1 1 1 1 1 secure")
  }

  expect not display.shows("Doubtful")
}

test "last round's file shows no winner before the start, and a bad line takes the warning's row" {
  var display = Display.new(plan: slab_json)
  judged = "11 1 attempt top\n12 1 attempt done\n"
  display.app.read_judges(judged)
  expect not display.shows("secure")
  expect display.shows("Doubtful card: 11 has marks on Slab before their turn (and 1 more)")
  display.app.read_judges(judged + "99 1 done\n")
  expect display.shows("Judges' line 3 is ignored: nobody has that bib Space")
  expect not display.shows("Doubtful") and not display.shows("secure")
}

test "a done that's written twice is doubtful, and one for the new turn isn't" {
  var display = after_bo_comes_down("")
  display.wait_until(130)
  judged = "11 1 attempt top\n12 1 attempt done\n"
  display.app.read_judges(judged + "12 1 attempt done\n")
  expect display.shows("1 11 Ana T1 1 1 1 1 1 finished") and not display.shows("secure")
  expect display.shows("Doubtful card: 12 has too many done marks on Slab Space")

  display.app.read_judges(judged)
  expect display.shows("1 11 Ana T1 1 1 1 1 1 secure") and not display.shows("Doubtful")
  display.wait_until(280)
  display.app.read_judges(judged + "12 1 attempt done\n")
  expect display.shows("2 12 Bo x2 0 0 0 0 2 secure") and not display.shows("Doubtful")
}

test "a done for someone who withdrew before their turn is doubtful, and one after a top isn't" {
  var display = Display.new(plan: slab_json)
  display.press_on(:bo, "xy")
  display.press(" ")
  display.wait_until(70)
  display.app.read_judges("11 1 attempt top done")
  expect display.shows("Round over") and not display.shows("Doubtful")
  expect display.shows("1 11 Ana T1 1 1 1 1 1 secure") and display.shows("0 0 0 0 2 secure")
  display.app.read_judges("11 1 attempt top done\n12 1 done")
  expect not display.shows("secure") and display.shows("12 has marks on Slab before their turn")
}

test "a bib that's written as #11 is reported, and other comments aren't" {
  var display = slab_at(140)
  others = "11 1 done\n12 1 attempt zone done #2 spun\n"
  display.app.read_judges("#11 1 attempt top\n{others}")
  expect not display.shows("secure")
  expect display.shows(
    "line 1 is ignored: remove the #, or put a space after it for a comment Space"
  )

  display.app.read_judges("11 1 attempt top\n{others}")
  expect display.shows("1 11 Ana T1 1 1 1 1 1 secure") and not display.shows("ignored")
  display.app.read_judges("# 11 1 attempt top\n{others}")
  expect display.shows("1 12 Bo Z1 0 1 0 1 1 secure") and not display.shows("ignored")
}
