// When a card closes, and what the waiting list says until it does.
import ../samples { slab_json }
import ./harness { Display, after_bo_comes_down, slab_at }

// Whether either of them could still win, and Bo's card looks like this.
fn Display.shows_open_race(edit self, bos_card: Str) -> Bool {
  @shows("1 11 Ana Z1 0 1 0 1 1-2")
    and @shows("2 12 Bo {bos_card} 0 0 0 0 1-2")
    and not @shows("secure")
}

fn Display.shows_ana_won(edit self, bos_card: Str) -> Bool {
  @shows("1 11 Ana Z1 0 1 0 1 1 secure")
    and @shows("2 12 Bo {bos_card} 0 0 0 0 2 secure")
    and not @shows("Waiting")
}

test "a card that the judges haven't closed has a question mark" {
  var display = Display.new()
  display.app.read_judges("11 1 attempt attempt")
  display.press(" ")
  display.wait(70s)
  expect display.shows("11 Ana x2? ·")
  expect display.shows("Waiting for a top or done (1): 11 on Slab") and not display.shows("missing")
}

test "a card with only a done shows x once it's closed, and a blank one never does" {
  var display = slab_at(30)
  display.press_on(:bo, "xy")
  display.app.read_judges("11 1 done")
  expect display.shows("11 Ana · 0 0 0 0")
  display.wait_until(70)
  expect display.shows("11 Ana x 0 0 0 0") and display.shows("12 Bo · 0 0 0 0")
}

test "the done of a turn that was cut short doesn't stand for the new turn" {
  var display = after_bo_comes_down("attempt done")
  display.wait_until(280)
  expect not display.shows("secure")
  expect display.shows("1 11 Ana Z1 0 1 0 1 1-2 finished")
  expect display.shows("2 12 Bo x1? 0 0 0 0 1-2 finished")
  expect display.shows("Waiting for a top or done (1): 12 on Slab (1 done missing)")

  display.judge_bo(["attempt done", "attempt top"])
  expect display.shows("1 12 Bo T2 1 1 2 2 1 secure")
  expect display.shows("2 11 Ana Z1 0 1 0 1 2 secure") and not display.shows("Waiting")
}

test "a second done closes a card that had a turn cut short" {
  (marks, bos_card) = each(("attempt done", "x2"), ("done", "x1"))
  var display = after_bo_comes_down("attempt done")
  display.wait_until(280)
  display.judge_bo(["attempt done", marks])
  expect display.shows_ana_won(bos_card)
}

test "a turn that was cut short needs its done, even after the new turn has one" {
  var display = after_bo_comes_down("attempt")
  display.wait_until(280)
  display.judge_bo(["attempt", "attempt done"])
  expect display.shows_open_race("x2?") and display.shows("12 on Slab (1 done missing)")
  display.judge_bo(["attempt", "attempt done", "done"])
  expect display.shows_ana_won("x2")
}

test "a done that's written late doesn't end the attempt that's under way" {
  var display = after_bo_comes_down("attempt")
  display.wait_until(250)
  judged = "11 1 attempt attempt attempt top\n12 1 attempt\n12 1 attempt\n12 1 done\n"
  display.app.read_judges(judged)
  expect display.shows("1 11 Ana T3 1 1 3 3 1-2") and not display.shows("secure")
  display.app.read_judges(judged + "12 1 top\n")
  expect display.shows("1 12 Bo T2 1 1 2 2 1 secure")
}

test "a card with every done stays open until the new turn is over" {
  var display = after_bo_comes_down("attempt done")
  display.wait_until(250)
  display.judge_bo(["attempt done", "attempt done"])
  display.wait_until(279)
  expect display.shows_open_race("x2") and not display.shows("Waiting")
  display.wait_until(280)
  expect display.shows_ana_won("x2")
}

test "a card with two turns cut short needs three dones" {
  var display = after_bo_comes_down("attempt done")
  display.suspend_slab(from: 240, until: 250)
  display.judge_bo(["attempt done", "attempt done"])
  display.wait_until(420)
  expect display.shows("Round over") and display.shows_open_race("x2?")
  expect display.shows("12 on Slab (1 done missing)")
  display.judge_bo(["attempt done", "attempt done", "done"])
  expect display.shows_ana_won("x2")
}

test "a turn that was moved before it began needs no done" {
  var display = Display.new(plan: slab_json)
  display.press(" ")
  display.suspend_slab(from: 75, until: 100)
  display.judge_bo(["attempt done"])
  display.wait_until(209)
  expect display.shows_open_race("x1")
  display.wait_until(210)
  expect display.shows_ana_won("x1")
}

test "a top closes a card at once, whatever was cut short" {
  var display = after_bo_comes_down("attempt top")
  expect display.shows("1 12 Bo T1 1 1 1 1 1 secure")
  expect display.shows("2 11 Ana Z1 0 1 0 1 2 secure")
  display.wait_until(280)
  expect display.shows("1 12 Bo T1 1 1 1 1 1 secure") and not display.shows("Waiting")
}

test "the waiting list says how many dones are missing, if any are" {
  (marks, remark) = each(
    ("attempt", "(2 done missing) "),
    ("attempt done attempt", "(1 done missing) "),
    ("done done attempt", ""),
    ("done done done attempt", ""),
  )
  var display = after_bo_comes_down(marks)
  display.wait_until(279)
  expect not display.shows("Waiting")
  display.wait_until(280)
  expect display.shows("Waiting for a top or done (1): 12 on Slab {remark}Space")
}

test "a missing done isn't crowded out of a long waiting list" {
  var display = Display.new()
  display.press(" ")
  display.suspend_slab(from: 20, until: 30)
  display.wait_until(350)
  expect display.shows("(6): 11 on Slab (2 done missing), 11 on Roof, 12 on")
}
