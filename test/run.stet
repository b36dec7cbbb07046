// Runs the built program, PROGRAM, on a terminal of its own, with a far larger round than a gym's:
// 1,000 entrants on 9 climbs, and 45,000 lines from the judges.
import exec
import io
import net
import settings
import tasks
import extra/tui

const entrants = 1000

fn round_json() -> Text {
  list = List.filled_by(entrants, i => `{"bib": ` + "{i + 1}" + `, "name": "Climber"}`).join(",")
  `{"title": "Big day", "climbs": ["A", "B", "C", "D", "E", "F", "G", "H", "I"],`
    + `"turn_seconds": 240, "changeover_seconds": 1, "rest_seconds": 240,`
    + `"order": ["tops", "zones", "top_attempts", "zone_attempts"], "entrants": [`
    + list
    + "]}"
}

// Everyone tops every climb on their third attempt, apart from the last entrant, who flashes them.
fn judges_text() -> Text {
  var text = ""
  for climb in 1..=9 {
    for bib in 1..entrants {
      for mark in ["attempt", "attempt", "zone", "attempt", "top"] {
        text.add("{bib} {climb} {mark}\n")
      }
    }

    text.add("{entrants} {climb} attempt top\n")
  }

  text
}

// Feeds the program's output to `screen` until that shows these words, however they're spaced.
fn await_words(terminal: net.Conn, edit screen: tui.Pane, words: Str) {
  deadline = Clock.monotonic() + 30s
  while not screen.frame(0).text().words().list().join(" ").contains(words) {
    if Clock.monotonic() > deadline { panic("no {words} in:\n{screen.frame(0).text()}") }
    _ = screen.push(tasks.limit_waits(30s, () => terminal.next()) else panic("it ended early"))
  }
}

fn start_display() -> exec.Child {
  program = settings.program("PROGRAM") else panic("PROGRAM isn't set")
  options = exec.Start {
    input: :terminal,
    output: :terminal,
    rows: 30,
    columns: 120,
    input_permit: exec.any_input(),
  }

  :started(child) = exec.start("{program} comp", options) else panic("it didn't start")
  child
}

// The program can't end while its output is waiting to be read.
fn quit(child: exec.Child, terminal: net.Conn) {
  terminal.add("q".bytes)
  while tasks.limit_waits(30s, () => terminal.next()) is not none {}
  if not exec.wait_for_end(child) is :exited(0) { panic("it didn't end cleanly") }
}

// The round has run to its end with no changes, so no card is doubtful.
fn check_finished_round() {
  bibs = List.filled_by(entrants, i => "{i + 1}").join(",")
  io.save(
    "comp/clock.json",
    `{"plan": {"bibs": [`
      + bibs
      + `], "climbs": 9, "turn_seconds": 240, "changeover_seconds": 1,`
      + `"rest_seconds": 240}, "changes": [], "elapsed_ms": `
      + "{1016 * 241_000}}",
  )

  child = start_display()
  terminal = Exec.stream(child, :input) else panic("it has no terminal")
  var screen = tui.Pane.new(120, 30, 0)
  await_words(terminal, edit screen, "1 1000 Climber T1 T1 T1 T1 T1 T1 T1 T1 T1 9 9 9 9 1 secure")
  quit(child, terminal)
}

fn main() {
  io.make_folders("comp")
  io.save("comp/round.json", round_json())

  child = start_display()
  terminal = Exec.stream(child, :input) else panic("it has no terminal")
  var screen = tui.Pane.new(120, 30, 0)
  await_words(terminal, edit screen, "Rotation 1 of 1016")

  io.save("comp/judges.txt", judges_text())
  await_words(terminal, edit screen, "1 1000 Climber T1 T1 T1 T1 T1 T1 T1 T1 T1 9 9 9 9 1 A in")
  await_words(terminal, edit screen, "1 has marks on A before their turn (and 8999 more)")

  terminal.add(" ".bytes)
  await_words(terminal, edit screen, "Climb Climbing Next")
  terminal.add("1".bytes)
  await_words(terminal, edit screen, "1 Climber: come down")

  // The others are all marked away. Then the last is back, and the one before is withdrawn.
  terminal.add("c".bytes)
  for bib in 1..=entrants {
    terminal.add("\x1b[B\r".bytes)
    if bib % 111 == 0 {
      await_words(terminal, edit screen, "> {bib + 1} Climber away")
    }
  }

  terminal.add("\x1b[Axy".bytes)
  await_words(terminal, edit screen, "> 999 Climber withdrawn │ │ 1000 Climber │")

  // The first entrant's rest holds up the second skip. Once they're away too, every rotation is
  // empty until the last entrant's turn on B, since A is still suspended.
  terminal.add("ss".bytes)
  await_words(terminal, edit screen, "Can't skip: 1 Climber wouldn't get their whole rest")
  terminal.add("c\r".bytes)
  for rotation in 3..=entrants {
    terminal.add("s".bytes)
    if rotation % 111 == 0 {
      await_words(terminal, edit screen, "Rotation {rotation} of 1016")
    }
  }

  terminal.add("sss".bytes)
  await_words(terminal, edit screen, "Rotation 1002 of 1018")
  await_words(terminal, edit screen, "Can't skip: 1000 Climber is")

  quit(child, terminal)
  if not io.read_text("comp/clock.json").contains(`"suspend":0`) { panic("it didn't save") }

  check_finished_round()
}
