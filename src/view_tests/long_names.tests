// A name is shortened before it can hide the rest of its message.
import ../samples { busy_setup, round_json }
import ../setup { Entrant, Setup }
import ./harness { ClimbCount, Columns, Display, Rows, busy_wall, down, enter }

test "long names don't hide who has to come down, or when they climb again" {
  name = "Maximiliane Featherstonehaugh-Cholmondeley of the Upper Valley Climbing Club"
  plan = Setup {
    ..busy_setup(entrants: 1, climbs: 1),
    climbs: ["The long traverse under the mezzanine, sitting start"],
    entrants: [Entrant { bib: 1001, name }],
  }

  var display = busy_wall(plan, cut_short: 1)
  expect display.shows("│ 1 The long") and display.shows("SUSPENDED 1001 Maximiliane")
  expect display.shows(": come down. Your new turn on 1 The long") and display.shows("is in 1:10.")
  expect display.shows("│ 1 1001 Maximiliane") and display.shows("1 secure 1 The … on hold │")
}

test "a long name doesn't hide that someone who's away has to come down" {
  plan = Setup {
    ..busy_setup(entrants: 1, climbs: 1),
    entrants: [Entrant { bib: 1001, name: "w".repeat(100) }],
  }

  var display = busy_wall(plan, cut_short: 1)
  display.press("c{enter}")
  expect display.shows("w…: come down. ") and not display.shows("new turn")
  expect display.shows("│ > 1001 w") and display.shows("w… away │")
  display.press(enter)
  expect display.shows(": come down. Your new turn on")
}

test "a climb's long name doesn't hide why a card is doubtful, or how many others are" {
  plan = Setup { ..busy_setup(entrants: 3, climbs: 1), climbs: ["岩".repeat(100)] }
  (marks, opening, ending) = each(
    ("", "1002 has marks on 1 岩", "… before their turn (and 1 more)"),
    ("1001 1 done done", "1001 has too many done marks on 1 岩", "… (and 2 more)"),
  )
  var display = busy_wall(plan, cut_short: 0)
  display.app.read_judges("1003 1 attempt\n1002 1 done done\n{marks}")
  expect display.shows(opening) and display.shows(ending)
}

test "a climb's long name doesn't hide how many dones are missing" {
  plan = Setup {
    ..busy_setup(entrants: 1, climbs: 1),
    climbs: ["The long traverse under the mezzanine"],
  }

  var display = busy_wall(plan, cut_short: 1)
  display.press("1y")
  display.wait_until(140)
  expect display.shows("(2 done missing)")
}

test "a long name doesn't hide how to answer" {
  plan = Setup {
    ..busy_setup(entrants: 1, climbs: 1),
    entrants: [Entrant { bib: 1001, name: "w".repeat(100) }],
  }

  var display = Display.of(plan)
  display.press("cx")
  expect display.shows("Withdraw 1001 www") and display.shows("y withdraws, any other key doesn't")
}

test "long names don't hide why s was refused, or which climb is meant" {
  plan = Setup {
    ..busy_setup(entrants: 1, climbs: 1),
    climbs: ["岩".repeat(100)],
    entrants: [Entrant { bib: 1001, name: "w".repeat(100) }],
  }

  var display = Display.of(plan)
  display.press("s")
  expect display.shows("Can't skip: 1001 www") and display.shows("w… is called to 1 岩")
}

test "climbs whose names begin alike can be told apart in the standings" {
  plan = Setup { ..setup.parse(round_json), climbs: ["Boulder 1", "Boulder 2"] }
  var display = Display.of(plan)
  display.press(" ")
  display.wait(90s)
  expect display.shows("1 11 Ana ·? · 0 0 0 0 1-3 2 Boul… in 1:00 │")
  expect display.shows("1 12 Bo · · 0 0 0 0 1-3 on Boulder 1 │")
  expect display.shows("1 13 Chidi · · 0 0 0 0 1-3 1 Boul… in 1:00 │")
}

type StemLength = Int where 0 <= it <= 60

// Whether the text begins with the climb's whole name, or with its number.
fn Display.identifies(self, text: Str, climb: Size) -> Bool {
  text.starts_with(@app.setup.climbs[climb]) or text.words().first() == "{climb + 1}"
}

// The end of this row of the standings, from where the heading "Next" begins.
fn Display.next_column(edit self, row: Size) -> Text {
  screen = @screen()
  lines = screen.lines()
  headings = lines.find_where(line => line.contains("Range")) else panic("there are no standings")
  column = lines[headings].cut_text("Next").0.char_count()
  lines[headings + 1 + row].char_list()[column..].map(char => "{char}").join("")
}

// The names differ only in their last letter.
test "whatever the climbs are called, the standings and the waiting list say which they mean" (
  size: (Columns, Rows),
  climbs: ClimbCount,
  stem_length: StemLength,
  is_wide: Bool,
) {
  stem = (if is_wide { "岩" } else { "w" }).repeat(stem_length)
  plan = Setup {
    ..busy_setup(entrants: 3, climbs),
    climbs: List.filled_by(climbs, climb => stem + "ABCDEFGHI"[climb..=climb]),
  }

  var display = busy_wall(plan, climbs, (size.0, size.1))
  for climb in 1..=climbs {
    for climber in 0..3 {
      if display.app.round.schedule.next_turn_of(climber) is some(turn) {
        expect display.identifies(display.next_column(climber).trim_prefix("on "), turn.climb)
      }
    }

    display.press("{climb}y")
    display.wait(70s)
  }

  display.wait(30m)
  first = display.app.board.waiting_list[0]
  (_, some(waiting)) =
    display.words().cut_text("): {1001 + first.climber} on ") else panic("there's no waiting list")
  expect display.identifies(waiting, first.climb)
  expect waiting.cut(',').0.contains("(2 done missing)")
}
