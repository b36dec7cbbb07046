// Whatever the operator and the judges do, the screen agrees with a plain model.
import ../app { App }
import ../board { Board }
import ../card { Card }
import ../digits
import ../judges
import ../names { climber_name }
import ../samples { on_board }
import ../score
import ../standings { Standing }
import ./harness { Display, Person, down, enter, escape, five_climbers }

// What the operator believes, from the keys and the time alone. The round has two climbs.
data Operator {
  is_running: Bool = false,
  suspended: Set<Size> = Set(),
  asked: Size? = none,  // the climb that the question about reopening is open for
  since_asked: Duration = 0s,
}

fn Operator.wait(edit self, time: Duration) {
  @since_asked += time
  if @since_asked >= 10s { @asked = none }
}

fn Operator.press(edit self, key: Str) {
  match key {
    " " => @is_running = not @is_running
    "1" | "2" => {
      climb = Size(Int(key == "2"))
      @asked = if @suspended.has(climb) { climb } else { none }
      @since_asked = 0s
      @suspended.add(climb)
    }
    "y" => if @asked.take() is some(climb) { _ = @suspended.swap_remove(climb) }
    else => if key == "n" or key == "x" or key == escape { @asked = none }
  }
}

table Key | text: Str {
  space   | " "
  slab    | "1"
  roof    | "2"
  yes     | "y"
  no      | "n"
  skip    | "s"
}

type Entry = Int where 0 <= it < 3

type Step =
  | wait(u8)
  | press(Key)
  | mend(Bool)
  | judge(Entry, Bool, Verdict)
  | write_up(Verdict)  // every card that's waited for, since most of `judge`'s are doubtful
  | set_attendance(Entry, Bool)

type Steps = List<Step> where it.size <= 30

table Verdict | marks: Str {
  fall        | "attempt done"
  zone        | "attempt zone done"
  top         | "attempt top"
  unfinished  | "attempt"
}

fn expect_calls(screen: Str, app: App, suspended: Set<Size>) {
  schedule = app.round.schedule
  for climb, name in app.setup.climbs {
    whole_turns = schedule.turns.filter(turn => turn.climb == climb and turn.status is :booked)
    called = [0, 1].map(later => {
      turn = whole_turns.first_where(turn => turn.rotation == schedule.rotation + later)
      if turn is some(due) { climber_name(app.setup, due.climber) } else { "-" }
    })

    row = if suspended.has(climb) {
      "SUSPENDED {called[Int(schedule.is_climbing)]}"
    } else {
      called.join(" ")
    }

    expect screen.contains("│ {climb + 1} {name} {row} │")
  }

  cut_short =
    schedule.turns.filter(turn => turn.status is :cut_short and turn.rotation == schedule.rotation)
  expect screen.count("come down") == cut_short.size
  for turn in cut_short {
    expect screen.contains("{climber_name(app.setup, turn.climber)}: come down")
  }
}

// What's wrong with each doubtful card, going by the clock.
fn expected_doubts(app: App) -> List<Text> {
  var doubts = List<Text>()
  for climber, own in app.results.cards {
    for climb, card in own {
      (bib, name) = (11 + climber, app.setup.climbs[climb])
      begun = app.round.schedule.turns.count(
        turn => (turn.climber, turn.climb) == (climber, climb)
          and turn.is_scheduled()
          and app.round.ms_until(turn.rotation) <= 0
      )

      if begun == 0 and card != Card.new() {
        doubts.push("{bib} has marks on {name} before their turn")
      } else if card.dones > begun {
        doubts.push("{bib} has too many done marks on {name}")
      }
    }
  }

  doubts
}

// The board is made afresh from the file, and the rows have to be in its order.
fn expect_standings(screen: Str, app: App, file: Str) {
  results = judges.parse(file, app.setup)
  fresh = Board.new(results.cards, app.round.schedule, app.setup.order)
  doubts = expected_doubts(app)
  if results.bad_lines.is_empty() and doubts.first() is some(first) {
    more = if doubts.size > 1 { "(and {doubts.size - 1} more) " } else { "" }
    expect screen.contains("Doubtful card: {first} {more}")
    expect screen.contains(" more)") == (doubts.size > 1)
  } else {
    expect not screen.contains("Doubtful")
  }

  (_, some(table_text)) = screen.cut_text("Range Next") else panic("there are no standings")
  rows = table_text.split_text("│ │").list()[1..].map(row => row.words().list())
  for at, climber in fresh.by_place {
    Standing { place, best, worst } = fresh.standings[climber]
    row = rows[at]
    expect row[..3].join(" ") == "{place} {climber_name(app.setup, climber)}"
    expect row[5..9].join(" ")
      == app.setup.order
        .map(criterion => "{score.total(on_board(results.cards[climber]), criterion)}")
        .join(" ")
    expect row[9] == if best == worst { "{best}" } else { "{best}-{worst}" }
    is_sound = results.bad_lines.is_empty() and doubts.is_empty()
    is_secure = is_sound and worst == place and (place < 3 or best == 3)
    expect (row[10] == "secure") == is_secure
  }
}

// Presses these keys on a climber in the list, and expects that it harms nobody.
fn expect_harmless(edit display: Display, climber: Size, keys: Str) {
  before = copy display.app
  display.press_on(Person.all[climber], keys)

  for at, turn in before.round.schedule.turns {
    if turn.climber != climber { expect display.app.round.schedule.turns[at] == turn }
  }

  for who, shown in before.board.standings {
    standing = display.app.board.standings[who]
    expect standing.place == shown.place and standing.best >= shown.best
    expect standing.worst <= shown.worst
      and (display.app.calls_secure(who) or not before.calls_secure(who))
  }
}

test "whatever is pressed and judged, the screen shows the schedule and the board" (steps: Steps) {
  var display = Display.new(), operator = Operator {}, file = "", clock_ms = 0
  display.press(" ")
  operator.press(" ")
  for step in steps {
    var keys = List<Key>()
    match step {
      :wait(seconds) => {
        display.wait(Duration.from_seconds(seconds))
        operator.wait(Duration.from_seconds(seconds))
        if operator.is_running { clock_ms += 1000 * Int(seconds) }
      }
      :press(key) => keys = [key]
      :mend(is_roof) => keys = [if is_roof { :roof } else { :slab }, :yes]
      :judge(climber, is_roof, verdict) => {
        file.add("{11 + climber} {1 + Int(is_roof)} {verdict.marks}\n")
        display.app.read_judges(file)
      }
      :write_up(verdict) => {
        for at, card in display.app.board.waiting_list {
          marks = if at == 0 { verdict.marks } else { "done" }
          file.add("{11 + card.climber} {1 + card.climb} {marks}\n")
        }

        display.app.read_judges(file)
      }
      :set_attendance(climber, is_withdrawal) => {
        expect_harmless(edit display, climber, if is_withdrawal { "xy" } else { enter })
        operator.press(escape)  // It closed the list.
      }
    }

    for key in keys {
      if key is :skip and display.app.round.can_skip() { clock_ms += 70_000 - clock_ms % 70_000 }
      display.press(key.text)
      operator.press(key.text)
    }

    screen = display.words()
    expect_calls(screen, display.app, operator.suspended)
    expect_standings(screen, display.app, file)
    if not screen.contains("Round over") {
      // A rotation is 10 seconds of changeover, and then 60 of climbing.
      into_rotation = clock_ms % 70_000
      left_ms = (if into_rotation < 10_000 { 10_000 } else { 70_000 }) - into_rotation
      expect screen.contains("Rotation {clock_ms / 70_000 + 1} of")
      phase = if into_rotation < 10_000 { "CHANGE OVER" } else { "CLIMB" }
      expect screen.contains(phase) == operator.is_running
      expect display.shows_time(digits.countdown(left_ms))
    }
  }
}

const stray_keys = ["1", "2", "y", "n", "x", "c", "s", " ", "z", down, enter, escape]

type StrayKey = Int where 0 <= it < stray_keys.size
type Gap = Int where 0 <= it <= 70  // in half seconds, which is enough for the list to close
type Stray = wait(Gap) | freeze(Gap) | key(StrayKey) | digit(Bool) | yes
type Strays = List<Stray> where it.size <= 20

test "whatever is pressed, a climb reopens only on a y within ten seconds of its own key" (
  strays: Strays,
) {
  var display = five_climbers(), operator = Operator {}
  display.press("11")
  for _ in 0..2 { operator.press("1") }
  for stray in strays + [:yes] {
    var key = ""
    match stray {
      :wait(gap) => {
        display.wait(500ms * gap)
        operator.wait(500ms * gap)
      }
      :freeze(gap) => {
        display.pass_unseen(500ms * gap)  // The next key comes before any frame.
        operator.wait(500ms * gap)
        continue
      }
      :key(at) => key = stray_keys[at]
      :digit(is_roof) => key = if is_roof { "2" } else { "1" }
      :yes => key = "y"
    }

    display.press(key)
    operator.press(key)
    expect display.app.round.schedule.suspended == operator.suspended
    expect display.shows("Is it safe?") == (operator.asked is not none)
  }
}
