// Whatever the operator and the judges do, the screen agrees with a plain model.
import ../app { App }
import ../board { Board }
import ../card { Card }
import ../digits
import ../judges
import ../samples { busy_setup, round_json, slab_json }
import ../score
import ../setup { Entrant, Setup }
import ../standings { Standing }
import ./harness {
  Display, after_bo_comes_down, busy_wall, down, enter, escape, five_climbers, page_down, page_up,
  slab_at, up,
}

type Key = space | slab | roof | yes | no | skip
type Entry = Int where 0 <= it < 3

type Step =
  | wait(u8)
  | press(Key)
  | mend(Bool)
  | judge(Entry, Bool, Verdict)
  | write_up(Verdict)  // every card that's waited for, since most of `judge`'s are doubtful
  | mark(Entry, Bool)

type Steps = List<Step> where it.size <= 30

table Verdict | marks: Str {
  fall        | "attempt done"
  zone        | "attempt zone done"
  top         | "attempt top"
  unfinished  | "attempt"
}

table key_text(key: Key) -> Str {
  :space => " "
  :slab  => "1"
  :roof  => "2"
  :yes   => "y"
  :no    => "n"
  :skip  => "s"
}

// What the operator believes, from the keys alone.
data Operator {
  is_running: Bool = false,
  suspended: Set<Size> = Set(),
  asked: Size? = none,
  seconds_since_asked: Int = 0,
}

fn Operator.wait(edit self, seconds: Size) {
  @seconds_since_asked += seconds
  if @seconds_since_asked >= 10 { @asked = none }
}

fn Operator.press(edit self, key: Key) {
  match key {
    :space => @is_running = not @is_running
    :slab | :roof => {
      climb = Size(Int(key is :roof))
      @asked = if @suspended.has(climb) { climb } else { none }
      @seconds_since_asked = 0
      @suspended.add(climb)
    }
    :yes => if @asked.take() is some(climb) { _ = @suspended.swap_remove(climb) }
    :no => @asked = none
    :skip => {}
  }
}

fn expect_calls(screen: Str, app: App, suspended: Set<Size>) {
  schedule = app.round.schedule
  for climb, name in app.setup.climbs {
    whole_turns = schedule.turns.filter(turn => turn.climb == climb and turn.status is :booked)
    called = [0, 1].map(later => {
      turn = whole_turns.first_where(turn => turn.rotation == schedule.rotation + later)
      if turn is some(due) { app.climber_name(due.climber) } else { "-" }
    })

    row = if suspended.has(climb) {
      "SUSPENDED {called[Int(schedule.is_climbing)]}"
    } else {
      called.join(" ")
    }

    expect screen.contains("│ {climb + 1} {name} {row} │")
  }

  cut_short =
    schedule.turns.filter(turn => turn.status is :cut_short and turn.rotation == schedule.rotation)
  expect screen.count("come down") == cut_short.size
  for turn in cut_short {
    expect screen.contains("{app.climber_name(turn.climber)}: come down")
  }
}

// What's wrong with each doubtful card, going by the clock.
fn expected_doubts(app: App) -> List<Text> {
  var doubts = List<Text>()
  for climber, own in app.results.cards {
    for climb, card in own {
      (bib, name) = (11 + climber, app.setup.climbs[climb])
      begun = app.round.schedule.turns.count(
        turn => (turn.climber, turn.climb) == (climber, climb)
          and turn.is_scheduled()
          and app.round.ms_until(turn.rotation) <= 0
      )

      if begun == 0 and card != Card.new() {
        doubts.push("{bib} has marks on {name} before their turn")
      } else if card.dones > begun {
        doubts.push("{bib} has too many done marks on {name}")
      }
    }
  }

  doubts
}

// The board is made afresh from the file, and the rows have to be in its order.
fn expect_standings(screen: Str, app: App, file: Str) {
  results = judges.parse(file, app.setup)
  fresh = Board.new(results.cards, app.round.schedule, app.setup.order)
  doubts = expected_doubts(app)
  if results.bad_lines.is_empty() and doubts.first() is some(first) {
    more = if doubts.size > 1 { "(and {doubts.size - 1} more) " } else { "" }
    expect screen.contains("Doubtful card: {first} {more}")
    expect screen.contains(" more)") == (doubts.size > 1)
  } else {
    expect not screen.contains("Doubtful")
  }

  (_, some(table_text)) = screen.cut_text("Range Next") else panic("there are no standings")
  rows = table_text.split_text("│ │").list()[1..].map(row => row.words().list())
  for at, climber in fresh.by_place {
    Standing { place, best, worst } = fresh.standings[climber]
    row = rows[at]
    expect row[..3].join(" ") == "{place} {app.climber_name(climber)}"
    expect row[5..9].join(" ")
      == app.setup.order
        .map(criterion => "{score.total(results.cards[climber], criterion)}")
        .join(" ")
    expect row[9] == if best == worst { "{best}" } else { "{best}-{worst}" }
    is_sound = results.bad_lines.is_empty() and doubts.is_empty()
    is_secure = is_sound and worst == place and (place < 3 or best == 3)
    expect (row[10] == "secure") == is_secure
  }
}

// Marks a climber from the list, and expects that it harms nobody.
fn Display.mark(edit self, climber: Size, is_withdrawal: Bool) {
  before = copy @app
  @press("c" + down.repeat(climber) + if is_withdrawal { "xy" } else { enter })
  @press(escape)

  for at, turn in before.round.schedule.turns {
    if turn.climber != climber { expect @app.round.schedule.turns[at] == turn }
  }

  for who, shown in before.board.standings {
    standing = @app.board.standings[who]
    expect standing.place == shown.place and standing.best >= shown.best
    expect standing.worst <= shown.worst
      and (@app.calls_secure(who) or not before.calls_secure(who))
  }
}

test "whatever is pressed and judged, the screen shows the schedule and the board" (steps: Steps) {
  var display = Display.new(), operator = Operator {}, file = "", clock_ms = 0
  display.press(" ")
  operator.press(:space)
  for step in steps {
    var keys = List<Key>()
    match step {
      :wait(seconds) => {
        display.wait(Duration.from_seconds(seconds))
        operator.wait(seconds)
        if operator.is_running { clock_ms += 1000 * Int(seconds) }
      }
      :press(key) => keys = [key]
      :mend(is_roof) => keys = [if is_roof { :roof } else { :slab }, :yes]
      :judge(climber, is_roof, verdict) => {
        file.add("{11 + climber} {1 + Int(is_roof)} {verdict.marks}\n")
        display.app.read_judges(file)
      }
      :write_up(verdict) => {
        for at, card in display.app.board.unjudged {
          marks = if at == 0 { verdict.marks } else { "done" }
          file.add("{11 + card.climber} {1 + card.climb} {marks}\n")
        }

        display.app.read_judges(file)
      }
      :mark(climber, is_withdrawal) => {
        display.mark(climber, is_withdrawal)
        operator.press(:no)  // Escape, which closed the list
      }
    }

    for key in keys {
      if key is :skip and display.app.round.can_skip() { clock_ms += 70_000 - clock_ms % 70_000 }
      display.press(key_text(key))
      operator.press(key)
    }

    screen = display.words()
    expect_calls(screen, display.app, operator.suspended)
    expect_standings(screen, display.app, file)
    if not screen.contains("Round over") {
      // A rotation is 10 seconds of changeover, and then 60 of climbing.
      into_rotation = clock_ms % 70_000
      left_ms = (if into_rotation < 10_000 { 10_000 } else { 70_000 }) - into_rotation
      expect screen.contains("Rotation {clock_ms / 70_000 + 1} of")
      phase = if into_rotation < 10_000 { "CHANGE OVER" } else { "CLIMB" }
      expect screen.contains(phase) == operator.is_running
      drawn = display.screen()
      for at, blocks in digits.enlarge(digits.countdown(left_ms), 1) {
        expect drawn.lines()[2 + at].starts_with("│ {blocks} │")
      }
    }
  }
}

const stray_keys = ["1", "2", "y", "n", "x", "c", "s", " ", "z", down, enter, escape]

type StrayKey = Int where 0 <= it < stray_keys.size
type Gap = Int where 0 <= it <= 70  // in half seconds, which is enough for the list to close
type Stray = wait(Gap) | freeze(Gap) | key(StrayKey) | digit(Bool) | yes
type Strays = List<Stray> where it.size <= 20

test "whatever is pressed, a climb reopens only on a y within ten seconds of its own key" (
  strays: Strays,
) {
  var display = five_climbers(), suspended = Set.of([Size(0)])
  var asked: Size? = 0, asked_at = 0s
  display.press("11")
  for stray in strays + [:yes] {
    var key = ""
    match stray {
      :wait(gap) => display.wait(500ms * gap)
      :freeze(gap) => {
        display.now += 500ms * gap
        display.session.advance(500ms * gap)  // The next key comes before any frame.
        continue
      }
      :key(at) => key = stray_keys[at]
      :digit(is_roof) => key = if is_roof { "2" } else { "1" }
      :yes => key = "y"
    }

    display.press(key)
    if display.now - asked_at >= 10s { asked = none }
    match key {
      "1" | "2" => {
        climb = Size(Int(key == "2"))
        (asked, asked_at) = (if suspended.has(climb) { climb } else { none }, display.now)
        suspended.add(climb)
      }
      "y" => if asked.take() is some(climb) { _ = suspended.swap_remove(climb) }
      else => if key == "n" or key == "x" or key == escape { asked = none }
    }

    expect display.app.round.schedule.suspended == suspended
    expect display.shows("Is it safe?") == (asked is not none)
  }
}
