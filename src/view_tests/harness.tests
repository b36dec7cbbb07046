// A display with no terminal, and the rounds that the tests in this folder start from.
import extra/term_ui as ui
import extra/tui
import ../app { App }
import ../controls { ScreenState }
import ../digits
import ../round { Round }
import ../samples { five_json, round_json, slab_json }
import ../setup { Setup }
import ../view

pub const up = "\x1b[A"
pub const down = "\x1b[B"
pub const page_up = "\x1b[5~"
pub const page_down = "\x1b[6~"
pub const enter = "\r"
pub const escape = "\x1b"

// The sizes at which everything has to be readable.
pub type Columns = Int where 80 <= it <= 255
pub type Rows = Int where 24 <= it <= 60

pub type ClimbCount = Int where 1 <= it <= 9

// The entrants of `five_climbers`, in starting order.
pub type Person = ana | bo | cy | di | ed

pub data Display {
  app: App,
  screen_state: ScreenState = ScreenState.new(),
  session: ui.Session,
  now: Duration = 0s,
}

// The sample round's display, unless it's given another plan.
pub fn Display.new(size: (Int, Int) = (80, 24), plan: Str = round_json) -> Display {
  Display.of(setup.parse(plan), size)
}

pub fn Display.of(plan: Setup, size: (Int, Int) = (80, 24)) -> Display {
  var display = Display { app: App.new(plan, Round.new(plan)), session: ui.Session.new(size) }
  _ = display.screen()
  display
}

pub fn five_climbers() -> Display { Display.new(plan: five_json()) }

// Ana, Bo and Cy, on these climbs.
pub fn three_climbers(climbs: [Str], size: (Int, Int) = (80, 24)) -> Display {
  five = setup.parse(five_json())
  plan = Setup { ..five, climbs: climbs.map(name => "{name}"), entrants: copy five.entrants[..3] }
  Display.of(plan, size)
}

// Ana and Bo's round on Slab, with the clock running at this many seconds.
pub fn slab_at(seconds: Size) -> Display {
  var display = Display.new(plan: slab_json)
  display.press(" ")
  display.wait_until(seconds)
  display
}

// Bo's turn on Slab is cut short, and his new one runs from 220 seconds to 280.
pub fn after_bo_comes_down(marks: Str) -> Display {
  var display = Display.new(plan: slab_json)
  display.press(" ")
  display.suspend_slab(from: 100, until: 110)
  display.judge_bo([marks])
  display
}

// Every climb is busy, and then the turns on the first few are cut short.
pub fn busy_wall(plan: Setup, cut_short: Size, size: (Int, Int) = (80, 24)) -> Display {
  var display = Display.of(plan, size)
  display.press(" ")
  period = plan.changeover_seconds + plan.turn_seconds
  display.wait_until((plan.climbs.size - 1) * period + plan.changeover_seconds)
  display.press("123456789"[..cut_short])
  display
}

pub fn Display.frame(edit self) -> tui.Frame {
  @session.render((edit provider) => with ui.View = edit provider {
    controls.handle_events(edit @app, edit @screen_state)
    view.show(@app, @screen_state)
  })
}

pub fn Display.screen(edit self) -> Text { @frame().text() }

// The screen, with one space between its words.
pub fn Display.words(edit self) -> Text { @screen().words().list().join(" ") }

// Whether these words are next to each other on the screen, however they're spaced.
pub fn Display.shows(edit self, words: Str) -> Bool { @words().contains(words) }

// Whether the large digits show this time, five rows tall for each step of `scale`.
pub fn Display.shows_time(edit self, time: Str, scale: Size = 1) -> Bool {
  screen = @screen()
  for at, blocks in digits.enlarge(time, scale) {
    if not screen.lines()[2 + at].starts_with("│ {blocks} │") { return false }
  }

  true
}

// The rotations of their whole turns on Slab and on Roof, counted from 1 as the screen does.
pub fn Display.rotations(self, person: Person) -> List<Int> {
  @app.round.schedule.turns
    .filter(turn => turn.climber == Int(person) and turn.status is :booked)
    .sorted_by(turn => turn.climb)
    .map(turn => turn.rotation + 1)
}

pub fn Display.press(edit self, keys: Str) {
  @session.send_keys(keys)
  _ = @screen()
}

// Opens the list, presses these keys on one of the first five climbers, and closes it.
pub fn Display.press_on(edit self, person: Person, keys: Str) {
  @press("c" + down.repeat(Int(person)) + keys)
  @press(escape)
}

pub fn Display.suspend_slab(edit self, from: Size, until: Size) {
  @wait_until(from)
  @press("1")
  @wait_until(until)
  @press("1y")
}

// Ana has a zone on Slab and is done, and Bo has these marks, a line for each.
pub fn Display.judge_bo(edit self, lines: [Str]) {
  @app.read_judges("11 1 attempt zone done\n" + lines.map(marks => "12 1 {marks}\n").join(""))
}

// The clock ticks every second, but only the last frame is drawn, which keeps long waits cheap.
pub fn Display.wait(edit self, time: Duration) {
  for second in 1..time.ms().ceil_div(1000) { @app.tick(@now + 1s * second) }
  @freeze(time)
}

// Runs the clock on to this many seconds into the round.
pub fn Display.wait_until(edit self, seconds: Size) {
  @wait(Duration.from_ms(1000 * seconds - @app.round.elapsed_ms))
}

// Time passes with no tick, until the frame that's drawn at the end.
pub fn Display.freeze(edit self, time: Duration) {
  @pass_unseen(time)
  _ = @screen()
}

// Time passes with neither a tick nor a frame.
pub fn Display.pass_unseen(edit self, time: Duration) {
  @now += time
  @session.advance(time)
}
