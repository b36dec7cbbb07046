// What each key does, and what happens with no key.
import extra/term_ui as ui
import extra/tui
import ./app { App }
import ./lapses { Lapse }
import ./round { Refusal }

const tick_interval = 100ms

// Nobody stands at a display, so it turns the pages of the standings by itself.
const page_time = 8s

// How far Page Up and Page Down move in the list of climbers.
const page_step = 10

// What the screen remembers between frames. None of it affects the round.
pub type ScreenState {
  pub readonly page: Int = 0,  // which page of the standings is shown, counted round and round
  pub readonly refusal: Refusal? = none,  // why a skip was just refused
  refused_at: Duration = 0s,
  last_key_at: Duration = 0s,
}

pub fn ScreenState.new() -> ScreenState { ScreenState {} }

// This runs again after every key or timer, so it changes the state only inside a handler.
pub fn handle_events(edit app: App, edit screen: ScreenState) {
  now = ui.elapsed()
  ui.intercept_keys(event => handle_key(edit app, edit screen, event, now))
  handle_timers(edit app, edit screen, now)
}

// Returns false for any other key, so that the likes of Ctrl-C still work. A question isn't a
// dialog, since that would block the key that suspends another climb.
fn handle_key(edit app: App, edit screen: ScreenState, event: tui.Event, now: Duration) -> Bool {
  screen.last_key_at = now
  is_list_open = app.chosen is not none
  was_withdrawing = app.question is some(:withdraw(_))
  if event is not :key(:char('y'), :plain) { app.drop_withdrawal() }

  :key(key, :plain) = event else return false
  match key {
    :char(' ') => app.start_or_pause(now)
    :char('s') => skip(edit app, edit screen, now)
    :char('c') => app.open_climber_list()
    :char('q') => ui.quit()
    :char('y') => app.answer(is_confirmed: true, now)
    :char('n') => app.answer(is_confirmed: false, now)
    :escape => {
      app.close_climber_list()
      app.answer(is_confirmed: false, now)
    }

    // These may have been meant as a yes, so they only drop the question.
    :char('x') | :enter if was_withdrawing => {}

    // With the list closed, this only drops the question about reopening.
    :char('x') => app.ask_to_withdraw()
    :enter if is_list_open => app.toggle_away(now)
    :up => if is_list_open { app.move_choice(-1) } else { screen.page -= 1 }
    :down => if is_list_open { app.move_choice(1) } else { screen.page += 1 }
    :page_up if is_list_open => app.move_choice(-page_step)
    :page_down if is_list_open => app.move_choice(page_step)
    :char(digit) if digit.to_digit(10) is some(number) and 1 <= number <= app.setup.climbs.size =>
      app.press_climb_key(number - 1, now)
    else => return false
  }

  true
}

fn skip(edit app: App, edit screen: ScreenState, now: Duration) {
  match app.skip(now) {
    :skipped => screen.refusal = none
    :refused(refusal) => (screen.refusal, screen.refused_at) = (refusal, now)
    :round_over => {}
  }
}

fn handle_timers(edit app: App, edit screen: ScreenState, now: Duration) {
  // The question lapses in the tick. Every answer begins with one, so a late yes is refused even if
  // no timer has run.
  if ui.every("tick", tick_interval) { app.tick(now) }
  if screen.refusal is not none and has_lapsed(:refusal, since: screen.refused_at) {
    screen.refusal = none
  }

  if app.chosen is not none and has_lapsed(:climber_list, since: screen.last_key_at) {
    app.close_climber_list()
  }

  if ui.after("page {screen.page}", page_time) { screen.page += 1 }
}

// A timer with a new name starts again, so each renewal gets the whole time.
fn has_lapsed(lapse: Lapse, since: Duration) -> Bool {
  ui.after("{lapse} {since.ms()}", lapse.time)
}
