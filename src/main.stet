// roundclock FOLDER
//
// Runs the bouldering round that FOLDER describes, on the whole terminal.
import cli
import io
import json
import screen_io { ScreenIo }
import terminal
import extra/term_ui as ui
import ./app { App }
import ./controls { ScreenState }
import ./round { Round }
import ./saved { Saved }
import ./setup { Setup }
import ./view

// Runs a bouldering round: calls the turns, and ranks the climbers.
data Options {
  folder: cli.File,  // the folder that holds round.json and judges.txt
}

Options is cli.Cli { folder as "FOLDER" }

// How long the program has to finish after a signal such as SIGTERM.
const time_to_stop = 5s

const judges_interval = 500ms
const save_interval = 500ms

// No key takes Alt, so Escape and a quick digit are two keys.
const ui_options = ui.Options { uses_alt: false }

type Failure { message: LogLine }

// `saved` is what a restart would carry on from.
type State { app: App, screen: ScreenState = ScreenState.new(), saved: Saved }

fn load_setup(folder: Path) -> Setup {
  setup.parse(io.read("{folder}/round.json")) catch e {
    match e {
      io.Error(problem) => fail Failure { message: "can't read the round: {problem}" }
      json.Error(problem) => fail Failure { message: "round.json: {problem}" }
    }
  }
}

// Also returns what was saved, so that climbs' names that it lacks are saved without waiting for a
// change. A round that has no clock.json gets none until something happens.
fn load_round(folder: Path, setup: Setup) -> (Round, Saved) {
  claim if succeeds { result.0.follows(setup) }

  source = io.read("{folder}/clock.json") catch e {
    if e.reason is :missing {
      round = Round.new(setup)
      return (round, Saved.new(round, setup))
    }

    fail Failure { message: "can't read the clock: {e}" }
  }

  {
    on_disk = json.decode_saved<Saved>(source)
    (on_disk.restore(setup), on_disk)
  } catch e {
    reason: LogLine = match e {
      json.Error(problem) => "{problem}. Remove it to start again."
      saved.Mismatch(mismatch) => "{mismatch.message}. Remove it to start again."
      saved.MovedClimb { name, was } =>
        "when it was saved, {name} was climb {was + 1}. Put the order back in round.json."
    }

    fail Failure { message: "can't carry on from clock.json: {reason}" }
  }
}

fn save_clock(folder: Path, edit state: State) {
  current = Saved.new(state.app.round, state.app.setup)
  if current != state.saved {
    io.save("{folder}/clock.json", json.encode(current))
    state.saved = current
  }
}

// A warning is cut off at the screen's edge, so the reason comes before the path.
fn warning_for(problem: io.Error) -> Text { "{problem.reason} ({problem.path})" }

// The climbers won't wait for a full disk, so the round goes on, and the save is tried again.
fn autosave(folder: Path, edit state: State) {
  state.app.save_problem = none
  save_clock(folder, edit state) catch e { state.app.save_problem = warning_for(e) }
}

fn follow_judges(folder: Path, edit app: App) {
  source = io.read("{folder}/judges.txt") catch e { return app.lose_judges(warning_for(e)) }
  app.read_judges(source)
}

fn run(folder: Path) -> ui.Ending {
  setup = load_setup(folder)

  // Two displays would call different turns, and overwrite each other's suspensions.
  _lock = io.lock("{folder}/", 0s) catch e {
    if e.reason is :busy {
      fail Failure { message: "another display is running this round" }
    }

    fail Failure { message: "can't lock the folder: {e}" }
  }

  (round, on_disk) = load_round(folder, setup)
  var state = State { saved: on_disk, app: App.new(setup, round) }
  follow_judges(folder, edit state.app)
  (ending, received) = terminal.full_screen(time_to_stop, screen => with ScreenIo = screen.io() {
    ui.run(edit state, ui_options, (edit draft, edit provider) => with ui.View = edit provider {
      if ui.every("judges", judges_interval) { follow_judges(folder, edit draft.app) }
      controls.handle_events(edit draft.app, edit draft.screen)
      view.show(draft.app, draft.screen)

      // Each change to a climb or a climber is saved before it's shown, so no crash can undo it.
      has_new_change = ui.has_changed("changes", "{draft.app.round.changes.size}")
      if ui.every("save", save_interval) or has_new_change { autosave(folder, edit draft) }
    })
  }) catch e {
    fail Failure { message: "can't use the terminal: {e}" }
  }

  // If a signal stopped the program, it exits by that signal once main has returned.
  if received is some(signal) { Signals.exit_with_signal(signal) }
  save_clock(folder, edit state) catch e { fail Failure { message: "can't save the clock: {e}" } }
  ending
}

fn main() -> u8 {
  options = cli.read<Options>("roundclock") catch e { return cli.report(e) }
  ending = run(options.folder.path()) catch e { return io.report(1, "roundclock: {e.message}") }
  match ending {
    :quit => 0
    :interrupted => 130  // as a shell reports Ctrl-C
  }
}
