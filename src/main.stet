// roundclock FOLDER
//
// Runs the bouldering round that FOLDER describes, on the whole terminal.
import cli
import io
import json
import screen_io { ScreenIo }
import terminal
import extra/term_ui as ui
import ./app { App }
import ./setup { Setup }
import ./view

// Runs a bouldering round: calls the turns, and ranks the climbers.
data Options {
  folder: cli.File,  // the folder that holds round.json and judges.txt
}

Options is cli.Cli { folder as "FOLDER" }

// How long the program has to finish after a signal such as SIGTERM.
const time_to_stop = 5s

const judges_interval = 500ms

type Failure { message: LogLine }

fn load_setup(folder: Path) -> Setup {
  setup.parse(io.read("{folder}/round.json")) catch e {
    match e {
      io.Error(problem) => fail Failure { message: "can't read the round: {problem}" }
      json.Error(problem) => fail Failure { message: "round.json: {problem}" }
    }
  }
}

fn follow_judges(folder: Path, edit app: App) {
  source = io.read("{folder}/judges.txt") catch e { return app.lose_judges("{e}") }
  app.read_judges(source)
}

fn run(folder: Path) -> ui.Ending {
  var app = App.new(load_setup(folder))
  follow_judges(folder, edit app)
  (ending, received) = terminal.full_screen(time_to_stop, screen => with ScreenIo = screen.io() {
    ui.run(edit app, (edit draft, edit provider) => with ui.View = edit provider {
      if ui.every("judges", judges_interval) { follow_judges(folder, edit draft) }
      view.show(edit draft)
    })
  }) catch e {
    fail Failure { message: "can't use the terminal: {e}" }
  }

  // If a signal stopped the program, it exits by that signal once main has returned.
  if received is some(signal) { Signals.exit_with_signal(signal) }
  ending
}

fn main() -> u8 {
  options = cli.read<Options>("roundclock") catch e { return cli.report(e) }
  ending = run(options.folder.path()) catch e { return io.report(1, "roundclock: {e.message}") }
  match ending {
    :quit => 0
    :interrupted => 130  // as a shell reports Ctrl-C
  }
}
