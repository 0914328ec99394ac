// cave [FILE]
//
// A cave survey notebook that fills the terminal.
import cli
import io
import screen_io { ScreenIo }
import terminal
import extra/term_ui as ui
import ./app { App }
import ./demo
import ./notebook { Notebook }
import ./view

// Shows the cave survey in FILE, or a made-up cave if there's no FILE.
data Options { file: cli.File? }

Options is cli.Cli { file as "FILE" }

type Failure { message: LogLine }

// How long the program has to finish after a signal such as SIGTERM.
const time_to_stop = 5s

// Esc and a quick second key are two keys, since nothing here uses Alt.
const screen_options = ui.Options { uses_alt: false }

// Takes over the terminal, runs the view until it ends, and then puts the terminal back.
fn run_on_screen(edit app: App) -> ui.Ending {
  (ending, received) = terminal.full_screen(time_to_stop, screen => with ScreenIo = screen.io() {
    ui.run(edit app, screen_options, (edit draft, edit provider) => with ui.View = edit provider {
      view.show(edit draft)
    })
  })

  // If a signal stopped the program, it exits by that signal once main has returned.
  if received is some(signal) { Signals.exit_with_signal(signal) }
  ending
}

fn open(path: Path) -> Notebook {
  text = io.read_text(path) catch e { fail Failure { message: "{e}" } }
  Notebook.parse(text) catch bad {
    fail Failure { message: "line {bad.number}: {bad.problem.message}" }
  }
}

fn run(options: Options) -> ui.Ending {
  var app = App.new(if options.file is some(file) { open(file.path()) } else { demo.lantern_pot() })
  run_on_screen(edit app) catch e { fail Failure { message: "can't use the terminal: {e}" } }
}

fn main() -> u8 {
  options = cli.read<Options>("cave") catch e { return cli.report(e) }
  ending = run(options) catch failure { return io.report(1, "cave: {failure.message}") }
  match ending {
    :quit => 0
    :interrupted => 130  // as a shell reports Ctrl-C
  }
}
