// cave [FILE]
//
// A cave survey notebook that fills the terminal.
import cli
import io
import screen_io { ScreenIo }
import sockets
import system
import terminal
import extra/term_ui as ui
import ./app { App }
import ./demo
import ./keyboard { Keyboard }
import ./notebook { BadLine, Notebook }
import ./storage { SurveyFile }
import ./view

// Edits the cave survey in FILE, and saves each change. With no FILE, shows a made-up cave.
data Options { file: cli.File? }

Options is cli.Cli { file as "FILE" }

type Failure { message: LogLine }

// How the time on the screen ended. A failure is held back until the notebook is safe.
type Outcome = ended(ui.Ending) | failed(Failure)

// The made-up cave has no file.
type State { app: App, file: SurveyFile? = none }

// How long the program has to finish after a signal such as SIGTERM. Any limit would lose lines in
// a cave that takes longer to work out.
const time_to_stop = forever

const retry_interval = 3s

// Nothing else writes a file, or says that one was saved.
claim never uses files except [files.read, SurveyFile.save, storage.rescue]
claim never uses App.note_saved except [save]

fn open(path: Path) -> State {
  (notebook, file) = storage.open(path) catch e {
    fail Failure {
      message: match e {
        io.Error(reason) => "{reason}"
        BadLine(bad) => "line {bad.number}: {bad.problem.message}"
      },
    }
  }

  State { app: App.new(notebook), file }
}

fn save(edit app: App, edit file: SurveyFile) {
  // It's only called saved once this very notebook has been written.
  claim before App.note_saved(saved) {
    last SurveyFile.save(to, written) returned _
      and to.path == (old file).path
      and identical(written, saved.notebook)
  }

  file.save(app.notebook) catch e { return app.note_failed_save("{e}") }
  app.note_saved()
}

fn autosave(edit app: App, edit file: SurveyFile) {
  is_due = match app.saving {
    :due => true
    :failed(_) => ui.every("retry", retry_interval)
    :unchanged | :saved => false
  }

  if is_due { save(edit app, edit file) }
}

// Makes sure that the caver's work is somewhere, however the program ends.
fn save_at_exit(edit app: App, edit file: SurveyFile) {
  // An earlier save counts for nothing, since something else may have changed the file since.
  claim if (old app).saving is :unchanged {
    succeeds and SurveyFile.save never called and storage.rescue never called
  } else if succeeds {
    is_in_file((old file).path, app.notebook)
  } else {
    storage.rescue called
  }

  if app.saving is :unchanged or file.holds(app.notebook) { return }
  save(edit app, edit file)
  :failed(reason) = app.saving else return
  why = system.unquoted_line(reason)
  name = storage.rescue(app.notebook) catch _ {
    Console.print(app.notebook.text())
    fail Failure { message: "can't save: {why}. Your notebook is printed above." }
  }

  fail Failure { message: "can't save: {why}. Your notebook is in {name} instead." }
}

// This very notebook has just been found in the file, or written to it.
spec fn is_in_file(path: Path, wanted: Notebook) -> Bool {
  (last SurveyFile.holds(at, found) returned true and at.path == path and identical(found, wanted))
    or (last SurveyFile.save(to, written) returned _
      and to.path == path
      and identical(written, wanted))
}

fn run_view(edit state: State) -> ui.Ending {
  with ScreenIo = Keyboard {} {
    ui.run(edit state, (edit draft, edit provider) => with ui.View = edit provider {
      view.show(edit draft.app, has_file: draft.file is not none)
      if edit draft.file is some(file) { autosave(edit draft.app, edit file) }
    })
  }
}

// Takes over the terminal, runs the view until it ends, and then puts the terminal back.
fn run_on_screen(edit state: State) -> Outcome {
  (ending, received) = terminal.full_screen(time_to_stop, screen => with ScreenIo = screen.io() {
    run_view(edit state)
  }) catch e {
    return :failed(Failure { message: "can't use the terminal: {e}" })
  }

  // If a signal stopped the program, it exits by that signal once main has returned.
  if received is some(signal) { Signals.exit_with_signal(signal) }
  :ended(ending)
}

fn run(path: Path?) -> ui.Ending {
  var state = if path is some(named) {
    open(named)
  } else {
    State { app: App.new(demo.lantern_pot()) }
  }

  // The screen still hears these signals, but none can cut short the save that follows it.
  sockets.ignore_signals([:term, :int, :hup, :quit], () => {
    outcome = run_on_screen(edit state)
    if edit state.file is some(file) { save_at_exit(edit state.app, edit file) }
    match outcome {
      :ended(ending) => ending
      :failed(failure) => fail failure
    }
  })
}

fn main() -> u8 {
  options = cli.read<Options>("cave") catch e { return cli.report(e) }
  ending = run(options.file?.path()) catch failure {
    return io.report(1, "cave: {failure.message}")
  }

  match ending {
    :quit => 0
    :interrupted => 130  // as a shell reports Ctrl-C
  }
}
