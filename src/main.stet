// cave [FILE]
//
// A cave survey notebook that fills the terminal.
import cli
import io
import screen_io { ScreenIo }
import sockets
import system
import terminal
import extra/term_ui as ui
import ./app { App }
import ./demo
import ./keyboard { Keyboard }
import ./notebook { BadLine, Notebook }
import ./storage { SurveyFile }
import ./view

// Edits the cave survey in FILE, and saves each change. With no FILE, shows a made-up cave.
data Options { file: cli.File? }

Options is cli.Cli { file as "FILE" }

type Failure { message: LogLine }

// The made-up cave has no file.
type State { app: App, file: SurveyFile? = none }

// How long the program has to finish after a signal such as SIGTERM. Any limit would lose lines in
// a cave that takes longer to work out.
const time_to_stop = forever

const retry_interval = 3s

// Nothing else writes a file, or says that one was saved.
claim never uses files except [files.read, SurveyFile.save, storage.rescue]
claim never uses App.note_saved except [save]

fn open(path: Path) -> State {
  (notebook, file) = storage.open(path) catch e {
    fail Failure {
      message: match e {
        io.Error(reason) => "{reason}"
        BadLine(bad) => "line {bad.number}: {bad.problem.message}"
      },
    }
  }

  State { app: App.new(notebook, :unchanged), file }
}

fn save(path: Path, edit state: State) {
  // It's only called saved once this very notebook has been written.
  claim before App.note_saved(app) {
    last SurveyFile.save(_, to, written) returned _
      and to == path
      and identical(written, app.notebook)
  }

  edit file = state.file else panic("a notebook that has a path has a file")
  file.save(path, state.app.notebook) catch e { return state.app.note_failed_save("{e}") }
  state.app.note_saved()
}

fn autosave(path: Path, edit state: State) {
  is_due = match state.app.saving {
    :due => true
    :failed(_) => ui.every("retry", retry_interval)
    :unchanged | :saved | :no_file => false
  }

  if is_due { save(path, edit state) }
}

// Makes sure that the caver's work is somewhere, however the program ends.
fn save_at_exit(path: Path, edit state: State) {
  // An earlier save counts for nothing, since something else may have changed the file since.
  claim if (old state).app.saving is :unchanged {
    succeeds and SurveyFile.save never called and storage.rescue never called
  } else if succeeds {
    is_in_file(path, state.app.notebook)
  } else {
    storage.rescue called
  }

  if state.app.saving is :unchanged { return }
  if state.file is some(file) and file.holds(path, state.app.notebook) { return }
  save(path, edit state)
  :failed(reason) = state.app.saving else return
  why = system.unquoted_line(reason)
  name = storage.rescue(state.app.notebook) catch _ {
    Console.print(state.app.notebook.text())
    fail Failure { message: "can't save: {why}. Your notebook is printed above." }
  }

  fail Failure { message: "can't save: {why}. Your notebook is in {name} instead." }
}

// This very notebook has just been found in the file, or written to it.
spec fn is_in_file(path: Path, wanted: Notebook) -> Bool {
  (last SurveyFile.holds(_, at, found) returned true and at == path and identical(found, wanted))
    or (last SurveyFile.save(_, to, written) returned _
      and to == path
      and identical(written, wanted))
}

fn run_view(path: Path?, edit state: State) -> ui.Ending {
  with ScreenIo = Keyboard {} {
    ui.run(edit state, (edit draft, edit provider) => with ui.View = edit provider {
      view.show(edit draft.app)
      if path is some(named) { autosave(named, edit draft) }
    })
  }
}

// Takes over the terminal, runs the view until it ends, and then puts the terminal back.
fn run_on_screen(path: Path?, edit state: State) -> ui.Ending {
  (ending, received) = terminal.full_screen(time_to_stop, screen => with ScreenIo = screen.io() {
    run_view(path, edit state)
  })

  // If a signal stopped the program, it exits by that signal once main has returned.
  if received is some(signal) { Signals.exit_with_signal(signal) }
  ending
}

fn run(path: Path?) -> ui.Ending {
  var state = if path is some(named) {
    open(named)
  } else {
    State { app: App.new(demo.lantern_pot(), :no_file) }
  }

  // The screen still hears these signals, but none can cut short the save that follows it.
  sockets.ignore_signals([:term, :int, :hup, :quit], () => {
    ending = run_on_screen(path, edit state) catch e {
      if path is some(named) { save_at_exit(named, edit state) }
      fail Failure { message: "can't use the terminal: {e}" }
    }

    if path is some(named) { save_at_exit(named, edit state) }
    ending
  })
}

fn main() -> u8 {
  options = cli.read<Options>("cave") catch e { return cli.report(e) }
  ending = run(options.file?.path()) catch failure {
    return io.report(1, "cave: {failure.message}")
  }

  match ending {
    :quit => 0
    :interrupted => 130  // as a shell reports Ctrl-C
  }
}
