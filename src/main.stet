// breakdown FILE
//
// Edits the parts breakdown in FILE, or prints its lists.
import cli
import io
import screen_io { ScreenIo }
import system
import terminal
import extra/term_ui as ui
import ./app { App }
import ./job { Job }
import ./sheets
import ./storage { Storage }
import ./view

// Edits a breakdown of assemblies and parts, and lists what to assemble and buy for an order.
data Options {
  file: cli.File,
  print: Bool,  // print the two lists, and don't open the editor
}

Options is cli.Cli { file as "FILE" }

// How long the program has to finish after a signal such as SIGTERM.
const time_to_stop = 5s

// With the mouse off, the terminal can select a list for copying.
const screen_options = ui.Options { uses_mouse: false, uses_alt: false }

const save_delay = 100ms
const retry_delay = 3s

type State { app: App, storage: Storage }

// Nothing else touches a file, or says that the job is saved.
claim never uses files except [storage.open, storage.holds, Storage.save]
claim never uses Storage.save except [save_changes]
claim never uses App.save_succeeded except [save_changes]

// Returns the reason if the save fails.
fn save_changes(path: Path, edit state: State) -> Text? {
  // What's saved is the editor's job, and it's either saved now or the editor knows why not.
  claim before Storage.save(_, file, job) {
    file == path and identical(job, (old state).app.job.value)
  }

  claim identical(state.app.job, (old state).app.job)
  claim if Storage.save returned _ {
    result is none and state.app.save_state is :saved
  } else {
    result is some(problem) and state.app.save_state == :failed(problem)
  }

  state.storage.save(path, state.app.job.value) catch e {
    state.app.save_failed(e.message)
    return e.message
  }

  state.app.save_succeeded()
  none
}

fn autosave(path: Path, edit state: State) {
  delay = match state.app.save_state {
    :unchanged | :saved => return
    :waiting => save_delay
    :failed(_) => retry_delay
  }

  // The screen shows a failure, from the save state.
  if ui.every("save", delay) { _ = save_changes(path, edit state) }
}

// Takes over the terminal, runs the view until it ends, and then puts the terminal back.
fn run_on_screen(path: Path, edit state: State) -> ui.Ending {
  (ending, received) = terminal.full_screen(time_to_stop, screen => with ScreenIo = screen.io() {
    ui.run(edit state, screen_options, (edit draft, edit provider) => with ui.View = edit provider {
      view.show(edit draft.app)
      autosave(path, edit draft)
    })
  })

  // If a signal stopped the program, it exits by that signal once main has returned.
  if received is some(signal) { Signals.exit_with_signal(signal) }
  ending
}

fn complain(message: Str) -> u8 { io.report(1, "breakdown: {system.unquoted_line(message)}") }

fn print_lists(path: Path) -> u8 {
  claim never uses files except [storage.open]
  claim before io.write_stdout(text) {
    last storage.open(file) returned (_, some(opened))
      and file == path
      and text == sheets.printout(opened).bytes
  }

  claim if result == 0 { io.write_stdout returned _ }

  (_, found) = storage.open(path) catch e { return complain(e.message) }
  saved = found else return complain("{path.display()}: no such file")
  io.write_stdout(sheets.printout(saved)) catch e { return complain("output was lost: {e}") }
  0
}

fn run_editor(path: Path) -> u8 {
  // The editor starts with the job that's in the file.
  claim before run_on_screen(_, first) {
    last storage.open(file) returned (_, read)
      and file == path
      and if read is some(job) { identical(first.app.job.value, job) }
  }

  // The file is opened just once, so someone else's change is never taken for the editor's own.
  claim storage.open.calls.size <= 1

  // A file that can't be read is never written.
  claim before save_changes(_, _) { storage.open returned _ }

  // However the screen ends, the work is then saved or printed.
  claim after run_on_screen returned _ { save_or_print called }
  claim after run_on_screen failed _ { save_or_print called }
  claim before save_or_print(file, _) { file == path }
  claim if save_or_print returned false { result == 1 }

  (opened, found) = storage.open(path) catch e { return complain(e.message) }
  is_new = found is none
  var state = State { app: App(found else Job.blank()), storage: opened }
  if is_new {
    state.app.notice = :done("This is a new file. It's saved at your first change.")
  }

  code = exit_code(run_on_screen(path, edit state)) catch e {
    complain("can't use the terminal: {e}")
  }

  if save_or_print(path, edit state) { code } else { 1 }
}

table exit_code(ending: ui.Ending) -> u8 {
  :quit        => 0
  :interrupted => 130  // as a shell reports Ctrl-C
}

fn needs_last_save(path: Path, app: App) -> Bool {
  match app.save_state {
    :unchanged => false
    :waiting | :failed(_) => true
    // The file may have been deleted or replaced since. Another save then brings it back, or says
    // why it can't.
    :saved => not storage.holds(path, app.job.value)
  }
}

// Returns whether the job is saved. If it isn't, it has been printed.
fn save_or_print(path: Path, edit state: State) -> Bool {
  claim before Storage.save(_, file, job) {
    file == path and identical(job, (old state).app.job.value)
  }

  claim if (old state).app.save_state.is_unsaved() and not Storage.save returned _ {
    not result and any Console.print(text) returned _ { text == (old state).app.job.to_json() }
  }

  // After a change, an earlier save isn't enough to end quietly: the file has to hold the job now.
  claim if (old state).app.save_state is not :unchanged and result {
    Storage.save returned _ or any io.read(file, _) returned found {
      file == path and found == (old state).app.job.to_json().bytes
    }
  }

  claim if not result {
    any Console.print(text) returned _ { text == (old state).app.job.to_json() }
  }

  if not needs_last_save(path, state.app) { return true }
  problem = save_changes(path, edit state) else return true
  Console.print(state.app.job.to_json())
  _ = complain("your work is printed above, since it couldn't be saved: {problem}")
  false
}

fn main() -> u8 {
  options = cli.read<Options>("breakdown") catch e { return cli.report(e) }
  if options.print { print_lists(options.file.path()) } else { run_editor(options.file.path()) }
}
