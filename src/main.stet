// breakdown FILE
//
// Edits the parts breakdown in FILE, or prints its lists.
import cli
import io
import screen_io { ScreenIo }
import system
import terminal
import extra/term_ui as ui
import ./app { App }
import ./job { Job }
import ./sheets
import ./storage
import ./view

// Edits a breakdown of assemblies and parts, and lists what to assemble and buy for an order.
data Options {
  file: cli.File,
  print: Bool,  // print the two lists, and don't open the editor
}

Options is cli.Cli { file as "FILE" }

// How long the program has to finish after a signal such as SIGTERM.
const time_to_stop = 5s

// With the mouse off, the terminal can select a list for copying.
const screen_options = ui.Options { uses_mouse: false, uses_alt: false }

// Takes over the terminal, runs the view until it ends, and then puts the terminal back.
fn run_on_screen(edit app: App) -> ui.Ending {
  (ending, received) = terminal.full_screen(time_to_stop, screen => with ScreenIo = screen.io() {
    ui.run(edit app, screen_options, (edit draft, edit provider) => with ui.View = edit provider {
      view.show(edit draft)
    })
  })

  // If a signal stopped the program, it exits by that signal once main has returned.
  if received is some(signal) { Signals.exit_with_signal(signal) }
  ending
}

fn complain(message: Str) -> u8 { io.report(1, "breakdown: {system.unquoted_line(message)}") }

fn print_lists(path: Path) -> u8 {
  (_, found) = storage.open(path) catch e { return complain(e.message) }
  saved = found else return complain("{path.display()}: no such file")
  io.write_stdout(sheets.printout(saved)) catch e { return complain("output was lost: {e}") }
  0
}

fn run_editor(path: Path) -> u8 {
  (_, found) = storage.open(path) catch e { return complain(e.message) }
  var app = App(found else Job.blank())
  ending = run_on_screen(edit app) catch e { return complain("can't use the terminal: {e}") }
  match ending {
    :quit => 0
    :interrupted => 130  // as a shell reports Ctrl-C
  }
}

fn main() -> u8 {
  options = cli.read<Options>("breakdown") catch e { return cli.report(e) }
  if options.print { print_lists(options.file.path()) } else { run_editor(options.file.path()) }
}
