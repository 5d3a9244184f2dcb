// breakdown FILE
//
// Edits the parts breakdown in FILE, or prints its lists.
import cli
import io
import screen_io { ScreenIo }
import system
import terminal
import extra/term_ui as ui
import ./app { App }
import ./sheets
import ./storage
import ./view

// Edits a breakdown of assemblies and parts, and lists what to assemble and buy for an order.
data Options {
  file: cli.File,
  print: Bool,  // print the two lists, and don't open the editor
}

Options is cli.Cli { file as "FILE" }

// How long the program has to finish after a signal such as SIGTERM.
const time_to_stop = 5s

// Takes over the terminal, runs the view until it ends, and then puts the terminal back.
fn run_on_screen(edit app: App) -> ui.Ending {
  (ending, received) = terminal.full_screen(time_to_stop, screen => with ScreenIo = screen.io() {
    ui.run(edit app, (edit draft, edit provider) => with ui.View = edit provider {
      view.show(edit draft)
    })
  })

  // If a signal stopped the program, it exits by that signal once main has returned.
  if received is some(signal) { Signals.exit_with_signal(signal) }
  ending
}

fn complain(message: Str) -> u8 { io.report(1, "breakdown: {system.unquoted_line(message)}") }

fn print_lists(path: Path) -> u8 {
  (_, found) = storage.open(path) catch e { return complain(e.message) }
  saved = found else return complain("{path.display()}: no such file")
  io.write_stdout(sheets.printout(saved)) catch e { return complain("output was lost: {e}") }
  0
}

fn main() -> u8 {
  options = cli.read<Options>("breakdown") catch e { return cli.report(e) }
  if options.print { return print_lists(options.file.path()) }

  var app = App.new()
  ending = run_on_screen(edit app) catch e {
    return io.report(1, "program: can't use the terminal: {e}")
  }

  // Save the user's work however it ended, but act on what they chose only after a quit.
  match ending {
    :quit => 0
    :interrupted => 130  // as a shell reports Ctrl-C
  }
}
