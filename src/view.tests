// A Session runs the view with no terminal.
import ./job { Job }
import ./samples { bolt, hub, small_bike, wheel }

const up = "\x1b[A"
const down = "\x1b[B"

type Editor { app: App, session: ui.Session, screen: Text = "", cursor: Text = "" }

// Opens the editor on an order for three bicycles.
fn Editor.new(stock: [(Size, Size)] = []) -> Editor {
  job = Job(small_bike(stock.map(((id, count)) => (id, count))), 3) catch e { panic("{e}") }
  var editor = Editor { app: App(job), session: ui.Session.new((80, 24)) }
  editor.press("")
  editor
}

// Types the keys. Runs of spaces on the screen become one, so that tests don't depend on widths.
fn Editor.press(edit self, keys: Str) {
  @session.send_keys(keys, uses_alt: false)
  var app = @app
  frame = @session.render((edit provider) => with ui.View = edit provider { show(edit app) })
  @app = app
  @screen = frame.text().lines().map(line => line.words().list().join(" ")).join("\n")
  @cursor = ui.highlighted_text(frame).words().list().join(" ")
}

fn Editor.shows(self, text: Str) -> Bool { @screen.contains(text) }

test "the tabs show the stock, what to assemble and what to buy" {
  var editor = Editor([(wheel, 1), (hub, 2), (bolt, 3)])
  expect editor.shows("Order: 3 × Bike Total cost: 977.75")
  editor.press("1")
  expect editor.shows("Bolt 10 3 10 2.00")
  editor.press("\t")
  expect editor.shows("Hub 5 2 3\nWheel 6 1 5\nBike 3 0 3")
  editor.press("3")
  expect editor.shows("Bolt 24 3 21 3 10 6.00")
}

test "the selected item stays selected on another tab" {
  var editor = Editor()
  editor.press("3{down}{down}{up}1")
  expect editor.cursor == "Bolt 10 0 10 2.00"
}
