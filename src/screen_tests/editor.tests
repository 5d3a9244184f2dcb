// The editor with no terminal, for tests to type into and read.
import extra/term_ui as ui
import /src/app { App }
import /src/demand { Count }
import /src/job { Job }
import /src/samples { bike, contents, example, small_bike }
import /src/view

pub const up = "\x1b[A"
pub const down = "\x1b[B"
pub const right = "\x1b[C"
pub const left = "\x1b[D"
pub const home = "\x1b[H"
pub const escape = "\x1b"

// Ctrl-U, which empties a field.
pub const clear = "\x15"

pub fn pasted(text: Str) -> Text { "\x1b[200~{text}\x1b[201~" }

// Runs of spaces in `screen` and `selected_row` become one, so that tests don't depend on widths.
pub data Editor { app: App, session: ui.Session, screen: Text = "", selected_row: Text = "" }

// Opening it, at 80 by 24

// Opens the editor on an order for three small bicycles.
pub fn Editor.new(stock: [(Size, Count)] = []) -> Editor {
  job = Job(small_bike(stock), 3) catch e { panic("{e}") }
  Editor.open(job.to_json())
}

pub fn Editor.open(file: [u8]) -> Editor {
  job = Job.from_json(file) catch e { panic("{e.reason}") }
  var editor = Editor { app: App(job), session: ui.Session.new((80, 24)) }
  editor.press("")
  editor
}

// Opens the example, selects an item on the Stock tab and types the keys.
pub fn Editor.on_example(name: Str, keys: Str) -> Editor {
  var editor = Editor.open(example)
  editor.press_on(name, keys)
  editor
}

// The example, once its whole shopping list has been delivered.
pub fn Editor.with_all_received() -> Editor {
  var editor = Editor.open(example)
  editor.press("P\r")
  editor
}

// The example, where the one finished cargo box now lacks a saddle, and so is stock to check.
pub fn Editor.with_saddle_in_box() -> Editor {
  var editor = Editor.open(example)
  editor.select("Saddle")
  editor.press("m")
  editor.select("Cargo box")
  editor.press("\r\r")
  editor
}

// Typing

pub fn Editor.press(edit self, keys: Str) {
  @session.send_keys(keys, uses_alt: false)
  var app = @app
  frame = @session.render((edit provider) => with ui.View = edit provider { view.show(edit app) })
  @app = app
  @screen = frame.text().lines().map(line => line.words().list().join(" ")).join("\n")
  @selected_row = ui.highlighted_text(frame).words().list().join(" ")
}

// Moves the cursor to the first row of this tab that has the item.
pub fn Editor.select(edit self, name: Str) {
  ids = if @app.tab is :tree { @app.rows.map(row => row.place.item) } else { @app.listed.value }
  at = ids.find_where(id => @app.job.parts.items[id].name == name) else panic("no row has {name}")
  @press(home + down.repeat(at))
}

// Selects the item on the tab with this key.
pub fn Editor.select_on(edit self, tab: Str, name: Str) {
  @press(tab)
  @select(name)
}

// Selects the item on the Stock tab, and types the keys.
pub fn Editor.press_on(edit self, name: Str, keys: Str) {
  @select_on("2", name)
  @press(keys)
}

// Reading the screen

pub fn Editor.shows(self, text: Str) -> Bool { @screen.contains(text) }

// Whether all of a text is on the screen, even if it's wrapped.
pub fn Editor.says(self, text: Str) -> Bool { @screen.replace("\n", " ").contains(text) }

pub fn Editor.costs(self, total: Str) -> Bool { @shows("Total cost: {total}\n") }

// Selects the item on the tab with this key, and returns its row.
pub fn Editor.row_on(edit self, tab: Str, name: Str) -> Text {
  @select_on(tab, name)
  @selected_row
}

// Returns the text in the dialog, with its lines joined up again.
pub fn Editor.dialog_text(self) -> Text {
  lines = @screen.lines()
  first = lines.find_where(line => line.contains("╭")) else panic("no dialog is open")
  last = lines.find_where(line => line.contains("╰")) else panic("the dialog is cut off")
  lines[first + 1..last]
    .map(line => line.cut_last_text("│").0.cut_last_text("│").1 else "")
    .join("")
    .words()
    .list()
    .join(" ")
}

// Reading the editor's state

// Returns the rows of this tab's sheet, whether or not they fit on the screen.
pub fn Editor.list(self) -> List<Text> {
  sheet = @app.tab.sheet else panic("the tree isn't a sheet")
  @app.listed.map(id => sheet.cells(@app.job.value, id).join(" "))
}

pub fn Editor.contents(self, name: Str) -> Text { contents(@app.job.parts, name) }

pub fn Editor.counts(self, names: [Str]) -> List<Int> {
  parts = @app.job.parts
  names.map(name => parts.items[parts.find(name) else panic("{name} isn't listed")].stock)
}

// The product's count, and the order.
pub fn Editor.count_and_order(self) -> (Int, Int) {
  (@app.job.parts.items[bike].stock, @app.job.order)
}

pub fn Editor.names_to_check(self) -> List<Text> {
  @app.job.parts.items.filter(item => item.to_check).map(item => item.name)
}

pub fn Editor.warning(self) -> Text? {
  :warned(_, warning) = try @app.notice else return none
  warning
}
