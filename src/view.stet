// What the screen shows, and what each key does.
import unicode
import extra/term_ui as ui
import extra/tui { Key, Run, Style }
import ./app { App, Tab }
import ./breakdown { Pack }
import ./job { Job }
import ./outline { Row, Shape }
import ./prompts
import ./sheets { Sheet }

part tree_view

const strong = Style { bold: true }
const faint = Style { dim: true }
const good = Style { color: :green }
const caution = Style { color: :yellow }
const bad = Style { color: :red, bold: true }
const current_tab = Style { color: :cyan, bold: true, underline: true }

// The rows that messages leave for the header, the separators, the keys, and a table of three
// items.
const reserved_rows = 11

// This runs again after every key or timer, so change the state only inside a handler, such as
// `if ui.is_pressed(…)`.
pub fn show(edit app: App) {
  // A warning stays until Esc or the next notice, so that quick typing can't make it flash past.
  ui.intercept_keys(event => {
    if app.notice is not some(:warned(_, _)) or event is :key(:escape, _) { app.notice = none }
    false
  })

  ui.column(padding: (1, 0), () => ui.with_size((width, height) => {
    header(app)
    ui.separator()
    if app.tab.sheet is some(sheet) { sheet_table(edit app, sheet) } else { tree_table(edit app) }
    ui.separator()
    show_messages(messages(app), width, height - reserved_rows)
    footer(app)
  }))

  if app.picked is :to_move(at) { moving_keys(edit app, at) } else { editing_keys(edit app) }
  if ui.is_pressed(:char('q')) { ui.quit() }
  if ui.is_pressed(:char('?')) { app.shows_help = true }
  if app.shows_help { help_dialog(edit app) }
  form_dialog(edit app)
}

fn editing_keys(edit app: App) {
  tab_keys(edit app)
  if app.tab is :tree { tree_keys(edit app) }
  if ui.is_pressed(:char('o')) { app.start(:set_order) }
  if ui.is_pressed(:char('P')) { app.start(:receive_all) }
  if ui.is_pressed(:char('h')) { app.start(:hand_over) }
  if app.selected_item() is some(item) {
    if app.tab is :stock and ui.is_pressed(:char('d')) { app.start(:delete_item(item)) }
    if ui.is_pressed(:char('s')) { app.start(:count_stock(item)) }
    if ui.is_pressed(:char('e')) or ui.is_pressed(:enter) { app.start(:edit_item(item)) }
    if ui.is_pressed(:char('p')) { app.start(:receive(item)) }
    if ui.is_pressed(:char('b')) { app.start(:build(item)) }
    if ui.is_pressed(:char('t')) { app.start(:take_apart(item)) }
  }

  if ui.is_pressed(:char('u')) { app.undo() }
  if ui.is_pressed(:char('r')) { app.redo() }
}

fn footer(app: App) {
  if app.picked is :to_move(_) {
    ui.text("Put the cursor on the assembly that it should go into.", style: faint)
    ui.text("Enter move here  Esc cancel", style: faint)
  } else {
    ui.text(tab_help(app.tab), style: faint)
    ui.text(
      "p receive part  P receive all  b record build  h hand over  t take apart",
      style: faint,
    )
    ui.text("1-4 tabs  o order  s stock  e edit  u undo  r redo  ? help  q quit", style: faint)
  }
}

table tab_help(tab: Tab) -> Str {
  :tree     => "a/A add  n number  d remove  m move  Space mark  g group  x dissolve"
  :stock    => "d delete an unused item"
  :assemble => "Build from the top of this list down."
  :buy      => "Packs are the fewest that cover what's short."
}

// Returns the paragraphs that go between the table and the footer.
fn messages(app: App) -> List<Run> {
  var all = List<Run>()
  if app.save_state is :failed(problem) {
    all.push(Run { text: "NOT SAVED: {problem}", style: bad })
  }

  if app.picked is :to_move(at) {
    all + [Run { text: moving_line(app, at), style: picked }]
  } else {
    all + status(app) + to_check_notes(app)
  }
}

fn status(app: App) -> List<Run> {
  match app.notice {
    some(:done(text)) => [Run { text, style: good }]
    some(:warned(text, warning)) =>
      [Run { text, style: good }] + warning.lines().map(line => Run { text: line, style: caution })
    some(:refused(text)) => [Run { text, style: bad }]
    none => {
      uses = app.selected_item().map(item => sheets.uses_line(app.job.value, item))
      [Run { text: uses else "", style: Style {} }]
    }
  }
}

// These are apart from the status, so that no notice can hide them.
fn to_check_notes(app: App) -> List<Run> {
  var notes = List<Run>()
  if app.selected_item() is some(id)
      and sheets.to_check_line(app.job.parts.items[id]) is some(text) {
    notes.push(Run { text, style: caution })
  }

  if app.tab is :assemble | :buy and sheets.to_check_summary(app.job.value) is some(text) {
    notes.push(Run { text, style: caution })
  }

  notes
}

// If the paragraphs need more than `room` rows, the longest lose their middles. A paragraph's end
// is kept, since that says how many more items there are, or what to do.
fn show_messages(paragraphs: [Run], width: Size, room: Int) {
  wrapped = paragraphs.map(paragraph => tui.wrap([paragraph], width))
  var most_rows = max(room, 1)
  while most_rows > 1 and wrapped.sum(rows => min(rows.size, most_rows)) > room { most_rows -= 1 }

  for at, paragraph in paragraphs {
    if wrapped[at].size <= 1 or most_rows == 1 {
      ui.label(paragraph.text, style: paragraph.style)
    } else if wrapped[at].size <= most_rows {
      ui.text(paragraph.text, style: paragraph.style)
    } else {
      for row in wrapped[at].first_items(most_rows - 1) { ui.styled_text(row) }
      ui.label(unicode.truncate_start(paragraph.text, width), style: paragraph.style)
    }
  }
}

const help = """
  Anywhere
    1-4, Tab  Choose a tab            o     Set the number to build
    s         Count the item's stock  e     Edit its name, pack and price
    u, r      Undo and redo           q     Quit (changes are saved)
    p         Receive a bought part   P     Receive the whole Buy list
    b         Record a build          h     Hand over finished products
    t         Take finished assemblies apart, one level down

  Change the design, in the tree
    a, A      Add a part, or an assembly, at the cursor
    n, d      Change the number on this line, or remove the line
    ←, →      Close and open an assembly

  Regroup, which keeps the number of each part per product
    m         Move some or all of this line into another assembly
    Space, g  Mark lines, and pull them out into a new subassembly
    x         Dissolve this subassembly into its parent

  * marks an item that's in several assemblies. It has one stock count,
  and every column but Each covers all of its uses together.
  """

fn help_dialog(edit app: App) {
  ui.dialog("help", "Keys (Esc closes)", width: :fixed(78), () => ui.column(padding: (1, 0), () => {
    for line in help.lines() { ui.label(line) }
    for key in [Key.escape, :enter, :char('?'), :char('q')] {
      if ui.is_pressed(key) { app.shows_help = false }
    }
  }))
}

fn form_dialog(edit app: App) {
  edit dialog = app.dialog else return
  hint = prompts.hint_for(dialog.command, app.job.parts, dialog.form)
  var is_submitted = false, is_canceled = false
  ui.dialog(
    "form",
    copy dialog.form.title,
    width: :fixed(60),
    () => ui.column(padding: (1, 0), () => {
      for edit field in dialog.form.fields {
        ui.row(() => {
          ui.label(field.question.label, width: :fixed(16))
          if ui.text_input(field.question.name, edit field.typed, placeholder: field.usual) {
            is_submitted = true
          }
        })
      }

      // A refusal is about the answers as they were.
      if ui.has_changed("answers", dialog.form.fields.map(field => field.typed).join("\n")) {
        dialog.problem = ""
      }

      ui.label("")
      if dialog.form.note is some(note) { ui.text(note) }
      if hint is some(text) and text != dialog.problem { ui.text(text) }
      if not dialog.problem.is_empty() { ui.text(dialog.problem, style: bad) }
      if dialog.form.fields.is_empty() {
        ui.label("Enter confirm  Esc cancel", style: faint)
        if ui.is_pressed(:enter) { is_submitted = true }
      } else {
        ui.label("Enter confirm  Tab next field  Esc cancel", style: faint)
      }

      if ui.is_pressed(:escape) { is_canceled = true }
    }),
  )

  if is_submitted { app.submit() }
  if is_canceled { app.dialog = none }
}

fn header(app: App) {
  ui.row(gap: 2, () => {
    ui.label(sheets.order_line(app.job.value), style: strong, width: :fill)
    ui.label(sheets.total_line(app.job.value), style: strong)
  })

  ui.row(
    gap: 3,
    () => for at, tab in Tab.all {
      ui.label("{at + 1} {tab.title}", style: if tab == app.tab { current_tab } else { faint })
    },
  )
}

fn tab_keys(edit app: App) {
  for at, tab in Tab.all {
    if ui.is_pressed(:char("1234".char_list()[at])) { app.switch_to(tab) }
  }

  if ui.is_pressed(:tab) { app.switch_to(Tab.all[(Int(app.tab) + 1) % Tab.all.size]) }
}

// The name takes the room that the numbers leave.
fn columns(headings: [Text]) -> List<ui.TableColumn> {
  var all = headings.map(title => ui.TableColumn { title, width: :fit, align: :right })
  all[0] = ui.TableColumn { title: headings[0] }
  all
}

fn sheet_table(edit app: App, sheet: Sheet) {
  if app.listed.is_empty() {
    ui.label(sheet.when_empty())
    return ui.spacer()
  }

  headings = sheet.headings()
  app.selected = ui.table_list(
    sheet.name,
    columns(headings),
    app.listed.size,
    app.selected,
    (row, column) => {
      cell(sheet.cells(app.job.value, app.listed[row])[column], column)
    },
  )
}

fn cell(text: Str, column: Size, style: Style = Style {}) {
  if column == 0 {
    ui.label(text, style: style)
  } else {
    ui.label(" {text}", style: style, align: :right)
  }
}
