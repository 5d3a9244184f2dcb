// The tab that shows the tree.
part of view

// "Each" is for one line. The columns after it are for the item, in all of its branches together.
const tree_headings: List<Text> = ["Item", "Each", "Per product", "On shelf", "Needed", "Short"]

// Rows that are deeper than this show their depth as a number, to leave room for the name.
const deepest_indent = 8

const picked = Style { color: :magenta, bold: true }

table glyph(shape: Shape) -> Str {
  :part             => " "
  :open             => "▾"
  :closed or :empty => "▸"
}

fn tree_table(edit app: App) {
  app.cursor = ui.table_list(
    "tree",
    columns(tree_headings),
    app.rows.size,
    app.cursor,
    (at, column) => {
      if column == 0 {
        name_cell(app, app.rows[at])
      } else {
        number_cell(app.job.value, app.rows[at], column)
      }
    },
  )
}

fn name_cell(app: App, row: Row) {
  indent: Text = if row.depth <= deepest_indent {
    "│ ".repeat(row.depth)
  } else {
    "│ ".repeat(deepest_indent) + "({row.depth}) "
  }

  name = "{glyph(row.shape)} {app.job.parts.items[row.place.item].name}"
  is_picked = app.is_picked(row.place)
  var runs: List<Run> = [
    Run { text: indent, style: faint },
    Run {
      text: name,
      style: if is_picked { picked } else { Style { bold: row.shape is not :part } },
    },
  ]
  if is_picked { runs.push(Run { text: " ✓", style: picked }) }
  if row.is_shared { runs.push(Run { text: " *", style: faint }) }
  if row.shape is :empty { runs.push(Run { text: " (empty)", style: caution }) }
  ui.styled_text(runs, wraps: false)
}

fn number_cell(job: Job, row: Row, column: Size) {
  item = row.place.item
  supply = job.plan.supplies[item]
  numbers: [Text; 5] = [
    row.quantity.with_commas(),
    job.parts.per_product[item].with_commas(),
    sheets.shelf_count(job.parts.items[item]),
    supply.needed.with_commas(),
    supply.short.with_commas(),
  ]
  is_short = column == numbers.size and supply.short > 0
  cell(numbers[column - 1], column, if is_short { caution } else { Style {} })
}

// While a line is being moved, the cursor chooses where to, and the keys that edit are off.
fn moving_keys(edit app: App, at: Size) {
  fold_keys(edit app)
  if ui.is_pressed(:enter) or ui.is_pressed(:char('m')) {
    app.start(:move(at, app.nearest_assembly()))
  }

  if ui.is_pressed(:escape) { app.picked = :nothing }
}

fn moving_line(app: App, at: Size) -> Text {
  items = app.job.parts.items
  line = app.job.parts.lines[at]
  target = items[app.nearest_assembly()].name
  "Moving {items[line.child].name} from {items[line.parent].name} into {target}."
}

fn fold_keys(edit app: App) {
  if ui.is_pressed(:right) { app.unfold() }
  if ui.is_pressed(:left) { app.fold() }
}

fn tree_keys(edit app: App) {
  fold_keys(edit app)
  if ui.is_pressed(:char(' ')) { app.toggle_pick() }
  if ui.is_pressed(:escape) { app.picked = :nothing }
  if ui.is_pressed(:char('g')) { app.group() }
  if ui.is_pressed(:char('m')) and app.line_at_cursor() is some(at) { app.picked = :to_move(at) }
  if ui.is_pressed(:char('x')) and app.line_at_cursor() is some(at) { app.start(:dissolve(at)) }
  if ui.is_pressed(:char('a')) { app.start(:add(app.nearest_assembly(), :part(Pack {}))) }
  if ui.is_pressed(:char('A')) { app.start(:add(app.nearest_assembly(), :assembly)) }
  if ui.is_pressed(:char('n')) and app.line_at_cursor() is some(at) { app.start(:set_quantity(at)) }
  if ui.is_pressed(:char('d')) and app.line_at_cursor() is some(at) { app.start(:remove(at)) }
}
