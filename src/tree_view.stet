// The tab that shows the tree.
part of view

// "Each" is for one line. The columns after it are for the item, in all of its branches together.
const tree_headings: List<Text> = ["Item", "Each", "Per product", "On shelf", "Needed", "Short"]

// Rows that are deeper than this show their depth as a number, to leave room for the name.
const deepest_indent = 8

table glyph(shape: Shape) -> Str {
  :part             => " "
  :open             => "▾"
  :closed or :empty => "▸"
}

fn tree_table(edit app: App) {
  app.cursor = ui.table_list(
    "tree",
    columns(tree_headings),
    app.rows.size,
    app.cursor,
    (at, column) => {
      if column == 0 {
        name_cell(app, app.rows[at])
      } else {
        number_cell(app.job.value, app.rows[at], column)
      }
    },
  )
}

fn name_cell(app: App, row: Row) {
  indent: Text = if row.depth <= deepest_indent {
    "│ ".repeat(row.depth)
  } else {
    "│ ".repeat(deepest_indent) + "({row.depth}) "
  }

  name = "{glyph(row.shape)} {app.job.parts.items[row.place.item].name}"
  var runs: List<Run> = [
    Run { text: indent, style: faint },
    Run { text: name, style: Style { bold: row.shape is not :part } },
  ]
  if row.is_shared { runs.push(Run { text: " *", style: faint }) }
  if row.shape is :empty { runs.push(Run { text: " (empty)", style: caution }) }
  ui.styled_text(runs, wraps: false)
}

fn number_cell(job: Job, row: Row, column: Size) {
  item = row.place.item
  supply = job.plan.supplies[item]
  numbers: [Int; 5] = [
    row.quantity,
    job.parts.per_product[item],
    job.parts.items[item].stock,
    supply.needed,
    supply.short,
  ]
  is_short = column == numbers.size and supply.short > 0
  cell(numbers[column - 1].with_commas(), column, if is_short { caution } else { Style {} })
}

fn tree_keys(edit app: App) {
  if ui.is_pressed(:right) { app.unfold() }
  if ui.is_pressed(:left) { app.fold() }
  if ui.is_pressed(:char('a')) { app.start(:add(app.nearest_assembly(), :part(Pack {}))) }
  if ui.is_pressed(:char('A')) { app.start(:add(app.nearest_assembly(), :assembly)) }
  if ui.is_pressed(:char('n')) and app.line_at_cursor() is some(at) { app.start(:set_quantity(at)) }
  if ui.is_pressed(:char('d')) and app.line_at_cursor() is some(at) { app.start(:remove(at)) }
}
