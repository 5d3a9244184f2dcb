// The tree's rows and folds.
import extra/term_ui as ui
import /src/app { App }
import /src/job { Job }
import /src/samples { Sketch, Small, bike, bolt, count_in, wheel }
import ./editor { Editor, down, left, right }

test "the tree shows each line, and a shared part's totals in both of its branches" {
  var editor = Editor([(wheel, 1), (bolt, 3)])
  expect editor.shows("▾ Wheel 2 2 1 6 5\n│ │ ▾ Hub 1 2 0 5 5")
  expect editor.shows("Bolt * 6 10 3 28 25") and editor.shows("Bolt * 2 10 3 28 25")
  editor.press(down)
  expect editor.shows("Bolt: 6 in each Bike, 2 in each Hub.")
}

test "the tree shows each item's own numbers" (sketch: Sketch, order: Small) {
  job = Job(sketch.breakdown(), order)
  var editor = Editor { app: App(job), session: ui.Session.new((100, 40)) }
  editor.press("")
  for line in job.parts.lines {
    if count_in(job.parts, bike, line.parent) == 0 { continue }
    item = job.parts.items[line.child]
    needed = job.plan.supplies[line.child].needed
    numbers: List<Text> = [
      line.quantity.with_commas(),
      count_in(job.parts, bike, line.child).with_commas(),
      if item.to_check { "{item.stock}?" } else { "{item.stock}" },
      needed.with_commas(),
      (if item.to_check { needed } else { max(needed - item.stock, 0) }).with_commas(),
    ]
    ending = " " + numbers.join(" ")
    expect editor.screen.lines().any(row => row.contains(item.name) and row.ends_with(ending))
  }
}

test "the tree shows a large quantity in full" (more: u16) {
  var editor = Editor()
  quantity = 1000 + Int(more)
  editor.press("{down}{down}n{quantity}\r")
  each_one = quantity.with_commas()
  in_three = (3 * quantity).with_commas()
  expect editor.selected_row == "│ Frame {each_one} {each_one} 0 {in_three} {in_three}"
}

test "a row is indented once for each level, and below the eighth it shows its depth" {
  var editor = Editor()
  for depth in 1..=11 {
    editor.press("AKit {depth}\r")
    indent = "│ ".repeat(min(depth, 8)) + if depth > 8 { "({depth}) " } else { "" }
    expect editor.selected_row.starts_with("{indent}▸ Kit {depth} ")
  }
}

test "the arrows fold the tree and step through it" {
  var editor = Editor()
  editor.press("{down}{down}{down}{right}{right}")
  expect editor.selected_row.contains("Axle")
  editor.press("{left}{left}")
  expect editor.selected_row.contains("▸ Hub") and not editor.shows("Axle")
  editor.press(right)
  expect editor.selected_row.contains("▾ Hub") and editor.shows("Axle")
}

test "the left arrow steps out past the rows beside it" {
  var editor = Editor()
  editor.press("{down}{down}{left}")
  expect editor.selected_row.contains("Bike")
}
