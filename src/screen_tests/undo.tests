// Undo and redo.
import /src/samples { bolt, example }
import ./editor { Editor, down }

test "undo goes back a change at a time, to where it was made, and redo returns" {
  var editor = Editor()
  editor.press("{down}s7\r4o5\ruu")
  expect editor.shows("Undone: Counted 7 × Bolt.")
    and editor.selected_row.contains("Bolt * 6 10 0 30 30")
  editor.press("u")
  expect editor.shows("nothing to undo")
  editor.press("rr")
  expect editor.app.job.order == 5 and editor.app.job.parts.items[bolt].stock == 7
}

test "undo and redo bring back the rows of the shopping list" {
  var editor = Editor()
  editor.press("4s6\r")
  expect not editor.shows("Axle 6")
  editor.press("u")
  expect editor.selected_row == "Axle 6 0 6 6 1 43.50"
  editor.press("r")
  expect not editor.shows("Axle 6")
}

test "a new change drops what could have been redone" {
  var editor = Editor()
  editor.press("o5\ruo6\rr")
  expect editor.shows("nothing to redo") and editor.app.job.order == 6
}

test "a form that changes nothing leaves undo and redo as they were" {
  var editor = Editor.open(example)
  editor.press("o8\ru")
  editor.select("Saddle")
  editor.press(each("\r\r", "s\r", "o\r", "n\r", "s0\r", "o5\r", "n1\r", "e\t0\t1\t34\r"))
  expect editor.app.dialog is none
    and editor.app.past.is_empty()
    and editor.shows("Nothing changed.")
  editor.press("r")
  expect editor.shows("Order: 8 × Cargo bicycle Total cost: 6,945.90")
}
