// Filling in a form, correcting it and canceling it.
import /src/samples { bolt, bought }
import ./editor { Editor, clear, down, escape }

test "an item's name, pack size and price are edited together" {
  var editor = Editor()
  editor.press("4{down}e{clear}Screw\t\t25\t4.2\r")
  expect editor.selected_row == "Screw 30 0 30 2 25 8.40"
  editor.press("e\t\t\t-\r")
  expect editor.selected_row == "Screw 30 0 30 2 25 no price" and editor.shows("+ 1 unpriced part")
}

test "editing an item keeps whatever isn't retyped" {
  var editor = Editor([(bolt, 3)])
  editor.press("{down}2e{clear}Écrou 車\r")
  expect editor.selected_row == "Écrou 車 10 3 10 2.00"
  editor.press("e\t8\r")
  expect editor.selected_row == "Écrou 車 10 8 10 2.00"
  editor.press("s\ro\r")
  expect editor.selected_row == "Écrou 車 10 8 10 2.00" and editor.app.job.order == 3
}

test "a refused answer stays to be corrected, and Esc changes nothing" {
  var editor = Editor()
  editor.press("o2q\r")
  expect editor.shows("How many has to be a whole number") and not editor.session.has_quit()
  editor.press(clear)
  expect not editor.shows("has to be")
  editor.press("9223372036854775807\r")
  expect editor.shows("more of Wheel than can be counted")
  editor.press(escape)
  expect editor.app.dialog is none and editor.app.job.order == 3
}

test "Esc drops answers that would have been accepted" {
  var editor = Editor()
  editor.press("{down}" + each("o9", "s9", "e9", "n9", "aNut", "gKit"))
  expect editor.app.dialog is not none
  editor.press(escape)
  expect editor.app.dialog is none and editor.app.past.is_empty()
}

test "editing one item leaves the others alone, and none of them to check" {
  var editor = Editor.on_example("Cargo bicycle", "s2\r")
  before = editor.app.job.parts
  saddle = before.find("Saddle") else panic("it's in the example")
  editor.press_on("Saddle", "e{clear}Seat\t\t\t40\r")
  var items = copy before.items
  items[saddle] = bought("Seat", 1, 40.00)
  expect editor.app.job.parts.items == items and editor.app.job.parts.lines == before.lines
  expect editor.names_to_check().is_empty() and editor.costs("1,255.60")
  expect editor.row_on("3", "Cargo bicycle") == "Cargo bicycle 5 2 3"
  expect editor.row_on("4", "Seat") == "Seat 3 0 3 3 1 120.00"
}

test "a form says what its answers will do" {
  (key, note) = each(
    ("p", "A pack holds 100. Both are added to the 120 on the shelf."),
    ("h", "On the shelf: 0. On order: 5. Both go down."),
    ("o", "Finished ones on the shelf count toward it."),
    ("e", "The price is for a whole pack. Type - for none."),
  )
  expect Editor.on_example("Spoke", key).dialog_text().contains(" {note} Enter confirm")
}
