// Receiving one part, or the whole shopping list.
import /src/samples { example }
import ./editor { Editor, escape }

test "a delivery offers the packs to buy, and adds what came to the count" {
  var editor = Editor.open(example)
  editor.select_on(each("1", "2", "4"), "Spoke")
  editor.press("p")
  expect editor.shows("Packs 2 ") and editor.shows("Loose pieces 0 ")
  editor.press("\r")
  expect editor.shows("Received 200 × Spoke, which makes 320.")
  editor.press("4")
  expect editor.counts(["Spoke"]) == [320] and editor.costs("3,313.70")
  expect not editor.shows("\nSpoke ")
  editor.press("up1\t30\r")
  expect editor.counts(["Spoke"]) == [250] and editor.costs("3,341.70")
  expect editor.row_on("4", "Spoke") == "Spoke 288 250 38 1 100 28.00"
}

test "a part that isn't on the shopping list is offered no packs, and none changes nothing" {
  var editor = Editor.on_example("Chain", "p")
  expect editor.shows("Packs 0 ")
  editor.press("\r")
  expect editor.shows("Nothing changed.") and editor.app.past.is_empty()
}

test "an assembly can't be received" {
  editor = Editor.on_example("Brake set", "p")
  expect editor.shows("Brake set is an assembly") and editor.app.dialog is none
  expect editor.app.past.is_empty()
}

test "the whole list is received once it's confirmed, as one step of undo" {
  var editor = Editor.open(example)
  before = editor.app.job
  editor.press(each("1", "2", "3", "4") + "P")
  expect editor.shows("17 parts, in whole packs.") and editor.shows("│ Total cost: 3,369.70 │")
  editor.press(escape)
  expect editor.app.dialog is none and editor.app.job == before
  editor.press("3")
  to_assemble = editor.list()
  editor.press("P\r")
  expect editor.shows("Received the shopping list of 17 parts.") and editor.app.dialog is none
  expect editor.counts(["Bolt M5", "Bolt M6", "Handlebar", "Chain"]) == [275, 80, 5, 6]
  expect editor.list() == to_assemble
  editor.press("4P")
  expect editor.list().is_empty() and editor.costs("0.00")
  expect editor.shows("There's nothing to buy.") and editor.app.dialog is none
  editor.press("u")
  expect editor.app.job == before and editor.app.past.is_empty()
}

test "parts with no price are received with the rest" {
  var editor = Editor.open(example)
  editor.press("aBell\rP")
  expect editor.shows("18 parts") and editor.shows("│ Total cost: 3,369.70 + 1 unpriced part │")
  editor.press("\r")
  expect editor.counts(["Bell"]) == [5] and editor.costs("0.00")
}
