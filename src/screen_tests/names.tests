// Names that differ only in spaces or invisible characters.
import /src/breakdown { Item, Pack }
import /src/samples { example }
import ./editor { Editor, clear, pasted }

const two_spellings = `{"items": [{"name": "Bike", "contains": {}}, `
  + `{"name": "Bolt M6", "stock": 30}, {"name": "Bolt  M6", "stock": 7}]}`

const disguised_bolts: List<Text> = [
  "\u{feff}Bolt M6",
  "Bo\u{ad}lt M6",
  "Bolt\u{2060} M6",
  "Bolt M6\u{200d}",
  "Bolt M\u{200c}6",
]

// The example, and then two parts whose names couldn't be typed in today.
fn Editor.with_invisible_names() -> Editor {
  last = `"pack_price": 7.40}`
  more = `, {"name": "\u200b"}, {"name": "\ufeffBolt M6"}`
  Editor.open(example.replace(last, last + more))
}

test "a stray space doesn't make a second part" {
  var editor = Editor.open(example)
  items = editor.app.job.parts.items
  name = each("Bolt  M6", "Bolt\u{a0}M6", "Bolt M6\u{200b}")
  editor.select("Drivetrain")
  editor.press("a" + each(name, pasted(name)))
  expect editor.shows("Bolt M6 is already listed")
  editor.press("\t4\r")
  expect editor.app.job.parts.items == items
    and editor.selected_row.ends_with("Bolt M6 * 4 16 30 76 46")
  expect editor.costs("3,369.70")
}

test "a stray space doesn't free a name for renaming or pulling out" {
  var editor = Editor.open(example)
  editor.select("Saddle")
  editor.press(each("e{clear}", "g") + "bolt  m6\r")
  expect editor.shows("There's already an item called Bolt M6.") and editor.app.past.is_empty()
}

test "of two spellings in a file, the one spaced as typed is meant, or else the first" {
  var editor = Editor.open(two_spellings)
  (typed, listed, stock) = each(("bolt  m6", "Bolt  M6", 7), ("bolt   m6", "Bolt M6", 30))
  editor.press("a{typed}\r")
  expect editor.contents("Bike") == "1 {listed}" and editor.selected_row.ends_with(" {stock} 1 0")
}

test "both of two spellings in a file can be edited" {
  var editor = Editor.open(two_spellings)
  (id, name) = each((1, "Bolt M6"), (2, "Bolt  M6"))
  editor.press_on(name, "e\t\t\t7.40\r")
  item = editor.app.job.parts.items[id]
  expect item.name == name and item.kind == :part(Pack { price: 7.40 })
}

test "the edit form keeps the spaces in a name that can't be seen" {
  name = each("Bolt\u{a0}M6", "Bolt M6\u{200b}")
  var editor = Editor.open(two_spellings.replace("Bolt  M6", name))
  editor.press_on(name, "e\t9\r")
  expect editor.app.job.parts.items[2] == Item { name, kind: :part(Pack {}), stock: 9 }
}

test "an invisible character doesn't make a second part" {
  var editor = Editor.open(example)
  items = editor.app.job.parts.items
  name = each(disguised_bolts + ["\u{200e}Bolt M6"])
  editor.select("Drivetrain")
  editor.press("a{each(name, pasted(name))}\t4\r")
  expect editor.app.job.parts.items == items
    and editor.selected_row.ends_with("Bolt M6 * 4 16 30 76 46")
  expect editor.costs("3,369.70")
}

test "an invisible character doesn't free a name for renaming or pulling out" {
  var editor = Editor.open(example)
  editor.select("Saddle")
  editor.press(each("e{clear}", "g") + pasted(each(disguised_bolts)) + "\r")
  expect editor.shows("There's already an item called Bolt M6.") and editor.app.past.is_empty()
}

test "a new name that would show as blank is refused" {
  var editor = Editor.open(example)
  editor.select("Saddle")
  name = each("\u{200b}", "\u{feff} \u{2060}")
  editor.press(each("a", "A", "g", "e{clear}") + pasted(name) + "\r")
  expect editor.app.past.is_empty() and editor.shows("That name is blank.")
  expect not editor.shows("A new item")
}

test "a file with invisible names opens, and those items can be edited" {
  var editor = Editor.with_invisible_names()
  (id, name) = each((28, "\u{200b}"), (29, "\u{feff}Bolt M6"))
  editor.press_on(name, "e\t\t\t1.50\r")
  items = editor.app.job.parts.items
  expect items.size == 30 and items[id] == Item { name, kind: :part(Pack { price: 1.50 }) }
}

test "of names that look the same, the one spelled as typed is meant, or else the first" {
  var editor = Editor.with_invisible_names()
  (typed, id) =
    each(("Bolt M6", 27), ("\u{feff}Bolt M6", 29), ("Bolt M6\u{200d}", 27), ("\u{200b}", 28))
  editor.select("Drivetrain")
  editor.press("a\r")
  expect editor.shows("Type a name, on one line.")
  editor.press("{pasted(typed)}\r")
  expect editor.app.job.parts.items.size == 30 and editor.app.selected_item() == id
}
