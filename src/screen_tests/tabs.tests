// The tabs, their keys and the help.
import /src/samples { bolt, example, hub, wheel }
import ./editor { Editor, down, escape, up }

test "the tabs show the stock, what to assemble and what to buy" {
  var editor = Editor([(wheel, 1), (hub, 2), (bolt, 3)])
  expect editor.shows("Order: 3 × Bike Total cost: 977.75")
  editor.press("2")
  expect editor.shows("Bolt 10 3 10 2.00")
  editor.press("\t")
  expect editor.shows("Hub 5 2 3\nWheel 6 1 5\nBike 3 0 3")
  editor.press("4")
  expect editor.shows("Bolt 24 3 21 3 10 6.00")
}

test "the selected item stays selected on another tab" {
  var editor = Editor()
  editor.press("4{down}{down}{up}2")
  expect editor.selected_row == "Bolt 10 0 10 2.00"
}

test "the order and the stock counts change the lists at once" {
  var editor = Editor()
  editor.press("o10\r4{down}")
  expect editor.shows("Order: 10 × Bike") and editor.selected_row == "Bolt 100 0 100 10 10 20.00"
  editor.press("s45\r")
  expect editor.shows("Counted 45 × Bolt.") and editor.selected_row == "Bolt 100 45 55 6 10 12.00"
  editor.press("s100\r")
  expect editor.selected_row.starts_with("Frame")
}

test "a key does only what its tab says, to what's selected there" {
  var editor = Editor()
  editor.press("{down}{down}d4{down}d")
  expect editor.app.notice is none
  editor.press("3x")
  expect editor.app.past.size == 1
    and editor.app.notice is none
    and editor.selected_row.starts_with("Hub")
  editor.press("\r")
  expect editor.shows("Edit Hub")
}

test "the help fits an ordinary terminal, and takes the keys while it's open" {
  var editor = Editor()
  editor.press("{down}?d")
  expect editor.shows("Quit (changes are saved)") and editor.shows("all of its uses together.")
  editor.press("q")
  expect not editor.shows("Anywhere")
    and not editor.session.has_quit()
    and editor.app.past.is_empty()
}

test "the keys that record work are in the help, and in the footer of every tab" {
  var editor = Editor.open(example)
  editor.press(each("1", "2", "3", "4"))
  expect editor.screen.trim().ends_with(
    "\np receive part P receive all b record build h hand over t take apart\n"
      + "1-4 tabs o order s stock e edit u undo r redo ? help q quit"
  )
  editor.press("?")
  expect editor.dialog_text().contains(
    "p Receive a bought part P Receive the whole Buy list "
      + "b Record a build h Hand over finished products "
      + "t Take finished assemblies apart, one level down"
  )
}

test "Assemble lists the deepest level first, and each level in order of name" {
  var editor = Editor.open(example)
  editor.select("Rear wheel")
  editor.press(down.repeat(3) + "gHub kit\r3")
  expect editor.contents("Hub kit") == "36 Spoke" and editor.costs("3,369.70")
  expect editor.app.listed.map(id => editor.app.job.parts.items[id].name).join(", ")
    == "Hub kit, Brake set, Cargo box, Drivetrain, Frame set, Front wheel, Rear wheel, Cargo bicycle"
}

test "the line under the table says so if the item is the product, or isn't used" {
  var editor = Editor.open(example)
  expect editor.shows("\nCargo bicycle is the finished product.\n")
  editor.select("Brake set")
  editor.press("x{escape}")
  editor.select_on("2", "Brake set")
  expect editor.shows("\nBrake set isn't in any assembly.\n")
}
