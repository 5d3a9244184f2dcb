// Adding, removing and deleting items.
import /src/samples { example }
import ./editor { Editor, down, home, left, up }

test "a subassembly is added, filled and changed" {
  var editor = Editor()
  editor.press("ALamp\t2\r")
  expect editor.selected_row.contains("Lamp (empty) 2 2 0 6 6")
  editor.press("aLens\raBol")
  expect editor.shows("A new item. Similar: Bolt")
  editor.press("t\t3")
  expect editor.shows("Bolt is already listed")
  editor.press("\rn4\r")
  expect editor.contents("Lamp") == "4 Bolt, 1 Lens" and editor.selected_row.contains("Bolt * 4 18")
}

test "a new item goes into the assembly at the cursor, with no stock and no price" {
  var editor = Editor()
  editor.press("{down}{down}{down}ATire\raValve\r2")
  expect editor.contents("Wheel") == "1 Hub, 36 Spoke, 1 Tire"
    and editor.contents("Tire") == "1 Valve"
  expect editor.selected_row == "Valve 2 0 1 no price" and editor.shows("+ 1 unpriced part")
}

test "adding to a closed assembly opens it" {
  var editor = Editor()
  editor.press("{down}{down}{down}{left}aRim\r")
  expect editor.contents("Wheel") == "1 Hub, 1 Rim, 36 Spoke"
    and editor.selected_row.contains("Rim")
}

test "a part is deleted only once it's been removed from the tree" {
  var editor = Editor()
  editor.press("d")
  expect editor.shows("That's the finished product.")
  editor.press("{down}{down}2d")
  expect editor.shows("Frame is still used in Bike.")
  editor.press("1d2{up}{up}{up}{up}{up}{up}{down}{down}{down}")
  expect editor.selected_row == "Frame unused 0 1 300.00"
  editor.press("d")
  expect editor.app.job.parts.find("Frame") is none
  editor.press("uu")
  expect editor.contents("Bike") == "6 Bolt, 1 Frame, 2 Wheel"
    and editor.selected_row.contains("Frame")
}

test "an item isn't deleted until there's none of it on the shelf" {
  var editor = Editor.open(example)
  editor.select("Brake set")
  editor.press("x")
  editor.press_on("Brake set", "d")
  expect editor.app.past.size == 1
  expect editor.says(
    "The shelf still has 3 × Brake set. First count 0 with s, or take them apart with t."
  )
  editor.press("t3\rd")
  expect editor.shows("Deleted Brake set.") and editor.costs("3,369.70")

  editor.select_on("1", "Frame")
  editor.press("d")
  editor.press_on("Frame", "d")
  expect editor.shows("The shelf still has 2 × Frame. First count 0 with s.\n")
  editor.press("s0\rd")
  expect editor.shows("Deleted Frame.") and editor.costs("2,529.70")

  // The other refusals come first.
  editor.press_on("Spoke", "d")
  expect editor.shows("Spoke is still used in Front wheel.")
  editor.press_on("Cargo bicycle", "s1\rd")
  expect editor.shows("The first item has to be the finished product")
}

test "after a deletion, no fold passes to another assembly, and undo brings the folds back" {
  var editor = Editor()

  // Lamp is listed just before Rack, so Rack takes its number when it's deleted.
  editor.press("ALamp\r{left}ARack\raNut\r{up}{up}aLens\r{left}{left}")
  expect editor.selected_row.contains("▸ Lamp") and editor.shows("▾ Rack")
  editor.press("d2{home}{down}{down}{down}{down}{down}")
  expect editor.selected_row.starts_with("Lamp unused")
  editor.press("d1")
  expect editor.app.job.parts.find("Lamp") is none and editor.shows("▾ Rack 1 1 0 3 3\n│ │ Nut")
  editor.press("uu")
  expect editor.selected_row.contains("▸ Lamp") and editor.shows("▾ Rack")
}
