// Recording builds and handovers.
import /src/samples { example }
import ./editor { Editor, down, escape, home, left }

fn Editor.has_empty_lists(edit self) -> Bool {
  @press("3")
  is_assembled = @shows("Nothing to assemble.")
  @press("4")
  is_assembled and @shows("Nothing to buy.")
}

test "a build offers the number to assemble, and is refused whole if a part is short" {
  var editor = Editor.open(example)
  editor.select_on(each("1", "2", "3"), "Brake set")
  editor.press("b")
  expect editor.shows("Built 7 ") and editor.shows("from the shelf: 2 ")
  editor.press("\r")
  expect editor.shows("Missing: 5 × Brake caliper.") and editor.app.past.is_empty()
  editor.press("2\r")
  expect editor.shows("Built 2 × Brake set, which makes 5.") and editor.warning() is none
  expect editor.counts(["Brake set", "Brake caliper", "Brake rotor", "Bolt M5"]) == [5, 0, 8, 59]
  expect editor.row_on("3", "Brake set") == "Brake set 10 5 5" and editor.costs("3,369.70")
}

test "a refused build names the first eight short parts, and counts the rest" {
  editor = Editor.on_example("Cargo bicycle", "b5\r")
  expect editor.dialog_text().contains(
    "Missing: 109 × Bolt M5, 26 × Bolt M6, 5 × Brake caliper, 12 × Corner bracket, 4 × Crankset, "
      + "2 × Frame, 2 × Front hub, 5 × Gear hub, and 9 more."
  )
  expect editor.app.past.is_empty()
}

test "one build of the order leaves the same counts as one for each row of Assemble" {
  var at_once = Editor.with_all_received(), by_rows = Editor.with_all_received()
  at_once.press("b\r")
  var editor = Editor.open(at_once.app.job.to_json())
  expect editor.counts(["Cargo bicycle", "Bolt M5", "Bolt M6", "Spoke", "Handlebar"])
    == [5, 91, 24, 32, 1]
  expect editor.app.job.parts.items.count(item => item.kind is :assembly and item.stock > 0) == 1
  expect editor.has_empty_lists()

  by_rows.press("3{home}" + "b\r".repeat(7))
  expect by_rows.app.job == editor.app.job and by_rows.app.past.size == 8
}

test "a build's form shows the most, and what the typed number would make along the way" {
  var editor = Editor.with_all_received()
  editor.press("b")
  expect editor.shows("Built 5 ") and editor.shows("from the shelf: 5 ")
  expect editor.dialog_text().contains(
    "along the way: 7 × Brake set, 4 × Cargo box, 5 × Drivetrain, 4 × Frame set, "
      + "3 × Front wheel, 5 × Rear wheel."
  )
  editor.press("0")
  expect editor.shows("along the way: nothing.")
  editor.press("x")
  expect editor.shows("Built has to be a whole number") and editor.shows("from the shelf: 5 ")
}

test "an assembly with no bought part at any depth has no limit" {
  var editor = Editor()
  editor.press("AKit\r")
  for number in reverse 1..=10 { editor.press("APiece {number.zero_pad(2)}\t2\r{left}") }
  editor.press("b")
  expect editor.shows("from the shelf: no limit")
  expect editor.dialog_text().contains("way: 6 × Piece 01, 6 × Piece 02, ")
  expect editor.dialog_text().contains("6 × Piece 08, and 2 more.")
  editor.press("1000\r")
  expect editor.counts(["Kit", "Piece 01"]) == [1000, 0]
}

test "a part is counted over the product and the subassemblies built along the way" {
  var editor = Editor.with_all_received()
  editor.press_on("Bolt M6", "s55\r")
  editor.press_on("Cargo bicycle", "b\r")
  expect editor.shows("Missing: 1 × Bolt M6.") and editor.shows("from the shelf: 4 ")
  editor.press("1")
  expect editor.dialog_text().contains("along the way: 1 × Drivetrain, 1 × Rear wheel.")
  editor.press("\r")
  expect editor.counts(["Bolt M6", "Frame set", "Brake set", "Frame"]) == [47, 0, 1, 4]
}

test "an assembly to check is built only along the way, and its own stock stays as it was" {
  var editor = Editor.with_saddle_in_box()
  editor.press("P\r")
  editor.press_on("Cargo box", "b")
  expect editor.shows("Cargo box is marked to check, so count it first")
    and editor.app.dialog is none
  editor.press_on("Cargo bicycle", "b5")
  expect editor.dialog_text().contains(" 5 × Cargo box,")
  editor.press("\r")
  expect editor.counts(["Cargo bicycle", "Saddle", "Plywood panel"]) == [5, 0, 0]
  expect editor.row_on("2", "Cargo box") == "Cargo box 1 1?"
}

test "a build that leaves more to buy comes with a warning and the new total" {
  var editor = Editor.with_all_received()
  editor.press_on("Front hub", "p1\r")
  editor.press_on("Front wheel", "b")
  expect editor.shows("Built 3 ")
  editor.press("4\r4")
  expect editor.counts(["Front wheel", "Spoke"]) == [6, 176]
  expect editor.shows("That leaves more to buy. Total cost: 28.00")
  expect editor.list() == ["Spoke 180 176 4 1 100 28.00"]
}

test "a bought part can't be built, and building none changes nothing" {
  var editor = Editor.on_example("Spoke", "b")
  expect editor.shows("Spoke is a bought part") and editor.app.dialog is none
  editor.press_on("Cargo bicycle", "b0\r")
  expect editor.shows("Nothing changed.") and editor.app.past.is_empty()
}

test "a handover takes from the count and the order, which stops at 0" {
  var editor = Editor.with_all_received()
  editor.press("b\r" + each("1", "2", "3", "4") + "{down}h")
  expect editor.shows("Handed over 5 ")
  editor.press("2\r")
  expect editor.shows("Handed over 2 × Cargo bicycle. The order is now 3.")
  expect editor.count_and_order() == (3, 3) and editor.has_empty_lists()
  editor.press("h4\r")
  expect editor.shows("The shelf has only 3 × Cargo bicycle.")
    and editor.count_and_order() == (3, 3)
  editor.press("{escape}o1\rh")
  expect editor.shows("Handed over 1 ")
  editor.press("3\r")
  expect editor.count_and_order() == (0, 0)
  editor.press("u")
  expect editor.count_and_order() == (3, 1)
}

test "the README's order goes from shopping list to handover" {
  var editor = Editor.open(example)
  editor.select_on("4", "Spoke")
  editor.press("p\rP")
  expect editor.dialog_text().contains("16 parts, in whole packs. Total cost: 3,313.70")
  editor.press("\r")
  editor.select_on("3", "Cargo bicycle")
  editor.press("b\rh2\r")
  expect editor.count_and_order() == (3, 3) and editor.has_empty_lists()
}

test "with no finished products, a handover offers none, which changes nothing" {
  var editor = Editor.open(example)
  editor.press("h\r")
  expect editor.shows("Nothing changed.") and editor.app.past.is_empty()
}

test "a product that's to check can't be handed over" {
  var editor = Editor.with_saddle_in_box()
  editor.press("P\r{home}b5\raBell\rh")
  expect editor.shows("Cargo bicycle is marked to check") and editor.app.dialog is none
  expect editor.count_and_order() == (5, 5)
}
