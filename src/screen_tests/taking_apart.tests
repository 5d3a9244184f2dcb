// Taking finished assemblies apart.
import /src/samples { example }
import ./editor { Editor, clear, home }

const brake_items: [Str; 4] = ["Brake set", "Brake caliper", "Brake rotor", "Bolt M5"]

// Five complete bicycles are on the shelf, beside one old cargo box that's to check.
fn Editor.built_beside_box_to_check() -> Editor {
  var editor = Editor.with_saddle_in_box()
  editor.press("P\r{home}b5\r")
  editor
}

test "taking apart offers none, puts the contents on the shelf, and is one step of undo" {
  var editor = Editor.open(example)
  before = editor.app.job
  editor.select_on(each("1", "2", "3"), "Brake set")
  editor.press("t")
  expect editor.shows("Taken apart 0 ") and editor.shows("On the shelf: 3.")
  editor.press("2\r")
  after = editor.app.job
  expect editor.app.notice == :warned(
    "Took apart 2 × Brake set, which leaves 1.",
    "Put back: 16 × Bolt M5, 2 × Brake caliper, 2 × Brake rotor.\n"
      + "Check that against what really came off.",
  )
  expect editor.counts(brake_items) == [1, 4, 12, 91]
  expect editor.row_on("3", "Brake set") == "Brake set 10 1 9" and editor.costs("3,369.70")
  editor.press("u")
  expect editor.app.job == before
  editor.press("r")
  expect editor.app.job == after
}

test "taking apart says what went back, and that its assemblies count as complete" {
  var editor = Editor.on_example("Cargo bicycle", "s1\r")
  editor.press_on("Cargo box", "s0\r")
  editor.select_on("1", "Saddle")
  editor.press("m")
  editor.select("Cargo box")
  editor.press("\r\r{home}t1\r" + each("", "ur"))
  expect editor.says(
    "Took apart 1 × Cargo bicycle, which leaves 0. Put back: 8 × Bolt M6, 2 × Brake set, "
      + "1 × Cargo box, 1 × Drivetrain, 1 × Frame set, 1 × Front wheel, 1 × Rear wheel. "
      + "Check that against what really came off. "
      + "Unmarked assemblies among them count as complete by today's breakdown."
  )
  expect editor.counts(["Cargo box", "Saddle"]) == [1, 0] and editor.names_to_check().is_empty()
  expect editor.costs("2,373.00")
}

test "taking apart shows that a part which was moved out didn't go back" {
  var editor = Editor.open(example)
  editor.select("Brake caliper")
  editor.press("m{home}\r\r")
  editor.select("Brake set")
  editor.press("t3\r")
  expect editor.shows(
    "Put back: 24 × Bolt M5, 3 × Brake rotor.\nCheck that against what really came off."
  )
  expect not editor.says("complete") and editor.costs("3,448.70")
  editor.press_on("Brake caliper", "s5\r")
  expect editor.costs("3,369.70")
}

test "an assembly that was dissolved gives its parts back" {
  var stranded = Editor.open(example)
  stranded.select("Brake set")
  stranded.press("x")
  expect stranded.costs("3,448.70")
  stranded.press_on("Brake set", "t3\r")
  editor = Editor.open(stranded.app.job.to_json())
  expect editor.counts(brake_items) == [0, 5, 13, 99] and editor.costs("3,369.70")
}

test "a bicycle gives wheels and not spokes, and can be built again from them" {
  var editor = Editor.with_all_received()
  editor.press("b5\r")
  built = editor.app.job
  editor.press("t1\r4")
  expect editor.count_and_order() == (4, 5) and editor.shows("Nothing to buy.")
  expect editor.counts(["Brake set", "Bolt M6", "Spoke"]) == [2, 32, 32]
  for name in ["Cargo box", "Drivetrain", "Frame set", "Front wheel", "Rear wheel", "Saddle"] {
    expect editor.counts([name]) == [1]
  }

  editor.press("3")
  expect editor.list() == ["Cargo bicycle 5 4 1"]
  editor.press("b\r")
  expect editor.app.job == built
}

test "stripping a spare wheel leaves less to buy" {
  var editor = Editor.on_example("Spoke", "o1\rs0\r")
  expect editor.costs("251.00")
  editor.press_on("Front wheel", "t1\r")
  expect editor.counts(["Front wheel", "Spoke", "Rim 20 in", "Front hub", "Tire 20 in"])
    == [1, 36, 1, 2, 5]
  expect editor.costs("223.00")
}

test "a bought part can't be taken apart, on any tab" {
  var editor = Editor.open(example)
  editor.select_on(each("1", "2", "4"), "Spoke")
  editor.press("t")
  expect editor.shows("Spoke is a bought part, so it can't be taken apart.")
  expect editor.app.dialog is none and editor.app.past.is_empty()
}

test "taking apart too many, a mistyped number or none adds no step of undo" {
  (typed, said) = each(
    ("4", "The shelf has only 3 × Brake set."),
    ("+1", "Taken apart has to be a whole number, 0 or more."),
    ("", "Nothing changed."),
  )
  editor = Editor.on_example("Brake set", "t{typed}\r")
  expect editor.shows(said) and editor.app.past.is_empty()
}

test "taking apart is refused whole if one count wouldn't fit" {
  var editor = Editor.on_example("Bolt M5", "s9223372036854775800\r")
  editor.press_on("Brake set", "t1\r")
  expect editor.shows("That's more of Bolt M5 than can be counted.")
  expect editor.counts(brake_items) == [3, 2, 10, 9223372036854775800]
}

test "an assembly to check can't be taken apart for a part that it may lack" {
  var editor = Editor.with_saddle_in_box()
  editor.press_on("Cargo box", "t")
  expect editor.shows("Cargo box is marked to check, so count it first")
    and editor.app.dialog is none
}

test "a subassembly that the order needs can't join stock to check until that's counted" {
  var editor = Editor.built_beside_box_to_check()
  before = editor.app.job
  editor.press("t1\r")
  expect editor.dialog_text().contains("more to buy: 1 × Cargo box would join stock to check.")
  editor.press("{clear}\r")
  expect editor.shows("Nothing changed.") and editor.app.job == before
  editor.press_on("Cargo box", "s0\r")
  editor.press_on("Cargo bicycle", "t1\r")
  expect editor.counts(["Cargo bicycle", "Cargo box"]) == [4, 1] and editor.costs("0.00")
}

test "a spare subassembly joins stock to check with a warning, and is to check too" {
  var editor = Editor.built_beside_box_to_check()
  editor.press("o3\rt2\r")
  expect editor.shows("Added to stock to check, and set aside until counted: 2 × Cargo box.")
  expect editor.row_on("2", "Cargo box") == "Cargo box 1 3?" and editor.costs("0.00")
}

test "nothing is taken apart during a move" {
  var editor = Editor.open(example)
  editor.select("Brake set")
  editor.press("mt")
  expect editor.shows("Moving Brake set") and editor.app.dialog is none
}
