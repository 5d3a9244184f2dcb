// Finished stock that a change leaves lacking a part.
import /src/job { Job }
import /src/samples { example, hub, with_to_check, small_bike, wheel }
import /src/sheets
import ./editor { Editor, clear, down, escape }

test "a count to check has a question mark, which is explained when it's selected" {
  var editor =
    Editor.open(Job(with_to_check(small_bike([(wheel, 4), (hub, 2)]), [wheel]), 3).to_json())
  editor.press(each("1", "2"))
  editor.select("Hub")
  expect editor.shows(" 4?") and not editor.shows(" 2?") and not editor.shows("set aside")
  editor.select("Wheel")
  expect editor.shows("4? may lack a part, and is set aside. Press s to count the complete ones.")
  editor.press("s")
  expect editor.shows("complete by today's breakdown")
  editor.press("\r")
  expect not editor.shows("4?") and not editor.shows("set aside")
}

test "both lists say how many assemblies are to check, even if they're empty" {
  parts = small_bike([(wheel, 4), (hub, 2)])
  ids: List<Size> = [wheel, hub]
  order = each(0, 3)
  tab = each("3", "4")
  for count, said in ["", "1 assembly is set aside", "2 assemblies are set aside"] {
    var editor = Editor.open(Job(with_to_check(parts, ids[..count]), order).to_json())
    editor.press(tab)
    expect if count == 0 { not editor.shows("set aside") } else { editor.shows(said) }
  }
}

test "a change to an assembly that's on the shelf comes with a warning" {
  var editor = Editor([(wheel, 4)])
  editor.press("{down}{down}{down}aRim\r")
  expect editor.shows("To check, and set aside until counted: 4 × Wheel.")
  editor.press("{down}4")
  expect editor.shows("To check")
  editor.press(escape)
  expect not editor.shows("To check")
}

test "a change that's redone comes with its warning again" {
  var editor = Editor([(wheel, 4)])
  editor.press("{down}{down}{down}aRim\ru")
  expect not editor.shows("To check")
  editor.press("r")
  expect editor.shows(
    "Redone: Added 1 × Rim to Wheel.\nTo check, and set aside until counted: 4 × Wheel."
  )
}

test "a finished assembly that a move leaves lacking a part is to check, even once reopened" {
  moved = Editor.with_saddle_in_box()
  var editor = Editor.open(moved.app.job.to_json())
  expect editor.row_on("4", "Saddle") == "Saddle 5 0 5 5 1 170.00"
  expect editor.row_on("4", "Plywood panel").starts_with("Plywood panel 25 ")
  expect editor.row_on("3", "Cargo box") == "Cargo box 5 0 5"
  expect editor.row_on("1", "Cargo box").ends_with("Cargo box 1 1 1? 5 5")
  expect editor.names_to_check() == ["Cargo box"] and editor.costs("3,369.70")
  expect sheets.printout(editor.app.job.value).ends_with("not used above\nCargo box  1\n")
  expect moved.shows("To check, and set aside until counted: 1 × Cargo box.")
}

test "confirming the count clears to_check, and undo and redo restore it" {
  var editor = Editor.with_saddle_in_box()
  moved = editor.app.job
  editor.select("Cargo box")
  expect editor.shows("set aside until counted") and editor.shows("Press s")
  editor.press("s\r")
  expect editor.names_to_check().is_empty() and editor.costs("3,335.70")
  expect editor.row_on("3", "Cargo box") == "Cargo box 5 1 4"
  expect editor.row_on("4", "Saddle") == "Saddle 4 0 4 4 1 136.00"
  expect not sheets.printout(editor.app.job.value).contains("To check")
  editor.press("u")
  expect editor.app.job == moved
  editor.press("u")
  expect editor.app.job == Editor.open(example).app.job
  editor.press("r")
  expect editor.app.job == moved and editor.shows("set aside until counted: 1 × Cargo box")
}

test "a larger quantity leaves an assembly to check until it's counted, whatever it's called" {
  var editor = Editor.open(example)
  editor.select("Bolt M5")
  editor.press("n10\r")
  expect editor.row_on("2", "Brake set") == "Brake set 2 3?" and editor.costs("3,448.70")
  expect editor.row_on("3", "Brake set") == "Brake set 10 0 10"
  editor.press("e{clear}Brake kit\r")
  expect editor.names_to_check() == ["Brake kit"]
  editor.press("s2\r")
  expect editor.selected_row == "Brake kit 10 2 8" and editor.names_to_check().is_empty()
  expect editor.costs("3,369.70")
}

test "the finished product is to check too, but not an assembly with none on the shelf" {
  var editor = Editor.open(example)
  editor.press("s2\r")
  editor.select("Rear wheel")
  editor.press("aReflector\r")
  expect editor.names_to_check() == ["Cargo bicycle"] and editor.costs("3,369.70 + 1 unpriced part")
  expect editor.row_on("1", "Cargo bicycle").ends_with(" 2? 5 5")
  expect editor.row_on("4", "Reflector") == "Reflector 5 0 5 5 1 no price"
}

test "a smaller quantity only warns, and pulling out leaves nothing to check" {
  var editor = Editor.open(example)
  editor.select("Bolt M5")
  editor.press("n6\r")
  expect editor.shows("Check the shelf: 3 × Brake set built the old way will count as complete.")
  expect editor.row_on("3", "Brake set") == "Brake set 10 3 7" and editor.costs("3,359.90")
  editor.press("1")
  for name in ["Corner bracket", "Plywood panel"] {
    editor.select(name)
    editor.press(" ")
  }

  editor.press("gShell\r")
  expect editor.contents("Shell") == "8 Corner bracket, 5 Plywood panel"
  expect editor.names_to_check().is_empty() and editor.costs("3,359.90")
}
