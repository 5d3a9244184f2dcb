// Picking lines to pull out, moving and dissolving.
import /src/samples { wheel }
import ./editor { Editor, clear, down, escape, up }

test "picked lines are pulled out into a subassembly, once their numbers divide" {
  var editor = Editor()
  editor.press("{down} {down} {down} {up} gCorner\t4\r")
  expect editor.shows("6 × Bolt, 2 × Wheel") and editor.shows("That needs a fraction")
  expect editor.contents("Bike") == "6 Bolt, 1 Frame, 2 Wheel"
  editor.press("{clear}2\r")
  expect editor.contents("Corner") == "3 Bolt, 1 Wheel"
    and editor.selected_row.contains("Corner 2 2")
  expect editor.costs("1,012.00") and not editor.shows("✓")
  editor.press("x")
  expect editor.contents("Bike") == "6 Bolt, 1 Frame, 2 Wheel"
}

test "picks stay within one assembly" {
  var editor = Editor()
  editor.press("{down} {down}{down}{down} ")
  expect editor.shows("What's marked is in Bike.") and editor.shows("Bolt ✓")
  expect editor.screen.count("✓") == 1
  editor.press("{escape}gCore\r")
  expect editor.contents("Wheel") == "1 Core, 36 Spoke"
}

test "picks are dropped when the last is taken off, or the job changes" {
  var editor = Editor()
  editor.press("{down}  {down}{down}{down} ")
  expect editor.shows("Hub ✓") and not editor.shows("Bolt ✓")
  editor.press("o2\r")
  expect not editor.shows("✓")
  editor.press(" u")
  expect not editor.shows("✓")
}

test "a move shows what it will do, and is refused if that's a fraction" {
  var editor = Editor([(wheel, 1)])
  editor.press("{down}m{down}{down}d")
  expect editor.shows("Moving Bolt from Bike into Wheel.")
  editor.press("\r")
  expect editor.shows("6 fewer in each Bike, and 3 more in each Wheel.")
  editor.press("7\r")
  expect editor.shows("There are only 6 there.")
  editor.press("{clear}5\r")
  expect editor.shows("That needs a fraction") and editor.app.past.is_empty()
  editor.press("{clear}4\r")
  expect editor.contents("Wheel") == "2 Bolt, 1 Hub, 36 Spoke"
  expect editor.selected_row.contains("Bolt * 2 10") and editor.shows("until counted: 1 × Wheel")
}

test "a move of an assembly into itself isn't shown as one that will work" {
  var editor = Editor()
  editor.press("{down}{down}{down}m\r")
  expect editor.shows("Wheel would contain itself.") and not editor.shows("more in each")
}

test "dissolving a subassembly that's on the shelf comes with a warning" {
  var editor = Editor([(wheel, 4)])
  editor.press("{down}{down}{down}x")
  expect editor.shows("Check the shelf: 4 × Wheel won't be used now")
}
