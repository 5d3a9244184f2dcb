// Sentences that list many items, and messages that are too long for their room.
import /src/breakdown { Breakdown, Item }
import /src/job { Job }
import /src/samples { assembly, bike, bought, example, hub, line }
import /src/sheets
import ./editor { Editor, down, left }
import ./keys { other_keys, regrouping_keys }

fn kit_name(number: Int) -> Text { "Kit {number.zero_pad(2)}" }

// A bicycle of `count` kits that share a hub, listed against their order of name. It and the kits
// are on the shelf, and each name ends with `tail`.
fn Editor.with_kits(count: Size, tail: Str = "") -> Editor {
  var items: List<Item> = [assembly("Bike{tail}", 9), bought("Bolt{tail}"), assembly("Hub{tail}")]
  var lines = List.filled(1, line(hub, 1, 2))
  for number in reverse 0..count {
    lines += [line(bike, items.size, 1), line(items.size, hub, 3)]
    items.push(assembly(kit_name(number) + tail, 2))
  }

  Editor.open(Job(Breakdown(items, lines), 20).to_json())
}

// The example, where the bicycle also has one each of these assemblies. Each has a brake set
// inside, and two on the shelf.
fn Editor.with_brake_sets_in(names: [Text]) -> Editor {
  parts = Job.from_json(example).parts
  brake_set = parts.find("Brake set") else panic("it's in the example")
  var items = parts.items, lines = parts.lines
  for name in names {
    lines += [line(bike, items.size, 1), line(items.size, brake_set, 1)]
    items.push(assembly(name, 2))
  }

  Editor.open(Job(Breakdown(items, lines), 5).to_json())
}

test "a warning about 51 assemblies names eight, and leaves the selected row showing" {
  var editor = Editor.with_brake_sets_in(List.filled_by(50, number => "Bracket assembly {number}"))
  editor.select("Brake set")
  editor.press("aShim\r" + each("1", "4"))
  expect editor.selected_row.contains("Shim")
  named = [0, 1, 10, 11, 12, 13, 14, 15].map(number => "2 × Bracket assembly {number}").join(", ")
  expect editor.says("To check, and set aside until counted: {named}, and 43 more.")
  expect editor.names_to_check().size == 51
  printed = sheets.printout(editor.app.job.value).cut_text("not used above\n").1
  expect printed?.lines().size == 51
}

test "the longest warning leaves three rows of the table, with the new part among them" {
  names = List.filled_by(10, number => "Kit {number}" + " long".repeat(60))
  var editor = Editor.with_brake_sets_in(names)
  editor.select("Brake set")
  editor.press("aShim\r" + each("1", "4"))
  expect editor.shows("and 3 more.\n") and editor.selected_row.contains("Shim")

  // The table is between two separators, and starts with its headings.
  table = editor.screen.lines().split_where(row => row.starts_with("──")).list()[1]
  expect table.size == 1 + 3 and table.has(editor.selected_row)
}

test "each sentence that lists items gives the first eight by name, and then how many more" {
  count = each(1, 8, 9, 40)
  pick_all = " {left}{down}".repeat(count)
  (name, keys, start, each_one, end) = each(
    ("Hub", "", "Hub: ", "3 in each ", "."),
    ("Bike", "s0\r{down.repeat(3)}n3\r", "set aside until counted: ", "2 × ", "."),
    ("Bike", "s0\r{down.repeat(3)}n1\r", "Check the shelf: ", "2 × ", " built the old way"),
    ("Bike", "t4\r", "Put back: ", "4 × ", "."),
    ("Bike", "akit", "Similar: ", "", " Enter"),
    ("Kit 00", "{pick_all}g", "shared out equally: ", "1 × ", "."),
  )
  var editor = Editor.with_kits(count)
  editor.select(name)
  editor.press(keys)

  named = List.filled_by(min(count, 8), number => each_one + kit_name(number)).join(", ")
  more: Text = if count > 8 { ", and {count - 8} more" } else { "" }
  sentence = "{start}{named}{more}{end}"
  if editor.app.dialog is none {
    expect editor.says(sentence)
  } else {
    expect editor.dialog_text().contains(sentence)
  }
}

test "no message hides the selected row or the keys, however long the names" (
  choices: List<u8>,
  length: u8,
  is_save_failing: Bool,
) {
  tail = each(" long", "車").repeat(length)
  var editor = Editor.with_kits(10, tail)
  if is_save_failing {
    editor.app.save_failed("folder{tail}/bike.json: the disk is full")
  }

  // This starts with a warning that names every kit.
  editor.press("{down.repeat(3)}n3")
  keys = regrouping_keys + other_keys
  steps: List<Text> = ["\r"]
  for step in steps + choices.first_items(12).map(choice => keys[choice % keys.size]) {
    editor.press(step)
    if editor.app.dialog is not none or editor.app.shows_help { continue }
    id = editor.app.selected_item() else continue
    expect editor.selected_row.contains(editor.app.job.parts.items[id].name.first_bytes(6).trim())
    expect editor.shows(if editor.app.picked is :to_move(_) { "Esc cancel" } else { "q quit" })
  }
}

test "a message that's too long for its room keeps its start and its end" {
  var editor = Editor.with_kits(10, " long".repeat(60))
  editor.press("t1\r")
  expect editor.shows("\nTook apart 1 × Bike long") and editor.says("long, which leaves 8.")
  expect editor.shows("\nPut back: 1 × Kit 00 long") and editor.shows("\n…")
  expect editor.shows("long, and 2 more.\nCheck that against what really came off.\nUnmarked")
}
