import ./breakdown { Breakdown, Item }
import ./samples {
  Sketch, Small, assembly, bike, bolt, contents, count_in, example, hub, marked, small_bike, wheel,
}
import ./screen_tests/editor { Editor, clear, down, escape, home, left, pasted, right, up }

test "the tabs show the stock, what to assemble and what to buy" {
  var editor = Editor([(wheel, 1), (hub, 2), (bolt, 3)])
  expect editor.shows("Order: 3 × Bike Total cost: 977.75")
  editor.press("2")
  expect editor.shows("Bolt 10 3 10 2.00")
  editor.press("\t")
  expect editor.shows("Hub 5 2 3\nWheel 6 1 5\nBike 3 0 3")
  editor.press("4")
  expect editor.shows("Bolt 24 3 21 3 10 6.00")
}

test "the selected item stays selected on another tab" {
  var editor = Editor()
  editor.press("4{down}{down}{up}2")
  expect editor.selected_row == "Bolt 10 0 10 2.00"
}

test "the order and the stock counts change the lists at once" {
  var editor = Editor()
  editor.press("o10\r4{down}")
  expect editor.shows("Order: 10 × Bike") and editor.selected_row == "Bolt 100 0 100 10 10 20.00"
  editor.press("s45\r")
  expect editor.shows("Counted 45 × Bolt.") and editor.selected_row == "Bolt 100 45 55 6 10 12.00"
  editor.press("s100\r")
  expect editor.selected_row.starts_with("Frame")
}

test "an item's name, pack size and price are edited together" {
  var editor = Editor()
  editor.press("4{down}e{clear}Screw\t\t25\t4.2\r")
  expect editor.selected_row == "Screw 30 0 30 2 25 8.40"
  editor.press("e\t\t\t-\r")
  expect editor.selected_row == "Screw 30 0 30 2 25 no price" and editor.shows("+ 1 unpriced part")
}

test "editing an item keeps whatever isn't retyped" {
  var editor = Editor([(bolt, 3)])
  editor.press("{down}2e{clear}Écrou 車\r")
  expect editor.selected_row == "Écrou 車 10 3 10 2.00"
  editor.press("e\t8\r")
  expect editor.selected_row == "Écrou 車 10 8 10 2.00"
  editor.press("s\ro\r")
  expect editor.selected_row == "Écrou 車 10 8 10 2.00" and editor.app.job.order == 3
}

test "a refused answer stays to be corrected, and Esc changes nothing" {
  var editor = Editor()
  editor.press("o2q\r")
  expect editor.shows("How many has to be a whole number") and not editor.session.has_quit()
  editor.press(clear)
  expect not editor.shows("has to be")
  editor.press("9223372036854775807\r")
  expect editor.shows("more of Wheel than can be counted")
  editor.press(escape)
  expect editor.app.dialog is none and editor.app.job.order == 3
}

test "Esc drops answers that would have been accepted" {
  var editor = Editor()
  editor.press("{down}" + each("o9", "s9", "e9", "n9", "aNut", "gKit"))
  expect editor.app.dialog is not none
  editor.press(escape)
  expect editor.app.dialog is none and editor.app.past.is_empty()
}

test "the tree shows each line, and a shared part's totals in both of its branches" {
  var editor = Editor([(wheel, 1), (bolt, 3)])
  expect editor.shows("▾ Wheel 2 2 1 6 5\n│ │ ▾ Hub 1 2 0 5 5")
  expect editor.shows("Bolt * 6 10 3 28 25") and editor.shows("Bolt * 2 10 3 28 25")
  editor.press(down)
  expect editor.shows("Bolt: 6 in each Bike, 2 in each Hub.")
}

test "the tree shows each item's own numbers" (sketch: Sketch, order: Small) {
  job = Job(sketch.breakdown(), order)
  var editor = Editor { app: App(job), session: ui.Session.new((100, 40)) }
  editor.press("")
  for line in job.parts.lines {
    if count_in(job.parts, bike, line.parent) == 0 { continue }
    item = job.parts.items[line.child]
    needed = job.plan.supplies[line.child].needed
    numbers: List<Text> = [
      line.quantity.with_commas(),
      count_in(job.parts, bike, line.child).with_commas(),
      if item.to_check { "{item.stock}?" } else { "{item.stock}" },
      needed.with_commas(),
      (if item.to_check { needed } else { max(needed - item.stock, 0) }).with_commas(),
    ]
    ending = " " + numbers.join(" ")
    expect editor.screen.lines().any(row => row.contains(item.name) and row.ends_with(ending))
  }
}

test "the tree shows a large quantity in full" (more: u16) {
  var editor = Editor()
  quantity = 1000 + Int(more)
  editor.press("{down}{down}n{quantity}\r")
  each_one = quantity.with_commas()
  in_three = (3 * quantity).with_commas()
  expect editor.selected_row == "│ Frame {each_one} {each_one} 0 {in_three} {in_three}"
}

test "a row is indented once for each level, and below the eighth it shows its depth" {
  var editor = Editor()
  for depth in 1..=11 {
    editor.press("AKit {depth}\r")
    indent = "│ ".repeat(min(depth, 8)) + if depth > 8 { "({depth}) " } else { "" }
    expect editor.selected_row.starts_with("{indent}▸ Kit {depth} ")
  }
}

test "the arrows fold the tree and step through it" {
  var editor = Editor()
  editor.press("{down}{down}{down}{right}{right}")
  expect editor.selected_row.contains("Axle")
  editor.press("{left}{left}")
  expect editor.selected_row.contains("▸ Hub") and not editor.shows("Axle")
  editor.press(right)
  expect editor.selected_row.contains("▾ Hub") and editor.shows("Axle")
}

test "the left arrow steps out past the rows beside it" {
  var editor = Editor()
  editor.press("{down}{down}{left}")
  expect editor.selected_row.contains("Bike")
}

test "a key does only what its tab says, to what's selected there" {
  var editor = Editor()
  editor.press("{down}{down}d4{down}d")
  expect editor.app.notice is none
  editor.press("3x")
  expect editor.app.past.size == 1
    and editor.app.notice is none
    and editor.selected_row.starts_with("Hub")
  editor.press("\r")
  expect editor.shows("Edit Hub")
}

test "undo goes back a change at a time, to where it was made, and redo returns" {
  var editor = Editor()
  editor.press("{down}s7\r4o5\ruu")
  expect editor.shows("Undone: Counted 7 × Bolt.")
    and editor.selected_row.contains("Bolt * 6 10 0 30 30")
  editor.press("u")
  expect editor.shows("nothing to undo")
  editor.press("rr")
  expect editor.app.job.order == 5 and editor.app.job.parts.items[bolt].stock == 7
}

test "undo and redo bring back the rows of the shopping list" {
  var editor = Editor()
  editor.press("4s6\r")
  expect not editor.shows("Axle 6")
  editor.press("u")
  expect editor.selected_row == "Axle 6 0 6 6 1 43.50"
  editor.press("r")
  expect not editor.shows("Axle 6")
}

test "a new change drops what could have been redone" {
  var editor = Editor()
  editor.press("o5\ruo6\rr")
  expect editor.shows("nothing to redo") and editor.app.job.order == 6
}

test "a form that changes nothing leaves undo and redo as they were" {
  var editor = Editor.open(example)
  editor.press("o8\ru")
  editor.select("Saddle")
  editor.press(each("\r\r", "s\r", "o\r", "n\r", "s0\r", "o5\r", "n1\r", "e\t0\t1\t34\r"))
  expect editor.app.dialog is none
    and editor.app.past.is_empty()
    and editor.shows("Nothing changed.")
  editor.press("r")
  expect editor.shows("Order: 8 × Cargo bicycle Total cost: 6,945.90")
}

test "a warning about 51 assemblies names eight, and leaves the selected row showing" {
  parts = Job.from_json(example).parts
  brake_set = parts.find("Brake set") else panic("it's in the example")
  var items = parts.items, lines = parts.lines
  for number in 0..50 {
    lines += [samples.line(bike, items.size, 1), samples.line(items.size, brake_set, 1)]
    items.push(assembly("Bracket assembly {number}", 2))
  }

  var editor = Editor.open(Job(Breakdown(items, lines), 5).to_json())
  editor.select("Brake set")
  editor.press("aShim\r" + each("1", "4"))
  expect editor.selected_row.contains("Shim")
  named = [0, 1, 10, 11, 12, 13, 14, 15].map(number => "2 × Bracket assembly {number}").join(", ")
  expect editor.says("To check, and set aside until counted: {named}, and 43 more.")
  expect editor.marked().size == 51
  printed = sheets.printout(editor.app.job.value).cut_text("not used above\n").1
  expect printed?.lines().size == 51
}

test "the help fits an ordinary terminal, and takes the keys while it's open" {
  var editor = Editor()
  editor.press("{down}?d")
  expect editor.shows("Quit (changes are saved)") and editor.shows("all of its uses together.")
  editor.press("q")
  expect not editor.shows("Anywhere")
    and not editor.session.has_quit()
    and editor.app.past.is_empty()
}

test "the keys that record work are in the help, and in the footer of every tab" {
  var editor = Editor.open(example)
  editor.press(each("1", "2", "3", "4"))
  expect editor.screen.trim().ends_with(
    "\np receive part P receive all b record build h hand over t take apart\n"
      + "1-4 tabs o order s stock e edit u undo r redo ? help q quit"
  )
  editor.press("?")
  expect editor.dialog_text().contains(
    "p Receive a bought part P Receive the whole Buy list "
      + "b Record a build h Hand over finished products "
      + "t Take finished assemblies apart, one level down"
  )
}

// These tests type at random, on a breakdown in which Hub and Bolt are both shared.
fn Editor.with_spare_hub() -> Editor {
  var editor = Editor([(wheel, 1), (hub, 2), (bolt, 3)])
  editor.press("aHub\r")
  editor
}

// The keys that regroup, or that change nothing in the design.
// A move ends with m, since Enter would edit the item if there had been nothing to pick up.
// If g is refused, what follows it is read as keys, so no letter of those names may change the job.
const regrouping_keys: List<Text> = [
  down,
  "{down}{down}{down}",
  up,
  "{up}{up}{up}",
  left,
  right,
  " ",
  "x",
  escape,
  "gKit\r{escape}",
  "gTwin\t2\r{escape}1",
  "m{up}m\r{escape}{escape}",
  "m{down}{down}m2\r{escape}{escape}",
  "m{left}{left}m1\r{escape}{escape}",
  "m{down}m\r{escape}{escape}",
]

const other_keys: List<Text> = [
  "a",
  "A",
  "n",
  "d",
  "m",
  "g",
  "s",
  "e",
  "o",
  "u",
  "r",
  "?",
  "\t",
  "\r",
  "1",
  "2",
  "4",
  "0",
  "Hub",
  "Ä 車",
  "9223372036854775807",
  "d2d",
  "aNut\r",
  "ALamp\t3\r",
  "n5\r",
  "\x1b[F",
  pasted("a\nb"),
  "p",
  "P",
  "b",
  "h",
  "p3\t1\r",
  "P\r",
  "b1\r",
  "h1\r",
  "t",
  "t1\r",
]

test "no regrouping changes the parts in a bicycle, or their stock" (choices: List<u8>) {
  var editor = Editor.with_spare_hub()
  before = editor.app.job
  for choice in choices.first_items(30) {
    editor.press(regrouping_keys[choice % regrouping_keys.size])
    after = editor.app.job.parts
    for id, item in before.parts.items {
      expect Item { ..after.items[id], to_check: false } == item
      expect item.kind is :assembly or after.per_product[id] == before.parts.per_product[id]
    }
  }
}

test "each change that's redone has just the warning that it first had" (choices: List<u8>) {
  var editor = Editor.with_spare_hub(), warnings = List<Text?>()
  keys = regrouping_keys + ["d", "n5\r", "aNut\r", "s3\r"]
  for choice in choices.first_items(20) {
    // Esc dismisses a warning, so it's pressed only once that has been read.
    changes = editor.app.past.size
    editor.press(keys[choice % keys.size].trim_suffix(escape).trim_suffix(escape))
    if editor.app.past.size > changes { warnings.push(editor.warning()) }
    if editor.app.dialog is not none { editor.press(escape.repeat(2)) }
  }

  editor.press(escape + "u".repeat(warnings.size))
  expect editor.warning() is none
  for warning in warnings {
    editor.press("r")
    expect editor.warning() == warning
  }
}

// The rows on the screen aren't left over from another job or another tab.
fn App.is_up_to_date(self) -> Bool {
  @rows.value == @outline.rows(@job.parts)
    and if @tab.sheet is some(sheet) { @listed.value == sheet.items(@job.value) } else { true }
}

test "whatever is typed, the job can be read back and everything can be undone" (
  choices: List<u8>,
  columns: u8,
  rows: u8,
) {
  var editor = Editor.with_spare_hub()
  editor.session.resize((columns % 100, rows % 30))
  keys = regrouping_keys + other_keys
  for choice in choices.first_items(40) {
    editor.press(keys[choice % keys.size])
    expect editor.app.is_up_to_date()
  }

  saved = editor.app.job.to_json()
  expect Job.from_json(saved).plan == editor.app.job.plan
  editor.press(escape.repeat(3) + "u".repeat(editor.app.past.size))
  expect editor.app.job.to_json() == Editor([(wheel, 1), (hub, 2), (bolt, 3)]).app.job.to_json()
}

fn kit_name(number: Int) -> Text { "Kit {number.zero_pad(2)}" }

// A bicycle of `count` kits that share a hub, listed against their order of name. It and the kits
// are on the shelf, and each name ends with `tail`.
fn Editor.with_kits(count: Size, tail: Str = "") -> Editor {
  var items: List<Item> = [
    assembly("Bike{tail}", 9),
    samples.bought("Bolt{tail}"),
    assembly("Hub{tail}"),
  ]
  var lines = List.filled(1, samples.line(hub, 1, 2))
  for number in reverse 0..count {
    lines += [samples.line(bike, items.size, 1), samples.line(items.size, hub, 3)]
    items.push(assembly(kit_name(number) + tail, 2))
  }

  Editor.open(Job(Breakdown(items, lines), 20).to_json())
}

test "each sentence that lists items gives the first eight by name, and then how many more" {
  count = each(1, 8, 9, 40)
  mark_all = " {left}{down}".repeat(count)
  (name, keys, start, each_one, end) = each(
    ("Hub", "", "Hub: ", "3 in each ", "."),
    ("Bike", "s0\r{down.repeat(3)}n3\r", "set aside until counted: ", "2 × ", "."),
    ("Bike", "s0\r{down.repeat(3)}n1\r", "Check the shelf: ", "2 × ", " built the old way"),
    ("Bike", "t4\r", "Put back: ", "4 × ", "."),
    ("Bike", "akit", "Similar: ", "", " Enter"),
    ("Kit 00", "{mark_all}g", "shared out equally: ", "1 × ", "."),
  )
  var editor = Editor.with_kits(count)
  editor.select(name)
  editor.press(keys)

  named = List.filled_by(min(count, 8), number => each_one + kit_name(number)).join(", ")
  more: Text = if count > 8 { ", and {count - 8} more" } else { "" }
  sentence = "{start}{named}{more}{end}"
  if editor.app.dialog is none {
    expect editor.says(sentence)
  } else {
    expect editor.dialog_text().contains(sentence)
  }
}

test "no message hides the selected row or the keys, however long the names" (
  choices: List<u8>,
  length: u8,
  is_save_failing: Bool,
) {
  tail = each(" long", "車").repeat(length)
  var editor = Editor.with_kits(10, tail)
  if is_save_failing {
    editor.app.mark_not_saved("folder{tail}/bike.json: the disk is full")
  }

  // This starts with a warning that names every kit.
  editor.press("{down.repeat(3)}n3")
  keys = regrouping_keys + other_keys
  steps: List<Text> = ["\r"]
  for step in steps + choices.first_items(12).map(choice => keys[choice % keys.size]) {
    editor.press(step)
    if editor.app.dialog is not none or editor.app.shows_help { continue }
    id = editor.app.selected_item() else continue
    expect editor.selected_row.contains(editor.app.job.parts.items[id].name.first_bytes(6).trim())
    expect editor.shows(if editor.app.picked is :to_move(_) { "Esc cancel" } else { "q quit" })
  }
}

test "a message that's too long for its room keeps its start and its end" {
  var editor = Editor.with_kits(10, " long".repeat(60))
  editor.press("t1\r")
  expect editor.shows("\nTook apart 1 × Bike long") and editor.says("long, which leaves 8.")
  expect editor.shows("\nPut back: 1 × Kit 00 long") and editor.shows("\n…")
  expect editor.shows("long, and 2 more.\nCheck that against what really came off.\nUnmarked")
}
