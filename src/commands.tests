import unicode
import ./breakdown { Money, Name }
import ./form { Question }
import ./samples {
  Sketch, Small, assembly, bike, bolt, bought, count_in, hub, line_at, marked, small_bike, unmarked,
  wheel,
}

fn order_of(count: Size) -> Job {
  Job(small_bike([(wheel, 1), (bolt, 3)]), count) catch e { panic("{e}") }
}

// Runs the command on its own form, with these answers typed and the other fields left alone.
fn Command.answered(self, job: Job, typed: [(Question, Text)]) -> Outcome {
  var answers = @form(job)
  for edit field in answers.fields {
    for (question, text) in typed {
      if field.question == question { field.typed = text }
    }
  }

  @run(job, answers)
}

fn Command.refusal(self, job: Job, typed: [(Question, Text)]) -> Refusal? {
  _ = @answered(job, typed) catch Refusal(refusal) { return refusal }
  none
}

test "the stock count that's typed into the edit form is kept" {
  id = each(bolt, wheel)
  before = order_of(3)
  after = Command.edit_item(id).answered(before, [(:stock, "17")]).job
  expect after.parts.items[id] == Item { ..before.parts.items[id], stock: 17 }
}

test "counting clears a mark, and the edit form does only if a count is typed" {
  before = Job(marked(small_bike([(wheel, 1), (hub, 2)]), [wheel, hub]), 3)
  (command, typed, stock, stays) = each(
    (Command.count_stock(wheel), "", 1, false),
    (Command.count_stock(wheel), "0", 0, false),
    (Command.edit_item(wheel), "1", 1, false),
    (Command.edit_item(wheel), "0", 0, false),
    (Command.edit_item(wheel), "", 1, true),
    (Command.edit_item(wheel), " ", 1, true),
  )
  after = command.answered(before, [(:stock, typed)]).job.parts
  expect after.items[wheel] == Item { ..assembly("Wheel", stock), to_check: stays }
  expect after.items[hub].to_check
}

test "a change leaves the order alone, even if it's for none" {
  order = each(0, 1, 3)
  expect Command.count_stock(bolt).answered(order_of(order), [(:stock, "9")]).job.order == order
  expect Command.dissolve(0).answered(order_of(order), []).job.order == order
}

test "retyping an item's name keeps all else about it" (sketch: Sketch) {
  before = Job(sketch.breakdown(), 2)
  for id, item in before.parts.items {
    after = Command.edit_item(id).answered(before, [(:item_name, "Renamed")]).job
    expect after.parts.items[id] == Item { ..item, name: "Renamed" }
  }
}

test "an assembly on the shelf is named when it goes out of date, even while it isn't used" {
  before = order_of(3)
  no_wheels = Command.dissolve(line_at(before.parts, bike, wheel)).answered(before, []).job
  more_bolts = Command.set_quantity(line_at(no_wheels.parts, hub, bolt))
    .answered(no_wheels, [(:quantity, "3")])
  expect more_bolts.warning == "To check, and set aside until counted: 1 × Wheel."
  expect more_bolts.job.parts.items[wheel].to_check
}

test "a move sets aside what gains the part, and only warns of what loses it" {
  before = Job(small_bike([(bike, 1), (wheel, 3), (hub, 2)]), 3)
  with_rack = Command.add(bike, :assembly).answered(before, [(:item_name, "Rack")]).job
  rack = before.parts.items.size
  stocked = Command.count_stock(rack).answered(with_rack, [(:stock, "4")]).job
  moved = Command.move(line_at(stocked.parts, hub, bolt), rack).answered(stocked, [])
  expect moved.job.parts.items.filter(item => item.to_check).map(item => item.name) == ["Rack"]
  expect moved.warning
    == "To check, and set aside until counted: 4 × Rack.\n"
      + "Check the shelf: 2 × Hub, 3 × Wheel built the old way will count as complete."
}

test "dissolving warns just when it leaves finished ones that nothing uses" {
  stock = each(0, 1)
  before = Job(small_bike([(hub, stock)]), 1)
  at = line_at(before.parts, wheel, hub)
  expect (Command.dissolve(at).answered(before, []).warning is not none) == (stock > 0)

  with_spare = Command.add(bike, :assembly).answered(before, [(:item_name, "Hub")]).job
  expect Command.dissolve(at).answered(with_spare, []).warning is none
}

test "dissolving one use of an assembly names the finished ones that the order stops using" {
  // Three bicycles take six hubs for their wheels and three as spares, all from the shelf.
  parts = edits.add_line(small_bike([(hub, 10)]), Line { parent: bike, child: hub, quantity: 1 })
  outcome = Command.dissolve(line_at(parts, wheel, hub)).answered(Job(parts, 3), [])
  expect outcome.warning == "Check the shelf: 6 × Hub won't be used now, nor the parts inside."
}

// Every command that could change an assembly that's in the product, with its answers.
fn design_changes(parts: Breakdown) -> List<(Command, List<(Question, Text)>)> {
  assemblies = parts.by_name().filter(id => parts.is_assembly(id) and count_in(parts, bike, id) > 0)
  var changes = List<(Command, List<(Question, Text)>)>()
  for parent in assemblies {
    for item in parts.items {
      changes.push((:add(parent, :assembly), [(:item_name, item.name)]))
    }

    for kind in [Kind.assembly, :part(Pack {})] {
      changes.push((:add(parent, kind), [(:item_name, "New {parts.items.size}")]))
    }
  }

  for at, line in parts.lines {
    if not assemblies.has(line.parent) { continue }
    changes.push((:set_quantity(at), [(:quantity, "2")]))
    changes.push((:remove(at), []))
    changes.push((:dissolve(at), []))
    changes.push((:extract(line.parent, [line.child]), [(:item_name, "Kit")]))
    for target in assemblies { changes.push((:move(at, target), [])) }
  }

  changes
}

test "no change leaves finished stock with the wrong parts without saying so" (sketch: Sketch) {
  before = Job(sketch.breakdown(), 2)
  for (command, typed) in design_changes(before.parts) {
    outcome = command.answered(before, typed) catch _ { continue }

    // A new item makes a difference if it's added, but not if it's only a new grouping.
    compared = if command is :add(_, _) { outcome.job.parts } else { before.parts }
    for id, item in before.parts.items {
      differs = compared.by_name().filter(inner => {
        count_in(before.parts, id, inner) != count_in(outcome.job.parts, id, inner)
      })

      is_named = (outcome.warning else "").contains("{item.stock} × {item.name}")
      if item.stock > 0 and differs.any(inner => not compared.is_assembly(inner)) {
        expect is_named
      }

      if command is not :dissolve(_) and (item.stock == 0 or differs.is_empty()) {
        expect not is_named
      }
    }
  }
}

// The model: how many of each item are among the bought parts of one `whole`.
fn parts_in(parts: Breakdown, whole: Id) -> List<Int> {
  List.filled_by(parts.items.size, id => if parts.is_assembly(id) {
    0
  } else {
    count_in(parts, whole, id)
  })
}

// `held` may be from before some of the items were listed.
fn lacks_a_part(held: [Int], needed: [Int]) -> Bool {
  for id, count in needed {
    if count > (held.get(id) else 0) { return true }
  }

  false
}

test "a change marks just the finished stock that then lacks a part, and says so" (sketch: Sketch) {
  before = Job(sketch.breakdown(), 2)
  for (command, typed) in design_changes(before.parts) {
    outcome = command.answered(before, typed) catch _ { continue }
    after = outcome.job.parts
    warning = outcome.warning else ""
    set_aside = warning.lines().first_where(line => line.contains("set aside until")) else ""
    complete = warning.lines().first_where(line => line.contains("count as complete")) else ""
    for id, item in before.parts.items {
      lacks = item.stock > 0 and lacks_a_part(parts_in(before.parts, id), parts_in(after, id))
      expect after.items[id] == Item { ..item, to_check: item.to_check or lacks }
      if lacks { expect set_aside.contains("{item.stock} × {item.name}") }
      expect not (if after.items[id].to_check { complete } else { set_aside }).contains(item.name)
    }
  }
}

// This follows what's really in the finished assemblies, which only a count brings up to date.
test "after any edits and reopenings, the lists rely on no assembly that lacks a part" (
  sketch: Sketch,
  steps: List<(u16, Small)>,
) {
  var job = Job(sketch.breakdown(), 2)
  var built_with = List.filled_by(job.parts.items.size, id => parts_in(job.parts, id))
  for (choice, other) in steps.first_items(12) {
    id = choice % job.parts.items.size
    changes = design_changes(job.parts)
    step: (Command, List<(Question, Text)>) = match other {
      0 => (:count_stock(id), [(:stock, "2")])
      1 => (:edit_item(id), [(:item_name, "Name {choice}")])
      else => changes[choice % changes.size]
    }

    (command, typed) = step
    outcome = command.answered(job, typed) catch _ { continue }
    job = Job.from_json(outcome.job.to_json())
    built_with.grow_to(job.parts.items.size, [])
    if command is :count_stock(_) { built_with[id] = parts_in(job.parts, id) }
    for whole, supply in job.plan.supplies {
      expect supply.from_shelf == 0
        or not lacks_a_part(built_with[whole], parts_in(job.parts, whole))
    }
  }
}

// A sketch seldom has more of a shared assembly than one branch can use. So this puts `stock` of
// each subassembly on the shelf, and gives the product a spare of it.
fn with_spares(sketch: Sketch, stock: Size) -> Breakdown {
  parts = sketch.breakdown()
  var items = parts.items, lines = parts.lines
  items[bike] = assembly(items[bike].name)
  for id in 1..items.size {
    if not parts.is_assembly(id) { continue }
    items[id] = Item { ..items[id], stock, to_check: items[id].to_check and stock > 0 }
    if parts.find_line(bike, id) is none {
      lines.push(Line { parent: bike, child: id, quantity: 1 })
    }
  }

  Breakdown(items, lines)
}

test "no regrouping changes the shopping list without a warning" (sketch: Sketch, stock: Small) {
  before = Job(each(sketch.breakdown(), with_spares(sketch, stock)), 2)
  for (command, typed) in design_changes(before.parts) {
    if command is not :move(_, _) | :extract(_, _) | :dissolve(_) { continue }
    outcome = command.answered(before, typed) catch _ { continue }
    if outcome.warning is not none { continue }
    for id, supply in before.plan.supplies {
      expect before.parts.is_assembly(id) or outcome.job.plan.supplies[id] == supply
    }
  }
}

test "a move's preview is its refusal, or else says what the target gains" (sketch: Sketch) {
  before = Job(sketch.breakdown(), 2)
  for (command, _) in design_changes(before.parts) {
    :move(at, target) = command else continue
    hint = command.hint(before.parts, command.form(before))
    after = command.answered(before, []).job.parts catch Refusal(refusal) {
      expect hint == "{refusal}"
      continue
    }

    child = before.parts.lines[at].child
    had = before.parts.find_line(target, child).map(old_at => before.parts.lines[old_at].quantity)
    gain = after.lines[line_at(after, target, child)].quantity - (had else 0)
    expect hint.ends_with(" {gain} more in each {after.items[target].name}.")
  }
}

test "an addition is refused only if it's there already, or would contain itself" (sketch: Sketch) {
  before = Job(sketch.breakdown(), 2)
  parts = before.parts
  for parent in parts.by_name().filter(id => parts.is_assembly(id)) {
    for child, item in parts.items {
      is_allowed = count_in(parts, child, parent) == 0
        and not parts.lines.any(line => line.parent == parent and line.child == child)
      typed: List<(Question, Text)> = [(:item_name, item.name.upper_ascii()), (:quantity, "3")]
      after = Command.add(parent, :assembly).answered(before, typed).job.parts catch _ {
        expect not is_allowed
        continue
      }

      expect is_allowed and unmarked(after) == unmarked(parts)
      expect count_in(after, parent, child) == count_in(parts, parent, child) + 3
    }
  }
}

test "a build warns just when some part has more packs to buy, priced or not" (
  sketch: Sketch,
  order: Small,
  count: Small,
) {
  before = Job(shelf.receive_all(Job(sketch.breakdown(), each(0, order))), order)
  for id in before.parts.by_name() {
    outcome = Command.build(id).answered(before, [(:built, "{count}")]) catch _ { continue }
    is_more = before.parts.by_name().any(part => {
      outcome.job.plan.supplies[part].packs > before.plan.supplies[part].packs
    })

    expect (outcome.warning is not none) == is_more
  }
}

test "an assembly that isn't in use can be built, from parts that the order was counting on" {
  items: List<Item> = [assembly("Bike"), assembly("Trailer"), bought("Bell", stock: 2)]
  lines: List<Line> = [
    Line { parent: bike, child: 2, quantity: 1 },
    Line { parent: 1, child: 2, quantity: 1 },
  ]
  before = Job(Breakdown(items, lines), 1)
  expect Command.build(1).answered(before, []).job == before
  expect Command.build(1).answered(before, [(:built, "1")]).warning is none
  expect Command.build(1).answered(before, [(:built, "2")]).warning
    == "That leaves more to buy. Total cost: 0.00 + 1 unpriced part"
}

test "a build is refused if what it leaves to buy would cost more than can be counted" {
  dear = bought("Bell", 1, Money.units(Int.max_value()), 2)
  lines: List<Line> = [
    Line { parent: bike, child: 2, quantity: 1 },
    Line { parent: 1, child: 2, quantity: 1 },
  ]
  before = Job(Breakdown([assembly("Bike"), assembly("Trailer"), dear], lines), 2)
  expect Command.build(1).refusal(before, [(:built, "2")]) == :too_costly
}

// The model: the items after `count` of `top` are taken apart, one at a time.
fn stripped(parts: Breakdown, top: Id, count: Int) -> List<Item> {
  var items = parts.items
  for _ in 0..count {
    items[top].stock -= 1
    for line in parts.lines.filter(line => line.parent == top) {
      items[line.child].stock += line.quantity
    }
  }

  items
}

test "taking apart is refused just when it would leave more to buy, and warns of what's set aside" (
  sketch: Sketch,
  order: Small,
) {
  before = Job(sketch.breakdown(), order)
  ids = before.parts.by_name()
  for top, item in before.parts.items {
    if item.kind is not :assembly or item.to_check { continue }
    for count in 0..=item.stock {
      typed: List<(Question, Text)> = [(:taken_apart, "{count}")]
      items = stripped(before.parts, top, count)
      after = Job(Breakdown(items, before.parts.lines), order)
      if ids.any(id => after.plan.supplies[id].packs > before.plan.supplies[id].packs) {
        expect Command.take_apart(top).refusal(before, typed) is some(:would_be_set_aside(_))
      } else {
        outcome = Command.take_apart(top).answered(before, typed)
        expect outcome.job == after
        expect (outcome.warning else "").contains("Added to stock to check")
          == ids.any(id => items[id].to_check and items[id] != before.parts.items[id])
      }
    }
  }
}

test "taking apart names every count that it adds to, and says what it assumes" (sketch: Sketch) {
  before = Job(sketch.breakdown(), 0)
  ids = before.parts.by_name()
  for top, item in before.parts.items {
    if item.kind is not :assembly or item.to_check { continue }
    for count in 1..=item.stock {
      outcome = Command.take_apart(top).answered(before, [(:taken_apart, "{count}")])
      (was, now) = (before.parts.items, outcome.job.parts.items)
      gained = ids.filter(id => now[id].stock > was[id].stock)
      gains = gained.map(id => "{now[id].stock - was[id].stock} × {now[id].name}").join(", ")
      said = outcome.warning else ""
      expect said.starts_with("Put back: {if gained.is_empty() { "nothing" } else { gains }}.\n")
      expect said.contains("Check that against what really came off.")
      expect said.contains("count as complete by today's breakdown")
        == gained.any(id => now[id].kind is :assembly and not now[id].to_check)
    }
  }
}

test "taking apart is refused if the order would then need more of a part than can be counted" {
  line = Line { parent: bike, child: 1, quantity: Int.max_value() }
  before = Job(Breakdown([assembly("Bike", 1), bought("Bell")], [line]), 2)
  expect Command.take_apart(bike).refusal(before, [(:taken_apart, "1")]) == :too_many("Bell")
}

// One way to write a name. Two are the same name just when they have the same `words`.
type Words = bolt_m6 | bolt_m5 | run_together
type Gap = one | two | no_break | em_and_plain | split_by_zero_width
type ZeroWidth = nowhere | first | in_a_word | last
data Spelling { words: Words, gap: Gap, zero_width: ZeroWidth, is_upper: Bool }

fn Spelling.written(self) -> Name {
  gap = match @gap {
    :one => " "
    :two => "  "
    :no_break => "\u{a0}"
    :em_and_plain => "\u{2003} "
    :split_by_zero_width => " \u{200b} "
  }

  plain: Text = match @words {
    :bolt_m6 => "Bolt{gap}M6"
    :bolt_m5 => "Bolt{gap}M5"
    :run_together => "BoltM6"
  }

  name: Text = match @zero_width {
    :nowhere => plain
    :first => "\u{200b} {plain}"
    :in_a_word => plain.replace("ol", "o\u{200b}l")
    :last => "{plain}\u{200b}"
  }

  if @is_upper { name.upper_ascii() } else { name }
}

fn Spelling.is_spaced_as(self, other: Spelling) -> Bool {
  @written().upper_ascii() == other.written().upper_ascii()
}

test "however a name is spaced, it means the listed item and never makes a second" (
  drawn: List<Spelling>,
  typed: Spelling,
) {
  var listed = List<Spelling>()
  for spelling in drawn.first_items(6) {
    if not listed.any(other => other.is_spaced_as(spelling)) { listed.push(spelling) }
  }

  others: List<Item> = [assembly("Bike"), bought("Saddle")]
  items = others + listed.map(spelling => bought(spelling.written()))
  before = Job(Breakdown(items, [Line { parent: bike, child: 1, quantity: 1 }]), 1)
  at = listed.find_where(spelling => spelling.is_spaced_as(typed))
    else listed.find_where(spelling => spelling.words == typed.words)
  meant = at.map(position => position + others.size)
  answers: List<(Question, Text)> = [(:item_name, typed.written())]

  added = Command.add(bike, :part(Pack {})).answered(before, answers).job.parts
  expect added.lines[1].child == (meant else items.size)
  expect added.items == if meant is none { items + [bought(typed.written())] } else { items }

  pull_out = Command.extract(bike, [1])
  if meant is some(id) {
    expect pull_out.refusal(before, answers) == :name_taken(items[id].name)
  } else {
    expect pull_out.answered(before, answers).job.parts.items.last() == assembly(typed.written())
  }

  for id, item in items {
    edit_it = Command.edit_item(id)
    expect edit_it.answered(before, [(:stock, "9")]).job.parts.items[id]
      == Item { ..item, stock: 9 }
    if meant is some(other) and other != id {
      expect edit_it.refusal(before, answers) == :name_taken(items[other].name)
    } else {
      expect edit_it.answered(before, answers).job.parts.items[id].name == typed.written()
    }
  }
}

test "no character that Unicode calls default ignorable counts in a typed name" {
  before = order_of(3)
  add_part = Command.add(wheel, :part(Pack {}))
  others: List<Command> = [:extract(bike, [wheel]), :edit_item(hub)]
  for code in 0..=0x10ffff {
    char = Char.of(u32(code)) else continue
    if not unicode.is_default_ignorable(char) { continue }

    // It never makes a second item.
    disguises: List<Text> = ["{char}Bolt", "bo{char}lt", "Bolt {char}"]
    for name in disguises {
      added = add_part.answered(before, [(:item_name, name)]).job.parts
      expect added.items.size == before.parts.items.size and added.lines.last()?.child == bolt
      for command in others { expect not command.takes_name(before, name) }
    }

    // It isn't a name by itself.
    for command in others + [add_part] { expect not command.takes_name(before, "{char} {char}") }

    // A new name keeps it, unless it would garble the screen.
    if char.is_unsafe_to_print() {
      expect not add_part.takes_name(before, "N{char}ut")
    } else {
      added = add_part.answered(before, [(:item_name, "N{char}ut")]).job.parts
      expect added.items.last()?.name == "N{char}ut"
    }
  }
}

fn Command.takes_name(self, job: Job, name: Str) -> Bool {
  _ = @answered(job, [(:item_name, name)]) catch _ { return false }
  true
}
