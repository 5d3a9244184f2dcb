// Changes to the design, and the finished stock that they leave out of date.
import /src/breakdown { Breakdown, Item, Kind, Pack, Refusal }
import /src/commands { Command }
import /src/edits
import /src/form { Question }
import /src/job { Job }
import /src/levels { Id, Line }
import /src/prompts { hint_for }
import /src/samples {
  Sketch, Small, assembly, bike, bolt, count_in, hub, line_at, small_bike, none_to_check, wheel,
}
import ./answers { form_for, order_of, outcome_of }

// Every command that could change an assembly that's in the product, with its answers.
fn design_changes(parts: Breakdown) -> List<(Command, List<(Question, Text)>)> {
  assemblies = parts.by_name().filter(id => parts.is_assembly(id) and count_in(parts, bike, id) > 0)
  var changes = List<(Command, List<(Question, Text)>)>()
  for parent in assemblies {
    for item in parts.items {
      changes.push((:add(parent, :assembly), [(:item_name, item.name)]))
    }

    for kind in [Kind.assembly, :part(Pack {})] {
      changes.push((:add(parent, kind), [(:item_name, "New {parts.items.size}")]))
    }
  }

  for at, line in parts.lines {
    if not assemblies.has(line.parent) { continue }
    changes.push((:set_quantity(at), [(:quantity, "2")]))
    changes.push((:remove(at), []))
    changes.push((:dissolve(at), []))
    changes.push((:extract(line.parent, [line.child]), [(:item_name, "Kit")]))
    for target in assemblies { changes.push((:move(at, target), [])) }
  }

  changes
}

// The model: how many of each item are among the bought parts of one `whole`.
fn parts_in(parts: Breakdown, whole: Id) -> List<Int> {
  List.filled_by(parts.items.size, id => if parts.is_assembly(id) {
    0
  } else {
    count_in(parts, whole, id)
  })
}

// `held` may be from before some of the items were listed.
fn lacks_a_part(held: [Int], needed: [Int]) -> Bool {
  for id, count in needed {
    if count > (held.get(id) else 0) { return true }
  }

  false
}

// A sketch seldom has more of a shared assembly than one branch can use. So this puts `stock` of
// each subassembly on the shelf, and gives the product a spare of it.
fn with_spares(sketch: Sketch, stock: Size) -> Breakdown {
  parts = sketch.breakdown()
  var items = parts.items, lines = parts.lines
  items[bike] = assembly(items[bike].name)
  for id in 1..items.size {
    if not parts.is_assembly(id) { continue }
    items[id] = Item { ..items[id], stock, to_check: items[id].to_check and stock > 0 }
    if parts.find_line(bike, id) is none {
      lines.push(Line { parent: bike, child: id, quantity: 1 })
    }
  }

  Breakdown(items, lines)
}

test "an assembly on the shelf is named when it goes out of date, even while it isn't used" {
  before = order_of(3)
  no_wheels = outcome_of(:dissolve(line_at(before.parts, bike, wheel)), before, []).job
  more_bolts =
    outcome_of(:set_quantity(line_at(no_wheels.parts, hub, bolt)), no_wheels, [(:quantity, "3")])
  expect more_bolts.warning == "To check, and set aside until counted: 1 × Wheel."
  expect more_bolts.job.parts.items[wheel].to_check
}

test "a move leaves to check what gains the part, and only warns of what loses it" {
  before = Job(small_bike([(bike, 1), (wheel, 3), (hub, 2)]), 3)
  with_rack = outcome_of(:add(bike, :assembly), before, [(:item_name, "Rack")]).job
  rack = before.parts.items.size
  stocked = outcome_of(:count_stock(rack), with_rack, [(:stock, "4")]).job
  moved = outcome_of(:move(line_at(stocked.parts, hub, bolt), rack), stocked, [])
  expect moved.job.parts.items.filter(item => item.to_check).map(item => item.name) == ["Rack"]
  expect moved.warning
    == "To check, and set aside until counted: 4 × Rack.\n"
      + "Check the shelf: 2 × Hub, 3 × Wheel built the old way will count as complete."
}

test "dissolving warns just when it leaves finished ones that nothing uses" {
  stock = each(0, 1)
  before = Job(small_bike([(hub, stock)]), 1)
  at = line_at(before.parts, wheel, hub)
  expect (outcome_of(:dissolve(at), before, []).warning is not none) == (stock > 0)

  with_spare = outcome_of(:add(bike, :assembly), before, [(:item_name, "Hub")]).job
  expect outcome_of(:dissolve(at), with_spare, []).warning is none
}

test "dissolving one use of an assembly names the finished ones that the order stops using" {
  // Three bicycles take six hubs for their wheels and three as spares, all from the shelf.
  parts = edits.add_line(small_bike([(hub, 10)]), Line { parent: bike, child: hub, quantity: 1 })
  outcome = outcome_of(:dissolve(line_at(parts, wheel, hub)), Job(parts, 3), [])
  expect outcome.warning == "Check the shelf: 6 × Hub won't be used now, nor the parts inside."
}

test "no change leaves finished stock with the wrong parts without saying so" (sketch: Sketch) {
  before = Job(sketch.breakdown(), 2)
  for (command, typed) in design_changes(before.parts) {
    outcome = outcome_of(command, before, typed) catch _ { continue }

    // A new item makes a difference if it's added, but not if it's only a new grouping.
    compared = if command is :add(_, _) { outcome.job.parts } else { before.parts }
    for id, item in before.parts.items {
      differs = compared.by_name().filter(inner => {
        count_in(before.parts, id, inner) != count_in(outcome.job.parts, id, inner)
      })

      is_named = (outcome.warning else "").contains("{item.stock} × {item.name}")
      if item.stock > 0 and differs.any(inner => not compared.is_assembly(inner)) {
        expect is_named
      }

      if command is not :dissolve(_) and (item.stock == 0 or differs.is_empty()) {
        expect not is_named
      }
    }
  }
}

test "a change leaves to check just the stock that then lacks a part, and says so" (
  sketch: Sketch,
) {
  before = Job(sketch.breakdown(), 2)
  for (command, typed) in design_changes(before.parts) {
    outcome = outcome_of(command, before, typed) catch _ { continue }
    after = outcome.job.parts
    warning = outcome.warning else ""
    to_check = warning.lines().first_where(line => line.contains("set aside until")) else ""
    complete = warning.lines().first_where(line => line.contains("count as complete")) else ""
    for id, item in before.parts.items {
      lacks = item.stock > 0 and lacks_a_part(parts_in(before.parts, id), parts_in(after, id))
      expect after.items[id] == Item { ..item, to_check: item.to_check or lacks }
      if lacks { expect to_check.contains("{item.stock} × {item.name}") }
      expect not (if after.items[id].to_check { complete } else { to_check }).contains(item.name)
    }
  }
}

// This follows what's really in the finished assemblies, which only a count brings up to date.
test "after any edits and reopenings, the lists rely on no assembly that lacks a part" (
  sketch: Sketch,
  steps: List<(u16, Small)>,
) {
  var job = Job(sketch.breakdown(), 2)
  var built_with = List.filled_by(job.parts.items.size, id => parts_in(job.parts, id))
  for (choice, other) in steps.first_items(12) {
    id = choice % job.parts.items.size
    changes = design_changes(job.parts)
    step: (Command, List<(Question, Text)>) = match other {
      0 => (:count_stock(id), [(:stock, "2")])
      1 => (:edit_item(id), [(:item_name, "Name {choice}")])
      else => changes[choice % changes.size]
    }

    (command, typed) = step
    outcome = outcome_of(command, job, typed) catch _ { continue }
    job = Job.from_json(outcome.job.to_json())
    built_with.grow_to(job.parts.items.size, [])
    if command is :count_stock(_) { built_with[id] = parts_in(job.parts, id) }
    for whole, supply in job.plan.supplies {
      expect supply.from_shelf == 0
        or not lacks_a_part(built_with[whole], parts_in(job.parts, whole))
    }
  }
}

test "no regrouping changes the shopping list without a warning" (sketch: Sketch, stock: Small) {
  before = Job(each(sketch.breakdown(), with_spares(sketch, stock)), 2)
  for (command, typed) in design_changes(before.parts) {
    if command is not :move(_, _) | :extract(_, _) | :dissolve(_) { continue }
    outcome = outcome_of(command, before, typed) catch _ { continue }
    if outcome.warning is not none { continue }
    for id, supply in before.plan.supplies {
      expect before.parts.is_assembly(id) or outcome.job.plan.supplies[id] == supply
    }
  }
}

test "a move's preview is its refusal, or else says what the target gains" (sketch: Sketch) {
  before = Job(sketch.breakdown(), 2)
  for (command, _) in design_changes(before.parts) {
    :move(at, target) = command else continue
    hint = hint_for(command, before.parts, form_for(command, before)) else panic("a move has one")
    after = outcome_of(command, before, []).job.parts catch Refusal(refusal) {
      expect hint == "{refusal}"
      continue
    }

    child = before.parts.lines[at].child
    had = before.parts.find_line(target, child).map(old_at => before.parts.lines[old_at].quantity)
    gain = after.lines[line_at(after, target, child)].quantity - (had else 0)
    expect hint.ends_with(" {gain} more in each {after.items[target].name}.")
  }
}

test "an addition is refused only if it's there already, or would contain itself" (sketch: Sketch) {
  before = Job(sketch.breakdown(), 2)
  parts = before.parts
  for parent in parts.by_name().filter(id => parts.is_assembly(id)) {
    for child, item in parts.items {
      is_allowed = count_in(parts, child, parent) == 0
        and not parts.lines.any(line => line.parent == parent and line.child == child)
      typed: List<(Question, Text)> = [(:item_name, item.name.upper_ascii()), (:quantity, "3")]
      after = outcome_of(:add(parent, :assembly), before, typed).job.parts catch _ {
        expect not is_allowed
        continue
      }

      expect is_allowed and none_to_check(after) == none_to_check(parts)
      expect count_in(after, parent, child) == count_in(parts, parent, child) + 3
    }
  }
}
