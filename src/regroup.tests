import ./edits
import ./samples {
  Sketch, Small, axle, bike, bolt, contents, count_in, frame, hub, line, line_at, small_bike, spoke,
  wheel,
}

fn moved(parts: Breakdown, from: Id, item: Id, amount: Quantity, to: Id) -> Breakdown {
  move(parts, line_at(parts, from, item), amount, to)
}

test "a part that moves up is multiplied, and one that moves down is divided" {
  up = moved(small_bike(), wheel, spoke, 36, bike)
  expect contents(up, "Bike") == "6 Bolt, 1 Frame, 72 Spoke, 2 Wheel"
  expect contents(up, "Wheel") == "1 Hub"
  expect contents(moved(up, bike, spoke, 72, hub), "Hub") == "1 Axle, 2 Bolt, 36 Spoke"
}

test "some of a line can move, and join those that are already there" {
  parts = moved(small_bike(), bike, bolt, 4, hub)
  expect contents(parts, "Bike") == "2 Bolt, 1 Frame, 2 Wheel"
  expect contents(parts, "Hub") == "1 Axle, 4 Bolt"
}

test "a move that needs a fraction is refused" {
  expect moved(small_bike(), bike, frame, 1, wheel) fails :fraction(1, "Frame", 2, "Wheel")
  expect moved(small_bike(), bike, bolt, 5, hub) fails :fraction(5, "Bolt", 2, "Hub")
}

test "an assembly that's used in two branches counts in both" {
  // There are now three hubs: one in each wheel, and a spare.
  parts = edits.add_line(small_bike(), line(bike, hub, 1))
  expect contents(moved(parts, bike, bolt, 6, hub), "Hub") == "1 Axle, 4 Bolt"
  expect moved(parts, hub, axle, 1, wheel) fails :fraction(3, "Axle", 2, "Wheel")
}

test "nothing moves into itself, a bought part, or an assembly that isn't used" {
  parts = small_bike()
  expect moved(parts, bike, wheel, 2, each(wheel, hub)) fails :contains_itself(_)
  expect moved(parts, bike, bolt, 6, frame) fails :not_an_assembly("Frame")
  expect moved(parts, bike, bolt, 6, bike) fails :listed_twice("Bolt", "Bike")

  no_hubs = edits.remove_line(parts, line_at(parts, wheel, hub))
  expect moved(no_hubs, bike, bolt, 6, hub) fails :not_in_product("Hub")
  expect moved(no_hubs, hub, axle, 1, bike) fails :not_in_product("Hub")
}

test "a new subassembly shares out the parts that are pulled into it" {
  parts = extract(small_bike(), wheel, [spoke], "Spoke bundle", 4)
  expect contents(parts, "Wheel") == "1 Hub, 4 Spoke bundle"
  expect contents(parts, "Spoke bundle") == "9 Spoke"
  expect parts.per_product == [1, 2, 2, 72, 10, 2, 1, 8]

  corners = extract(small_bike(), bike, [wheel, bolt], "Corner", 2)
  expect contents(corners, "Bike") == "2 Corner, 1 Frame"
  expect contents(corners, "Corner") == "3 Bolt, 1 Wheel"
}

test "a new subassembly is refused if any of its parts needs a fraction, or its name is taken" {
  expect extract(small_bike(), bike, [bolt, wheel], "Kit", 3) fails :fraction(2, "Wheel", 3, "Kit")
  expect extract(small_bike(), bike, [bolt], "hub", 1) fails :name_taken("Hub")
}

test "dissolving a subassembly leaves its contents in its place" {
  no_wheels = dissolve(small_bike(), line_at(small_bike(), bike, wheel))
  expect contents(no_wheels, "Bike") == "6 Bolt, 1 Frame, 2 Hub, 72 Spoke"
  no_hubs = dissolve(no_wheels, line_at(no_wheels, bike, hub))
  expect contents(no_hubs, "Bike") == "2 Axle, 10 Bolt, 1 Frame, 72 Spoke"
  expect dissolve(no_hubs, line_at(no_hubs, bike, bolt)) fails :not_an_assembly("Bolt")
}

test "dissolving one use of a subassembly leaves the others" {
  parts = edits.add_line(small_bike(), line(bike, hub, 1))
  after = dissolve(parts, line_at(parts, bike, hub))
  expect contents(after, "Bike") == "1 Axle, 8 Bolt, 1 Frame, 2 Wheel"
  expect contents(after, "Hub") == "1 Axle, 2 Bolt" and after.per_product[hub] == 2
}

test "nothing is dissolved inside an assembly that isn't used" {
  parts = edits.remove_line(small_bike(), line_at(small_bike(), bike, wheel))
  expect dissolve(parts, line_at(parts, wheel, hub)) fails :not_in_product("Wheel")
}

fn counts(parts: Breakdown) -> List<Int> {
  List.filled_by(parts.items.size, item => count_in(parts, bike, item))
}

test "a move is allowed just when whole numbers can keep every count" (
  sketch: Sketch,
  some_of: Small,
) {
  parts = sketch.breakdown()
  before = counts(parts)
  for at, each in parts.lines {
    amount = some_of % each.quantity + 1
    for target, copies in before {
      is_allowed = parts.is_assembly(target)
        and target != each.parent
        and copies > 0
        and before[each.parent] > 0
        and count_in(parts, each.child, target) == 0
        and amount * before[each.parent] % copies == 0
      after = move(parts, at, amount, target) catch _ {
        expect not is_allowed
        continue
      }

      expect is_allowed and counts(after) == before
    }
  }
}

test "a subassembly is pulled out just when its parts divide, and dissolves back" (
  sketch: Sketch,
  less: Small,
) {
  parts = sketch.breakdown()
  copies = less % 3 + 1
  for parent, count in counts(parts) {
    if count == 0 or not parts.is_assembly(parent) { continue }
    pulled = parts.lines.filter(each => each.parent == parent).first_items(2).map(each => each)
    divides = pulled.all(each => each.quantity % copies == 0)
    after = extract(parts, parent, pulled.map(each => each.child), "new", copies) catch _ {
      expect not divides
      continue
    }

    expect divides and counts(after) == counts(parts) + [count * copies]
    back = dissolve(after, line_at(after, parent, parts.items.size))
    for item in parts.items {
      expect contents(back, item.name) == contents(parts, item.name)
    }
  }
}

test "any subassembly in the product can be dissolved" (sketch: Sketch) {
  parts = sketch.breakdown()
  for at, each in parts.lines {
    var expected = counts(parts)
    if expected[each.parent] == 0 or not parts.is_assembly(each.child) { continue }
    expected[each.child] -= each.quantity * expected[each.parent]
    expect counts(dissolve(parts, at)) == expected
  }
}
