import ./edits
import ./samples {
  Sketch, Small, axle, bike, bolt, contents, frame, hub, line, line_at, small_bike, spoke, wheel,
}

fn moved(parts: Breakdown, from: Id, item: Id, amount: Quantity, to: Id) -> Breakdown {
  move(parts, line_at(parts, from, item), amount, to)
}

test "a part that moves up is multiplied, and one that moves down is divided" {
  up = moved(small_bike(), wheel, spoke, 36, bike)
  expect contents(up, "Bike") == "6 Bolt, 1 Frame, 72 Spoke, 2 Wheel"
  expect contents(up, "Wheel") == "1 Hub"
  expect contents(moved(up, bike, spoke, 72, hub), "Hub") == "1 Axle, 2 Bolt, 36 Spoke"
}

test "some of a line can move, and join those that are already there" {
  parts = moved(small_bike(), bike, bolt, 4, hub)
  expect contents(parts, "Bike") == "2 Bolt, 1 Frame, 2 Wheel"
  expect contents(parts, "Hub") == "1 Axle, 4 Bolt"
}

test "a move that needs a fraction is refused" {
  expect moved(small_bike(), bike, frame, 1, wheel) fails :fraction(1, "Frame", 2, "Wheel")
  expect moved(small_bike(), bike, bolt, 5, hub) fails :fraction(5, "Bolt", 2, "Hub")
}

test "an assembly that's used in two branches counts in both" {
  // There are now three hubs: one in each wheel, and a spare.
  parts = edits.add_line(small_bike(), line(bike, hub, 1))
  expect contents(moved(parts, bike, bolt, 6, hub), "Hub") == "1 Axle, 4 Bolt"
  expect moved(parts, hub, axle, 1, wheel) fails :fraction(3, "Axle", 2, "Wheel")
}

test "nothing moves into itself, a bought part, or an assembly that isn't used" {
  parts = small_bike()
  expect moved(parts, bike, wheel, 2, each(wheel, hub)) fails :contains_itself(_)
  expect moved(parts, bike, bolt, 6, frame) fails :not_an_assembly("Frame")
  expect moved(parts, bike, bolt, 6, bike) fails :listed_twice("Bolt", "Bike")

  no_hubs = edits.remove_line(parts, line_at(parts, wheel, hub))
  expect moved(no_hubs, bike, bolt, 6, hub) fails :not_in_product("Hub")
  expect moved(no_hubs, hub, axle, 1, bike) fails :not_in_product("Hub")
}

// The model: counts `item` in one `whole` by walking every branch.
fn count_in(parts: Breakdown, whole: Id, item: Id) -> Int {
  if whole == item { return 1 }
  parts.lines
    .filter(each => each.parent == whole)
    .sum(each => each.quantity * count_in(parts, each.child, item))
}

fn counts(parts: Breakdown) -> List<Int> {
  List.filled_by(parts.items.size, item => count_in(parts, bike, item))
}

test "a move is allowed just when whole numbers can keep every count" (
  sketch: Sketch,
  some_of: Small,
) {
  parts = sketch.breakdown()
  before = counts(parts)
  for at, each in parts.lines {
    amount = some_of % each.quantity + 1
    for target, copies in before {
      is_allowed = parts.is_assembly(target)
        and target != each.parent
        and copies > 0
        and before[each.parent] > 0
        and count_in(parts, each.child, target) == 0
        and amount * before[each.parent] % copies == 0
      after = move(parts, at, amount, target) catch _ {
        expect not is_allowed
        continue
      }

      expect is_allowed and counts(after) == before
    }
  }
}
