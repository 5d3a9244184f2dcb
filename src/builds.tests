import ./breakdown { Item }
import ./samples {
  Sketch, Small, assembly, axle, bike, bolt, bought, count_in, frame, hub, line, with_to_check,
  small_bike, spoke, none_to_check, wheel,
}

fn counts(parts: Breakdown) -> List<Int> { parts.items.map(item => item.stock) }

// Returns the missing parts, as the refusal of a build lists them.
fn missing_from(parts: Breakdown, top: Id, count: Count) -> Text? {
  _ = record(parts, top, count) catch :missing_parts(missing) { return listing.of_amounts(missing) }
  none
}

test "finished subassemblies are used first, and the rest go straight in" {
  before = small_bike([(wheel, 5), (hub, 1), (spoke, 110), (axle, 2), (bolt, 9)])
  expect record(before, wheel, 3) == small_bike([(wheel, 8), (spoke, 2), (bolt, 5)])
}

test "stock to check keeps its count, and stays to check" {
  before = with_to_check(small_bike([(hub, 4), (spoke, 36), (axle, 1), (bolt, 2)]), [hub])
  expect record(before, wheel, 1) == with_to_check(small_bike([(wheel, 1), (hub, 4)]), [hub])
}

test "parts that would cover either branch don't cover both" {
  parts = small_bike([(spoke, 72), (axle, 2), (bolt, 9)])
  expect missing_from(parts, bike, 1) == "1 × Bolt, 1 × Frame"
}

test "a refusal names eight parts in order, whatever their case, and counts the rest" {
  (size, ending) = each((8, ""), (9, ", and 1 more"))
  names = ["h", "G", "f", "E", "d", "C", "b", "A", "I"][..size]
  items: List<Item> = [assembly("Bike")]
  lines = List<Line>.filled_by(size, at => line(bike, at + 1, 1))
  parts = Breakdown(items + names.map(name => bought(name)), lines)
  expected = "2 × A, 2 × b, 2 × C, 2 × d, 2 × E, 2 × f, 2 × G, 2 × h{ending}"
  expect missing_from(parts, bike, 2) == expected
}

test "a build is refused if a count wouldn't fit" {
  most = Int.max_value()
  parts = small_bike([(hub, most - 1), (axle, most), (bolt, most)])
  expect record(parts, hub, 1).items[hub].stock == most
  expect record(parts, hub, 2) fails :too_many("Hub")
  expect record(parts, hub, most) fails :too_many("Bolt")
}

// The model: a worker builds one at a time, and fetches each thing that goes into it. If there's
// none that they may use, they build it on the spot, or note that the part is missing.
type Workshop { shelf: List<Int>, lacked: List<Int> }

fn Workshop.after(parts: Breakdown, top: Id, count: Int) -> Workshop {
  var workshop = Workshop { shelf: counts(parts), lacked: List.filled(parts.items.size, 0) }
  for _ in 0..count {
    workshop.assemble(parts, top)
    workshop.shelf[top] += 1
  }

  workshop
}

fn Workshop.assemble(edit self, parts: Breakdown, whole: Id) {
  for each in parts.lines.filter(each => each.parent == whole) {
    for _ in 0..each.quantity {
      if @shelf[each.child] > 0 and not parts.items[each.child].to_check {
        @shelf[each.child] -= 1
      } else {
        @lacked[each.child] += 1
        @assemble(parts, each.child)
      }
    }
  }
}

// Lists the items of one kind that the shelf didn't have. A sketch's names are in order already.
fn Workshop.lacking(self, parts: Breakdown, is_assembly: Bool) -> Text {
  var names = List<Text>()
  for id, item in parts.items {
    if @lacked[id] > 0 and parts.is_assembly(id) == is_assembly {
      names.push("{@lacked[id]} × {item.name}")
    }
  }

  names.join(", ")
}

// A sketch seldom has the parts for a large build, so this can multiply them.
fn stocked(sketch: Sketch, times: Size) -> Breakdown {
  var parts = sketch.breakdown()
  for id in 0..parts.items.size {
    if not parts.is_assembly(id) { parts.set_stock(id, parts.items[id].stock * times) }
  }

  parts
}

fn buildable(parts: Breakdown) -> List<Id> {
  parts.by_name().filter(id => parts.is_assembly(id) and not parts.items[id].to_check)
}

test "a build takes what a worker would, and is refused for just what they'd miss" (
  sketch: Sketch,
  count: Small,
) {
  parts = stocked(sketch, each(1, 20))
  for top in buildable(parts) {
    workshop = Workshop.after(parts, top, count)
    missing = workshop.lacking(parts, false)
    if missing.is_empty() {
      expect counts(record(parts, top, count)) == workshop.shelf
    } else {
      expect missing_from(parts, top, count) == missing
    }
  }
}

test "what's built along the way is what a worker wouldn't find on the shelf" (
  sketch: Sketch,
  count: Small,
) {
  parts = sketch.breakdown()
  for top in buildable(parts) {
    lacking = Workshop.after(parts, top, count).lacking(parts, true)
    expect listing.of_amounts(along_the_way(parts, top, count))
      == if lacking.is_empty() { "nothing" } else { lacking }
  }
}

test "a worker can build the most, and not one more" (sketch: Sketch) {
  parts = stocked(sketch, each(1, 5))
  for top in buildable(parts) {
    limit = most(parts, top)
    expect (limit is none)
      == parts.by_name().all(id => parts.is_assembly(id) or count_in(parts, top, id) == 0)
    expect Workshop.after(parts, top, limit else 9).lacking(parts, false).is_empty()
    if limit is some(count) {
      expect not Workshop.after(parts, top, count + 1).lacking(parts, false).is_empty()
    }
  }
}

test "the most is exact for the largest counts" {
  largest = Int.max_value()
  expect most(small_bike([(axle, largest), (bolt, largest)]), hub) == largest / 2
  items: List<Item> = [assembly("Bike"), bought("Bell", stock: largest)]
  expect most(Breakdown(items, [line(bike, 1, 1)]), bike) == largest
}

fn slow_total(parts: Breakdown, part: Id) -> Int {
  parts.by_name().sum(id => parts.items[id].stock * count_in(parts, id, part))
}

test "a build never makes or loses a part" (sketch: Sketch, count: Small) {
  before = stocked(sketch, 20)
  for top in buildable(before) {
    after = record(before, top, count) catch :missing_parts(_) { continue }
    for id in before.by_name().filter(id => not before.is_assembly(id)) {
      expect slow_total(after, id) == slow_total(before, id)
    }
  }
}

test "building no more than the list says leaves the same to buy" (sketch: Sketch, order: Small) {
  before = stocked(sketch, each(1, 20))
  plan = Plan(before, order)
  for top in buildable(before) {
    for count in 0..=plan.supplies[top].short {
      after = record(before, top, count) catch :missing_parts(_) { break }
      for id, supply in Plan(after, order).supplies {
        was = plan.supplies[id]
        expect before.is_assembly(id) or (supply.short, supply.packs) == (was.short, was.packs)
      }
    }
  }
}

test "taking apart goes down one level" {
  before = small_bike([(bike, 3), (wheel, 1), (bolt, 5)])
  expect take_apart(before, bike, 2) == small_bike([(bike, 1), (wheel, 5), (bolt, 17), (frame, 2)])
}

test "an empty assembly gives nothing back" {
  before = Breakdown([assembly("Bike", 3), bought("Bell")], [])
  expect counts(take_apart(before, bike, 2)) == [1, 0]
}

test "taking apart is refused if a count wouldn't fit" {
  largest = Int.max_value()
  parts = small_bike([(hub, largest), (bolt, largest - 2)])
  expect take_apart(parts, hub, 1).items[bolt].stock == largest
  expect take_apart(parts, hub, each(2, largest)) fails :too_many("Bolt")
}

test "what's on the shelf comes apart with every part kept, and can be built again" (
  sketch: Sketch,
) {
  before = sketch.breakdown()
  for top in buildable(before) {
    stock = before.items[top].stock
    expect take_apart(before, top, stock + 1) fails :too_few(_, _)
    for count in 0..=stock {
      after = take_apart(before, top, count)
      for id in before.by_name().filter(id => not before.is_assembly(id)) {
        expect slow_total(after, id) == slow_total(before, id)
      }

      // A build wouldn't use what has joined stock to check.
      expect record(Breakdown(none_to_check(after), after.lines), top, count).items
        == none_to_check(before)
    }
  }
}
