import ./breakdown { Item }
import ./edits
import ./samples { Sketch, assembly, bike, count_in, hub, line, line_at, small_bike, wheel }

// Draws the tree on one line, with a dot for each level and a + after what's closed.
fn Outline.drawn(self, parts: Breakdown) -> Text {
  names = @rows(parts).map(row => {
    ".".repeat(row.depth)
      + parts.items[row.place.item].name
      + if row.shape is :closed { "+" } else { "" }
  })

  names.join(" ")
}

test "the tree starts open, and remembers what's closed inside a closed assembly" {
  var tree = Outline()
  expect tree.drawn(small_bike()) == "Bike .Bolt .Frame .Wheel ..Hub ...Axle ...Bolt ..Spoke"
  tree.close(hub)
  tree.close(wheel)
  expect tree.drawn(small_bike()) == "Bike .Bolt .Frame .Wheel+"
  tree.open(Place { parent: bike, item: wheel })
  expect tree.drawn(small_bike()) == "Bike .Bolt .Frame .Wheel ..Hub+ ..Spoke"
}

test "a shared assembly is open in one place at a time" {
  parts = edits.add_line(small_bike(), line(bike, hub, 1))
  var tree = Outline()
  expect tree.drawn(parts) == "Bike .Bolt .Frame .Hub ..Axle ..Bolt .Wheel ..Hub+ ..Spoke"
  tree.open(Place { parent: wheel, item: hub })
  expect tree.drawn(parts) == "Bike .Bolt .Frame .Hub+ .Wheel ..Hub ...Axle ...Bolt ..Spoke"
  expect tree.drawn(edits.remove_line(parts, line_at(parts, wheel, hub)))
    == "Bike .Bolt .Frame .Hub ..Axle ..Bolt .Wheel ..Spoke"
}

test "branches that split and join fifty times have one row for each line" {
  var items: List<Item> = [assembly("top")], lines = List<Line>()
  for level in 0..50 {
    top = items.size - 1
    items += [assembly("left {level}"), assembly("right {level}"), assembly("join {level}")]
    for side in [top + 1, top + 2] { lines += [line(top, side, 1), line(side, top + 3, 1)] }
  }

  expect Outline().rows(Breakdown(items, lines)).size == lines.size + 1
}

test "the open tree has a row for each line in the product, and no others" (sketch: Sketch) {
  parts = sketch.breakdown()
  used = parts.lines.filter(each => count_in(parts, bike, each.parent) > 0)
  rows = Outline().rows(parts)
  expect rows.size == used.size + 1
  for each in used {
    row = rows.first_where(row => row.place == Place { parent: each.parent, item: each.child })
      else panic("the line has no row")
    expect row.quantity == each.quantity
    expect row.is_shared == (used.count(other => other.child == each.child) > 1)
  }
}
