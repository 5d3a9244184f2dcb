import ./samples {
  Sketch, assembly, axle, bike, bolt, bought, contents, frame, hub, line, line_at, small_bike,
  spoke, wheel,
}

test "a part is added to an assembly, and counted in each copy of it" {
  with_rim = add_item(small_bike(), wheel, bought("Rim"), 1)
  expect contents(with_rim, "Wheel") == "1 Hub, 1 Rim, 36 Spoke" and with_rim.per_product[7] == 2
  expect add_line(small_bike(), line(wheel, bolt, 3)).per_product[bolt] == 16
}

test "an addition that makes no sense is refused" {
  expect add_item(small_bike(), wheel, bought("spoke"), 1) fails :name_taken("Spoke")
  expect add_line(small_bike(), line(wheel, spoke, 1)) fails :listed_twice("Spoke", "Wheel")
  expect add_line(small_bike(), line(hub, each(bike, wheel, hub), 1)) fails :contains_itself(_)
}

test "a quantity is changed in one assembly only" {
  parts = set_quantity(small_bike(), line_at(small_bike(), hub, bolt), 5)
  expect contents(parts, "Hub") == "1 Axle, 5 Bolt" and parts.per_product[bolt] == 16
}

test "what's removed from the tree keeps its stock, and is deleted only once there's none" {
  before = small_bike([(hub, 3)])
  expect delete_item(before, hub) fails :still_used("Hub", "Wheel")
  expect delete_item(before, bike) fails :no_product

  removed = remove_line(before, line_at(before, wheel, hub))
  expect removed.items == before.items and removed.per_product == [1, 2, 0, 72, 6, 0, 1]
  expect delete_item(removed, axle) fails :still_used("Axle", "Hub")
  expect delete_item(removed, hub) fails :still_stocked(_)

  deleted = delete_item(replace_item(removed, hub, assembly("Hub")), hub)
  expect deleted.find("Hub") is none and deleted.per_product == [1, 2, 72, 6, 0, 1]
  expect contents(deleted, "Bike") == "6 Bolt, 1 Frame, 2 Wheel"
  expect contents(deleted, "Wheel") == "36 Spoke"
}

test "the assembly that's listed after a deleted item keeps its contents" {
  items: List<Item> = [
    assembly("Bike"),
    assembly("Lamp"),
    assembly("Rack"),
    assembly("Wheel"),
    bought("Bolt"),
  ]
  lines: List<Line> = [line(0, 2, 1), line(0, 3, 2), line(1, 4, 9), line(2, 4, 4), line(3, 4, 1)]
  deleted = delete_item(Breakdown(items, lines), 1)
  expect contents(deleted, "Bike") == "1 Rack, 2 Wheel"
  expect contents(deleted, "Rack") == "4 Bolt" and contents(deleted, "Wheel") == "1 Bolt"
}

test "an unused item is deleted once its count is 0, and the rest are kept" (sketch: Sketch) {
  before = sketch.breakdown()
  for id in 1..before.items.size {
    if before.lines.any(each => each.child == id) { continue }
    stocked = before.items[id]
    if stocked.stock > 0 { expect delete_item(before, id) fails :still_stocked(_) }
    after = delete_item(replace_item(before, id, Item { ..stocked, stock: 0, to_check: false }), id)
    for other, item in before.items {
      if other == id { continue }
      kept = after.find(item.name) else panic("{item.name} is gone")
      expect contents(after, item.name) == contents(before, item.name)
      expect after.per_product[kept] == before.per_product[other]
    }
  }
}

test "an item is renamed and restocked everywhere at once" {
  parts = replace_item(small_bike(), bolt, bought("M5 bolt", stock: 40))
  expect contents(parts, "Hub") == "1 Axle, 2 M5 bolt" and parts.items[bolt].stock == 40
  expect replace_item(parts, frame, bought("m5 Bolt")) fails :name_taken("M5 bolt")
}

test "a change of design names the finished assemblies that it leaves out of date" {
  before = small_bike([(wheel, 1), (hub, 2), (bolt, 9)])
  more_bolts = set_quantity(before, line_at(before, hub, bolt), 3)
  expect outdated_stock(before, more_bolts, bolt) == [wheel, hub]
  expect outdated_stock(before, add_item(before, wheel, bought("Rim"), 1), 7) == [wheel]
  expect outdated_stock(before, remove_line(before, line_at(before, bike, bolt)), bolt).is_empty()

  // The hubs themselves are as they were, though nothing uses them now.
  expect outdated_stock(before, remove_line(before, line_at(before, wheel, hub)), hub) == [wheel]
}

test "an unused assembly that holds too many to count doesn't stop a change" {
  items: List<Item> = [assembly("Bike"), assembly("Hub", 1), assembly("Crate", 1), bought("Bolt")]
  before = Breakdown(items, [line(0, 1, 1), line(1, 3, 1), line(2, 1, Int.max_value())])
  two_bolts = set_quantity(before, 1, 2)
  expect outdated_stock(before, two_bolts, 3) == [1, 2]
  expect outdated_stock(two_bolts, add_line(two_bolts, line(0, 3, 1)), 3).is_empty()
}

test "an unused assembly that holds too many to count is to check just when it needs more" {
  items: List<Item> = [assembly("Bike"), assembly("Hub"), assembly("Crate", 1), bought("Bolt")]
  before = Breakdown(items, [line(0, 1, 1), line(1, 3, 3), line(2, 1, Int.max_value())])
  bolts = each(2, 3, 4)
  expect with_lacking_to_check(before, set_quantity(before, 1, bolts), 3).items[2].to_check
    == (bolts > 3)
}

test "an assembly that's added leaves nothing to check until there's a bought part in it" {
  before = small_bike([(wheel, 1)])
  with_tire = add_item(before, wheel, assembly("Tire"), 1)
  expect with_lacking_to_check(before, with_tire, 7) == with_tire
  with_valve = add_item(with_tire, 7, bought("Valve"), 1)
  expect with_lacking_to_check(with_tire, with_valve, 8).items[wheel].to_check
}
