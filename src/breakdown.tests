import ./samples { assembly, bolt, bought, line, small_bike }

test "an assembly can't contain itself, directly or further down" {
  items: List<Item> = [assembly("Bike"), assembly("Wheel"), assembly("Hub")]
  expect Breakdown(items, [line(0, 1, 2), line(1, 1, 1)]) fails :contains_itself("Wheel")
  expect Breakdown(items, [line(0, 1, 2), line(1, 2, 1), line(2, 0, 1)]) fails :contains_itself(_)

  // That goes for assemblies that the product doesn't use, too.
  expect Breakdown(items, [line(1, 2, 1), line(2, 1, 1)]) fails :contains_itself(_)
}

test "only an assembly has contents, and the product is one" {
  items: List<Item> = [assembly("Bike"), bought("Bolt"), bought("Nut")]
  expect Breakdown(items, [line(1, 2, 1)]) fails :not_an_assembly("Bolt")
  expect Breakdown([bought("Bolt")], []) fails :no_product
  expect Breakdown([], []) fails :no_product
}

test "an item is on one line of an assembly, and may be in others too" {
  items: List<Item> = [assembly("Bike"), assembly("Wheel"), bought("Bolt")]
  lines: List<Line> = [line(0, 2, 1), line(0, 1, 2), line(1, 2, 3)]
  expect Breakdown(items, lines).per_product[2] == 7
  expect Breakdown(items, lines + [line(0, 2, 5)]) fails :listed_twice("Bolt", "Bike")
}

test "the number per product multiplies down each branch and adds across them" {
  expect small_bike().per_product == [1, 2, 2, 72, 10, 2, 1]
  expect small_bike([(bolt, 99), (1, 99)]).per_product == [1, 2, 2, 72, 10, 2, 1]
}

test "an assembly that isn't in the product calls for nothing" {
  items: List<Item> = [assembly("Bike"), assembly("Trailer"), bought("Bolt")]
  expect Breakdown(items, [line(0, 2, 3), line(1, 2, 8)]).per_product == [1, 0, 3]
}

test "a number too large to count is refused, and the largest isn't" {
  items: List<Item> = [assembly("Bike"), assembly("Wheel"), bought("Bolt")]
  most = Int.max_value()
  expect Breakdown(items, [line(0, 1, 1), line(1, 2, most)]).per_product[2] == most
  expect Breakdown(items, [line(0, 1, 2), line(1, 2, most)]) fails :too_many("Bolt")
  expect Breakdown(items, [line(0, 1, 1), line(1, 2, most), line(0, 2, 1)]) fails :too_many("Bolt")
}
