import ./samples { assembly, bolt, bought, line, small_bike }

test "an assembly can't contain itself, directly or further down" {
  items: List<Item> = [assembly("Bike"), assembly("Wheel"), assembly("Hub")]
  expect Breakdown(items, [line(0, 1, 2), line(1, 1, 1)]) fails :contains_itself("Wheel")
  expect Breakdown(items, [line(0, 1, 2), line(1, 2, 1), line(2, 0, 1)]) fails :contains_itself(_)

  // That goes for assemblies that the product doesn't use, too.
  expect Breakdown(items, [line(1, 2, 1), line(2, 1, 1)]) fails :contains_itself(_)
}

test "only an assembly has contents, and the product is one" {
  items: List<Item> = [assembly("Bike"), bought("Bolt"), bought("Nut")]
  expect Breakdown(items, [line(1, 2, 1)]) fails :not_an_assembly("Bolt")
  expect Breakdown([bought("Bolt")], []) fails :no_product
  expect Breakdown([], []) fails :no_product
}

test "names that differ only in case are the same name" {
  expect Breakdown([assembly("Bike"), bought("Bolt"), bought("BOLT")], []) fails :name_taken("Bolt")
  expect small_bike().find("bolt") == bolt and small_bike().find("bol") is none
}

test "a name is one visible line" {
  expect Name.of(each("", " ", "Bolt ", "a\nb", "a\tb", "\x1b[2J")) is none
  expect Name.of("Écrou M5 × 20") is not none
}
