import ./samples { assembly, bolt, bought, small_bike }

test "a name is one printable line with no space at either end, and may be invisible" {
  expect Name.of(each("", " ", "Bolt ", "a\nb", "a\tb", "\x1b[2J")) is none
  expect Name.of(each("Écrou M5 × 20", "\u{200b}")) is not none
}

test "names that differ only in case are the same name" {
  expect Breakdown([assembly("Bike"), bought("Bolt"), bought("BOLT")], []) fails :name_taken("Bolt")
  expect small_bike().find("bolt") == bolt and small_bike().find("bol") is none
}
