import ./samples { bolt, small_bike }

test "a delivery adds its packs and its loose pieces to the count" {
  expect receive(small_bike([(bolt, 3)]), bolt, 2, 4) == small_bike([(bolt, 27)])
}

test "a delivery is refused just when the count wouldn't fit" {
  most = Int.max_value()
  parts = small_bike([(bolt, 3)])
  expect receive(parts, bolt, most / 10, 4).items[bolt].stock == most
  (packs, loose) = each((most / 10, 5), (most / 10 + 1, 0), (1, most), (0, most))
  expect receive(parts, bolt, packs, loose) fails :too_many("Bolt")
}
