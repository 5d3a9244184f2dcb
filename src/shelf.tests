import ./samples { Sketch, Small, assembly, bolt, bought, line, small_bike }

test "a delivery adds its packs and its loose pieces to the count" {
  expect receive(small_bike([(bolt, 3)]), bolt, 2, 4) == small_bike([(bolt, 27)])
}

test "a delivery is refused just when the count wouldn't fit" {
  most = Int.max_value()
  parts = small_bike([(bolt, 3)])
  expect receive(parts, bolt, most / 10, 4).items[bolt].stock == most
  (packs, loose) = each((most / 10, 5), (most / 10 + 1, 0), (1, most), (0, most))
  expect receive(parts, bolt, packs, loose) fails :too_many("Bolt")
}

test "receiving the list is receiving each row, and leaves nothing to buy" (
  sketch: Sketch,
  order: Small,
) {
  before = Job(sketch.breakdown(), order)
  var by_rows = before.parts
  for id in before.plan.to_buy(before.parts) {
    by_rows = receive(by_rows, id, before.plan.supplies[id].packs, 0)
  }

  after = Job(receive_all(before), order)
  expect after.parts == by_rows and after.plan.to_buy(after.parts).is_empty()
  for id, item in before.parts.items {
    if item.kind is :assembly { expect after.plan.supplies[id] == before.plan.supplies[id] }
  }
}

test "the whole list is refused if one part's count wouldn't fit" {
  items: List<Item> = [assembly("Bike"), bought("Bell"), bought("Nut", Int.max_value(), stock: 1)]
  job = Job(Breakdown(items, [line(0, 1, 1), line(0, 2, 2)]), 1)
  expect receive_all(job) fails :too_many("Nut")
}

test "a handover is refused only for more than the shelf has, and leaves the lists the same" (
  sketch: Sketch,
  order: Small,
  count: Small,
) {
  var items = sketch.breakdown().items
  items[product].to_check = false
  before = Job(Breakdown(items, sketch.breakdown().lines), order)
  if count > items[product].stock {
    expect hand_over(before, count) fails :too_few(_, _)
  } else {
    expect hand_over(before, count).plan.supplies.map(supply => supply.short)
      == before.plan.supplies.map(supply => supply.short)
  }
}
