import ./samples {
  Sketch, Small, assembly, axle, bike, bolt, bought, frame, hub, line, with_to_check, small_bike,
  spoke, wheel,
}

fn Plan.shortages(self) -> List<Int> { @supplies.map(supply => supply.short) }

test "with an empty shelf, everything is assembled or bought" {
  parts = small_bike()
  plan = Plan(parts, 3)
  expect plan.shortages() == [3, 6, 6, 216, 30, 6, 3]
  expect plan.to_assemble(parts) == [hub, wheel, bike]
  expect plan.to_buy(parts) == [axle, bolt, frame, spoke]
  expect plan.supplies[spoke]
    == Supply { needed: 216, from_shelf: 0, short: 216, packs: 5, cost: 62.50 }
  expect plan.total == 1012.00
}

test "finished subassemblies are used before their parts" {
  parts = small_bike([(wheel, 4), (hub, 5), (axle, 9)])
  plan = Plan(parts, 3)
  expect plan.shortages() == [3, 2, 0, 72, 18, 0, 3]
  expect plan.supplies[hub].from_shelf == 2 and plan.supplies[axle].from_shelf == 0
  expect plan.to_assemble(parts) == [wheel, bike] and plan.to_buy(parts) == [bolt, frame, spoke]
}

test "finished subassemblies that are to check aren't used, but those that go into them are" {
  plan = Plan(with_to_check(small_bike([(wheel, 4), (hub, 5)]), [wheel]), 3)
  expect plan.supplies[wheel] == Supply { needed: 6, from_shelf: 0, short: 6 }
  expect plan.supplies[hub] == Supply { needed: 6, from_shelf: 5, short: 1 }
}

test "stock that would cover either branch doesn't cover both" {
  // The bike takes 6 bolts itself, and its hubs take 4.
  plan = Plan(small_bike([(bolt, 6)]), 1)
  expect plan.supplies[bolt] == Supply { needed: 10, from_shelf: 6, short: 4, packs: 1, cost: 2.00 }
}

test "packs are rounded up once, after the branches are added" {
  expect Plan(small_bike(), 1).supplies[bolt].packs == 1
  expect Plan(small_bike([(bolt, 9)]), 2).supplies[bolt].packs == 2
  expect Plan(small_bike([(bolt, 10)]), 2).supplies[bolt].packs == 1
}

test "there's nothing to do for no bicycles, or for ones that are already built" {
  parts = small_bike([(bike, 2)])
  plan = Plan(parts, each(0, 2))
  expect plan.to_assemble(parts).is_empty() and plan.to_buy(parts).is_empty() and plan.total == 0
}

test "a part with no price is still bought, and is counted apart from the total" {
  items: List<Item> = [assembly("Bike"), bought("Bell"), bought("Horn"), bought("Seat", 1, 9.00)]
  parts = Breakdown(items, [line(0, 1, 1), line(0, 3, 1)])
  plan = Plan(parts, 2)
  expect plan.to_buy(parts) == [1, 3] and plan.total == 18.00 and plan.unpriced_count(parts) == 1
}

test "an order that's too large to count is refused" {
  expect Plan(small_bike(), Int.max_value()) fails :too_many(_)
  expect Plan(small_bike(), 1_000_000_000_000_000) fails :too_costly
  expect Plan(small_bike(), 1_000_000_000_000).supplies[frame].cost == 300_000_000_000_000.00
}

test "a total that's too large to count is refused, though each part's cost isn't" {
  most: Money = Money.units(Int.max_value())
  items: List<Item> = [assembly("Bike"), bought("Bell", 1, 0.01), bought("Frame", 1, most)]
  expect Plan(Breakdown(items, [line(0, 2, 1)]), 1).total == most
  expect Plan(Breakdown(items, [line(0, 1, 1), line(0, 2, 1)]), 1) fails :too_costly
}

test "both lists are in order of name, whatever the case, as far as the levels allow" {
  items: List<Item> = [
    assembly("Bike"),
    assembly("Wheel"),
    assembly("rack"),
    bought("Nut"),
    bought("bolt"),
  ]
  parts = Breakdown(items, [line(0, 1, 1), line(0, 2, 1), line(1, 3, 1), line(2, 4, 1)])
  plan = Plan(parts, 1)
  expect plan.to_assemble(parts) == [2, 1, 0] and plan.to_buy(parts) == [4, 3]
}

// The model: a worker fetches one item at a time. If the shelf is bare, they build one from its
// contents, or buy one pack and shelve the rest. Stock to check isn't on their shelf.
type Workshop { shelf: List<Int>, built: List<Int>, packs: List<Int>, cents: Int = 0 }

fn Workshop.fetch(edit self, parts: Breakdown, id: Id) {
  if @shelf[id] == 0 {
    match parts.items[id].kind {
      :assembly => {
        for each in parts.lines.filter(each => each.parent == id) {
          for _ in 0..each.quantity { @fetch(parts, each.child) }
        }

        @built[id] += 1
        @shelf[id] = 1
      }
      :part(pack) => {
        @packs[id] += 1
        @shelf[id] = pack.size
        if pack.price is some(price) { @cents += price.units }
      }
    }
  }

  @shelf[id] -= 1
}

test "the lists are what a worker would build and buy, one item at a time" (
  sketch: Sketch,
  order: Small,
) {
  parts = sketch.breakdown()
  zeros = List.filled(parts.items.size, 0)
  var workshop = Workshop {
    shelf: parts.items.map(item => if item.to_check { 0 } else { Int(item.stock) }),
    built: zeros,
    packs: zeros,
  }

  for _ in 0..order { workshop.fetch(parts, bike) }

  plan = Plan(parts, order)
  var built = copy zeros, packs = copy zeros
  for id in plan.to_buy(parts) { packs[id] += plan.supplies[id].packs }
  for id in plan.to_assemble(parts) {
    // Whatever goes into this one has been built already.
    expect parts.lines.all(
      each => each.parent != id or built[each.child] == workshop.built[each.child]
    )
    built[id] += plan.supplies[id].short
  }

  expect built == workshop.built and packs == workshop.packs and plan.total.units == workshop.cents
}
