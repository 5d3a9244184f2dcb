// What recording a build does to the shopping list.
import /src/breakdown { Breakdown, Item, Money }
import /src/job { Job }
import /src/levels { Line }
import /src/samples { Sketch, Small, assembly, bike, bought }
import /src/shelf
import ./answers { outcome_of, refusal_of }

test "a build warns just when some part has more packs to buy, priced or not" (
  sketch: Sketch,
  order: Small,
  count: Small,
) {
  before = Job(shelf.receive_all(Job(sketch.breakdown(), each(0, order))), order)
  for id in before.parts.by_name() {
    outcome = outcome_of(:build(id), before, [(:built, "{count}")]) catch _ { continue }
    is_more = before.parts.by_name().any(part => {
      outcome.job.plan.supplies[part].packs > before.plan.supplies[part].packs
    })

    expect (outcome.warning is not none) == is_more
  }
}

test "an assembly that isn't in use can be built, from parts that the order was counting on" {
  items: List<Item> = [assembly("Bike"), assembly("Trailer"), bought("Bell", stock: 2)]
  lines: List<Line> = [
    Line { parent: bike, child: 2, quantity: 1 },
    Line { parent: 1, child: 2, quantity: 1 },
  ]
  before = Job(Breakdown(items, lines), 1)
  expect outcome_of(:build(1), before, []).job == before
  expect outcome_of(:build(1), before, [(:built, "1")]).warning is none
  expect outcome_of(:build(1), before, [(:built, "2")]).warning
    == "That leaves more to buy. Total cost: 0.00 + 1 unpriced part"
}

test "a build is refused if what it leaves to buy would cost more than can be counted" {
  dear = bought("Bell", 1, Money.units(Int.max_value()), 2)
  lines: List<Line> = [
    Line { parent: bike, child: 2, quantity: 1 },
    Line { parent: 1, child: 2, quantity: 1 },
  ]
  before = Job(Breakdown([assembly("Bike"), assembly("Trailer"), dear], lines), 2)
  expect refusal_of(:build(1), before, [(:built, "2")]) == :too_costly
}
