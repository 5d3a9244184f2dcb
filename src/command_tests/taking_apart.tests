// Taking apart, compared with doing it one at a time.
import /src/breakdown { Breakdown, Item }
import /src/form { Question }
import /src/job { Job }
import /src/levels { Id, Line }
import /src/samples { Sketch, Small, assembly, bike, bought }
import ./answers { outcome_of, refusal_of }

// The model: the items after `count` of `top` are taken apart, one at a time.
fn stripped(parts: Breakdown, top: Id, count: Int) -> List<Item> {
  var items = parts.items
  for _ in 0..count {
    items[top].stock -= 1
    for line in parts.lines.filter(line => line.parent == top) {
      items[line.child].stock += line.quantity
    }
  }

  items
}

test "taking apart is refused just when it would leave more to buy, and warns of stock to check" (
  sketch: Sketch,
  order: Small,
) {
  before = Job(sketch.breakdown(), order)
  ids = before.parts.by_name()
  for top, item in before.parts.items {
    if item.kind is not :assembly or item.to_check { continue }
    for count in 0..=item.stock {
      typed: List<(Question, Text)> = [(:taken_apart, "{count}")]
      items = stripped(before.parts, top, count)
      after = Job(Breakdown(items, before.parts.lines), order)
      if ids.any(id => after.plan.supplies[id].packs > before.plan.supplies[id].packs) {
        expect refusal_of(:take_apart(top), before, typed) is some(:would_join_to_check(_))
      } else {
        outcome = outcome_of(:take_apart(top), before, typed)
        expect outcome.job == after
        expect (outcome.warning else "").contains("Added to stock to check")
          == ids.any(id => items[id].to_check and items[id] != before.parts.items[id])
      }
    }
  }
}

test "taking apart names every count that it adds to, and says what it assumes" (sketch: Sketch) {
  before = Job(sketch.breakdown(), 0)
  ids = before.parts.by_name()
  for top, item in before.parts.items {
    if item.kind is not :assembly or item.to_check { continue }
    for count in 1..=item.stock {
      outcome = outcome_of(:take_apart(top), before, [(:taken_apart, "{count}")])
      (was, now) = (before.parts.items, outcome.job.parts.items)
      gained = ids.filter(id => now[id].stock > was[id].stock)
      gains = gained.map(id => "{now[id].stock - was[id].stock} × {now[id].name}").join(", ")
      said = outcome.warning else ""
      expect said.starts_with("Put back: {if gained.is_empty() { "nothing" } else { gains }}.\n")
      expect said.contains("Check that against what really came off.")
      expect said.contains("count as complete by today's breakdown")
        == gained.any(id => now[id].kind is :assembly and not now[id].to_check)
    }
  }
}

test "taking apart is refused if the order would then need more of a part than can be counted" {
  line = Line { parent: bike, child: 1, quantity: Int.max_value() }
  before = Job(Breakdown([assembly("Bike", 1), bought("Bell")], [line]), 2)
  expect refusal_of(:take_apart(bike), before, [(:taken_apart, "1")]) == :too_many("Bell")
}
