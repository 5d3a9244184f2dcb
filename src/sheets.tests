import ./edits
import ./samples {
  Sketch, Small, bike, bolt, bought, count_in, example, hub, with_to_check, small_bike, wheel,
}

test "the printout has both lists and the cost" {
  expected = """
    Order: 3 × Bike

    To assemble, in this order
    Assembly  Needed  From shelf  To build
    Hub            5           2         3
    Wheel          6           1         5
    Bike           3           0         3

    To buy
    Part   Needed  From shelf  Short  Packs  Of    Cost
    Axle        3           0      3      3   1   21.75
    Bolt       24           3     21      3  10    6.00
    Frame       3           0      3      3   1  900.00
    Spoke     180           0    180      4  50   50.00

    Total cost: 977.75

    """
  expect printout(Job(small_bike([(wheel, 1), (hub, 2), (bolt, 3)]), 3)) == expected
}

test "the printout ends with the stock to check, in order of name" {
  expected = """
    Total cost: 1,012.00

    To check, and not used above
    Hub    1,200
    Wheel      1

    """
  parts = with_to_check(small_bike([(wheel, 1), (hub, 1200)]), [wheel, hub])
  expect printout(Job(parts, 3)).ends_with(expected)
}

test "an empty list says so" {
  text = printout(Job(small_bike(), 0))
  expect text.contains("Nothing to assemble.") and text.contains("Nothing to buy.")
}

test "a part with no price isn't shown as free" {
  job = Job(edits.add_item(small_bike(), bike, bought("Bell"), 1), 1)
  expect Sheet.buy.cells(job, 7) == ["Bell", "1", "0", "1", "1", "1", "no price"]
  expect total_line(job) == "Total cost: 341.50 + 1 unpriced part"
}

test "the total counts every part that it leaves out" {
  with_bell = edits.add_item(small_bike(), bike, bought("Bell"), 1)
  job = Job(edits.add_item(with_bell, bike, bought("Horn"), 1), 1)
  expect total_line(job) == "Total cost: 341.50 + 2 unpriced parts"
}

// A separate script, which fetched one item at a time, bought 17 different parts at this cost.
test "the example's printout has every part to buy" {
  (_, to_buy) = printout(Job.from_json(example)).cut_text("To buy\n")
  rows = (to_buy else "").lines()
  expect rows[1..].find("") == 17 and rows.last() == "Total cost: 3,369.70"
}

// Returns what follows the item's name in part of a printout, with one space between columns.
fn printed_rows(text: Str, name: Str) -> List<Text> {
  text.lines().filter_map(row => row.strip_prefix(name)).map(rest => rest.words().list().join(" "))
}

test "each item that's short or to check is printed once, with its own numbers" (
  sketch: Sketch,
  order: Small,
) {
  job = Job(sketch.breakdown(), order)
  printed = printout(job)
  (lists, to_check) = printed.cut_text("To check, and not used above\n")
  expect (to_check is not none) == job.parts.items.any(item => item.to_check)
  for id, item in job.parts.items {
    expected: List<Text> = if item.to_check { ["{item.stock}"] } else { [] }
    expect printed_rows(to_check else "", item.name) == expected

    needed = job.plan.supplies[id].needed
    usable = if item.to_check { 0 } else { item.stock }
    short = needed - usable
    if short <= 0 {
      expect printed_rows(lists, item.name).is_empty()
      continue
    }

    var row = [needed, usable, short].map(count => count.with_commas()).join(" ")
    if item.kind is :part(pack) {
      packs = short.ceil_div(pack.size)
      cost: Text = if pack.price is some(price) {
        in_cents(packs * price.units)
      } else {
        "no price"
      }

      row += " {packs.with_commas()} {pack.size} {cost}"
    }

    expect printed_rows(lists, item.name) == [row]
  }
}

fn in_cents(cents: Int) -> Text { "{(cents / 100).with_commas()}.{(cents % 100).zero_pad(2)}" }

test "the stock sheet has every item, with all that's on the shelf" (sketch: Sketch, order: Small) {
  job = Job(sketch.breakdown(), order)
  expect Sheet.stock.items(job) == List<Id>.filled_by(job.parts.items.size, id => id)
  for id, item in job.parts.items {
    count = count_in(job.parts, bike, id)
    per_product: Text = if count == 0 { "unused" } else { count.with_commas() }
    on_shelf: Text = if item.to_check { "{item.stock}?" } else { "{item.stock}" }
    expect Sheet.stock.cells(job, id)[..3] == [item.name, per_product, on_shelf]
  }
}
