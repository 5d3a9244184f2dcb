// Counting and editing an item.
import /src/breakdown { Item }
import /src/commands { Command }
import /src/job { Job }
import /src/samples { Sketch, assembly, bolt, hub, with_to_check, small_bike, wheel }
import ./answers { order_of, outcome_of }

test "the stock count that's typed into the edit form is kept" {
  id = each(bolt, wheel)
  before = order_of(3)
  after = outcome_of(:edit_item(id), before, [(:stock, "17")]).job
  expect after.parts.items[id] == Item { ..before.parts.items[id], stock: 17 }
}

test "counting clears to_check, and the edit form does only if a count is typed" {
  before = Job(with_to_check(small_bike([(wheel, 1), (hub, 2)]), [wheel, hub]), 3)
  (command, typed, stock, stays) = each(
    (Command.count_stock(wheel), "", 1, false),
    (Command.count_stock(wheel), "0", 0, false),
    (Command.edit_item(wheel), "1", 1, false),
    (Command.edit_item(wheel), "0", 0, false),
    (Command.edit_item(wheel), "", 1, true),
    (Command.edit_item(wheel), " ", 1, true),
  )
  after = outcome_of(command, before, [(:stock, typed)]).job.parts
  expect after.items[wheel] == Item { ..assembly("Wheel", stock), to_check: stays }
  expect after.items[hub].to_check
}

test "a change leaves the order alone, even if it's for none" {
  order = each(0, 1, 3)
  expect outcome_of(:count_stock(bolt), order_of(order), [(:stock, "9")]).job.order == order
  expect outcome_of(:dissolve(0), order_of(order), []).job.order == order
}

test "retyping an item's name keeps all else about it" (sketch: Sketch) {
  before = Job(sketch.breakdown(), 2)
  for id, item in before.parts.items {
    after = outcome_of(:edit_item(id), before, [(:item_name, "Renamed")]).job
    expect after.parts.items[id] == Item { ..item, name: "Renamed" }
  }
}
