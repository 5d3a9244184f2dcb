// Breakdowns for the other tests.
import ./breakdown { Breakdown, Item, Name, Pack, Price }
import ./demand { Count }
import ./levels { Id, Line, Quantity }

pub const bike = 0
pub const wheel = 1
pub const hub = 2
pub const spoke = 3
pub const bolt = 4
pub const axle = 5
pub const frame = 6

pub fn assembly(name: Name, stock: Count = 0) -> Item { Item { name, kind: :assembly, stock } }

pub fn bought(name: Name, size: Quantity = 1, price: Price? = none, stock: Count = 0) -> Item {
  Item { name, kind: :part(Pack { size, price }), stock }
}

pub fn line(parent: Id, child: Id, quantity: Quantity) -> Line { Line { parent, child, quantity } }

// Bolts are used on two levels. `stock` says what's on the shelf.
pub fn small_bike(stock: [(Id, Count)] = []) -> Breakdown {
  var items: List<Item> = [
    assembly("Bike"),
    assembly("Wheel"),
    assembly("Hub"),
    bought("Spoke", 50, 12.50),
    bought("Bolt", 10, 2.00),
    bought("Axle", 1, 7.25),
    bought("Frame", 1, 300.00),
  ]
  for (id, count) in stock { items[id].stock = count }

  lines: List<Line> = [
    line(bike, wheel, 2),
    line(bike, bolt, 6),
    line(bike, frame, 1),
    line(wheel, spoke, 36),
    line(wheel, hub, 1),
    line(hub, axle, 1),
    line(hub, bolt, 2),
  ]
  Breakdown(items, lines) catch e { panic("{e}") }
}
