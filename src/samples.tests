// Breakdowns for the other tests.
import ./breakdown { Breakdown, Item, Money, Name, Pack, Price }
import ./demand { Count }
import ./levels { Id, Line, Quantity }

// An order for five, which costs 3,369.70.
pub const example: [u8] = embed "../examples/cargo-bicycle.json"

pub const bike = 0
pub const wheel = 1
pub const hub = 2
pub const spoke = 3
pub const bolt = 4
pub const axle = 5
pub const frame = 6

pub fn assembly(name: Name, stock: Count = 0) -> Item { Item { name, kind: :assembly, stock } }

pub fn bought(name: Name, size: Quantity = 1, price: Price? = none, stock: Count = 0) -> Item {
  Item { name, kind: :part(Pack { size, price }), stock }
}

pub fn line(parent: Id, child: Id, quantity: Quantity) -> Line { Line { parent, child, quantity } }

// Bolts are used on two levels. `stock` says what's on the shelf.
pub fn small_bike(stock: [(Id, Count)] = []) -> Breakdown {
  var items: List<Item> = [
    assembly("Bike"),
    assembly("Wheel"),
    assembly("Hub"),
    bought("Spoke", 50, 12.50),
    bought("Bolt", 10, 2.00),
    bought("Axle", 1, 7.25),
    bought("Frame", 1, 300.00),
  ]
  for (id, count) in stock { items[id].stock = count }

  lines: List<Line> = [
    line(bike, wheel, 2),
    line(bike, bolt, 6),
    line(bike, frame, 1),
    line(wheel, spoke, 36),
    line(wheel, hub, 1),
    line(hub, axle, 1),
    line(hub, bolt, 2),
  ]
  Breakdown(items, lines) catch e { panic("{e}") }
}

// The same breakdown, with these assemblies to check.
pub fn with_to_check(parts: Breakdown, ids: [Id]) -> Breakdown {
  var items = parts.items
  for id in ids { items[id].to_check = true }
  Breakdown(items, parts.lines) catch e { panic("{e}") }
}

pub fn none_to_check(parts: Breakdown) -> List<Item> {
  parts.items.map(item => Item { ..item, to_check: false })
}

pub fn line_at(parts: Breakdown, parent: Id, child: Id) -> Size {
  parts.find_line(parent, child) else panic("there's no such line")
}

// Lists an assembly's contents, as in "1 Axle, 2 Bolt".
pub fn contents(parts: Breakdown, name: Str) -> Text {
  var lines = parts.lines.filter(each => parts.items[each.parent].name == name)
  lines.sort_by(each => parts.items[each.child].name[..])
  lines.map(each => "{each.quantity} {parts.items[each.child].name}").join(", ")
}

// The model: counts `item` in one `whole` by walking every branch.
pub fn count_in(parts: Breakdown, whole: Id, item: Id) -> Int {
  if whole == item { return 1 }
  parts.lines
    .filter(each => each.parent == whole)
    .sum(each => each.quantity * count_in(parts, each.child, item))
}

// Generated tests take a Sketch. Its numbers are small, so that branches often share an item.
pub type Small = Int where 0 <= it <= 7
pub data SketchItem { stock: Small, to_check: Bool, pack_size: Small, cents: u16? }
pub data Sketch { items: [SketchItem; 8], lines: List<(Small, Small, Small)> }

// Assemblies are listed out of their order from top to bottom, so that nothing can rely on it.
const top_down: [Id; 8] = [0, 4, 2, 3, 1, 5, 6, 7]
const assembly_count = 5

pub fn Sketch.breakdown(self) -> Breakdown {
  var items = List<Item>()
  for id, item in @items {
    price: Price? = if item.cents is some(cents) { Money.units(Int(cents)) } else { none }
    items.push(
      if id < assembly_count {
        stock = item.stock / 2
        Item { ..assembly("assembly {id}", stock), to_check: item.to_check and stock > 0 }
      } else {
        bought("part {id}", item.pack_size + 1, price, item.stock * 3)
      }
    )
  }

  var lines = List<Line>()
  for (first, second, count) in @lines {
    parent = top_down[min(first, second)]
    child = top_down[max(first, second)]
    is_new = not lines.any(each => each.parent == parent and each.child == child)
    if parent != child and parent < assembly_count and is_new {
      lines.push(line(parent, child, count % 4 + 1))
    }
  }

  Breakdown(items, lines) catch e { panic("{e}") }
}
