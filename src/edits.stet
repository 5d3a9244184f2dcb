// Changes to the design, and to what's known about an item. Each returns a new breakdown, so one
// that's refused leaves the old one as it was. The claims say that nothing else in it changes.
import big { Integer }
import ./breakdown { Breakdown, Item, Refusal, are_kept }
import ./demand { product }
import ./levels { Id, Line, Quantity }

// Puts an item that's already listed into an assembly, which mustn't have it yet.
pub fn add_line(parts: Breakdown, line: Line) -> Breakdown {
  claim if succeeds {
    result.items == parts.items and result.lines == parts.lines + [line]
  }

  Breakdown(parts.items, parts.lines + [line])
}

// Lists a new item, which is the last, and puts it into an assembly.
pub fn add_item(parts: Breakdown, parent: Id, item: Item, quantity: Quantity) -> Breakdown {
  claim if succeeds {
    result.items == parts.items + [item]
      and result.lines == parts.lines + [Line { parent, child: parts.items.size, quantity }]
  }

  parts.check_name(parts.items.size, item.name)
  line = Line { parent, child: parts.items.size, quantity }
  Breakdown(parts.items + [item], parts.lines + [line])
}

pub fn set_quantity(parts: Breakdown, at: Size, quantity: Quantity) -> Breakdown {
  claim if succeeds {
    result.items == parts.items
      and result.lines == parts.lines.with_item_at(at, Line { ..parts.lines[at], quantity })
  }

  var lines = parts.lines
  lines[at].quantity = quantity
  Breakdown(parts.items, lines)
}

// The item stays listed with its stock, since that's still on the shelf.
pub fn remove_line(parts: Breakdown, at: Size) -> Breakdown {
  claim if succeeds {
    result.items == parts.items and result.lines == parts.lines.without(at)
  }

  var lines = parts.lines
  _ = lines.remove(at)
  Breakdown(parts.items, lines)
}

pub fn replace_item(parts: Breakdown, id: Id, item: Item) -> Breakdown {
  claim if succeeds {
    result.items == parts.items.with_item_at(id, item) and result.lines == parts.lines
  }

  parts.check_name(id, item.name)
  var items = parts.items
  items[id] = item
  Breakdown(items, parts.lines)
}

// Every line but the deleted item's own is still there, and joins the same two items as it did.
pub spec fn is_deleted(before: Breakdown, after: Breakdown, id: Id) -> Bool {
  kept = before.lines.filter(line => line.parent != id)
  id < before.items.size
    and after.items == before.items.without(id)
    and after.lines.size == kept.size
    and every at, line in after.lines {
      after.items[line.parent] == before.items[kept[at].parent]
        and after.items[line.child] == before.items[kept[at].child]
        and line.quantity == kept[at].quantity
    }
}

// Forgets an item that no assembly uses, and that has none on the shelf. The items after it each
// move up one place.
pub fn delete_item(parts: Breakdown, id: Id) -> Breakdown {
  claim if succeeds { parts.items[id].stock == 0 and is_deleted(parts, result, id) }
  claim if id == product or parts.lines.any(line => line.child == id) { fails }

  if id == product { fail Refusal.no_product }
  if parts.lines.first_where(line => line.child == id) is some(use) {
    fail Refusal.still_used(parts.items[id].name, parts.items[use.parent].name)
  }

  if parts.items[id].stock > 0 { fail Refusal.still_stocked(parts.items[id]) }

  var items = parts.items, lines = parts.lines.filter(line => line.parent != id)
  _ = items.remove(id)
  for edit line in lines {
    if line.parent > id { line.parent -= 1 }
    if line.child > id { line.child -= 1 }
  }

  Breakdown(items, lines)
}

// Sets `to_check` on the finished stock that needs more of some bought part after a change. The
// change may only be to lines that have `item` as their child. What's in `item` is then as it was,
// so an assembly lacks a part just when it holds more of `item`, and that has a part in it.
pub fn with_lacking_to_check(before: Breakdown, take after: Breakdown, item: Id) -> Breakdown {
  claim are_kept(after.items, result.items)
  claim result.lines == after.lines and result.per_product == after.per_product

  if not after.has_parts(item) { return after }

  held = holdings(before, item)
  holds = holdings(after, item)
  var updated = after
  for id, was in before.items {
    if was.stock > 0 and holds[id].compare(held[id]) > 0 { updated.set_to_check(id) }
  }

  updated
}

// Returns the assemblies with finished ones on the shelf that hold a different number of `item`
// after a change than before it. Those were built to the old design. One that the product doesn't
// use now is among them, since it can be put back.
pub fn outdated_stock(before: Breakdown, after: Breakdown, item: Id) -> List<Id> {
  held = holdings(before, item)
  holds = holdings(after, item)
  before.ids().filter(id => before.items[id].stock > 0 and held[id] != holds[id])
}

// Returns how many of `item` are in one of each item, at any depth. In an assembly that the product
// doesn't use, that may not fit in an Int.
fn holdings(parts: Breakdown, item: Id) -> List<Integer> {
  var held =
    List.filled_by(parts.items.size, id => Integer.from_int(if id == item { 1 } else { 0 }))
  var bottom_up = parts.lines
  bottom_up.sort_by_int(line => -parts.levels[line.parent])
  for line in bottom_up {
    held[line.parent] = held[line.parent].add(held[line.child].mul_int(line.quantity))
  }

  held
}
