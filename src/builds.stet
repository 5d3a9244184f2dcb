// What goes into some number of one assembly, and taking that off the shelf once they're built.
import ./breakdown { Breakdown, Refusal }
import ./demand { Count, Demand, work_down }
import ./levels { Id }

// A list of names gives this many, and then says how many more there are.
const most_names = 8

// An assembly that's short in the result is built along the way, and a part that's short is
// missing.
fn demand_of(parts: Breakdown, top: Id, count: Count) -> Demand fails Refusal {
  // All `count` are built, however many there are already.
  var shelf = parts.items.map(item => item.usable_stock())
  shelf[top] = 0
  work_down(parts.lines, parts.levels, top, count, shelf) catch e {
    fail Refusal.too_many(parts.items[e.item].name)
  }
}

// Adds `count` to the count of the assembly `top`, and takes what went into them off the shelf.
pub fn record(parts: Breakdown, top: Id, count: Count) -> Breakdown fails Refusal {
  require top < parts.items.size and parts.is_assembly(top) and not parts.items[top].to_check

  demand = demand_of(parts, top, count)
  if listing(parts, demand.short, id => not parts.is_assembly(id)) is some(missing) {
    fail Refusal.missing_parts(missing)
  }

  var after = parts
  for id, item in parts.items {
    stock = if id == top {
      item.stock.checked_add(count) else fail Refusal.too_many(item.name)
    } else {
      item.stock - (demand.needed[id] - demand.short[id])
    }

    after.set_stock(id, stock)
  }

  after
}

// Names the subassemblies that a build would make along the way, if there are any.
pub fn along_the_way(parts: Breakdown, top: Id, count: Count) -> Text? fails Refusal {
  listing(parts, demand_of(parts, top, count).short, id => id != top and parts.is_assembly(id))
}

// Returns the most of `top` that the shelf has the parts for, or none if it takes no parts.
pub fn most(parts: Breakdown, top: Id) -> Count? {
  if not parts.has_parts(top) { return none }

  // Finished subassemblies run out along the way, so this is a search and not a division.
  var low: Count = 0, high: Count = Int.max_value()
  while low < high {
    middle = high - (high - low) / 2
    if has_parts_for(parts, top, middle) { low = middle } else { high = middle - 1 }
  }

  low
}

fn has_parts_for(parts: Breakdown, top: Id, count: Count) -> Bool {
  // A build that takes more than can be counted is refused too.
  demand = demand_of(parts, top, count) catch _ { return false }
  for id, short in demand.short {
    if short > 0 and not parts.is_assembly(id) { return false }
  }

  true
}

// Names the chosen items whose count isn't 0, with those counts. Returns none if there aren't any.
fn listing(parts: Breakdown, counts: [Count], is_chosen: fn(Id) -> Bool) -> Text? {
  ids = parts.by_name().filter(id => counts[id] > 0 and is_chosen(id))
  if ids.is_empty() { return none }
  named = ids.first_items(most_names).map(id => "{counts[id]} × {parts.items[id].name}").join(", ")
  if ids.size > most_names { "{named}, and {ids.size - most_names} more" } else { named }
}
