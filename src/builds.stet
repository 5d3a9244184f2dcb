// What goes into some number of one assembly, and taking that off the shelf once they're built.
import ./breakdown { Breakdown, Refusal }
import ./demand { Count, Demand, work_down }
import ./levels { Id }

// A list of names gives this many, and then says how many more there are.
const most_names = 8

// An assembly that's short in the result is built along the way, and a part that's short is
// missing.
fn demand_of(parts: Breakdown, top: Id, count: Count) -> Demand fails Refusal {
  // All `count` are built, however many there are already.
  var shelf = parts.items.map(item => item.usable_stock())
  shelf[top] = 0
  work_down(parts.lines, parts.levels, top, count, shelf) catch e {
    fail Refusal.too_many(parts.items[e.item].name)
  }
}

// Adds `count` to the count of the assembly `top`, and takes what went into them off the shelf.
pub fn record(parts: Breakdown, top: Id, count: Count) -> Breakdown fails Refusal {
  require top < parts.items.size and parts.is_assembly(top) and not parts.items[top].to_check

  demand = demand_of(parts, top, count)
  if listing(parts, demand.short, id => not parts.is_assembly(id)) is some(missing) {
    fail Refusal.missing_parts(missing)
  }

  var after = parts
  for id, item in parts.items {
    stock = if id == top {
      item.stock.checked_add(count) else fail Refusal.too_many(item.name)
    } else {
      item.stock - (demand.needed[id] - demand.short[id])
    }

    after.set_stock(id, stock)
  }

  after
}

// Names the chosen items whose count isn't 0, with those counts. Returns none if there aren't any.
fn listing(parts: Breakdown, counts: [Count], is_chosen: fn(Id) -> Bool) -> Text? {
  ids = parts.by_name().filter(id => counts[id] > 0 and is_chosen(id))
  if ids.is_empty() { return none }
  named = ids.first_items(most_names).map(id => "{counts[id]} × {parts.items[id].name}").join(", ")
  if ids.size > most_names { "{named}, and {ids.size - most_names} more" } else { named }
}
