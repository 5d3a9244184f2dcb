// What goes into some number of one assembly. It comes off the shelf once they're built, and goes
// back when they're taken apart.
import ./breakdown { Breakdown, Refusal }
import ./demand {
  Count, Demand, is_shortage, nothing_less_will_do, product, use_follows_what_is_made, used_by,
  work_down,
}
import ./job { Job }
import ./levels { Id, Line, quantity_in }
import ./listing { Amount }
import ./plan { Plan }
import ./shelf { has_gained }

part proofs/builds

// An assembly that's short in the result is built along the way, and a part that's short is
// missing.
fn demand_of(parts: Breakdown, top: Id, count: Count) -> Demand fails Refusal {
  // All `count` are built, however many there are already.
  var usable = parts.items.map(item => item.usable_stock())
  usable[top] = 0
  work_down(parts.lines, parts.levels, top, count, usable) catch e {
    fail Refusal.too_many(parts.items[e.item].name)
  }
}

// Returns the chosen items that are short, each with how many.
fn shortages(parts: Breakdown, demand: Demand, is_chosen: fn(Id) -> Bool) -> List<Amount> {
  ids = parts.ids().filter(id => demand.short[id] > 0 and is_chosen(id))
  parts.amounts(ids, id => demand.short[id])
}

// How many of an item go directly into the assemblies that are `made`, over all branches.
spec fn taken(lines: [Line], made: [Int], id: Int) -> Int {
  lines.sum(line => used_by(line, made, id))
}

// `made` has `count` of `top`, and of each other assembly just those that the shelf can't supply.
// No bought part is made. Each count has gained what's made and lost what's taken, and that's all.
spec fn is_built(before: Breakdown, after: Breakdown, top: Id, count: Int, made: [Int]) -> Bool {
  after.lines == before.lines
    and after.items.size == before.items.size
    and made.size == before.items.size
    and taken(before.lines, made, top) == 0
    and every id, item in before.items {
      used = taken(before.lines, made, id)
      usable = if item.to_check { 0 } else { item.stock }
      made[id] == (if id == top { count } else { max(used - usable, 0) })
        and (item.kind is :assembly or made[id] == 0)
        and has_gained(item, after.items[id], made[id] - used)
    }
}

// How many of an item there are in all: the loose ones, and those in each assembly that has it,
// whether that's on the shelf or inside another.
spec fn in_workshop(parts: Breakdown, id: Id) -> Int {
  require id < parts.items.size

  in_workshop_by(parts, id, parts.lines.size)
}

// The same, but through the first `size` lines alone. A recursion can't go through a `sum`.
spec fn in_workshop_by(parts: Breakdown, id: Id, size: Int) -> Int {
  require id < parts.items.size and 0 <= size <= parts.lines.size
  decreases (parts.levels[id], size)

  if size == 0 { return parts.items[id].stock }
  line = parts.lines[size - 1]
  in_workshop_by(parts, id, size - 1)
    + if line.child == id {
      line.quantity * in_workshop_by(parts, line.parent, parts.lines.size)
    } else {
      0
    }
}

// Adds `count` to the count of the assembly `top`, and takes what went into them off the shelf.
pub fn record(parts: Breakdown, top: Id, count: Count) -> Breakdown fails Refusal {
  require top < parts.items.size and parts.is_assembly(top) and not parts.items[top].to_check
  claim if succeeds {
    any made: List<Int> { is_built(parts, result, top, count, made) }
  }

  claim if succeeds { result.items[top].stock == parts.items[top].stock + count }

  // No part is made or lost.
  claim if succeeds {
    every id, item in parts.items {
      item.kind is :assembly or in_workshop(result, id) == in_workshop(parts, id)
    }
  }

  demand = demand_of(parts, top, count)
  missing = shortages(parts, demand, id => not parts.is_assembly(id))
  if not missing.is_empty() { fail Refusal.missing_parts(missing) }

  var after = parts
  for id, item in parts.items {
    stock = if id == top {
      item.stock.checked_add(count) else fail Refusal.too_many(item.name)
    } else {
      item.stock - (demand.needed[id] - demand.short[id])
    }

    after.set_stock(id, stock)
  }

  proof only_builds_below(
    parts,
    top,
    count,
    parts.items.map(item => item.usable_stock()).with_item_at(top, 0),
    demand.short,
    top,
  )
  prove is_built(parts, after, top, count, demand.short)
  prove every id in 0..parts.items.size {
    in_workshop(after, id) == in_workshop(parts, id) + demand.short[id]
  } by {
    gains_what_is_made(parts, after, top, count, demand.short, id, parts.lines.size)
  }

  after
}

// Recording a build of no more than Assemble lists never changes what there is to buy.
pub proof fn leaves_the_same_to_buy(parts: Breakdown, order: Count, top: Id, count: Count, id: Id) {
  require top < parts.items.size and parts.is_assembly(top) and not parts.items[top].to_check
  require id < parts.items.size and not parts.is_assembly(id)
  claim if Plan(parts, order) returns before
      and count <= before.supplies[top].short
      and record(parts, top, count) returns built
      and Plan(built, order) returns after {
    after.supplies[id].short == before.supplies[id].short
      and after.supplies[id].packs == before.supplies[id].packs
      and after.supplies[id].cost == before.supplies[id].cost
  }

  prove every built: Breakdown, made: List<Int>, before: Plan, after: Plan {
    if is_built(parts, built, top, count, made)
        and is_plan_for(before, parts, order)
        and is_plan_for(after, built, order)
        and count <= before.supplies[top].short {
      after.supplies[id].short == before.supplies[id].short
    }
  } by {
    if is_built(parts, built, top, count, made)
        and is_plan_for(before, parts, order)
        and is_plan_for(after, built, order)
        and count <= before.supplies[top].short {
      shortens_by_what_is_made(parts, built, top, count, made, order, before, after, id)
    }
  }
}

// Returns the subassemblies that a build would make along the way.
pub fn along_the_way(parts: Breakdown, top: Id, count: Count) -> List<Amount> fails Refusal {
  shortages(parts, demand_of(parts, top, count), id => id != top and parts.is_assembly(id))
}

// Returns the most of `top` that the shelf has the parts for, or none if it takes no parts.
pub fn most(parts: Breakdown, top: Id) -> Count? {
  if not parts.has_parts(top) { return none }

  // Finished subassemblies run out along the way, so this is a search and not a division.
  var low: Count = 0, high: Count = Int.max_value()
  while low < high {
    middle = high - (high - low) / 2
    if shelf_covers(parts, top, middle) { low = middle } else { high = middle - 1 }
  }

  low
}

// Whether there are enough bought parts on the shelf for a build of `count`.
fn shelf_covers(parts: Breakdown, top: Id, count: Count) -> Bool {
  // A build that takes more than can be counted is refused too.
  demand = demand_of(parts, top, count) catch _ { return false }
  for id, short in demand.short {
    if short > 0 and not parts.is_assembly(id) { return false }
  }

  true
}

// `top` has lost `count`, each item has gained what went directly into those, and that's all.
spec fn is_taken_apart(before: Breakdown, after: Breakdown, top: Id, count: Int) -> Bool {
  after.lines == before.lines
    and after.items.size == before.items.size
    and every id, item in before.items {
      gain = if id == top { -count } else { count * quantity_in(before.lines, top, id) }
      has_gained(item, after.items[id], gain)
    }
}

// Takes `count` off the count of the assembly `top`, and puts what's directly in them on the shelf.
pub fn take_apart(parts: Breakdown, top: Id, count: Count) -> Breakdown fails Refusal {
  require top < parts.items.size and parts.is_assembly(top) and not parts.items[top].to_check
  claim if count > parts.items[top].stock { fails }
  claim if succeeds { is_taken_apart(parts, result, top, count) }

  // No part is made or lost.
  claim if succeeds {
    every id, item in parts.items {
      item.kind is :assembly or in_workshop(result, id) == in_workshop(parts, id)
    }
  }

  whole = parts.items[top]
  if count > whole.stock { fail Refusal.too_few(whole.stock, whole.name) }

  var after = parts
  after.set_stock(top, whole.stock - count)
  for at, line in parts.lines {
    invariant every id, was in parts.items {
      gain = if id == top { -count } else { count * quantity_in(parts.lines[..at], top, id) }
      has_gained(was, after.items[id], gain)
    }

    if line.parent != top { continue }
    item = after.items[line.child]
    stock = line.quantity.checked_mul(count)?.checked_add(item.stock)
      else fail Refusal.too_many(item.name)
    after.set_stock(line.child, stock)
  }

  prove every id in 0..parts.items.size {
    in_workshop(after, id) == in_workshop(parts, id) - if id == top { count } else { 0 }
  } by {
    loses_what_is_taken_apart(parts, after, top, count, id, parts.lines.size)
  }

  after
}

// Taking apart leaves no more packs of any part to buy, unless something joins stock to check.
pub proof fn leaves_no_more_to_buy(before: Job, after: Job, top: Id, count: Count) {
  require top < before.parts.items.size and before.parts.is_assembly(top)
  require is_taken_apart(before.parts, after.parts, top, count) and after.order == before.order
  require keeps_counts_to_check(before.parts, after.parts)
  claim every id, supply in before.plan.supplies { after.plan.supplies[id].packs <= supply.packs }

  prove every id, supply in before.plan.supplies {
    id == top or after.plan.supplies[id].short <= supply.short
  } by {
    rebuilding_will_do(before, after, top, count, id)
  }
}

spec fn keeps_counts_to_check(before: Breakdown, after: Breakdown) -> Bool {
  every id, item in before.items { not item.to_check or after.items[id].stock == item.stock }
}

// Returns the items that taking `top` apart has put on the shelf.
pub fn put_back(before: Breakdown, after: Breakdown, top: Id) -> List<Id> {
  claim every id, item in before.items {
    result.has(id) == (id != top and after.items[id].stock != item.stock)
  }

  before.ids().filter(id => id != top and after.items[id].stock != before.items[id].stock)
}

// Returns how many each of these items has gained.
pub fn gains(before: Breakdown, after: Breakdown, ids: [Id]) -> List<Amount> {
  after.amounts(ids, id => after.items[id].stock - before.items[id].stock)
}
