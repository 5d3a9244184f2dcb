// What to assemble and what to buy for an order.
import ./breakdown { Breakdown, Item, Money, Pack, Refusal }
import ./demand { Count, is_shortage, product, used, work_down }
import ./levels { Id }

// Where the `needed` of one item come from. An assembly that's short is built, and has no packs.
pub data Supply {
  needed: Count,
  from_shelf: Count,
  short: Count,
  packs: Count = 0,
  // This is 0 for a part that has no price yet.
  cost: Money = 0,
}

// `supplies` has an entry for each item of the breakdown.
pub data Plan { supplies: List<Supply>, total: Money }

// No fewer packs would cover the shortage, and the cost is for every one of them.
pub spec fn buys_fewest(pack: Pack, supply: Supply) -> Bool {
  supply.packs * pack.size >= supply.short
    and (supply.packs - 1) * pack.size < supply.short
    and supply.cost.units == if pack.price is some(price) { supply.packs * price.units } else { 0 }
}

// The shelf is used first, and gives no more than it holds.
pub spec fn is_supplied(item: Item, supply: Supply) -> Bool {
  supply.from_shelf == min(supply.needed, item.usable_stock())
    and supply.from_shelf + supply.short == supply.needed
    and match item.kind {
      :assembly => supply.packs == 0 and supply.cost == 0
      :part(pack) => buys_fewest(pack, supply)
    }
}

// How many there are to work with, once the lists have been followed.
pub spec fn available(item: Item, supply: Supply) -> Int {
  item.usable_stock() + match item.kind {
    :assembly => supply.short
    :part(pack) => supply.packs * pack.size
  }
}

// Each shortage is the order's, each is supplied as above, and the total is what they all cost.
pub spec fn fills_order(plan: Plan, parts: Breakdown, order: Int) -> Bool {
  usable = parts.items.map(item => item.usable_stock())
  is_shortage(parts.lines, product, order, usable, plan.supplies.map(each => each.short))
    and plan.total.units == plan.supplies.sum(supply => supply.cost.units)
    and every id, supply in plan.supplies { is_supplied(parts.items[id], supply) }
}

pub fn Plan.new(parts: Breakdown, order: Count) -> Plan fails Refusal {
  claim if succeeds {
    result.supplies.size == parts.items.size and every id, supply in result.supplies {
      supply.needed
          == used(parts.lines, product, order, result.supplies.map(each => each.short), id)
        and is_supplied(parts.items[id], supply)
    }
  }

  claim if succeeds {
    result.total.units == result.supplies.sum(supply => supply.cost.units)
  }

  // Nobody who follows the lists runs out of anything.
  claim if succeeds {
    every id, supply in result.supplies {
      available(parts.items[id], supply)
        >= used(parts.lines, product, order, result.supplies.map(each => each.short), id)
    }
  }

  // All that's needed of an assembly that's to check is built, and any other stock is used first.
  claim if succeeds {
    every id, item in parts.items {
      supply = result.supplies[id]
      supply.short == if item.to_check { supply.needed } else { max(supply.needed - item.stock, 0) }
    }
  }

  // `nothing_less_will_do` shows that these shortages are the least that any plan could have.
  claim if succeeds {
    is_shortage(
      parts.lines,
      product,
      order,
      parts.items.map(item => item.usable_stock()),
      result.supplies.map(each => each.short),
    )
  }

  demand = work_down(
    parts.lines,
    parts.levels,
    product,
    order,
    parts.items.map(item => item.usable_stock()),
  ) catch e {
    fail Refusal.too_many(parts.items[e.item].name)
  }

  var supplies = List<Supply>(), total: Money = 0
  for id, item in parts.items {
    invariant supplies.size == id and total.units == supplies.sum(supply => supply.cost.units)
    invariant every done, supply in supplies {
      supply.needed == demand.needed[done]
        and supply.short == demand.short[done]
        and is_supplied(parts.items[done], supply)
    }

    supply = supply_of(item, demand.needed[id]) else fail Refusal.too_costly
    total = total.checked_add(supply.cost) else fail Refusal.too_costly
    supplies.push(supply)
  }

  Plan { supplies, total }
}

// Returns none if the cost is too large to count.
fn supply_of(item: Item, needed: Count) -> Supply? {
  claim if result is some(supply) { supply.needed == needed and is_supplied(item, supply) }

  from_shelf = min(needed, item.usable_stock())
  short = needed - from_shelf
  :part(pack) = item.kind else return Supply { needed, from_shelf, short }
  packs = short.ceil_div(pack.size)
  price = pack.price else return Supply { needed, from_shelf, short, packs }
  Supply { needed, from_shelf, short, packs, cost: Money.units(try packs.checked_mul(price.units)) }
}

// Returns the assemblies to build, each after all of those that go into it.
pub fn Plan.to_assemble(self, parts: Breakdown) -> List<Id> {
  claim every id, item in parts.items {
    result.count_of(id) == if item.kind is :assembly and @supplies[id].short > 0 { 1 } else { 0 }
  }

  // Working from the top, nobody reaches an assembly before one that goes into it.
  claim every line in parts.lines, at in 0..result.size, later in at..result.size {
    result[at] != line.parent or result[later] != line.child
  }

  var ids = parts.by_name().filter(id => parts.is_assembly(id) and @supplies[id].short > 0)
  ids.sort_by_int(id => -parts.levels[id])
  ids
}

// Returns the parts to buy, in order of name.
pub fn Plan.to_buy(self, parts: Breakdown) -> List<Id> {
  claim every id in 0..parts.items.size {
    result.count_of(id) == if @supplies[id].packs > 0 { 1 } else { 0 }
  }

  parts.by_name().filter(id => @supplies[id].packs > 0)
}

// Returns how many parts on the shopping list have no price, and so aren't in the total.
pub fn Plan.unpriced_count(self, parts: Breakdown) -> Size {
  claim result == range_list(0, parts.items.size).count(id => {
    parts.items[id].kind is :part(pack) and pack.price is none and @supplies[id].packs > 0
  })

  var count: Size = 0
  for id, item in parts.items {
    if item.kind is :part(pack) and pack.price is none and @supplies[id].packs > 0 { count += 1 }
  }

  count
}
