// Parts that are delivered, and finished products that leave. Only counts and the order change.
import ./breakdown { Breakdown, Item, Refusal }
import ./demand { Count, product }
import ./job { Job }
import ./levels { Id }

// `gain` is below 0 for ones that have left the shelf. Nothing else about the item has changed.
pub spec fn has_gained(before: Item, after: Item, gain: Int) -> Bool {
  after.stock == before.stock + gain
    and after.name == before.name
    and after.kind == before.kind
    and after.to_check == before.to_check
}

// The count of the item `id` has changed by `gain`, and all else is as it was.
pub spec fn only_gains(before: Breakdown, after: Breakdown, id: Id, gain: Int) -> Bool {
  after.lines == before.lines
    and after.items.size == before.items.size
    and every each, item in before.items {
      has_gained(item, after.items[each], if each == id { gain } else { 0 })
    }
}

pub spec fn pieces_in(item: Item, packs: Int) -> Int {
  if item.kind is :part(pack) { packs * pack.size } else { 0 }
}

// Adds a delivery of one bought part to its count.
pub fn receive(parts: Breakdown, id: Id, packs: Count, loose: Count) -> Breakdown fails Refusal {
  claim if succeeds {
    only_gains(parts, result, id, pieces_in(parts.items[id], packs) + loose)
  }

  var after = parts
  after.set_stock(id, count_with(parts.items[id], packs, loose))
  after
}

// Each part has gained the packs that the shopping list has of it, and all else is as it was.
pub spec fn gains_the_list(before: Job, after: Breakdown) -> Bool {
  after.lines == before.parts.lines
    and after.items.size == before.parts.items.size
    and every id, item in before.parts.items {
      has_gained(item, after.items[id], pieces_in(item, before.plan.supplies[id].packs))
    }
}

pub fn receive_all(job: Job) -> Breakdown fails Refusal {
  claim if succeeds { gains_the_list(job, result) }

  var after = job.parts
  for id, item in job.parts.items {
    packs = job.plan.supplies[id].packs
    if packs > 0 { after.set_stock(id, count_with(item, packs, 0)) }
  }

  after
}

fn count_with(item: Item, packs: Count, loose: Count) -> Count fails Refusal {
  :part(pack) = item.kind else panic("only a bought part is delivered")
  packs.checked_mul(pack.size)?.checked_add(loose)?.checked_add(item.stock)
    else fail Refusal.too_many(item.name)
}

// Takes finished products off the shelf. They're no longer on order.
pub fn hand_over(job: Job, count: Count) -> Job fails Refusal {
  require not job.parts.items[product].to_check
  claim if count > job.parts.items[product].stock { fails }
  claim if succeeds {
    only_gains(job.parts, result.parts, product, -count)
      and result.order == max(job.order - count, 0)
  }

  item = job.parts.items[product]
  if count > item.stock { fail Refusal.too_few(item.stock, item.name) }
  var after = job.parts
  after.set_stock(product, item.stock - count)
  Job(after, max(job.order - count, 0))
}
