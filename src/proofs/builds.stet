// Why a build and taking apart each keep every part, why a build that's on the list leaves the same
// to buy, and why taking apart leaves no more. Each proof works down the levels, and follows how
// many of each assembly were put together or taken apart.
part of builds

// Nothing else on the level of `top`, or above it, is built along the way.
proof fn only_builds_below(
  parts: Breakdown,
  top: Id,
  count: Int,
  stock: [Int],
  made: [Int],
  id: Id,
) {
  require top < parts.items.size and id < parts.items.size and parts.levels[id] <= parts.levels[top]
  require stock.size == parts.items.size and every each in stock { each >= 0 }
  require is_shortage(parts.lines, top, count, stock, made)
  decreases parts.levels[id]
  claim taken(parts.lines, made, id) == 0

  prove every line in parts.lines { used_by(line, made, id) == 0 } by {
    if line.child == id {
      only_builds_below(parts, top, count, stock, made, line.parent)
    }
  }
}

// The workshop has more of an item by just the number that were put together. Until every
// line is counted, that's less by what the rest of them took.
proof fn gains_what_is_made(
  before: Breakdown,
  after: Breakdown,
  top: Id,
  count: Int,
  made: [Int],
  id: Id,
  size: Int,
) {
  require id < before.items.size and is_built(before, after, top, count, made)
  require 0 <= size <= before.lines.size
  decreases (before.levels[id], size)
  claim in_workshop_by(after, id, size) - in_workshop_by(before, id, size)
    == made[id] - taken(before.lines, made, id) + taken(before.lines[..size], made, id)

  if size > 0 {
    spec line = before.lines[size - 1]
    gains_what_is_made(before, after, top, count, made, id, size - 1)
    if line.child == id {
      gains_what_is_made(before, after, top, count, made, line.parent, before.lines.size)
    }
  }
}

spec fn is_plan_for(plan: Plan, parts: Breakdown, order: Int) -> Bool {
  is_shortage(
    parts.lines,
    product,
    order,
    parts.items.map(item => item.usable_stock()),
    plan.supplies.map(each => each.short),
  )
}

// Each item is short by as many fewer as were put together, which is none for a bought part.
proof fn shortens_by_what_is_made(
  parts: Breakdown,
  built: Breakdown,
  top: Id,
  count: Count,
  made: [Int],
  order: Count,
  before: Plan,
  after: Plan,
  id: Id,
) {
  require id < parts.items.size and is_built(parts, built, top, count, made)
  require is_plan_for(before, parts, order) and is_plan_for(after, built, order)
  require top < parts.items.size and not parts.items[top].to_check
  require count <= before.supplies[top].short
  decreases parts.levels[id]
  claim after.supplies[id].short == before.supplies[id].short - made[id]

  spec was_short = before.supplies.map(each => each.short)
  spec short = after.supplies.map(each => each.short)
  prove every line in parts.lines {
    used_by(line, short, id) == used_by(line, was_short, id) - used_by(line, made, id)
  } by {
    if line.child == id {
      shortens_by_what_is_made(parts, built, top, count, made, order, before, after, line.parent)
    }
  }

  prove taken(parts.lines, short, id)
    == taken(parts.lines, was_short, id) - taken(parts.lines, made, id)
  prove taken(parts.lines, short, id) >= 0 and taken(parts.lines, made, id) >= 0
}

// The workshop has fewer of `top`, and the same of all else. Until every line is counted, it has
// more by what the rest of them gave back.
proof fn loses_what_is_taken_apart(
  before: Breakdown,
  after: Breakdown,
  top: Id,
  count: Int,
  id: Id,
  size: Int,
) {
  require id < before.items.size and is_taken_apart(before, after, top, count)
  require 0 <= size <= before.lines.size
  decreases (before.levels[id], size)
  claim in_workshop_by(after, id, size) - in_workshop_by(before, id, size)
    == if id == top {
      -count
    } else {
      count * quantity_in(before.lines, top, id)
        - count * quantity_in(before.lines[..size], top, id)
    }

  if size > 0 {
    spec line = before.lines[size - 1]
    loses_what_is_taken_apart(before, after, top, count, id, size - 1)
    if line.child == id {
      loses_what_is_taken_apart(before, after, top, count, line.parent, before.lines.size)
    }
  }
}

// The old lists still fill the order if what was taken apart is built again from what came out of
// it. The new lists are the least that do, so they're short of no more.
proof fn rebuilding_will_do(before: Job, after: Job, top: Id, count: Count, id: Id) {
  require top < before.parts.items.size and id < before.parts.items.size
  require is_taken_apart(before.parts, after.parts, top, count) and after.order == before.order
  require keeps_counts_to_check(before.parts, after.parts)
  claim id == top or after.plan.supplies[id].short <= before.plan.supplies[id].short

  spec lines = before.parts.lines
  spec was_short = before.plan.supplies.map(each => each.short)
  spec short = after.plan.supplies.map(each => each.short)
  spec usable = after.parts.items.map(item => item.usable_stock())
  spec rebuilt = was_short.with_item_at(top, was_short[top] + count)
  use_follows_what_is_made(lines, was_short, top, count)
  nothing_less_will_do(lines, before.parts.levels, before.order, usable, short, rebuilt, id)
}
