// Works an order down the levels of a breakdown.
import ./levels { Id, Line, lead_down, quantity_in }

// The finished product is the first item.
pub const product: Id = 0

pub type Count = Int where it >= 0

// For each item, how many are called for in all, and how many of those the shelf can't supply.
pub data Demand { needed: List<Count>, short: List<Count> }

// The number of this item that's needed doesn't fit in an Int.
pub data TooMany { item: Id }

// How many of `item` one line uses up, when `made` says how many of each assembly are built.
pub spec fn used_by(line: Line, made: [Int], item: Int) -> Int {
  if line.child == item and line.parent < made.size { line.quantity * made[line.parent] } else { 0 }
}

// How many of `item` an order for `top` and all of those assemblies use up together.
pub spec fn used(lines: [Line], top: Int, order: Int, made: [Int], item: Int) -> Int {
  (if item == top { order } else { 0 }) + lines.sum(line => used_by(line, made, item))
}

// Each item's stock is taken once from its use in every branch, and only the assemblies that are
// still short use anything.
pub spec fn is_shortage(lines: [Line], top: Int, order: Int, stock: [Int], short: [Int]) -> Bool {
  short.size == stock.size and every item in 0..stock.size {
    short[item] == max(used(lines, top, order, short, item) - stock[item], 0)
  }
}

pub fn work_down(lines: [Line], levels: [Size], top: Id, order: Count, stock: [Count]) -> Demand {
  proved require lead_down(lines, levels) and stock.size == levels.size and top < levels.size
  claim if succeeds { is_shortage(lines, top, order, stock, result.short) }
  claim if succeeds {
    result.needed.size == stock.size and every item in 0..stock.size {
      result.needed[item] == used(lines, top, order, result.short, item)
    }
  }

  var needed = List<Count>.filled(stock.size, 0), short = List<Count>.filled(stock.size, 0)
  needed[top] = order
  short[top] = max(order - stock[top], 0)

  // In this order, an assembly's shortage is final before any of its own lines is reached.
  var top_down = copy lines
  top_down.sort_by_int(line => levels[line.parent])
  for at, line in top_down {
    invariant every item in 0..stock.size { short[item] == max(needed[item] - stock[item], 0) }
    invariant every item in 0..stock.size {
      needed[item] == used(top_down[..at], top, order, short, item)
    }

    total = line.quantity.checked_mul(short[line.parent])?.checked_add(needed[line.child])
      else fail TooMany { item: line.child }
    needed[line.child] = total
    short[line.child] = max(total - stock[line.child], 0)
    prove every done in top_down[..at] { done.parent != line.child }
  }

  prove every item in 0..stock.size {
    used(top_down, top, order, short, item) == used(lines, top, order, short, item)
  }

  Demand { needed, short }
}

// Building `extra` more of one assembly uses that many more sets of its contents. `extra` is below
// 0 if fewer are built.
pub proof fn use_follows_what_is_made(lines: [Line], made: [Int], assembly: Id, extra: Int) {
  require assembly < made.size
  claim every item in 0..made.size {
    used(lines, product, 1, made.with_item_at(assembly, made[assembly] + extra), item)
      == used(lines, product, 1, made, item) + extra * quantity_in(lines, assembly, item)
  }

  if lines.size > 0 {
    use_follows_what_is_made(lines[..lines.size - 1], made, assembly, extra)
  }
}

// No way of filling the order gets by with making or buying fewer of any item than is short.
pub proof fn nothing_less_will_do(
  lines: [Line],
  levels: [Size],
  order: Int,
  stock: [Int],
  short: [Int],
  other: [Int],
  item: Int,
) {
  require lead_down(lines, levels) and stock.size == levels.size and 0 <= item < stock.size
  require is_shortage(lines, product, order, stock, short)
  require other.size == stock.size and every each in 0..stock.size {
    other[each] >= 0 and stock[each] + other[each] >= used(lines, product, order, other, each)
  }

  decreases levels[item]
  claim short[item] <= other[item]

  prove every line in lines { used_by(line, short, item) <= used_by(line, other, item) } by {
    if line.child == item {
      nothing_less_will_do(lines, levels, order, stock, short, other, line.parent)
    }
  }
}
