// Changes to how the parts are grouped, which leave the number of each per product as it was.
import ./breakdown { Breakdown, Refusal, are_per_product }
import ./demand { nothing_less_will_do, used, used_by }
import ./levels { Id, Line, Quantity }

part proofs/regroup

// How many of `child` go directly into one `parent`.
pub spec fn quantity_in(lines: [Line], parent: Int, child: Int) -> Int {
  lines.sum(line => if line.parent == parent and line.child == child { line.quantity } else { 0 })
}

// Takes `amount` off the line at `at`, and puts as many into each `target` as make up for that.
pub fn move(parts: Breakdown, at: Size, amount: Quantity, target: Id) -> Breakdown fails Refusal {
  require at < parts.lines.size and amount <= parts.lines[at].quantity and target < parts.items.size
  spec moved = parts.lines[at]
  spec in_all = amount * parts.per_product[moved.parent]

  // Nothing is gained or lost, and no stock count changes.
  claim if succeeds {
    result.per_product == parts.per_product and result.items == parts.items
  }

  claim if succeeds {
    quantity_in(result.lines, moved.parent, moved.child)
      == quantity_in(parts.lines, moved.parent, moved.child) - amount
  }

  claim if parts.per_product[target] > 0 and in_all % parts.per_product[target] != 0 { fails }

  line = parts.lines[at]
  if target == line.parent {
    fail Refusal.listed_twice(parts.items[line.child].name, parts.items[target].name)
  }

  share = share_of(parts, line, amount, target)
  var lines = copy parts.lines
  take_from(edit lines, at, amount)
  add_to(edit lines, Line { parent: target, child: line.child, quantity: share })
  prove are_per_product(lines, parts.per_product)
  regrouped = Breakdown(parts.items, lines)
  proof counts_are_unique(regrouped, parts.per_product)
  regrouped
}

// Returns how many go into each `target`, to make up for `amount` of this line.
fn share_of(parts: Breakdown, line: Line, amount: Quantity, target: Id) -> Quantity fails Refusal {
  claim if succeeds {
    result * parts.per_product[target] == amount * parts.per_product[line.parent]
  }

  if not parts.is_assembly(target) { fail Refusal.not_an_assembly(parts.items[target].name) }
  for id in [line.parent, target] {
    if parts.per_product[id] == 0 { fail Refusal.not_in_product(parts.items[id].name) }
  }

  in_all = amount * parts.per_product[line.parent]
  copies = parts.per_product[target]
  if in_all % copies != 0 {
    fail Refusal.fraction(in_all, parts.items[line.child].name, copies, parts.items[target].name)
  }

  in_all / copies
}

fn take_from(edit lines: List<Line>, at: Size, amount: Quantity) {
  require at < lines.size and amount <= lines[at].quantity
  claim differs_by(lines, old lines, (old lines)[at].parent, (old lines)[at].child, -amount)

  if amount == lines[at].quantity { _ = lines.remove(at) } else { lines[at].quantity -= amount }
}

// If the assembly already has that item, this adds to its quantity.
fn add_to(edit lines: List<Line>, added: Line) {
  claim differs_by(lines, old lines, added.parent, added.child, added.quantity)

  at = lines.find_where(line => line.parent == added.parent and line.child == added.child)
    else return lines.push(added)
  lines[at].quantity += added.quantity
}
