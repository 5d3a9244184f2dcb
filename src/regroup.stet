// Changes to how the parts are grouped, which leave the number of each per product as it was.
import ./breakdown { Breakdown, Item, Name, Refusal, are_distinct, are_per_product, is_kept }
import ./demand { nothing_less_will_do, product, use_follows_what_is_made, used, used_by }
import ./levels { Id, Line, Quantity, quantity_in }

part proofs/regroup

// This is `amount` for one pair of a parent and a child, and 0 for any other.
pub spec fn only_at(parent: Int, child: Int, at_parent: Int, at_child: Int, amount: Int) -> Int {
  if parent == at_parent and child == at_child { amount } else { 0 }
}

// What any regrouping keeps: every item with its stock, and the number of each bought part per
// product. It adds no stock and no parts.
pub spec fn is_regrouped(before: Breakdown, after: Breakdown) -> Bool {
  before.items.size <= after.items.size and every id, item in after.items {
    if id < before.items.size {
      is_kept(before.items[id], item)
        and (item.kind is :assembly or after.per_product[id] == before.per_product[id])
    } else {
      item.kind is :assembly and item.stock == 0
    }
  }
}

// Takes `amount` off the line at `at`, and puts as many into each `target` as make up for that.
pub fn move(parts: Breakdown, at: Size, amount: Quantity, target: Id) -> Breakdown fails Refusal {
  require at < parts.lines.size and amount <= parts.lines[at].quantity and target < parts.items.size
  spec moved = parts.lines[at]
  spec in_all = amount * parts.per_product[moved.parent]

  // Nothing is gained or lost, and no stock count changes.
  claim if succeeds { is_regrouped(parts, result) }
  claim if succeeds {
    result.per_product == parts.per_product and result.items == parts.items
  }

  claim if parts.per_product[target] == 0 or in_all % parts.per_product[target] != 0 { fails }

  // That line loses `amount`, the target gains its share, and every other line is left alone.
  claim if succeeds {
    every parent: Int, child: Int {
      quantity_in(result.lines, parent, child)
        == quantity_in(parts.lines, parent, child)
          - only_at(parent, child, moved.parent, moved.child, amount)
          + only_at(parent, child, target, moved.child, in_all / parts.per_product[target])
    }
  }

  line = parts.lines[at]
  share = share_of(parts, line, amount, target)
  var lines = copy parts.lines
  take_from(edit lines, at, amount)
  add_to(edit lines, Line { parent: target, child: line.child, quantity: share })

  // The old counts still add up under the new lines.
  prove are_per_product(lines, parts.per_product)
  regrouped = Breakdown(copy parts.items, lines)
  proof counts_are_unique(regrouped, parts.per_product)
  regrouped
}

// The new subassembly has an exact share of each child, so none is rounded, and `parent` has
// `copies` of it in their place. Every other line is left alone.
pub spec fn is_pulled_out(
  before: Breakdown,
  after: [Line],
  parent: Id,
  children: [Id],
  copies: Int,
) -> Bool {
  group = before.items.size
  every whole: Int, item: Int {
    is_pulled = any child in children { child == item }
    now = quantity_in(after, whole, item)
    if whole == group {
      if is_pulled { now * copies == quantity_in(before.lines, parent, item) } else { now == 0 }
    } else if whole == parent and item == group {
      now == copies
    } else if whole == parent and is_pulled {
      now == 0
    } else {
      now == quantity_in(before.lines, whole, item)
    }
  }
}

// Pulls these children of `parent` out into a new subassembly, which is the last item. Each
// `parent` gets `copies` of it.
pub fn extract(
  parts: Breakdown,
  parent: Id,
  children: [Id],
  name: Name,
  copies: Quantity,
) -> Breakdown fails Refusal {
  require parent < parts.items.size and every child in children { child < parts.items.size }
  claim if succeeds { is_regrouped(parts, result) }
  claim if succeeds {
    result.per_product.size == parts.per_product.size + 1
      and parts.per_product.is_prefix_of(result.per_product)
      and result.items == parts.items + [Item { name, kind: :assembly }]
  }

  claim if succeeds { is_pulled_out(parts, result.lines, parent, children, copies) }

  group = parts.items.size
  parts.check_name(group, name)
  var regrouped = Breakdown(
    parts.items + [Item { name, kind: :assembly }],
    parts.lines + [Line { parent, child: group, quantity: copies }],
  )
  proof an_empty_assembly_changes_nothing(parts, regrouped, parent, copies)
  for done, child in children {
    invariant is_pulled_out(parts, regrouped.lines, parent, children[..done], copies)
    invariant regrouped.per_product[group] == copies * regrouped.per_product[parent]

    at = regrouped.find_line(parent, child) else panic("each child is in the parent, once")
    proof one_line_has_them_all(regrouped.lines, at)
    spec each = regrouped.per_product[parent]
    spec amount = regrouped.lines[at].quantity
    regrouped = move(regrouped, at, regrouped.lines[at].quantity, group)
    proof shares_exactly(amount, each, copies)
  }

  regrouped
}

// Replaces the subassembly on the line at `at` with its contents. Its other uses are left alone.
pub fn dissolve(parts: Breakdown, at: Size) -> Breakdown fails Refusal {
  require at < parts.lines.size
  spec used_at = parts.lines[at]
  claim if succeeds { is_regrouped(parts, result) }
  claim if succeeds {
    result.items == parts.items and every id, count in parts.per_product {
      result.per_product[id] == count or (id == used_at.child and parts.items[id].kind is :assembly)
    }
  }

  // The parent has the contents in place of that line, and every other line is left alone.
  claim if succeeds {
    every whole: Int, item: Int {
      spec inside = used_at.quantity * quantity_in(parts.lines, used_at.child, item)
      quantity_in(result.lines, whole, item)
        == quantity_in(parts.lines, whole, item)
          - only_at(whole, item, used_at.parent, used_at.child, used_at.quantity)
          + if whole == used_at.parent { inside } else { 0 }
    }
  }

  Line { parent, child: group, quantity: copies } = parts.lines[at]
  if not parts.is_assembly(group) { fail Refusal.not_an_assembly(parts.items[group].name) }
  if parts.per_product[parent] == 0 { fail Refusal.not_in_product(parts.items[parent].name) }

  spec gone = copies * parts.per_product[parent]
  spec counts = parts.per_product.with_item_at(group, parts.per_product[group] - gone)
  var lines = copy parts.lines
  take_from(edit lines, at, copies)
  spec without = lines
  for done, line in parts.lines {
    invariant every item in 0..counts.size {
      used(lines, product, 1, counts, item)
        == used(without, product, 1, counts, item)
          + gone * quantity_in(parts.lines[..done], group, item)
    }

    invariant every whole: Int, item: Int {
      quantity_in(lines, whole, item)
        == quantity_in(without, whole, item)
          + if whole == parent { copies * quantity_in(parts.lines[..done], group, item) } else { 0 }
    }

    if line.parent == group {
      add_to(edit lines, Line { parent, child: line.child, quantity: copies * line.quantity })
    }
  }

  prove are_per_product(lines, counts) by {
    // The product has `gone` fewer of the subassembly.
    use_follows_what_is_made(parts.lines, parts.per_product, group, -gone)
  }

  regrouped = Breakdown(copy parts.items, lines)
  proof counts_are_unique(regrouped, counts)
  regrouped
}

// Returns how many go into each `target`, to make up for `amount` of this line.
pub fn share_of(parts: Breakdown, line: Line, amount: Quantity, target: Id) -> Quantity
    fails Refusal {
  claim if succeeds {
    result * parts.per_product[target] == amount * parts.per_product[line.parent]
  }

  if target == line.parent {
    fail Refusal.listed_twice(parts.items[line.child].name, parts.items[target].name)
  }

  if not parts.is_assembly(target) { fail Refusal.not_an_assembly(parts.items[target].name) }
  for id in [line.parent, target] {
    if parts.per_product[id] == 0 { fail Refusal.not_in_product(parts.items[id].name) }
  }

  in_all = amount * parts.per_product[line.parent]
  copies = parts.per_product[target]
  if in_all % copies != 0 {
    fail Refusal.fraction(in_all, parts.items[line.child].name, copies, parts.items[target].name)
  }

  in_all / copies
}

fn take_from(edit lines: List<Line>, at: Size, amount: Quantity) {
  require at < lines.size and amount <= lines[at].quantity
  claim differs_by(lines, old lines, (old lines)[at].parent, (old lines)[at].child, -amount)

  if amount == lines[at].quantity { _ = lines.remove(at) } else { lines[at].quantity -= amount }
}

// If the assembly already has that item, this adds to its quantity.
fn add_to(edit lines: List<Line>, added: Line) {
  claim differs_by(lines, old lines, added.parent, added.child, added.quantity)

  at = lines.find_where(line => line.parent == added.parent and line.child == added.child)
    else return lines.push(added)
  lines[at].quantity += added.quantity
}
