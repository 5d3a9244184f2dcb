// Why regrouping leaves the counts alone. Each proof shows that the old counts still add up under
// the new lines, and then that only one set of counts can.
part of regroup

// The two lists come to the same, apart from `extra` more of `child` in each `parent`.
spec fn differs_by(after: [Line], before: [Line], parent: Int, child: Int, extra: Int) -> Bool {
  (every whole: Int, item: Int {
    quantity_in(after, whole, item)
      == quantity_in(before, whole, item) + only_at(whole, item, parent, child, extra)
  })
    and every made: List<Int>, item: Int {
      if 0 <= parent < made.size {
        used(after, product, 1, made, item)
          == used(before, product, 1, made, item)
            + if item == child { extra * made[parent] } else { 0 }
      }
    }
}

proof fn counts_are_unique(parts: Breakdown, counts: [Int]) {
  require counts.size == parts.items.size and are_per_product(parts.lines, counts)
  require every count in counts { count >= 0 }
  claim parts.per_product == counts

  spec empty = counts.map(_ => 0)
  prove every item in 0..counts.size { parts.per_product[item] == counts[item] } by {
    nothing_less_will_do(parts.lines, parts.levels, 1, empty, parts.per_product, counts, item)
    nothing_less_will_do(parts.lines, parts.levels, 1, empty, counts, parts.per_product, item)
  }
}

proof fn an_empty_assembly_changes_nothing(
  before: Breakdown,
  after: Breakdown,
  parent: Id,
  copies: Quantity,
) {
  require parent < before.items.size and after.items.size == before.items.size + 1
  require after.lines
    == before.lines + [Line { parent, child: before.items.size, quantity: copies }]
  claim before.per_product.is_prefix_of(after.per_product)

  spec kept = after.per_product[..before.items.size]

  counts_are_unique(before, kept)
}

proof fn one_line_has_them_all(lines: [Line], at: Size) {
  require at < lines.size and are_distinct(lines)
  claim quantity_in(lines, lines[at].parent, lines[at].child) == lines[at].quantity
}

// The number of the parent per product cancels out of a share.
proof fn shares_exactly(amount: Int, parents: Int, copies: Int) {
  require parents > 0 and copies > 0 and amount * parents % (copies * parents) == 0
  claim amount * parents / (copies * parents) * copies == amount
}
