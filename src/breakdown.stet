// Which parts go into which assemblies. An item is listed once, with one stock count, however many
// assemblies use it.
import text_search
import unicode
import ./demand { Count, product, used, work_down }
import ./levels { Id, Line, Quantity, find_levels, lead_down }
import ./listing { Amount }

part names

pub type Money = Decimal(2)
pub type Price = Money where it >= 0

// How a part is sold. The price is for a whole pack, and is none until the owner enters it.
pub data Pack { size: Quantity = 1, price: Price? = none }

pub type Kind = assembly | part(Pack)

// `to_check` means that the finished ones on the shelf may lack a part, since the design has
// changed. They aren't used until they're counted again. The screen also calls them "marked" and
// "set aside".
pub data Item { name: Name, kind: Kind, stock: Count = 0, to_check: Bool = false }
  where not to_check or (kind is :assembly and stock > 0)

// How many a plan may take from the shelf.
pub fn Item.usable_stock(self) -> Count {
  if @to_check { 0 } else { @stock }
}

// It's the same item with the same count. It may have become stock to check, but not the reverse.
pub spec fn is_kept(before: Item, after: Item) -> Bool {
  after.name == before.name
    and after.kind == before.kind
    and after.stock == before.stock
    and (after.to_check or not before.to_check)
}

pub spec fn are_kept(before: [Item], after: [Item]) -> Bool {
  after.size == before.size and every id, item in before { is_kept(item, after[id]) }
}

// Why a breakdown, or a change to one, isn't allowed.
pub type Refusal =
  | no_product
  | blank_name
  | name_taken(Text)
  | not_an_assembly(Text)
  | contains_itself(Text)
  | listed_twice(item: Text, assembly: Text)
  | still_used(item: Text, assembly: Text)
  | still_stocked(Item)
  | not_in_product(Text)
  | fraction(count: Int, item: Text, copies: Int, assembly: Text)
  | too_many(Text)
  | too_costly
  | not_bought(Text)
  | nothing_to_buy
  | not_built(Text)
  | not_taken_apart(Text)
  | count_first(Text)
  | missing_parts(List<Amount>)
  | too_few(stock: Count, item: Text)
  | would_join_to_check(List<Amount>)

pub Refusal is Shown {
  fn text(self) -> Text {
    match self {
      :no_product => "The first item has to be the finished product, which is an assembly."
      :blank_name => "That name is blank. Type a name, on one line."
      :name_taken(name) => "There's already an item called {name}."
      :not_an_assembly(name) => "{name} is a bought part, so nothing can go into it."
      :contains_itself(name) => "{name} would contain itself."
      :listed_twice(item, assembly) => "{item} is already in {assembly}."
      :still_used(item, assembly) => "{item} is still used in {assembly}."
      :still_stocked(item) => {
        or_else = if item.kind is :assembly { ", or take them apart with t" } else { "" }
        "The shelf still has {item.stock} × {item.name}. First count 0 with s{or_else}."
      }
      :not_in_product(name) => "{name} isn't used in the product."
      :fraction(count, item, copies, assembly) =>
        "That needs a fraction: {count} × {item} won't divide among {copies} × {assembly}."
      :too_many(name) => "That's more of {name} than can be counted."
      :too_costly => "The cost is more than can be counted."
      :not_bought(name) => "{name} is an assembly, so it isn't delivered. Press b to build it."
      :nothing_to_buy => "There's nothing to buy."
      :not_built(name) => "{name} is a bought part, so it isn't built. Press p to receive it."
      :not_taken_apart(name) => "{name} is a bought part, so it can't be taken apart."
      :count_first(name) => "{name} is marked to check, so count it first: select it, and press s."
      :missing_parts(parts) => "Parts are short. Missing: {listing.of_amounts(parts)}."
      :too_few(stock, item) => "The shelf has only {stock} × {item}."
      :would_join_to_check(joining) =>
        "That would leave more to buy: {listing.of_amounts(joining)} "
          + "would join stock to check. Count that first, with s."
    }
  }
}

pub type Breakdown {
  pub readonly items: List<Item>,
  pub readonly lines: List<Line>,
  pub readonly levels: List<Size>,
  // How many of each item go into one finished product. It's 0 for an item that isn't used.
  pub readonly per_product: List<Count>,
}
  claim @items.size > 0 and @levels.size == @items.size
  // No assembly contains itself.
  claim lead_down(@lines, @levels)
  claim @per_product.size == @items.size and are_per_product(@lines, @per_product)
  // A bought part never calls for other parts.
  claim @items[product].kind is :assembly
  claim every line in @lines { @items[line.parent].kind is :assembly }
  // No item is listed twice, which would split its stock, and no line is.
  claim have_distinct_names(@items)
  claim are_distinct(@lines)

pub spec fn have_distinct_names(items: [Item]) -> Bool {
  every later in 0..items.size, earlier in 0..later { items[earlier].name != items[later].name }
}

pub spec fn are_distinct(lines: [Line]) -> Bool {
  every later in 0..lines.size, earlier in 0..later {
    lines[earlier].parent != lines[later].parent or lines[earlier].child != lines[later].child
  }
}

// Each count is what one product, and all of the assemblies in it, use of that item.
pub spec fn are_per_product(lines: [Line], counts: [Int]) -> Bool {
  every item in 0..counts.size { counts[item] == used(lines, product, 1, counts, item) }
}

// This is the only way to make a Breakdown, so an edit builds a new one from the changed lists.
pub fn Breakdown.new(take items: List<Item>, take lines: List<Line>) -> Breakdown fails Refusal {
  require every line in lines { line.parent < items.size and line.child < items.size }
  claim if succeeds { result.items == items and result.lines == lines }

  if items.is_empty() or items[product].kind is not :assembly { fail Refusal.no_product }
  if repeated_name(items) is some(name) { fail Refusal.name_taken(name) }
  if lines.first_where(line => items[line.parent].kind is not :assembly) is some(line) {
    fail Refusal.not_an_assembly(items[line.parent].name)
  }

  if repeated_line(lines) is some(line) {
    fail Refusal.listed_twice(items[line.child].name, items[line.parent].name)
  }

  levels = find_levels(items.size, lines) catch e {
    fail Refusal.contains_itself(items[e.item].name)
  }

  empty_shelf = List<Count>.filled(items.size, 0)
  for_one = work_down(lines, levels, product, 1, empty_shelf) catch e {
    fail Refusal.too_many(items[e.item].name)
  }

  Breakdown { items, lines, levels, per_product: for_one.short }
}

fn repeated_line(lines: [Line]) -> Line? {
  claim if result is none { are_distinct(lines) }

  var seen = Set<(Id, Id)>()
  for line in lines {
    if not seen.add((line.parent, line.child)) { return line }
  }

  none
}

// This is only for an assembly that has finished ones on the shelf.
pub fn Breakdown.set_to_check(edit self, id: Id) { @items[id].to_check = true }

pub fn Breakdown.set_stock(edit self, id: Id, stock: Count) { @items[id].stock = stock }

// Returns the position in `lines` of the one that puts `child` into `parent`.
pub fn Breakdown.find_line(self, parent: Id, child: Id) -> Size? {
  @lines.find_where(line => line.parent == parent and line.child == child)
}

pub fn Breakdown.name_of(self, id: Id) -> Str { @items[id].name }
pub fn Breakdown.is_assembly(self, id: Id) -> Bool { @items[id].kind is :assembly }

// Whether the item is a bought part, or has one in it at any depth.
pub fn Breakdown.has_parts(self, id: Id) -> Bool {
  var has_parts = @items.map(item => item.kind is :part(_)), bottom_up = @lines
  bottom_up.sort_by_int(line => -@levels[line.parent])
  for line in bottom_up {
    if has_parts[line.child] { has_parts[line.parent] = true }
  }

  has_parts[id]
}

pub fn Breakdown.ids(self) -> List<Id> { List<Id>.filled_by(@items.size, id => id) }

// Returns every item, in alphabetical order.
pub fn Breakdown.by_name(self) -> List<Id> {
  claim every id in result { id < @items.size }
  claim every id in 0..@items.size { result.count_of(id) == 1 }

  var ids = @ids()
  ids.sort_by(id => unicode.name_key(@items[id].name))
  ids
}

// Returns each of these items with the number that `count_of` gives for it.
pub fn Breakdown.amounts(self, ids: [Id], count_of: fn(Id) -> Count) -> List<Amount> {
  ids.map(id => Amount { count: count_of(id), name: @items[id].name })
}
