// The lists that have a row for each item, as text for the screen or for printing.
import unicode
import ./breakdown { Item, Money }
import ./demand { product }
import ./job { Job }
import ./levels { Id }
import ./listing

pub type Sheet = stock | assemble | buy

// The first column holds names, and the others hold numbers.
pub fn Sheet.headings(self) -> List<Text> {
  match self {
    :stock => ["Item", "Per product", "On shelf", "Pack size", "Pack price"]
    :assemble => ["Assembly", "Needed", "From shelf", "To build"]
    :buy => ["Part", "Needed", "From shelf", "Short", "Packs", "Of", "Cost"]
  }
}

pub fn Sheet.items(self, job: Job) -> List<Id> {
  // Nothing to build or buy is left off its list, or is on it twice.
  claim every id, item in job.parts.items {
    is_listed = match self {
      :stock => true
      :assemble => item.kind is :assembly and job.plan.supplies[id].short > 0
      :buy => job.plan.supplies[id].packs > 0
    }

    result.count_of(id) == if is_listed { 1 } else { 0 }
  }

  claim if self is :assemble { result == job.plan.to_assemble(job.parts) }

  match self {
    :stock => job.parts.by_name()
    :assemble => job.plan.to_assemble(job.parts)
    :buy => job.plan.to_buy(job.parts)
  }
}

pub fn Sheet.cells(self, job: Job, id: Id) -> List<Text> {
  item = job.parts.items[id]
  supply = job.plan.supplies[id]
  var size = "", price = "", cost = ""
  if item.kind is :part(pack) {
    size = pack.size.with_commas()
    price = if pack.price is some(each) { money(each) } else { "no price" }
    cost = if pack.price is none { "no price" } else { money(supply.cost) }
  }

  count = job.parts.per_product[id]
  per_product: Text = if count == 0 { "unused" } else { count.with_commas() }
  needed = supply.needed.with_commas()
  from_shelf = supply.from_shelf.with_commas()
  short = supply.short.with_commas()
  match self {
    :stock => [item.name, per_product, shelf_count(item), size, price]
    :assemble => [item.name, needed, from_shelf, short]
    :buy => [item.name, needed, from_shelf, short, supply.packs.with_commas(), size, cost]
  }
}

pub table Sheet.when_empty(self) -> Str {
  :stock    => "There are no items."
  :assemble => "Nothing to assemble."
  :buy      => "Nothing to buy."
}

fn money(amount: Money) -> Text { amount.text().with_commas() }

pub fn shelf_count(item: Item) -> Text {
  item.stock.with_commas() + if item.to_check { "?" } else { "" }
}

// Says what the question mark after an item's count means, if it has one.
pub fn to_check_line(item: Item) -> Text? {
  if not item.to_check { return none }
  "{shelf_count(item)} may lack a part, and is set aside. Press s to count the complete ones."
}

// Says how many assemblies the two lists leave on the shelf, if there are any.
pub fn to_check_summary(job: Job) -> Text? {
  count = job.parts.items.count(item => item.to_check)
  if count == 0 { return none }
  subject = count.with_noun("assembly is", "assemblies are")
  "{subject} set aside until counted. The Stock tab shows which."
}

pub fn order_line(job: Job) -> Text {
  "Order: {job.order.with_commas()} × {job.parts.items[product].name}"
}

pub fn parts_to_buy(job: Job) -> Text {
  job.plan.supplies.count(supply => supply.packs > 0).with_noun("part")
}

// A total that leaves something out always says so.
pub fn total_line(job: Job) -> Text {
  total = "Total cost: {money(job.plan.total)}"
  unpriced = job.plan.unpriced_count(job.parts)
  if unpriced == 0 { total } else { "{total} + {unpriced.with_noun("unpriced part")}" }
}

// Says which assemblies an item goes into.
pub fn uses_line(job: Job, id: Id) -> Text {
  name = job.parts.items[id].name
  if id == product { return "{name} is the finished product." }
  uses = job.parts.lines.filter(line => line.child == id)
  if uses.is_empty() { return "{name} isn't in any assembly." }

  places = listing.of(
    uses,
    use => job.parts.items[use.parent].name,
    use => "{use.quantity} in each {job.parts.items[use.parent].name}",
  )
  "{name}: {places}."
}

pub fn printout(job: Job) -> Text {
  to_assemble = "To assemble, in this order\n" + Sheet.assemble.printed(job)
  to_buy = "To buy\n" + Sheet.buy.printed(job)
  "{order_line(job)}\n\n{to_assemble}\n\n{to_buy}\n\n{total_line(job)}\n{to_check_section(job)}"
}

fn to_check_section(job: Job) -> Text {
  if not job.parts.items.any(item => item.to_check) { return "" }

  items = job.parts.items
  rows: List<List<Text>> = job.parts.by_name()
    .filter(id => items[id].to_check)
    .map(id => [items[id].name, items[id].stock.with_commas()])
  "\nTo check, and not used above\n{unicode.format_table(rows, [:left, :right]).trim_end()}\n"
}

fn Sheet.printed(self, job: Job) -> Text {
  rows = @items(job).map(id => @cells(job, id))
  if rows.is_empty() { return @when_empty() }

  headings = @headings()
  var alignments = List<unicode.Align>.filled(headings.size, :right)
  alignments[0] = :left
  unicode.format_table([headings] + rows, alignments).trim_end()
}
