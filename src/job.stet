// A breakdown, the number to build and the plan for them, and how they're saved. The file refers to
// items by name, so that people can read and edit it.
import json { Json }
import ./breakdown { Breakdown, Item, Name, Pack, Price, Refusal }
import ./demand { Count }
import ./levels { Id, Line, Quantity, quantity_in }
import ./plan { Plan, fills_order }

part proofs/job

pub type Job { pub readonly parts: Breakdown, pub readonly order: Count, pub readonly plan: Plan }
  // The plan is never left over from another breakdown or order.
  claim @plan == Plan(@parts, @order)
  claim fills_order(@plan, @parts, @order)

// Why a file doesn't hold a job.
pub data Invalid { reason: Text }

// The first item is the finished product.
data SavedJob { order: Count = 1, items: List<SavedItem> }

// An item with `contains` is an assembly, and any other is bought.
data SavedItem {
  name: Name,
  stock: Count = 0,
  // This is left out unless it's true.
  to_check: Bool?,
  contains: Map<Text, Quantity>?,
  pack_size: Quantity?,
  pack_price: Price?,
}

SavedJob is Json { is_saved = true }

pub fn Job.new(take parts: Breakdown, order: Count) -> Job fails Refusal {
  claim if succeeds { identical(result.parts, parts) and result.order == order }

  plan = Plan(parts, order)
  Job { parts, order, plan }
}

pub fn Job.blank() -> Job {
  Job(Breakdown([Item { name: "Cargo bicycle", kind: :assembly }], []), 1) catch e { panic("{e}") }
}

pub proof fn fewer_packs_cost_no_more(before: Job, after: Job) {
  require after.parts.items.size == before.parts.items.size
  require every id, item in before.parts.items {
    after.parts.items[id].kind == item.kind
      and after.plan.supplies[id].packs <= before.plan.supplies[id].packs
  }

  claim after.plan.total <= before.plan.total
}

// A file that was saved never opens as a different job.
pub proof fn reads_back(job: Job) {
  claim if Job.from_json(job.to_json()) returns read {
    read.order == job.order
      and read.parts.items == job.parts.items
      and every parent in 0..job.parts.items.size, child in 0..job.parts.items.size {
        quantity_in(read.parts.lines, parent, child) == quantity_in(job.parts.lines, parent, child)
      }
  }
}

pub fn Job.to_json(self) -> Text {
  claim json.means_as_saved(result, @to_saved())

  json.pretty(json.encode(@to_saved())) + "\n"
}

fn Job.to_saved(self) -> SavedJob {
  claim stands_for(result, self)

  var items = @parts.items.map(item => match item.kind {
    :assembly => SavedItem {
      name: item.name,
      stock: item.stock,
      to_check: if item.to_check { true } else { none },
      contains: Map(),
      pack_size: none,
      pack_price: none,
    }
    :part(pack) => SavedItem {
      name: item.name,
      stock: item.stock,
      to_check: none,
      contains: none,
      pack_size: pack.size,
      pack_price: pack.price,
    }
  })

  for done, line in @parts.lines {
    invariant has_items_of(items, @parts.items) and has_lines_of(items, @parts.lines[..done])

    edit contains = items[line.parent].contains else panic("only an assembly has contents")
    contains[@parts.items[line.child].name] = line.quantity
  }

  SavedJob { order: @order, items }
}

pub fn Job.from_json(source: [u8]) -> Job fails Invalid {
  saved = json.decode_saved<SavedJob>(source) catch e { fail Invalid { reason: "{e}" } }
  saved.to_job()
}

fn SavedJob.to_job(self) -> Job fails Invalid {
  claim if succeeds { stands_for(self, result) }

  var ids = Map<Text, Id>(), items = List<Item>(), lines = List<Line>()
  for id, item in @items {
    invariant has_items_of(@items[..id], items)
    invariant every name, at in ids { at < id and @items[at].name == name }
    invariant every done in @items[..id] { ids.has(done.name) }

    ids[item.name] = id
    items.push(item.to_item())
  }

  for parent, item in @items {
    invariant every whole in 0..@items.size, child in 0..@items.size {
      quantity_in(lines, whole, child)
        == if whole < parent { found_quantity(@items, ids, whole, child) } else { 0 }
    }

    contains = item.contains else continue
    for name, quantity in contains {
      invariant every whole in 0..@items.size, child in 0..@items.size {
        is_done = whole < parent or (whole == parent and not _rest.has(@items[child].name))
        quantity_in(lines, whole, child)
          == if is_done { found_quantity(@items, ids, whole, child) } else { 0 }
      }

      child = ids.get(name)
        else fail Invalid { reason: "{item.name} contains {json.quote(name)}, which isn't listed." }
      lines.push(Line { parent, child, quantity })
    }
  }

  Job(Breakdown(items, lines), @order) catch e { fail Invalid { reason: "{e}" } }
}

fn SavedItem.to_item(self) -> Item fails Invalid {
  is_to_check = @to_check == true
  if @contains is none {
    if is_to_check {
      fail Invalid { reason: "{@name} is a bought part, so it can't be marked to check." }
    }

    pack = Pack { size: @pack_size else 1, price: @pack_price }
    return Item { name: @name, stock: @stock, kind: :part(pack) }
  }

  if @pack_size is not none or @pack_price is not none {
    fail Invalid { reason: "{@name} is an assembly, so it can't be bought in packs." }
  }

  Item { name: @name, stock: @stock, kind: :assembly, to_check: is_to_check and @stock > 0 }
}
