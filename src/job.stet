// A breakdown, the number to build and the plan for them, and how they're saved. The file refers to
// items by name, so that people can read and edit it.
import json { Json }
import ./breakdown { Breakdown, Item, Name, Pack, Price, Refusal }
import ./demand { Count }
import ./levels { Id, Line, Quantity }
import ./plan { Plan }

pub type Job { pub readonly parts: Breakdown, pub readonly order: Count, pub readonly plan: Plan }
  // The plan is never left over from another breakdown or order.
  claim @plan == Plan(@parts, @order)

// Why a file doesn't hold a job.
pub data Invalid { reason: Text }

// The first item is the finished product.
data SavedJob { order: Count = 1, items: List<SavedItem> }

// An item with `contains` is an assembly, and any other is bought.
data SavedItem {
  name: Name,
  stock: Count = 0,
  contains: Map<Text, Quantity>?,
  pack_size: Quantity?,
  pack_price: Price?,
}

SavedJob is Json { is_saved = true }

pub fn Job.new(take parts: Breakdown, order: Count) -> Job fails Refusal {
  claim if succeeds { identical(result.parts, parts) and result.order == order }

  plan = Plan(parts, order)
  Job { parts, order, plan }
}

pub fn Job.blank() -> Job {
  Job(Breakdown([Item { name: "Cargo bicycle", kind: :assembly }], []), 1) catch e { panic("{e}") }
}

pub fn Job.to_json(self) -> Text {
  var items = @parts.items.map(item => match item.kind {
    :assembly => SavedItem {
      name: item.name,
      stock: item.stock,
      contains: Map(),
      pack_size: none,
      pack_price: none,
    }
    :part(pack) => SavedItem {
      name: item.name,
      stock: item.stock,
      contains: none,
      pack_size: pack.size,
      pack_price: pack.price,
    }
  })

  for line in @parts.lines {
    edit contains = items[line.parent].contains else panic("only an assembly has contents")
    contains[@parts.items[line.child].name] = line.quantity
  }

  json.pretty(json.encode(SavedJob { order: @order, items })) + "\n"
}

pub fn Job.from_json(source: [u8]) -> Job fails Invalid {
  saved = json.decode_saved<SavedJob>(source) catch e { fail Invalid { reason: "{e}" } }
  var ids = Map<Text, Id>(), items = List<Item>(), lines = List<Line>()
  for id, item in saved.items {
    ids[item.name] = id
    items.push(item.to_item())
  }

  for parent, item in saved.items {
    contains = item.contains else continue
    for name, quantity in contains {
      child = ids.get(name)
        else fail Invalid { reason: "{item.name} contains {json.quote(name)}, which isn't listed." }
      lines.push(Line { parent, child, quantity })
    }
  }

  Job(Breakdown(items, lines), saved.order) catch e { fail Invalid { reason: "{e}" } }
}

fn SavedItem.to_item(self) -> Item fails Invalid {
  if @contains is none {
    pack = Pack { size: @pack_size else 1, price: @pack_price }
    return Item { name: @name, stock: @stock, kind: :part(pack) }
  }

  if @pack_size is not none or @pack_price is not none {
    fail Invalid { reason: "{@name} is an assembly, so it can't be bought in packs." }
  }

  Item { name: @name, stock: @stock, kind: :assembly }
}
