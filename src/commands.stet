// The changes that the user can ask for: what each does with the answers to its form.
import ./breakdown { Breakdown, Item, Kind, Pack, Refusal, are_kept, is_kept }
import ./builds
import ./demand { Count, product }
import ./edits
import ./form { Form }
import ./job { Job, fewer_packs_cost_no_more }
import ./levels { Id, Line, Quantity }
import ./outline { Place }
import ./regroup
import ./sheets
import ./shelf
import ./warnings

part proofs/commands

// An `at` is a position in the breakdown's lines.
pub type Command =
  | set_order
  | count_stock(Id)
  | edit_item(Id)
  | delete_item(Id)
  | add(parent: Id, kind: Kind)
  | set_quantity(at: Size)
  | remove(at: Size)
  | move(at: Size, target: Id)
  | extract(parent: Id, children: List<Id>)
  | dissolve(at: Size)
  | receive(Id)
  | receive_all
  | build(Id)
  | take_apart(Id)
  | hand_over

// A job after a command, what to tell the user about it, and where the cursor should go.
pub data Outcome { job: Job, summary: Text, warning: Text? = none, place: Place? = none }

// Returns why the command will be refused whatever the answers, if that's known before asking.
pub fn Command.obstacle(self, job: Job) -> Refusal? {
  items = job.parts.items
  match self {
    :receive(id) if items[id].kind is :assembly => :not_bought(items[id].name)
    :receive_all if job.plan.supplies.all(supply => supply.packs == 0) => :nothing_to_buy
    :build(id) if items[id].kind is :part(_) => :not_built(items[id].name)
    :take_apart(id) if items[id].kind is :part(_) => :not_taken_apart(items[id].name)
    :build(id) | :take_apart(id) if items[id].to_check => :count_first(items[id].name)
    :hand_over if items[product].to_check => :count_first(items[product].name)
    else => none
  }
}

// Fails with a Refusal, or with Mistyped. proofs/commands says exactly what each command changes.
pub fn Command.run(self, job: Job, answers: Form) -> Outcome {
  // Only setting the order, or a handover, changes it.
  claim if succeeds {
    result.job.order == match self {
      :set_order => answers.count(:order)
      :hand_over => max(job.order - answers.count(:handed_over), 0)
      else => job.order
    }
  }

  claim if succeeds and self is :move(_, _) | :extract(_, _) | :dissolve(_) {
    regroup.is_regrouped(job.parts, result.job.parts)
  }

  // Taking apart never leaves more to buy.
  claim if succeeds and self is :take_apart(_) { buys_no_more(job, result.job) }

  if @obstacle(job) is some(refusal) { fail refusal }

  match self {
    :set_order => set_order(job, answers.count(:order))
    :count_stock(id) => count_stock(job, id, answers.count(:stock))
    :edit_item(id) => edit_item(job, id, answers)
    :delete_item(id) => delete_item(job, id)
    :add(parent, kind) => add(job, parent, kind, answers)
    :set_quantity(at) => set_quantity(job, at, answers.quantity(:quantity))
    :remove(at) => remove(job, at)
    :move(at, target) => move(job, at, answers.amount(job.parts.lines[at].quantity), target)
    :extract(parent, children) => extract(job, parent, children, answers)
    :dissolve(at) => dissolve(job, at)
    :receive(id) => receive(job, id, answers.count(:packs), answers.count(:loose))
    :receive_all => receive_all(job)
    :build(id) => build(job, id, answers.count(:built))
    :take_apart(id) => take_apart(job, id, answers.count(:taken_apart))
    :hand_over => hand_over(job, answers.count(:handed_over))
  }
}

fn changed(before: Job, take after: Breakdown, summary: Str) -> Outcome fails Refusal {
  Outcome { job: Job(after, before.order), summary }
}

// The order and the items

fn set_order(job: Job, order: Count) -> Outcome {
  Outcome { job: Job(job.parts, order), summary: "Set the order to {order}." }
}

fn count_stock(job: Job, id: Id, stock: Count) -> Outcome {
  item = Item { ..job.parts.items[id], stock, to_check: false }
  changed(job, edits.replace_item(job.parts, id, item), "Counted {item.stock} × {item.name}.")
}

fn edit_item(job: Job, id: Id, answers: Form) -> Outcome {
  was = job.parts.items[id]
  var item = Item {
    ..was,
    name: answers.name(),
    stock: answers.count(:stock),
    to_check: was.to_check and not answers.is_typed(:stock),
  }

  if item.kind is :part(_) {
    item.kind = :part(Pack { size: answers.quantity(:pack_size), price: answers.price() })
  }

  changed(job, edits.replace_item(job.parts, id, item), "Edited {item.name}.")
}

fn delete_item(job: Job, id: Id) -> Outcome {
  changed(job, edits.delete_item(job.parts, id), "Deleted {job.parts.name_of(id)}.")
}

// The design

// The outcome of a change to where the item on `line` is used, or how many of it. Finished stock
// that then lacks a part becomes stock to check.
fn redesigned(before: Job, take edited: Breakdown, line: Line, summary: Str) -> Outcome
    fails Refusal {
  claim if succeeds {
    after = result.job.parts
    are_kept(edited.items, after.items)
      and after.items.sum(item => item.stock) == edited.items.sum(item => item.stock)
      and after.lines == edited.lines
      and after.per_product == edited.per_product
  }

  // Removing a line leaves nothing lacking, so there's no need to look.
  is_removed = edited.find_line(line.parent, line.child) is none
  after = if is_removed {
    edited
  } else {
    edits.with_lacking_to_check(before.parts, edited, line.child)
  }

  warning = warnings.outdated_stock(before.parts, after, line.child)
  outcome = changed(before, after, summary)
  Outcome { ..outcome, warning, place: Place { parent: line.parent, item: line.child } }
}

fn counted(parts: Breakdown, line: Line) -> Text { "{line.quantity} × {parts.name_of(line.child)}" }

// A name that's already listed means that item, whichever kind it is.
fn add(job: Job, parent: Id, kind: Kind, answers: Form) -> Outcome {
  listed = job.parts.find(answers.name_to_find())
  line = Line {
    parent,
    child: listed else job.parts.items.size,
    quantity: answers.quantity(:quantity),
  }

  edited = if listed is none {
    edits.add_item(job.parts, parent, Item { name: answers.name(), kind }, line.quantity)
  } else {
    edits.add_line(job.parts, line)
  }

  summary = "Added {counted(edited, line)} to {edited.name_of(parent)}."
  redesigned(job, edited, line, summary)
}

fn set_quantity(job: Job, at: Size, quantity: Quantity) -> Outcome {
  line = Line { ..job.parts.lines[at], quantity }
  summary = "Each {job.parts.name_of(line.parent)} now has {counted(job.parts, line)}."
  redesigned(job, edits.set_quantity(job.parts, at, quantity), line, summary)
}

fn remove(job: Job, at: Size) -> Outcome {
  line = job.parts.lines[at]
  summary = "Removed {counted(job.parts, line)} from {job.parts.name_of(line.parent)}."
  redesigned(job, edits.remove_line(job.parts, at), line, summary)
}

fn move(job: Job, at: Size, amount: Quantity, target: Id) -> Outcome {
  line = Line { ..job.parts.lines[at], parent: target }
  summary = "Moved {job.parts.name_of(line.child)} into {job.parts.name_of(target)}."
  redesigned(job, regroup.move(job.parts, at, amount, target), line, summary)
}

fn extract(job: Job, parent: Id, children: [Id], answers: Form) -> Outcome {
  name = answers.name()
  after = regroup.extract(job.parts, parent, children, name, answers.quantity(:quantity))
  outcome = changed(job, after, "Pulled out {name}.")
  Outcome { ..outcome, place: Place { parent, item: job.parts.items.size } }
}

fn dissolve(job: Job, at: Size) -> Outcome {
  line = job.parts.lines[at]
  after = regroup.dissolve(job.parts, at)
  summary = "Dissolved {after.name_of(line.child)} into {after.name_of(line.parent)}."
  outcome = changed(job, after, summary)
  Outcome { ..outcome, warning: warnings.stranded_stock(job, outcome.job, line.child) }
}

// Records of work

fn receive(job: Job, id: Id, packs: Count, loose: Count) -> Outcome {
  after = shelf.receive(job.parts, id, packs, loose)
  item = after.items[id]
  pieces = item.stock - job.parts.items[id].stock
  changed(job, after, "Received {pieces} × {item.name}, which makes {item.stock}.")
}

fn receive_all(job: Job) -> Outcome {
  changed(job, shelf.receive_all(job), "Received the shopping list of {sheets.parts_to_buy(job)}.")
}

fn build(job: Job, id: Id, count: Count) -> Outcome {
  after = builds.record(job.parts, id, count)
  item = after.items[id]
  var outcome = changed(job, after, "Built {count} × {item.name}, which makes {item.stock}.")
  if has_more_to_buy(job, outcome.job) { outcome.warning = warnings.more_to_buy(outcome.job) }
  outcome
}

spec fn buys_no_more(before: Job, after: Job) -> Bool {
  after.plan.total <= before.plan.total
    and every id, supply in before.plan.supplies { after.plan.supplies[id].packs <= supply.packs }
}

fn take_apart(job: Job, id: Id, count: Count) -> Outcome {
  claim if succeeds { buys_no_more(job, result.job) }

  after = builds.take_apart(job.parts, id, count)
  item = after.items[id]
  var outcome = changed(job, after, "Took apart {count} × {item.name}, which leaves {item.stock}.")
  put_back = builds.put_back(job.parts, after, id)

  // The lists can't use what joins stock to check, so they may have to buy its parts again.
  joining = builds.gains(job.parts, after, put_back.filter(each => after.items[each].to_check))
  if joining.is_empty() {
    proof builds.leaves_no_more_to_buy(job, outcome.job, id, count)
  } else if has_more_to_buy(job, outcome.job) {
    fail Refusal.would_join_to_check(joining)
  }

  proof fewer_packs_cost_no_more(job, outcome.job)
  outcome.warning = warnings.taken_apart(job.parts, after, put_back, joining)
  outcome
}

// The total alone wouldn't show more of a part that has no price.
fn has_more_to_buy(before: Job, after: Job) -> Bool {
  require after.parts.items.size == before.parts.items.size
  claim result
    == any id, supply in before.plan.supplies { after.plan.supplies[id].packs > supply.packs }

  for id, supply in before.plan.supplies {
    if after.plan.supplies[id].packs > supply.packs { return true }
  }

  false
}

fn hand_over(job: Job, count: Count) -> Outcome {
  after = shelf.hand_over(job, count)
  summary = "Handed over {count} × {job.parts.name_of(product)}. The order is now {after.order}."
  Outcome { job: after, summary }
}
