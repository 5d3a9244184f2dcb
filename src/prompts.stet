// What each command asks before it runs, and what its form says.
import ./breakdown { Breakdown, Item, Kind, Refusal, shows_as_blank }
import ./builds
import ./commands { Command }
import ./demand { product }
import ./form { Field, Form, Question, no_price }
import ./job { Job }
import ./levels { Id, Line }
import ./listing
import ./regroup
import ./sheets

// What happens when the user starts a command.
pub type Prompt = asks(Form) | runs_at_once | refused(Refusal)

pub fn prompt_for(command: Command, job: Job) -> Prompt {
  spec items = job.parts.items

  // Just these are refused before they ask anything.
  claim (result is :refused(_)) == match command {
    :receive(id) => job.parts.is_assembly(id)
    :receive_all => job.plan.supplies.all(supply => supply.packs == 0)
    :build(id) | :take_apart(id) => not job.parts.is_assembly(id) or items[id].to_check
    :hand_over => items[product].to_check
    else => false
  }

  claim (result is :runs_at_once) == (command is :delete_item(_) | :remove(_) | :dissolve(_))

  // A field that's left alone gives the value that the job has now, so nothing has to be retyped.
  claim if result is :asks(form) {
    match command {
      :set_order => form.count(:order) == job.order
      :count_stock(id) => form.count(:stock) == items[id].stock
      :edit_item(id) => form.name() == items[id].name
        and not form.is_typed(:stock)
        and form.count(:stock) == items[id].stock
        and if items[id].kind is :part(pack) {
          form.quantity(:pack_size) == pack.size and form.price() == pack.price
        }
      :set_quantity(at) | :move(at, _) => form.quantity(:quantity) == job.parts.lines[at].quantity
      :add(_, _) | :extract(_, _) => form.quantity(:quantity) == 1
      // These offer what the lists say.
      :receive(id) => form.count(:packs) == job.plan.supplies[id].packs and form.count(:loose) == 0
      :build(id) => form.count(:built) == job.plan.supplies[id].short
      :hand_over => form.count(:handed_over) == min(job.order, items[product].stock)
      :take_apart(_) => form.count(:taken_apart) == 0
      :receive_all | :delete_item(_) | :remove(_) | :dissolve(_) => true
    }
  }

  if command.obstacle(job) is some(refusal) { return :refused(refusal) }

  parts = job.parts
  match command {
    :delete_item(_) | :remove(_) | :dissolve(_) => :runs_at_once
    :set_order => :asks(order_form(job))
    :count_stock(id) => :asks(count_form(parts.items[id]))
    :edit_item(id) => :asks(item_form(parts.items[id]))
    :add(parent, kind) => :asks(add_form(parts, parent, kind))
    :set_quantity(at) => :asks(quantity_form(parts, parts.lines[at]))
    :move(at, target) => :asks(move_form(parts, parts.lines[at], target))
    :extract(parent, children) => :asks(extract_form(parts, parent, children))
    :receive(id) => :asks(receive_form(job, id))
    :receive_all => :asks(receive_all_form(job))
    :build(id) => :asks(build_form(job, id))
    :take_apart(id) => :asks(take_apart_form(parts.items[id]))
    :hand_over => :asks(hand_over_form(job))
  }
}

fn number_field(question: Question, usual: Int) -> Field { Field { question, usual: "{usual}" } }

fn order_form(job: Job) -> Form {
  Form {
    title: "Order for {job.parts.name_of(product)}",
    fields: [number_field(:order, job.order)],
    note: "Finished ones on the shelf count toward it.",
  }
}

fn count_form(item: Item) -> Form {
  var form = Form { title: "Count {item.name}", fields: [number_field(:stock, item.stock)] }
  if item.to_check {
    form.note = "Count those that are complete by today's breakdown. The lists will then use them."
  }

  form
}

fn item_form(item: Item) -> Form {
  name = Field { question: :item_name, usual: item.name, typed: item.name }
  var form = Form { title: "Edit {item.name}", fields: [name, number_field(:stock, item.stock)] }
  if item.kind is :part(pack) {
    price: Text = if pack.price is some(amount) { amount.text() } else { no_price }
    form.fields.push(number_field(:pack_size, pack.size))
    form.fields.push(Field { question: :pack_price, usual: price })
    form.note = "The price is for a whole pack. Type {no_price} for none."
  } else if item.to_check {
    form.note = "They stay set aside unless you type a count."
  }

  form
}

fn add_form(parts: Breakdown, parent: Id, kind: Kind) -> Form {
  what = if kind is :assembly { "an assembly" } else { "a part" }
  Form {
    title: "Add {what} to {parts.name_of(parent)}",
    fields: [Field { question: :item_name }, number_field(:quantity, 1)],
  }
}

fn quantity_form(parts: Breakdown, line: Line) -> Form {
  Form {
    title: "{parts.name_of(line.child)} in each {parts.name_of(line.parent)}",
    fields: [number_field(:quantity, line.quantity)],
  }
}

fn move_form(parts: Breakdown, line: Line, target: Id) -> Form {
  Form {
    title: "Move {parts.name_of(line.child)} into {parts.name_of(target)}",
    fields: [number_field(:quantity, line.quantity)],
  }
}

fn extract_form(parts: Breakdown, parent: Id, children: [Id]) -> Form {
  // Finding a line is a search, so this does that only for those that are named.
  shared = listing.of(
    children,
    child => parts.name_of(child),
    child => {
      at = parts.find_line(parent, child) else panic("each child is in the parent")
      "{parts.lines[at].quantity} × {parts.name_of(child)}"
    },
  )

  Form {
    title: "New subassembly of {parts.name_of(parent)}",
    fields: [Field { question: :item_name }, number_field(:quantity, 1)],
    note: "These are shared out equally: {shared}.",
  }
}

fn receive_form(job: Job, id: Id) -> Form {
  item = job.parts.items[id]
  :part(pack) = item.kind else panic("only a bought part is delivered")
  Form {
    title: "Receive {item.name}",
    fields: [number_field(:packs, job.plan.supplies[id].packs), number_field(:loose, 0)],
    note: "A pack holds {pack.size}. Both are added to the {item.stock} on the shelf.",
  }
}

// This has no fields, and only waits to be confirmed.
fn receive_all_form(job: Job) -> Form {
  Form {
    title: "Receive the whole shopping list",
    fields: [],
    note: "{sheets.parts_to_buy(job)}, in whole packs.\n{sheets.total_line(job)}",
  }
}

fn build_form(job: Job, id: Id) -> Form {
  most: Text = if builds.most(job.parts, id) is some(count) { "{count}" } else { "no limit" }
  Form {
    title: "Record a build of {job.parts.name_of(id)}",
    fields: [number_field(:built, job.plan.supplies[id].short)],
    note: "The most that you could build from the shelf: {most}",
  }
}

fn take_apart_form(item: Item) -> Form {
  Form {
    title: "Take apart {item.name}",
    fields: [number_field(:taken_apart, 0)],
    note: "On the shelf: {item.stock}.\nTheir contents, one level down, go back on the shelf.",
  }
}

fn hand_over_form(job: Job) -> Form {
  item = job.parts.items[product]
  Form {
    title: "Hand over {item.name}",
    fields: [number_field(:handed_over, min(job.order, item.stock))],
    note: "On the shelf: {item.stock}. On order: {job.order}. Both go down.",
  }
}

// Says what the answers would do, as they're being typed. Text that doesn't depend on them belongs
// in the form's note.
pub fn hint_for(command: Command, parts: Breakdown, answers: Form) -> Text? {
  match command {
    :add(_, _) => name_hint(parts, answers.text(:item_name))
    :move(at, target) => move_hint(parts, at, target, answers)
    :build(id) => build_hint(parts, id, answers)
    else => none
  }
}

// A second spelling of a part would have stock of its own, so this shows the names that are close.
fn name_hint(parts: Breakdown, typed: Str) -> Text {
  if not typed.is_empty() and parts.find(typed) is some(id) {
    return "{parts.items[id].name} is already listed, and shares its stock."
  }

  if shows_as_blank(typed) { return "Type a new name, or one that's already listed." }
  similar = parts.find_similar(typed)
  if similar.is_empty() {
    "A new item."
  } else {
    "A new item. Similar: {listing.of(similar, id => parts.name_of(id), id => parts.name_of(id))}"
  }
}

// This tries the move, so that it can't promise one that the breakdown doesn't allow.
fn move_hint(parts: Breakdown, at: Size, target: Id, answers: Form) -> Text {
  line = parts.lines[at]
  amount = answers.amount(line.quantity) catch e { return e.message }
  _ = regroup.move(parts, at, amount, target) catch e { return "{e}" }
  share = regroup.share_of(parts, line, amount, target) catch e { panic("{e}") }
  "{amount} fewer in each {parts.name_of(line.parent)}, and {share} more in each {parts.name_of(target)}."
}

fn build_hint(parts: Breakdown, id: Id, answers: Form) -> Text {
  count = answers.count(:built) catch e { return e.message }
  made = builds.along_the_way(parts, id, count) catch e { return "{e}" }
  "Built along the way: {listing.of_amounts(made)}."
}
