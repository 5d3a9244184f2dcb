// What each command asks before it runs, and what its form says.
import ./breakdown { Breakdown, Item, shows_as_blank }
import ./builds
import ./commands { Command }
import ./demand { product }
import ./form { Field, Form, no_price }
import ./job { Job }
import ./levels { Id }
import ./listing
import ./regroup
import ./sheets

// A command whose form is empty runs, or is refused, without asking.
pub fn form_for(command: Command, job: Job) -> Form {
  // A field that's left alone gives the value that the job has now, so nothing has to be retyped.
  claim match command {
    :set_order => result.count(:order) == job.order
    :count_stock(id) => result.count(:stock) == job.parts.items[id].stock
    :edit_item(id) => {
      item = job.parts.items[id]
      result.name() == item.name
        and not result.is_typed(:stock)
        and result.count(:stock) == item.stock
        and if item.kind is :part(pack) {
          result.quantity(:pack_size) == pack.size and result.price() == pack.price
        }
    }
    :set_quantity(at) | :move(at, _) => result.quantity(:quantity) == job.parts.lines[at].quantity
    :add(_, _) | :extract(_, _) => result.quantity(:quantity) == 1
    :delete_item(_) | :remove(_) | :dissolve(_) => result.is_empty()
    // These offer what the lists say.
    :receive(id) => if job.parts.is_assembly(id) {
      result.is_empty()
    } else {
      result.count(:packs) == job.plan.supplies[id].packs and result.count(:loose) == 0
    }
    :receive_all => result.is_empty() == job.plan.supplies.all(supply => supply.packs == 0)
    :build(id) => if not job.parts.is_assembly(id) or job.parts.items[id].to_check {
      result.is_empty()
    } else {
      result.count(:built) == job.plan.supplies[id].short
    }
    :hand_over => if job.parts.items[product].to_check {
      result.is_empty()
    } else {
      result.count(:handed_over) == min(job.order, job.parts.items[product].stock)
    }
    :take_apart(id) => if not job.parts.is_assembly(id) or job.parts.items[id].to_check {
      result.is_empty()
    } else {
      result.count(:taken_apart) == 0
    }
  }

  if command.obstacle(job) is not none { return Form { title: "", fields: [] } }

  items = job.parts.items
  match command {
    :set_order => Form {
      title: "Order for {items[product].name}",
      fields: [Field { question: :order, usual: "{job.order}" }],
    }
    :count_stock(id) => Form { title: "Count {items[id].name}", fields: [stock_field(items[id])] }
    :edit_item(id) => item_form(items[id])
    :add(parent, kind) => Form {
      title: "Add {if kind is :assembly { "an assembly" } else { "a part" }} to {items[parent].name}",
      fields: [Field { question: :item_name }, Field { question: :quantity, usual: "1" }],
    }
    :set_quantity(at) => {
      line = job.parts.lines[at]
      Form {
        title: "{items[line.child].name} in each {items[line.parent].name}",
        fields: [Field { question: :quantity, usual: "{line.quantity}" }],
      }
    }
    :move(at, target) => {
      line = job.parts.lines[at]
      Form {
        title: "Move {items[line.child].name} into {items[target].name}",
        fields: [Field { question: :quantity, usual: "{line.quantity}" }],
      }
    }
    :extract(parent, _) => Form {
      title: "New subassembly of {items[parent].name}",
      fields: [Field { question: :item_name }, Field { question: :quantity, usual: "1" }],
    }
    :delete_item(_) | :remove(_) | :dissolve(_) => Form { title: "", fields: [] }
    :receive(id) => Form {
      title: "Receive {items[id].name}",
      fields: [
        Field { question: :packs, usual: "{job.plan.supplies[id].packs}" },
        Field { question: :loose, usual: "0" },
      ],
    }
    :receive_all => Form {
      title: "Receive the whole shopping list",
      fields: [],
      note: "{sheets.parts_to_buy(job)}, in whole packs.\n{sheets.total_line(job)}",
    }
    :build(id) => Form {
      title: "Record a build of {items[id].name}",
      fields: [Field { question: :built, usual: "{job.plan.supplies[id].short}" }],
      note: if builds.most(job.parts, id) is some(most) {
        "The most that you could build from the shelf: {most}"
      } else {
        "The most that you could build from the shelf: no limit"
      },
    }
    :take_apart(id) => Form {
      title: "Take apart {items[id].name}",
      fields: [Field { question: :taken_apart, usual: "0" }],
      note: "On the shelf: {items[id].stock}.\nTheir contents, one level down, go back on the shelf.",
    }
    :hand_over => Form {
      title: "Hand over {items[product].name}",
      fields: [Field { question: :handed_over, usual: "{min(job.order, items[product].stock)}" }],
      note: "On the shelf: {items[product].stock}. On order: {job.order}. Both go down.",
    }
  }
}

fn stock_field(item: Item) -> Field { Field { question: :stock, usual: "{item.stock}" } }

fn item_form(item: Item) -> Form {
  name = Field { question: :item_name, usual: item.name, typed: item.name }
  var form = Form { title: "Edit {item.name}", fields: [name, stock_field(item)] }
  if item.kind is :part(pack) {
    price: Text = if pack.price is some(amount) { amount.text() } else { no_price }
    form.fields.push(Field { question: :pack_size, usual: "{pack.size}" })
    form.fields.push(Field { question: :pack_price, usual: price })
  }

  form
}

// Returns what to show below the fields, as they're being filled in.
pub fn hint_for(command: Command, parts: Breakdown, answers: Form) -> Text {
  match command {
    :set_order => "Finished ones on the shelf count toward it."
    :count_stock(id) if parts.items[id].to_check =>
      "Count those that are complete by today's breakdown. The lists will then use them."
    :edit_item(id) if parts.items[id].to_check => "They stay set aside unless you type a count."
    :edit_item(id) if not parts.is_assembly(id) =>
      "The price is for a whole pack. Type {no_price} for none."
    :add(_, _) => name_hint(parts, answers.text(:item_name))
    :move(at, target) => move_hint(parts, at, target, answers)
    :extract(parent, children) => {
      shared = listing.of(
        children,
        child => parts.name_of(child),
        child => {
          at = parts.find_line(parent, child) else panic("each child is in the parent")
          "{parts.lines[at].quantity} × {parts.name_of(child)}"
        },
      )

      "These are shared out equally: {shared}."
    }
    :receive(id) if parts.items[id].kind is :part(pack) =>
      "A pack holds {pack.size}. Both are added to the {parts.items[id].stock} on the shelf."
    :build(id) => build_hint(parts, id, answers)
    else => ""
  }
}

// This tries the move, so that it can't promise one that the breakdown doesn't allow.
fn move_hint(parts: Breakdown, at: Size, target: Id, answers: Form) -> Text {
  line = parts.lines[at]
  amount = answers.amount(line.quantity) catch e { return e.message }
  _ = regroup.move(parts, at, amount, target) catch e { return "{e}" }
  share = regroup.share_of(parts, line, amount, target) catch e { panic("{e}") }
  "{amount} fewer in each {parts.name_of(line.parent)}, and {share} more in each {parts.name_of(target)}."
}

fn build_hint(parts: Breakdown, id: Id, answers: Form) -> Text {
  count = answers.count(:built) catch e { return e.message }
  made = builds.along_the_way(parts, id, count) catch e { return "{e}" }
  "Built along the way: {listing.of_amounts(made)}."
}

// A second spelling of a part would have stock of its own, so this shows the names that are close.
fn name_hint(parts: Breakdown, typed: Str) -> Text {
  if not typed.is_empty() and parts.find(typed) is some(id) {
    return "{parts.items[id].name} is already listed, and shares its stock."
  }

  if shows_as_blank(typed) { return "Type a new name, or one that's already listed." }
  similar = parts.find_similar(typed)
  if similar.is_empty() {
    "A new item."
  } else {
    "A new item. Similar: {listing.of(similar, id => parts.name_of(id), id => parts.name_of(id))}"
  }
}
