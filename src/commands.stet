// The changes that the user can ask for: what each one asks, and what it does with the answers.
import ./breakdown { Item, Pack }
import ./demand { product }
import ./edits
import ./form { Field, Form, no_price }
import ./job { Job }
import ./levels { Id }

pub type Command = set_order | count_stock(Id) | edit_item(Id)

// A job after a command, and what to tell the user about it.
pub data Outcome { job: Job, summary: Text }

pub fn Command.form(self, job: Job) -> Form {
  items = job.parts.items
  match self {
    :set_order => Form {
      title: "Order for {items[product].name}",
      fields: [Field { question: :order, usual: "{job.order}" }],
      hint: "Finished ones on the shelf count toward it.",
    }
    :count_stock(id) => Form { title: "Count {items[id].name}", fields: [stock_field(items[id])] }
    :edit_item(id) => item_form(items[id])
  }
}

fn stock_field(item: Item) -> Field { Field { question: :stock, usual: "{item.stock}" } }

fn item_form(item: Item) -> Form {
  name = Field { question: :item_name, usual: item.name, typed: item.name }
  var form = Form { title: "Edit {item.name}", fields: [name, stock_field(item)] }
  if item.kind is :part(pack) {
    price: Text = if pack.price is some(amount) { amount.text() } else { no_price }
    form.fields.push(Field { question: :pack_size, usual: "{pack.size}" })
    form.fields.push(Field { question: :pack_price, usual: price })
    form.hint = "The price is for a whole pack. Type {no_price} for none."
  }

  form
}

// Fails with a Refusal, or with Mistyped.
pub fn Command.run(self, job: Job, answers: Form) -> Outcome {
  parts = job.parts
  match self {
    :set_order => {
      order = answers.count(:order)
      Outcome { job: Job(parts, order), summary: "Set the order to {order}." }
    }
    :count_stock(id) => {
      item = Item { ..parts.items[id], stock: answers.count(:stock) }
      counted = edits.replace_item(parts, id, item)
      Outcome { job: Job(counted, job.order), summary: "Counted {item.stock} × {item.name}." }
    }
    :edit_item(id) => {
      var item = Item { ..parts.items[id], name: answers.name(), stock: answers.count(:stock) }
      if item.kind is :part(_) {
        item.kind = :part(Pack { size: answers.quantity(:pack_size), price: answers.price() })
      }

      edited = edits.replace_item(parts, id, item)
      Outcome { job: Job(edited, job.order), summary: "Edited {item.name}." }
    }
  }
}
