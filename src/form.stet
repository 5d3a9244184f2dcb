// A few labeled fields for the user to fill in, and how what's typed in them is read.
import unicode
import ./breakdown { Money, Name, Price, is_name_to_find }
import ./demand { Count }
import ./levels { Quantity }

pub table Question | label: Str {
  item_name        | "Name"
  quantity         | "Quantity"
  order            | "How many"
  stock            | "On the shelf"
  pack_size        | "Pack size"
  pack_price       | "Pack price"
  packs            | "Packs"
  loose            | "Loose pieces"
  built            | "Built"
  taken_apart      | "Taken apart"
  handed_over      | "Handed over"
}

// A field that's left blank means `usual`, so that a number can be replaced by just typing.
pub data Field { question: Question, usual: Text = "", typed: Text = "" }

// The `note` is shown with the fields, and doesn't depend on what's typed in them.
pub data Form { title: Text, fields: List<Field>, note: Text? = none }

// What a command that asks nothing is run with.
pub const no_answers = Form { title: "", fields: [] }

pub data Mistyped { message: Text }

pub const no_price = "-"
const not_a_name = "Type a name, on one line."

pub fn Form.text(self, question: Question) -> Text {
  field = @field(question)
  if @is_typed(question) { unicode.trim(field.typed) } else { field.usual }
}

pub fn Form.is_typed(self, question: Question) -> Bool {
  not unicode.trim(@field(question).typed).is_empty()
}

fn Form.field(self, question: Question) -> read Field {
  @fields.first_where(each => each.question == question) else panic("the form asks that")
}

pub fn Form.name(self) -> Name {
  Name.of(@text(:item_name)) else fail Mistyped { message: not_a_name }
}

// Reads a name that may only be looked up, and so needn't be fit for a new item.
pub fn Form.name_to_find(self) -> Text {
  typed = @text(:item_name)
  if not is_name_to_find(typed) { fail Mistyped { message: not_a_name } }
  typed
}

pub fn Form.count(self, question: Question) -> Count { @number(question, 0) }
pub fn Form.quantity(self, question: Question) -> Quantity { @number(question, 1) }

fn Form.number(self, question: Question, least: Int) -> Int {
  claim if succeeds { result >= least and result == parsed_int(@text(question)) }

  text = @text(question)
  if not text.is_empty() and are_digits(text) {
    number = text.to_int()
      else fail Mistyped { message: "{question.label} is more than can be counted." }
    if number >= least { return number }
  }

  fail Mistyped { message: "{question.label} has to be a whole number, {least} or more." }
}

// Reads how many to take, out of `most`.
pub fn Form.amount(self, most: Quantity) -> Quantity {
  amount = @quantity(:quantity)
  if amount > most { fail Mistyped { message: "There are only {most} there." } }
  amount
}

pub fn Form.price(self) -> Price? {
  text = @text(:pack_price)
  if text == no_price { return none }
  if is_plain_price(text) and Money.read(text) is some(amount) and amount >= 0 { return amount }
  fail Mistyped { message: "Type a price such as 12.50, or {no_price} for none." }
}

// The library would also read a sign, as in +50, which may have meant fifty more.
fn are_digits(text: Str) -> Bool { text.bytes.all(byte => byte.is_digit()) }

// The library would also read 12e3, and take 1.200 for 1.20.
fn is_plain_price(text: Str) -> Bool {
  (whole, decimals) = text.cut('.')
  are_digits(whole) and are_digits(decimals else "") and (decimals else "").size <= 2
}
