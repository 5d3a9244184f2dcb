fn answered(question: Question, typed: Str) -> Form {
  Form { title: "", fields: [Field { question, usual: "7", typed }] }
}

test "a blank field keeps its usual value" {
  expect answered(:stock, each("", "  ")).count(:stock) == 7
  expect answered(:stock, " 0 ").count(:stock) == 0
}

test "a number is whole and in range" {
  expect answered(:stock, each("-1", "1.5", "1,5", "ten", "1e3")).count(:stock) fails Mistyped {
    message: "On the shelf has to be a whole number, 0 or more.",
  }

  expect answered(:pack_size, "0").quantity(:pack_size) fails Mistyped { .. }
  expect answered(:stock, "9223372036854775808").count(:stock) fails Mistyped {
    message: "On the shelf is more than can be counted.",
  }
}

test "a price is never rounded or guessed at" {
  expect answered(:pack_price, "12.5").price() == 12.50
  expect answered(:pack_price, "-").price() is none
  expect answered(:pack_price, "0").price() == 0.00
  expect answered(:pack_price, each("0.125", "12,50", "-3", "$4")).price() fails Mistyped { .. }
}

test "a price with a point between thousands, or a stray letter, isn't taken for another amount" {
  expect answered(:pack_price, each("1.200", "12.000", "12e3")).price() fails Mistyped { .. }
}

test "a count with a plus sign isn't taken for the whole count" {
  expect answered(:stock, "+50").count(:stock) fails Mistyped { .. }
}

// What a hand may type for a number, rightly or not.
const number_keys = "0012.,+-e "

test "a count is digits alone, and a price may also have a point and two decimals" (
  keys: List<u8>,
) {
  typed = keys.first_items(6).map(key => "{Char(number_keys[key % number_keys.size])}").join("")
  text = typed.trim()
  if text.is_empty() or text == no_price { return }

  count: Int? = answered(:stock, typed).count(:stock) catch _ { none }
  expect count == text.parse_digits(10).map(digits => Int(digits))

  (whole, point) = text.cut('.')
  decimals = point else ""
  is_price = decimals.size <= 2 and not (whole + decimals).is_empty()
  cents = (whole + decimals.pad_end(2, '0')).parse_digits(10).map(digits => Int(digits))
  price: Price? = answered(:pack_price, typed).price() catch _ { none }
  expect price?.units == if is_price { cents } else { none }
}

test "a name can't be blank, and has no space at either end" {
  form = Form { title: "", fields: [Field { question: :item_name, typed: each("", " ", "a\tb") }] }
  expect form.name() fails Mistyped { message: "Type a name, on one line." }
  expect answered(:item_name, " Bolt M5 ").name() == "Bolt M5"
}
