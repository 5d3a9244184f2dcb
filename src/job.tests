import ./breakdown { Money }
import ./samples { Sketch, assembly, bought, contents, line }

fn with_items(items: Str) -> Job { Job.from_json(`{"items":[` + items + "]}") }

// Returns why a file with these items is refused.
fn problem(items: Str) -> Text {
  _ = with_items(items) catch e { return e.reason }
  panic("it was accepted")
}

const one_bolt = `{"name":"Bike","contains":{"Bolt":1}},`

test "a file that's written by hand needs only names and quantities" {
  read = with_items(`{"name":"Bike","contains":{"Bolt":4}},{"name":"Bolt"}`)
  expect read.order == 1 and contents(read.parts, "Bike") == "4 Bolt"
  expect read.parts.items[1]
    == Item { name: "Bolt", stock: 0, kind: :part(Pack { size: 1, price: none }) }
}

test "a job reads back as it was saved" (sketch: Sketch, order: u32) {
  parts = sketch.breakdown()
  read = Job.from_json(Job(parts, order).to_json())
  expect read.order == order and read.parts.items == parts.items
  for item in parts.items {
    expect contents(read.parts, item.name) == contents(parts, item.name)
  }
}

test "only an assembly that's to check has to_check in the file" (sketch: Sketch) {
  parts = sketch.breakdown()
  saved = Job(parts, 1).to_json()
  count = parts.items.count(item => item.to_check)
  expect saved.count("to_check") == count and saved.count(`"to_check": true`) == count
}

test "to_check counts only if it's true, and there's stock" {
  (fields, is_to_check) = each(
    (`"stock":2,"to_check":true`, true),
    (`"stock":2,"to_check":false`, false),
    (`"stock":2`, false),
    (`"stock":0,"to_check":true`, false),
  )
  read = with_items(`{"name":"Bike","contains":{},` + fields + "}")
  expect read.parts.items[0].to_check == is_to_check
}

test "a file with to_check on a bought part is refused" {
  expect problem(one_bolt + `{"name":"Bolt","to_check":true,"stock":` + each("0", "3") + "}")
    == "Bolt is a bought part, so it can't be marked to check."
}

test "the largest numbers, and names that need escaping, read back" {
  most = Int.max_value()
  items: List<Item> = [
    assembly(`26" \ bike`, most),
    bought("Écrou 車", most, Money.units(most), most),
    bought("Free", 1, 0.00),
  ]
  parts = Breakdown(items, [line(0, 1, most)])
  read = Job.from_json(Job(parts, most).to_json())
  expect read.order == most and read.parts == parts
}

test "a file that breaks a rule is refused, with the reason" {
  expect problem(`{"name":"Bike","contains":{"Bolt":1}}`)
    == `Bike contains "Bolt", which isn't listed.`
  expect problem(one_bolt + `{"name":"bolt"}`) == `Bike contains "Bolt", which isn't listed.`
  expect problem(`{"name":"Bike","contains":{"Bike":1}}`) == "Bike would contain itself."
  expect problem(one_bolt + `{"name":"Bolt"},{"name":"Bolt"}`)
    == "There's already an item called Bolt."
  expect problem(`{"name":"Bike","contains":{},"pack_size":2}`).contains("can't be bought")
  expect problem("").contains("finished product")
}

test "a number that's out of range, or a field that a save would drop, is refused" {
  field = each(
    `"stock":-1`,
    `"stock":1.5`,
    `"pack_size":0`,
    `"pack_price":-1`,
    `"pack_price":0.125`,
    `"stok":3`,
  )
  expect problem(one_bolt + `{"name":"Bolt",` + field + "}").contains("items[1]")
}

test "a quantity is a whole number from 1, given once" {
  quantity = each("0", "0.5", `1,"Bolt":2`)
  expect problem(`{"name":"Bike","contains":{"Bolt":` + quantity + `}},{"name":"Bolt"}`)
    .contains("items[0]")
}

test "a file whose order is too large to count is refused" {
  source =
    `{"order":9223372036854775807,"items":[{"name":"Bike","contains":{"Bolt":2}},{"name":"Bolt"}]}`
  expect Job.from_json(source) fails Invalid { reason: "That's more of Bolt than can be counted." }
}
