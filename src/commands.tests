import ./form { Question }
import ./samples { Sketch, bolt, small_bike, wheel }

fn order_of(count: Size) -> Job {
  Job(small_bike([(wheel, 1), (bolt, 3)]), count) catch e { panic("{e}") }
}

// Runs the command on its own form, with these answers typed and the other fields left alone.
fn Command.answered(self, job: Job, typed: [(Question, Text)]) -> Job {
  var answers = @form(job)
  for edit field in answers.fields {
    for (question, text) in typed {
      if field.question == question { field.typed = text }
    }
  }

  @run(job, answers).job
}

test "the stock count that's typed into the edit form is kept" {
  id = each(bolt, wheel)
  before = order_of(3)
  after = Command.edit_item(id).answered(before, [(:stock, "17")])
  expect after.parts.items[id] == Item { ..before.parts.items[id], stock: 17 }
}

test "a change leaves the order alone, even if it's for none" {
  order = each(0, 1, 3)
  expect Command.count_stock(bolt).answered(order_of(order), [(:stock, "9")]).order == order
  expect Command.dissolve(0).answered(order_of(order), []).order == order
}

test "retyping an item's name keeps all else about it" (sketch: Sketch) {
  before = Job(sketch.breakdown(), 2)
  for id, item in before.parts.items {
    after = Command.edit_item(id).answered(before, [(:item_name, "Renamed")])
    expect after.parts.items[id] == Item { ..item, name: "Renamed" }
  }
}
