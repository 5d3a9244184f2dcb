// Every way to spell a name, in each command that takes one.
import unicode
import /src/breakdown { Breakdown, Item, Name, Pack }
import /src/commands { Command }
import /src/form { Question }
import /src/job { Job }
import /src/levels { Line }
import /src/samples { assembly, bike, bolt, bought, hub, wheel }
import ./answers { order_of, outcome_of, refusal_of }

// One way to write a name. Two are the same name just when they have the same `words`.
type Words = bolt_m6 | bolt_m5 | run_together
type Gap = one | two | no_break | em_and_plain | split_by_zero_width
type ZeroWidth = nowhere | first | in_a_word | last
data Spelling { words: Words, gap: Gap, zero_width: ZeroWidth, is_upper: Bool }

fn Spelling.written(self) -> Name {
  gap = match @gap {
    :one => " "
    :two => "  "
    :no_break => "\u{a0}"
    :em_and_plain => "\u{2003} "
    :split_by_zero_width => " \u{200b} "
  }

  plain: Text = match @words {
    :bolt_m6 => "Bolt{gap}M6"
    :bolt_m5 => "Bolt{gap}M5"
    :run_together => "BoltM6"
  }

  name: Text = match @zero_width {
    :nowhere => plain
    :first => "\u{200b} {plain}"
    :in_a_word => plain.replace("ol", "o\u{200b}l")
    :last => "{plain}\u{200b}"
  }

  if @is_upper { name.upper_ascii() } else { name }
}

fn Spelling.is_spaced_as(self, other: Spelling) -> Bool {
  @written().upper_ascii() == other.written().upper_ascii()
}

fn Command.takes_name(self, job: Job, name: Str) -> Bool {
  _ = outcome_of(self, job, [(:item_name, name)]) catch _ { return false }
  true
}

test "however a name is spaced, it means the listed item and never makes a second" (
  drawn: List<Spelling>,
  typed: Spelling,
) {
  var listed = List<Spelling>()
  for spelling in drawn.first_items(6) {
    if not listed.any(other => other.is_spaced_as(spelling)) { listed.push(spelling) }
  }

  others: List<Item> = [assembly("Bike"), bought("Saddle")]
  items = others + listed.map(spelling => bought(spelling.written()))
  before = Job(Breakdown(items, [Line { parent: bike, child: 1, quantity: 1 }]), 1)
  at = listed.find_where(spelling => spelling.is_spaced_as(typed))
    else listed.find_where(spelling => spelling.words == typed.words)
  meant = at.map(position => position + others.size)
  answers: List<(Question, Text)> = [(:item_name, typed.written())]

  added = outcome_of(:add(bike, :part(Pack {})), before, answers).job.parts
  expect added.lines[1].child == (meant else items.size)
  expect added.items == if meant is none { items + [bought(typed.written())] } else { items }

  pull_out = Command.extract(bike, [1])
  if meant is some(id) {
    expect refusal_of(pull_out, before, answers) == :name_taken(items[id].name)
  } else {
    expect outcome_of(pull_out, before, answers).job.parts.items.last() == assembly(typed.written())
  }

  for id, item in items {
    edit_it = Command.edit_item(id)
    expect outcome_of(edit_it, before, [(:stock, "9")]).job.parts.items[id]
      == Item { ..item, stock: 9 }
    if meant is some(other) and other != id {
      expect refusal_of(edit_it, before, answers) == :name_taken(items[other].name)
    } else {
      expect outcome_of(edit_it, before, answers).job.parts.items[id].name == typed.written()
    }
  }
}

test "no character that Unicode calls default ignorable counts in a typed name" {
  before = order_of(3)
  add_part = Command.add(wheel, :part(Pack {}))
  others: List<Command> = [:extract(bike, [wheel]), :edit_item(hub)]
  for code in 0..=0x10ffff {
    char = Char.of(u32(code)) else continue
    if not unicode.is_default_ignorable(char) { continue }

    // It never makes a second item.
    disguises: List<Text> = ["{char}Bolt", "bo{char}lt", "Bolt {char}"]
    for name in disguises {
      added = outcome_of(add_part, before, [(:item_name, name)]).job.parts
      expect added.items.size == before.parts.items.size and added.lines.last()?.child == bolt
      for command in others { expect not command.takes_name(before, name) }
    }

    // It isn't a name by itself.
    for command in others + [add_part] { expect not command.takes_name(before, "{char} {char}") }

    // A new name keeps it, unless it would garble the screen.
    if char.is_unsafe_to_print() {
      expect not add_part.takes_name(before, "N{char}ut")
    } else {
      added = outcome_of(add_part, before, [(:item_name, "N{char}ut")]).job.parts
      expect added.items.last()?.name == "N{char}ut"
    }
  }
}
