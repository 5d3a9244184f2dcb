// The lines of a breakdown, and the level of each item in it. An item here is only a number.
import graph

// An item's position in its breakdown.
pub type Id = Size

pub type Quantity = Int where it >= 1

// Each `parent` is built with `quantity` of `child`.
pub data Line { parent: Id, child: Id, quantity: Quantity }

pub data ContainsItself { item: Id }

// How many of `child` go directly into one `parent`.
pub spec fn quantity_in(lines: [Line], parent: Int, child: Int) -> Int {
  lines.sum(line => if line.parent == parent and line.child == child { line.quantity } else { 0 })
}

// Every item is on a deeper level than each assembly that uses it. So no chain of lines can come
// back to where it began.
pub spec fn lead_down(lines: [Line], levels: [Size]) -> Bool {
  every line in lines {
    line.parent < levels.size
      and line.child < levels.size
      and levels[line.parent] < levels[line.child]
  }
}

// Returns each item's level, which is the length of the longest chain of assemblies above it.
pub fn find_levels(item_count: Size, lines: [Line]) -> List<Size> {
  require every line in lines { line.parent < item_count and line.child < item_count }
  claim if succeeds { result.size == item_count and lead_down(lines, result) }

  used_in = graph.Graph.from_edges(item_count, lines.map(line => (line.child, line.parent)))
    else panic("a breakdown has under a billion lines")
  top_down = used_in.reverse_toposort() catch cycle { fail ContainsItself { item: cycle.nodes[0] } }

  var levels = List<Size>.filled(item_count, 0)
  for item in top_down {
    for parent in used_in.successors(item) { levels[item] = max(levels[item], levels[parent] + 1) }
  }

  if lines.any(line => levels[line.parent] >= levels[line.child]) { panic("a level is wrong") }
  levels
}

test "a part that's used on two levels is below the deeper one" {
  lines = [
    Line { parent: 0, child: 1, quantity: 4 },
    Line { parent: 0, child: 2, quantity: 2 },
    Line { parent: 2, child: 1, quantity: 3 },
  ]
  expect find_levels(4, lines) == [0, 2, 1, 0]
}
