// A breakdown laid out as a tree, with some of its assemblies folded.
//
// An assembly that's used in several branches is open in at most one of them. So each line of the
// breakdown has at most one row, where a full tree could double in size at every level.
import ./breakdown { Breakdown }
import ./demand { product }
import ./levels { Id, Line, Quantity }

// An item in one assembly. The product has no parent.
pub data Place { parent: Id?, item: Id }

// An assembly with no contents is `empty`.
pub type Shape = part | empty | open | closed

pub data Row { place: Place, quantity: Quantity, depth: Size, shape: Shape, is_shared: Bool }

type Fold = closed | open_in(Id?)

// An assembly that isn't in `folds` is open where it first appears.
pub type Outline { folds: Map<Id, Fold> = Map() }

pub fn Outline.new() -> Outline { Outline {} }
pub fn Outline.open(edit self, place: Place) { @folds[place.item] = :open_in(place.parent) }
pub fn Outline.close(edit self, item: Id) { @folds[item] = :closed }

// Returns the rows from the top down, with each assembly's contents in order of name.
pub fn Outline.rows(self, parts: Breakdown) -> List<Row> {
  var uses = List<List<Line>>.filled(parts.items.size, [])
  for line in parts.lines {
    if parts.per_product[line.parent] > 0 { uses[line.child].push(line) }
  }

  var contents = List<List<Line>>.filled(parts.items.size, [])
  for child in parts.by_name() {
    for line in uses[child] { contents[line.parent].push(line) }
  }

  var rows = List<Row>(), opened = Set<Id>()
  var waiting: List<(Place, Quantity, Size)> = [(Place { parent: none, item: product }, 1, 0)]
  while waiting.pop() is some((place, quantity, depth)) {
    item = place.item
    shape: Shape = if not parts.is_assembly(item) {
      :part
    } else if contents[item].is_empty() {
      :empty
    } else if not opened.has(item) and @may_open(place, uses[item]) {
      :open
    } else {
      :closed
    }

    rows.push(Row { place, quantity, depth, shape, is_shared: uses[item].size > 1 })
    if shape is :open {
      opened.add(item)
      for line in reverse contents[item] {
        waiting.push((Place { parent: item, item: line.child }, line.quantity, depth + 1))
      }
    }
  }

  rows
}

fn Outline.may_open(self, place: Place, uses: [Line]) -> Bool {
  match @folds.get(place.item) {
    none => true
    some(:closed) => false
    // It may have been moved out of the assembly that it was opened in.
    some(:open_in(parent)) => parent == place.parent or not uses.any(line => line.parent == parent)
  }
}
