// What it means for a file to stand for a job. Writing and reading are each proved to keep to
// that, and so the two agree.
part of job

// The file has each item in its place, with its stock, its `to_check` and how it's sold.
spec fn has_items_of(saved: [SavedItem], items: [Item]) -> Bool {
  saved.size == items.size and every id, item in items {
    saved[id].name == item.name and saved[id].stock == item.stock and match item.kind {
      :assembly => saved[id].contains is not none
        and item.to_check == (saved[id].to_check == true and item.stock > 0)
        and saved[id].pack_size is none
        and saved[id].pack_price is none
      :part(pack) => saved[id].contains is none
        and saved[id].to_check != true
        and (saved[id].pack_size else 1) == pack.size
        and saved[id].pack_price == pack.price
    }
  }
}

// How many of `child` the file puts into each `parent`.
spec fn saved_quantity(saved: [SavedItem], parent: Int, child: Int) -> Int {
  if 0 <= parent < saved.size
      and 0 <= child < saved.size
      and saved[parent].contains is some(contains) {
    contains.get(saved[child].name) else 0
  } else {
    0
  }
}

// Until the breakdown is made, two items may have one name, and then only the one in `ids` is
// found.
spec fn found_quantity(saved: [SavedItem], ids: Map<Text, Id>, parent: Int, child: Int) -> Int {
  is_found = 0 <= child < saved.size and ids.get(saved[child].name) == child
  if is_found { saved_quantity(saved, parent, child) } else { 0 }
}

spec fn has_lines_of(saved: [SavedItem], lines: [Line]) -> Bool {
  every parent in 0..saved.size, child in 0..saved.size {
    saved_quantity(saved, parent, child) == quantity_in(lines, parent, child)
  }
}

spec fn stands_for(saved: SavedJob, job: Job) -> Bool {
  saved.order == job.order
    and has_items_of(saved.items, job.parts.items)
    and has_lines_of(saved.items, job.parts.lines)
}
