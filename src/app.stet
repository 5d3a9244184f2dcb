// The state of the editor, and what the user can do to it. It knows nothing about keys or widgets.
import ./job { Job }
import ./levels { Id }
import ./sheets { Sheet }

pub table Tab | title: Str | sheet: Sheet {
  stock       | "Stock"    | :stock
  assemble    | "Assemble" | :assemble
  buy         | "Buy"      | :buy
}

// This is copied at every key, so whatever may be large is Frozen.
pub data App {
  job: Frozen<Job>,
  tab: Tab = :stock,
  // The items on the tab's sheet, and the position of the selected one.
  listed: Frozen<List<Id>> = Frozen.of([]),
  selected: Size = 0,
}

pub fn App.new(take job: Job) -> App {
  var app = App { job: Frozen.of(job) }
  app.refresh(none)
  app
}

pub fn App.selected_item(self) -> Id? { @listed.get(@selected) }

// The same item stays selected, if the new tab has it.
pub fn App.switch_to(edit self, tab: Tab) {
  item = @selected_item()
  (@tab, @selected) = (tab, 0)
  @refresh(item)
}

// Works out the rows again, and selects `item` if it's among them.
fn App.refresh(edit self, item: Id?) {
  listed = @tab.sheet.items(@job.value)
  @selected = listed.find_where(id => id == item) else min(@selected, max(listed.size - 1, 0))
  @listed = Frozen.of(listed)
}
