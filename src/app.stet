// The state of the editor, and what the user can do to it. It knows nothing about keys or widgets.
import ./breakdown { Refusal }
import ./commands { Command, Outcome }
import ./form { Form, Mistyped }
import ./job { Job }
import ./levels { Id }
import ./sheets { Sheet }

pub table Tab | title: Str | sheet: Sheet {
  stock       | "Stock"    | :stock
  assemble    | "Assemble" | :assemble
  buy         | "Buy"      | :buy
}

// A command that's waiting for answers. `problem` says why the last ones were refused.
pub data Dialog { command: Command, form: Form, problem: Text = "" }

// What the last key did, or why it did nothing.
pub type Notice = done(Text) | refused(Text)

// This is copied at every key, so whatever may be large is Frozen.
pub data App {
  job: Frozen<Job>,
  tab: Tab = :stock,
  // The items on the tab's sheet, and the position of the selected one.
  listed: Frozen<List<Id>> = Frozen.of([]),
  selected: Size = 0,
  dialog: Dialog? = none,
  notice: Notice? = none,
  // Whether the job has changed since it was saved, and why the last try at saving it failed.
  is_unsaved: Bool = false,
  save_problem: Text? = none,
}

pub fn App.new(take job: Job) -> App {
  var app = App { job: Frozen.of(job) }
  app.refresh(none)
  app
}

pub fn App.selected_item(self) -> Id? { @listed.get(@selected) }

// The same item stays selected, if the new tab has it.
pub fn App.switch_to(edit self, tab: Tab) {
  item = @selected_item()
  (@tab, @selected) = (tab, 0)
  @refresh(item)
}

pub fn App.ask(edit self, command: Command) {
  @dialog = Dialog { command, form: command.form(@job.value) }
}

// A dialog that's refused stays open, so that its answers can be corrected.
pub fn App.submit(edit self) {
  edit dialog = @dialog else return
  outcome = dialog.command.run(@job.value, dialog.form) catch e {
    dialog.problem = match e {
      Refusal(refusal) => "{refusal}"
      Mistyped(mistake) => mistake.message
    }

    return
  }

  @dialog = none
  @accept(outcome)
}

fn App.accept(edit self, take outcome: Outcome) {
  item = @selected_item()
  (@job, @is_unsaved) = (Frozen.of(outcome.job), true)
  @notice = :done(outcome.summary)
  @refresh(item)
}

// Works out the rows again, and selects `item` if it's among them.
fn App.refresh(edit self, item: Id?) {
  listed = @tab.sheet.items(@job.value)
  @selected = listed.find_where(id => id == item) else min(@selected, max(listed.size - 1, 0))
  @listed = Frozen.of(listed)
}
