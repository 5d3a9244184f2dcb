// The state of the editor, and what the user can do to it. It knows nothing about keys or widgets.
import ./breakdown { Refusal }
import ./commands { Command }
import ./form { Form, Mistyped, no_answers }
import ./job { Job }
import ./levels { Id }
import ./outline { Outline, Place, Row }
import ./prompts { prompt_for }
import ./regroup { is_regrouped }
import ./sheets { Sheet }

pub table Tab | title: Str  | sheet: Sheet? {
  tree        | "Breakdown" | none
  stock       | "Stock"     | :stock
  assemble    | "Assemble"  | :assemble
  buy         | "Buy"       | :buy
}

// A command that's waiting for answers. `problem` says why the last ones were refused.
pub data Dialog { command: Command, form: Form, problem: Text = "" }

// What the last key did, or why it did nothing.
pub type Notice = done(Text) | warned(done: Text, warning: Text) | refused(Text)

// A regrouping that the user has begun in the tree. It's dropped when the job changes. The screen
// calls the lines that are picked to group "marked".
pub type Picked = nothing | to_group(parent: Id, children: List<Id>) | to_move(at: Size)

// How the job stands with its file. Once there has been a change, even one that's undone, it's
// never `unchanged` again. It stays `failed`, with the reason, until a save succeeds.
pub type SaveState = unchanged | waiting | failed(Text) | saved

pub fn SaveState.is_unsaved(self) -> Bool { self is :waiting | :failed(_) }

// The job and the view of it on one side of a change, and what the user was told of that change.
pub type Version {
  job: Frozen<Job>,
  outline: Frozen<Outline>,
  tab: Tab,
  place: Place,
  item: Id?,
  summary: Text,
  warning: Text?,
}

// This is copied at every key, so whatever may be large is Frozen. The view can change the job, and
// what's worked out from it, only through the methods.
pub type App {
  pub readonly job: Frozen<Job>,
  pub readonly tab: Tab = :tree,
  // The tree's rows, and the position of the cursor in them.
  pub readonly outline: Frozen<Outline> = Frozen.of(Outline()),
  pub readonly rows: Frozen<List<Row>> = Frozen.of([]),
  pub cursor: Size = 0,
  // On the other tabs, the items of the sheet and the position of the selected one.
  pub readonly listed: Frozen<List<Id>> = Frozen.of([]),
  pub selected: Size = 0,
  pub picked: Picked = :nothing,
  pub dialog: Dialog? = none,
  pub shows_help: Bool = false,
  pub notice: Notice? = none,
  // What undo and redo go back to, with the next one last.
  pub readonly past: Frozen<List<Version>> = Frozen.of([]),
  pub readonly future: Frozen<List<Version>> = Frozen.of([]),
  pub readonly save_state: SaveState = :unchanged,
}
  // Only a save can make a change count as saved.
  claim every method except [save_succeeded] {
    @save_state.is_unsaved() or (not (old @save_state).is_unsaved() and identical(@job, old @job))
  }

  // That there has been a change is never forgotten, even if it's saved or undone.
  claim every method {
    @save_state is not :unchanged or (old @save_state is :unchanged and identical(@job, old @job))
  }

  // Only a command, an undo or a redo changes the job or its history.
  claim every method except [start, submit, attempt, undo, redo, restore, replace_job] {
    identical(@job, old @job) and identical(@past, old @past) and identical(@future, old @future)
  }

  // Whatever leaves the job as it was costs the user no step of undo or redo, and adds none.
  claim every method except [undo, redo] {
    if @job.value == (old @job).value {
      identical(@past, old @past) and identical(@future, old @future)
    }
  }

spec fn has_same_work(before: App, after: App) -> Bool {
  identical(after.job, before.job)
    and identical(after.past, before.past)
    and identical(after.future, before.future)
}

spec fn jobs(versions: [Version]) -> [Job] { versions.map(version => version.job.value) }

// The editor has `job`. If that differs from the one before, an undo would bring that one back.
spec fn has_accepted(before: App, after: App, job: Job) -> Bool {
  if job == before.job.value {
    has_same_work(before, after)
  } else {
    identical(after.job.value, job)
      and identical(jobs(after.past.value), jobs(before.past.value) + [before.job.value])
      and after.future.is_empty()
  }
}

pub fn App.new(take job: Job) -> App {
  claim identical(result.job.value, job) and result.save_state is :unchanged

  var app = App { job: Frozen.of(job) }
  app.lay_out_tree(none)
  app
}

pub fn App.row(self) -> Row { @rows[@cursor] }

pub fn App.selected_item(self) -> Id? {
  if @tab is :tree { @row().place.item } else { @listed.get(@selected) }
}

// The same item stays selected if the new tab's sheet has it. The tree keeps its own cursor.
pub fn App.switch_to(edit self, tab: Tab) {
  item = @selected_item()
  (@tab, @selected) = (tab, 0)
  @list_sheet(item)
}

// Opens the assembly at the cursor, or steps into one that's open.
pub fn App.unfold(edit self) {
  row = @row()
  if row.shape is :open { @cursor += 1 }
  if row.shape is :closed {
    @outline.edit_value(tree => tree.open(row.place))
    @lay_out_tree(row.place)
  }
}

// Closes the assembly at the cursor, or else steps out to its parent.
pub fn App.fold(edit self) {
  row = @row()
  if row.shape is :open {
    @outline.edit_value(tree => tree.close(row.place.item))
    @lay_out_tree(row.place)
  } else if @rows[..@cursor].find_last_where(above => above.depth < row.depth) is some(parent) {
    @cursor = parent
  }
}

// The assembly at the cursor, or else the one that the part at the cursor is in.
pub fn App.nearest_assembly(self) -> Id {
  place = @row().place
  if @job.parts.is_assembly(place.item) {
    place.item
  } else {
    place.parent else panic("a part has a parent")
  }
}

// Returns the position of the line at the cursor. The product isn't on one, so this says so there.
pub fn App.line_at_cursor(edit self) -> Size? {
  place = @row().place
  parent = place.parent else {
    @refuse("That's the finished product. Choose something inside it.")
    return none
  }

  @job.parts.find_line(parent, place.item) else panic("each row below the product is a line")
}

pub fn App.is_picked(self, place: Place) -> Bool {
  match @picked {
    :nothing => false
    :to_group(parent, children) => place.parent == parent and children.has(place.item)
    :to_move(at) => place
      == Place { parent: @job.parts.lines[at].parent, item: @job.parts.lines[at].child }
  }
}

// Picks the line at the cursor for a new subassembly, or drops it if it's picked already.
pub fn App.toggle_pick(edit self) {
  at = @line_at_cursor() else return
  line = @job.parts.lines[at]
  var picks = List<Id>()
  if @picked is :to_group(parent, children) {
    if parent != line.parent {
      return @refuse(
        "What's marked is in {@job.parts.items[parent].name}. Mark more there, or press Esc."
      )
    }

    picks = children
  }

  if picks.has(line.child) {
    picks.retain(child => child != line.child)
  } else {
    picks.push(line.child)
  }

  @picked = if picks.is_empty() { :nothing } else { :to_group(line.parent, picks) }
}

// Starts a new subassembly from what's picked, or else from the line at the cursor.
pub fn App.group(edit self) {
  if @picked is :to_group(parent, children) { return @start(:extract(parent, children)) }
  at = @line_at_cursor() else return
  line = @job.parts.lines[at]
  @start(:extract(line.parent, [line.child]))
}

// Opens the command's dialog, runs it if it has nothing to ask, or says why it's refused.
pub fn App.start(edit self, command: Command) {
  spec was = (old @job).value
  claim if prompt_for(command, was) is :runs_at_once
      and command.run(was, no_answers) returns outcome {
    has_accepted(old self, self, outcome.job)
  } else {
    has_same_work(old self, self)
  }

  // What's asked is this command's form for the job as it is now, so no field has a stale value.
  claim if prompt_for(command, was) is :asks(form) { @dialog == Dialog { command, form } }

  match prompt_for(command, @job.value) {
    :asks(form) => @dialog = Dialog { command, form }
    :runs_at_once => if @attempt(command, no_answers) is some(problem) { @refuse(problem) }
    :refused(refusal) => @refuse("{refusal}")
  }
}

// A dialog that's refused stays open, so that its answers can be corrected.
pub fn App.submit(edit self) {
  claim if old @dialog is some(asked)
      and asked.command.run((old @job).value, asked.form) returns outcome {
    has_accepted(old self, self, outcome.job) and @dialog is none
  } else {
    has_same_work(old self, self)
  }

  // One that stays open keeps its command and its answers.
  claim if @dialog is some(kept) {
    old @dialog is some(asked) and kept.command == asked.command and kept.form == asked.form
  }

  dialog = @dialog.take() else return
  if @attempt(dialog.command, dialog.form) is some(problem) {
    @dialog = Dialog { ..dialog, problem }
  }
}

// Returns the reason if the command is refused, and then nothing has changed.
fn App.attempt(edit self, command: Command, answers: Form) -> Text? {
  claim if result is not none { identical(self, old self) }
  claim if result is none {
    has_accepted(old self, self, command.run((old @job).value, answers).job)
  }

  // The job that the editor keeps after a regrouping has the same counts, stock and order.
  claim if command is :move(_, _) | :extract(_, _) | :dissolve(_) {
    is_regrouped((old @job).parts, @job.parts) and @job.order == (old @job).order
  }

  // No fold or pick is left to point at an item or a line that has taken another's number.
  claim if @job.value != (old @job).value { @picked is :nothing }
  claim if result is none and command is :delete_item(_) { @outline.value == Outline() }

  outcome = command.run(@job.value, answers) catch e {
    return match e {
      Refusal(refusal) => "{refusal}"
      Mistyped(mistake) => mistake.message
    }
  }

  if outcome.job == @job.value {
    @notice = :done("Nothing changed.")
    return none
  }

  before = @version(outcome.summary, outcome.warning)
  @past.edit_value(versions => versions.push(before))
  @future = Frozen.of([])
  @announce(outcome.summary, outcome.warning)
  @replace_job(Frozen.of(outcome.job))
  if command is :delete_item(_) { @start_view_afresh() } else { @follow(before, outcome.place) }
  none
}

// Shows `place` after a change, or else keeps to what was selected before it.
fn App.follow(edit self, before: Version, place: Place?) {
  if place?.parent == before.place.item { @outline.edit_value(tree => tree.open(before.place)) }
  @lay_out_tree(place else before.place)
  @list_sheet(before.item)
}

// Deleting an item renumbers the others, so whatever refers to one by its number is dropped.
fn App.start_view_afresh(edit self) {
  @outline = Frozen.of(Outline())
  @lay_out_tree(none)
  @list_sheet(none)
}

pub fn App.undo(edit self) {
  // The job from before the last change is back, and the one that it replaces can be redone.
  claim if (old @past).last() is some(last) {
    identical(@job, last.job)
      and identical(@outline, last.outline)
      and @picked is :nothing
      and identical(@past.value, (old @past).value[..(old @past).size - 1])
      and identical(jobs(@future.value), jobs((old @future).value) + [(old @job).value])
  } else {
    has_same_work(old self, self)
  }

  target =
    @past.edit_value(versions => versions.pop()) else return @refuse("There's nothing to undo.")
  current = @version(target.summary, target.warning)
  @future.edit_value(versions => versions.push(current))
  @restore(target)
  @notice = :done("Undone: {target.summary}")
}

pub fn App.redo(edit self) {
  claim if (old @future).last() is some(next) {
    identical(@job, next.job)
      and identical(@outline, next.outline)
      and @picked is :nothing
      and identical(@future.value, (old @future).value[..(old @future).size - 1])
      and identical(jobs(@past.value), jobs((old @past).value) + [(old @job).value])
  } else {
    has_same_work(old self, self)
  }

  target =
    @future.edit_value(versions => versions.pop()) else return @refuse("There's nothing to redo.")
  current = @version(target.summary, target.warning)
  @past.edit_value(versions => versions.push(current))
  @restore(target)
  @announce("Redone: {target.summary}", target.warning)
}

pub fn App.save_succeeded(edit self) { @save_state = :saved }
pub fn App.save_failed(edit self, problem: Str) { @save_state = :failed(problem) }

fn App.version(self, summary: Str, take warning: Text?) -> Version {
  Version {
    job: @job,
    outline: @outline,
    tab: @tab,
    place: @row().place,
    item: @selected_item(),
    summary,
    warning,
  }
}

fn App.restore(edit self, version: Version) {
  @replace_job(version.job)
  (@outline, @tab) = (version.outline, version.tab)
  @lay_out_tree(version.place)
  @list_sheet(version.item)
}

fn App.replace_job(edit self, take job: Frozen<Job>) {
  (@job, @picked) = (job, :nothing)
  if @save_state is not :failed(_) { @save_state = :waiting }
}

fn App.announce(edit self, summary: Str, warning: Text?) {
  @notice = if warning is some(text) { :warned(summary, text) } else { :done(summary) }
}

fn App.refuse(edit self, reason: Str) { @notice = :refused(reason) }

// Works out the tree's rows again, and puts the cursor on `place` if it's among them.
fn App.lay_out_tree(edit self, place: Place?) {
  rows = @outline.rows(@job.parts)
  @cursor = rows.find_where(row => row.place == place) else min(@cursor, rows.size - 1)
  @rows = Frozen.of(rows)
}

// Works out the sheet's items again, and selects `item` if it's among them.
fn App.list_sheet(edit self, item: Id?) {
  sheet = @tab.sheet else return
  listed = sheet.items(@job.value)
  @selected = listed.find_where(id => id == item) else min(@selected, max(listed.size - 1, 0))
  @listed = Frozen.of(listed)
}
