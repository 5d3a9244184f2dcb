// What has to hold, whatever is typed.
import /src/app { App }
import /src/breakdown { Item }
import /src/job { Job }
import /src/samples { bolt, hub, wheel }
import ./editor { Editor, escape }
import ./keys { other_keys, regrouping_keys }

// A breakdown in which Hub and Bolt are both shared.
fn Editor.with_spare_hub() -> Editor {
  var editor = Editor([(wheel, 1), (hub, 2), (bolt, 3)])
  editor.press("aHub\r")
  editor
}

// The rows on the screen aren't left over from another job or another tab.
fn App.is_up_to_date(self) -> Bool {
  @rows.value == @outline.rows(@job.parts)
    and if @tab.sheet is some(sheet) { @listed.value == sheet.items(@job.value) } else { true }
}

test "no regrouping changes the parts in a bicycle, or their stock" (choices: List<u8>) {
  var editor = Editor.with_spare_hub()
  before = editor.app.job
  for choice in choices.first_items(30) {
    editor.press(regrouping_keys[choice % regrouping_keys.size])
    after = editor.app.job.parts
    for id, item in before.parts.items {
      expect Item { ..after.items[id], to_check: false } == item
      expect item.kind is :assembly or after.per_product[id] == before.parts.per_product[id]
    }
  }
}

test "each change that's redone has just the warning that it first had" (choices: List<u8>) {
  var editor = Editor.with_spare_hub(), warnings = List<Text?>()
  keys = regrouping_keys + ["d", "n5\r", "aNut\r", "s3\r"]
  for choice in choices.first_items(20) {
    // Esc dismisses a warning, so it's pressed only once that has been read.
    changes = editor.app.past.size
    editor.press(keys[choice % keys.size].trim_suffix(escape).trim_suffix(escape))
    if editor.app.past.size > changes { warnings.push(editor.warning()) }
    if editor.app.dialog is not none { editor.press(escape.repeat(2)) }
  }

  editor.press(escape + "u".repeat(warnings.size))
  expect editor.warning() is none
  for warning in warnings {
    editor.press("r")
    expect editor.warning() == warning
  }
}

test "whatever is typed, the job can be read back and everything can be undone" (
  choices: List<u8>,
  columns: u8,
  rows: u8,
) {
  var editor = Editor.with_spare_hub()
  editor.session.resize((columns % 100, rows % 30))
  keys = regrouping_keys + other_keys
  for choice in choices.first_items(40) {
    editor.press(keys[choice % keys.size])
    expect editor.app.is_up_to_date()
  }

  saved = editor.app.job.to_json()
  expect Job.from_json(saved).plan == editor.app.job.plan
  editor.press(escape.repeat(3) + "u".repeat(editor.app.past.size))
  expect editor.app.job.to_json() == Editor([(wheel, 1), (hub, 2), (bolt, 3)]).app.job.to_json()
}
