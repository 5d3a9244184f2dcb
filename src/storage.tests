import sim
import system { FakeDisk, FakeLog }
import tasks
import ./samples { small_bike }

with Fs, Disk, FileInfo, FileControl = FakeDisk.new(), Log = FakeLog.new()

fn job_for(order: Size) -> Job {
  Job(small_bike(), order) catch e { panic("{e}") }
}

fn saved_order() -> Int? { open("bike.json").1?.order }

test "a file is made by the first save, and replaced by the next" {
  var (storage, saved) = open("bike.json")
  expect saved is none and not Fs.files.has("bike.json")
  for order in [2, 3] {
    storage.save("bike.json", job_for(order))
    expect saved_order() == order
  }
}

test "a file that isn't a breakdown is refused" {
  Fs.files["bike.json"] = copy each("", "shopping list", `{"items":[{"name":"Bi`).bytes
  expect open("bike.json") fails Failure { .. }
}

fn tries_to_save(take storage: Storage, order: Size) -> Bool {
  storage.save("bike.json", job_for(order)) catch _ { return false }
  true
}

test "of two editors that save at once, one is refused and the other's work is kept" {
  if each(false, true) { io.save("bike.json", job_for(1).to_json()) }
  opened = open("bike.json").0
  results = tasks.map([2, 3], order => tries_to_save(opened, order))
  expect results.count(is_saved => is_saved) == 1
  expect saved_order() == if results[0] { 2 } else { 3 }
}

test "whichever of two editors saves, it never replaces a job that it hasn't read or saved" {
  io.save("bike.json", job_for(1).to_json())
  var editors = List.filled(2, open("bike.json").0), last_seen = [1, 1]
  for _ in 0..4 {
    (who, order) = (each(0, 1), each(2, 3))
    found = saved_order()
    is_saved = {
      editors[who].save("bike.json", job_for(order))
      true
    } catch _ {
      false
    }

    expect is_saved == (found == last_seen[who] or found == order)
    expect saved_order() == if is_saved { order } else { found }
    if is_saved { last_seen[who] = order }
  }
}

test "a failing disk and a power cut leave a whole job, no older than the last good save" {
  io.save("bike.json", job_for(1).to_json())
  var storage = open("bike.json").0, last_good = 1
  simulate(() => {
    for order in 2..=4 {
      storage.save("bike.json", job_for(order)) catch _ { continue }
      last_good = order
    }
  })

  Disk.restart(Sim.below(9))
  expect saved_order() is some(order) and order >= last_good

  // A save that half happened isn't mistaken for someone else's.
  storage.save("bike.json", job_for(5))
  expect saved_order() == 5
}

// One save makes fewer changes to the disk than this.
const most_changes = 20

test "a power cut at any point in a save leaves the old job or the new one" {
  io.save("bike.json", job_for(1).to_json())
  storage = open("bike.json").0
  changes = each(0..=most_changes)
  Fs.power_loss_after = changes
  is_saved = tries_to_save(storage, 2)
  if changes == 0 { expect not is_saved }
  if changes == most_changes { expect is_saved }

  Disk.restart(each(0..9))
  expect saved_order() == 2 or (saved_order() == 1 and not is_saved)
}
