// These tests run the real main on a fake terminal. Time is simulated, so waiting takes no time.
import sockets { FakeSignals }
import system { FakeDisk, FakeEnv, FakeLog, FakeStdin, FakeStdout }
import tasks
import unix { FakeTerminal }
import extra/tui
import ./samples { bike, bolt, contents, example, frame, small_bike, spoke, wheel }
import ./screen_tests/editor { clear, down }

with Env = FakeEnv { vars: Map(), arguments: ["bike.json"] },
  Fs, Disk, FileInfo, FileControl = FakeDisk.new(),
  Log = FakeLog.new(),
  Signals = FakeSignals.new(),
  Stdin = FakeStdin { input: [], stays_open: true },
  Stdout, Console = FakeStdout.new(),
  Terminal = FakeTerminal.new()

fn saved_order() -> Int? { storage.open("bike.json").1?.order }

// Returns what the terminal shows now, with each run of spaces as one.
fn screen() -> Text {
  var terminal = tui.Pane.new(80, 24, 0)
  _ = terminal.push(Stdout.out)
  terminal.frame(0).text().lines().map(line => line.words().list().join(" ")).join("\n")
}

// What may become of the file while the editor is open.
type Fate =
  | untouched
  | deleted
  | deleted_on_full_disk
  | old_copy
  | same_size
  | other_job
  | emptied
  | unreadable

fn Fate.befall(self) {
  match self {
    :untouched => {}
    :deleted => Fs.files.clear()
    :deleted_on_full_disk => {
      Fs.files.clear()
      Fs.free_bytes = 0
    }
    :old_copy => Fs.write_file("bike.json", example)
    :same_size => {
      saved = Fs.files["bike.json"].replace(`"order": 7`, `"order": 8`)
      Fs.write_file("bike.json", saved.replace(`"order": 5`, `"order": 8`))
    }
    :other_job => Fs.write_file("bike.json", Job.blank().to_json())
    :emptied => Fs.write_file("bike.json", "")
    :unreadable => Fs.denied = ["bike.json"]
  }
}

// The ways to end the editor, each with what main returns if the work is safe.
table Exit | usual_code: u8 {
  q        | 0
  ctrl_c   | 130
  sigterm  | 130
}

fn Exit.happen_after(self, delay: Duration) {
  match self {
    :q => Stdin.after(delay, "q")
    :ctrl_c => Stdin.after(delay, "\x03")
    :sigterm => Signals.after(delay, :term)
  }
}

// `left` is what the file held once it had met its fate. `writes` counts the disk's changes since.
data Ended { code: u8, left: List<u8>?, writes: Int }

// Opens the example and types `keys`. Once they're saved the file meets its fate, and a second
// later the editor is ended by `exit`.
fn run_on_example(keys: Str, fate: Fate, exit: Exit) -> Ended {
  run_as_written()
  Fs.files["bike.json"] = copy example
  Stdin.after(1s, keys)
  exit.happen_after(3s)
  (code, (left, writes_before)) = tasks.all(
    () => main(),
    () => {
      _ = tasks.sleep(2s)
      fate.befall()
      contents: List<u8>? = Fs.files.get("bike.json")
      (contents, Fs.changes_tried)
    },
  )

  Ended { code, left, writes: Fs.changes_tried - writes_before }
}

test "q quits, and the terminal is put back" {
  // If the q were lost, the program would rightly keep running.
  run_as_written()
  Stdin.after(2s, "q")
  expect main() == 0 and Terminal.mode is :normal
  expect Stdout.out.contains("Cargo bicycle") and not Fs.files.has("bike.json")
}

test "a file that doesn't exist starts with an empty product, and is saved at the first change" {
  run_as_written()
  Stdin.after(2s, "aFrame\rq")
  _ = tasks.all(
    () => { expect main() == 0 },
    () => {
      _ = tasks.sleep(1s)
      expect screen().starts_with("Order: 1 × Cargo bicycle ")
      expect screen().contains("Needed Short\n▸ Cargo bicycle (empty) 1 1 0 1 1\n\n")
      expect screen().contains("\nThis is a new file. It's saved at your first change.\n")
    },
  )

  expected = """
    Order: 1 × Cargo bicycle

    To assemble, in this order
    Assembly       Needed  From shelf  To build
    Cargo bicycle       1           0         1

    To buy
    Part   Needed  From shelf  Short  Packs  Of      Cost
    Frame       1           0      1      1   1  no price

    Total cost: 0.00 + 1 unpriced part

    """
  Env.arguments = ["bike.json", "--print"]
  expect main() == 0 and Stdout.out.ends_with(expected)
}

test "the README's trailer is typed into a new file, and printed" {
  run_as_written()
  Stdin.after(1s, "e{clear}Trailer\rAWheel\t2\raSpoke\t32\re\t40\t100\t28\ro3\rq")
  expect main() == 0

  expected = """
    Order: 3 × Trailer

    To assemble, in this order
    Assembly  Needed  From shelf  To build
    Wheel          6           0         6
    Trailer        3           0         3

    To buy
    Part   Needed  From shelf  Short  Packs   Of   Cost
    Spoke     192          40    152      2  100  56.00

    Total cost: 56.00

    """
  Env.arguments = ["bike.json", "--print"]
  expect main() == 0 and Stdout.out.ends_with(expected)
}

test "Ctrl-C isn't a success, but the last change is saved" {
  run_as_written()
  Stdin.after(1s, "o12\r\x03")
  expect main() == 130 and saved_order() == 12
}

test "the terminal is put back after SIGTERM, and the last change is saved" {
  run_as_written()  // If the signal were lost, the program would rightly keep running.
  Stdin.after(990ms, "o12\r")
  Signals.after(1s, :term)
  _ = main()
  expect Terminal.mode is :normal and Signals.exit_signal == :term and saved_order() == 12
}

test "it says so if there's no terminal" {
  Terminal.attached = false
  expect main() == 1 and Log.lines.any(line => line.contains("can't use the terminal"))
}

test "the last change is saved if the terminal breaks" {
  run_as_written()
  Stdin.after(990ms, "o12\r")
  Stdin.after(1010ms, "q")
  _ = tasks.all(
    () => { expect main() == 0 },
    () => {
      _ = tasks.sleep(1s)
      if each(false, true) { Terminal.attached = false } else { Stdout.lost = true }
    },
  )

  expect saved_order() == 12
}

test "--print writes the lists, with no terminal" {
  Terminal.attached = false
  Env.arguments = ["bike.json", "--print"]
  Fs.files["bike.json"] = Job(small_bike(), 3).to_json().into_bytes()
  expect main() == 0 and Stdout.out.contains("Total cost: 1,012.00")
}

test "--print fails if the lists can't be written" {
  Env.arguments = ["bike.json", "--print"]
  Fs.files["bike.json"] = Job(small_bike(), 3).to_json().into_bytes()
  Stdout.lost = true
  expect main() == 1 and Log.lines.any(line => line.contains("output was lost"))
}

test "--print says so if the file is missing" {
  Env.arguments = ["bike.json", "--print"]
  expect main() == 1 and Log.lines.any(line => line.contains("no such file"))
}

test "a change is saved without quitting, and a failed save is tried again" {
  run_as_written()
  Stdin.after(1s, "o2\r")
  Stdin.after(3s, "o3\r")
  Stdin.after(20s, "q")
  _ = tasks.all(
    () => { expect main() == 0 },
    () => {
      _ = tasks.sleep(2s)
      expect saved_order() == 2
      Fs.free_bytes = 0
      _ = tasks.sleep(2s)
      expect saved_order() == 2 and Stdout.out.contains("NOT SAVED")
      Fs.free_bytes = 1 << 20
      _ = tasks.sleep(5s)
      expect saved_order() == 3
    },
  )
}

test "NOT SAVED goes away with no key pressed, once someone else's change is taken back" {
  run_as_written()
  Fs.files["bike.json"] = copy example
  Stdin.after(2s, "o7\r")
  Stdin.after(8s, "q")
  _ = tasks.all(
    () => { expect main() == 0 },
    () => {
      _ = tasks.sleep(1s)
      Fs.write_file("bike.json", concat([example, "\n"]))
      _ = tasks.sleep(2s)
      expect screen().contains("NOT SAVED: something else has changed the file")
      Fs.write_file("bike.json", example)
      _ = tasks.sleep(4s)
      expect screen().starts_with("Order: 7 ") and not screen().contains("NOT SAVED")
      expect saved_order() == 7
    },
  )
}

test "NOT SAVED stays through another change, until a save succeeds" {
  run_as_written()
  Fs.free_bytes = 0
  Stdin.after(1s, "o2\r")
  Stdin.after(2s, "o3\r")
  Stdin.after(3s, "q")
  _ = tasks.all(
    () => { expect main() == 1 },
    () => {
      _ = tasks.sleep(2050ms)
      expect screen().starts_with("Order: 3 ") and screen().contains("NOT SAVED")
    },
  )
}

test "work that can't be saved is printed at the end" {
  run_as_written()
  Fs.free_bytes = 0
  Stdin.after(1s, "o12\rq")
  expect main() == 1 and Stdout.out.contains(`"order": 12`)
  expect Log.lines.any(line => line.contains("couldn't be saved"))
}

test "work that can't be saved is printed after SIGTERM too" {
  run_as_written()
  Fs.free_bytes = 0
  Stdin.after(1s, "o12\r")
  Signals.after(2s, :term)
  _ = main()
  expect Stdout.out.contains(`"order": 12`) and Signals.exit_signal == :term
}

test "a file that something else changes is kept, and the editor's work is printed" {
  run_as_written()
  Fs.files["bike.json"] = Job(small_bike(), 3).to_json().into_bytes()
  theirs = Job(small_bike(), 7).to_json()
  Stdin.after(2s, "o12\r")
  Stdin.after(9s, "q")
  _ = tasks.all(
    () => { expect main() == 1 },
    () => {
      _ = tasks.sleep(1s)
      io.save("bike.json", theirs)
    },
  )

  expect Fs.files["bike.json"] == theirs and Stdout.out.contains(`"order": 12`)
  expect Stdout.out.contains("NOT SAVED: something else has changed the file")
}

test "a file that's deleted after the last change is saved again at the end" {
  exit = each(Exit.q, :ctrl_c)
  expect run_on_example("o7\r", :deleted, exit).code == exit.usual_code
  saved = storage.open("bike.json").1
  expect saved?.order == 7 and saved?.plan.total == 5838.70
}

test "a file that's replaced after the last change is kept, and the work is printed" {
  expect run_on_example("o7\r", :old_copy, :q).code == 1
  expect Fs.files["bike.json"] == example and Stdout.out.contains(`"order": 7`)
  expect Log.lines.any(line => line.contains("something else has changed the file"))
}

test "a change to the file that keeps its size is noticed at the end" {
  expect run_on_example("o7\r", :same_size, :q).code == 1
  expect saved_order() == 8 and Stdout.out.contains(`"order": 7`)
}

test "however it ends after a change, the work is in the file or printed, and no other is lost" {
  (keys, order) = each(("o7\r", 7), ("o7\ru", 5))
  exit = each(Exit.all)
  fate = each(Fate.all)
  ended = run_on_example(keys, fate, exit)

  work = Job(Job.from_json(example).parts, order).to_json()
  if fate is :untouched | :deleted {
    expect ended.code == exit.usual_code and Fs.files.get("bike.json") == work.bytes
    expect not Stdout.out.contains(work) and Log.lines.is_empty()
  } else {
    expect ended.code == 1 and Fs.files.get("bike.json") == ended.left
    expect Stdout.out.contains(work) and Log.lines.any(line => line.contains("couldn't be saved: "))
  }
}

test "with no change made, it ends quietly and writes nothing, whatever became of the file" {
  ended = run_on_example(each("4", "o5\r", "du"), each(Fate.all), :q)
  expect ended.code == 0 and ended.writes == 0
  expect not Stdout.out.contains(`"order"`) and Log.lines.is_empty()
}

test "a file that still holds the work is only read at the end" {
  ended = run_on_example("o7\r", :untouched, :q)
  expect ended.code == 0 and ended.writes == 0
}

test "a file that may not be read isn't taken for a new one" {
  run_as_written()
  saved = Job(small_bike(), 3).to_json()
  Fs.files["bike.json"] = copy saved.bytes
  Fs.denied = ["bike.json"]
  Stdin.after(1s, "o2\rq")
  expect main() == 1 and Fs.files["bike.json"] == saved and Stdout.out.is_empty()
}

test "a file that isn't a breakdown is left alone" {
  run_as_written()
  Fs.files["bike.json"] = copy "shopping list".bytes
  Stdin.after(1s, "o2\rq")
  expect main() == 1 and Fs.files["bike.json"] == "shopping list"
}

test "an undo is saved too" {
  run_as_written()
  Stdin.after(1s, "o12\r")
  Stdin.after(2s, "uq")
  expect main() == 0 and saved_order() == 1
}

test "a regrouping is saved with the same order, stock and shopping list" {
  run_as_written()
  before = Job(small_bike([(bolt, 3)]), each(0, 3))
  Fs.files["bike.json"] = before.to_json().into_bytes()
  Stdin.after(1s, "{down}gKit\t2\r{down}{down}xq")
  expect main() == 0

  after = storage.open("bike.json").1 else panic("it's saved")
  expect contents(after.parts, "Bike") == "1 Frame, 2 Hub, 2 Kit, 72 Spoke"
  expect after.order == before.order and after.parts.items.first_items(7) == before.parts.items
  expect after.plan.supplies[spoke..=frame] == before.plan.supplies[spoke..=frame]
}

test "what a change leaves to check is still to check after quitting" {
  run_as_written()
  Fs.files["bike.json"] = Job(small_bike([(wheel, 4)]), 3).to_json().into_bytes()
  Stdin.after(1s, down.repeat(3) + "aRim\rq")
  expect main() == 0

  Env.arguments = ["bike.json", "--print"]
  expect main() == 0
    and Stdout.out.ends_with(
      "Total cost: 1,012.00 + 1 unpriced part\n\nTo check, and not used above\nWheel  4\n"
    )
}

test "a delivery, a build and a handover are all saved" {
  run_as_written()
  Fs.files["bike.json"] = Job(small_bike(), 3).to_json().into_bytes()
  Stdin.after(1s, "P\rb\rh1\r{down}p1\t4\rq")
  expect main() == 0
  expect Fs.files["bike.json"] == Job(small_bike([(bike, 2), (spoke, 34), (bolt, 14)]), 2).to_json()
}

test "taking apart is saved" {
  run_as_written()
  Fs.files["bike.json"] = Job(small_bike([(bike, 1)]), 3).to_json().into_bytes()
  Stdin.after(1s, "t1\rq")
  expect main() == 0
  expect Fs.files["bike.json"] == Job(small_bike([(wheel, 2), (bolt, 6), (frame, 1)]), 3).to_json()
}
