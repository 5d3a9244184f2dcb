// These tests run the real main on a fake terminal. Time is simulated, so waiting takes no time.
import sockets { FakeSignals }
import system { FakeDisk, FakeEnv, FakeLog, FakeStdin, FakeStdout }
import tasks
import unix { FakeTerminal }
import ./samples { small_bike }

with Env = FakeEnv { vars: Map(), arguments: ["bike.json"] },
  Fs, Disk, FileInfo, FileControl = FakeDisk.new(),
  Log = FakeLog.new(),
  Signals = FakeSignals.new(),
  Stdin = FakeStdin { input: [], stays_open: true },
  Stdout, Console = FakeStdout.new(),
  Terminal = FakeTerminal.new()

fn saved_order() -> Int? { storage.open("bike.json").1?.order }

test "q quits, and the terminal is put back" {
  // If the q were lost, the program would rightly keep running.
  run_as_written()
  Stdin.after(2s, "q")
  expect main() == 0 and Terminal.mode is :normal
  expect Stdout.out.contains("Cargo bicycle") and not Fs.files.has("bike.json")
}

test "Ctrl-C isn't a success, but the last change is saved" {
  run_as_written()
  Stdin.after(1s, "o12\r\x03")
  expect main() == 130 and saved_order() == 12
}

test "the terminal is put back after SIGTERM, and the last change is saved" {
  run_as_written()  // If the signal were lost, the program would rightly keep running.
  Stdin.after(990ms, "o12\r")
  Signals.after(1s, :term)
  _ = main()
  expect Terminal.mode is :normal and Signals.exit_signal == :term and saved_order() == 12
}

test "it says so if there's no terminal" {
  Terminal.attached = false
  expect main() == 1 and Log.lines.any(line => line.contains("can't use the terminal"))
}

test "--print writes the lists, with no terminal" {
  Terminal.attached = false
  Env.arguments = ["bike.json", "--print"]
  Fs.files["bike.json"] = Job(small_bike(), 3).to_json().into_bytes()
  expect main() == 0 and Stdout.out.contains("Total cost: 1,012.00")
}

test "--print says so if the file is missing" {
  Env.arguments = ["bike.json", "--print"]
  expect main() == 1 and Log.lines.any(line => line.contains("no such file"))
}

test "a change is saved without quitting, and a failed save is tried again" {
  run_as_written()
  Stdin.after(1s, "o2\r")
  Stdin.after(3s, "o3\r")
  Stdin.after(20s, "q")
  _ = tasks.all(
    () => { expect main() == 0 },
    () => {
      _ = tasks.sleep(2s)
      expect saved_order() == 2
      Fs.free_bytes = 0
      _ = tasks.sleep(2s)
      expect saved_order() == 2 and Stdout.out.contains("NOT SAVED")
      Fs.free_bytes = 1 << 20
      _ = tasks.sleep(5s)
      expect saved_order() == 3
    },
  )
}

test "work that can't be saved is printed at the end" {
  run_as_written()
  Fs.free_bytes = 0
  Stdin.after(1s, "o12\rq")
  expect main() == 1 and Stdout.out.contains(`"order": 12`)
  expect Log.lines.any(line => line.contains("couldn't be saved"))
}

test "a file that isn't a breakdown is left alone" {
  run_as_written()
  Fs.files["bike.json"] = copy "shopping list".bytes
  Stdin.after(1s, "o2\rq")
  expect main() == 1 and Fs.files["bike.json"] == "shopping list"
}

test "an undo is saved too" {
  run_as_written()
  Stdin.after(1s, "o12\r")
  Stdin.after(2s, "uq")
  expect main() == 0 and saved_order() == 1
}
