// These tests run the real main on a fake terminal. Time is simulated, so waiting takes no time.
import sockets { FakeSignals }
import system { FakeDisk, FakeEnv, FakeLog, FakeStdin, FakeStdout }
import unix { FakeTerminal }

const entries = """
  ring,class,height,number,handler,dog
  1,Agility 1,S,1,Åsa,Tuva
  1,Agility 1,S,2,Bo,Rex
  2,Hopp 1,L,1,Åsa,Zack
  """

fn disk_with_entries() -> FakeDisk {
  var disk = FakeDisk.new()
  disk.files["entries.csv"] = copy entries.bytes
  disk
}

with Env = FakeEnv { vars: Map(), arguments: ["trial", "--entries", "entries.csv"] },
  Fs, Disk, FileInfo, FileControl = disk_with_entries(),
  Log = FakeLog.new(),
  Signals = FakeSignals.new(),
  Stdin = FakeStdin { input: [], stays_open: true },
  Stdout, Console = FakeStdout.new(),
  Terminal = FakeTerminal.new()

test "q quits, and the terminal is put back" {
  // If the q were lost, the program would rightly keep running.
  run_as_written()
  Stdin.after(2s, "q")
  expect main() == 0 and Terminal.mode is :normal
  expect Stdout.out.contains("Tuva")
}

test "Ctrl-C isn't a success" {
  run_as_written()
  Stdin.after(1s, "\x03")
  expect main() == 130
}

test "the terminal is put back after SIGTERM" {
  run_as_written()  // If the signal were lost, the program would rightly keep running.
  Signals.after(1s, :term)
  _ = main()
  expect Terminal.mode is :normal and Signals.exit_signal == :term
}

test "it says so if there's no terminal" {
  Terminal.attached = false
  expect main() == 1 and Log.lines.any(line => line.contains("can't use the terminal"))
}

fn saved_dogs() -> List<Text> { folders.load("trial").rings[0].runs.map(run => run.dog) }

fn has_reported(text: Str) -> Bool { Log.lines.any(line => line.contains(text)) }

test "moves and marks are there when the trial is opened again" {
  run_as_written()
  Stdin.after(1s, "+m0915\rq")
  expect main() == 0 and saved_dogs() == ["Rex", "Tuva"]

  Env.arguments = ["trial"]
  Stdin.after(1s, "q")
  expect main() == 0 and Stdout.out.contains("▶09:15")
}

test "a new trial doesn't replace an old one" {
  run_as_written()
  Stdin.after(1s, "+q")
  expect main() == 0
  expect main() == 1 and has_reported("there's a trial there already")
  expect saved_dogs() == ["Rex", "Tuva"]
}

test "a bad entry list makes no trial" {
  run_as_written()
  Fs.files["entries.csv"] = copy entries.replace(",L,", ",Huge,").bytes
  expect main() == 1 and has_reported("can't use the entries: line 4")

  Env.arguments = ["trial"]
  expect main() == 1 and has_reported("there's no trial there")
}

test "a damaged file is left alone" {
  run_as_written()
  Env.arguments = ["trial"]
  Fs.files["trial/order.json"] = copy "shopping list".bytes
  expect main() == 1 and has_reported("order.json is damaged")
  expect Fs.files["trial/order.json"] == "shopping list"
}

test "a full disk is shown, and what can't be saved is printed at the end" {
  run_as_written()
  folders.create("trial", "entries.csv")
  Env.arguments = ["trial"]
  Fs.free_bytes = 0
  Stdin.after(1s, "+")
  Stdin.after(9s, "q")
  expect main() == 1 and saved_dogs() == ["Tuva", "Rex"]
  expect Stdout.out.contains("NOT SAVED") and Stdout.out.contains(`"dog":"Rex"},{"class"`)
}
