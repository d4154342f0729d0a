// These tests run the real main on a fake terminal. Time is simulated, so waiting takes no time.
import sockets { FakeSignals }
import system { FakeDisk, FakeEnv, FakeLog, FakeStdin, FakeStdout }
import unix { FakeTerminal }
import ./example

fn disk_with_example() -> FakeDisk {
  var disk = FakeDisk.new()
  for (name, contents) in example.files { disk.files["class/{name}"] = contents }
  disk
}

with Env = FakeEnv { arguments: ["class", "--today", "2027-01-07"] },
  Fs, Disk, FileInfo, FileControl = disk_with_example(),
  Log = FakeLog.new(),
  Signals = FakeSignals.new(),
  Stdin = FakeStdin { input: [], stays_open: true },
  Stdout, Console = FakeStdout.new(),
  Terminal = FakeTerminal.new()

test "q quits, and the terminal is put back" {
  // If the q were lost, the program would rightly keep running.
  run_as_written()
  Stdin.after(2s, "q")
  expect main() == 0 and Terminal.mode is :normal
  expect Stdout.out.contains("Carla")
}

test "Ctrl-C isn't a success" {
  run_as_written()
  Stdin.after(1s, "\x03")
  expect main() == 130
}

test "the terminal is put back after SIGTERM" {
  run_as_written()  // If the signal were lost, the program would rightly keep running.
  Signals.after(1s, :term)
  _ = main()
  expect Terminal.mode is :normal and Signals.exit_signal == :term
}

test "it says so if there's no terminal" {
  Terminal.attached = false
  expect main() == 1 and Log.lines.any(line => line.contains("can't use the terminal"))
}

test "an employer that's only in past_records.csv reaches the screen" {
  run_as_written()
  down = "\x1b[B"

  // This opens Carla's motor controls. Ctrl-L then has each word drawn whole.
  Stdin.after(1s, "{down}\r{down}{down}\r\x0c")
  Stdin.after(2s, "q")
  expect main() == 0 and Stdout.out.contains("Delta")
}

test "past_records.csv may be left out" {
  run_as_written()
  _ = Fs.files.swap_remove("class/past_records.csv")
  Stdin.after(1s, "q")
  expect main() == 0
}

test "any other file that's missing is named" {
  run_as_written()
  name = each("requirements.csv", "kinds.csv", "apprentices.csv", "records.csv")
  _ = Fs.files.swap_remove("class/{name}")
  expect main() == 1 and Log.lines.any(line => line.contains("class/{name}"))
}

test "a file that's there but can't be read isn't skipped" {
  run_as_written()
  Fs.files["class/past_records.csv"] = [0xff]
  expect main() == 1 and Log.lines.any(line => line.contains("past_records.csv"))
}

test "a mistake is reported before the screen opens" {
  run_as_written()
  Fs.files["class/kinds.csv"] = copy "kind,counts toward,cap\nConduit,Plumbing,\n".bytes
  expect main() == 1 and Stdout.out.is_empty()
  expect Log.lines == [`hours: kinds.csv, line 2: there's no requirement called "Plumbing"`]
}

test "a repeated record with a doubled space in its employer is refused" {
  run_as_written()
  Fs.files["class/records.csv"].extend(
    "Ana Ito,2025-11-14,Hearth  Electric,Panel installs,320,yes\n"
  )
  expect main() == 1 and Stdout.out.is_empty()
  expect Log.lines[0].starts_with("hours: records.csv, line 53: this repeats line 3 of records.csv")
}

test "a repeated record with a curly apostrophe in its employer is refused" {
  run_as_written()
  for employer in ["O'Neil Electric", "O\u{2019}Neil Electric"] {
    Fs.files["class/records.csv"].extend("Dev Patel,2026-12-11,{employer},Inspections,18,yes\n")
  }

  Stdin.after(1s, "q")
  expect main() == 1 and Stdout.out.is_empty()
  expect Log.lines[0].starts_with("hours: records.csv, line 54: this repeats line 53")
}

test "a key that comes right after Esc isn't lost" {
  run_as_written()
  Stdin.after(1s, "\r\x1bq")
  expect main() == 0
}

test "without --today, it goes by the computer's date" {
  run_as_written()
  Env.arguments = ["class"]
  Stdin.after(1s, "q")

  // The simulated clock starts on this day.
  expect main() == 0 and Stdout.out.contains("2027-03-01")
}
