// These tests run the real main on a fake terminal. Time is simulated, so waiting takes no time.
import sockets { FakeSignals }
import system { FakeDisk, FakeEnv, FakeLog, FakeStdin, FakeStdout }
import unix { FakeTerminal }
import ./classroom { sample_text }

fn disk_with_sample() -> FakeDisk {
  var disk = FakeDisk.new()
  disk.files["table.txt"] = copy sample_text.bytes
  disk
}

with Env = FakeEnv { vars: Map(), arguments: ["table.txt"] },
  Fs, Disk = disk_with_sample(),
  Log = FakeLog.new(),
  Signals = FakeSignals.new(),
  Stdin = FakeStdin { input: [], stays_open: true },
  Stdout, Console = FakeStdout.new(),
  Terminal = FakeTerminal.new()

test "q quits, and the terminal is put back" {
  // If the q were lost, the program would rightly keep running.
  run_as_written()
  Stdin.after(1s, "+")
  Stdin.after(2s, "q")
  expect main() == 0 and Terminal.mode is :normal
  expect Stdout.out.contains("Added")
}

test "Ctrl-C isn't a success" {
  run_as_written()
  Stdin.after(1s, "\x03")
  expect main() == 130
}

test "Ctrl-C works at the prompt, where q doesn't" {
  run_as_written()
  Stdin.after(1s, "eq")
  Stdin.after(2s, "\x03")
  expect main() == 130 and Terminal.mode is :normal
}

test "Ctrl-Z suspends the program, except at the prompt" {
  run_as_written()
  (opening, suspensions) = each(("+", 1), ("e", 0))
  Stdin.after(1s, opening)
  Stdin.after(2s, "\x1a")
  Stdin.after(3s, "\x03")
  expect main() == 130

  // It leaves the alternate screen each time that it's suspended, and once more at the end.
  expect Stdout.out.utf8_lossy().count("\x1b[?1049l") == suspensions + 1
}

test "the terminal is put back after SIGTERM" {
  run_as_written()  // If the signal were lost, the program would rightly keep running.
  Signals.after(1s, :term)
  _ = main()
  expect Terminal.mode is :normal and Signals.exit_signal == :term
}

test "it says so if there's no terminal" {
  Terminal.attached = false
  expect main() == 1 and Log.lines.any(line => line.contains("can't use the terminal"))
}

test "a table with mistakes is refused, and each is listed" {
  Fs.files["table.txt"] = copy "relative | son\nR | sun | remainder | always\noops".bytes
  expect main() == 2 and Stdout.out.is_empty()
  expect Log.lines == [
    "shares: line 2: there's no relative or group \"sun\"",
    "shares: line 3: write a rule as LABEL | WHO | RULING | WHEN | SOURCE",
  ]
}

test "a table with a rule that's switched off by // is refused" {
  start = each("// A3", "//A3", "  // A3", "\u{200f}// A3")
  Fs.files["table.txt"] = sample_text.replace("# A3", start).into_bytes()
  Terminal.attached = false  // If the table were accepted, the program would wait for keys.
  expect main() == 2 and Stdout.out.is_empty()
  expect Log.lines == ["shares: line 107: a comment starts with #, not with //"]
}

test "it says so if the table is missing" {
  Env.arguments = ["other.txt"]
  expect main() == 2 and Log.lines.any(line => line.contains("no such file"))
}
