// These tests run the real main on a fake terminal. Time is simulated, so waiting takes no time.
// They run as written where a lost key or signal would rightly leave the program running.
import sockets { FakeSignals }
import system { FakeDisk, FakeEnv, FakeLog, FakeStdin, FakeStdout }
import unix { FakeTerminal }

const letter = "From: Tel Aviv\nTo: Denver\nDate: 2027-01-07\n\n"

fn disk_with_letter() -> FakeDisk {
  var disk = FakeDisk.new()
  disk.write_file("letter.txt", letter)
  disk
}

with Env = FakeEnv { arguments: ["letter.txt"] },
  Fs, Disk = disk_with_letter(),
  Log = FakeLog.new(),
  Signals = FakeSignals.new(),
  Stdin = FakeStdin { input: [], stays_open: true },
  Stdout, Console = FakeStdout.new(),
  Terminal = FakeTerminal.new()

test "Ctrl-S saves, Ctrl-Q quits, and the terminal is put back" {
  run_as_written()
  Stdin.after(1s, "Hello\rthere\x13\x11")
  expect main() == 0 and Terminal.mode is :normal
  expect Fs.files["letter.txt"] == "{letter}Hello\nthere"
}

test "quitting with unsaved work asks first" {
  run_as_written()
  (answer, kept) = each(("s", "Hi"), ("d", ""))
  Stdin.after(1s, "Hi" + each("\x11", "\x03") + answer)
  expect main() == 0 and Fs.files["letter.txt"] == "{letter}{kept}"
}

test "a signal saves what was typed" {
  run_as_written()
  Stdin.after(1s, "Hi")
  Signals.after(2s, each(:term, :hup))
  _ = main()
  expect Terminal.mode is :normal and Fs.files["letter.txt"] == "{letter}Hi"
}

test "a failed save doesn't quit, and the letter is printed if the program has to end" {
  run_as_written()
  Fs.free_bytes = 0
  Stdin.after(1s, "Hi\x11s")
  Stdin.after(2s, " again")
  Signals.after(3s, :term)
  expect main() == 1 and Fs.files["letter.txt"] == letter
  expect Stdout.out.contains("Not saved") and Stdout.out.contains("{letter}Hi again")
}

test "a file that isn't text is left alone" {
  run_as_written()
  Fs.files["letter.txt"] = [0xff]
  expect main() == 1 and Fs.files["letter.txt"] == [0xff]
}

test "it says so if there's no terminal" {
  run_as_written()
  Terminal.attached = false
  expect main() == 1 and Log.lines.any(line => line.contains("can't use the terminal"))
}
