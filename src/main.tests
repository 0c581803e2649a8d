// These tests run the real main on a fake terminal. Time is simulated, so waiting takes no time.
// They run as written where a lost key or signal would rightly leave the program running.
import sockets { FakeSignals }
import system { FakeDisk, FakeEnv, FakeLog, FakeStdin, FakeStdout }
import unix { FakeTerminal }
import ./editing
import ./key_codes {
  alt_b, backspace, ctrl_c, ctrl_g, ctrl_q, ctrl_r, ctrl_s, ctrl_y, ctrl_z, left, paste_end,
  paste_start, up,
}
import ./samples { header }

fn disk_with_letter() -> FakeDisk {
  var disk = FakeDisk.new()
  disk.write_file("letter.txt", header)
  disk
}

with Env = FakeEnv { arguments: ["letter.txt"] },
  Fs, Disk = disk_with_letter(),
  Log = FakeLog.new(),
  Signals = FakeSignals.new(),
  Stdin = FakeStdin { input: [], stays_open: true },
  Stdout, Console = FakeStdout.new(),
  Terminal = FakeTerminal.new()

test "Ctrl-S saves, Ctrl-Q quits, and the terminal is put back" {
  run_as_written()
  Stdin.after(1s, "Hello\rthere{ctrl_s}{ctrl_q}")
  expect main() == 0 and Terminal.mode is :normal
  expect Fs.files["letter.txt"] == "{header}Hello\nthere"
}

test "quitting with unsaved work asks first" {
  run_as_written()
  (answer, kept) = each(("s", "Hi"), ("d", ""))
  Stdin.after(1s, "Hi" + each(ctrl_q, ctrl_c) + answer)
  expect main() == 0 and Fs.files["letter.txt"] == "{header}{kept}"
}

test "a signal saves what was typed" {
  run_as_written()
  Stdin.after(1s, "Hi")
  Signals.after(2s, each(:term, :hup))
  _ = main()
  expect Terminal.mode is :normal and Fs.files["letter.txt"] == "{header}Hi"
}

test "a failed save doesn't quit, and the letter is printed if the program has to end" {
  run_as_written()
  Fs.free_bytes = 0
  Stdin.after(1s, "Hi{ctrl_q}s")
  Stdin.after(2s, " again")
  Signals.after(3s, :term)
  expect main() == 1 and Fs.files["letter.txt"] == header
  expect Stdout.out.contains("Not saved") and Stdout.out.contains("{header}Hi again")
}

test "a file that isn't text is left alone" {
  run_as_written()
  Fs.files["letter.txt"] = [0xff]
  expect main() == 1 and Fs.files["letter.txt"] == [0xff]
}

test "it says so if there's no terminal" {
  run_as_written()
  Terminal.attached = false
  expect main() == 1 and Log.lines.any(line => line.contains("can't use the terminal"))
}

test "a new letter gets its header from the options" {
  run_as_written()
  Env.arguments = ["new.txt", "--from", "israel", "--to", "Denver"]
  Stdin.after(1s, "Hi{ctrl_s}{ctrl_q}")
  expect main() == 0
  expect Fs.files["new.txt"].starts_with("From: Tel Aviv\nTo: Denver\nDate: ")
}

test "a new letter needs two places from the table" {
  run_as_written()
  Env.arguments = ["new.txt", "--from", "Paris"] + each(List<Text>(), ["--to", "Oslo"])
  expect main() == 1 and not Fs.files.has("new.txt")
  expect Log.lines.any(line => line.contains("needs --to with one of these places: Adelaide, "))
}

test "a supplied table takes the place of the built-in one" {
  run_as_written()
  Fs.write_file(
    "table.txt",
    """
      covers 2027-01-01 2027-12-31
      place Tel Aviv
      works Mon Tue Wed Thu Fri
      offset +02:00
      place Denver
      works Mon Wed
      offset -07:00
      change 2027-01-12T14:00Z -06:43
      """,
  )
  Env.arguments = ["letter.txt", "--table", "table.txt"]
  Stdin.after(1s, "Tuesday at 4 pm")
  Stdin.after(2s, "{ctrl_r}{ctrl_s}{ctrl_q}")
  expect main() == 0 and Fs.files["letter.txt"].contains("at 7:17 am Denver time")
  expect Stdout.out.contains("Tuesday is the weekend in Denver")
}

test "a table with a mistake is refused" {
  run_as_written()
  Fs.write_file("table.txt", "covers 2027-01-01 2027-12-31\nplace Oslo\noffset 1")
  Env.arguments = ["letter.txt", "--table", "table.txt"]
  expect main() == 1 and Log.lines.any(line => line.contains("line 3 of the table"))
}

test "a closed terminal saves what was typed" {
  run_as_written()
  Stdin.stays_open = false
  Stdin.after(1s, "Hi")
  _ = main()
  expect Fs.files["letter.txt"] == "{header}Hi"
}

// The S and the D are text, unless they answer the question about quitting.
table Key   | bytes: Str {
  s         | "s"
  d         | "d"
  erase     | backspace
  save      | ctrl_s
  quit      | ctrl_q
  control_c | ctrl_c
}

type Keys = List<Key> where it.size <= 12

// Returns what the file should hold after these keys and then a signal.
fn kept_after(keys: [Key]) -> Text {
  var typed = copy header, saved = copy header, is_asking = false
  for key in keys {
    match (key, is_asking) {
      (:s, true) => return typed
      (:d, true) => return saved
      (:control_c, true) => is_asking = false
      (_, true) => {}
      (:s | :d, false) => typed.add(key.bytes)
      (:erase, false) => _ = typed.pop()
      (:save, false) => saved = typed
      (:quit | :control_c, false) if typed == saved => return saved
      (:quit | :control_c, false) => is_asking = true
    }
  }

  typed
}

test "whatever the keys, what was typed is kept unless it's discarded" (
  keys: Keys,
  is_one_burst: Bool,
) {
  run_as_written()
  for index, key in keys {
    Stdin.after(if is_one_burst { 1s } else { 1s * (index + 1) }, key.bytes)
  }

  Signals.after(1m, :term)
  _ = main()
  expect Fs.files["letter.txt"] == kept_after(keys)
}

const any_keys: List<Str> = [
  "a",
  "b c",
  "é日",
  "\r",
  "\n",
  "\r\n",
  backspace,
  "\t",
  left,
  up,
  alt_b,
  ctrl_z,
  ctrl_y,
  " 3/4 ",
  ctrl_r,
  "1",
  ctrl_g,
  " Monday ",
  "{paste_start}one\rtwo{ctrl_r}{paste_end}",
  "{paste_start}{paste_end}",
]

// Returns what's saved from a fresh letter, if a signal comes along with the last of these.
fn saved_after(bursts: [List<u8>]) -> List<u8> {
  Fs.write_file("letter.txt", header)
  for index, burst in bursts { Stdin.after(1s + 10ms * (index + 1), burst) }
  Signals.after(1s + 10ms * bursts.size, :term)
  _ = main()
  Fs.files["letter.txt"]
}

test "keys that pile up, and are split anywhere, do what they would one by one" (
  drawn: List<u8>,
  cut: u8,
) {
  run_as_written()
  keys = drawn.first_items(30).map(key => copy editing.pick(any_keys, key).bytes)
  all = keys.flatten()
  at = Int(cut) % (all.size + 1)
  expect saved_after([copy all[..at], copy all[at..]]) == saved_after(keys)
}

test "a key that comes along with the signal is kept" {
  run_as_written()
  for text in ["one", "two"] { expect saved_after([copy text.bytes]) == "{header}{text}" }
}

test "a sentence and Ctrl-R in one burst are rewritten, and one Ctrl-Z brings the sentence back" {
  run_as_written()
  typed = "Can we talk next Tuesday at 4 pm?"
  burst = copy "{typed}{ctrl_r}".bytes
  expect saved_after([burst])
    == "{header}Can we talk Tuesday 12 January 2027 at 4:00 pm Tel Aviv time "
      + "(Tuesday 12 January 2027 at 7:00 am Denver time)?"
  expect saved_after([burst, copy ctrl_z.bytes]) == "{header}{typed}"
}
