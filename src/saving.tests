// A letter whose file changes while it's open. These run several editors on one simulated machine.
import file_details
import io
import sim
import extra/tui
import server/scenarios {
  HostProcess, becomes_true, main_host, read_file, read_file_bytes, start_command, wait, write_file,
}
import ./key_codes {
  backspace, ctrl_c, ctrl_o, ctrl_q, ctrl_r, ctrl_s, ctrl_z, escape, left, paste_end, paste_start,
}
import ./main
import ./samples { header }

with scenarios

const marker = "===== My unsaved version ====="
const hello = "{header}Hello."
const question = "The file has changed"

fn with_letter(scene: fn()) {
  scenarios.run(main.main, autostart: false, files: [("letter.txt", hello)], scene)
}

fn screen(editor: HostProcess) -> Text {
  var pane = tui.Pane.new(80, 24, 0)
  _ = pane.push(editor.terminal_output().bytes)
  pane.frame(0).text()
}

fn press(editor: HostProcess, keys: Str) {
  editor.type_text(keys)
  wait(1s)
}

// Opens the letter, and types at its end.
fn start_editor(keys: Str) -> HostProcess {
  editor = start_command("letter.txt --from Israel --to Denver", has_terminal: true)
  expect becomes_true(1s, () => screen(editor).contains("Letter"))
  press(editor, keys)
  editor
}

// Returns an editor that has added " A", after another has added " B" and saved.
fn stale_editor() -> HostProcess {
  first = start_editor(" A")
  _ = start_editor(" B{ctrl_s}{ctrl_q}")
  first
}

test "closing a stale editor's terminal keeps both letters" {
  with_letter(() => {
    first = stale_editor()
    if each(true, false) { first.close_input() } else { first.signal(each(:hup, :term)) }
    expect first.wait_for_exit(1s) is not none
    expect read_file("letter.txt") == "{hello} B\n{marker}\n{hello} A"
  })
}

test "Ctrl-S in a stale editor writes nothing until it's answered" {
  with_letter(() => {
    press(stale_editor(), ctrl_s)
    expect read_file("letter.txt") == "{hello} B"
  })
}

// What the writer does after adding a word in one of two editors. `answer` is for any question.
table Action      | keys: Str   | answer: Str {
  nothing         | ""          | ""
  save_or_keep    | ctrl_s      | "k"
  save_or_replace | ctrl_s      | ctrl_o
  save_or_go_back | ctrl_s      | escape
  quit_or_keep    | "{ctrl_q}s" | "k"
  quit_or_replace | "{ctrl_q}s" | ctrl_o
  quit_or_go_back | "{ctrl_q}s" | escape
  hang_up         | ""          | ""
  edit_elsewhere  | ""          | ""
}

data Step { is_second: Bool, action: Action }
type Steps = List<Step> where it.size <= 6

fn words_in_file() -> Set<Text> {
  Set.of(
    (read_file("letter.txt") else "").words().filter(word => word.starts_with("#")).map(w => w)
  )
}

// Nobody erases a word here, so a save that drops one has destroyed it.
test "whatever two editors and another program do, only Ctrl-O takes a word out of the file" (
  steps: Steps,
  is_new: Bool,
) {
  with_letter(() => {
    if is_new { io.remove("letter.txt") }
    var editors = [start_editor(""), start_editor("")], unsaved = [Set<Text>(), Set<Text>()]
    endings = [false, true].map(is_second => Step { is_second, action: :hang_up })
    for index, step in steps + endings {
      (at, action) = (if step.is_second { 1 } else { 0 }, step.action)
      if action is :edit_elsewhere {
        write_file("letter.txt", "{read_file("letter.txt") else header} #other{index} ")
      }

      before = words_in_file()
      unsaved[at].add("#{index}")
      press(editors[at], " #{index} {action.keys}")
      answer = if screen(editors[at]).contains(question) { action.answer } else { "" }
      press(editors[at], answer)
      if action is :hang_up {
        editors[at].signal(:hup)
        expect editors[at].wait_for_exit(1s) is not none
      }

      expect answer == ctrl_o or words_in_file().has_all(before)
      if action is :nothing | :edit_elsewhere or answer == escape {
        expect words_in_file() == before
      } else {
        expect words_in_file().has_all(unsaved[at])
        unsaved[at].clear()
      }

      if editors[at].exit_code() is not none { editors[at] = start_editor("") }
    }
  })
}

const both = "{hello} B\n{marker}\n{hello} A"

test "if two terminals close at once, both letters are kept, wherever the first is in its save" {
  with_letter(() => {
    (first, second) = (start_editor(" A"), start_editor(" B"))
    operation = each(1..=60)
    (_, meanwhile) =
      sim.pause_at_file_operation(operation, 1s, () => hang_up(first), _ => hang_up(second))
    if operation == 60 { expect meanwhile is none }  // So no operation was left out.
    if meanwhile is none { hang_up(second) }
    expect [both, "{hello} A\n{marker}\n{hello} B"].has(read_file("letter.txt") else "")
    expect io.list_names(".") == ["data", "letter.txt"]  // The machine starts with data/.
  })
}

fn hang_up(editor: HostProcess) {
  editor.signal(:hup)
  expect editor.wait_for_exit(1m) is not none
}

test "Esc writes nothing, and leaves the letter unsaved and the editor open" {
  with_letter(() => {
    first = stale_editor()
    press(first, each(ctrl_s, "{ctrl_q}s"))
    expect screen(first).contains(question)

    // None of these is Ctrl-O.
    press(first, "{ctrl_r}rRoO" + each(escape, ctrl_c))
    expect read_file("letter.txt") == "{hello} B" and first.exit_code() is none
    expect screen(first).contains("Letter (unsaved)") and not screen(first).contains(question)
    press(first, ctrl_s)
    expect screen(first).contains(question)
  })
}

test "after Ctrl-O or K the editor holds what the file does, and the next save doesn't ask" {
  with_letter(() => {
    (key, text) = each((ctrl_o, "{hello} A"), ("k", both), ("K", both))
    first = stale_editor()
    press(first, "{ctrl_s}{key}")
    expect read_file("letter.txt") == text and not screen(first).contains("(unsaved)")
    press(first, "!{ctrl_s}")
    expect read_file("letter.txt") == "{text}!"
  })
}

test "K is one step to undo, and leaves the cursor where it was in my letter" {
  with_letter(() => {
    first = stale_editor()
    press(first, "{left}{ctrl_s}k!{ctrl_s}")
    expect read_file("letter.txt") == "{hello} B\n{marker}\n{hello} !A"
    press(first, "{ctrl_z}{ctrl_z}{ctrl_s}")
    expect read_file("letter.txt") == "{hello} A"
  })
}

test "when quitting, Ctrl-O quits and K stays" {
  with_letter(() => {
    (key, text, exit_code) = each<(Str, Str, Int?)>((ctrl_o, "{hello} A", 0), ("k", both, none))
    first = stale_editor()
    press(first, "{ctrl_q}s{key}")
    expect read_file("letter.txt") == text and first.exit_code() == exit_code
  })
}

test "K keeps what the file holds by then, and puts the marker on a line of its own" {
  with_letter(() => {
    (text, above) = each(("", ""), ("é", "é\n"), ("a\n", "a\n"), ("a\r\n", "a\r\n"))
    first = stale_editor()
    press(first, ctrl_s)
    write_file("letter.txt", text)
    if each(true, false) { press(first, "k") } else { hang_up(first) }
    expect read_file("letter.txt") == "{above}{marker}\n{hello} A"
  })
}

test "a file that's missing, or holds just my letter, is saved without asking" {
  with_letter(() => {
    first = start_editor(" A")
    if each(true, false) { io.remove("letter.txt") } else { write_file("letter.txt", "{hello} A") }
    press(first, "{ctrl_s}!{ctrl_s}{ctrl_q}")
    expect read_file("letter.txt") == "{hello} A!" and first.exit_code() == 0
  })
}

test "a new letter asks if its file has appeared, even with just the header that it began with" {
  with_letter(() => {
    io.remove("letter.txt")
    first = start_editor("A")
    _ = start_editor("{ctrl_s}{ctrl_q}")
    press(first, ctrl_s)
    expect screen(first).contains(question)
  })
}

test "closing the terminal keeps both, even if the file is no longer text" {
  with_letter(() => {
    first = start_editor(" A")
    write_file("letter.txt", [0x63, 0x61, 0x66, 0xe9])
    if each(true, false) { first.close_input() } else { first.signal(each(:hup, :term)) }
    expect first.wait_for_exit(1s) is not none
    expect read_file_bytes("letter.txt")
      == concat([[0x63, 0x61, 0x66, 0xe9], "\n{marker}\n{hello} A"])
  })
}

test "whatever bytes the file holds, and whatever was being asked, closed terminals lose nothing" (
  bytes: List<u8>,
  drawn: u8,
) {
  with_letter(() => {
    (first, second) = (start_editor(" A"), start_editor(" B"))
    write_file("letter.txt", bytes)
    press(first, ["", ctrl_s, ctrl_q, "{ctrl_q}s"][drawn % 4])
    hang_up(first)
    hang_up(second)
    line_end = if bytes.is_empty() or bytes.ends_with("\n") { "" } else { "\n" }
    expect read_file_bytes("letter.txt")
      == concat([bytes, "{line_end}{marker}\n{hello} A\n{marker}\n{hello} B"])
    expect io.list_names(".") == ["data", "letter.txt"]
  })
}

test "only Ctrl-O saves over a file that can't be read as text" {
  with_letter(() => {
    first = stale_editor()

    // It may be text still when the question is asked.
    is_asked_before = each(true, false)
    if is_asked_before { press(first, ctrl_s) }
    write_file("letter.txt", [0xff])
    press(first, if is_asked_before { "kk" } else { "{ctrl_s}k" })
    expect screen(first).contains("can't be read as text")
    expect not screen(first).contains("keep both") and read_file_bytes("letter.txt") == [0xff]
    if each(true, false) {
      press(first, ctrl_o)
      expect read_file("letter.txt") == "{hello} A"
    } else {
      hang_up(first)
      expect read_file_bytes("letter.txt") == concat([[0xff], "\n{marker}\n{hello} A"])
    }
  })
}

test "only Ctrl-O saves over a file that may be written and not read" {
  with_letter(() => {
    first = start_editor(" A")
    file_details.set_metadata(io.open_to_write("letter.txt"), mode: 0o200)
    press(first, "{ctrl_s}k")
    expect screen(first).contains("can't be read as text") and read_file("letter.txt") == hello
    if each(true, false) {
      press(first, ctrl_o)
      expect read_file("letter.txt") == "{hello} A"
    } else {
      hang_up(first)
      expect read_file("letter.txt") == hello
      expect first.stdout().replace("\r", "").contains("{hello} A")
    }
  })
}

test "typing on after Ctrl-S leaves the file alone, and Ctrl-O then replaces it" {
  with_letter(() => {
    (keys, exit_code) = each<(Str, Int?)>((ctrl_s, none), ("{ctrl_q}s", 0))
    first = start_editor(" mine")
    write_file("letter.txt", "{header}Theirs")
    press(first, "{keys} dear Robert\r")
    expect read_file("letter.txt") == "{header}Theirs"
    expect screen(first).contains(question) and screen(first).contains("Ctrl-O")
    press(first, ctrl_o)
    expect read_file("letter.txt") == "{hello} mine" and first.exit_code() == exit_code
  })
}

const every_letter =
  "abcdefghijlmnopqrstuvwxyz ABCDEFGHIJLMNOPQRSTUVWXYZ 0123456789\t\r\n{backspace}"

test "no typing and no paste at the question takes anything out of the file" (
  text: Text,
  is_text: Bool,
  is_quitting: Bool,
) {
  with_letter(() => {
    first = start_editor(" A")
    theirs = concat(["Theirs", if is_text { [0x21] } else { [0xff] }])
    write_file("letter.txt", theirs)
    press(first, if is_quitting { "{ctrl_q}s" } else { ctrl_s })
    typed = text.chars.filter(char => char >= ' ').map(char => "{char}").join("")

    // K comes last, since it closes the question.
    for keys in [
      "{paste_start}{typed}{ctrl_o}{paste_end}",
      every_letter,
      typed,
      "k{every_letter}",
    ] {
      press(first, keys)
      expect read_file_bytes("letter.txt") is some(bytes) and bytes.starts_with(theirs)
    }
  })
}
