// A letter whose file changes while it's open. These run several editors on one simulated machine.
import io
import extra/tui
import server/scenarios { HostProcess, becomes_true, read_file, start_command, wait, write_file }
import ./main

with scenarios

const header = "From: Tel Aviv\nTo: Denver\nDate: 2027-01-07\n\n"
const marker = "===== My unsaved version ====="
const hello = "{header}Hello."

fn with_letter(scene: fn()) {
  scenarios.run(main.main, autostart: false, files: [("letter.txt", hello)], scene)
}

fn screen(editor: HostProcess) -> Text {
  var pane = tui.Pane.new(80, 24, 0)
  _ = pane.push(editor.terminal_output().bytes)
  pane.frame(0).text()
}

fn press(editor: HostProcess, keys: Str) {
  editor.type_text(keys)
  wait(1s)
}

// Opens the letter, and types at its end.
fn start_editor(keys: Str) -> HostProcess {
  editor = start_command("letter.txt --from Israel --to Denver", has_terminal: true)
  expect becomes_true(1s, () => screen(editor).contains("Letter"))
  press(editor, keys)
  editor
}

// Returns an editor that has added " A", after another has added " B" and saved.
fn stale_editor() -> HostProcess {
  first = start_editor(" A")
  _ = start_editor(" B\x13\x11")
  first
}

test "closing a stale editor's terminal keeps both letters" {
  with_letter(() => {
    first = stale_editor()
    if each(true, false) { first.close_input() } else { first.signal(each(:hup, :term)) }
    expect first.wait_for_exit(1s) is not none
    expect read_file("letter.txt") == "{hello} B\n{marker}\n{hello} A"
  })
}

test "Ctrl-S in a stale editor writes nothing until it's answered" {
  with_letter(() => {
    press(stale_editor(), "\x13")
    expect read_file("letter.txt") == "{hello} B"
  })
}

const question = "The file has changed"

// What the writer does after adding a word in one of two editors. `answer` is for any question.
table Action      | keys: Str | answer: Str {
  nothing         | ""        | ""
  save_or_keep    | "\x13"    | "k"
  save_or_replace | "\x13"    | "r"
  save_or_go_back | "\x13"    | "\x1b"
  quit_or_keep    | "\x11s"   | "k"
  quit_or_replace | "\x11s"   | "r"
  quit_or_go_back | "\x11s"   | "\x1b"
  hang_up         | ""        | ""
  edit_elsewhere  | ""        | ""
}

data Step { is_second: Bool, action: Action }
type Steps = List<Step> where it.size <= 6

fn words_in_file() -> Set<Text> {
  Set.of(
    (read_file("letter.txt") else "").words().filter(word => word.starts_with("#")).map(w => w)
  )
}

// Nobody erases a word here, so a save that drops one has destroyed it.
test "whatever two editors and another program do, only R takes a word out of the file" (
  steps: Steps,
  is_new: Bool,
) {
  with_letter(() => {
    if is_new { io.remove("letter.txt") }
    var editors = [start_editor(""), start_editor("")], unsaved = [Set<Text>(), Set<Text>()]
    endings = [false, true].map(is_second => Step { is_second, action: :hang_up })
    for index, step in steps + endings {
      (at, action) = (if step.is_second { 1 } else { 0 }, step.action)
      if action is :edit_elsewhere {
        write_file("letter.txt", "{read_file("letter.txt") else header} #other{index} ")
      }

      before = words_in_file()
      unsaved[at].add("#{index}")
      press(editors[at], " #{index} {action.keys}")
      answer = if screen(editors[at]).contains(question) { action.answer } else { "" }
      press(editors[at], answer)
      if action is :hang_up {
        editors[at].signal(:hup)
        expect editors[at].wait_for_exit(1s) is not none
      }

      expect answer == "r" or words_in_file().has_all(before)
      if action is :nothing | :edit_elsewhere or answer == "\x1b" {
        expect words_in_file() == before
      } else {
        expect words_in_file().has_all(unsaved[at])
        unsaved[at].clear()
      }

      if editors[at].exit_code() is not none { editors[at] = start_editor("") }
    }
  })
}
