// A letter whose file changes while it's open. These run several editors on one simulated machine.
import extra/tui
import server/scenarios { HostProcess, becomes_true, read_file, start_command, wait }
import ./main

with scenarios

const header = "From: Tel Aviv\nTo: Denver\nDate: 2027-01-07\n\n"
const marker = "===== My unsaved version ====="
const hello = "{header}Hello."

fn with_letter(scene: fn()) {
  scenarios.run(main.main, autostart: false, files: [("letter.txt", hello)], scene)
}

fn screen(editor: HostProcess) -> Text {
  var pane = tui.Pane.new(80, 24, 0)
  _ = pane.push(editor.terminal_output().bytes)
  pane.frame(0).text()
}

fn press(editor: HostProcess, keys: Str) {
  editor.type_text(keys)
  wait(1s)
}

// Opens the letter, and types at its end.
fn start_editor(keys: Str) -> HostProcess {
  editor = start_command("letter.txt --from Israel --to Denver", has_terminal: true)
  expect becomes_true(1s, () => screen(editor).contains("Letter"))
  press(editor, keys)
  editor
}

// Returns an editor that has added " A", after another has added " B" and saved.
fn stale_editor() -> HostProcess {
  first = start_editor(" A")
  _ = start_editor(" B\x13\x11")
  first
}

test "closing a stale editor's terminal keeps both letters" {
  with_letter(() => {
    first = stale_editor()
    if each(true, false) { first.close_input() } else { first.signal(each(:hup, :term)) }
    expect first.wait_for_exit(1s) is not none
    expect read_file("letter.txt") == "{hello} B\n{marker}\n{hello} A"
  })
}

test "Ctrl-S in a stale editor writes nothing until it's answered" {
  with_letter(() => {
    press(stale_editor(), "\x13")
    expect read_file("letter.txt") == "{hello} B"
  })
}
