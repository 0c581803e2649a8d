// A Session runs the view with no terminal.
import system { FakeDisk }

with Fs, Disk = FakeDisk.new()

const header = "From: Tel Aviv\nTo: Denver\nDate: 2027-01-07\n\n"
const up = "\x1b[A"
const undo = "\x1a"

// Types the keys at the end of a letter, and returns its body and the screen.
fn after_keys(body: Str, keys: Str, size: (Int, Int) = (80, 24)) -> (Text, Text) {
  var app = App.new("letter.txt", header + body), session = ui.Session.new(size)
  _ = session.render((edit provider) => with ui.View = edit provider { show(edit app) })
  session.send_keys(keys, uses_alt: false)
  frame = session.render((edit provider) => with ui.View = edit provider { show(edit app) })
  (app.editor.text().trim_prefix(header), frame.text())
}

test "typing, moving and undoing" {
  expect after_keys("", "one\rtwo{up}!").0 == "one!\ntwo"
  expect after_keys("one", " two{undo}").0 == "one"
}

test "a long letter shows the lines on both sides of the cursor" {
  (_, screen) = after_keys(List.filled_by(100, n => "line {n}.").join("\n"), up.repeat(49))
  expect screen.contains("line 47.") and screen.contains("line 53.")
  expect not screen.contains("line 99.")
}

test "Esc goes back from the question about quitting" {
  expect after_keys("", "a\x11").1.contains("Save the letter before quitting?")
  expect after_keys("", "a\x11\x1bb").0 == "ab"
}
