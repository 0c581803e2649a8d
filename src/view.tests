// A Session runs the view with no terminal.
import system { FakeDisk }
import ./editing { after_keys, body_after, meanings_in, open, pick, rewritten, screen_after }
import ./key_codes {
  backspace, ctrl_c, ctrl_g, ctrl_q, ctrl_r, ctrl_t, ctrl_w, ctrl_y, ctrl_z, down, end_key, escape,
  left, page_down, page_up, shift_tab, up,
}
import ./letter
import ./places
import ./samples { header }

with Fs, Disk = FakeDisk.new()

test "typing, moving and undoing" {
  expect body_after("", "one\rtwo{up}!") == "one!\ntwo"
  expect body_after("one", " two{ctrl_z}") == "one"
}

test "a long letter shows the lines on both sides of the cursor" {
  (_, screen) = after_keys(open(List.filled_by(100, n => "line {n}.").join("\n")), up.repeat(49))
  expect screen.contains("line 47.") and screen.contains("line 53.")
  expect not screen.contains("line 99.")
}

test "Esc or Ctrl-C goes back from the question about quitting" {
  expect screen_after("", "a{ctrl_q}").contains("Save the letter before quitting?")
  expect body_after("", "a{ctrl_q}" + each(escape, ctrl_c) + "b") == "ab"
}

test "a phrase is shown on both clocks as it's typed" {
  (_, screen) = after_keys(open(""), "Can we talk next Tuesday at 4 pm?", each((80, 24), (140, 30)))
  expect screen.contains("Tel Aviv  Tue 12 Jan 2027  4:00 pm UTC+2")
  expect screen.contains("Denver    Tue 12 Jan 2027  7:00 am UTC-7")
}

test "both meanings are shown" {
  screen = screen_after("Tuesday at 4", "")
  expect screen.contains("1 phrase, 1 to settle") and screen.contains("2 meanings")
  expect screen.contains("Tue 12 Jan 2027  7:00 am") and screen.contains("Mon 11 Jan 2027  7:00 pm")
}

test "each warning and trouble is put in words" {
  (body, words) = each(
    ("Tuesday 13 January", "13 January 2027 is a Wednesday, not a Tuesday."),
    ("Monday at 8 am", "Sunday is the weekend in Denver."),
    ("26 March at 2:30 am", "Tel Aviv skips this time: its clocks jump from 2:00 am to 3:00 am."),
    ("7 November 2027 at 9:30 am", "This time comes twice in Denver"),
    ("1 July at 4 pm EST", "New York isn't on UTC-5 at that time."),
    ("Tuesday", "Mon 11 Jan 2027  3:00 pm UTC-7 to Tue 12 Jan 2027 3:00 pm"),
    ("1 June 2040 at noon", "The table of clock changes doesn't cover that day."),
    ("4 pm HKT", "HKT isn't in the table."),
  )
  expect screen_after(body, "").contains(words)
}

test "Tab and Shift-Tab go round the phrases" {
  body = "Monday, or Tuesday at 4 pm, or 3/4."
  expect screen_after(body, "\t").contains("> Monday")
  expect screen_after(body, "\t\t").contains("> Tuesday at 4 pm")
  expect screen_after(body, "\t{shift_tab}").contains("> 3/4")
}

test "changing the header changes the reading" {
  to_reader = up.repeat(3) + end_key
  expect screen_after("4 pm", "{to_reader}x").contains(`To: "Denverx" isn't a place in the table.`)
  expect screen_after("4 pm", "{to_reader}{ctrl_w}Tokyo")
    .contains("Tokyo     Thu 7 Jan 2027  11:00 pm")
}

test "one key rewrites a phrase that has one meaning, and one key undoes it" {
  body = "Zoë, is next Tuesday at 4 pm good?"
  expect body_after("", body + ctrl_r)
    == "Zoë, is Tuesday 12 January 2027 at 4:00 pm Tel Aviv time "
      + "(Tuesday 12 January 2027 at 7:00 am Denver time) good?"
  expect body_after("", body + ctrl_r + ctrl_z) == body
}

test "a phrase with two meanings is rewritten only once one is chosen" {
  (body, screen) = after_keys(open("3/4"), ctrl_r + each("", ctrl_r, "3", "x"))
  expect body == "3/4" and screen.contains("Which do you mean?")
  expect body_after("3/4", "{ctrl_r}{escape}!") == "3/4!"
  expect body_after("3/4", ctrl_r + each("1", "\r")) == "Saturday 3 April 2027"
  expect body_after("3/4", ctrl_r + each("2", "{down}\r")) == "Thursday 4 March 2027"
}

test "every meaning can be reached when they don't all fit" {
  body = "2/3 at 4 IST"
  expect screen_after(body, "").contains("Ctrl-R lists every meaning")
  (_, screen) = after_keys(open(body), ctrl_r + down.repeat(15))
  expect screen.contains(" 16 Tel Aviv") and screen.contains("Esc goes back")
}

test "what can't be rewritten is left, with the reason" {
  (body, reason) = each(
    ("Hello", "There's no phrase to rewrite."),
    ("31 April", "Not rewritten. There's no such date."),
    ("two days before 4 pm", "the words around it would change its meaning"),
    ("January 12 through 14", "part of a date would be left behind"),
    ("Tuesday at 3 pm or 4 pm London time", `Settle "Tuesday at 3 pm" first`),
  )
  (kept, screen) = after_keys(open(body), ctrl_r)
  expect kept == body and screen.contains(reason)
}

test "it says so if a rewrite changes another phrase's meanings" {
  // One of these loses a meaning by the writer's own choice, and the other gains one.
  (body, keys) =
    each(("Tuesday at 3 pm or at 4 London time", "1"), ("Monday, or Tuesday at 8 am", ""))
  expect screen_after(body, ctrl_r + keys).contains("That changed how another phrase is read")
  expect screen_after("Monday, or Tuesday at 4 pm", ctrl_r).contains("Ctrl-Z undoes it")
}

const key_choices: List<Str> = [
  "Tuesday ",
  "at 4 ",
  "3/4 ",
  "pm",
  "é",
  "日本",
  "\r",
  "\t",
  shift_tab,
  up,
  down,
  left,
  page_up,
  page_down,
  backspace,
  ctrl_r,
  ctrl_z,
  ctrl_y,
  "1",
  "2",
  ctrl_q,
  ctrl_t,
  ctrl_g,
]

test "no keys on any size of screen make it panic" (keys: List<u8>, columns: u8, rows: u8) {
  typed = keys.first_items(20).map(key => key_choices[key % key_choices.size]).join("")
  _ = after_keys(open(""), typed, (Int(columns), Int(rows % 40)))
}

test "a rewrite leaves every other byte as it was" {
  (before, after) = each(("a\r\n\t", "\r\nb\r\n"), ("שלום ", "\u{200d}\x07 日本"))
  expect body_after("{before}tomorrow{after}", ctrl_r) == "{before}Friday 8 January 2027{after}"
}

test "a card that doesn't fit still shows the warnings of its one meaning" {
  (_, screen) = after_keys(open("January 9-10 your time"), "", (80, 20))
  for warning in ["Saturday is the weekend in Tel Aviv.", "Sunday is the weekend in Denver."] {
    expect screen.contains(warning)
  }

  // Ctrl-R would rewrite it.
  expect screen.contains("Enlarge the window") and not screen.contains("Ctrl-R lists")
}

// Whether the screen has the text of each line, in order, however it's wrapped.
fn has_lines(screen: Str, lines: [cards.Line]) -> Bool {
  shown = without_layout(screen)
  var rest = shown[..]
  for line in lines {
    rest = rest.cut_text(without_layout(line.runs[0].text)).1 else return false
  }

  true
}

fn without_layout(text: Str) -> Text { text.replace("│", " ").words().list().join(" ") }

test "with room, every line of a card is on the screen, and in the dialog" {
  body = each("Tuesday 13 January", "14 March", "31 October 2027", "9 January", "3/4")
    + each("", " at 2:30", " from 1:30 am to 3 am")
    + each("", " EST")
  :read(envelope, [mention]) = letter.read(header + body, places.built_in()) else panic("not one")
  expect has_lines(
    after_keys(open(body), "", (80, 100)).1,
    cards.card(mention, envelope.parties, true),
  )
  if mention.meanings().size == 1 { return }

  // In a narrow window, the dialog hides the card.
  (_, screen) = after_keys(open(body), ctrl_r, (78, 60))
  dialog = screen.cut_text("Which do you mean?").1 else panic("no dialog")
  lines = mention.meanings().flat_map(meaning => cards.meaning_lines(meaning, "", envelope.parties))
  expect has_lines(dialog.cut_text("Esc goes back").0, lines)
}

test "typing 12 in the dialog chooses the twelfth meaning" {
  expect body_after("2/3 at 4 IST", "{ctrl_r}12")
    == "Wednesday 3 February 2027 at 4:00 pm Tel Aviv time "
      + "(Wednesday 3 February 2027 at 7:00 am Denver time)"
}

test "the number beside any meaning chooses that one, and none of it is typed into the letter" (
  drawn: (u8, u8, u8),
  choice: u8,
) {
  body = pick(["3/4", "Monday 3/4", "1/2"], drawn.0)
    + pick(["", " at 4", " at 12"], drawn.1)
    + pick(["", " local time", " IST"], drawn.2)
  index = choice % meanings_in(body).size
  keys = "{ctrl_r}{index + 1}"

  // A number that begins a longer one needs Enter.
  is_open = (index + 1) * 10 <= meanings_in(body).size
  expect body_after(body, keys + if is_open { "\r" } else { "" }) == rewritten(body, choice: index)
}

test "a number that no meaning has chooses nothing, and the next one starts afresh" {
  body = "2/3 at 4 IST"
  expect body_after(body, ctrl_r + each("0", "1", "19")) == body
  expect body_after(body, ctrl_r + each("192", "1{down}2")) == rewritten(body, choice: 1)
}

test "a cut card doesn't offer Ctrl-R while another day has to be settled first" {
  (_, screen) = after_keys(open("January 9 or 10 at 4"), "\t")
  expect screen.contains("> January 9") and screen.contains("Enlarge the window")
}

test "a cut card says that Ctrl-R lists its meanings exactly when it does" {
  body = each("January 9", "3/4", "January 9 or 10", "9 or 10 January", "January 9 through 14")
    + each("", " at 4", " at 4 pm")
  keys = "\t".repeat(each(1, 2))
  (_, screen) = after_keys(open(body), keys, (80, 9))
  if not screen.contains("… ") { return }
  expect screen.contains("Ctrl-R lists")
    == after_keys(open(body), keys + ctrl_r, (80, 9)).1.contains("Which do you mean?")
}
