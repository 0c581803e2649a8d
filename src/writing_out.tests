// Ctrl-G, as the writer sees it.
import system { FakeDisk }
import ./app { App }
import ./editing { after_keys, open, open_with }

with Fs, Disk = FakeDisk.new()

const write_out = "\x07"
const undo = "\x1a"
const redo = "\x19"
const left = "\x1b[D"

fn body_after(body: Str, keys: Str = write_out) -> Text { after_keys(open(body), keys).0 }

fn notice_after(take app: App) -> Text {
  app.write_out_all()
  app.notice
}

fn in_full(day: Str, minute: Str = "00") -> Text {
  "{day} January 2027 at 5:{minute} pm Tel Aviv time "
    + "({day} January 2027 at 8:{minute} am Denver time)"
}

const three = "Can we talk Tuesday at 5 pm? The report is due on 20 January. I'm away February 1-3."

const three_in_full = "Can we talk Tuesday 12 January 2027 at 5:00 pm Tel Aviv time "
  + "(Tuesday 12 January 2027 at 8:00 am Denver time)? "
  + "The report is due on Wednesday 20 January 2027. "
  + "I'm away Monday 1 February 2027 to Wednesday 3 February 2027."

test "it's in the key help, all of which fits" {
  screen = after_keys(open(""), "").1
  expect screen.contains("^G rewrite all") and screen.contains("^Q quit")
}

test "every green phrase is written out, from the body or the header" {
  (body, screen) = after_keys(open(three), each("", "\t", "\x1b[1;5H") + write_out)
  expect body == three_in_full and screen.trim_end().ends_with("Wrote out 3. Left for you: 0.")
}

test "it's one step to undo and to redo, apart from the typing on each side" {
  expect body_after(three, write_out + undo) == three
  expect body_after(three, write_out + undo + redo) == three_in_full
  expect body_after(three, "a{write_out}{undo}") == "{three}a"
  expect body_after(three, "{write_out}a{undo}") == three_in_full
}

test "one phrase's brackets don't make it ask about the next" {
  (body, screen) = after_keys(open("Can we talk Monday at 5 pm or Tuesday at 5:30 pm?"), write_out)
  expect body == "Can we talk {in_full("Monday 11")} or {in_full("Tuesday 12", "30")}?"
  expect screen.contains("Wrote out 2. Left for you: 0.") and not screen.contains("Which do you")
  expect open(body).mentions().map(each => cards.standing_of(each)) == [:clear, :clear]
}

test "cyan, yellow and red phrases are left, and the first becomes the current one" {
  kept = "Can we talk Tuesday at 9? The demo is on Wednesday at 11 am. We meet every Thursday. "
  (body, screen) = after_keys(open("{kept}The report is due on 20 January."), write_out)
  expect body == "{kept}The report is due on Wednesday 20 January 2027."
  expect screen.contains("Wrote out 1. Left for you: 3.") and screen.contains("> Tuesday at 9")
}

test "the first that's left becomes current wherever it has moved, and even if none is written" {
  opening = each("It's due on 20 January.", "It's due on Wednesday 20 January 2027.")
  expect body_after("{opening} Is 3/2 good? Or 4/2?", "{write_out}^")
    == "It's due on Wednesday 20 January 2027. Is ^3/2 good? Or 4/2?"
}

// Each ^ is where the cursor is.
fn cursor_after(marked: Str) -> Text {
  behind = marked.cut('^').1 else panic("no cursor")
  body_after(marked.replace("^", ""), "{left.repeat(behind.char_count())}{write_out}^")
}

test cursor_after {
  "Is Monday good, Zoë?^"         => "Is Monday 11 January 2027 good, Zoë?^"
  "I^s Monday good?"              => "I^s Monday 11 January 2027 good?"
  "Is ^Monday good?"              => "Is ^Monday 11 January 2027 good?"
  "Is M^onday good?"              => "Is Monday 11 January 2027^ good?"
  "Is Monday^ good?"              => "Is Monday 11 January 2027^ good?"
  "Monday. Zo^ë is 20 January."   => "Monday 11 January 2027. Zo^ë is Wednesday 20 January 2027."
  "Monday. Monday 1^ March 2027." => "Monday 11 January 2027. Monday 1^ March 2027."
}

test "a phrase that's written out already is in neither count, whatever its colour" {
  done = each(
    three_in_full[..],
    "Hello.",
    "Saturday 9 January 2027",
    "Wednesday 20\nJanuary 2027",
    editing.rewritten("Tuesday at 11 am")[..],
    editing.rewritten("Tuesday between 8 and 10 am")[..],
  )
  expect body_after(done) == done and notice_after(open(done)) == "Wrote out 0. Left for you: 0."
}

test "a phrase that was written out for another reader is written again" {
  (body, _) = after_keys(open_with([], in_full("Monday 11"), to: "London"), write_out)
  expect body == in_full("Monday 11").replace("8:00 am Denver", "3:00 pm London")
}

test "if it writes none, there's nothing new to undo or save" {
  expect body_after(each("Hello", "3/2"), "!{write_out}{undo}").count("!") == 0
  (body, screen) = after_keys(open(three), "{write_out}\x13{write_out}")
  expect body == three_in_full and screen.contains("Wrote out 0. Left for you: 0.")
  expect not after_keys(open(three), "{write_out}\x13{write_out}\x11").1.contains("before quitting")
  expect body_after(three, "{write_out}{write_out}{undo}") == three
}

test "with a bad header, it says so and changes nothing" {
  app = open_with([], "Can we talk Tuesday at 5 pm?", to: "Atlantis")
  (body, screen) = after_keys(app, write_out)
  expect body == "Can we talk Tuesday at 5 pm?" and not screen.contains("unsaved")
  expect screen.contains("Not rewritten. The header needs mending.")
}

test "it does nothing while a dialog is open" {
  expect body_after("Monday. 3/2", "\x12{write_out}") == "Monday. 3/2"
}

test "every byte outside its phrases stays" {
  (before, after) = each(("a\r\n\t", "\r\nb\r\n"), ("שלום ", "\u{200d}\x07 日本"))
  expect body_after("{before}Monday{after}. {before}20 January{after}")
    == "{before}Monday 11 January 2027{after}. {before}Wednesday 20 January 2027{after}"
}

test "a date is written together with the days that are read through it" {
  expect body_after(each("January 11, 12 or 14", "11, 12 or 14 January"))
    == "Monday 11 January 2027, Tuesday 12 January 2027 or Thursday 14 January 2027"
}

// Each has a green phrase that Ctrl-R refuses.
const refused: List<Str> = [
  "I'm away January 12 through 14.",
  "Is January 14 or 16 good?",
  "Is Tuesday at 3 pm London time good, or Wednesday at 10 am?",
  "I'm away February 1-3. Call at 4 pm.",
  "Do it two days before 5 pm on Tuesday.",
]

test "a green phrase that Ctrl-R would refuse is left, and counted" {
  body = each(refused)
  mentions = copy open(body).mentions()
  expect cards.standing_of(mentions[0]) is :clear and editing.refusal(body, 0).starts_with("Not")
  expect body_after(body) == body
  expect notice_after(open(body)) == "Wrote out 0. Left for you: {mentions.size}."
}
