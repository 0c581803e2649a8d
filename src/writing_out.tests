// Ctrl-G, as the writer sees it.
import system { FakeDisk }
import ./app { App }
import ./editing { after_keys, body_after, open, open_with, pick, written_out }
import ./key_codes { ctrl_g, ctrl_home, ctrl_q, ctrl_r, ctrl_s, ctrl_y, ctrl_z, left }
import ./meanings { When }

with Fs, Disk = FakeDisk.new()

fn notice_after(take app: App) -> Text {
  app.write_out_all()
  app.notice
}

fn in_full(day: Str, minute: Str = "00") -> Text {
  "{day} January 2027 at 5:{minute} pm Tel Aviv time "
    + "({day} January 2027 at 8:{minute} am Denver time)"
}

const three = "Can we talk Tuesday at 5 pm? The report is due on 20 January. I'm away February 1-3."

const three_in_full = "Can we talk Tuesday 12 January 2027 at 5:00 pm Tel Aviv time "
  + "(Tuesday 12 January 2027 at 8:00 am Denver time)? "
  + "The report is due on Wednesday 20 January 2027. "
  + "I'm away Monday 1 February 2027 to Wednesday 3 February 2027."

test "it's in the key help, all of which fits" {
  screen = after_keys(open(""), "").1
  expect screen.contains("^G rewrite all") and screen.contains("^Q quit")
}

test "every green phrase is written out, from the body or the header" {
  (body, screen) = after_keys(open(three), each("", "\t", ctrl_home) + ctrl_g)
  expect body == three_in_full and screen.trim_end().ends_with("Wrote out 3. Left for you: 0.")
}

test "it's one step to undo and to redo, apart from the typing on each side" {
  expect body_after(three, ctrl_g + ctrl_z) == three
  expect body_after(three, ctrl_g + ctrl_z + ctrl_y) == three_in_full
  expect body_after(three, "a{ctrl_g}{ctrl_z}") == "{three}a"
  expect body_after(three, "{ctrl_g}a{ctrl_z}") == three_in_full
}

test "one phrase's brackets don't make it ask about the next" {
  (body, screen) = after_keys(open("Can we talk Monday at 5 pm or Tuesday at 5:30 pm?"), ctrl_g)
  expect body == "Can we talk {in_full("Monday 11")} or {in_full("Tuesday 12", "30")}?"
  expect screen.contains("Wrote out 2. Left for you: 0.") and not screen.contains("Which do you")
  expect open(body).mentions().map(each => cards.standing_of(each)) == [:clear, :clear]
}

test "cyan, yellow and red phrases are left, and the first becomes the current one" {
  kept = "Can we talk Tuesday at 9? The demo is on Wednesday at 11 am. We meet every Thursday. "
  (body, screen) = after_keys(open("{kept}The report is due on 20 January."), ctrl_g)
  expect body == "{kept}The report is due on Wednesday 20 January 2027."
  expect screen.contains("Wrote out 1. Left for you: 3.") and screen.contains("> Tuesday at 9")
}

test "the first that's left becomes current wherever it has moved, and even if none is written" {
  opening = each("It's due on 20 January.", "It's due on Wednesday 20 January 2027.")
  expect body_after("{opening} Is 3/2 good? Or 4/2?", "{ctrl_g}^")
    == "It's due on Wednesday 20 January 2027. Is ^3/2 good? Or 4/2?"
}

// Each ^ is where the cursor is.
fn cursor_after(marked: Str) -> Text {
  behind = marked.cut('^').1 else panic("no cursor")
  body_after(marked.replace("^", ""), "{left.repeat(behind.char_count())}{ctrl_g}^")
}

test cursor_after {
  "Is Monday good, Zoë?^"         => "Is Monday 11 January 2027 good, Zoë?^"
  "I^s Monday good?"              => "I^s Monday 11 January 2027 good?"
  "Is ^Monday good?"              => "Is ^Monday 11 January 2027 good?"
  "Is M^onday good?"              => "Is Monday 11 January 2027^ good?"
  "Is Monday^ good?"              => "Is Monday 11 January 2027^ good?"
  "Monday. Zo^ë is 20 January."   => "Monday 11 January 2027. Zo^ë is Wednesday 20 January 2027."
  "Monday. Monday 1^ March 2027." => "Monday 11 January 2027. Monday 1^ March 2027."
}

test "a phrase that's written out already is in neither count, whatever its colour" {
  done = each(
    three_in_full[..],
    "Hello.",
    "Saturday 9 January 2027",
    "Wednesday 20\nJanuary 2027",
    editing.rewritten("Tuesday at 11 am")[..],
    editing.rewritten("Tuesday between 8 and 10 am")[..],
  )
  expect written_out(done) == done and notice_after(open(done)) == "Wrote out 0. Left for you: 0."
}

test "a phrase that was written out for another reader is written again" {
  (body, _) = after_keys(open_with([], in_full("Monday 11"), to: "London"), ctrl_g)
  expect body == in_full("Monday 11").replace("8:00 am Denver", "3:00 pm London")
}

test "if it writes none, there's nothing new to undo or save" {
  expect body_after(each("Hello", "3/2"), "!{ctrl_g}{ctrl_z}").count("!") == 0
  (body, screen) = after_keys(open(three), "{ctrl_g}{ctrl_s}{ctrl_g}")
  expect body == three_in_full and screen.contains("Wrote out 0. Left for you: 0.")
  expect not after_keys(open(three), "{ctrl_g}{ctrl_s}{ctrl_g}{ctrl_q}").1
    .contains("before quitting")
  expect body_after(three, "{ctrl_g}{ctrl_g}{ctrl_z}") == three
}

test "with a bad header, it says so and changes nothing" {
  app = open_with([], "Can we talk Tuesday at 5 pm?", to: "Atlantis")
  (body, screen) = after_keys(app, ctrl_g)
  expect body == "Can we talk Tuesday at 5 pm?" and not screen.contains("unsaved")
  expect screen.contains("Not rewritten. The header needs mending.")
}

test "it does nothing while a dialog is open" {
  expect body_after("Monday. 3/2", "{ctrl_r}{ctrl_g}") == "Monday. 3/2"
}

test "every byte outside its phrases stays" {
  (before, after) = each(("a\r\n\t", "\r\nb\r\n"), ("שלום ", "\u{200d}\x07 日本"))
  expect written_out("{before}Monday{after}. {before}20 January{after}")
    == "{before}Monday 11 January 2027{after}. {before}Wednesday 20 January 2027{after}"
}

test "a date is written together with the days that are read through it" {
  expect written_out(each("January 11, 12 or 14", "11, 12 or 14 January"))
    == "Monday 11 January 2027, Tuesday 12 January 2027 or Thursday 14 January 2027"
}

// Each has a green phrase that Ctrl-R refuses.
const refused: List<Str> = [
  "I'm away January 12 through 14.",
  "Is January 14 or 16 good?",
  "Is Tuesday at 3 pm London time good, or Wednesday at 10 am?",
  "I'm away February 1-3. Call at 4 pm.",
  "Do it two days before 5 pm on Tuesday.",
]

test "a green phrase that Ctrl-R would refuse is left, and counted" {
  body = each(refused)
  mentions = copy open(body).mentions()
  expect cards.standing_of(mentions[0]) is :clear and editing.refusal(body, 0).starts_with("Not")
  expect written_out(body) == body
  expect notice_after(open(body)) == "Wrote out 0. Left for you: {mentions.size}."
}

test "the phrases around one that's refused are still written" {
  body = each(refused)
  expect written_out("Monday. {body} 20 January.")
    == "Monday 11 January 2027. {body} Wednesday 20 January 2027."
}

test written_out {
  "I'm away February 1-3, so call at 4 pm, not on 20 January."       => "I'm away February 1-3, so call at 4 pm, not on Wednesday 20 January 2027."
  "It's due 20 January, so is January 14 or 16 good?"                => "It's due Wednesday 20 January 2027, so is January 14 or 16 good?"
  "January 11, 12 or 14, and not two days before 5 pm on 19 January" => "Monday 11 January 2027, Tuesday 12 January 2027 or Thursday 14 January 2027, and not two days before 5 pm on 19 January"
}

test "of two phrases that give a third its clock, one stays" {
  rest = " or 13 January at 3 pm London time, or 14 January at 10 am?"
  expect written_out("12 January at 3 pm London time{rest}") == in_full("Tuesday 12") + rest
}

test "of two phrases that would share a time once both were written, one stays" {
  expect written_out("Monday or at 5 pm") == "Monday 11 January 2027 or at 5 pm"
}

test "a phrase that states the letter's clock stays while another sentence needs it" {
  kept = "All times are as on Tuesday at 3 pm London time. Is Wednesday at 10 am good? "
  expect written_out("{kept}Or 20 January?") == "{kept}Or Wednesday 20 January 2027?"

  // Its own sentence needs it too, and the harm that it does elsewhere isn't blamed on Monday.
  rest = " or at 5 pm. All times are as on Tuesday at 3 pm London time, or Tuesday from 5 to 6 pm."
  expect written_out("Monday{rest}") == "Monday 11 January 2027{rest}"
}

test "a phrase stays if its words would join its sentence to the one before" {
  rest = " through Tue. 12 or Monday."
  expect written_out("Wednesday at 5 pm{rest}") == in_full("Wednesday 13") + rest
}

test "it says so if it leaves a phrase to settle that's in neither count" {
  body = each("Monday or 12", "Monday 11 January 2027 or at 5 pm")
  expect notice_after(open(body))
    == "Wrote out 1. Left for you: 0. That changed how another phrase is read, so check it too."
}

test "a phrase that's left and gains a meaning is just counted" {
  expect notice_after(open("Monday at 5 pm or Tuesday at 11 am")) == "Wrote out 1. Left for you: 1."
}

test "250 paragraphs are all written, and a refusal in each holds back nothing else" {
  set_time_limit(120s)
  (more, count) = each(("", 0), (" I'm away February 1-3. Call at 4 pm.", 500))
  paragraph =
    "Thanks for the notes on the renewal. Can we talk Tuesday at 5 pm about them?{more}\n\n"
  (body, screen) = after_keys(open(paragraph.repeat(250)), ctrl_g)
  expect body == paragraph.replace("Tuesday at 5 pm", in_full("Tuesday 12")).repeat(250)
  expect screen.contains("Wrote out 250. Left for you: {count}.")
}

test "in one long sentence with a refusal on every line, the rest is still written" {
  set_time_limit(120s)
  line = "- away February 1-3 (4 pm), due 20 January\n"
  expect written_out(line.repeat(200))
    == line.replace("20 January", "Wednesday 20 January 2027").repeat(200)
}

const pieces: List<Str> = [
  "Monday",
  "Tuesday at 5 pm",
  "Wednesday at 5:30 pm",
  "at 5 pm",
  "5:30 pm",
  "20 January",
  "January 11",
  "12",
  "14",
  "16",
  "the 13th",
  "February 1-3",
  "Tuesday at 3 pm London time",
  "Wednesday at 10 am",
  "3/2",
  "every Thursday",
  "Tuesday from 5 to 6 pm",
  "today",
  "in 4 days",
  "8 am your time",
  "Tuesday evening",
  "Monday 11 January 2027",
  "after 5 pm on Monday",
  "Tuesday next week",
  "Monday MT",
  "5 pm Tel Aviv will call",
  "two days before",
  "Zoë",
  "All times are",
  "for two weeks from Monday",
  "the 3rd of next month",
  "Tuesday at 5 p.m",
  "Tue",
  "20 Jan",
  "Tomorrow",
  "Denver time",
]

const joints: List<Str> = [
  " or ", ", ", ". ", " and ", " to ", " ", ".\n\n", " through ", ", and then ", " at ", " (", ") ",
]

fn generated(drawn: [(u8, u8)]) -> Text {
  drawn.first_items(8).map(((piece, joint)) => pick(pieces, piece) + pick(joints, joint)).join("")
}

// Returns each phrase's times, or for a range, its two ends.
fn times_in(mentions: [Mention]) -> List<When> {
  mentions.flat_map(mention => mention.meanings()).flat_map(meaning => match meaning.when {
    :day_range(first, last) => [When.whole_day(first), :whole_day(last)].list()
    else => [meaning.when].list()
  })
}

test "in any letter, what's written means the same, and nothing else changes or is lost" (
  drawn: List<(u8, u8)>,
) {
  was = open(generated(drawn))
  old_text = was.editor.text()
  var app = copy was
  app.write_out_all()
  new_text = app.editor.text()

  // This walks through both letters, with Ctrl-R's words for each green phrase.
  var old_at = 0, new_at = 0, written = 0
  for mention in was.mentions() {
    expect new_text[new_at..].starts_with(old_text[old_at..mention.start])
    start = new_at + mention.start - old_at
    is_green = cards.standing_of(mention) is :clear
    words = if is_green { rewriting.words_for(mention, mention.meanings()[0]) } else { "" }
    is_written = is_green and words != mention.words and new_text[start..].starts_with(words)
    expect is_written or new_text[start..].starts_with(mention.words)
    (old_at, new_at) =
      (mention.end, start + if is_written { words.size } else { mention.words.size })
    now = app.mentions().filter(each => each.start < new_at and each.end > start)
    if is_written {
      written += 1
      expect times_in(now) == times_in([mention])
    } else {
      expect times_in([mention]).all(time => times_in(now).has(time))
    }
  }

  expect new_text[new_at..] == old_text[old_at..]

  // The claims take it that phrases are found in order.
  bounds = app.mentions().flat_map(each => [each.start, each.end].list())
  expect bounds.is_sorted() and app.mentions().all(each => each.start < each.end)
  expect app.notice.starts_with("Wrote out {written}. ")
  if app.notice.ends_with("Left for you: 0.") { expect app.mentions().all(is_written_out) }
  expect app.editor.undo() == (written > 0) and app.editor.text() == old_text
}

test "in any letter, a green phrase is left only if Ctrl-R couldn't then write it unnoticed" (
  drawn: List<(u8, u8)>,
) {
  was = open(generated(drawn))
  batch = Original {
    text: was.editor.text(),
    mentions: was.mentions(),
    table: was.table.value,
  }.write_out()

  var app = copy was
  app.write_out_all()
  for index, mention in was.mentions() {
    if cards.standing_of(mention) is not :clear or is_written_out(mention) { continue }
    if batch is some(done) and done.words[index] is not none { continue }

    // The rules on a date that others need, and on a piece beside it, go by the letter as it was.
    if was.mentions().any(other => other.only_through == mention.start) { continue }
    if leftovers.beside(was.editor.text(), was.mentions(), index) is not none { continue }
    var next = copy app
    next.editor.set_cursor(batch.map(done => done.starts[index]) else mention.start)
    next.rewrite()
    expect next.notice != "Rewritten. Ctrl-Z undoes it."
  }
}

test "it leaves quoted mail, and a phrase that's followed by 's" {
  body = "> Can we talk today at 5 pm?\n\nThanks for today{each("'", "’")}s call."
  expect written_out(body) == body and notice_after(open(body)) == "Wrote out 0. Left for you: 2."
}

test "in any letter, it changes no quoted line, and still writes the lines around it" (
  drawn: List<(u8, u8)>,
  mark: u8,
) {
  quoted =
    generated(drawn).lines().map(line => pick(["> ", ">", ">> ", "  > "], mark) + line).join("\n")
  expect written_out("1 > 0 on 20 January.\n{quoted}.\n\n21 January")
    == "1 > 0 on Wednesday 20 January 2027.\n{quoted}.\n\nThursday 21 January 2027"
}

test "Ctrl-R still writes what it leaves" {
  body = each("> today", "today's call", "TODAY’S CALL", "12 Jan.'s call", "Monday at 5 pm's call")
  expect written_out(body) == body and editing.rewritten(body) != body
}
