// Ctrl-T, as the writer sees it.
import system { FakeDisk }
import ./cards
import ./editing { after_keys, body_after, open, open_with, pick, screen_after }
import ./key_codes { ctrl_r, ctrl_t, ctrl_z, down, escape }
import ./slots

with Fs, Disk = FakeDisk.new()

const tuesday_at_five = "Tuesday 12 January 2027 at 5:00 pm Tel Aviv time "
  + "(Tuesday 12 January 2027 at 8:00 am Denver time)"

test "it's in the key help, all of which fits" {
  screen = screen_after("", "")
  expect screen.contains("^T find a time") and screen.contains("^Q quit")
}

test "the slots are numbered in time order, on both clocks" {
  screen = screen_after("Can we talk Tuesday at 11 am?", ctrl_t)
  expect screen.contains("only the nearest")
  var rest = screen[..]
  for index, (day, minute) in [
    ("Mon 11", "00"),
    ("Mon 11", "30"),
    ("Tue 12", "00"),
    ("Tue 12", "30"),
    ("Wed 13", "00"),
  ] {
    rest =
      rest.cut_text("{index + 1} Tel Aviv  {day} Jan 2027  5:{minute} pm").1 else panic("{screen}")
    rest = rest.cut_text("Denver    {day} Jan 2027  8:{minute} am").1 else panic("{screen}")
  }

  expect not screen.contains("6 Tel Aviv")
}

test "the chosen slot takes the phrase's place, is clear, and is one step to undo" {
  body = "Can we talk Tuesday at 11 am?"
  (chosen, screen) = after_keys(open(body), ctrl_t + each("3", "{down}{down}\r"))
  expect chosen == "Can we talk {tuesday_at_five}?" and screen.contains("Ctrl-Z undoes it")
  expect cards.standing_of(open(chosen).mentions()[0]) is :clear
  expect body_after(body, "{ctrl_t}3{ctrl_z}") == body
}

test "a single slot waits, and isn't called the nearest" {
  app = open_with([], "Tuesday from 4:15 pm to 6 pm", "London", "Paris")
  (body, screen) = after_keys(app, ctrl_t)
  expect body == "Tuesday from 4:15 pm to 6 pm"
  expect screen.contains("1 London  Tue 12 Jan 2027  4:30 pm") and not screen.contains("nearest")
}

test "among ten slots, 1 waits for another digit or for Enter" {
  app = open_with([], "Tuesday afternoon", "London", "Paris")
  expect after_keys(app, "{ctrl_t}1").0 == "Tuesday afternoon"
  expect after_keys(app, "{ctrl_t}1\r").0.starts_with("Tuesday 12 January 2027 at noon London time")
  expect after_keys(app, "{ctrl_t}10").0
    .starts_with("Tuesday 12 January 2027 at 4:30 pm London time")
}

test "it first asks which meaning, and Esc at either question changes nothing" {
  body = "Can we talk Tuesday at 9?"
  expect screen_after(body, ctrl_t).contains("Which do you mean?")
  keys = ctrl_t + each("2", "{down}\r")
  (kept, screen) = after_keys(open(body), keys)
  expect kept == body and screen.contains("1 Tel Aviv  Mon 11 Jan 2027  5:30 pm")
  expect body_after(body, keys + each("2", "{down}\r")) == "Can we talk {tuesday_at_five}?"
  expect body_after(body, "{each(ctrl_t, keys[..])}{escape}!") == "{body}!"
}

test "a slot is written with at, whatever the phrase had" {
  (body, keys, opening) = each(
    ("Tuesday before 11 am", "3", ""),
    ("Tuesday between 5 pm and 6 pm", "1", ""),
    ("Tuesday afternoon", "1", ""),
    ("Tuesday (any time)", "1", ""),
    ("January 12-14", "1", ""),
    ("At 11 am on Tuesday", "3", "On "),
  )
  expect body_after(body, ctrl_t + keys) == opening + tuesday_at_five
}

test "an after or a before that stands just before the phrase is kept, and the notice names it" {
  (lead, word) = each(
    ("after", "after"),
    ("before", "before"),
    ("After", "after"),
    ("before about", "before"),
    ("Monday 11 January 2027 (any time) or after", "after"),
  )
  (body, screen) = after_keys(open("Can we talk {lead} 4 pm on Tuesday?"), "{ctrl_t}3")
  expect body == "Can we talk {lead} {tuesday_at_five}?"
  expect screen.contains("Rewritten. Ctrl-Z undoes it. Check the \"{word}\" that was kept.")
}

test "the word that's kept is named along with a notice about another phrase" {
  (_, screen) =
    after_keys(open("after 11 am on Tuesday, or Wednesday at 10 am"), "\t{ctrl_t}3", (140, 24))
  expect screen.contains(
    `another phrase is read, so check it too. Check the "after" that was kept.`
  )
}

test "an after that goes with the phrase, or is further off, gets the usual notice" {
  (opening, phrase) = each(
    ("Can we talk ", "Tuesday after 4 pm"),
    ("Can we talk after lunch on ", "Tuesday at 4 pm"),
    ("Can we talk by ", "4 pm on Tuesday"),
    ("Shortly after. ", "Tuesday at 4 pm"),
  )
  (body, screen) = after_keys(open("{opening}{phrase}?"), "{ctrl_t}3")
  expect body == "{opening}{tuesday_at_five}?"
  expect screen.trim_end().ends_with("Rewritten. Ctrl-Z undoes it.")
}

test "Ctrl-R doesn't name the after that it keeps, since the time is the same" {
  expect screen_after("Can we talk after 4 pm on Tuesday?", ctrl_r)
    .trim_end()
    .ends_with("undoes it.")
}

test "a listed day's slot takes neither the list's word nor (any time)" {
  expect body_after("Monday before 11 am or Tuesday", ctrl_t + each("13", "21"))
    == "Monday before 11 am or {tuesday_at_five}"
}

test "words that may not be a clock stay, unless the chosen meaning was on that clock" {
  body = "On Tuesday at 11 am Denver will call."
  expect body_after(body, "{ctrl_t}23") == "On {tuesday_at_five} Denver will call."
  expect body_after(body, "{ctrl_t}12") == "On {tuesday_at_five} will call."
}

test "what it refuses is left, with the reason" {
  (body, keys, reason) = each(
    ("Hello", ctrl_t, "There's no phrase"),
    ("every Tuesday", ctrl_t, "It isn't clear which day this is."),
    ("Move it Tuesday from 4 pm to 2 pm", "{ctrl_t}2", "can't find a time for a move"),
    ("for two weeks from Monday", "{ctrl_t}2", "can't find a time for a length of time"),
    ("Monday or Tuesday at 11 am", ctrl_t, `Settle "Monday" first`),
    ("January 11 or 12", "\t{ctrl_t}", `Settle "12" first, or give it its month`),
    ("January 12 through 14", ctrl_t, "part of a date would be left behind"),
    ("two days before 4 pm", ctrl_t, "the words around it would change its meaning"),
    ("1 June 2040", ctrl_t, "The table of clock changes doesn't cover that day."),

    // A long list isn't tried until one is chosen.
    ("Call on 12-14 January (4 pm).", "\t{ctrl_t}1", `Settle "4 pm" first`),

    // Ctrl-R would go ahead here, since a meaning was chosen.
    ("Monday or Tuesday at 11", "{ctrl_t}1", `Settle "Monday" first`),
  )
  (kept, screen) = after_keys(open(body), keys)
  expect kept == body and screen.contains(reason) and not screen.contains("Esc goes back")
}

test "each slot is refused or allowed by itself" {
  body = "Monday or Tuesday at 5 pm"
  (kept, screen) = after_keys(open(body), "{ctrl_t}4")
  expect kept == body and screen.contains(`Settle "Monday" first`)
  expect body_after(body, "{ctrl_t}3") == "Monday or {tuesday_at_five}"
}

test "it says so if a slot gives another phrase a meaning" {
  expect screen_after("Tuesday at 11 am, or Wednesday at 10 am", "\t{ctrl_t}3")
    .contains("That changed how another phrase is read")
}

test "it says when no time suits both" {
  (body, screen) = after_keys(open_with([], "Tuesday at 5 pm", to: "Los Angeles"), ctrl_t)
  expect body == "Tuesday at 5 pm"
  expect screen.contains("No time suits both of you. The header's hours can be widened.")
}

test "a slot that a clock change repeats says so, and is written with its offset" {
  lines: List<Str> = ["My hours: 23:00-23:30", "Your hours: 00:00-24:00"]
  app = open_with(lines, "28 October 2027", "Cairo", "London")
  expect after_keys(app, ctrl_t).1.count("This time comes twice in Cairo") == 2
  (key, offset) = each(("1", "UTC+3"), ("2", "UTC+2"))
  expect after_keys(app, ctrl_t + key).0.contains("at 11:00 pm Cairo time, {offset} (")
}

test "any slot of a phrase that stands alone can be chosen, and only that phrase changes" (
  drawn: (u8, u8, u8, u8),
  choices: (u8, u8),
) {
  phrase = pick(["Tuesday", "3/4", "tomorrow", "15 March", "Monday 12 January"], drawn.0)
    + pick(["", " in the afternoon", " at 9", " after 4 pm", " from 3 pm to 7 pm"], drawn.1)
    + pick(["", " your time", " EST"], drawn.2)
  reader = pick(["Denver", "Tel Aviv", "Mumbai", "London"], drawn.3)
  (before, after) = ("Zoë,\r\n\tis ", " good? 日本")
  app = open_with([], before + phrase + after, to: reader)
  :read(envelope, [mention]) = app.reading.value else panic("not one phrase")
  meant = choices.0 % mention.meanings().size
  starts = slots.find(mention.meanings()[meant], envelope).starts
  index = choices.1 % starts.size

  asked = if mention.meanings().size > 1 { keys_for(meant, mention.meanings().size) } else { "" }
  (body, _) = after_keys(app, ctrl_t + asked + keys_for(index, starts.size))
  [now] = open_with([], body, to: reader).mentions() else panic("not one phrase")
  expect body == before + now.words + after
  expect now.meanings() is [only] and only.when == :at(starts[index]) and only.warnings.is_empty()
}

// A number that begins a longer one needs Enter.
fn keys_for(index: Size, count: Size) -> Text {
  "{index + 1}{if (index + 1) * 10 <= count { "\r" } else { "" }}"
}

test "with no slot for a day long ago, it says that the day has gone by" {
  (body, screen) = after_keys(open("1 December 2026"), ctrl_t)
  expect body == "1 December 2026"
    and screen.contains("has gone by")
    and not screen.contains("widened")
}

// These hours never overlap, so there's no slot on any day.
fn is_said_to_be_gone(body: Str) -> Bool {
  (kept, screen) = after_keys(open_with(["My hours: 09:00-10:00"], body), ctrl_t, (140, 24))
  expect kept == body and screen.contains("has gone by") != screen.contains("can be widened")
  screen.contains("has gone by")
}

test "a meaning has gone by exactly when all of it is before the letter's date on my calendar" {
  (body, is_gone) = each(
    ("yesterday", true),
    ("last night", true),
    ("today", false),
    ("1 June 2020", true),
    ("1 June 2040", false),
    ("January 4-6, 2027", true),
    ("January 4-7, 2027", false),
    ("yesterday at 23:59", true),
    ("today at 00:00", false),
    ("yesterday from 22:00 to 24:00", true),
    ("yesterday from 22:00 to 00:01", false),
    ("yesterday your time", false),
    ("yesterday at 2 pm your time", true),
    ("yesterday at 3 pm your time", false),
  )
  expect is_said_to_be_gone(body) == is_gone
}
