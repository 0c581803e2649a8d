// Clocks whose names touch a mark, and so may look like a file's name.
import ./cards
import ./editing {
  after_keys, body_after, meanings_in, open, phrases_in, pick, rewritten, screen_after, shown,
  written_out,
}
import ./identifiers
import ./key_codes { ctrl_g, ctrl_r }
import ./places

// Whether Ctrl-G leaves the letter's one phrase, which is offered at the time that `plainly` means
// or is warned that a clock wasn't read.
fn is_held(body: Str, plainly: Str) -> Bool {
  (after, screen) = after_keys(open(body), ctrl_g)
  is_left = after == body and screen.contains("Wrote out 0. Left for you: 1.")
  is_left and (is_offered(body, plainly) or is_warned(body))
}

fn is_offered(body: Str, plainly: Str) -> Bool {
  meant = copy meanings_in(plainly)[0].when
  meanings_in(body).any(meaning => meaning.when == meant)
}

fn is_warned(body: Str) -> Bool {
  meanings_in(body).all(meaning => meaning.warnings.any(warning => warning is :unknown_place(_)))
}

test "a zone's name, places with slashes and a clock before a missed space hold their time" {
  (body, offset) = each(
    ("Can we talk Tuesday at 5 pm America/New_York?", "-5"),
    ("Can we talk Tuesday at 5 pm America/Argentina/Buenos_Aires?", "-3"),
    ("Can we talk Tuesday at 5 pm London/Dublin/Lisbon?", "+0"),
    ("All times are America/New_York. Can we talk Tuesday at 5 pm?", "-5"),
    ("All times are Amsterdam/Berlin/Paris. Can we talk Tuesday at 5 pm?", "+1"),
    ("Tuesday at 5 pm your time.I can call.", "-7"),
    ("Tuesday at 5 pm ET.let me know.", "-5"),
  )
  expect is_held(body, "Tuesday at 5 pm UTC{offset}")
}

test "so does the zone in an invitation's brackets" {
  expect is_held(
    "Tuesday, January 12, 2027 5:00pm - 5:30pm (America/Los_Angeles)",
    "Tuesday 5-5:30 pm UTC-8",
  )
}

test "a zone whose city is in the table is offered on that city's clock" {
  (zone, offset) =
    each(("America/Denver", "-7"), ("America/New_York", "-5"), ("Pacific/Auckland", "+13"))
  expect is_offered("Can we talk Tuesday at 5 pm {zone}?", "Tuesday at 5 pm UTC{offset}")
}

test "a file's name or a link that has a place in it leaves a time green, and is kept" {
  rest = each(
    " about Denver_Notes.pdf?",
    " https://example.com/America/New_York",
    " about docs/Denver/notes.pdf, report-London.pdf and Notes_Denver.pdf?",
    " London@example.com",
  )
  expect written_out("Can we talk Tuesday at 5 pm{rest}")
    == "Can we talk Tuesday 12 January 2027 at 5:00 pm Tel Aviv time "
      + "(Tuesday 12 January 2027 at 8:00 am Denver time){rest}"
}

test "what may be a clock or a file's name isn't green, and no choice changes it" {
  body = "I'll send it Tuesday at 5 pm London.pdf"
  expect is_held(body, "Tuesday at 5 pm London time")
  for choice in 0..meanings_in(body).size {
    expect rewritten(body, choice: choice).ends_with("Denver time) London.pdf")
  }
}

expect open("Invoice INV-2027-01-12 is in report-2027-01-12.pdf. Write to tuesday@example.com.")
  .mentions()
  .is_empty()

// Each has its offset on 12 January 2027.
const names: List<(Str, Str)> = [
  ("ET", "-5"),
  ("PST", "-8"),
  ("London", "+0"),
  ("New York", "-5"),
  ("New_York", "-5"),
  ("your time", "-7"),
  ("Denver time", "-7"),
  ("Mountain Standard Time", "-7"),
  ("UTC+9", "+9"),
  ("Lisbon time", "+0"),
  ("Europe/London", "+0"),
  ("America/Los_Angeles", "-8"),
  ("Pacific/Auckland", "+13"),
  ("Pacific/Fiji", "+12"),
  ("Asia/Kolkata", "+5:30"),
  ("America/Argentina/Buenos_Aires", "-3"),
  ("Africa/Dar_es_Salaam", "+3"),
  ("Lisbon/London/Dublin", "+0"),
  ("New York/Toronto/Lima", "-5"),
]

// These count only just after a time or "times are".
const bare_names: List<(Str, Str)> = [
  ("et", "-5"),
  ("Lisbon", "+0"),
  ("HKT", "+8"),
  ("Lisbon/Porto/Faro", "+0"),
]

const beside: List<Str> = [
  "Tuesday at 5 pm #",
  "Tuesday at 5 pm (#)",
  "Tuesday 17:00 #",
  "All times are #\n\nTuesday at 5 pm",
]

const apart: List<Str> = [
  "Tuesday at 5 pm sharp #",
  "Tuesday at 5 pm works, if that's #",
  "Tuesday at 5 pm about report.pdf, in #",
  "Tuesday at 5 pm.\n\nAll times below use #",
]

const marks = ". ! ? , ; : - — / \\ _ @ + # = & % ~ * ( ) [ ] | \""

const next_words: List<Str> = [
  "", "let me know", "I can call", "Dana will join", "PDF", "and/or/else",
]

// Whether the first phrase is red, is offered at 5 pm on this offset, or is warned of.
fn heeds_clock(body: Str, offset: Str) -> Bool {
  open(body).mentions()[0].outcome is :trouble(:unknown_clock(_))
    or is_warned(body)
    or is_offered(body, "Tuesday at 5 pm UTC{offset}")
}

test "whatever mark and word run on from a clock's name, its time is on that clock or warned of" {
  (name, offset) = each(names + bare_names)
  for mark in marks.words() {
    bodies = next_words.map(next => "Tuesday at 5 pm {name}{mark}{next}")
    expect bodies.filter(body => not heeds_clock(body, offset)) == []
  }
}

test "so it is after a missed space, wherever the name would count" {
  (name, offset) = each(names + bare_names)
  spots = if names.has((name, offset)) { beside + apart } else { beside }
  for rest in ["", ".let me know", ".I can call", ".pdf"] {
    bodies = spots.map(place => place.replace("#)", "{name}){rest}").replace("#", name + rest))
    expect bodies.filter(body => not heeds_clock(body, offset)) == []
  }
}

test "and for any other words that offer a clock" {
  (body, offset) = each(
    ("Tuesday at 5 pm for you.let me know", "-7"),
    ("Tuesday at 5 pm your time.dana@example.com will call", "-7"),
    ("Tuesday at 5 pm sharp-ET.let me know", "-5"),
    ("Tuesday at 5 pm on your clock.I can call", "-7"),
    ("All times are local.thanks. Tuesday at 5 pm", "-7"),
    ("Tuesday at 5 p.m. America/New_York", "-5"),
    ("Tuesday at 5 p.m. (Asia/Hong_Kong)", "+8"),
    ("Tuesday at 5 p.m. New York.let me know", "-5"),
    ("In America/New_York, is Tuesday at 5 pm good?", "-5"),
    ("Amsterdam/Berlin/Paris: Tuesday at 5 pm", "+1"),
  )
  expect heeds_clock(body, offset)
}

test "a time in brackets keeps its clock before a missed space" {
  meant = copy meanings_in("Tuesday at 10 am ET")[0].when
  expect meanings_in("Tuesday at 5 pm (10 am ET).let me know", 1).any(each => each.when == meant)
}

test "no choice of Ctrl-R, nor Ctrl-G, changes a file's name that begins as a clock does" (
  drawn: (u8, u8, u8),
) {
  lead =
    pick(["Tuesday at 5 pm ", "Tuesday 5-6pm (", "5 p.m. ", "Tuesday ", "Tuesday at 5 "], drawn.0)
  stem = pick(["London", "ET", "UTC+2", "New_York", "Europe/London", "5pm-ET", "pm_ET"], drawn.1)
  file = stem + pick([".pdf", "_notes", "/a/b.txt", "@example.com", ".com/tuesday"], drawn.2)
  body = lead + file
  expect written_out(body).ends_with(file)
  for phrase, mention in open(body).mentions() {
    for choice in 0..mention.meanings().size {
      expect rewritten(body, phrase, choice).ends_with(file)
    }
  }
}

test "a stretch with its clock hyphened on is read with its day" {
  body = "Can we talk Tuesday 5-6pm-ET?"
  expect phrases_in(body) == ["Tuesday 5-6pm"]
  expect is_held(body, "Tuesday 5-6 pm UTC-5")
}

const tight_times: List<Str> = [
  "5pm", "5:00 pm", "17:00", "5-6pm", "5pm-6pm", "5 pm-6:30pm", "5-6p.m.", "17:00-18:00",
]

const tight_names: List<(Str, Str)> = [
  ("ET", "-5"),
  ("et", "-5"),
  ("London", "+0"),
  ("Lisbon", "+0"),
  ("America/New_York", "-5"),
  ("London/Dublin/Lisbon", "+0"),
  ("Asia/Hong_Kong", "+8"),
]

test "a time that a mark joins to its clock is read, and is offered on that clock or warned of" {
  time = each(tight_times)
  (name, offset) = each(tight_names)
  bodies = ["({name})", "-{name}", "/{name}"].map(rest => "Tuesday {time}{rest}")
  expect bodies.filter(body => {
    not (is_offered(body, "Tuesday {time} UTC{offset}") or is_warned(body))
  }) == []
}

test "if they may all be a file's name, the day beside them isn't green" {
  time = each(tight_times)
  name = each(each(tight_names).0, "your time", "UTC +2")
  bodies = ["-", " ", "_", "("].map(mark => "Tuesday at {time}{mark}{name}.let me know")
  expect bodies.filter(is_green) == []
}

expect not is_green(each("Tuesday at 5 ET.let me know", "Tuesday at 5pm.ET", "5pm_ET on Tuesday"))

test "nor is a time whose clock is only partly read" {
  expect open(each("Tuesday at 3 pm UTC +2.ok", "Tuesday at 5 pm Eastern European Time.ok"))
      .mentions()[0].outcome
    is :trouble(:unknown_clock(_))
}

fn is_green(body: Str) -> Bool { cards.standing_of(open(body).mentions()[0]) is :clear }

test "a file or a reference that starts with a time and has no clock leaves its day green" {
  body = "See {each("5pm.pdf", "5-6pm-notes", "5pm_notes", "12-01-27-B")} on Tuesday."
  expect is_green(body) and phrases_in(body) == ["Tuesday"]
}

test "a name with a mark before it or inside it holds its time" {
  (name, offset) = each((" [Lisbon]", "+0"), ("-et", "-5"), (" New-York", "-5"))
  expect is_held("Can we talk Tuesday at 5pm{name}?", "Tuesday at 5 pm UTC{offset}")
}

const wrappings: List<Str> = [
  "[#]", "<#>", "*#*", "**#**", "_#_", "\"#\"", "'#'", "“#”", "(#, please)", "([#])", "-#", "—#",
  "/#", ",#", ":#", "@#", "~#", "|#", "=#",
]

test "whatever marks are put around a clock's name, its time is on that clock or warned of" {
  (name, offset) = each(names + bare_names + [("New-York", "-5"), ("your-time", "-7")])
  for place in ["Tuesday at 5 pm #", "Tuesday 5 p.m. #.", "All times are #. Tuesday at 5 pm"] {
    bodies = wrappings.map(wrapping => place.replace("#", wrapping.replace("#", name)))
    expect bodies.filter(body => not heeds_clock(body, offset)) == []
  }
}

// Warning of everything would pass the tests above.
test "other words that a mark touches leave a time green" {
  rest = each(
    ".Thanks",
    "-ish",
    " [tentative]",
    " [Zoom]",
    " \"Budget review\"",
    " [Lunch time]",
    "\n*Agenda*",
    "\nDenver_Notes.pdf",
    " my time.I can call",
    " about a rate at 5% central",
    " about the Asia/Europe part-time staff",
  )
  expect is_green("Tuesday at 5 pm{rest}")
}

const fragments = """
  Tuesday 5 6 12 pm p m at or January ET et London New York Lisbon your time America Pacific UTC times are
  pdf let . . _ _ - - / / ( ) [ @ % : + '
  """

test "however words and marks are run together, no phrase reaches into a file's name" (
  drawn: List<(u8, Bool)>,
) {
  choices = fragments.words().list()
  body = "Tuesday at 5 pm "
    + drawn.map(((at, is_spaced)) => pick(choices, at) + if is_spaced { " " } else { "" }).join("")
  app = open(body)
  table = places.built_in()
  for token in identifiers.tokenize(app.editor.text(), table) {
    if not token.is_identifier { continue }
    expect app.mentions().all(each => each.end <= token.start or token.end <= each.start)
  }
}

test "a zone's name gives its city's clock, warns of its region, and outlasts a rewrite" {
  body = "Tuesday at 17:00 Asia/Tokyo"
  expect meanings_in(body).map(meaning => meaning.warnings.has(:unknown_place("Asia")))
    == [true, true]
  expect body_after(body, "{ctrl_r}2")
    == "Tuesday 12 January 2027 at 10:00 am Tel Aviv time "
      + "(Tuesday 12 January 2027 at 1:00 am Denver time) Asia/Tokyo"
}

test "a zone that's stated for the letter reaches a listed day's times, and not the whole day" {
  body = "All times are Europe/London. Monday or Tuesday at 3 pm."
  (monday, tuesday) = (shown(body), shown(body, 1))
  expect monday.size == 3 and tuesday.size == 2
  for index, time in ["3:00 pm", "5:00 pm"] {
    for (line, day) in [(monday[index], "Mon 11"), (tuesday[index], "Tue 12")] {
      expect line.starts_with("Tel Aviv {day} Jan 2027 {time}")
      expect line.contains("Europe isn't in the table")
    }
  }

  expect monday[2..] == shown("11 January") and meanings_in(body)[2].warnings.is_empty()
  expect screen_after(body, ctrl_g).contains("Wrote out 0. Left for you: 2.")
}
