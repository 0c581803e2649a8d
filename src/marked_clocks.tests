// Clocks whose names touch a mark, and so may look like a file's name.
import ./editing { after_keys, meanings_in, open, rewritten }

// Whether Ctrl-G leaves the letter's one phrase, which is offered at the time that `plainly` means
// or is warned that a clock wasn't read.
fn is_held(body: Str, plainly: Str) -> Bool {
  (after, screen) = after_keys(open(body), "\x07")
  is_left = after == body and screen.contains("Wrote out 0. Left for you: 1.")
  is_left and (is_offered(body, plainly) or is_warned(body))
}

fn is_offered(body: Str, plainly: Str) -> Bool {
  meant = copy meanings_in(plainly)[0].when
  meanings_in(body).any(meaning => meaning.when == meant)
}

fn is_warned(body: Str) -> Bool {
  meanings_in(body).all(meaning => meaning.warnings.any(warning => warning is :unknown_place(_)))
}

test "a zone's name, places with slashes and a clock before a missed space hold their time" {
  (body, offset) = each(
    ("Can we talk Tuesday at 5 pm America/New_York?", "-5"),
    ("Can we talk Tuesday at 5 pm America/Argentina/Buenos_Aires?", "-3"),
    ("Can we talk Tuesday at 5 pm London/Dublin/Lisbon?", "+0"),
    ("All times are America/New_York. Can we talk Tuesday at 5 pm?", "-5"),
    ("All times are Amsterdam/Berlin/Paris. Can we talk Tuesday at 5 pm?", "+1"),
    ("Tuesday at 5 pm your time.I can call.", "-7"),
    ("Tuesday at 5 pm ET.let me know.", "-5"),
  )
  expect is_held(body, "Tuesday at 5 pm UTC{offset}")
}

test "so does the zone in an invitation's brackets" {
  expect is_held(
    "Tuesday, January 12, 2027 5:00pm - 5:30pm (America/Los_Angeles)",
    "Tuesday 5-5:30 pm UTC-8",
  )
}

test "a zone whose city is in the table is offered on that city's clock" {
  (zone, offset) =
    each(("America/Denver", "-7"), ("America/New_York", "-5"), ("Pacific/Auckland", "+13"))
  expect is_offered("Can we talk Tuesday at 5 pm {zone}?", "Tuesday at 5 pm UTC{offset}")
}

test "a file's name or a link that has a place in it leaves a time green, and is kept" {
  rest = each(
    " about Denver_Notes.pdf?",
    " https://example.com/America/New_York",
    " about docs/Denver/notes.pdf, report-London.pdf and Notes_Denver.pdf?",
    " London@example.com",
  )
  expect after_keys(open("Can we talk Tuesday at 5 pm{rest}"), "\x07").0
    == "Can we talk Tuesday 12 January 2027 at 5:00 pm Tel Aviv time "
      + "(Tuesday 12 January 2027 at 8:00 am Denver time){rest}"
}

test "what may be a clock or a file's name isn't green, and no choice changes it" {
  body = "I'll send it Tuesday at 5 pm London.pdf"
  expect is_held(body, "Tuesday at 5 pm London time")
  for choice in 0..meanings_in(body).size {
    expect rewritten(body, choice: choice).ends_with("Denver time) London.pdf")
  }
}

expect open("Invoice INV-2027-01-12 is in report-2027-01-12.pdf. Write to tuesday@example.com.")
  .mentions()
  .is_empty()
