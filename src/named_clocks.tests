// The words after a time that may say whose clock it's on.
import ./editing {
  are_alike, meanings_in, not_denver_hours, not_tel_aviv_hours, open, phrases_in, pick, rewritten,
  shown,
}
import ./samples

test "an offset is read whole, and the end of a stretch isn't one" {
  (written, plainly) = each(
    ("Tuesday 14:00 UTC-16:00 UTC", "Tuesday 14:00 UTC"),
    ("Tuesday at 4 pm GMT + 2", "Tuesday at 4 pm UTC+2"),
    ("Tuesday at 4 pm UTC+2 100 people", "Tuesday at 4 pm UTC+2"),
    ("2027-01-12T16:00-07", "Tuesday at 4 pm UTC-7"),
    ("2027-01-12 16:00:00-07:00", "Tuesday at 4 pm UTC-7"),
    ("Call Tuesday at 4 pm +1303 555 0100", "Tuesday at 4 pm"),
  )
  expect shown(written) == shown(plainly)
}

test "an offset that can't be read is flagged" {
  expect shown("Tuesday at 4 pm UTC+5.5") == ["UTC+5.5 isn't in the table."]
}

// Returns the instant of each meaning of the first phrase. There are none if it's flagged.
fn instants_in(body: Str) -> List<Int> {
  open(body).mentions()[0].meanings().map(meaning => match meaning.when {
    :at(at) | :stretch(at, _) => at.instant
    else => panic("{body} has no time")
  })
}

// S is the sign, H and M are the hours and minutes in two digits, h the hours in as few as they
// need, and f the fraction of an hour. Each says whether it has to be read, or may be flagged.
const offset_forms: List<(Str, Bool)> = [
  ("2027-01-12T16:00SH:M", true),
  ("2027-01-12T16:00SHM", true),
  ("2027-01-12T16:00SH", true),
  ("2027-01-12 16:00:00SH:M", true),
  ("Tuesday at 16:00 SH:M", true),
  ("Tuesday at 4 pm SHM", true),
  ("Tuesday at 4 pm UTCSh:M", true),
  ("Tuesday at 4 pm (GMT Sh)", true),
  ("Tuesday at 4 pm UTC S h", false),
  ("Tuesday at 4 pm GMTShM", false),
  ("Tuesday at 4 pm UTCSh.f", false),
]

test "however an offset is written, a time is on that offset or is flagged" (drawn: u8, size: u8) {
  (form, is_read) = offset_forms[drawn % offset_forms.size]
  step = if form.ends_with("M") or form.ends_with("f") { 30 } else { 60 }
  offset = Int(size) % (26 * 60 / step + 1) * step - 12 * 60
  (hours, minutes) = (offset.abs() / 60, offset.abs() % 60)
  (name, rest) = form.cut_last('S')
  sign = if offset < 0 { "-" } else { "+" }
  body = name
    + sign
    + (rest else "")
      .replace("H", hours.zero_pad(2))
      .replace("M", minutes.zero_pad(2))
      .replace("h", "{hours}")
      .replace("f", "{minutes / 6}")
  found = instants_in(body)
  expect found == [samples.minutes("2027-01-12 16:00") - offset]
    or (found.is_empty() and not is_read)
}

test "a later time or another number after a time doesn't move it" (drawn: (u8, u8), hour: u8) {
  clock = pick([" UTC", " GMT", " EST", ""], drawn.0)
  later = 2 + hour % 10
  rest = pick(
    [
      "-{later + 12}:00{clock}",
      "-{later} pm",
      " - {later}:30 pm{clock}",
      "-{later + 12}00",
      " - {later} people",
      " +{later}303 555 0100",
    ],
    drawn.1,
  )
  expect instants_in("Tuesday 13:00{clock}{rest}") == instants_in("Tuesday 13:00{clock}")
}

test "a clock that isn't in the table is noticed away from its time" {
  body = each("Tuesday at 4 pm sharp Lisbon time.", "Lisbon time, Tuesday at 4 pm.")
  expect meanings_in(body).map(meaning => meaning.warnings)
    == [[:outside_hours("Denver"), :unknown_place("Lisbon time")]]
}

test "a longer name isn't taken for the one that it begins with" {
  expect shown("Tuesday at 4 pm Eastern European Time")
    == ["Eastern European Time isn't in the table."]
}

test "the word I isn't a place" {
  expect shown("Tuesday at 4 pm I'll call.") == shown("Tuesday at 4 pm")
}

// Where a clock's name may stand in a sentence that has a time.
const places_for_name: List<Str> = [
  "Tuesday at 4 pm #.",
  "Tuesday at 4 pm sharp #.",
  "Tuesday at 4 pm - #.",
  "Tuesday at 4 pm [#].",
  "Tuesday at 4 pm (in #).",
  "#, Tuesday at 4 pm.",
  "In #, that's Tuesday at 4 pm.",
  "Tuesday at 4 pm works, if that's #.",
]

// Whether the first phrase is flagged for a clock that isn't in the table.
fn has_unknown_clock(body: Str) -> Bool {
  mention = copy open(body).mentions()[0]
  mention.outcome is :trouble(:unknown_clock(_))
    or mention.meanings().all(each => each.warnings.any(warning => warning is :unknown_place(_)))
}

test "wherever a clock is named in a sentence, its time is flagged just if the table lacks it" (
  drawn: (u8, u8),
  is_known: Bool,
) {
  known: List<Str> = [
    "Denver time",
    "New York time",
    "Central European Time",
    "Mountain Standard Time",
    "St. John's time",
    "your time",
    "AEST",
  ]
  unknown: List<Str> = [
    "Lisbon time",
    "Buenos Aires time",
    "Eastern European Time",
    "Mountain View time",
    "their time",
  ]
  name = pick(if is_known { known } else { unknown }, drawn.1)
  expect has_unknown_clock(pick(places_for_name, drawn.0).replace("#", name)) == not is_known
}

test has_unknown_clock {
  "Tuesday at 4 pm (Lisbon)"                    => true
  "Tuesday at 4 pm sharp in Lisbon"             => true
  "Tuesday at 4 pm sharp HKT"                   => true
  "Tuesday at 4 pm lisbon time"                 => true
  "Tuesday at 4 pm (Zoom)"                      => false
  "Tuesday at 4 pm OK?"                         => false
  "Tuesday at 4 pm - Kickoff"                   => false
  "Tuesday at 4 pm is the start time"           => false
  "Last time we said Tuesday at 4 pm"           => false
  "Use Denver time for Tuesday at 4 pm"         => false
  "At 4 pm, say Dana Tuesday Denver time"       => false
  "Pay the VAT by Tuesday at 4 pm"              => false
  "Thank them for their time, Tuesday at 4 pm." => false
}

test "the dot in a place's name doesn't end its sentence" {
  expect shown("St. John's time, Tuesday at 4 pm.")[1]
    .ends_with("Read as St. John's time." + editing.not_tel_aviv_hours)
}

test "words that may begin a clause aren't taken for a clock without asking" {
  body = each("Tuesday at 4 p.m. Your time is valuable.", "Tuesday at 4 pm UK banks shut.")
  expect shown(body).size == 2 and shown(body)[1] == shown("Tuesday at 4 pm")[0]
}

test "a rewrite keeps the words that I said weren't a clock" {
  expect rewritten("Tuesday at 4 pm Denver will call.", choice: 1)
    == rewritten("Tuesday at 4 pm") + " Denver will call."
}

test "before any clause, a time can be settled on my own clock, and the clause is kept" (
  drawn: (u8, u8, u8),
) {
  time = pick(["Tuesday at 4 pm", "4 pm on Tuesday", "Tuesday at 16:00"], drawn.0)
  subject = pick(
    ["Denver", "Israel", "Cairo", "UK staff", "LA", "your side", "our end", "New York"],
    drawn.1,
  )
  rest = pick(
    [
      " {subject} will call.",
      ", {subject} can join.",
      "\n{subject} will call.",
      ", my time is short.",
    ],
    drawn.2,
  )
  own = meanings_in(time)[0].when
  index = meanings_in(time + rest).find_where(meaning => meaning.when == own)
  expect index is not none
  expect rewritten(time + rest, choice: index) == rewritten(time) + rest
}

test "a rewrite takes in a doubtful name that I said was the clock" {
  expect rewritten("Tuesday at 4 pm Mountain works.", choice: 0)
    == rewritten("Tuesday at 4 pm Denver time") + " works."
}

test "your clock, and your before a time, offer the reader's clock too" {
  expect shown(each("Can we talk Tuesday at 5 pm on your clock?", "Your 5 pm on Tuesday works."))
    == shown("Tuesday at 5 pm") + shown("Tuesday at 5 pm Denver time")
}

const yours: List<Str> = [
  "# on your clock",
  "# by your local clock",
  "# (your clock)",
  "On your own clock, is # good?",
  "Your # works",
  "Is your\n# good?",
]

test "any time that's called yours is offered on both clocks" {
  time = each("5 pm on Tuesday", "Tuesday 17:00", "noon tomorrow", "5:30", "2-4 pm on 3/4", "5pm")
  expect are_alike(
    meanings_in(each(yours).replace("#", time)),
    meanings_in(time) + meanings_in("{time} Denver time"),
  )
}

test "another your offers no clock" {
  body = each("Your notes came. #", "Is your team free #?", "# or your Tuesday", "Your\n\n#")
  expect shown(body.replace("#", "Tuesday at 5 pm")) == shown("Tuesday at 5 pm")
}

test "your 9 am is offered on both clocks, and the your isn't part of its phrase" {
  body = "Does your 9 am on Tuesday work?"
  expect phrases_in(body) == ["9 am on Tuesday"]
  expect shown(body) == [
    "Tel Aviv Tue 12 Jan 2027 9:00 am UTC+2 | Denver Tue 12 Jan 2027 00:00 UTC-7"
      + not_denver_hours,
    "Tel Aviv Tue 12 Jan 2027 6:00 pm UTC+2 | Denver Tue 12 Jan 2027 9:00 am UTC-7"
      + " | Read as Denver time."
      + not_tel_aviv_hours,
  ]
}
