// Ranges of days, such as "January 12-14", and the pieces of one that aren't read.
import ./calendar
import ./editing { loose_numbers, meanings_in, open, phrases_in, pick, rewritten, shown }

test "a range of days is one phrase, and is rewritten whole" {
  range = each("January 12-14", "12–14 January", "12 to 14 January 2027")
  body = "I'm away {range}."
  expect rewritten(body) == "I'm away Tuesday 12 January 2027 to Thursday 14 January 2027."
  expect phrases_in(body) == [range]
  expect shown(body) == ["{shown("12 January")[0]} | to | {shown("14 January")[0]}"]
}

test "each end of a range gets a day's warnings" {
  expect shown("I'm away 14-16 January.")[0].ends_with(
    "3:00 pm | Saturday is the weekend in Tel Aviv. | Saturday is the weekend in Denver."
  )
}

test "a range that doesn't go forward, or has a time of day, is flagged and left" {
  (body, reason) = each(
    ("I'm away 30-2 February.", "The second day of this range isn't after the first."),
    ("I'm free 12-14 January at 4 pm.", "A range of days can't have a time of day. Give each day."),
  )
  expect shown(body) == [reason] and rewritten(body) == body
}

test "hours beside a date aren't a range of days" {
  expect shown("12 January 2-4 pm") == shown("12 January from 2 pm to 4 pm")
  expect shown("January 12 - 4 pm") == shown("12 January at 4 pm")
}

// The ways to write two days of one month. A and B are the days, J joins them and M is the month.
const day_pairs: List<Str> = ["AJB M", "M AJB", "the AthJthe Bth of M", "M AthJBth"]
const range_joiners: List<Str> = ["-", "–", " - ", " to "]
const leads: List<Str> = ["I'm away", "I'm away from", "Look at", "Around", "Book it by"]

fn two_days(form: Str, first: Int, joiner: Str, last: Int, month: Str) -> Text {
  form.replace("A", "{first}").replace("B", "{last}").replace("J", joiner).replace("M", month)
}

test "a range has the two dates that its month and year give, or is flagged" (
  drawn: (u8, u8, u8),
  numbers: (u8, u8, u8),
  year: u8,
) {
  (first, last, month) = (numbers.0 % 31 + 1, numbers.1 % 31 + 1, numbers.2 % 12 + 1)
  full_year = 2026 + Int(year % 4)
  name = calendar.months[month - 1]
  range = two_days(pick(day_pairs, drawn.0), first, pick(range_joiners, drawn.1), last, name)
  lead = pick(leads, drawn.2)
  body = "{lead} {range} {full_year}."
  expect phrases_in(body) == ["{range} {full_year}"]

  ends = (calendar.day_of(full_year, month, first), calendar.day_of(full_year, month, last))
  if ends is (some(start), some(end)) and start < end {
    expect rewritten(body) == "{lead} {calendar.long_date(start)} to {calendar.long_date(end)}."
    alone = [first, last].flat_map(day => meanings_in("{day} {name} {full_year}")[0].warnings)
    expect meanings_in(body).map(meaning => meaning.warnings) == [alone]
  } else {
    expect open(body).mentions()[0].outcome is :trouble(_) and rewritten(body) == body
  }
}

test "however two days are joined, a rewrite leaves no piece of them behind" (
  drawn: (u8, u8, u8, u8),
  first: u8,
  length: u8,
) {
  form = pick(day_pairs + ["the AthJBth", "A MJB", "1/AJB", "the day after M AJB"], drawn.0)
  others: List<Str> = ["—", "/", " through ", " thru ", " or ", " and ", " & ", ", and "]
  start = first % 20 + 1
  pair =
    two_days(form, start, pick(range_joiners + others, drawn.1), start + length % 8 + 1, "March")
  body = "{pick(leads, drawn.2)} {pair}{pick([".", " for work.", " at 4 pm."], drawn.3)}"

  // In "13/14 March", no date is read, so there's none to rewrite.
  if phrases_in(body).all(words => words == "at 4 pm") { return }

  after = rewritten(body, choice: 0)
  expect after == body or loose_numbers(after).is_empty()
}

test "a clock after a range belongs to both ends" {
  expect rewritten("12-14 January your time")
    == "Tuesday 12 January 2027 Denver time to Thursday 14 January 2027 Denver time"
}

test "a time with no day is a guess at either end of a range" {
  all = shown("Call on 12-14 January (4 pm).", 1)
  expect all.map(each => each[..19]) == ["Tel Aviv Tue 12 Jan", "Tel Aviv Thu 14 Jan"]
  expect all.all(each => each.ends_with("so check the date."))
}

test "a date isn't rewritten if a piece of it wasn't read" {
  body = each(
    "12-Jan-27",
    "12/14 January",
    "12 & 14 January",
    "January 12, 14, 16",
    "12-14 and 19-21 January",
    "4 pm on January 12—14",
  )
  expect rewritten(body, choice: 0) == body
}

test "a number that isn't a piece of the date doesn't stop its rewrite" {
  (before, after) = each(
    ("Option 1, ", "."),
    ("Invoice 45 - ", " - 9 to 5"),
    ("$10 or ", " to 15 customers"),
    ("By ", ", 20 staff will sign"),
    ("Room 4\n- ", "\n- 14"),
    ("", " or 14 January"),
  )
  expect rewritten("{before}12 January{after}") == "{before}Tuesday 12 January 2027{after}"
  expect rewritten("12 January at 4 pm or 14").ends_with("Denver time) or 14")
}
