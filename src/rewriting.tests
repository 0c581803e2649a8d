import ./clocks { Parties }
import ./conversion

const header = "From: Tel Aviv\nTo: Denver\nDate: 2027-01-07\n"

// Returns the body with one meaning of its first phrase written in full.
fn rewritten(body: Str, choice: Size = 0, top: Str = header) -> Text? {
  table = places.built_in()
  text = top + body
  :read(_, [first, ..]) = letter.read(text, table) else panic("no phrase")
  :meanings(all) = first.outcome else panic("no meanings")
  words = try replacement(text, first, all[choice], table)
  text[top.size..first.start] + words + text[first.end..]
}

test "a time is written for both parties" {
  expect rewritten("Is next Tuesday at 4 pm good?")
    == "Is Tuesday 12 January 2027 at 4:00 pm Tel Aviv time "
      + "(Tuesday 12 January 2027 at 7:00 am Denver time) good?"
  expect rewritten("Monday before 9 am.")
    == "Monday 11 January 2027 before 9:00 am Tel Aviv time "
      + "(Monday 11 January 2027 before 00:00 Denver time)."
}

test "a day is written once, as is a time between neighbors" {
  expect rewritten("by 3/4, please", 1) == "by Thursday 4 March 2027, please"
  expect rewritten("In 3 days") == "On Sunday 10 January 2027"
  expect rewritten("tomorrow morning") == "Friday 8 January 2027 in the morning"
  expect rewritten("Call at noon.", 0, header.replace("Denver", "Israel"))
    == "Call on Thursday 7 January 2027 at noon Tel Aviv time."
}

test "a day on a shared abbreviation is written with a party's own place" {
  expect rewritten("Tuesday GMT", 0, header.replace("Denver", "London"))
    == "Tuesday 12 January 2027 London time"
}

test "a repeated time is written with its offset" {
  expect rewritten("7 November 2027 at 1:30 am your time", 1)
    == "Sunday 7 November 2027 at 10:30 am Tel Aviv time "
      + "(Sunday 7 November 2027 at 1:30 am Denver time, UTC-7)"
}

test "a stretch that passes someone's midnight has both its dates" {
  expect rewritten("Tuesday 2-4 pm")
    == "Tuesday 12 January 2027 from 2:00 pm to 4:00 pm Tel Aviv time "
      + "(Tuesday 12 January 2027 from 5:00 am to 7:00 am Denver time)"
  expect rewritten("Tuesday 8-10 am")
    == "Tuesday 12 January 2027 from 8:00 am Tel Aviv time "
      + "(Monday 11 January 2027 from 11:00 pm Denver time) "
      + "to Tuesday 12 January 2027 at 10:00 am Tel Aviv time "
      + "(Tuesday 12 January 2027 at 1:00 am Denver time)"
}

test "rewriting again changes nothing, unless the reader has changed" {
  once = rewritten("Tuesday at 4 pm") else panic("refused")
  expect rewritten(once) == once
  expect rewritten(once, 0, header.replace("Denver", "Tokyo"))
    == once.replace("7:00 am Denver", "11:00 pm Tokyo")
}

test "a rewrite that its surroundings would change is refused" {
  expect rewritten("two days before 4 pm") is none
}

test "near any clock change, what's written reads back as just what was meant" (
  pair: (u8, u8),
  change: u8,
  distance: i8,
  length: u16,
) {
  table = places.built_in()
  writer = table.places[pair.0 % table.places.size]
  reader = table.places[pair.1 % table.places.size]
  parties = Parties { writer, reader }
  changes =
    (writer.timeline.periods[1..] + reader.timeline.periods[1..]).map(period => period.start)
  near = if changes.is_empty() { 30_000_000 } else { changes[change % changes.size] }
  start = conversion.convert(near + distance, parties)
  when: When = if length % 1440 == 0 {
    :at(start)
  } else {
    :stretch(start, conversion.convert(start.instant + length % 1440, parties))
  }

  text = "From: {writer.name}\nTo: {reader.name}\nDate: 2027-01-07\nWe met in London at 4 pm."
  :read(_, [mention]) = letter.read(text, table) else panic("no phrase")
  expect replacement(text, mention, Meaning { when, warnings: [] }, table) is not none
}

test "a stretch that's written as two times keeps its word" {
  expect rewritten("Tuesday around 8-10 am")
    == "Tuesday 12 January 2027 around 8:00 am Tel Aviv time "
      + "(Monday 11 January 2027 around 11:00 pm Denver time) "
      + "to Tuesday 12 January 2027 at 10:00 am Tel Aviv time "
      + "(Tuesday 12 January 2027 at 1:00 am Denver time)"
}

test "a rewrite keeps the word before its time, for both parties, at any hour" (hour: u8) {
  (start, end) = (hour % 9 + 1, hour % 9 + 3)
  half = each("am", "pm")
  word = each("between", "from", "before", "after", "around", "at about", "by", "until")
  time = if word == "between" {
    "{start} and {end} {half}"
  } else {
    each("{start} {half}", "{start}-{end} {half}")
  }

  words = rewritten("Tuesday {word} {time}") else panic("refused")
  expect words.count(" 2027 {word} ") == 2
  expect words.contains(" and ") == (word == "between")
}
