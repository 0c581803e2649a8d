import ./clocks { Parties }
import ./conversion
import ./samples { header_lines }

// Returns the body with one meaning of its first phrase written in full. Unlike Ctrl-R, this
// doesn't look at leftovers or at other phrases.
fn replaced(body: Str, choice: Size = 0, reader: Str = "Denver") -> Text? {
  table = places.built_in()
  top = header_lines(to: reader)
  text = top + body
  :read(_, [first, ..]) = letter.read(text, table) else panic("no phrase")
  :meanings(all) = first.outcome else panic("no meanings")
  words = try replacement(text, first, all[choice], table)
  text[top.size..first.start] + words + text[first.end..]
}

test "a time is written for both parties" {
  expect replaced("Is next Tuesday at 4 pm good?")
    == "Is Tuesday 12 January 2027 at 4:00 pm Tel Aviv time "
      + "(Tuesday 12 January 2027 at 7:00 am Denver time) good?"
  expect replaced("Monday before 9 am.")
    == "Monday 11 January 2027 before 9:00 am Tel Aviv time "
      + "(Monday 11 January 2027 before 00:00 Denver time)."
}

test "a day is written once, as is a time between neighbors" {
  expect replaced("by 3/4, please", 1) == "by Thursday 4 March 2027, please"
  expect replaced("In 3 days") == "On Sunday 10 January 2027"
  expect replaced("tomorrow morning") == "Friday 8 January 2027 in the morning"
  expect replaced("Call at noon.", reader: "Israel")
    == "Call on Thursday 7 January 2027 at noon Tel Aviv time."
}

test "a day on a shared abbreviation is written with a party's own place" {
  expect replaced("Tuesday GMT", reader: "London") == "Tuesday 12 January 2027 London time"
}

test "a repeated time is written with its offset" {
  expect replaced("7 November 2027 at 1:30 am your time", 1)
    == "Sunday 7 November 2027 at 10:30 am Tel Aviv time "
      + "(Sunday 7 November 2027 at 1:30 am Denver time, UTC-7)"
}

test "a stretch that passes someone's midnight has both its dates" {
  expect replaced("Tuesday 2-4 pm")
    == "Tuesday 12 January 2027 from 2:00 pm to 4:00 pm Tel Aviv time "
      + "(Tuesday 12 January 2027 from 5:00 am to 7:00 am Denver time)"
  expect replaced("Tuesday 8-10 am")
    == "Tuesday 12 January 2027 from 8:00 am Tel Aviv time "
      + "(Monday 11 January 2027 from 11:00 pm Denver time) "
      + "to Tuesday 12 January 2027 at 10:00 am Tel Aviv time "
      + "(Tuesday 12 January 2027 at 1:00 am Denver time)"
}

test "rewriting again changes nothing, unless the reader has changed" {
  once = replaced("Tuesday at 4 pm") else panic("refused")
  expect replaced(once) == once
  expect replaced(once, reader: "Tokyo") == once.replace("7:00 am Denver", "11:00 pm Tokyo")
}

test "a rewrite that its surroundings would change is refused" {
  expect replaced("two days before 4 pm") is none
}

test "near any clock change, what's written reads back as just what was meant" (
  pair: (u8, u8),
  change: u8,
  distance: i8,
  length: u16,
) {
  table = places.built_in()
  writer = table.places[pair.0 % table.places.size]
  reader = table.places[pair.1 % table.places.size]
  parties = Parties { writer, reader }
  changes =
    (writer.timeline.periods[1..] + reader.timeline.periods[1..]).map(period => period.start)
  near = if changes.is_empty() { 30_000_000 } else { changes[change % changes.size] }
  start = conversion.convert(near + distance, parties)
  when: When = if length % 1440 == 0 {
    :at(start)
  } else {
    :stretch(start, conversion.convert(start.instant + length % 1440, parties))
  }

  text = header_lines(writer.name, reader.name) + "We met in London at 4 pm."
  :read(_, [mention]) = letter.read(text, table) else panic("no phrase")
  expect replacement(text, mention, Meaning { when, warnings: [] }, table) is not none
}

test "a stretch that's written as two times keeps its word" {
  expect replaced("Tuesday around 8-10 am")
    == "Tuesday 12 January 2027 around 8:00 am Tel Aviv time "
      + "(Monday 11 January 2027 around 11:00 pm Denver time) "
      + "to Tuesday 12 January 2027 at 10:00 am Tel Aviv time "
      + "(Tuesday 12 January 2027 at 1:00 am Denver time)"
}

test "a rewrite keeps the word before its time, for both parties, at any hour" (hour: u8) {
  (start, end) = (hour % 9 + 1, hour % 9 + 3)
  half = each("am", "pm")
  word = each("between", "from", "before", "after", "around", "at about", "by", "until")
  time = if word == "between" {
    "{start} and {end} {half}"
  } else {
    each("{start} {half}", "{start}-{end} {half}")
  }

  words = replaced("Tuesday {word} {time}") else panic("refused")
  expect words.count(" 2027 {word} ") == 2
  expect words.contains(" and ") == (word == "between")
}
