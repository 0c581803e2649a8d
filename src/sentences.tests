// Whole letters, as the writer sees and rewrites them. Each is from Tel Aviv to Denver, and is
// dated Thursday 7 January 2027.
import ./calendar
import ./editing {
  are_alike, loose_numbers, meanings_in, not_denver_hours, not_tel_aviv_hours, open, phrases_in,
  pick, rewritten, shown,
}

const monday_at_ten =
  "Tel Aviv Mon 11 Jan 2027 10:00 am UTC+2 | Denver Mon 11 Jan 2027 1:00 am UTC-7"
    + not_denver_hours

test "the clock that's stated for the letter is offered beside the writer's" {
  body = "All times are Mountain. How about Monday at 10 am?"
  expect shown(body) == [
    monday_at_ten,
    "Tel Aviv Mon 11 Jan 2027 7:00 pm UTC+2 | Denver Mon 11 Jan 2027 10:00 am UTC-7"
      + " | Read as Denver time."
      + not_tel_aviv_hours,
  ]
  expect rewritten(body) == body

  chosen = rewritten(body, choice: 1)
  expect chosen
    == "All times are Mountain. How about Monday 11 January 2027 at 7:00 pm Tel Aviv time "
      + "(Monday 11 January 2027 at 10:00 am Denver time)?"
  expect shown(chosen).size == 1
}

test "a stated clock reaches earlier paragraphs, and only the times that name none" {
  body = "Is Monday at 10 am good? Or Tuesday at 4 pm my time?\n\nAll times are Eastern."
  expect shown(body) == [
    monday_at_ten,
    "Tel Aviv Mon 11 Jan 2027 5:00 pm UTC+2 | Denver Mon 11 Jan 2027 8:00 am UTC-7"
      + " | Read as New York time.",
  ]

  tuesday = "Tel Aviv Tue 12 Jan 2027 4:00 pm UTC+2 | Denver Tue 12 Jan 2027 7:00 am UTC-7"
    + not_denver_hours
  expect shown(body, 1) == [tuesday]

  unknown = body.replace("Eastern", "Lisbon time")
  expect shown(unknown)
    == ["{monday_at_ten} | Lisbon time isn't in the table, so this wasn't read on its clock."]
  expect shown(unknown, 1) == [tuesday]
}

const statements: List<Str> = [
  "All times are #.",
  "All times #.",
  "(all times: #)",
  "Note that the times are in #, as usual.",
  "The times below are #!",
  "Times above use #.",
  "I've used # for all times.",
]

const clock_names: List<Str> = [
  "Mountain",
  "Denver time",
  "MT",
  "EST",
  "IST",
  "UTC+5:30",
  "your time",
  "my time",
  "New York time",
  "Central European Time",
  "Mountain Standard Time",
]

const days: List<Str> = [
  "Monday", "tomorrow", "next Sunday", "3/4", "Tuesday 13 January", "14 March", "26 March",
  "31 October 2027", "7 November 2027",
]

const times: List<Str> = [
  "at 10 am", "at 4", "at 1:30 am", "at 2:30 am", "at midnight", "from 8 am to 10 am",
  "before 16:00",
]

test "a time means what it would with no clock, and with each stated clock written beside it" (
  drawn: (u8, u8),
  wordings: List<(u8, u8, Bool)>,
) {
  time = "{pick(days, drawn.0)} {pick(times, drawn.1)}"
  var body = "How about {time}? Or 1 June at noon London time?", expected = meanings_in(body)
  named = meanings_in(body, 1)
  for (statement, name, is_above) in wordings.first_items(2) {
    clock = pick(clock_names, name)
    sentence = pick(statements, statement).replace("#", clock)
    body = if is_above { "{sentence}\n\n{body}" } else { "{body}\n\n{sentence}" }
    expected.append(meanings_in("{time} {clock}"))
  }

  expect are_alike(meanings_in(body), expected)
  expect meanings_in(body, 1) == named
}

test "however a clock that isn't in the table is stated, a time says so" (drawn: (u8, u8, u8, u8)) {
  clock = pick(["Lisbon time", "HKT", "Buenos Aires time", "their time"], drawn.0)
  time = "{pick(days, drawn.1)} {pick(times, drawn.2)}"
  all = meanings_in("{time}. {pick(statements, drawn.3).replace("#", clock)}")
  expect all.map(meaning => meaning.when) == meanings_in(time).map(meaning => meaning.when)
  expect all.all(meaning => meaning.warnings.has(:unknown_place(clock)))
}

// Returns the clocks that a time is offered on beside the writer's, and any that aren't known.
fn clocks_offered(sentence: Str) -> Text {
  all = meanings_in("How about 12 January at 10 am?\n\n{sentence}")
  unknown = all[0].warnings.filter_map(each => {
    if each is :unknown_place(name) { "unknown {name}" } else { none }
  })

  (all[1..].filter_map(meaning => meaning.clock.map(clock => clock.title())) + unknown).join(", ")
}

test clocks_offered {
  "all times are mountain"                     => "Denver time"
  "ALL TIMES ARE MOUNTAIN TIME"                => "Denver time"
  "Use Denver time for all times."             => "Denver time"
  "All times are local."                       => "Denver time"
  "All times are -07:00."                      => "UTC-7"
  "All times are St. John's time."             => "St. John's time"
  "All times are Eastern or Lisbon time."      => "New York time, unknown Lisbon time"
  "All times are Atlantic unless I say not."   => "unknown Atlantic"
  "All times in Buenos Aires."                 => "unknown Buenos Aires"
  "Hong Kong time applies to the times above." => "unknown Hong Kong time"
  "All times are approximate. I'm in Denver."  => ""
  "All times are TBD, and NOT final."          => ""
  "The times are Monday, 10:00-11:00."         => ""
  "All times in January are taken."            => ""
  "At all times Dana is on call."              => ""
  "I've been to Denver three times."           => ""
}

test "a stated clock is offered if the word after a time may not be a clock" {
  expect meanings_in("All times are Eastern. On 12 January at 4 pm Denver will call.")
      .filter_map(meaning => meaning.clock.map(clock => clock.title()))
    == ["Denver time", "Tel Aviv time", "New York time"]
}

test "a stated clock leaves a day with no time alone" {
  expect shown("All times are {each("Mountain", "Lisbon time")}. Monday?") == shown("Monday?")
}

test "a day that's followed by a clock is that clock's day" {
  body = "Let's talk Tuesday evening your time."
  expect shown(body) == [
    "Tel Aviv Tue 12 Jan 2027 9:00 am UTC+2 to Wed 13 Jan 2027 9:00 am"
      + " | Denver Tue 12 Jan 2027, the whole day | Read as Denver time.",
  ]
  expect rewritten(body) == "Let's talk Tuesday 12 January 2027 in the evening Denver time."
}

test "a day on a clock that isn't in the table is flagged" {
  body = "Let's talk Tuesday Lisbon time."
  expect shown(body) == ["Lisbon time isn't in the table."] and rewritten(body) == body
}

test "a day's rewrite takes in its clock, and has just the meaning that was chosen" (
  drawn: (u8, u8, u8, u8),
  choice: u8,
) {
  part = pick(["", " evening", " in the morning", " at night"], drawn.1)
  clock =
    pick([" #", ", #", " (#)", " in #"], drawn.2).replace("#", pick(clock_names[1..], drawn.3))
  phrase = "{pick(days, drawn.0)}{part}{clock}"
  body = "Let's talk {phrase}."
  expect phrases_in(body) == [phrase]

  all = meanings_in(body)
  index = choice % all.size
  again = meanings_in(rewritten(body, choice: index))
  expect again.size == 1 and again[0].when == all[index].when and again[0].clock is not none
}

test "a day is offered on each clock that a name may stand for" {
  expect rewritten("Tuesday {each("MT", "MST")}") == "Tuesday 12 January 2027 Denver time"
  expect rewritten("Tuesday local time", choice: 0) == "Tuesday 12 January 2027 Tel Aviv time"
  expect rewritten("Tuesday local time", choice: 1) == "Tuesday 12 January 2027 Denver time"
  expect rewritten("1 July EST", choice: 0) == "Thursday 1 July 2027 New York time"
  expect rewritten("1 July EST", choice: 1) == "Thursday 1 July 2027 UTC-5"
  expect shown("1 July EST")[1].ends_with("New York isn't on UTC-5 at that time.")
  expect shown("1 June 2040 your time") == ["The table of clock changes doesn't cover that day."]
}

test "what may not be a clock isn't part of the day before it" {
  rest = each(
    " Denver will call",
    " in Denver",
    ", my time is short",
    " our side will sign",
    " UK banks shut",
    " +1303 555 0100",
    ", NOT later",
    " (any time but lunch)",
  )
  expect rewritten("On Tuesday{rest}.") == "On Tuesday 12 January 2027{rest}."
}

test "a day before a clock isn't taken for part of the clock's name" {
  expect shown("Monday, Tuesday Denver time") == shown("Monday")
  expect shown("4 pm Tuesday Denver time") == shown("Tuesday at 4 pm Denver time")
}

test "a day on a clock, in brackets after a time, is a phrase of its own" {
  expect phrases_in("Wednesday at 1 am (Tuesday your time)")
    == ["Wednesday at 1 am", "Tuesday your time"]
}

test "a range of days is one phrase, and is rewritten whole" {
  range = each("January 12-14", "12–14 January", "12 to 14 January 2027")
  body = "I'm away {range}."
  expect rewritten(body) == "I'm away Tuesday 12 January 2027 to Thursday 14 January 2027."
  expect phrases_in(body) == [range]
  expect shown(body) == ["{shown("12 January")[0]} | to | {shown("14 January")[0]}"]
}

test "each end of a range gets a day's warnings" {
  expect shown("I'm away 14-16 January.")[0].ends_with(
    "3:00 pm | Saturday is the weekend in Tel Aviv. | Saturday is the weekend in Denver."
  )
}

test "a range that doesn't go forward, or has a time of day, is flagged and left" {
  (body, reason) = each(
    ("I'm away 30-2 February.", "The second day of this range isn't after the first."),
    ("I'm free 12-14 January at 4 pm.", "A range of days can't have a time of day. Give each day."),
  )
  expect shown(body) == [reason] and rewritten(body) == body
}

test "hours beside a date aren't a range of days" {
  expect shown("12 January 2-4 pm") == shown("12 January from 2 pm to 4 pm")
  expect shown("January 12 - 4 pm") == shown("12 January at 4 pm")
}

// The ways to write two days of one month. A and B are the days, J joins them and M is the month.
const day_pairs: List<Str> = ["AJB M", "M AJB", "the AthJthe Bth of M", "M AthJBth"]
const range_joiners: List<Str> = ["-", "–", " - ", " to "]
const leads: List<Str> = ["I'm away", "I'm away from", "Look at", "Around", "Book it by"]

fn two_days(form: Str, first: Int, joiner: Str, last: Int, month: Str) -> Text {
  form.replace("A", "{first}").replace("B", "{last}").replace("J", joiner).replace("M", month)
}

test "a range has the two dates that its month and year give, or is flagged" (
  drawn: (u8, u8, u8),
  numbers: (u8, u8, u8),
  year: u8,
) {
  (first, last, month) = (numbers.0 % 31 + 1, numbers.1 % 31 + 1, numbers.2 % 12 + 1)
  full_year = 2026 + Int(year % 4)
  name = calendar.months[month - 1]
  range = two_days(pick(day_pairs, drawn.0), first, pick(range_joiners, drawn.1), last, name)
  lead = pick(leads, drawn.2)
  body = "{lead} {range} {full_year}."
  expect phrases_in(body) == ["{range} {full_year}"]

  ends = (calendar.day_of(full_year, month, first), calendar.day_of(full_year, month, last))
  if ends is (some(start), some(end)) and start < end {
    expect rewritten(body) == "{lead} {calendar.long_date(start)} to {calendar.long_date(end)}."
    alone = [first, last].flat_map(day => meanings_in("{day} {name} {full_year}")[0].warnings)
    expect meanings_in(body).map(meaning => meaning.warnings) == [alone]
  } else {
    expect open(body).mentions()[0].outcome is :trouble(_) and rewritten(body) == body
  }
}

test "however two days are joined, a rewrite leaves no piece of them behind" (
  drawn: (u8, u8, u8, u8),
  first: u8,
  length: u8,
) {
  form = pick(day_pairs + ["the AthJBth", "A MJB", "1/AJB", "the day after M AJB"], drawn.0)
  others: List<Str> = ["—", "/", " through ", " thru ", " or ", " and ", " & ", ", and "]
  start = first % 20 + 1
  pair =
    two_days(form, start, pick(range_joiners + others, drawn.1), start + length % 8 + 1, "March")
  body = "{pick(leads, drawn.2)} {pair}{pick([".", " for work.", " at 4 pm."], drawn.3)}"

  // In "13/14 March", no date is read, so there's none to rewrite.
  if phrases_in(body).all(words => words == "at 4 pm") { return }

  after = rewritten(body, choice: 0)
  expect after == body or loose_numbers(after).is_empty()
}

test "a clock after a range belongs to both ends" {
  expect rewritten("12-14 January your time")
    == "Tuesday 12 January 2027 Denver time to Thursday 14 January 2027 Denver time"
}

test "a time with no day is a guess at either end of a range" {
  all = shown("Call on 12-14 January (4 pm).", 1)
  expect all.map(each => each[..19]) == ["Tel Aviv Tue 12 Jan", "Tel Aviv Thu 14 Jan"]
  expect all.all(each => each.ends_with("so check the date."))
}

test "a date isn't rewritten if a piece of it wasn't read" {
  body = each(
    "12-Jan-27",
    "12/14 January",
    "12 & 14 January",
    "January 12, 14, 16",
    "12-14 and 19-21 January",
    "4 pm on January 12—14",
  )
  expect rewritten(body, choice: 0) == body
}

test "a number that isn't a piece of the date doesn't stop its rewrite" {
  (before, after) = each(
    ("Option 1, ", "."),
    ("Invoice 45 - ", " - 9 to 5"),
    ("$10 or ", " to 15 customers"),
    ("By ", ", 20 staff will sign"),
    ("Room 4\n- ", "\n- 14"),
    ("", " or 14 January"),
  )
  expect rewritten("{before}12 January{after}") == "{before}Tuesday 12 January 2027{after}"
  expect rewritten("12 January at 4 pm or 14").ends_with("Denver time) or 14")
}

test "a listed day is offered at the time that follows it, and as the whole day" {
  body = "Could we do Monday or Tuesday at 8 am?"
  expect shown(body) == [
    "Tel Aviv Mon 11 Jan 2027 8:00 am UTC+2 | Denver Sun 10 Jan 2027 11:00 pm UTC-7"
      + " | Sunday is the weekend in Denver."
      + not_denver_hours,
    shown("Monday")[0],
  ]
  expect shown(body, 1) == shown("Tuesday at 8 am")
  expect rewritten(body) == body
}

test "a listed day takes the clock too, and choosing the whole day settles it" {
  body = "Could we do 4 pm your time on Tuesday or Wednesday?"
  expect shown(body, 1) == [
    "Tel Aviv Thu 14 Jan 2027 1:00 am UTC+2 | Denver Wed 13 Jan 2027 4:00 pm UTC-7"
      + " | Read as Denver time."
      + not_tel_aviv_hours,
    shown("Wednesday")[0],
  ]

  chosen = rewritten(body, 1, 1)
  expect chosen == "Could we do 4 pm your time on Tuesday or Wednesday 13 January 2027 (any time)?"
  expect shown(chosen, 1) == shown("Wednesday") and rewritten(chosen, 1) == chosen
}

// A day in a list, with what joins it to the one before and any time that it has.
data Item { joiner: u8, day: u8, time: u8?, clock: u8, is_time_first: Bool }
type Items = List<Item> where 1 <= it.size <= 4

// After a comma, a date or a weekday may be more of the day before it, and none of these is.
const listed_days: List<Str> = [
  "Monday",
  "next Sunday",
  "Friday 26 March",
  "Sunday 14 March",
  "Sunday 7 November 2027",
  "Tuesday 13 January",
]

fn Item.time_words(self) -> Text? {
  clock = pick(["", "", " your time", " EST", " London time"], @clock)
  "{pick(times, try @time)}{clock}"
}

fn Item.words(self) -> Text {
  day = pick(listed_days, @day)
  time = @time_words() else return day
  if @is_time_first { "{time} on {day}" } else { "{day} {time}" }
}

test "a listed day means what it would alone, and with its nearest times written beside it" (
  items: Items,
  choice: u8,
) {
  var list = items[0].words()
  for item in items[1..] {
    list.add(pick([" or ", " and ", ", or on ", ", and "], item.joiner) + item.words())
  }

  body = "Could we do {list}?"
  expect phrases_in(body).size == items.size

  // A clock anywhere in a sentence is offered for its other times, so these keep every clock.
  // They keep every day too, for the weeks that a plain weekday may be in.
  others = items.map(item => item.words()).join(" is out; ")
  for index, item in items {
    var alone: List<Text> = [item.words()]
    if item.time is none {
      before = items[..index].filter_map(other => other.time_words()).last()
      after = items[index + 1..].filter_map(other => other.time_words()).first()
      alone.append([before, after].filter_map(time => "{item.words()} {try time}"))
    }

    all = meanings_in(body, index)
    expect are_alike(all, alone.flat_map(words => meanings_in("{words} is good; {others}")))
    if item.time is none {
      again = meanings_in(rewritten(body, index, choice % all.size), index)
      when = all[choice % all.size].when
      expect again.size == 1
        and (again[0].when == when or (when is :stretch(start, _) and again[0].when == :at(start)))
    }
  }
}

// Returns how many meanings each phrase has.
fn counts(body: Str) -> List<Size> {
  List.filled_by(phrases_in(body).size, index => meanings_in(body, index).size)
}

test counts {
  "Monday, Tuesday, or Wednesday at 8 am"             => [2, 2, 1]
  "Monday at 8 am, Tuesday, Wednesday at 9 am"        => [1, 3, 1]
  "Monday at 8 am, Tuesday, Wednesday at 8 am"        => [1, 2, 1]
  "Monday and/or maybe Tuesday at 8 am"               => [2, 1]
  "Monday at 8 am (or Tuesday)"                       => [1, 2]
  "Monday at 8 am or 9 am, or Tuesday"                => [1, 2, 2]
  "Monday or before 4 pm on Tuesday"                  => [2, 1]
  "Monday or Tuesday evening at 8"                    => [2, 1]
  "Monday or Tuesday at 8 am. All times are Eastern." => [3, 2]
  "Monday your time or Tuesday at 8 am my time"       => [3, 1]
  "Monday, Tuesday (any time) or Wednesday at 8 am"   => [2, 1, 1]
  "Monday is out, and Tuesday at 8 am is fine"        => [1, 1]
  "Monday to Tuesday at 8 am"                         => [1, 1]
  "Monday? Or Tuesday at 8 am?"                       => [1, 1]
}

test "a shared time is flagged whenever a written one would be" {
  expect shown("Monday or Tuesday at 8 am Lisbon time") == ["Lisbon time isn't in the table."]
  expect shown("Monday or Tuesday at 8 am in Lisbon")[..1] == shown("Monday at 8 am in Lisbon")
  expect shown("9 March or 16 March at 4 pm (8 am your time)")[..2]
    == shown("9 March at 4 pm (8 am your time)")
}

test "a shared time keeps a word such as before" {
  body = "Monday before 4 pm, Tuesday or Wednesday after 4 pm"
  expect shown(body, 1)[0].ends_with(`Read as "before" that time.` + not_denver_hours)
  expect rewritten(body, 1, 0).contains("Tuesday 12 January 2027 before 4:00 pm Tel Aviv time")
  expect rewritten(body, 1, 1).contains("Tuesday 12 January 2027 after 4:00 pm Tel Aviv time")
}

test "rewriting the day that has the time leaves the other's meanings" {
  body = "Monday or Tuesday at 8 am"
  [timed, whole] = shown(body)[..] else panic("not two meanings")
  expect shown(rewritten(body, 1)) == [timed, shown("Monday at 11 pm your time")[0], whole]
}

test "(any time) comes after the part of the day and the clock" {
  expect rewritten("Monday evening MT or Tuesday at 8 pm MT", choice: 1)
    == "Monday 11 January 2027 in the evening Denver time (any time) or Tuesday at 8 pm MT"
}

test "a range in a list takes no time, before or after it's rewritten" {
  body = "Monday at 8 am, or 12-14 January, or Friday at 9 am"
  after = rewritten(body, 1)
  expect after
    == body.replace("12-14 January", "Tuesday 12 January 2027 to Thursday 14 January 2027")

  // Friday is the 8th, or in the range's week.
  expect counts(body) == [1, 1, 2] and counts(after) == [1, 1, 1, 2]
}

test "a day that's rewritten doesn't become a range with the date before it" {
  expect rewritten("the 12th to the 14th", 1) == "the 12th to Thursday 14 January 2027"
}

test "a count after a date isn't its year" {
  expect rewritten("On 12 January 1500 units ship.")
    == "On Tuesday 12 January 2027 1500 units ship."
}

test "a date isn't rewritten beside a short year that wasn't read" {
  expect rewritten("Due 12 Jan 28.") == "Due 12 Jan 28."
}

test "whatever number follows a date, a rewrite keeps a count and strands no year" (
  drawn: (u8, u8, u8),
  number: u8,
) {
  date = pick(["12 January", "January 12", "Jan. 12th"], drawn.0)
  joiner = pick([" ", ", "], drawn.1)
  count =
    "{joiner}{1000 + Int(number) * 25} {pick(["units", "people", "new seats"], drawn.2)} ship."

  // A count such as 2025 can't be told from a year.
  if not 2000 < 1000 + Int(number) * 25 < 2100 {
    expect rewritten(date + count, choice: 0) == "Tuesday 12 January 2027{count}"
  }

  body = "{date}{joiner}{25 + number % 75}."
  expect rewritten(body) == body
  expect rewritten("{date}{joiner}2028 deadlines") == "Wednesday 12 January 2028 deadlines"
}

test "a timestamp keeps its pm" {
  expect shown("2027-01-12T4:00pm") == shown("Tuesday at 4 pm")
}
