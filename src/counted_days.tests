// Days that are named by way of another, as in "a week tomorrow", of which a part is a day too.
import ./calendar
import ./editing { open, pick, refusal, rewritten, shown, vague }
import ./samples { thursday }

const no_such_date = "There's no such date."
const length_note = "Read as a length of time that starts then."

test "a day isn't mistaken for the simpler one inside it" {
  expect shown("Day after tomorrow at 4 pm?") == shown("Saturday at 4 pm")
  expect shown(each("twenty-one days from now", "a week tomorrow", "Tuesday next month")) == [vague]
}

test "nor is it counted by a part of its count, or from a part of its day" {
  expect shown(each("thirteen weeks and 3 days from now", "a week from Tuesday week")) == [vague]
  expect open("thirteen days after tomorrow week at 4 pm").mentions().size == 1
}

test "a count of months or years from a date isn't shown as that date" {
  body = each(
    "Payment is due a month from 12 January.",
    "Give notice two months before 12 June.",
    "The trial runs for a year from next Friday.",
  )
  expect shown(body) == [vague] and refusal(body, 0) == "Not rewritten. {vague}"
}

test "a date that a length starts on, or is near, is still shown" {
  expect rewritten("The trial runs for a month starting 12 January.")
    == "The trial runs for a month starting Tuesday 12 January 2027."
  expect shown("Pay within 30 days of 12 January.") == shown("12 January")
}

test "a rewrite leaves no piece of a count behind" {
  expect rewritten("Call in 3 days' time.") == "Call on Sunday 10 January 2027."
}

// Checks that the sentence has one phrase, which is flagged or else is only on this day.
fn expect_day_or_flag(words: Str, day: Int?, has_time: Bool) {
  time = if has_time { " at 4 pm" } else { "" }
  body = "Try {words}{time}."
  expect open(body).mentions().size == 1
  if shown(body) == [vague] { return }

  date =
    calendar.long_date(calendar.Day.of(day else panic("{body} isn't flagged")) else panic("no day"))
  expect rewritten(body).replace("Try on", "Try") == rewritten("Try {date}{time}.")
}

// A count that's none isn't exact.
const counts: List<(Str, Int?)> = [
  ("a", 1),
  ("two", 2),
  ("15", 15),
  ("thirteen", 13),
  ("thirty", 30),
  ("twenty-one", 21),
  ("forty five", 45),
  ("a hundred", 100),
  ("a few", none),
  ("a couple of", none),
  ("2-3", none),
  ("2 or 3", none),
  ("1.5", none),
  ("two and a half", none),
]

// N is the count. Each has the day that it's counted from, and the days in each step.
const wordings: List<(Str, Int, Int)> = [
  ("N days from now", 0, 1),
  ("N days from today", 0, 1),
  ("N days after Tuesday", 5, 1),
  ("N days before 1 June", 145, -1),
  ("N weeks from tomorrow", 1, 7),
  ("N weeks on Friday", 1, 7),
  ("N weeks today", 0, 7),
  ("N weeks next Tuesday", 5, 7),
  ("N weeks and 3 days from now", 3, 7),
  ("N weeks and two days before 1 June", 143, -7),
  ("N weeks and a day ago", -1, -7),
  ("a month and N days from today", 31, 1),
  ("N weeks from Tuesday week", 12, 7),
  ("N days after tomorrow week", 8, 1),
  ("N days before Tuesday fortnight", 19, -1),
  ("N days after Tuesday before last", -9, 1),
]

test "a day that's counted from another is the right one, or is flagged" (
  drawn: (u8, u8),
  has_time: Bool,
) {
  (words, count) = counts[drawn.0 % counts.size]
  (wording, from, step) = wordings[drawn.1 % wordings.size]
  expect_day_or_flag(
    wording.replace("N", words),
    count.map(n => thursday + from + n * step),
    has_time,
  )
}

const other_wordings: List<(Str, Int?)> = [
  ("day before yesterday", -2),
  ("tomorrow week", 8),
  ("Tuesday fortnight", 19),
  ("in two weeks and 3 days", 17),
  ("in a week's time", 7),
  ("Tuesday in two weeks' time", 12),
  ("a year ago today", -365),
  ("Tuesday before last", -9),
  ("the week after next on Tuesday", 12),
  ("the 2nd Tuesday of February", 33),
  ("the last Friday of 2027", 358),
  ("the first Monday after 20 January", 18),
  ("Wednesday the twentieth", 13),
  ("Good Friday", 78),
  ("Friday after Christmas", none),
  ("Tuesday next year", none),
  ("next month, on Tuesday", none),
]

test "so is a day that other words move" {
  (words, ahead) = other_wordings[each(0..other_wordings.size)]
  expect_day_or_flag(words, ahead.map(days => thursday + days), each(false, true))
}

const long_units: List<Str> = [
  "month", "months", "year", "years", "calendar months", "full years", "months' time", "year or so",
  "month or two", "year and a half", "years and 2 months", "months and 3 days",
]

const any_days: List<Str> = [
  "today",
  "yesterday",
  "tonight",
  "last night",
  "this evening",
  "Friday",
  "next Friday",
  "Friday morning",
  "Friday of next week",
  "Tuesday week",
  "the Tuesday after next",
  "12 January",
  "Jan. 12th, 2027",
  "Friday 12 February",
  "Friday, the 15th",
  "the 12th",
  "the January 12",
  "3/4",
  "2027-06-12",
  "31 April",
  "12-14 January",
  "11 or 12 January",
  "10, 11, or 12 January",
  "the day after tomorrow",
  "two weeks from Monday",
  "Good Friday",
  "12 January your time",
]

test "a count of months or years from any day is flagged" (
  drawn: (u8, u8, u8, u8),
  has_time: Bool,
) {
  length = "{counts[drawn.0 % counts.size].0} {pick(long_units, drawn.1)}"
  link = pick(["from ", "after ", "before ", "from\n"], drawn.2)
  time = if has_time { " at 4 pm" } else { "" }
  for day in any_days {
    body = "{pick(["Try", "Try for", "Try in"], drawn.3)} {length} {link}{day}{time}."

    // A time after a day's clock is a phrase of its own, with or without a count.
    phrases = if has_time and day.ends_with("your time") { 2 } else { 1 }
    expect open(body).mentions().map(each => each.outcome) == List.filled(phrases, :trouble(:vague))
  }
}

test "no count is shown as the day that it's counted from" {
  length = each("a month", "two years", "a week", "thirteen days")
  link = each("from ", "before\n")
  for day in any_days {
    all = shown("Try {length} {link}{day}.")
    expect all == [vague] or all == [no_such_date] or all != shown("Try {day}.")
  }
}

// Flagging everything would pass the tests above.
test "words that don't move a day leave it alone" {
  (before, after) = each(
    ("Any day after ", "."),
    ("I'm out all day ", "."),
    ("It sounds good ", "."),
    ("We have two days on ", "."),
    ("It takes 2 weeks\n", "."),
    ("", " after Dana leaves."),
    ("", " is the last."),
    ("On ", " the first shipment leaves."),
    ("", " of 2000 people."),
    ("We work 5 days a week ", "."),
    ("We meet twice a month from ", "."),
    ("It took a month, and from ", " it's live."),
    ("It's for a year starting ", "."),
  )
  day = each("tomorrow", "Tuesday")
  expect shown("{before}{day}{after}") == shown(day)
}

test "a rewrite keeps a time that isn't part of the count" {
  expect rewritten("In 3 days time zones change.") == "On Sunday 10 January 2027 time zones change."
}

test "a length of time that starts on a day isn't settled as the day that it ends" {
  expect shown("I'm away for two weeks from Monday.")
    == [shown("25 January")[0], "{shown("11 January")[0]} | {length_note}"]
}

test "no count after for is settled as a day" (drawn: (u8, u8)) {
  (wording, _, _) = wordings[drawn.1 % wordings.size]
  if not wording.contains(" from ") { return }
  words = wording.replace("N", counts[drawn.0 % counts.size].0)
  all = shown("I'm away for {words}.")
  expect if shown(words) == [vague] { all == [vague] } else { all.size == 2 }
}

test "a day that's counted to after for is offered, and so is a length of time" {
  body = "The kickoff is set for a week from Tuesday at 4 pm."
  expect shown(body).size == 2 and rewritten(body) == body
  expect rewritten(body, choice: 0)
    == "The kickoff is set for Tuesday 19 January 2027 at 4:00 pm Tel Aviv time "
      + "(Tuesday 19 January 2027 at 7:00 am Denver time)."
  expect rewritten("I'm away for two weeks from Monday.", choice: 1)
    == "I'm away for two weeks starting Monday 11 January 2027."
}

// Returns the body after each choice that Ctrl-R offers for its first phrase.
fn rewrites(body: Str) -> List<Text> {
  List.filled_by(open(body).mentions()[0].meanings().size, index => rewritten(body, choice: index))
}

const units: List<Str> = ["days", "weeks", "weeks and 3 days", "working days", "months"]

// A week after one meaning of "Thursday" or "next Friday" is its other meaning.
const starts: List<Str> = [
  "now", "tomorrow", "Monday", "Thursday", "next Friday", "3/4", "Tuesday 13 January", "31 April",
  "12-14 January",
]

const endings: List<Str> = [
  "",
  " evening",
  " your time",
  " at 4 pm",
  " before 9",
  " 8-10 am",
  " at 4 pm (7 am your time)",
]

test "after for, a count means what it does without, or a length that starts on its day" (
  drawn: (u8, u8, u8, u8),
) {
  length = "{counts[drawn.0 % counts.size].0} {pick(units, drawn.1)}"
  (start, ending) = (pick(starts, drawn.2), pick(endings, drawn.3))
  plain = "Try {length} from {start}{ending}."
  body = plain.replace("Try", "Try for")

  // "Two months from now" names no day, so only its time is read, with or without for.
  is_read = open(plain).mentions().first() is some(first) and first.outcome is :meanings(_)
  if not is_read or (length.ends_with("months") and start == "now") {
    expect open(body).mentions().map(each => (each.words, each.outcome))
      == open(plain).mentions().map(each => (each.words, each.outcome))
    return
  }

  from = "Try {start.replace("now", "today")}{ending}."
  expect rewrites(body)
    == rewrites(plain).map(each => each.replace("Try", "Try for"))
      + rewrites(from).map(each => each.replace("Try", "Try for {length} starting"))

  // Each has the times and the warnings that it would have by itself.
  expect shown(body).map(each => each.replace(" | {length_note}", "")) == shown(plain) + shown(from)
  for index, each in shown(body) {
    expect each.contains(length_note) == (index >= shown(plain).size)
  }
}

test "a length that may not start on the day inside its words stays flagged" {
  expect shown("For a week from Tuesday {each("week", "next month", "fortnight")}.") == [vague]
}

test "a length keeps its count as it's written" {
  expect rewritten("For A Fortnight from now.", choice: 1)
    == "For A Fortnight starting Thursday 7 January 2027."
}

test "a length is offered at a time from its list" {
  expect rewrites("For a week from Tuesday or 1 June at 4 pm").map(each => each.cut_text(" Tel").0)
    == [
      "For Tuesday 19 January 2027 at 4:00 pm",
      "For Tuesday 19 January 2027 (any time) or 1 June at 4 pm",
      "For a week starting Tuesday 12 January 2027 at 4:00 pm",
      "For a week starting Tuesday 12 January 2027 (any time) or 1 June at 4 pm",
    ]
}

test "other phrases go by both days, and don't take the count" {
  expect shown("For a week from Tuesday at 4 pm or 5 pm", 1)
    == shown("19 January at 5 pm") + shown("12 January at 5 pm")
  expect shown("Away for two weeks from Monday, but call on Friday.", 1)
    == ["8", "15", "29"].flat_map(day => shown("{day} January"))
}

test "a month from a time on a date isn't shown as that date" {
  expect shown("A month from 4 pm on 12 January") == [vague]
  expect open("A month from 4 pm (7 am your time) on Good Friday").mentions().size == 1
}

const times_first: List<Str> = [
  "4 pm",
  "4 p.m.",
  "noon",
  "4",
  "16:30 UTC+2",
  "half past four",
  "about 4 pm",
  "4 pm your time",
  "2-4 pm",
  "4 in the afternoon",
  "4 pm (7 am your time)",
]

test "a count of months, or what may be a rate, is flagged with any time before its day" (
  drawn: (u8, u8, u8, u8),
  is_rate: Bool,
) {
  months = "{counts[drawn.0 % counts.size].0} {pick(long_units, drawn.1)}"
  lead = "{if is_rate { "$50 a day" } else { months }} {pick(["from", "after", "before"], drawn.2)}"
  for day in any_days {
    for joiner in [" on ", ", "] {
      body = "Try {lead} {pick(times_first, drawn.3)}{joiner}{day}."
      expect (body, open(body).mentions().map(each => each.outcome)) == (body, [:trouble(:vague)])
    }
  }
}

test "a rate still starts at its time" {
  expect shown("Twice a {each("month", "week")} from 4 pm on 12 January")
    == shown("4 pm on 12 January")
}
