// A day with a clock and no time, as in "Tuesday evening your time".
import ./editing { meanings_in, phrases_in, pick, rewritten, shown }
import ./wordings { clock_names, days }

test "a day that's followed by a clock is that clock's day" {
  body = "Let's talk Tuesday evening your time."
  expect shown(body) == [
    "Tel Aviv Tue 12 Jan 2027 9:00 am UTC+2 to Wed 13 Jan 2027 9:00 am"
      + " | Denver Tue 12 Jan 2027, the whole day | Read as Denver time.",
  ]
  expect rewritten(body) == "Let's talk Tuesday 12 January 2027 in the evening Denver time."
}

test "a day on a clock that isn't in the table is flagged" {
  body = "Let's talk Tuesday Lisbon time."
  expect shown(body) == ["Lisbon time isn't in the table."] and rewritten(body) == body
}

test "a day's rewrite takes in its clock, and has just the meaning that was chosen" (
  drawn: (u8, u8, u8, u8),
  choice: u8,
) {
  part = pick(["", " evening", " in the morning", " at night"], drawn.1)
  clock =
    pick([" #", ", #", " (#)", " in #"], drawn.2).replace("#", pick(clock_names[1..], drawn.3))
  phrase = "{pick(days, drawn.0)}{part}{clock}"
  body = "Let's talk {phrase}."
  expect phrases_in(body) == [phrase]

  all = meanings_in(body)
  index = choice % all.size
  again = meanings_in(rewritten(body, choice: index))
  expect again.size == 1 and again[0].when == all[index].when and again[0].clock is not none
}

test "a day is offered on each clock that a name may stand for" {
  expect rewritten("Tuesday {each("MT", "MST")}") == "Tuesday 12 January 2027 Denver time"
  expect rewritten("Tuesday local time", choice: 0) == "Tuesday 12 January 2027 Tel Aviv time"
  expect rewritten("Tuesday local time", choice: 1) == "Tuesday 12 January 2027 Denver time"
  expect rewritten("1 July EST", choice: 0) == "Thursday 1 July 2027 New York time"
  expect rewritten("1 July EST", choice: 1) == "Thursday 1 July 2027 UTC-5"
  expect shown("1 July EST")[1].ends_with("New York isn't on UTC-5 at that time.")
  expect shown("1 June 2040 your time") == ["The table of clock changes doesn't cover that day."]
}

test "what may not be a clock isn't part of the day before it" {
  rest = each(
    " Denver will call",
    " in Denver",
    ", my time is short",
    " our side will sign",
    " UK banks shut",
    " +1303 555 0100",
    ", NOT later",
    " (any time but lunch)",
  )
  expect rewritten("On Tuesday{rest}.") == "On Tuesday 12 January 2027{rest}."
}

test "a day before a clock isn't taken for part of the clock's name" {
  expect shown("Monday, Tuesday Denver time") == shown("Monday")
  expect shown("4 pm Tuesday Denver time") == shown("Tuesday at 4 pm Denver time")
}

test "a day on a clock, in brackets after a time, is a phrase of its own" {
  expect phrases_in("Wednesday at 1 am (Tuesday your time)")
    == ["Wednesday at 1 am", "Tuesday your time"]
}
