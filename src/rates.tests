// Rates such as "twice a week", whose "a week" isn't a count of days.
import ./editing { open, phrases_in, shown, vague, written_out }

test "a rate keeps its words, and shows the day that it starts" {
  rate = each("twice a week", "three times a day")
  expect written_out("We'll meet {rate} from Monday.")
    == "We'll meet {rate} from Monday 11 January 2027."
}

test "a price by the day, and a weekly day, are flagged" {
  body = each("The fee is $50 a day from Monday.", "We meet once a week on Tuesday.")
  expect shown(body) == [vague] and written_out(body) == body
}

test "a week is still counted where it's no rate" {
  expect shown("It ships a week from Monday.") == shown("18 January")
  expect shown("It ships a week on Tuesday.") == shown("19 January")
}

const amounts: List<Str> = [
  "once", "Twice", "3 times", "several times", "a couple of times", "many times", "two days",
  "one day", "2.5 hours", "an hour", "a dollar", "30 minutes", "$50", "€1,500.50", "$2k", "10%",
  "50€", "fifty dollars", "12000 units", "three video calls", "twice\n", "$50\n",
]

test "a rate by the day or week is read as one by the month is" {
  body =
    "Try {each(amounts)} a month {each("from", "after", "before")} {each("Monday", "3/4 at 5 pm")}."
  for unit in ["day", "week", "fortnight", "working day"] {
    other = body.replace("month", unit)
    expect shown(other) == shown(body)
      and written_out(other) == written_out(body).replace("month", unit)
  }
}

test "a day that comes round every week is flagged" {
  expect shown("Try {each(amounts)} a {each("week", "fortnight")} on{each(" ", "\n")}Tuesday.")
    == [vague]
}

test "so is any other count that may be a rate" {
  words = each(
    "once a week, on Tuesday at 5 pm",
    "twice per week on Tuesday",
    "every two weeks from Monday",
    "once every 2 weeks on Tuesday",
    "the times a week from Monday",
    "$50 a day from now",
  )
  expect open("Try {words}.").mentions().map(each => each.outcome) == [:trouble(:vague)]
}

// Flagging everything would pass the tests above.
test "a count that follows a time, a date or a plain noun is still a count" {
  before =
    each("at 5 pm", "at 17:00", "at 5 pm Denver time", "20 January, or", "a call", "room 4,", "1.")
  body = "Try {before} a week from Monday."
  last = open(body).mentions().size - 1
  expect shown(body, last) == shown("Try {before} 18 January.", last)
  expect shown("I rang twice a week ago.") == shown("31 December 2026")
  expect shown("Take it twice a day on Tuesday.") == shown("Tuesday")
}

test "a year is a rate after twice, and a week after thrice" {
  body = "We meet {each("thrice a week", "twice a year")} from Monday."
  expect phrases_in(body) == ["Monday"] and shown(body) == shown("11 January")
}

test "a month after thrice is flagged" {
  body = "We meet thrice a month from Monday."
  expect phrases_in(body) == ["a month from Monday"] and shown(body) == [vague]
}

test "a number and a noun or two pass for an amount" {
  body = "{each("Q1 starts", "We pay 20 pounds")} a week from Monday."
  expect phrases_in(body) == ["a week from Monday"] and shown(body) == [vague]
  expect written_out(body) == body
}
