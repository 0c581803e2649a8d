// Days that are listed with a date and share its month, as in "January 11 or 12".
import ./editing { meanings_in, phrases_in, refusal, rewritten, shown }

test "a day that shares its month is a phrase of its own, and shares its time" {
  (body, phrases) = each(
    ("I'm free January 11 or 12 at 8 am.", ["January 11", "12 at 8 am"]),
    ("I'm free 11 or 12 January at 8 am.", ["11", "12 January at 8 am"]),
    ("I'm free on the 11th or 12th at 8 am.", ["the 11th", "12th at 8 am"]),
  )
  expect phrases_in(body) == phrases[..].map(words => "{words}")
  expect shown(body) == [
    "Tel Aviv Mon 11 Jan 2027 8:00 am UTC+2 | Denver Sun 10 Jan 2027 11:00 pm UTC-7"
      + " | Sunday is the weekend in Denver.",
    shown("11 January")[0],
  ]
  expect shown(body, 1)
    == ["Tel Aviv Tue 12 Jan 2027 8:00 am UTC+2 | Denver Mon 11 Jan 2027 11:00 pm UTC-7"]
}

test "a date is rewritten only after the day that's read through it" {
  body = "I'm free January 11 or 12 at 8 am."
  expect refusal(body, 0).contains(`"12 at 8 am"`)

  twelfth = "Tuesday 12 January 2027 at 8:00 am Tel Aviv time "
    + "(Monday 11 January 2027 at 11:00 pm Denver time)"
  settled = rewritten(body, 1)
  expect settled == "I'm free January 11 or {twelfth}."
  expect rewritten(settled, choice: meanings_in(settled).size - 1)
    == "I'm free Monday 11 January 2027 (any time) or {twelfth}."
}

test "each day of a longer list gets a day's warnings" {
  body = "I'm free January 11, 12 and 16."
  expect phrases_in(body) == ["January 11", "12", "16"]
  expect shown(body, 2)[0].ends_with(
    "3:00 pm | Saturday is the weekend in Tel Aviv. | Saturday is the weekend in Denver."
  )
}

test "a number that doesn't rise is flagged" {
  (body, phrase) = each(("I'm free January 30 or 2.", 1), ("I'm free 30 or 2 February.", 0))
  expect phrases_in(body).size == 2
  expect shown(body, phrase) == ["The days in this list don't rise. Give this one its month."]
  expect rewritten(body, each(0, 1), 0) == body
}

test "a count, or a number that only a comma joins, isn't a day" {
  body = each("We ship January 12 and 15 customers are waiting.", "It's in Room 4, 12 January.")
  expect phrases_in(body).size == 1 and shown(body) == shown("12 January")
}
