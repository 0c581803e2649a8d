// Sentences about the past.
import ./editing { shown }

test "a call that I missed may have been last week" {
  expect shown("Sorry I missed you on Wednesday.") == shown("13 January") + shown("6 January 2027")
}

test "each past-tense word offers what was does, on either side of any day" {
  body = each("We # it on DAY.", "DAY is when we # it.")
    .replace("DAY", each("Monday at 5 pm", "1 March", "the 12th"))
  expect shown(body.replace("#", "was")).size == 2
  expect shown(body.replace("#", each("missed", "received", "emailed", "began", "Received")))
    == shown(body.replace("#", "was"))
}
