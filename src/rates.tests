// Rates such as "twice a week", whose "a week" isn't a count of days.
import ./editing { after_keys, open, shown }

const vague = "It isn't clear which day this is. Give a date."

fn written_out(body: Str) -> Text { after_keys(open(body), "\x07").0 }

test "a rate keeps its words, and shows the day that it starts" {
  rate = each("twice a week", "three times a day")
  expect written_out("We'll meet {rate} from Monday.")
    == "We'll meet {rate} from Monday 11 January 2027."
}

test "a price by the day, and a weekly day, are flagged" {
  body = each("The fee is $50 a day from Monday.", "We meet once a week on Tuesday.")
  expect shown(body) == [vague] and written_out(body) == body
}

test "a week is still counted where it's no rate" {
  expect shown("It ships a week from Monday.") == shown("18 January")
  expect shown("It ships a week on Tuesday.") == shown("19 January")
}
