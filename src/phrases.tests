import ./editing { shown }
import ./samples
import ./tokens

// Returns the phrase at the start of `text`, and its words.
fn read_text(text: Str) -> (Phrase, Text)? {
  all = tokens.tokenize(text)
  table = places.built_in()
  var words = Words.new(all, 0)
  phrase = try read(edit words, Setting { table, parties: samples.tel_aviv_to_denver() })
  (phrase, text[..all[words.at - 1].end])
}

test "a day and a time join in either order" {
  text = each(
    "next Tuesday at 4 pm",
    "Tue. 4pm",
    "Tuesday, 12 January 2027, 16:00 UTC",
    "tomorrow @ 4",
    "Tuesday evening at about 8 your time",
    "tonight at 11",
    "Tuesday at 4 Denver time",
    "Tuesday between 2 and 4",
    "2027-01-12T16:00-07:00",
    "2027-01-12T16:00:00Z",
    "4 p.m. Tuesday",
    "at 4 on Tuesday",
    "4 pm EST, 12 January",
    "4 pm on Tuesday, Denver time",
    "at 9 this evening",
    "from 2 to 4 tomorrow",
    "Tuesday week at 4pm",
    "Jan 12 '28, 1600 hrs",
    "Tuesday\nat 4 pm",
  )
  some((phrase, words)) = read_text("{text}? Thanks.") else panic("no phrase")
  expect words == text and phrase.day is not none and phrase.time is not none
}

test "the word between the day and the time is kept" {
  expect read_text("Friday before 4 pm")?.0.link == "before"
  expect read_text("at around 4 pm")?.0.link == "at around"
}

test "a phrase stops before what belongs to another" {
  (text, words) = each(
    ("Monday until 4 pm Friday", "Monday"),
    ("Monday 9 am to 5 pm Friday", "Monday 9 am"),
    ("4 pm, Tuesday at 5 pm", "4 pm"),
    ("9am Monday, 10am Tuesday", "9am Monday"),
    ("4 pm\nWednesday:", "4 pm"),
    ("3 pm\n- 4 pm", "3 pm"),
    ("Tuesday at 4 stores", "Tuesday"),
    ("4 pm in Denver", "4 pm"),
    ("Tuesday at 4 pm, 13 January at 5 pm", "Tuesday at 4 pm"),
  )
  expect read_text(text)?.1 == words
}

test "the dot of p.m. is left if it may end the sentence" {
  expect read_text("4 p.m. Then we eat.")?.1 == "4 p.m"
  expect read_text("4 p.m. suits me")?.1 == "4 p.m."
}

test "numbers alone aren't a phrase" {
  expect read_text(each("from 2 to 4", "between 3 and 5 people", "from 4", "4")) is none
}

test "a timestamp keeps its pm" {
  expect shown("2027-01-12T4:00pm") == shown("Tuesday at 4 pm")
}
