import ./places
import ./samples

fn find_in(text: Str) -> List<Found> { find(text, places.built_in(), samples.envelope()) }

fn words_found(text: Str) -> List<Text> {
  find_in(text).map(each => text[each.placed.start..each.placed.end])
}

// Returns the days that the first time without one may borrow.
fn borrowed(text: Str) -> Text {
  first = find_in(text).first_where(each => each.phrase().day is none) else panic("there's none")
  first.days
    .map(each => if each.day.base is :weekday(day, _) { day.name } else { "today" })
    .join(" ")
}

test "phrases are found in ordinary sentences" {
  text = "Hi Zoë — can we talk next Tuesday at 4 pm (7 am your time)? If not, 3/4 or tomorrow."
  expect words_found(text) == ["next Tuesday at 4 pm (7 am your time)", "3/4", "tomorrow"]
}

test "other numbers and words aren't phrases" {
  text = """
    We sat in the sun on the 3rd floor, 24/7, and may march at 4 stores. Version 1.2.2027 of
    example.com/3/4 costs $4.30, ticket #12/1, room B12:30, ratio 1:2, from 2 to 4 seats.
    """
  expect words_found(text) == ["1.2.2027"]
}

test "an offset from UTC isn't a time" {
  expect words_found("All times are UTC+5:30, or GMT-03:30.").is_empty()
}

test "a time with no day takes the one that it's listed with" {
  expect borrowed(each("Monday at 3 pm or 4 pm", "3 pm or 4 pm on Monday", "Monday (4 pm)"))
    == "monday"
  expect borrowed("Monday:\n- 3 pm\nFriday:\n- 4 pm") == "monday friday"
}

test "a time that's by itself may be on a day mentioned, or today" {
  expect borrowed("Call at 4 pm. Friday is out.") == "today"
  expect borrowed("Are you free on Monday? How about 4 pm?") == "monday today"
  expect borrowed("Call at 4 pm if Friday is out.") == "friday today"
}

test "what a sentence says stays in that sentence" {
  [first, second] = find_in("Last week we met in London on Monday. Thanks for your time, 4 pm!")[..]
    else panic("expected two")
  expect first.sentence.is_past_tense and first.sentence.weeks_mentioned == [-1]
  expect first.sentence.clocks.named.known.map(clock => clock.title()) == ["London time"]
  expect second.sentence.clocks.named.known.is_empty()
    and second.sentence.weeks_mentioned.is_empty()
  expect find_in("4 pm in Lisbon")[0].sentence.clocks.named.unknown == ["Lisbon"]
}
