// A plain weekday, in a sentence that has other days.
import ./calendar
import ./editing { meanings_in, rewritten }

const monday = "2027-01-04"

// Returns the date of each meaning of one phrase, on the writer's calendar.
fn dates_in(body: Str, phrase: Size, date: Str) -> List<Text> {
  meanings_in(body, phrase, date).map(meaning => match meaning.when {
    :whole_day(whole) | :day_range(whole, _) => "{calendar.date_of(whole.day)}"
    :at(at) | :stretch(at, _) => "{calendar.date_of(at.writer.day)}"
  })
}

test "a plain weekday is also offered in the week of the other choice" {
  body = "Is Tuesday or Wednesday next week good?"
  after = rewritten(body, 1, date: monday)
  expect after == "Is Tuesday or Wednesday 13 January 2027 good?"
  expect dates_in(each(body, after), 0, monday) == ["2027-01-05", "2027-01-12"]
  expect dates_in("Is next Tuesday or Wednesday good?", 1, monday) == ["2027-01-06", "2027-01-13"]
}

test "the other day needn't be in a list with it" {
  expect dates_in("I'm away Monday 18 January, so how about Tuesday at 5 pm?", 1, monday)
    == ["2027-01-05", "2027-01-19"]
}

test "another plain weekday adds nothing, and no day is added before the letter's date" {
  expect dates_in("Is Tuesday or Wednesday good?", each(0, 1), monday).size == 1
  expect dates_in("Is Friday or Tuesday good?", each(0, 1), "2027-01-07").size == 1
  expect dates_in("I can't do today, so how about Tuesday?", 1, "2027-01-07") == ["2027-01-12"]
}
