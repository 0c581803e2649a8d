import ./tokens

// Returns what's read from the start of `text`, and the text that's left.
fn read_text(text: Str) -> (WrittenDay?, Text) {
  all = tokens.tokenize(text)
  var words = Words.new(all, 0)
  day = read(edit words)
  (day, tokens.key_of(all[words.at..]))
}

fn whole(text: Str) -> WrittenDay {
  (some(day), "") = read_text(text) else panic("{text} isn't just a day")
  day
}

test "weekdays" {
  expect whole(each("Tuesday", "tues", "TUE")).base == :weekday(:tuesday, :plain)
  expect whole("this coming Sat").base == :weekday(:saturday, :coming)
  expect whole(each("last Friday", "this past Friday")).base == :weekday(:friday, :last)
  expect whole(each("Friday of next week", "next week, on Friday")).base == :in_week(:friday, 1)
  expect whole("Friday in two weeks").base == :in_week(:friday, 2)
  expect read_text(each("sat down", "the sun", "next week", "3 days", "in the day")).0 is none
}

test "a day counted from another" {
  expect whole("the day after tomorrow") == WrittenDay { base: :from_today(1), shift: :days(1) }
  expect whole("two weeks ago") == WrittenDay { base: :from_today(0), shift: :days(-14) }
  expect whole(each("in 3 working days", "3 business days from now")).shift == :workdays(3)
  expect whole(each("a week on Friday", "in a week from Friday", "the Friday after next")).shift
    == :days(7)
}

test "a weekday beside a date is kept, to be checked" {
  text = each(
    "Friday 8 January",
    "next Friday, the 8th",
    "Fri. 8/1",
    "8 January (Friday)",
    "tomorrow, Friday",
    "Friday (tomorrow)",
  )
  expect whole(text).weekday == :friday
}

test "a weekday that begins something else is left" {
  expect read_text("today, Friday is better").1 == ", friday is better"
  expect read_text("7 January, Friday 8 January").1 == ", friday 8 january"
  expect read_text("Tuesday, the 3rd floor").1 == ", the 3 rd floor"
}

test "a day that can't be worked out isn't mistaken for a simpler one" {
  text = each(
    "every Tuesday",
    "the following Tuesday",
    "last Friday of March",
    "a month from tomorrow",
    "the next day",
    "the Monday after",
  )
  expect whole(text).base is :vague
}
