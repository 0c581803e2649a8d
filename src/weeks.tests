// A plain weekday, in a sentence that has other days.
import ./calendar
import ./editing { meanings_in, pick, rewritten }

const monday = "2027-01-04"

// Returns the date of each meaning of one phrase, on the writer's calendar.
fn dates_in(body: Str, phrase: Size, date: Str) -> List<Text> {
  meanings_in(body, phrase, date).map(meaning => match meaning.when {
    :whole_day(whole) | :day_range(whole, _) => "{calendar.date_of(whole.day)}"
    :at(at) | :stretch(at, _) | :move(at, _) => "{calendar.date_of(at.writer.day)}"
  })
}

test "a plain weekday is also offered in the week of the other choice" {
  body = "Is Tuesday or Wednesday next week good?"
  after = rewritten(body, 1, date: monday)
  expect after == "Is Tuesday or Wednesday 13 January 2027 good?"
  expect dates_in(each(body, after), 0, monday) == ["2027-01-05", "2027-01-12"]
  expect dates_in("Is next Tuesday or Wednesday good?", 1, monday) == ["2027-01-06", "2027-01-13"]
}

test "the other day needn't be in a list with it" {
  expect dates_in("I'm away Monday 18 January, so how about Tuesday at 5 pm?", 1, monday)
    == ["2027-01-05", "2027-01-19"]
}

test "another plain weekday adds nothing, and no day is added before the letter's date" {
  expect dates_in("Is Tuesday or Wednesday good?", each(0, 1), monday).size == 1
  expect dates_in("Is Friday or Tuesday good?", each(0, 1), "2027-01-07").size == 1
  expect dates_in("I can't do today, so how about Tuesday?", 1, "2027-01-07") == ["2027-01-12"]
}

const other_days: List<Str> = [
  "today",
  "yesterday",
  "Wednesday next week",
  "next Tuesday",
  "this Friday",
  "last Monday",
  "Sunday in two weeks",
  "a week from Saturday",
  "in 7 working days",
  "the 20th",
  "2/3",
  "Tuesday 13 January",
  "17 January at 4 pm",
  "16-25 January",
  "31 December",
]

const plain_days: List<Str> = ["Monday", "Saturday at 9 am", "Sunday evening"]

// Returns every day that the meanings of one phrase have.
fn days_in(body: Str, phrase: Size, date: Str) -> List<Int> {
  meanings_in(body, phrase, date).flat_map(meaning => match meaning.when {
    :whole_day(whole) => [Int(whole.day)]
    :day_range(first, last) => [Int(first.day), Int(last.day)]
    :at(at) | :stretch(at, _) | :move(at, _) => [Int(at.writer.day)]
  })
}

// Day 0 was a Thursday, so it came three days after a Monday and four after a Sunday.
fn share_a_week(one: Int, other: Int) -> Bool {
  (one + 3) / 7 == (other + 3) / 7 or (one + 4) / 7 == (other + 4) / 7
}

test "a plain weekday is offered wherever it shares a week with another day, and nowhere else" (
  start: u8,
  weekday: calendar.Weekday,
  has_time: Bool,
  drawn: List<(u8, Bool)>,
) {
  today = 20_818 + Int(start % 21)
  date = "{calendar.date_of(today)}"
  plain = weekday.title + if has_time { " at 5 pm" } else { "" }
  var body = copy plain, position = 0, others = List<Int>()
  for (choice, is_before) in drawn.first_items(3) {
    day = pick(other_days + plain_days, choice)
    body = if is_before { "{day} is out; {body}" } else { "{body}; not {day}" }
    if is_before { position += 1 }
  }

  // A month that one of the others names may add to another's meanings.
  for index, mention in editing.open(body, date).mentions() {
    if other_days.has(mention.words) { others.append(days_in(body, index, date)) }
  }

  var expected = Set.of(days_in(plain, 0, date))
  for day in today..today + 800 {
    if calendar.weekday_of(day) == weekday and others.any(other => share_a_week(day, other)) {
      expected.add(day)
    }
  }

  expect days_in("{body}. Or 1 June?", position, date).sorted() == expected.keys().sorted()
}
