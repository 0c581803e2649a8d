// Days in a list, as in "Monday or Tuesday at 8 am", and the times that they share.
import ./editing {
  are_alike, meanings_in, not_denver_hours, not_tel_aviv_hours, phrases_in, pick, rewritten, shown,
}
import ./wordings { times }

test "a listed day is offered at the time that follows it, and as the whole day" {
  body = "Could we do Monday or Tuesday at 8 am?"
  expect shown(body) == [
    "Tel Aviv Mon 11 Jan 2027 8:00 am UTC+2 | Denver Sun 10 Jan 2027 11:00 pm UTC-7"
      + " | Sunday is the weekend in Denver."
      + not_denver_hours,
    shown("Monday")[0],
  ]
  expect shown(body, 1) == shown("Tuesday at 8 am")
  expect rewritten(body) == body
}

test "a listed day takes the clock too, and choosing the whole day settles it" {
  body = "Could we do 4 pm your time on Tuesday or Wednesday?"
  expect shown(body, 1) == [
    "Tel Aviv Thu 14 Jan 2027 1:00 am UTC+2 | Denver Wed 13 Jan 2027 4:00 pm UTC-7"
      + " | Read as Denver time."
      + not_tel_aviv_hours,
    shown("Wednesday")[0],
  ]

  chosen = rewritten(body, 1, 1)
  expect chosen == "Could we do 4 pm your time on Tuesday or Wednesday 13 January 2027 (any time)?"
  expect shown(chosen, 1) == shown("Wednesday") and rewritten(chosen, 1) == chosen
}

// A day in a list, with what joins it to the one before and any time that it has.
data Item { joiner: u8, day: u8, time: u8?, clock: u8, is_time_first: Bool }
type Items = List<Item> where 1 <= it.size <= 4

// After a comma, a date or a weekday may be more of the day before it, and none of these is.
const listed_days: List<Str> = [
  "Monday",
  "next Sunday",
  "Friday 26 March",
  "Sunday 14 March",
  "Sunday 7 November 2027",
  "Tuesday 13 January",
]

fn Item.time_words(self) -> Text? {
  clock = pick(["", "", " your time", " EST", " London time"], @clock)
  "{pick(times, try @time)}{clock}"
}

fn Item.words(self) -> Text {
  day = pick(listed_days, @day)
  time = @time_words() else return day
  if @is_time_first { "{time} on {day}" } else { "{day} {time}" }
}

test "a listed day means what it would alone, and with its nearest times written beside it" (
  items: Items,
  choice: u8,
) {
  var list = items[0].words()
  for item in items[1..] {
    list.add(pick([" or ", " and ", ", or on ", ", and "], item.joiner) + item.words())
  }

  body = "Could we do {list}?"
  expect phrases_in(body).size == items.size

  // A clock anywhere in a sentence is offered for its other times, so these keep every clock.
  // They keep every day too, for the weeks that a plain weekday may be in.
  others = items.map(item => item.words()).join(" is out; ")
  for index, item in items {
    var alone: List<Text> = [item.words()]
    if item.time is none {
      before = items[..index].filter_map(other => other.time_words()).last()
      after = items[index + 1..].filter_map(other => other.time_words()).first()
      alone.append([before, after].filter_map(time => "{item.words()} {try time}"))
    }

    all = meanings_in(body, index)
    expect are_alike(all, alone.flat_map(words => meanings_in("{words} is good; {others}")))
    if item.time is none {
      again = meanings_in(rewritten(body, index, choice % all.size), index)
      when = all[choice % all.size].when
      expect again.size == 1
        and (again[0].when == when or (when is :stretch(start, _) and again[0].when == :at(start)))
    }
  }
}

// Returns how many meanings each phrase has.
fn counts(body: Str) -> List<Size> {
  List.filled_by(phrases_in(body).size, index => meanings_in(body, index).size)
}

test counts {
  "Monday, Tuesday, or Wednesday at 8 am"             => [2, 2, 1]
  "Monday at 8 am, Tuesday, Wednesday at 9 am"        => [1, 3, 1]
  "Monday at 8 am, Tuesday, Wednesday at 8 am"        => [1, 2, 1]
  "Monday and/or maybe Tuesday at 8 am"               => [2, 1]
  "Monday at 8 am (or Tuesday)"                       => [1, 2]
  "Monday at 8 am or 9 am, or Tuesday"                => [1, 2, 2]
  "Monday or before 4 pm on Tuesday"                  => [2, 1]
  "Monday or Tuesday evening at 8"                    => [2, 1]
  "Monday or Tuesday at 8 am. All times are Eastern." => [3, 2]
  "Monday your time or Tuesday at 8 am my time"       => [3, 1]
  "Monday, Tuesday (any time) or Wednesday at 8 am"   => [2, 1, 1]
  "Monday is out, and Tuesday at 8 am is fine"        => [1, 1]
  "Monday to Tuesday at 8 am"                         => [1, 1]
  "Monday? Or Tuesday at 8 am?"                       => [1, 1]
}

test "a shared time is flagged whenever a written one would be" {
  expect shown("Monday or Tuesday at 8 am Lisbon time") == ["Lisbon time isn't in the table."]
  expect shown("Monday or Tuesday at 8 am in Lisbon")[..1] == shown("Monday at 8 am in Lisbon")
  expect shown("9 March or 16 March at 4 pm (8 am your time)")[..2]
    == shown("9 March at 4 pm (8 am your time)")
}

test "a shared time keeps a word such as before" {
  body = "Monday before 4 pm, Tuesday or Wednesday after 4 pm"
  expect shown(body, 1)[0].ends_with(`Read as "before" that time.` + not_denver_hours)
  expect rewritten(body, 1, 0).contains("Tuesday 12 January 2027 before 4:00 pm Tel Aviv time")
  expect rewritten(body, 1, 1).contains("Tuesday 12 January 2027 after 4:00 pm Tel Aviv time")
}

test "rewriting the day that has the time leaves the other's meanings" {
  body = "Monday or Tuesday at 8 am"
  [timed, whole] = shown(body)[..] else panic("not two meanings")
  expect shown(rewritten(body, 1)) == [timed, shown("Monday at 11 pm your time")[0], whole]
}

test "(any time) comes after the part of the day and the clock" {
  expect rewritten("Monday evening MT or Tuesday at 8 pm MT", choice: 1)
    == "Monday 11 January 2027 in the evening Denver time (any time) or Tuesday at 8 pm MT"
}

test "a range in a list takes no time, before or after it's rewritten" {
  body = "Monday at 8 am, or 12-14 January, or Friday at 9 am"
  after = rewritten(body, 1)
  expect after
    == body.replace("12-14 January", "Tuesday 12 January 2027 to Thursday 14 January 2027")

  // Friday is the 8th, or in the range's week.
  expect counts(body) == [1, 1, 2] and counts(after) == [1, 1, 1, 2]
}

test "a day that's rewritten doesn't become a range with the date before it" {
  expect rewritten("the 12th to the 14th", 1) == "the 12th to Thursday 14 January 2027"
}
