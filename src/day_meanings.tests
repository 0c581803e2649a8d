import ./samples
import ./tokens
import ./words { Words }

// Written from Tel Aviv to Denver. 4 January 2027 is a Monday.
fn on_january(day: Int) -> Context {
  both = samples.tel_aviv_to_denver()
  Context {
    today: calendar.day_of(2027, 1, day) else panic("no such day"),
    parties: [both.me(), both.you()],
  }
}

// Returns each meaning's month and day, with a ! if it contradicts the weekday.
fn meant(text: Str, context: Context) -> Text {
  all = tokens.tokenize(text)
  var words = Words.new(all, 0)
  of(days.read(edit words) else panic("not a day"), context)
    .map(meaning => {
      date = calendar.date_of(meaning.day)
      "{date.month}/{date.day}{if meaning.contradiction is none { "" } else { "!" }}"
    })
    .join(" ")
}

test "next Tuesday has one meaning only if a whole weekend comes first" {
  expect List.filled_by(7, n => meant("next Tuesday", on_january(4 + n)))
    == ["1/5 1/12", "1/12", "1/12", "1/12", "1/12", "1/12 1/19", "1/12 1/19"]
  expect meant("next Sunday", on_january(7)) == "1/10 1/17"
}

test "this, last and a plain weekday" {
  expect meant("Friday", on_january(7)) == "1/8"
  expect meant(each("Thursday", "this Thursday"), on_january(7)) == "1/7 1/14"
  expect meant("this Friday", on_january(7)) == "1/8"
  expect meant("this Tuesday", on_january(7)) == "1/12 1/5"
  expect meant("last Tuesday", on_january(7)) == "1/5 12/29"
  expect meant("last Friday", on_january(7)) == "1/1"
}

test "the rest of the sentence can add a meaning" {
  expect meant("Monday", Context { ..on_january(7), is_past_tense: true }) == "1/11 1/4"
  expect meant("Friday", Context { ..on_january(7), weeks_mentioned: [1] }) == "1/8 1/15"
}

test "a week may start on Monday or on Sunday" {
  expect meant("Tuesday next week", on_january(7)) == "1/12"
  expect meant("Sunday next week", on_january(7)) == "1/17 1/10"
  expect meant("Tuesday next week", on_january(10)) == "1/12 1/19"
}

test "working days are counted by both working weeks" {
  expect meant("in 1 working day", on_january(7)) == "1/10 1/8"
  expect meant("in 2 working days", on_january(7)) == "1/11"
  expect meant("4 business days ago", on_january(7)) == "1/3 1/1"
}

test "a contradiction is marked, and offered both ways" {
  expect meant("Tuesday 12 January", on_january(7)) == "1/12"
  expect meant(each("Tuesday 13 January", "Tuesday 13 January 2027"), on_january(7)) == "1/13! 1/12"
  expect meant("tomorrow, Saturday", on_january(7)) == "1/8! 1/9"
  expect meant("Thursday 3/4/2027", on_january(7)) == "4/3! 3/4 4/1"
  expect meant("a week after Tuesday 13 January 2027", on_january(7)) == "1/20! 1/19"
}

test "some phrases mean no day" {
  expect meant("30 February", on_january(7)) fails :not_in_calendar
  expect meant("every Monday", on_january(7)) fails :vague
  expect meant("tomorrow", Context { ..on_january(7), today: 2_932_896 }) fails :not_in_calendar
}
