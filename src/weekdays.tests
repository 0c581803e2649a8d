// A weekday that's written with its date.
import ./calendar { Weekday }
import ./editing { meanings_in, phrases_in, pick, rewritten, shown }
import ./samples { thursday }

test "a weekday is checked against its date in everyday wordings" {
  body = each("Wednesday morning, 12 January", "12 January (Wed.)", "Wed. 12th", "Weds 12 January")
  expect shown(body)[0].ends_with("12 January 2027 is a Tuesday, not a Wednesday.")
}

test "last Friday's date is the one that's gone" {
  expect rewritten("last Friday the 8th", choice: 1, date: "2027-01-25") == "Friday 8 January 2027"
}

// # is the weekday and % the date.
const orders: List<Str> = [
  "# %",
  "#, %",
  "#: %",
  "# (%)",
  "# on %",
  "# morning, %",
  "# evening %",
  "# in the morning (%)",
  "# next week, %",
  "# next week (%)",
  "% #",
  "%, #",
  "% (#)",
  "%, a #",
  "% (a #)",
]

test "however a weekday is put beside a date, they're one phrase and are checked" (
  weekday: Weekday,
  drawn: (u8, u8, u8),
  has_time: Bool,
) {
  order = pick(orders, drawn.0)
  name = pick([weekday.title, weekday.short(), "{weekday.short()}."], drawn.1)
  all_dates: List<Str> = ["12 January", "Jan. 12th, 2027", "the 12th", "2027-01-12", "12th"]

  // "12th" is a date only after its weekday, and "the 12th Tuesday" is a count.
  usable = if order == "% #" { 2 } else if order.starts_with("%") { 4 } else { 5 }
  date = pick(all_dates[..usable], drawn.2)
  body = order.replace("#", name).replace("%", date) + if has_time { " at 4 pm?" } else { "?" }
  expect phrases_in(body) == [body.trim_suffix("?")]
  expect meanings_in(body)[0].warnings.any(each => each is :contradiction(_))
    == (weekday != :tuesday)
}

test "a short weekday needs no capital before a date" {
  expect shown("wed 12 January") == shown("Wednesday 12 January")
  expect shown("We sat on 12 January") == shown("12 January")
}

test phrases_in {
  "Send it by 12 January, Monday's report too" => ["12 January", "Monday"]
  "Monday - 15 January"                        => ["Monday", "15 January"]
  "On 12 January Wednesday is out"             => ["12 January", "Wednesday"]
  "12 January\nWednesday"                      => ["12 January", "Wednesday"]
  "Monday morning\n12 January"                 => ["Monday morning", "12 January"]
  "Monday: 1/2 done"                           => ["Monday", "1/2"]
  "Monday, 3rd floor"                          => ["Monday"]
  "Monday morning, Tuesday 12 January"         => ["Monday morning", "Tuesday 12 January"]
  "Monday morning, 12-14 January"              => ["Monday morning", "12-14 January"]
  "12 January, a Tuesday call"                 => ["12 January", "Tuesday"]
}

test "the date of last Friday, or any other, is offered" (
  start: u8,
  weekday: Weekday,
  is_far: Bool,
) {
  today = thursday + Int(start)
  day = calendar.on_or_before(today - 1, weekday) - if is_far { 14 } else { 0 }
  date = calendar.date_of(calendar.Day.of(day) else panic("no day"))
  all = meanings_in("last {weekday.title} the {date.day}th", date: "{calendar.date_of(today)}")
  expect all.any(meaning => meaning.when is :whole_day(whole) and whole.day == day)
}
