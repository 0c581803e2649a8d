import ./samples { thursday }

// Returns the days that the start of `text` may mean, or "not a date".
fn meant(text: Str, context: Context = Context { today: thursday, is_past_tense: false }) -> Text {
  all = tokens.tokenize(text)
  var words = Words.new(all, 0)
  date = read(edit words) else return "not a date"
  date.days(context).map(day => "{calendar.date_of(day)}").join(" ")
}

test "the usual ways to write a date" {
  text = each(
    "12 January",
    "12th of January",
    "the 12th of jan",
    "12 Jan. 2027",
    "12-Jan-2027",
    "January 12",
    "Jan. 12th, 2027",
    "January the 12th",
    "2027-01-12",
    "2027/1/12",
    "the 12th",
    "the 12th works",
    "the 12th of this month",
    "12 January this year",
  )
  expect meant(text) == "2027-01-12"
}

test "numbers that can be read in both orders are" {
  expect meant(each("3/4", "03/04/27", "3.4.2027", "3-4-2027")) == "2027-04-03 2027-03-04"
  expect meant(each("13/4", "4/13")) == "2027-04-13"
  expect meant("3/4/99") == "1999-04-03 1999-03-04"
}

test "with no year or month, it's the coming one, and the last if that's nearer" {
  expect meant("7 January") == "2027-01-07"
  expect meant("1 June") == "2027-06-01"
  expect meant("20 December") == "2026-12-20 2027-12-20"
  expect meant("the 3rd") == "2027-01-03 2027-02-03"
  expect meant("29 February") == "2028-02-29"
  expect meant("1 June", Context { today: thursday, is_past_tense: true })
    == "2027-06-01 2026-06-01"
  expect meant("12 January next year") == "2028-01-12"
  expect meant("the 3rd of next month") == "2027-02-03"
}

test "a weekday rules out the farther year, and never the nearer" {
  monday = Context { today: thursday, is_past_tense: false, weekday: :monday }
  expect meant("4 January", monday) == "2027-01-04"
  expect meant("4 January", Context { ..monday, weekday: :tuesday }) == "2027-01-04 2028-01-04"
  expect meant("12 January", monday) == "2027-01-12"
}

test "a date that no calendar has means no day" {
  expect meant(each("30 February", "29 Feb 2027", "2027-13-01", "31/4", "32 January")) == ""
}

test "other numbers aren't dates" {
  text = each(
    "24/7",
    "1/2 of it",
    "3.4",
    "1.2.13",
    "3-4",
    "50/50",
    "1/2/3/4",
    "192.168.1.1",
    "the 3rd floor",
    "12 may be enough",
    "march 3 miles",
    "January 2027",
    "January 4.5",
    "January 4,000",
    "the 12",
    "3/4in",
  )
  expect meant(text) == "not a date"
}
