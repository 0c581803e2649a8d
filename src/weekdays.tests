// A weekday that's written with its date.
import ./editing { rewritten, shown }

test "a weekday is checked against its date in everyday wordings" {
  body = each("Wednesday morning, 12 January", "12 January (Wed.)", "Wed. 12th", "Weds 12 January")
  expect shown(body)[0].ends_with("12 January 2027 is a Tuesday, not a Wednesday.")
}

test "last Friday's date is the one that's gone" {
  expect rewritten("last Friday the 8th", choice: 1, date: "2027-01-25") == "Friday 8 January 2027"
}
