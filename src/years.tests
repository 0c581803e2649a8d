// A number after a date, which may be its year or a count.
import ./editing { pick, rewritten }

test "a count after a date isn't its year" {
  expect rewritten("On 12 January 1500 units ship.")
    == "On Tuesday 12 January 2027 1500 units ship."
}

test "a date isn't rewritten beside a short year that wasn't read" {
  expect rewritten("Due 12 Jan 28.") == "Due 12 Jan 28."
}

test "whatever number follows a date, a rewrite keeps a count and strands no year" (
  drawn: (u8, u8, u8),
  number: u8,
) {
  date = pick(["12 January", "January 12", "Jan. 12th"], drawn.0)
  joiner = pick([" ", ", "], drawn.1)
  count =
    "{joiner}{1000 + Int(number) * 25} {pick(["units", "people", "new seats"], drawn.2)} ship."

  // A count such as 2025 can't be told from a year.
  if not 2000 < 1000 + Int(number) * 25 < 2100 {
    expect rewritten(date + count, choice: 0) == "Tuesday 12 January 2027{count}"
  }

  body = "{date}{joiner}{25 + number % 75}."
  expect rewritten(body) == body
  expect rewritten("{date}{joiner}2028 deadlines") == "Wednesday 12 January 2028 deadlines"
}
