// Days that are named by way of another, as in "a week tomorrow", of which a part is a day too.
import ./editing { rewritten, shown }

const vague = "It isn't clear which day this is. Give a date."

test "a day isn't mistaken for the simpler one inside it" {
  expect shown("Day after tomorrow at 4 pm?") == shown("Saturday at 4 pm")
  expect shown(each("twenty-one days from now", "a week tomorrow", "Tuesday next month")) == [vague]
}

test "a rewrite leaves no piece of a count behind" {
  expect rewritten("Call in 3 days' time.") == "Call on Sunday 10 January 2027."
}
