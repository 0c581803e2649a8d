// Sentences about the past.
import ./editing { shown }

test "a call that I missed may have been last week" {
  expect shown("Sorry I missed you on Wednesday.") == shown("13 January") + shown("6 January 2027")
}
