// A word such as "after", which a listed day takes along with a time.
import ./editing { rewritten }

test "a listed day takes the word before a time that comes first" {
  expect rewritten("Please call after 4 pm on Monday or Tuesday.", 1, 0)
    == "Please call after 4 pm on Monday or Tuesday 12 January 2027 after 4:00 pm Tel Aviv time "
      + "(Tuesday 12 January 2027 after 7:00 am Denver time)."
}
