// A call that's moved to an earlier time, as in "I moved it from 4 pm to 2 pm".
import ./editing { rewritten, shown }

test "a call that's moved earlier isn't settled as a stretch into the next day" {
  body = "I moved our call from 4 pm to 2 pm on Tuesday."
  expect shown(body).size == 2 and rewritten(body) == body
  expect rewritten(body, choice: 1)
    == "I moved our call on Tuesday 12 January 2027 from 4:00 pm Tel Aviv time "
      + "(Tuesday 12 January 2027 from 7:00 am Denver time) "
      + "to Tuesday 12 January 2027 at 2:00 pm Tel Aviv time "
      + "(Tuesday 12 January 2027 at 5:00 am Denver time)."
}
