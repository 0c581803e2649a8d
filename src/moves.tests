// A call that's moved to an earlier time, as in "I moved it from 4 pm to 2 pm".
import ./calendar { time_of_day }
import ./editing { meanings_in, open, pick, rewritten, shown }

test "a call that's moved earlier isn't settled as a stretch into the next day" {
  body = "I moved our call from 4 pm to 2 pm on Tuesday."
  expect shown(body).size == 2 and rewritten(body) == body
  expect rewritten(body, choice: 1)
    == "I moved our call on Tuesday 12 January 2027 from 4:00 pm Tel Aviv time "
      + "(Tuesday 12 January 2027 from 7:00 am Denver time) "
      + "to Tuesday 12 January 2027 at 2:00 pm Tel Aviv time "
      + "(Tuesday 12 January 2027 at 5:00 am Denver time)."
}

const verbs: List<Str> = [
  "move", "moves", "moved", "moving", "reschedule", "reschedules", "rescheduled", "rescheduling",
  "re-scheduled", "push", "pushes", "pushed", "pushing", "shift", "shifts", "shifted", "shifting",
  "change", "changes", "changed", "changing", "switch", "switches", "switched", "switching",
  "bring", "brings", "brought", "bringing", "Moved",
]

// VERB is the verb, TIMES is "from A to B" with any clock, and DAY is the day.
const sentences: List<Str> = [
  "VERB our call TIMES on DAY.",
  "VERB our call on DAY TIMES.",
  "Our call TIMES on DAY is what I VERB.",
  "VERB our calls TIMES on DAY and 1 June.",
]

const days: List<Str> = ["Monday", "tomorrow", "17 January", "Sunday 14 March", "1 July"]
const clocks: List<Str> = ["", " your time", " London time", " UTC+13"]

fn sentence(drawn: u8, verb: Str, times: Str, day: Str) -> Text {
  pick(sentences, drawn).replace("VERB", verb).replace("TIMES", times).replace("DAY", day)
}

// Writes a half hour of the day. It may leave out the am or pm if `is_short`.
fn spell(half_hours: Int, is_short: Bool) -> Text {
  words = time_of_day(half_hours * 30)
  if is_short { words.cut(' ').0 } else { words }
}

test "wherever a call is moved earlier, one choice rewrites it as the two times that were meant" (
  drawn: (u8, u8, u8, u8),
  hours: (u8, u8),
  are_short: (Bool, Bool),
) {
  // Denver's clocks skip the hours before these on one of the days.
  (one, other) = (6 + Int(hours.0 % 42), 6 + Int(hours.1 % 42))
  if one == other { return }
  (was, now) = (max(one, other), min(one, other))
  is_near = was - now <= 24
  (day, clock) = (pick(days, drawn.0), pick(clocks, drawn.1))
  times = "from {spell(was, is_near and are_short.0)} to {spell(now, is_near and are_short.1)}"
  body = sentence(drawn.2, pick(verbs, drawn.3), times + clock, day)

  // A plain weekday may also be in the week of 1 June, and its own week comes first.
  meant = [was, now].map(time => meanings_in("{day} at {spell(time, false)}{clock}")[0].when)
  var is_offered = false
  for choice in 0..meanings_in(body).size {
    written = open(rewritten(body, choice: choice))
      .mentions()
      .first_items(2)
      .flat_map(mention => mention.meanings().map(meaning => meaning.when))
    if written == meant { is_offered = true }
  }

  expect is_offered
}
