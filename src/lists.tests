// A word such as "after", which a listed day takes along with a time.
import ./editing { meanings_in, pick, rewritten, shown }

test "a listed day takes the word before a time that comes first" {
  expect rewritten("Please call after 4 pm on Monday or Tuesday.", 1, 0)
    == "Please call after 4 pm on Monday or Tuesday 12 January 2027 after 4:00 pm Tel Aviv time "
      + "(Tuesday 12 January 2027 after 7:00 am Denver time)."
}

const links: List<Str> = [
  "by", "before", "after", "until", "till", "around", "about", "at about", "at around", "by about",
  "before around", "until about", "from about", "@ about", "After", "at", "from",
]

const times: List<Str> = ["4 pm", "4:30", "noon", "8 am your time", "2-4 pm"]

test "a listed day takes the same word whether the time comes before its own day or after it" (
  drawn: (u8, u8),
  has_echo: Bool,
) {
  time = "{pick(links, drawn.0)} {pick(times, drawn.1)}"
  echo = if has_echo { " (7 am Denver time)" } else { "" }
  expect meanings_in("Call {time} on Monday{echo} or Tuesday.", 1)
    == meanings_in("Call Monday {time}{echo} or Tuesday.", 1)
}

test "so does a day that's listed before it" {
  time = "{each("by", "before", "after", "around", "by around")} {each("4 pm", "4")}"
  expect meanings_in("Call Monday or {time} on Tuesday.")
    == meanings_in("Call Monday or Tuesday {time}.")
}

test "rewriting the day that has the time goes ahead, and the listed day keeps its word" (
  drawn: (u8, u8),
  is_time_first: Bool,
) {
  (link, time) = (pick(links, drawn.0), pick(["4 pm", "8 am your time", "2-4 pm"], drawn.1))
  monday = if is_time_first { "{time} on Monday" } else { "Monday at {time}" }
  body = "Call {link} {monday} or Tuesday."
  after = rewritten(body)
  expect after != body
  expect meanings_in(body, 1).all(had => meanings_in(after, 1).any(now => now.is_same_as(had)))
}

test "a word that isn't the time's doesn't reach a listed day" {
  words = each(
    "How about 4 pm on Monday",
    "What about 4 pm on Monday",
    "I'm around at 4 pm on Monday",
    "The call is about Monday at 4 pm",
    "Call after\n\n4 pm on Monday",
  )
  expect shown("{words} or Tuesday?", 1) == shown("Monday at 4 pm or Tuesday?", 1)
}
