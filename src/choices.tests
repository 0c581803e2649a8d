// What rewriting one choice does to the others.
import ./editing { open, press_rewrite, rewritten, shown }

// Returns what Ctrl-R says, having checked that it left the letter alone.
fn refusal(body: Str, phrase: Size) -> Text {
  var app = open(body)
  press_rewrite(edit app, phrase, none)
  expect not app.has_unsaved_work() and app.mode is :typing
  app.notice
}

// Returns each meaning's time for the writer, as in "Wed 13 Jan 2027 10:00 am".
fn times_shown(body: Str, phrase: Size) -> List<Text> {
  shown(body, phrase).map(line => line.trim_prefix("Tel Aviv ").cut_text(" |").0.cut_text(" UTC").0)
}

test "a time that names no clock keeps both clocks of a rewritten phrase" {
  body = "Could we do Tuesday at 9 am your time, or Wednesday at 10 am?"

  // This opens the rewritten letter afresh, as if it had been saved.
  expect shown(each(body, rewritten(body)), 1) == [
    "Tel Aviv Wed 13 Jan 2027 10:00 am UTC+2 | Denver Wed 13 Jan 2027 1:00 am UTC-7",
    "Tel Aviv Wed 13 Jan 2027 7:00 pm UTC+2 | Denver Wed 13 Jan 2027 10:00 am UTC-7"
      + " | Read as Denver time.",
  ]
  expect rewritten(body) != body
}

test "a listed day is offered at both times of a rewritten phrase, each on its own clock" {
  expect times_shown(rewritten("Could we do 4 pm your time on Tuesday or Wednesday?"), 1)
    == ["Wed 13 Jan 2027 1:00 am", "Thu 14 Jan 2027 1:00 am", "Wed 13 Jan 2027, the whole day"]
}

test "a time with no day is offered on both dates of a rewritten phrase" {
  expect times_shown(rewritten("Could we do Tuesday at 4 pm your time or 5 pm?"), 1) == [
    "Wed 13 Jan 2027 5:00 pm",
    "Thu 14 Jan 2027 2:00 am",
    "Tue 12 Jan 2027 5:00 pm",
    "Wed 13 Jan 2027 2:00 am",
  ]
}

test "a rewrite that would take away another phrase's meaning waits for that one" {
  body = "Could we do Tuesday at 9 am London time, or Wednesday at 10 am?"
  expect refusal(body, 0).contains(`"Wednesday at 10 am"`)

  wednesday = "Wednesday 13 January 2027 at noon Tel Aviv time "
    + "(Wednesday 13 January 2027 at 3:00 am Denver time)"
  tuesday = "Tuesday 12 January 2027 at 11:00 am Tel Aviv time "
    + "(Tuesday 12 January 2027 at 2:00 am Denver time)"
  settled = rewritten(body, 1, 1)
  expect settled == "Could we do Tuesday at 9 am London time, or {wednesday}?"
  expect rewritten(settled) == "Could we do {tuesday}, or {wednesday}?"
}
