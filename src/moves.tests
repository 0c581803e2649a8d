// A call that's moved to an earlier time, as in "I moved it from 4 pm to 2 pm".
import ./calendar { time_of_day }
import ./editing {
  are_alike, meanings_in, not_denver_hours, not_tel_aviv_hours, open, pick, rewritten, shown,
}
import ./meanings

test "a call that's moved earlier isn't settled as a stretch into the next day" {
  body = "I moved our call from 4 pm to 2 pm on Tuesday."
  expect shown(body).size == 2 and rewritten(body) == body
  expect rewritten(body, choice: 1)
    == "I moved our call on Tuesday 12 January 2027 from 4:00 pm Tel Aviv time "
      + "(Tuesday 12 January 2027 from 7:00 am Denver time) "
      + "to Tuesday 12 January 2027 at 2:00 pm Tel Aviv time "
      + "(Tuesday 12 January 2027 at 5:00 am Denver time)."
}

const verbs: List<Str> = [
  "move", "moves", "moved", "moving", "reschedule", "reschedules", "rescheduled", "rescheduling",
  "re-scheduled", "push", "pushes", "pushed", "pushing", "shift", "shifts", "shifted", "shifting",
  "change", "changes", "changed", "changing", "switch", "switches", "switched", "switching",
  "bring", "brings", "brought", "bringing", "Moved",
]

// VERB is the verb, TIMES is "from A to B" with any clock, and DAY is the day.
const sentences: List<Str> = [
  "VERB our call TIMES on DAY.",
  "VERB our call on DAY TIMES.",
  "Our call TIMES on DAY is what I VERB.",
  "VERB our calls TIMES on DAY and 1 June.",
]

const days: List<Str> = ["Monday", "tomorrow", "17 January", "Sunday 14 March", "1 July"]
const clocks: List<Str> = ["", " your time", " London time", " UTC+13"]

fn sentence(drawn: u8, verb: Str, times: Str, day: Str) -> Text {
  pick(sentences, drawn).replace("VERB", verb).replace("TIMES", times).replace("DAY", day)
}

// Writes a half hour of the day. It may leave out the am or pm if `is_short`.
fn spell(half_hours: Int, is_short: Bool) -> Text {
  words = time_of_day(half_hours * 30)
  if is_short { words.cut(' ').0 } else { words }
}

test "wherever a call is moved earlier, one choice rewrites it as the two times that were meant" (
  drawn: (u8, u8, u8, u8),
  hours: (u8, u8),
  are_short: (Bool, Bool),
) {
  // Denver's clocks skip the hours before these on one of the days.
  (one, other) = (6 + Int(hours.0 % 42), 6 + Int(hours.1 % 42))
  if one == other { return }
  (was, now) = (max(one, other), min(one, other))
  is_near = was - now <= 24
  (day, clock) = (pick(days, drawn.0), pick(clocks, drawn.1))
  times = "from {spell(was, is_near and are_short.0)} to {spell(now, is_near and are_short.1)}"
  body = sentence(drawn.2, pick(verbs, drawn.3), times + clock, day)

  // A plain weekday may also be in the week of 1 June, and its own week comes first.
  meant = [was, now].map(time => meanings_in("{day} at {spell(time, false)}{clock}")[0].when)
  var is_offered = false
  for choice in 0..meanings_in(body).size {
    written = open(rewritten(body, choice: choice))
      .mentions()
      .first_items(2)
      .flat_map(mention => mention.meanings().map(meaning => meaning.when))
    if written == meant { is_offered = true }
  }

  expect is_offered
}

test "a move's card says so, and has both times for both parties" {
  expect shown("I moved our call from 4 pm to 2 pm on Tuesday.") == [
    "Tel Aviv Tue 12 Jan 2027 4:00 pm UTC+2 to Wed 13 Jan 2027 2:00 pm"
      + " | Denver Tue 12 Jan 2027 7:00 am UTC-7 to Wed 13 Jan 2027 5:00 am"
      + " | Part of this is outside working hours in Tel Aviv."
      + " | Part of this is outside working hours in Denver.",
    "Tel Aviv Tue 12 Jan 2027 4:00 pm UTC+2 moved to 2:00 pm"
      + " | Denver Tue 12 Jan 2027 7:00 am UTC-7 moved to 5:00 am"
      + " | Read as a move to an earlier time."
      + not_denver_hours,
  ]
}

test "a move is warned of a weekend that its new time is on" {
  body = "I'm moving our call from 9 am to 7 am on Monday."
  expect meanings_in(body).map(meaning => meaning.warnings.size) == [2, 3]
  expect shown(body)[1].ends_with(
    "moved to Sun 10 Jan 2027 10:00 pm | Read as a move to an earlier time."
      + " | Sunday is the weekend in Denver."
      + not_denver_hours
      + not_tel_aviv_hours
  )
}

// Returns the writer's two times in each meaning of the first phrase, with any change of day.
fn pairs(body: Str) -> List<Text> {
  meanings_in(body).map(meaning => {
    (:stretch(first, last) | :move(first, last)) = meaning.when else panic("not two times")
    joiner = if meaning.when is :move(..) { "back to" } else { "to" }
    day = calendar.weekday_of(first.writer.day).short()
    "{day} {time_of_day(first.writer.minute)} {joiner} {time_of_day(last.writer.minute)}"
  })
}

test "a time that leaves out its am or pm is both a stretch's start and a move's" {
  expect pairs("Can we move it from 4 to 2 pm on Tuesday?")
    == ["Tue 4:00 am to 2:00 pm", "Tue 4:00 pm back to 2:00 pm"]
}

test "a later time isn't a move, and nor is any other wording" {
  body = each(
    "I moved our call from 2 pm to 4 pm on Tuesday.",
    "The window is from 10 pm to 2 am on Tuesday.",
    "I moved. The window is from 10 pm to 2 am on Tuesday.",
    "The removal is from 10 pm to 2 am on Tuesday.",
    "I moved it to 10 pm to 2 am on Tuesday.",
    "I moved it from 10 pm until 2 am on Tuesday.",
    "I moved it from 10 pm - 2 am on Tuesday.",
    "I moved it between 10 pm and 2 am on Tuesday.",
  )
  expect meanings_in(body) is [only] and only.when is :stretch(..)
}

fn moves_in(words: Str) -> Text {
  pairs("Move it {words}.").filter(pair => pair.contains("back")).join(", ")
}

test moves_in {
  "Tuesday from 4 pm to 4"                 => "Tue 4:00 pm back to 4:00 am"
  "Tuesday from 4:30 pm to 4"              => "Tue 4:30 pm back to 4:00 pm"
  "Tuesday from 11 pm to 1 am"             => "Tue 11:00 pm back to 1:00 am"
  "Tuesday from 23:00 to 08:00"            => "Tue 11:00 pm back to 8:00 am"
  "Tuesday from 23:00 to 10:00"            => "Tue 11:00 pm back to 10:00 pm"
  "Tuesday from midnight to 10 pm"         => "Wed 00:00 back to 10:00 pm"
  "Tuesday from about 4 pm to 2 pm"        => "Tue 4:00 pm back to 2:00 pm"
  "from Tuesday at 4 pm to 2 pm"           => "Tue 4:00 pm back to 2:00 pm"
  "from half past four to 2 pm on Tuesday" => "Tue 4:30 pm back to 2:00 pm"
  "Tuesday from 4 to 2 in the afternoon"   => "Tue 4:00 pm back to 2:00 pm"
  "Tuesday from 2 to 4 in the afternoon"   => ""
  "from 2 to 11 on Tuesday morning"        => "Tue 2:00 pm back to 11:00 am"
  "Tuesday afternoon from 2 to 11"         => "Tue 2:00 pm back to 11:00 am"
  "Tuesday night from 2 to 1"              => "Wed 2:00 am back to 1:00 am, Tue 2:00 am back to 1:00 am"
}

const odd_days: List<Str> = [
  "Sunday", "Tuesday 13 January", "14 March 2027", "26 March 2027", "31 October 2027",
  "7 November 2027",
]

test "a move has its two times' warnings and no other, and takes nothing from the other meanings" (
  drawn: (u8, u8, u8),
  hours: (u8, u8),
  are_short: (Bool, Bool),
) {
  (day, clock) = (pick(odd_days, drawn.0), pick(clocks + [" EDT"], drawn.1))
  (was, now) = (spell(hours.0 % 48, are_short.0), spell(hours.1 % 48, are_short.1))
  echo = pick(["", "", " (from 7 am to 5 am Denver time)", " (5 am Denver time)"], drawn.2)
  words = "{day} from {was} to {now}{clock}{echo}."
  all = meanings_in("Move it {words}")
  expect all.filter(meaning => meaning.when is not :move(..)) == meanings_in("Hold it {words}")
  if not echo.is_empty() { return }

  singles = [was, now].map(time => meanings_in("{day} at {time}{clock}"))
  for meaning in all {
    :move(first, last) = meaning.when else continue
    warnings = singles[0].filter(single => single.when == :at(first))
      + singles[1].filter(single => single.when == :at(last))
    expect warnings.size == 2
    expect are_alike(
      [meaning],
      [meanings.Meaning { ..meaning, warnings: warnings.flat_map(each => each.warnings) }],
    )
  }
}

test "a listed day takes a move too" {
  expect shown("I moved our calls from 4 pm to 2 pm on Monday and Tuesday.", 1)
    == shown("I moved our call from 4 pm to 2 pm on Tuesday.") + shown("Tuesday")
}

test "a move is checked against one in brackets" {
  body = "I moved it on Tuesday from 4 pm to 2 pm"
  expect shown("{body} ({each("from 7 am to 5 am", "7 am-5 am")} your time).") == shown(body)
  expect meanings_in("{body} (from 7 am to 6 am your time).")[1].warnings
    == [:outside_hours("Denver"), :echo_differs]
}

test "a move's new time that's said again on another clock is offered on that clock's day" {
  expect shown("I moved it on Tuesday from 8 am to 7 am, 10 pm your time.", 1)
    .has(shown("Monday at 10 pm your time")[0])
}
