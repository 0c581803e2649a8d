// A stretch with a part of the day, as in "from 9 to 5 in the afternoon".
import ./calendar { time_of_day }
import ./conversion { Conversion }
import ./editing { meanings_in, phrases_in, rewritten, shown }

fn moment(at: Conversion) -> Text {
  "{calendar.weekday_of(at.writer.day).short()} {time_of_day(at.writer.minute)}"
}

// Returns the writer's times in each meaning of the only phrase.
fn offered(body: Str) -> Text {
  expect phrases_in(body).size == 1
  meanings_in(body)
    .map(meaning => match meaning.when {
      :at(at) => moment(at)
      :stretch(start, end) => "{moment(start)} to {moment(end)}"
      :move(was, now) => "{moment(was)} back to {moment(now)}"
      :whole_day(_) | :day_range(..) => panic("no time in {body}")
    })
    .join(", ")
}

test "office hours aren't a night shift" {
  hours = each(
    "from 9 to 5 in the afternoon",
    "from 9 in the morning until 5",
    "from 9 in the morning to 5 in the afternoon",
  )
  body = "I'm in the office on Tuesday {hours}."
  expect meanings_in(body) is [only] and only.warnings.is_empty()
  expect rewritten(body)
    == "I'm in the office on Tuesday 12 January 2027 from 9:00 am to 5:00 pm Tel Aviv time "
      + "(Tuesday 12 January 2027 from 00:00 to 8:00 am Denver time)."
}

test "a stretch is warned of a weekend by the hours that were meant" {
  expect shown("Any time on Thursday 14 January between 10 and 2 in the afternoon your time.") == [
    "Tel Aviv Thu 14 Jan 2027 7:00 pm UTC+2 to 11:00 pm"
      + " | Denver Thu 14 Jan 2027 10:00 am UTC-7 to 2:00 pm | Read as Denver time.",
  ]
  expect shown("I'm in on Monday from 8 to 5 in the afternoon.") == [
    "Tel Aviv Mon 11 Jan 2027 8:00 am UTC+2 to 5:00 pm"
      + " | Denver Sun 10 Jan 2027 11:00 pm UTC-7 to Mon 11 Jan 2027 8:00 am"
      + " | Sunday is the weekend in Denver.",
  ]
}

test offered {
  "Tuesday from 8 am to 9 in the evening"        => "Tue 8:00 am to Tue 9:00 pm"
  "Tuesday from 2 to 7 in the evening"           => "Tue 2:00 pm to Tue 7:00 pm"
  "Tuesday afternoon from 11 to 1"               => "Tue 11:00 am to Tue 1:00 pm"
  "Tuesday from 9 to 12 in the morning"          => "Tue 9:00 am to Tue noon"
  "Tuesday night from 11 to 3"                   => "Tue 11:00 pm to Wed 3:00 am"
  "Tuesday from 11 at night to 3 in the morning" => "Tue 11:00 pm to Wed 3:00 am"
  "Tuesday afternoon at 6:30"                    => "Tue 6:30 pm"
  "Tuesday afternoon at 8 your time"             => "Tue 5:00 pm, Wed 5:00 am"
}

test "a stretch that passes midnight to end on a named morning ends on that day" {
  expect offered("The upgrade runs from 11 to 3 on Tuesday morning.")
    == "Mon 11:00 pm to Tue 3:00 am, Tue 11:00 am to Tue 3:00 pm"
  expect offered("The upgrade runs from 11 pm to 3 am on Tuesday morning.")
    == "Mon 11:00 pm to Tue 3:00 am"
}

test "a morning or a night after a stretch is tried on its start too" {
  expect offered("Tuesday from 10 to 6 at night")
    == "Tue 10:00 am to Tue 6:00 pm, Tue 10:00 pm to Wed 6:00 am"
  expect offered("Tuesday from 11 to 1 in the morning")
    == "Tue 11:00 pm to Wed 1:00 am, Tue 11:00 am to Tue 1:00 pm"
}

test "a listed day takes the hours that were meant" {
  body = "I'm here on Monday or Tuesday from 10 to 2 in the afternoon."
  expect shown(body, 1) == [
    "Tel Aviv Tue 12 Jan 2027 10:00 am UTC+2 to 2:00 pm"
      + " | Denver Tue 12 Jan 2027 1:00 am UTC-7 to 5:00 am",
  ]
  expect shown(body) == shown("Monday from 10 am to 2 pm") + shown("Monday")
}
