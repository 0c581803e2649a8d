// A phrase whose day depends on another, because it ends that one or says it again.
import ./calendar { Day, long_date, time_of_day }
import ./clocks
import ./conversion { Conversion, convert }
import ./editing { after_keys, meanings_in, open_with, pick, rewritten, shown }
import ./key_codes { ctrl_g }
import ./meanings { Meaning }
import ./samples { thursday }

test "the end of a span is offered after its start" {
  expect shown("I'm away Monday to Friday.", 1).has(shown("15 January")[0])
  expect shown("Tuesday from 11 pm EST to 1 am EST", 1).has(shown("Wednesday at 1 am EST")[0])
}

test "a time that's said again on another clock is offered on that clock's day" {
  expect shown("Tuesday at 8 am my time, 11 pm your time", 1)
    .has(shown("Monday at 11 pm your time")[0])
  expect rewritten("Tuesday at 8 am (10 pm your time)", choice: 2) == rewritten("Tuesday at 7 am")
}

const spans: List<Str> = ["A to B", "from A until B", "A - B", "A through B", "between A and B"]

fn span_of(start: Str, end: Str, drawn: u8) -> Text {
  (lead, some(rest)) = pick(spans, drawn).cut('A') else panic("no start")
  lead + start + rest.trim_suffix("B") + end
}

fn has_instant(all: [Meaning], instant: Int) -> Bool {
  all.any(meaning => meaning.when is :at(at) and at.instant == instant)
}

test "however the days of a span are written, its last day is among the meanings" (
  ahead: u8,
  length: u8,
  drawn: (u8, u8),
) {
  (longest, form) = [(6, "W"), (27, "the Dth"), (300, "D M")][drawn.0 % 3]
  first = thursday + 1 + Int(ahead) % longest
  last = first + 1 + Int(length) % longest
  [start, end] = [first, last].map(day => {
    date = calendar.date_of(Day.of(day) else panic("no day"))
    match form {
      "W" => copy calendar.weekday_of(day).title
      "the Dth" => "the {date.day}th"
      else => "{date.day} {calendar.months[date.month - 1]}"
    }
  })[..] else panic("not two")

  all = meanings_in(span_of(start, end, drawn.1), 1)
  expect all.any(meaning => meaning.when is :whole_day(whole) and whole.day == last)

  // A span that's in order as it stands gains nothing.
  alone = meanings_in(end)
  if alone is [only] and only.when is :whole_day(whole) and whole.day == last {
    expect all == alone or meanings_in(start).size > 1
  }
}

// Returns a quarter of an hour in the fortnight from 12 January.
fn moment(quarters: Int) -> Conversion {
  convert((thursday + 5) * 1440 + quarters * 15, samples.tel_aviv_to_denver())
}

test "the end of a span of hours is among the meanings, on either side of midnight" (
  start: u16,
  length: u8,
  drawn: u8,
) {
  quarters = Int(start % 1200)
  (first, last) = (moment(quarters), moment(quarters + 1 + length % 95))
  span = span_of(
    "{long_date(first.reader.day)} {time_of_day(first.reader.minute)} your time",
    "{time_of_day(last.reader.minute)} your time",
    drawn,
  )
  all = meanings_in(span, 1)
  expect has_instant(all, last.instant)
  expect all.size == if first.reader.day == last.reader.day { 1 } else { 2 }
}

test "a time that's said again is offered as that time, even if it's an hour out" (
  start: u16,
  drawn: u8,
  is_mine_first: Bool,
) {
  quarters = Int(start % 1200)
  [right, wrong] = [moment(quarters), moment(quarters - 4)][..] else panic("not two")
  (own, other) = if is_mine_first {
    (right.writer, right.reader)
  } else {
    (right.reader, right.writer)
  }

  first = "{long_date(own.day)} at {time_of_day(own.minute)} {own.place} time"
  joiner = pick([", ", " / ", ", or ", ", which is "], drawn)
  again = meanings_in("{first}{joiner}{time_of_day(other.minute)} {other.place} time", 1)
  expect has_instant(again, right.instant)

  slip = if is_mine_first { wrong.reader } else { wrong.writer }
  expect has_instant(
    meanings_in("{first} ({time_of_day(slip.minute)} {slip.place} time)"),
    wrong.instant,
  )
}

test "a time that's said first on another clock is offered on that clock's day" {
  app = open_with(
    [],
    "Can we talk 9 am your time / 4 pm my time on Tuesday?",
    "Los Angeles",
    "Tokyo",
  )
  [tuesday, wednesday] = app.mentions()[0].meanings() else panic("not two meanings")
  expect tuesday.when is :at(at) and (at.reader.day, at.reader.minute) == (thursday + 5, 540)
  expect wednesday.when == app.mentions()[1].meanings()[0].when
  expect after_keys(app, ctrl_g).0.starts_with("Can we talk 9 am your time / ")
}

const far_apart: List<Str> = ["Los Angeles", "Tokyo", "London", "Sydney", "New York"]

test "one time on several clocks is offered as that time on each, whichever has the day" (
  start: u16,
  drawn: (u8, u8, u8),
  joiner: u8,
) {
  instant = moment(Int(start % 1200)).instant
  locals = [drawn.0, drawn.1, drawn.2].map(choice => {
    place = samples.place(pick(far_apart, choice))
    convert(instant, clocks.Parties { writer: place, reader: place }).writer
  })

  for count in 2..=3 {
    for dated in 0..count {
      body = List
        .filled_by(count, index => {
          day = if index == dated { " on {long_date(locals[index].day)}" } else { "" }
          "{time_of_day(locals[index].minute)} {locals[index].place} time{day}"
        })
        .join(pick([" / ", " or ", ", which is "], joiner))
      for index in 0..count { expect has_instant(meanings_in(body, index), instant) }
    }
  }
}
