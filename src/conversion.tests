import ./samples

fn local_text(local: Local) -> Text {
  "{calendar.short_date(local.day)} {calendar.time_of_day(local.minute)}"
}

fn both(utc: Str, writer: Str, reader: Str) -> (Text, Text) {
  parties = Parties { writer: samples.place(writer), reader: samples.place(reader) }
  converted = convert(samples.minutes(utc), parties)
  (local_text(converted.writer), local_text(converted.reader))
}

test "the gap between two clocks depends on the day" {
  expect both("2027-03-09 14:00", "Tel Aviv", "Denver")
    == ("Tue 9 Mar 2027 4:00 pm", "Tue 9 Mar 2027 7:00 am")
  expect both("2027-03-16 14:00", "Tel Aviv", "Denver")
    == ("Tue 16 Mar 2027 4:00 pm", "Tue 16 Mar 2027 8:00 am")
  expect both("2026-12-31 14:00", "Adelaide", "St. John's")
    == ("Fri 1 Jan 2027 00:30", "Thu 31 Dec 2026 10:30 am")
}

test "each side's weekend goes by its own calendar" {
  converted = convert(samples.minutes("2027-01-07 23:00"), samples.tel_aviv_to_denver())
  expect converted.writer.is_weekend and not converted.reader.is_weekend
}

test "a day whose midnight is skipped begins at the jump" {
  parties = Parties { writer: samples.place("Santiago"), reader: samples.place("London") }
  day = calendar.day_of(2027, 9, 5) else panic("no day")
  Bounds { start, end } = bounds_of(day, :place(parties.writer), parties) else panic("not covered")
  expect local_text(start.writer) == "Sun 5 Sep 2027 1:00 am"
    and end.instant - start.instant == 23 * 60
  expect bounds_of(0, :place(parties.writer), parties) is none
}

test "a day begins at a jump over its midnight, wherever that starts" {
  (change, begins, minutes) = each(
    ("2027-03-09T23:30Z +01:00", "00:30", 23 * 60 + 30),
    ("2027-03-09T23:00Z +02:00", "1:00 am", 23 * 60),
    ("2027-03-09T23:00Z +01:00", "00:00", 24 * 60),
  )
  place = samples.supplied("works Mon\noffset +00:00\nchange {change}")
  parties = Parties { writer: place, reader: place }
  day = calendar.day_of(2027, 3, 10) else panic("no day")
  Bounds { start, end } = bounds_of(day, :place(place), parties) else panic("not covered")
  expect local_text(start.writer) == "Wed 10 Mar 2027 {begins}"
  expect end.instant - start.instant == minutes
  expect bounds_of(day - 1, :place(place), parties)?.end == start
}
