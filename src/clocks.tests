import ./samples

fn read_text(text: Str) -> WrittenClock? {
  all = tokens.tokenize(text)
  var words = Words.new(all, 0)
  read(edit words, places.built_in(), samples.tel_aviv_to_denver())
}

const winter = "2027-01-12 16:00"

fn offsets(clock: Str, time: Str = winter) -> Text {
  some(:known(found)) = read_text(clock) else panic("{clock} isn't a known clock")
  offsets_on(found, time)
}

fn doubtful_offsets(clock: Str) -> Text {
  some(:doubtful(found)) = read_text(clock) else panic("{clock} isn't a doubtful clock")
  offsets_on(found, winter)
}

// Returns each offset from UTC that the time may be read by, with a ! if it's flagged.
fn offsets_on(found: [Clock], time: Str) -> Text {
  wall = samples.minutes(time)
  var shown = List<Text>()
  for fix in found.flat_map(each => each.fixes(wall)) {
    offset = Offset.of(wall - fix.instant) else panic("that's no offset")
    shown.push_unique(timeline.offset_text(offset) + if fix.oddity is none { "" } else { "!" })
  }

  shown.join(" ")
}

test "the ways to name one clock" {
  text = each(
    "your time",
    ", Denver time",
    "(denver)",
    "in Denver time",
    "Mountain",
    "MT works",
    "MST",
    "Mountain Standard Time",
    "UTC-7",
    "GMT−07:00",
    "-0700",
    "Denver time (UTC-7)",
  )
  expect offsets(text) == "UTC-7"
  expect offsets("my time") == "UTC+2" and offsets("St. John's time") == "UTC-3:30"
}

test "a name that fits several clocks gives them all" {
  expect offsets("IST") == "UTC+5:30 UTC+0 UTC+1! UTC+2"
  expect offsets("local time") == "UTC+2 UTC-7"
}

test "a place that may begin a clause is doubtful, and gives the writer's clock too" {
  expect doubtful_offsets(each("Denver will call", "Mountain works")) == "UTC-7 UTC+2"
  expect offsets(each("Denver time will do", "Denver on Tuesday", "Denver.")) == "UTC-7"
}

test "an offset that's out of season is offered beside the place's own" {
  july = "2027-07-13 16:00"
  expect offsets(each("EST", "Eastern Standard Time", "New York time, UTC-5"), july)
    == "UTC-4 UTC-5!"
  expect offsets(each("EDT", "ET"), july) == "UTC-4"
  expect offsets("GMT", july) == "UTC+1 UTC+0!" and offsets("UTC", july) == "UTC+0"
}

test "a skipped or repeated time is flagged, and offered by both offsets" {
  expect offsets("Denver time", "2027-03-14 02:30") == "UTC-7! UTC-6!"
  expect offsets("Denver time", "2027-11-07 01:30") == "UTC-6! UTC-7!"
  expect offsets(each("MDT", "Denver time, UTC-6"), "2027-11-07 01:30") == "UTC-6"
}

test "a day that the table doesn't reach gets no guess" {
  expect offsets("Denver time", each("2024-06-01 12:00", "2036-06-01 12:00")) fails NotCovered {}
}

test "a clock that isn't in the table is noticed" {
  expect read_text(each("Lisbon time", "HKT", "their time", "(Buenos Aires time)"))
    is some(:unknown(_))
  expect read_text(each("is a good time", "Next time", ", Denver will call", "in Denver", "OK"))
    is none
}
