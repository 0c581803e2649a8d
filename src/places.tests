import tzdata
import zone

const sample = """
  covers 2027-01-01 2027-12-31  # A comment.

  place St. John's
  also Newfoundland, Island
  works Mon Tue Wed Thu Fri
  offset -03:30 NST
  change 2027-03-14T05:30Z -02:30 NDT

  place Malé
  also Island
  works sun mon tue wed thu
  offset +05:00
  """

test "a place is found by any name that's its alone" {
  table = parse(sample)
  expect table.find(each("St. John's", "st.john’s", "NEWFOUNDLAND"))?.name == "St. John's"
  expect table.find("MALÉ")?.workdays == [:sunday, :monday, :tuesday, :wednesday, :thursday]
  expect table.find(each("Island", "NST", "Oslo", "")) is none
}

test "a change takes effect at its minute in UTC" {
  place = parse(sample).places[0]
  change = 20_891 * 1440 + 330
  expect place.timeline.offset_at(change - 1) == -210 and place.timeline.offset_at(change) == -150
}

test "a name in a sentence gives all that it stands for" {
  table = parse(sample)
  (size, named) = table.name_at(tokens.tokenize("St. John's time")) else panic("no name")
  expect size == 5 and named.size == 1
  expect table.name_at(tokens.tokenize("island time"))?.1.size == 2
  expect table.name_at(tokens.tokenize("NDT"))?.1[0].offset == -150
}

test "a mistake is reported with its line" {
  (right, wrong, line_number, mistake) = each(
    ("2027-12-31", "2026-12-31", 1, Mistake.bad_span),
    ("2027-12-31", "2027-12-31 x", 1, :bad_span),
    ("covers", "#", 3, :misplaced),
    ("place Malé", "place", 9, :no_name),
    ("place Malé", "place Newfoundland", 9, :name_taken),
    ("place Malé", "place St. John's", 3, :name_taken),
    ("place Malé", "place NST", 9, :name_taken),
    ("Thu Fri", "Thu Fry", 5, :bad_weekdays),
    ("works Mon", "# Mon", 3, :incomplete),
    ("offset +05:00", "", 9, :incomplete),
    ("offset -03:30", "# ", 7, :misplaced),
    ("+05:00", "+24:00", 12, :bad_offset),
    ("+05:00", "05:00", 12, :bad_offset),
    ("T05:30Z", "T05:30", 7, :bad_instant),
    ("2027-03-14", "2028-03-14", 7, :change_order),
    ("also Island", "aka Island", 10, :unknown_line),
  )
  expect parse(sample.replace(right, wrong)) fails BadTable { line_number: at, mistake: found }
    and at == line_number
    and found == mistake
}

expect parse("") fails BadTable { mistake: :no_places, .. }

test "a damaged table is read or refused" (at: u8, size: u8, inserted: Text) {
  _ = parse(sample.first_bytes(at) + inserted + sample.last_bytes(size)) catch _ { return }
}

// Returns the instants at which the library's own code has a zone's clock show `wall`.
fn reference_instants(clock: zone.Zone, wall: Int) -> List<Int> {
  match clock.to_moment(zone.Zone.new_utc().to_local(Moment.from_seconds(wall * 60))) {
    :unique(only) => [only.seconds() / 60]
    :ambiguous(first, second) => [first.seconds() / 60, second.seconds() / 60]
    :skipped(_, _) => []
  }
}

test "the built-in table agrees with IANA's database, each week and around each change" {
  table = built_in()
  for line in built_in_text.utf8_lossy().lines() {
    (name, some(zone_name)) = (line.strip_prefix("place ") else continue).cut('#') else continue
    clock = tzdata.load(zone_name.trim()) else panic("no zone")
    timeline = (table.find(name) else panic("no place")).timeline
    var walls = List<Int>()
    for wall in timeline.start()..timeline.end() by 7 * 1440 { walls.push(wall) }
    for period in timeline.periods {
      for step in [-61, -60, -1, 0, 59, 60] { walls.push(period.start + period.offset + step) }
    }

    for wall in walls.filter(wall => timeline.reaches(wall)) {
      expect timeline.instants_showing(wall) == reference_instants(clock, wall)
    }
  }
}
