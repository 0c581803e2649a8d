import tzdata
import ./cards
import ./samples { header, header_lines, thursday, zones }

fn read_text(text: Str) -> Reading { read(text, places.built_in()) }

test "phrases are found in the body, and counted from the header's date" {
  text = each(
    "{header}Zoë, tomorrow?",
    "\u{feff}date:2027-01-07\r\nTO: colorado \r\nFrom: Israel\r\nSubject: tomorrow",
  )
  :read(envelope, mentions) = read_text(text) else panic("not read")
  expect envelope.parties == samples.tel_aviv_to_denver()
  expect mentions.map(mention => text[mention.start..mention.end]) == ["tomorrow"]
  expect mentions[0].outcome is :meanings(all)
    and all[0].when == :whole_day(meanings.WholeDay { day: 20_826 })
}

test "nothing is read without a whole header" {
  expect read_text("") == :unread(:missing(:from))
  expect read_text("From: Paris\nTo: Oslo") == :unread(:unknown_place(:to, "Oslo"))
  expect read_text("From: Paris\nTo: Tokyo\nTo: Seoul") == :unread(:repeated(:to))
  expect read_text("From: Paris\nTo: Tokyo\nDate: 2027-01-07\nto:") == :unread(:repeated(:to))
  expect read_text("From: Paris\nTo: Tokyo\nDate: 3/4/2027") == :unread(:bad_date)
}

test "hours and days off may be anywhere in the header, and aren't phrases" {
  text = "your days off: 2027-01-18\r\nFrom: Paris\nMy hours: 09:00-19:00\nTo: Paris\n"
    + "Date: 2027-01-07\nMy days off: 2027-01-11 to 2027-01-12"
  :read(envelope, []) = read_text(text) else panic("not read, or has a phrase")
  expect envelope.parties.writer_schedule.value == Schedule {
    hours: schedules.Hours { start: 540, end: 1140 },
    days_off: [schedules.DaysOff { first: 20_829, last: 20_830 }],
  }

  expect envelope.parties.reader_schedule.value == Schedule {
    hours: schedules.Hours { start: 480, end: 1080 },
    days_off: [schedules.DaysOff { first: 20_836, last: 20_836 }],
  }
}

test "a bad line of hours or days off is reported by name, and nothing is read" {
  (lines, words) = each(
    ("My hours: 18:00-09:00", "The My hours: line needs"),
    ("Your hours: 9 to 5", "The Your hours: line needs"),
    ("Your days off: 2027-02-30", "The Your days off: line needs"),
    ("My days off: 2027-03-02 to 2027-03-01", "The My days off: line needs"),
    ("Your hours: 07:00-15:00\nYour hours: 07:00-15:00", "more than one Your hours: line"),
    ("My days off: 2027-03-01\nMy days off: 2027-03-02", "more than one My days off: line"),
  )
  text = "{header_lines()}{lines}\n\nTuesday at 11 am"
  expect read_text(text) is :unread(problem) and cards.problem_text(problem).contains(words)
}

test "a new letter has the date on the writer's clock" {
  parties = samples.tel_aviv_to_denver()
  late = Moment.from_seconds(samples.minutes("2027-01-07 22:30") * 60)
  expect blank(parties, late) == "From: Tel Aviv\nTo: Denver\nDate: 2027-01-08\n\n"
  expect blank(parties, Moment.epoch()) == "From: Tel Aviv\nTo: Denver\nDate: \n\n"
}

const vocabulary = """
  Tuesday next last this week weeks in of on the at from to between and or tomorrow tonight night 12
  3 4 0 24 30 2027 9999 th : / - . , ( ) pm am noon midnight quarter past March working days ago your
  time Denver EST UTC + T Z é all times are any Lisbon 14 through
  """

test "any mix of a phrase's words is read, and its phrases don't overlap" (
  choices: List<(u8, Bool)>,
  today: calendar.Day,
  is_covered: Bool,
) {
  all = vocabulary.words().list()
  date = calendar.date_of(if is_covered { thursday } else { today })
  var text = header_lines(date: "{date}") + "\n"
  for (choice, has_space) in choices {
    text.add(all[choice % all.size] + if has_space { " " } else { "" })
  }

  :read(_, mentions) = read_text(text) else panic("not read")
  var end = 0
  for mention in mentions {
    expect end <= mention.start < mention.end
    expect mention.outcome is not :meanings([])
    end = mention.end
  }
}

// The library's zones share nothing with the program's table or its arithmetic.
test "a written time reaches the reader as the library says, near any change and far from one" (
  pair: (u8, u8),
  start_day: u16,
  minutes: i16,
) {
  (writer, writer_zone) = zones[pair.0 % zones.size]
  (reader, reader_zone) = zones[pair.1 % zones.size]
  (some(from), some(to)) =
    (tzdata.load(writer_zone), tzdata.load(reader_zone)) else panic("no zone")
  start = calendar.date_of(20_500 + start_day % 3000).start_of_day()
  change = from.next_change(start) else panic("no change")
  written = from.to_local(change).plus(1m * minutes) else panic("no time")
  (instants, flag) = match from.to_moment(written) {
    :unique(only) => (List.filled(1, only), "")
    :ambiguous(first, second) => ([first, second][..].map(each => each), "repeated")
    :skipped(first, second) => ([second, first][..].map(each => each), "skipped")
  }

  time = "{written.time.hour.zero_pad(2)}:{written.time.minute.zero_pad(2)}"
  half = if written.time.hour < 12 { "am" } else { "pm" }
  words = if 10 <= written.time.hour <= 12 { "{time} {half}" } else { time }
  text = header_lines(writer, reader) + "Shall we say {written.date} at {words}?"
  :read(_, [mention]) = read_text(text) else panic("no phrase")
  :meanings(all) = mention.outcome else panic("no meanings")
  expect all.size == instants.size
  for index, meaning in all {
    :at(at) = meaning.when else panic("not a time")
    expected = to.to_local(instants[index])
    expect calendar.date_of(at.reader.day) == expected.date
    expect at.reader.minute == expected.time.hour * 60 + expected.time.minute
    expect meaning.warnings.any(each => each is :skipped(..)) == (flag == "skipped")
    expect meaning.warnings.has(:repeated(writer)) == (flag == "repeated")

    weekend = if reader is "Tel Aviv" | "Cairo" { [5, 6] } else { [6, 7] }
    expect meaning.warnings.has(:weekend(reader, at.reader.day))
      == weekend.has(expected.date.weekday())
  }
}

test "a day on any clock spans the hours that the library says, for both parties" (
  drawn: (u8, u8, u8),
  start_day: u16,
  distance: u8,
) {
  (owner, owner_zone) = zones[drawn.0 % zones.size]
  parties = [zones[drawn.1 % zones.size], zones[drawn.2 % zones.size]]
  own = tzdata.load(owner_zone) else panic("no zone")
  change = own.next_change(calendar.date_of(20_500 + start_day % 3000).start_of_day())
    else panic("no change")
  day = calendar.Day.of(own.to_local(change).date.day_number() + Int(distance % 5) - 2)
    else panic("no day")

  // A day begins at the first quarter of an hour that has its date.
  bounds = [day, day + 1].map(each => {
    var at = Moment.from_seconds((each - 1) * 86_400)
    while own.to_local(at).date.day_number() < each { at += 15m }
    at
  })

  top = header_lines(parties[0].0, parties[1].0)
  :read(envelope, [mention]) =
    read_text("{top}Is {calendar.date_of(day)} {owner} time good?") else panic("no phrase")
  :meanings([only]) = mention.outcome else panic("not one meaning")
  lines = cards.meaning_lines(only, "", envelope.parties).map(line => line.runs[0].text)
  for (name, zone) in parties {
    line = lines.first_where(each => each.starts_with(name)) else panic("no line")
    if name == owner {
      expect line.ends_with("{calendar.short_date(day)}, the whole day")
      continue
    }

    (from, to) = line.cut_text(" to ")
    for index, text in [from, to else ""] {
      local = (tzdata.load(zone) else panic("no zone")).to_local(bounds[index])
      expect text.contains(calendar.time_of_day(local.time.hour * 60 + local.time.minute))
      expect line.contains(calendar.short_date(local.date.day_number()))
    }
  }
}

fn with_lines(lines: Str) -> Reading { read_text("{header_lines()}{lines}\n\nTuesday at 5 pm") }

test "a line of days off that isn't used is reported by name" {
  lines = each("Subject: Renewal\nYour days off: 2027-01-12", "Your days off 2027-01-12")
  expect with_lines(lines) is :unread(problem)
    and cards.problem_text(problem).contains("Your days off")
  expect with_lines("Subject: Renewal").mentions().size == 1
}

test "a line of hours or days off above the first blank line is either used or reported by name" {
  (field, value) = each<(Field, Str)>(
    (:my_hours, "09:00-10:00"),
    (:your_hours, "09:00-10:00"),
    (:my_days_off, "2027-01-12"),
    (:your_days_off, "2027-01-12"),
  )
  used = with_lines("{field.label}: {value}")
  label = each(
    copy field.label,
    field.label.upper_ascii(),
    " {field.label}",
    field.label.replace(" ", "  "),
    field.label.replace(" ", "\u{a0}"),
  )
  var lines: List<Text> = [
    "From: Tel Aviv", "To: Denver", "Date: 2027-01-07", "Cc: Sam", "Dear Dana,",
  ]
  lines.insert(each(0..=5), label + each(": ", " ", " - ", "=") + value)
  match read_text(lines.join(each("\n", "\r\n"))) {
    :read(envelope, _) => expect used is :read(right, _) and envelope == right
    :unread(problem) => expect cards.problem_text(problem).contains(field.label)
  }
}

test "other lines aren't reported" {
  expect with_lines(
    each(
      "\nYour hours are long.",
      " \r\nMy days off: 2027-01-12",
      "Your hourly rate",
      "My days",
      "Subject: Your hours",
    )
  ) is :read(..)
}
