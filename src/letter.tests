import ./samples

fn read_text(text: Str) -> Reading { read(text, places.built_in()) }

test "phrases are found in the body, and counted from the header's date" {
  text = each(
    "From: Tel Aviv\nTo: Denver\nDate: 2027-01-07\n\nZoë, tomorrow?",
    "\u{feff}date:2027-01-07\r\nTO: colorado \r\nFrom: Israel\r\nSubject: tomorrow",
  )
  :read(envelope, mentions) = read_text(text) else panic("not read")
  expect envelope.parties == samples.tel_aviv_to_denver()
  expect mentions.map(mention => text[mention.start..mention.end]) == ["tomorrow"]
  expect mentions[0].outcome is :meanings(all) and all[0].when == :whole_day(20_826, none)
}

test "nothing is read without a whole header" {
  expect read_text("") == :unread(:missing(:from))
  expect read_text("From: Paris\nTo: Oslo") == :unread(:unknown_place(:to, "Oslo"))
  expect read_text("From: Paris\nTo: Tokyo\nTo: Seoul") == :unread(:repeated(:to))
  expect read_text("From: Paris\nTo: Tokyo\nDate: 3/4/2027") == :unread(:bad_date)
}

test "a new letter has the date on the writer's clock" {
  parties = samples.tel_aviv_to_denver()
  late = Moment.from_seconds(samples.minutes("2027-01-07 22:30") * 60)
  expect blank(parties, late) == "From: Tel Aviv\nTo: Denver\nDate: 2027-01-08\n\n"
  expect blank(parties, Moment.epoch()) == "From: Tel Aviv\nTo: Denver\nDate: \n\n"
}

const vocabulary = """
  Tuesday next last this week weeks in of on the at from to between and or tomorrow tonight night 12
  3 4 0 24 30 2027 9999 th : / - . , ( ) pm am noon midnight quarter past March working days ago your
  time Denver EST UTC + T Z é
  """

test "any mix of a phrase's words is read, and its phrases don't overlap" (
  choices: List<(u8, Bool)>,
  today: calendar.Day,
  is_covered: Bool,
) {
  all = vocabulary.words().list()
  date = calendar.date_of(if is_covered { 20_825 } else { today })
  var text = "From: Tel Aviv\nTo: Denver\nDate: {date}\n"
  for (choice, has_space) in choices {
    text.add(all[choice % all.size] + if has_space { " " } else { "" })
  }

  :read(_, mentions) = read_text(text) else panic("not read")
  var end = 0
  for mention in mentions {
    expect end <= mention.start < mention.end
    expect mention.outcome is not :meanings([])
    end = mention.end
  }
}
