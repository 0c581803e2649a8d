import ./tokens

fn unpadded(minute: Int) -> Text { "{minute / 60}:{(minute % 60).zero_pad(2)}" }

// Returns what a time may mean. `text` begins with the word before the time.
fn meant(text: Str, part: Part? = none) -> Text {
  all = tokens.tokenize(text)
  var words = Words.new(all, 1)
  time = read(edit words, words.sees("at from between", -1), _ => false) else return "not a time"
  time.spans(part)
    .map(span => {
      unpadded(span.start) + if span.end is some(end) { "-{unpadded(end)}" } else { "" }
    })
    .join(" ")
}

test "a time that has one meaning" {
  text = each(
    "at 4:30 pm",
    "at 4.30PM",
    "say 4:30 p.m.",
    "say 16:30",
    "at 16:30:00",
    "at 16.30",
    "say 16h30",
    "say 1630 hrs",
    "say 430pm",
    "at 4 30 pm",
    "say four thirty pm",
    "at half four pm",
    "at 16:30 pm",
    "say half past four in the afternoon",
    "at 30 minutes to 5 pm",
  )
  expect meant(text) == "16:30"
  expect meant(each("say 04:30", "say 4:30 am")) == "4:30"
  expect meant(each("say noon", "at 12 noon", "at 12 pm")) == "12:00"
  expect meant(each("at 12:30 am", "at 00:30")) == "0:30"
  expect meant("at 24:00") == "24:00"
}

test "a time with no am or pm has both" {
  expect meant(each("at 4", "at 4 on Tuesday", "say 4:00", "say four o'clock")) == "16:00 4:00"
  expect meant("say quarter to ten") == "9:45 21:45"
  expect meant("at ten to one") == "12:50 0:50"
  expect meant("at 12") == "12:00 24:00 0:00"
}

test "midnight is at either end of a day" {
  expect meant(each("at midnight", "at 12 am", "at 12:00 a.m.")) == "24:00 0:00"
  expect meant("at a quarter to midnight") == "23:45"
  expect meant("at midnight", :night) == "24:00"
}

test "the part of the day chooses a half, but never overrules am or pm" {
  expect meant("at 9", :morning) == "9:00" and meant("at 9", each(Part.evening, :night)) == "21:00"
  expect meant("at 1", :night) == "25:00 1:00"
  expect meant("at 4 pm", :morning) == "16:00"
}

test "stretches" {
  expect meant(each("say 2-4 pm", "from 2 pm to 4", "between two and 4pm", "say 14:00–16:00"))
    == "14:00-16:00"
  expect meant("say 11-1 pm") == "11:00-13:00"
  expect meant("from 9 to 5") == "9:00-17:00 21:00-29:00"
  expect meant("from 11 p.m. until 1 a.m.") == "23:00-25:00"
  expect meant("say 10:00-23:00") == "10:00-23:00 22:00-23:00"
  expect meant("at 10 to 5 pm") == "10:00-17:00 16:50"
  expect meant("at 4 pm to 5 people") == "16:00"
}

test "other numbers aren't times" {
  text = each(
    "say 4",
    "at 4 stores",
    "at 4%",
    "at 4.5",
    "at 1,000",
    "at 25:00",
    "at 4:75",
    "at 13 am",
    "say 2-4",
    "say five to ten people",
    "at 4th",
    "at 1600",
    "say half 4",
    "at 16:00:30",
  )
  expect meant(text) == "not a time"
}

test "a part of the day doesn't rule out what people mean by it" {
  expect meant("at 5:30", :night).starts_with("17:30")
  expect meant("at 1 am", :evening) == "25:00 1:00"
}

// The hours that somebody might give each part of the day, counting on into the next morning.
table hours_of(part: Part) -> (Int, Int) {
  :morning   => (1, 13)
  :afternoon => (12, 19)
  :evening   => (15, 27)
  :night     => (16, 30)
}

test "any time in a part of the day is offered when it's written with that part" {
  part = each(Part.all)
  (first, end) = hours_of(part)
  minute = each(first..end) * 60 + each(0, 30)
  half = each("", if minute % 1440 < 720 { " am" } else { " pm" })
  text = "at {(minute / 60 + 11) % 12 + 1}:{(minute % 60).zero_pad(2)}{half}"
  expect meant(text, part).words().has(unpadded(minute))
}

test "a morning hour that's written with the night before it is offered on the next day" {
  hour = each(1..12)
  expect meant("at {hour} am", each(Part.evening, :night)) == "{hour + 24}:00 {hour}:00"
}

test "the minutes of a time aren't dropped, or taken for its hour" {
  expect meant("at 20 to 4 pm").ends_with("15:40")
  expect meant(each("at ten after four pm", "at four ten pm")) == "16:10"
}

const minute_words: List<Str> = [
  "five", "ten", "fifteen", "twenty", "twenty-five", "thirty", "thirty five", "forty", "forty-five",
  "fifty", "fifty-five",
]

test "every way to say each five minutes of an hour offers that time" {
  minutes = each(1..12) * 5
  (hour, name, next) = each((4, "four", "five"), (9, "9", "10"))
  words = minute_words[minutes / 5 - 1]
  var forms: List<Text> = [
    "{name} {if minutes == 5 { "oh " } else { "" }}{words} pm",
    "{hour + 12} {minutes.zero_pad(2)}",
  ]

  if minutes < 30 {
    for said in [
      if minutes == 15 { "a quarter" } else { words },
      "{minutes}",
      "{minutes} minutes",
    ] {
      forms.append(["{said} past {name} pm", "{said} after {name} pm"])
    }
  } else if minutes > 30 {
    left = 60 - minutes
    for said in [if left == 15 { "quarter" } else { minute_words[left / 5 - 1] }, "{left}"] {
      forms.append(["{said} to {next} pm", "{said} before {next} pm"])
    }
  }

  for form in forms {
    expect meant("at {form}").words().has("{hour + 12}:{minutes.zero_pad(2)}")
  }
}

test "a stretch's start keeps its minutes, however they're said" {
  start = each(
    "half past",
    "half",
    "quarter past",
    "a quarter to",
    "ten past",
    "20 past",
    "5 minutes to",
  ) + each(" four pm", " 4 pm")
  expected = "{meant("at {start}")}-18:00"
  expect meant(each("from {start} to 6 pm", "between {start} and 6 pm")) == expected
}

test "the to of a stretch doesn't make minutes of its start" {
  expect meant("from 10 to 5 pm") == "10:00-17:00"
  expect meant(each("from 25 to 4 pm", "from twenty to four pm")) == "not a time"
}

test "a count before a time isn't its minutes" {
  expect meant(each("send five after 4 pm", "have 30 minutes before 4 pm")) == "not a time"
  expect meant("at 16 12 January") == "16:00"
  expect meant("at 15 to 17") == "15:00-17:00"
}

test "an hour in words may begin a stretch" {
  expect meant("say ten to four pm") == "10:00-16:00 15:50"
  expect meant(each("say eleven to one pm", "at eleven to one pm")) == "11:00-13:00"
}
