// The warnings about each party's working hours and days off.
import tzdata
import ./app { App }
import ./calendar { Day, weekday_of }
import ./cards
import ./editing { open_with }
import ./meanings { WholeDay }
import ./samples { clock_text, thursday }

// Returns the warnings on the card of each meaning of the first phrase.
fn warned(app: App) -> List<Text> {
  :read(envelope, [mention, ..]) = app.reading.value else panic("no phrase")
  mention.meanings().map(meaning => {
    lines = cards.meaning_lines(meaning, "", envelope.parties)
    lines.last_items(meaning.warnings.size).map(line => line.runs[0].text).join(" ")
  })
}

const denver = "This is outside working hours in Denver."
const tel_aviv = "This is outside working hours in Tel Aviv."
const partly_denver = "Part of this is outside working hours in Denver."
const partly_tel_aviv = "Part of this is outside working hours in Tel Aviv."

test "a time or a stretch is warned of each party's hours" {
  (body, expected) = each(
    ("Tuesday at 11 am", denver),
    ("Tuesday at 6 pm", tel_aviv),
    ("Tuesday from 4 pm to 6 pm", partly_denver),
    ("Tuesday from 4 pm to 5 pm", denver),
    ("Tuesday from 5 pm to 6:01 pm", partly_tel_aviv),
    ("Tuesday from 5 pm to 9 am", "{partly_tel_aviv} {partly_denver}"),
    ("Sunday at 11 am", "Sunday is the weekend in Denver. {denver}"),
    ("Sunday at 5 pm", "Sunday is the weekend in Denver."),
  )
  expect warned(open_with([], body)) == [expected]
}

test "a time within both our hours is clear, and so is a day or a range" {
  body = each("Tuesday at 5 pm", "Tuesday from 5 pm to 6 pm", "Tuesday", "January 12-14")
  expect cards.standing_of(open_with([], body).mentions()[0]) is :clear
}

test "any time is within hours that last all day" {
  body = each("Tuesday at 11 am", "Tuesday from 11 pm to 10 am")
  app = open_with(["My hours: 00:00-24:00", "Your hours: 00:00-24:00"], body)
  expect cards.standing_of(app.mentions()[0]) is :clear
}

test "a listed day is warned of hours at its list's time, and not as a whole day" {
  expect warned(open_with([], "Monday or Tuesday at 11 am")) == [denver, ""]
}

test "each time of a move is warned of, and the hours between aren't" {
  lines: List<Str> = ["My hours: 00:00-24:00"]
  expect warned(open_with(lines, "Move it Tuesday from 5 pm to 1 am.")).last() == ""
  expect warned(open_with([], "Move it Tuesday from 6 pm to 4 pm.")).last() == "{tel_aviv} {denver}"
}

test "two parties in one place each keep their own hours and days off" {
  lines: List<Str> = ["My hours: 06:00-14:00", "Your days off: 2027-01-13"]
  (body, expected) = each(
    ("Tuesday at {each("7 am", "3 pm", "9 pm")}", tel_aviv),
    ("Wednesday at 9 am", "13 January 2027 is a day off in Tel Aviv."),
  )
  expect warned(open_with(lines, body, to: "Tel Aviv")) == [expected]
}

test "near a clock change, a stretch is warned of by where each of its minutes falls" (
  hours: (u8, u8),
  start: u16,
  length: u16,
  is_spring: Bool,
) {
  (opens, closes) = (Int(min(hours.0 % 48, hours.1 % 48)), Int(max(hours.0 % 48, hours.1 % 48)) + 1)
  (from, to) = (Int(start % 1440), Int(start % 1440) + length % 1439 + 1)
  date = if is_spring { "2027-03-14" } else { "2027-11-07" }
  app = open_with(
    ["Your hours: {clock_text(opens * 30)}-{clock_text(closes * 30)}"],
    "{date} from {calendar.time_of_day(from)} to {calendar.time_of_day(to)} UTC",
  )

  zone = tzdata.load("America/Denver") else panic("no zone")
  [only] = app.mentions()[0].meanings() else panic("not one meaning")
  :stretch(first, last) = only.when else panic("not a stretch")
  var inside = 0
  for instant in first.instant..last.instant {
    time = zone.to_local(Moment.from_seconds(instant * 60)).time
    if opens * 30 <= time.hour * 60 + time.minute < closes * 30 { inside += 1 }
  }

  expect only.warnings.has(:outside_hours("Denver")) == (inside == 0)
  expect only.warnings.has(:partly_outside_hours("Denver")) == (0 < inside < to - from)
}

const four_lines: List<Str> = [
  "My hours: 09:00-19:00",
  "Your hours: 07:30-15:00",
  "My days off: 2027-04-22",
  "Your days off: 2027-01-18, 2027-12-24 to 2027-12-31",
]

fn with_four_lines(body: Str) -> Text { warned(open_with(four_lines, body)).join(" / ") }

test with_four_lines {
  "Monday 18 January at 5 pm"     => "18 January 2027 is a day off in Denver."
  "Tuesday 19 January at 4:30 pm" => ""
  "22 April"                      => "22 April 2027 is a day off in Tel Aviv."
  "January 18-20"                 => "18 January 2027 is a day off in Denver."
  "April 21-26"                   => ""
  "23 December 2027"              => ""
  "30 December 2027 your time"    => "30 December 2027 is a day off in Denver."
}

test "a time goes by each party's own calendar and hours" {
  expect with_four_lines("Tuesday 19 January at 8 am")
    == "18 January 2027 is a day off in Denver. {tel_aviv} {denver}"
}

test "a day off on a weekend gets both warnings" {
  expect with_four_lines("26 December 2027")
    == "Sunday is the weekend in Denver. 26 December 2027 is a day off in Denver."
}

test "a weekend that's listed as days off is warned of in just the same cases" {
  days = "2027-01-08 to 2027-01-09, 2027-01-15 to 2027-01-16"
  body = each("Move it ", "")
    + each("7", "8", "9", "10", "7-10", "9-11")
    + " January"
    + each("", " at 00:30", " at 4 pm", " from 11 pm to midnight", " from 11 pm to 1 am")
    + each("", " your time")
  for meaning in open_with(["My days off: {days}"], body).mentions()[0].meanings() {
    for day in 20_823..20_832 {
      expect meaning.warnings.has(:day_off("Tel Aviv", day))
        == meaning.warnings.has(:weekend("Tel Aviv", day))
    }
  }
}

fn days_meant(app: App) -> List<Day> {
  app.mentions()[0].meanings().map(meaning => {
    :whole_day(WholeDay { day, .. }) = meaning.when else panic("not a day")
    day
  })
}

test "each party's count of working days skips their own days off" {
  app = open_with(["Your days off: 2027-01-11 to 2027-01-12"], "in 3 working days")
  expect days_meant(app).map(calendar.short_date) == ["Tue 12 Jan 2027", "Thu 14 Jan 2027"]
  expect warned(app) == ["12 January 2027 is a day off in Denver.", ""]
}

test "a count of working days either way lands where counting one day at a time does" (
  runs: List<(i8, u8)>,
  count: u8,
  is_back: Bool,
) {
  off = runs.first_items(8)
    .map(((from, more)) => (thursday + Int(from), thursday + Int(from) + more % 9))
  line = off.map(((first, last)) => "{date_text(first)} to {date_text(last)}").join(", ")
  lines: List<Str> = if off.is_empty() { [] } else { ["Your days off: {line}"] }
  var day = thursday, left = count % 60 + 1
  body = "{left} working days {if is_back { "ago" } else { "from now" }}"
  while left > 0 {
    day += if is_back { -1 } else { 1 }
    is_off = off.any(((first, last)) => first <= day <= last)
    if not is_off and weekday_of(day) is not :saturday | :sunday { left -= 1 }
  }

  expect days_meant(open_with(lines, body)).last() == day
}

fn date_text(day: Int) -> Text { "{calendar.date_of(day)}" }

test "a count that runs off the calendar is flagged" {
  body = each("in 1 working day", "2 working days ago")
  app = open_with(["My days off: 1000-01-01 to 9999-12-31"], body)
  expect app.mentions()[0].outcome == :trouble(:not_in_calendar)
}
