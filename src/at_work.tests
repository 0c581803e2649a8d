// The warnings about each party's working hours and days off.
import ./app { App }
import ./calendar { Day, weekday_of }
import ./cards
import ./editing { open_with }
import ./meanings { WholeDay }

// Returns the warnings on the card of each meaning of the first phrase.
fn warned(app: App) -> List<Text> {
  :read(envelope, [mention, ..]) = app.reading.value else panic("no phrase")
  mention.meanings().map(meaning => {
    lines = cards.meaning_lines(meaning, "", envelope.parties)
    lines.last_items(meaning.warnings.size).map(line => line.runs[0].text).join(" ")
  })
}

const four_lines: List<Str> = [
  "My hours: 09:00-19:00",
  "Your hours: 07:30-15:00",
  "My days off: 2027-04-22",
  "Your days off: 2027-01-18, 2027-12-24 to 2027-12-31",
]

fn with_four_lines(body: Str) -> Text { warned(open_with(four_lines, body)).join(" / ") }

test with_four_lines {
  "Monday 18 January at 5 pm"     => "18 January 2027 is a day off in Denver."
  "Tuesday 19 January at 4:30 pm" => ""
  "22 April"                      => "22 April 2027 is a day off in Tel Aviv."
  "January 18-20"                 => "18 January 2027 is a day off in Denver."
  "April 21-26"                   => ""
  "23 December 2027"              => ""
  "30 December 2027 your time"    => "30 December 2027 is a day off in Denver."
}

test "a day off on a weekend gets both warnings" {
  expect with_four_lines("26 December 2027")
    == "Sunday is the weekend in Denver. 26 December 2027 is a day off in Denver."
}

test "a weekend that's listed as days off is warned of in just the same cases" {
  days = "2027-01-08 to 2027-01-09, 2027-01-15 to 2027-01-16"
  body = each("Move it ", "")
    + each("7", "8", "9", "10", "7-10", "9-11")
    + " January"
    + each("", " at 00:30", " at 4 pm", " from 11 pm to midnight", " from 11 pm to 1 am")
    + each("", " your time")
  for meaning in open_with(["My days off: {days}"], body).mentions()[0].meanings() {
    for day in 20_823..20_832 {
      expect meaning.warnings.has(:day_off("Tel Aviv", day))
        == meaning.warnings.has(:weekend("Tel Aviv", day))
    }
  }
}

fn days_meant(app: App) -> List<Day> {
  app.mentions()[0].meanings().map(meaning => {
    :whole_day(WholeDay { day, .. }) = meaning.when else panic("not a day")
    day
  })
}

test "each party's count of working days skips their own days off" {
  app = open_with(["Your days off: 2027-01-11 to 2027-01-12"], "in 3 working days")
  expect days_meant(app).map(calendar.short_date) == ["Tue 12 Jan 2027", "Thu 14 Jan 2027"]
  expect warned(app) == ["12 January 2027 is a day off in Denver.", ""]
}

test "a count of working days either way lands where counting one day at a time does" (
  runs: List<(i8, u8)>,
  count: u8,
  is_back: Bool,
) {
  off = runs.first_items(8)
    .map(((from, more)) => (20_825 + Int(from), 20_825 + Int(from) + more % 9))
  line = off.map(((first, last)) => "{date_text(first)} to {date_text(last)}").join(", ")
  lines: List<Str> = if off.is_empty() { [] } else { ["Your days off: {line}"] }
  var day = 20_825, left = count % 60 + 1
  body = "{left} working days {if is_back { "ago" } else { "from now" }}"
  while left > 0 {
    day += if is_back { -1 } else { 1 }
    is_off = off.any(((first, last)) => first <= day <= last)
    if not is_off and weekday_of(day) is not :saturday | :sunday { left -= 1 }
  }

  expect days_meant(open_with(lines, body)).last() == day
}

fn date_text(day: Int) -> Text { "{calendar.date_of(day)}" }

test "a count that runs off the calendar is flagged" {
  body = each("in 1 working day", "2 working days ago")
  app = open_with(["My days off: 1000-01-01 to 9999-12-31"], body)
  expect app.mentions()[0].outcome == :trouble(:not_in_calendar)
}
