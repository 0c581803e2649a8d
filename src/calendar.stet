// Days, weekdays and times of day. A day is its number, counted from 1 January 1970.
import time { Date }

pub const minutes_per_day = 1440
pub const noon = 720

// The days whose year has four digits.
pub type Day = Int where -354_285 <= it <= 2_932_896

pub table Weekday | title: Str {
  monday          | "Monday"
  tuesday         | "Tuesday"
  wednesday       | "Wednesday"
  thursday        | "Thursday"
  friday          | "Friday"
  saturday        | "Saturday"
  sunday          | "Sunday"
}

pub fn Weekday.short(self) -> Str { @title[..3] }

pub fn weekday_of(day: Int) -> Weekday {
  claim Int(result) == (day + 3).floor_mod(7)  // Day 0 was a Thursday.

  Weekday.all[(day.floor_mod(7) + 3) % 7]
}

// Returns the first such weekday on or after `day`.
pub fn on_or_after(day: Int, weekday: Weekday) -> Int {
  claim weekday_of(result) == weekday and day <= result < day + 7

  day + (Int(weekday) - Int(weekday_of(day))).floor_mod(7)
}

// Returns the last such weekday on or before `day`.
pub fn on_or_before(day: Int, weekday: Weekday) -> Int {
  claim weekday_of(result) == weekday and day - 7 < result <= day

  on_or_after(day - 6, weekday)
}

// Returns none if there's no such date, or its year doesn't have four digits.
pub fn day_of(year: Int, month: Int, day_of_month: Int) -> Day? {
  Day.of((try Date.of(year, month, day_of_month)).day_number())
}

// Reads a date such as 2027-01-07.
pub fn parse_day(text: Str) -> Day? { Day.of((try Date.parse(text)).day_number()) }

// Reads a time from 00:00 to 23:59.
pub fn parse_minutes(text: Str) -> Int? {
  (hours, some(minutes)) = text.cut(':') else return none
  if hours.size != 2 or minutes.size != 2 { return none }
  clock = try time.TimeOfDay.of(try hours.parse_digits(10), try minutes.parse_digits(10), 0)
  clock.hour * 60 + clock.minute
}

pub fn date_of(day: Day) -> Date { Date.from_day_number(day) }

pub const months: [Str; 12] = [
  "January", "February", "March", "April", "May", "June",
  "July", "August", "September", "October", "November", "December",
]

// As in "12 January 2027".
pub fn plain_date(day: Day) -> Text {
  date = date_of(day)
  "{date.day} {months[date.month - 1]} {date.year}"
}

// As in "Tuesday 12 January 2027".
pub fn long_date(day: Day) -> Text { "{weekday_of(day).title} {plain_date(day)}" }

// As in "Tue 12 Jan 2027".
pub fn short_date(day: Day) -> Text {
  date = date_of(day)
  "{weekday_of(day).short()} {date.day} {months[date.month - 1][..3]} {date.year}"
}

// Returns the day of a clock's reading, which is in minutes since the start of day 0.
pub fn day_at(wall: Int) -> Int { wall.floor_div(minutes_per_day) }

// As in "4:30 pm". People disagree about 12 am and 12 pm, so those are "00:00" and "noon".
pub fn time_of_day(wall: Int) -> Text {
  since_midnight = wall.floor_mod(minutes_per_day)
  hour = since_midnight / 60
  minute = (since_midnight % 60).zero_pad(2)
  if since_midnight == noon { return "noon" }
  if hour == 0 { return "00:{minute}" }
  "{(hour - 1) % 12 + 1}:{minute} {if hour < 12 { "am" } else { "pm" }}"
}

expect parse_day("1000-01-01") == -354_285 and parse_day("9999-12-31") == 2_932_896
expect parse_day("0999-12-31") is none and day_of(2027, 2, 29) is none
expect long_date(20_830) == "Tuesday 12 January 2027" and short_date(20_830) == "Tue 12 Jan 2027"

expect [0, 30, 60, 720, 750, 965, -1].map(time_of_day)
  == ["00:00", "00:30", "1:00 am", "noon", "12:30 pm", "4:05 pm", "11:59 pm"]

test "weekdays agree with the library's" (day: Day) {
  expect Int(weekday_of(day)) + 1 == date_of(day).weekday()
}
