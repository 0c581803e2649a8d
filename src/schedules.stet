// When each party is at work: their hours and days off, as the letter's header gives them.
import ./calendar { Day, minutes_per_day }

// Minutes since midnight on the party's own clock. The end isn't one of them.
pub data Hours { start: Int, end: Int } where 0 <= start < end <= minutes_per_day

// A run of days off, with both its ends.
pub data DaysOff { first: Day, last: Day } where first <= last

pub const usual_hours = Hours { start: 8 * 60, end: 18 * 60 }

pub data Schedule { hours: Hours = usual_hours, days_off: List<DaysOff> = [] }

// Reads hours such as 09:00-19:00.
pub fn parse_hours(text: Str) -> Hours? {
  (from, some(to)) = text.cut('-') else return none
  start = try calendar.parse_minutes(from.trim())
  end = if to.trim() == "24:00" { minutes_per_day } else { try calendar.parse_minutes(to.trim()) }
  if 0 <= start < end <= minutes_per_day { Hours { start, end } } else { none }
}

// Reads days such as "2027-01-18, 2027-12-24 to 2027-12-31".
pub fn parse_days_off(text: Str) -> List<DaysOff>? {
  var runs = List<DaysOff>()
  for item in text.split(',') { runs.push(try parse_run(item)) }
  runs
}

fn parse_run(text: Str) -> DaysOff? {
  (from, to) = match text.words().list()[..] {
    [only] => (only, only)
    [from, word, to] if word.equals_no_case_ascii("to") => (from, to)
    else => return none
  }

  (first, last) = (try calendar.parse_day(from), try calendar.parse_day(to))
  if first <= last { DaysOff { first, last } } else { none }
}
