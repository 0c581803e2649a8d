// When each party is at work: their hours and days off, as the letter's header gives them.
import ./calendar { Day, day_at, minutes_per_day, weekday_of }
import ./places { Place }
import ./timeline { Offset, Period }

// Minutes since midnight on the party's own clock. The end isn't one of them.
pub data Hours { start: Int, end: Int } where 0 <= start < end <= minutes_per_day

// Whether a clock that shows `wall` is within the hours, on any day.
pub spec fn Hours.has(self, wall: Int) -> Bool { @start <= wall.floor_mod(1440) < @end }

// Returns the first time from `wall` on that's within the hours.
fn Hours.next_inside(self, wall: Int) -> Int {
  claim result >= wall and @has(result)
  claim every earlier: Int {
    if wall <= earlier < result { not @has(earlier) }
  }

  minute = wall.floor_mod(minutes_per_day)
  if @start <= minute < @end { wall } else { wall + (@start - minute).floor_mod(minutes_per_day) }
}

// Returns the first time from `wall` on that's outside the hours, unless they last all day.
fn Hours.next_outside(self, wall: Int) -> Int? {
  claim if result is some(next) { next >= wall and not @has(next) }
  claim every earlier: Int {
    if wall <= earlier and (result is not some(next) or earlier < next) { @has(earlier) }
  }

  if @end - @start == minutes_per_day { return none }
  minute = wall.floor_mod(minutes_per_day)
  if @start <= minute < @end { wall + @end - minute } else { wall }
}

// A run of days off, with both its ends.
pub data DaysOff { first: Day, last: Day } where first <= last

const usual_hours = Hours { start: 8 * 60, end: 18 * 60 }

pub data Schedule { hours: Hours = usual_hours, days_off: List<DaysOff> = [] }

// The writer or the reader. They may be in one place, and still have different schedules.
pub data Party { place: Frozen<Place>, schedule: Frozen<Schedule> }

pub spec fn Party.has_off(self, day: Int) -> Bool {
  any run in @schedule.days_off { run.first <= day <= run.last }
}

pub spec fn Party.works_on(self, day: Int) -> Bool {
  @place.workdays.has(weekday_of(day)) and not @has_off(day)
}

// Returns a run of their days off that has this day.
pub fn Party.days_off_at(self, day: Int) -> DaysOff? {
  claim (result is not none) == @has_off(day)
  claim if result is some(run) { @schedule.days_off.has(run) and run.first <= day <= run.last }

  @schedule.days_off.first_where(run => run.first <= day <= run.last)
}

// Whether this instant is within their hours and on a day that they work, by the offset in force.
pub spec fn Party.is_at_work(self, instant: Int) -> Bool {
  any offset: Offset {
    @place.timeline.has_offset(instant, offset)
      and @schedule.hours.has(instant + offset)
      and @works_on((instant + offset).floor_div(1440))
  }
}

// Whether they're at work at every instant from `start` up to `end`.
pub fn Party.works_through(self, start: Int, end: Int) -> Bool {
  claim result == every instant in start..end { @is_at_work(instant) }

  for instant in start..end {
    if not @works_at(instant) { return false }
  }

  true
}

fn Party.works_at(self, instant: Int) -> Bool {
  claim result == @is_at_work(instant)

  wall = instant + (@place.timeline.offset_at(instant) else return false)
  @schedule.hours.next_inside(wall) == wall
    and not @place.is_weekend(day_at(wall))
    and @days_off_at(day_at(wall)) is none
}

pub type Side = inside | outside

// Whether some instant from `start` up to `end` is on this side of their hours, by their clock.
pub spec fn Party.has_minute(self, side: Side, start: Int, end: Int) -> Bool {
  any period in @place.timeline.periods {
    period_has_minute(period, @schedule.hours, side, start, end)
  }
}

spec fn period_has_minute(period: Period, hours: Hours, side: Side, start: Int, end: Int) -> Bool {
  any wall: Int {
    max(start, period.start) <= wall - period.offset < min(end, period.end)
      and hours.has(wall) == (side is :inside)
  }
}

pub fn Party.is_ever(self, side: Side, start: Int, end: Int) -> Bool {
  claim result == @has_minute(side, start, end)

  @place.timeline.periods.any(period => is_ever_in(period, @schedule.hours, side, start, end))
}

fn is_ever_in(period: Period, hours: Hours, side: Side, start: Int, end: Int) -> Bool {
  claim result == period_has_minute(period, hours, side, start, end)

  (from, to) = (max(start, period.start) + period.offset, min(end, period.end) + period.offset)
  if from >= to { return false }
  next = if side is :inside { hours.next_inside(from) } else { hours.next_outside(from) }
  next is some(wall) and wall < to
}

// Returns their next working day after `day`, or their last one before it.
pub fn Party.next_workday(self, day: Int, is_back: Bool) -> Int {
  require not @place.workdays.is_empty()
  claim @works_on(result) and if is_back { result < day } else { day < result }
  claim every other: Day {
    if day < other < result or result < other < day { not @works_on(other) }
  }

  var at = day
  loop {
    at += if is_back { -1 } else { 1 }
    match @days_off_at(at) {
      some(run) => at = if is_back { run.first } else { run.last }  // A run may last for years.
      none => if not @place.is_weekend(at) { return at }
    }
  }
}

// Reads hours such as 09:00-19:00.
pub fn parse_hours(text: Str) -> Hours? {
  (from, some(to)) = text.cut('-') else return none
  start = try calendar.parse_minutes(from.trim())
  end = if to.trim() == "24:00" { minutes_per_day } else { try calendar.parse_minutes(to.trim()) }
  if 0 <= start < end <= minutes_per_day { Hours { start, end } } else { none }
}

// Reads days such as "2027-01-18, 2027-12-24 to 2027-12-31".
pub fn parse_days_off(text: Str) -> List<DaysOff>? {
  var runs = List<DaysOff>()
  for item in text.split(',') { runs.push(try parse_run(item)) }
  runs
}

fn parse_run(text: Str) -> DaysOff? {
  (from, to) = match text.words().list()[..] {
    [only] => (only, only)
    [from, word, to] if word.equals_no_case_ascii("to") => (from, to)
    else => return none
  }

  (first, last) = (try calendar.parse_day(from), try calendar.parse_day(to))
  if first <= last { DaysOff { first, last } } else { none }
}
