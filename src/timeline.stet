// One place's offsets from UTC over the years, and conversions between its clock and UTC.
//
// An *instant* is a count of minutes since 1970 in UTC. A *wall* time is what a clock shows,
// counted in the same way.
import ./calendar { day_at, minutes_per_day }

// Minutes ahead of UTC.
pub type Offset = Int where -minutes_per_day < it < minutes_per_day

// The instants from `start` up to `end`, during which the clock isn't changed.
pub data Period { start: Int, end: Int, offset: Offset } where start < end

pub type Timeline { pub readonly periods: List<Period> }
  claim @periods.size > 0
  claim every i in 1..@periods.size { @periods[i - 1].end == @periods[i].start }
  claim every j in 0..@periods.size {
    every i in 0..j { @periods[i].end <= @periods[j].start }
  }

// Whether this offset is in force at this instant.
pub spec fn Timeline.has_offset(self, instant: Int, offset: Int) -> Bool {
  any period in @periods {
    period.start <= instant < period.end and period.offset == offset
  }
}

// Whether the clock shows `wall` at this instant.
pub spec fn Timeline.shows(self, instant: Int, wall: Int) -> Bool {
  @has_offset(instant, wall - instant)
}

// Whether the clock shows `wall` at some instant other than this one.
pub spec fn Timeline.also_shows(self, instant: Int, wall: Int) -> Bool {
  any other: Int { other != instant and @shows(other, wall) }
}

pub fn Timeline.steady(period: Period) -> Timeline {
  claim result.periods == [period]

  Timeline { periods: [period] }
}

pub fn Timeline.start(self) -> Int { @periods[0].start }

pub fn Timeline.end(self) -> Int { @periods[@periods.size - 1].end }

// Puts a new offset in force from `at` on. Returns false, and changes nothing, unless `at` is after
// every earlier change and before the end.
pub fn Timeline.change(edit self, at: Int, offset: Offset) -> Bool {
  claim result == (old @periods[@periods.size - 1].start < at < old @end())
  claim @start() == old @start() and @end() == old @end()
  claim every instant: Int {
    every other: Offset {
      @has_offset(instant, other)
        == if result and at <= instant < @end() {
          other == offset
        } else {
          (old self).has_offset(instant, other)
        }
    }
  }

  last = @periods[@periods.size - 1]
  if not last.start < at < last.end { return false }
  @periods[@periods.size - 1].end = at
  @periods.push(Period { start: at, end: last.end, offset })
  true
}

// Returns none if the timeline doesn't reach this instant.
pub fn Timeline.offset_at(self, instant: Int) -> Offset? {
  claim (result is not none) == (@start() <= instant < @end())
  claim every offset: Offset { @has_offset(instant, offset) == (result == offset) }

  if instant < @start() { return none }
  for period in @periods {
    if instant < period.end { return period.offset }
  }

  none
}

// Whether the timeline reaches every instant at which any clock could show `wall`.
pub fn Timeline.reaches(self, wall: Int) -> Bool {
  @start() + minutes_per_day <= wall < @end() - minutes_per_day
}

// Returns the instants at which the clock shows `wall`, from the earliest. There are none if a
// change skips that time, and several if one repeats it.
pub fn Timeline.instants_showing(self, wall: Int) -> List<Int> {
  claim every instant: Int { result.has(instant) == @shows(instant, wall) }
  claim every j in 0..result.size {
    every i in 0..j { result[i] < result[j] }
  }

  var instants = List<Int>()
  for at, period in @periods {
    invariant every instant in instants { at > 0 and instant < @periods[at - 1].end }

    instant = wall - period.offset
    if period.start <= instant < period.end { instants.push(instant) }
  }

  instants
}

// Whether this is the first instant at which the clock shows `wall` or a later time.
pub spec fn Timeline.first_gets_to(self, instant: Int, wall: Int) -> Bool {
  (any offset: Offset { @has_offset(instant, offset) and instant + offset >= wall })
    and every earlier: Int {
      every offset: Offset {
        if earlier < instant and @has_offset(earlier, offset) { earlier + offset < wall }
      }
    }
}

// Returns the instant at which the clock first shows `wall` or jumps over it.
pub fn Timeline.first_getting_to(self, wall: Int) -> Int? {
  claim (result is not none) == @reaches(wall)
  claim if result is some(instant) { @first_gets_to(instant, wall) }

  if not @reaches(wall) { return none }
  period = try @periods.first_where(each => wall - each.offset < each.end)
  max(period.start, wall - period.offset)
}

// The same, as if the first and last offsets held beyond the timeline's ends.
pub fn Timeline.nearest_getting_to(self, wall: Int) -> Int {
  claim if @reaches(wall) { @first_gets_to(result, wall) }

  at = @periods.find_where(each => wall - each.offset < each.end) else @periods.size - 1
  instant = wall - @periods[at].offset
  if at == 0 { instant } else { max(@periods[at].start, instant) }
}

// Whether the clock's date is `day` at some instant from `start` up to `end`.
pub spec fn Timeline.has_date(self, day: Int, start: Int, end: Int) -> Bool {
  any period in @periods { period.has_date(day, start, end) }
}

// The instants that are in the period, in the stretch and on the day have to overlap.
spec fn Period.has_date(self, day: Int, start: Int, end: Int) -> Bool {
  midnight = day * 1440 - @offset
  max(max(@start, start), midnight) < min(min(@end, end), midnight + 1440)
}

// Returns the dates that the clock has from `start` up to `end`. One may be given twice.
pub fn Timeline.dates_during(self, start: Int, end: Int) -> List<Int> {
  claim every day: Int { result.has(day) == @has_date(day, start, end) }

  var dates = List<Int>()
  for period in @periods {
    (from, to) = (max(start, period.start), min(end, period.end))
    if from >= to { continue }
    (first, last) = (day_at(from + period.offset), day_at(to - 1 + period.offset))
    spec earlier = dates
    for date in first..last + 1 {
      invariant every day: Int { dates.has(day) == (earlier.has(day) or first <= day < date) }

      dates.push(date)
    }
  }

  dates
}

// A change that puts the clock forward.
pub data Jump { at: Int, before: Offset, after: Offset }

// Whether the clock makes this change, and passes over `wall` in doing so.
pub spec fn Timeline.skips(self, jump: Jump, wall: Int) -> Bool {
  @has_offset(jump.at - 1, jump.before)
    and @has_offset(jump.at, jump.after)
    and jump.at + jump.before <= wall < jump.at + jump.after
}

// Returns a change that jumps over `wall`. There is one for any time that the clock never shows.
pub fn Timeline.jump_over(self, wall: Int) -> Jump? {
  claim if result is some(jump) { @skips(jump, wall) }
  claim if result is none and @reaches(wall) {
    any period in @periods { @shows(wall - period.offset, wall) }
  }

  for i in 1..@periods.size {
    // The clock has either shown `wall` by the start of the previous period, or not passed it.
    invariant if @reaches(wall) {
      @periods[i - 1].start + @periods[i - 1].offset <= wall
        or any period in @periods { period.start <= wall - period.offset < period.end }
    }

    at = @periods[i].start
    jump = Jump { at, before: @periods[i - 1].offset, after: @periods[i].offset }
    if at + jump.before <= wall < at + jump.after { return jump }
  }

  none
}

// As in "UTC+2" or "UTC-3:30".
pub fn offset_text(offset: Offset) -> Text {
  sign = if offset < 0 { "-" } else { "+" }
  (hours, minutes) = (offset.abs() / 60, offset.abs() % 60)
  if minutes == 0 { "UTC{sign}{hours}" } else { "UTC{sign}{hours}:{minutes.zero_pad(2)}" }
}
