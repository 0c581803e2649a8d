// Times of day, such as "4 pm", "half past nine" and "2-4": how they're read, and what they may
// mean.
import ./calendar { minutes_per_day, noon }
import ./words { Words }

// How much the writer has said about which half of the day it is.
pub type Style =
  | bare  // "4", which may not be a time at all
  | open  // "4:30", "four o'clock"
  | am
  | pm
  | midnight
  | twenty_four_hour

// `minutes` is negative for "quarter to". `part` is one that's written right after it.
pub data Face { hour: Int, minutes: Int = 0, style: Style, part: Part? = none }

// A time, or a stretch of time. "10 to 5" may also be ten minutes to five.
pub data WrittenTime {
  start: Face,
  end: Face? = none,
  may_be_minutes_to: Bool = false,
  has_to: Bool = false,        // Its two ends are joined by "to".
  follows_part: Bool = false,  // Its day's part comes before it, and so is beside its start.
  may_be_move: Bool = false,   // Its ends may also be an old time, and an earlier new one.
}

// Returns it without its own parts of the day, for a listed day that has another.
pub fn WrittenTime.for_other_part(self, follows_part: Bool) -> WrittenTime {
  WrittenTime {
    ..self,
    start: Face { ..@start, part: none },
    end: @end.map(end => Face { ..end, part: none }),
    follows_part,
  }
}

pub table Part | wording: Str {
  morning      | "in the morning"
  afternoon    | "in the afternoon"
  evening      | "in the evening"
  night        | "at night"
}

// Reads a time. It may be a bare number only if `allows_bare`, as it does after "at". A bare number
// mustn't be followed by a noun, unless `is_more` says that the noun is more of the phrase.
pub fn read(edit words: Words, allows_bare: Bool, is_more: fn(Words) -> Bool) -> WrittenTime? {
  opening = Words.new(words.tokens, words.at)
  start = try read_start(edit words)
  time = words.attempt((edit rest) => read_end(edit rest, opening, start, allows_bare, is_more))
    else WrittenTime { start }
  if is_time(time, words, allows_bare, is_more) { time } else { none }
}

// Reads the rest of a stretch, whose `start` was read at `opening`.
pub fn read_end(
  edit words: Words,
  opening: Words,
  start: Face,
  allows_bare: Bool,
  is_more: fn(Words) -> Bool,
) -> WrittenTime? {
  words.skip_abbreviation_dot()
  has_to = words.sees("to")
  may_be_minutes_to = not opening.sees("from between", -1)
    and has_to
    and start.is_just_number()
    and start.hour is 5 | 10 | 15 | 20
    and start.minutes == 0
  if words.sees("-") and words.starts_line() { return none }  // That's the next item of a list.
  if sees_offset(words, start) { return none }
  joiners = if opening.sees("between", -1) { "and" } else { "- to until till" }
  if not words.accept(joiners) { return none }
  end = try read_face(edit words)
  time = WrittenTime { start, end: with_part(edit words, end), may_be_minutes_to, has_to }
  if time.spans(none).is_empty() { return none }
  if is_time(time, words, allows_bare, is_more) { time } else { none }
}

// Reads a single time, or the first of a stretch.
pub fn read_start(edit words: Words) -> Face? {
  // The twenty of "from twenty to four" isn't minutes.
  is_hour = words.sees("from between", -1) and words.sees("to", 1) and not words.sees("quarter")
  from_hour = if is_hour { none } else { words.attempt(read_from_hour) }
  face = try (from_hour else read_face(edit words))
  with_part(edit words, face)
}

fn with_part(edit words: Words, face: Face) -> Face {
  Face { ..face, part: words.attempt(read_part) }
}

// Whether the dash after `start` is an offset's sign, as in "16:00 -07:00" and "09:00:00-10:00".
fn sees_offset(words: Words, start: Face) -> Bool {
  var after = Words.new(words.tokens, words.at)
  if not (after.accept("-") and after.is_joined()) { return false }
  hours = after.digits(2, 2) else return false
  if not after.accept_joiner(":") or after.digits(2, 2) is none { return false }
  if hours > 12 or after.runs_on() or after.can_read(read_half) { return false }

  has_seconds = words.sees(":", -2) and words.sees(":", -4) and words.is_joined(-3)
  has_seconds or (not words.is_joined() and start.style is :twenty_four_hour and hours < start.hour)
}

fn is_time(time: WrittenTime, after: Words, allows_bare: Bool, is_more: fn(Words) -> Bool) -> Bool {
  if not (time.end else time.start).is_just_number() { return true }
  is_signaled = allows_bare or not time.start.is_just_number()
  is_signaled and (not after.sees_noun() or is_more(after))
}

fn Face.is_just_number(self) -> Bool { @style is :bare and @part is none }

// half past four, half four, a quarter to 5 pm, 20 minutes past nine, at ten after four
fn read_from_hour(edit words: Words) -> Face? {
  follows_at = words.sees("at @", -1)
  is_quarter = words.accept("quarter") or words.accept_all("a quarter")
  is_half = not is_quarter and words.accept("half")
  may_be_hour = words.sees_kind(:number) or (words.sees("five ten") and not follows_at)
  minutes = if is_quarter {
    15
  } else if is_half {
    30
  } else if words.accept("five") {
    5
  } else {
    try (words.digits(1, 2) else read_spelled_minutes(edit words))
  }

  // "10 to 5" may be a stretch, and the five of "send five after 4 pm" is a count.
  is_minutes = words.accept("minutes") or is_quarter or is_half or not may_be_hour or minutes == 25
  is_loose = words.sees("before after") or (is_quarter and words.sees("of till"))
  if is_loose and not is_quarter and not (follows_at and minutes % 5 == 0) { return none }

  is_before = (is_loose and words.accept("before of till")) or (is_minutes and words.accept("to"))
  is_after = not is_before and (words.accept("past after") or is_half)
  if minutes > 59 or not (is_before or is_after) { return none }
  is_sure = words.sees("past", -1) or (is_quarter and not is_loose)

  face = try read_face(edit words)
  if face.minutes != 0 or (is_loose and face.style is :bare and words.sees_noun()) { return none }
  style = if face.style is :bare and is_sure and not words.sees_noun() {
    Style.open
  } else {
    face.style
  }

  Face { hour: face.hour, minutes: if is_before { -minutes } else { minutes }, style }
}

// ten, fifteen, twenty-five, forty five
fn read_spelled_minutes(edit words: Words) -> Int? {
  if words.accept("ten") { return 10 }
  if words.accept("fifteen") { return 15 }
  for index, word in ["twenty", "thirty", "forty", "fifty"] {
    if words.accept(word) { return 20 + 10 * index + (words.attempt(read_units) else 0) }
  }

  none
}

fn read_units(edit words: Words) -> Int? {
  if words.is_joined() { words.skip("-") }
  units = try words.number_word()
  if units <= 9 { units } else { none }
}

// 4, four o'clock, 4:30, 4.30 pm, 16:00, noon
pub fn read_face(edit words: Words) -> Face? {
  if words.accept("noon midday") or words.accept_all("12 noon") {
    return Face { hour: 12, style: :pm }
  }

  if words.accept("midnight") or words.accept_all("12 midnight") {
    return Face { hour: 12, style: :midnight }
  }

  has_leading_zero = words.peek() is some(token) and token.text.starts_with("0")
  (hour, minutes, is_clear) = try read_numbers(edit words)
  half = read_half(edit words)
  if minutes > 59 or hour * 60 + minutes > minutes_per_day { return none }
  if words.runs_on() and not words.sees("z utc gmt") { return none }

  style: Style = match half {
    some(:am) if hour == 12 and minutes == 0 => :midnight
    some(stated) if 1 <= hour <= 12 => stated
    some(stated) if (hour > 12) == (stated is :pm) => :twenty_four_hour
    some(_) => return none
    none if not is_clear => :bare
    none => if has_leading_zero or hour > 12 { :twenty_four_hour } else { :open }
  }

  Face { hour, minutes, style }
}

// Reads the hour and the minutes, and says whether they're plainly a time.
fn read_numbers(edit words: Words) -> (Int, Int, Bool)? {
  if words.digits(3, 4) is some(both) {
    if not (words.accept("hrs") or words.can_read(read_half)) { return none }
    return (both / 100, both % 100, true)
  }

  hour = try (words.digits(1, 2) else words.number_word())
  is_clear = words.sees(": h")
  if words.accept_joiner(": . h") {
    minutes = try words.digits(2, 2)
    if words.is_joined(1) { _ = words.accept_all(": 00") }
    return (hour, minutes, is_clear)
  }

  if words.accept_all("o ' clock") { return (hour, 0, true) }
  (hour, words.attempt(read_minutes_apart) else 0, false)
}

// The minutes of "four thirty", "four oh five", "4 30 pm" and "at 16 30."
fn read_minutes_apart(edit words: Words) -> Int? {
  if words.accept("oh") { return read_units(edit words) }
  if read_spelled_minutes(edit words) is some(spelled) { return spelled }
  if words.starts_line() { return none }
  follows_at = words.sees("at @", -2)
  minutes = try words.digits(2, 2)
  ends_clause = (words.peek() is none or words.sees(". , ; ? ! )")) and not words.runs_on()
  if words.can_read(read_half) or (follows_at and ends_clause) { minutes } else { none }
}

fn read_half(edit words: Words) -> Style? {
  if words.accept("am") or words.accept_all("a . m") { return :am }
  if words.accept("pm") or words.accept_all("p . m") { :pm } else { none }
}

// Reads "in the morning" or "at night".
pub fn read_part(edit words: Words) -> Part? {
  if not words.is_capitalized(1) { words.skip_abbreviation_dot() }
  for part in Part.all {
    if words.accept_all(part.wording) { return part }
  }

  none
}

// Minutes from the start of the day that's named. They pass 24 hours in the night that follows it,
// and are negative in the night before.
pub data Span { start: Int, end: Int? = none }

// Whether it runs back from an old time to a new one, and so isn't a stretch.
pub fn Span.is_move(self) -> Bool { @end is some(end) and end < @start }

fn Span.plus_days(self, days: Int) -> Span {
  Span {
    start: @start + days * minutes_per_day,
    end: @end.map(end => end + days * minutes_per_day),
  }
}

// Returns all that the time may mean, the likeliest first. `day_part` is the part that's written
// with its day, as in "Tuesday morning".
pub fn WrittenTime.spans(self, day_part: Part?) -> List<Span> {
  end = @end else return @start.alone(day_part)
  parts = Parts {
    before: @start.part else if @follows_part { day_part } else { none },
    after: end.part else if @follows_part { none } else { day_part },
  }

  is_late = is_evening_or_night(parts.before else parts.after) or is_evening_or_night(day_part)
  var spans = List<Span>()
  for stretch in stretches(@start, end, parts) {
    for span in with_next_day(stretch, is_late and stretch.start < dawn) {
      spans.push_unique(if day_part is some(:morning) { @on_morning(span) } else { span })
    }
  }

  // "15 to 17" is on the 24-hour clock.
  if @may_be_minutes_to and (@start.hour <= 12 or end.hour <= 12) {
    spans.append(Face { ..end, minutes: end.minutes - @start.hour }.alone(day_part))
  }

  if @may_be_move {
    for move in moves(@start, end, parts) {
      spans.append(with_next_day(move, is_late and move.start < noon))
    }
  }

  spans
}

// Returns what it may mean as a single time.
fn Face.alone(self, day_part: Part?) -> List<Span> {
  is_late = is_evening_or_night(@part) or is_evening_or_night(day_part)
  @minutes_in(@part else day_part)
    .flat_map(start => with_next_day(Span { start }, is_late and start < noon))
}

spec fn starts_at(spans: [Span], minute: Int) -> Bool {
  any span in spans { span.start == minute }
}

spec fn ends_at(spans: [Span], minute: Int) -> Bool {
  any span in spans {
    span.end is some(end) and (end - minute).floor_mod(1440) == 0
  }
}

// The parts of the day that are beside a stretch's start and its end.
data Parts { before: Part?, after: Part? }

fn stretches(first: Face, last: Face, parts: Parts) -> List<Span> {
  // If a time with no am or pm can be in the part that's beside it, it's offered there. The
  // exception is an end at 12 in the morning, which needn't be offered as midnight.
  claim every minute in first.minutes_of_day() {
    if first.is_open() and fits(minute, parts.before) { starts_at(result, minute) }
  }

  claim every minute in last.minutes_of_day() {
    if last.is_open()
        and fits(minute, parts.after)
        and (minute != 0 or parts.after is not some(:morning)) {
      ends_at(result, minute)
    }
  }

  // A part that neither time can be in offers both halves of its own.
  claim if first.is_open() and is_in_neither(parts.before, first, last) {
    every minute in first.minutes_of_day() { starts_at(result, minute) }
  }

  claim if last.is_open() and is_in_neither(parts.after, first, last) {
    every minute in last.minutes_of_day() { ends_at(result, minute) }
  }

  first_part = part_for(first, parts.before, last, parts.after)
  last_part = part_for(last, parts.after, first, parts.before)
  var spans = stretches_in(first, first_part, last, last_part)

  // "From 11 to 1 in the morning" may start in the morning.
  if parts.before is none
      and parts.after is some(:morning | :night)
      and first.can_be_in(parts.after) {
    spans.append(stretches_in(first, parts.after, last, none))
  }

  spans
}

spec fn is_in_neither(part: Part?, first: Face, last: Face) -> Bool {
  part is not none and not first.can_be_in(part) and not last.can_be_in(part)
}

// A part that its own time can't be in goes to the other, if that can be in it and isn't in a part
// already. Otherwise it stays, and narrows nothing.
fn part_for(face: Face, own: Part?, other: Face, others: Part?) -> Part? {
  if face.can_be_in(own) or other.can_be_in(others) { return own }
  if own is not none and not other.can_be_in(own) { return own }
  if face.can_be_in(others) { others } else { none }
}

// Returns the stretches that two times make, when each has any am or pm that its part gives it. A
// part that narrows nothing gives both.
fn stretches_in(first: Face, first_part: Part?, last: Face, last_part: Part?) -> List<Span> {
  claim if first.is_open() and first_part is not none {
    every start in first.minutes_in(first_part) { starts_at(result, start) }
  }

  claim if last.is_open() and last_part is not none {
    every end in last.ends_in(last_part) { ends_at(result, end) }
  }

  is_open = first.lacks_half(first_part) or last.lacks_half(last_part)
  (starts, ends) = (first.minutes_in(first_part), last.ends_in(last_part))
  spans = joined(first, last, is_open, starts, ends)

  // A time that's still open has two minutes half a day apart, and one is near enough to the other.
  prove if first.is_open() and first_part is not none {
    every start in starts {
      if is_open {
        length_from(start, ends[0]) <= noon or length_from(start, ends[1]) <= noon
      } else {
        is_plausible(first, last, is_open, start, length_from(start, ends[0]))
      }
    }
  }

  prove if last.is_open() and last_part is not none {
    every end in ends {
      if is_open {
        length_from(starts[0], end) <= noon or length_from(starts[1], end) <= noon
      } else {
        is_plausible(first, last, is_open, starts[0], length_from(starts[0], end))
      }
    }
  }

  // After a pm, 12 in the morning is also midnight.
  if is_open or not last.is_twelve_in_morning(last_part) { return spans }
  to_midnight = starts
    .filter(start => noon <= start < minutes_per_day)
    .map(start => Span { start, end: minutes_per_day })
  to_midnight + spans
}

// Returns a stretch for each start and each end that plausibly go together.
fn joined(first: Face, last: Face, is_open: Bool, starts: [Int], ends: [Int]) -> List<Span> {
  claim every start in starts {
    every end in ends {
      if is_plausible(first, last, is_open, start, length_from(start, end)) {
        starts_at(result, start) and ends_at(result, end)
      }
    }
  }

  starts.flat_map(start => {
    ends
      .filter(end => is_plausible(first, last, is_open, start, length_from(start, end)))
      .map(end => Span { start, end: start + length_from(start, end) })
  })
}

// Returns the minutes until the clock next shows `end`.
fn length_from(start: Int, end: Int) -> Int { (end - start - 1).floor_mod(minutes_per_day) + 1 }

// "2 to 4 pm" doesn't start at 2 am, though "10:00 to 23:00" may well start in the morning.
// `is_open` says that one of the two has no am or pm, even from a part of the day.
fn is_plausible(first: Face, last: Face, is_open: Bool, start: Int, length: Int) -> Bool {
  // "9 am to 9 in the morning" is a whole day, but "9 am to 9 am" is two phrases.
  if length == minutes_per_day { return not is_open and (first.is_open() or last.is_open()) }
  if length <= noon or not is_open { return true }
  has_twenty_four_hour = first.style is :twenty_four_hour or last.style is :twenty_four_hour
  has_twenty_four_hour and start + length <= minutes_per_day
}

// A stretch that ends in a morning ends on the one that's named, unless that's beside its start.
fn WrittenTime.on_morning(self, stretch: Span) -> Span {
  end = stretch.end else panic("a stretch has an end")
  is_for_start = @follows_part and fits(stretch.start, :morning)
  if is_for_start or not fits(end % minutes_per_day, :morning) { return stretch }
  stretch.plus_days(-(end / minutes_per_day))
}

// A move may leave its part of the day, so that narrows only the time that it's beside.
fn moves(first: Face, last: Face, parts: Parts) -> List<Span> {
  (starts, ends) = (first.minutes_in(parts.before), last.minutes_in(parts.after))
  is_open = first.lacks_half(parts.before) or last.lacks_half(parts.after)
  longest = if is_open { noon } else { minutes_per_day }
  starts.flat_map(start => {
    ends.filter(end => 0 < start - end <= longest).map(end => Span { start, end })
  })
}

fn Face.is_open(self) -> Bool { @style is :bare | :open and 1 <= @hour <= 12 }

// Whether it has no am or pm, and no part of the day to give it one or both.
fn Face.lacks_half(self, part: Part?) -> Bool { @is_open() and part is none }

// Returns each minute of the day that this may be.
pub fn Face.minutes_of_day(self) -> List<Int> {
  claim result.size > 0

  // A time with no am or pm is offered in both halves of the day.
  claim if @style is :bare | :open and 1 <= @hour <= 11 {
    result.has(@hour * 60 + @minutes) and result.has((@hour + 12) * 60 + @minutes)
  }

  claim if @is_open() { result.size > 1 and (result[0] - result[1]).abs() == noon }

  morning = @hour % 12 * 60 + @minutes
  day_end = minutes_per_day + @minutes
  midnights: List<Int> = if @minutes < 0 { [day_end] } else { [day_end, @minutes] }
  match @style {
    :midnight => midnights
    :am => if morning < 0 { midnights } else { [morning] }
    :pm => [morning + noon]
    _ if not @is_open() => [@hour * 60 + @minutes]
    _ if @hour == 12 => [morning + noon] + if @minutes > 0 { [morning] } else { midnights }
    _ if @hour >= 7 => [morning, morning + noon]
    else => [morning + noon, morning]
  }
}

// Where the parts of the day begin and end, as loosely as anybody means them.
const dawn = 6 * 60
const morning_end = 13 * 60
const afternoon_end = 19 * 60
const evening_start = 15 * 60
const night_start = 16 * 60

// If the part of the day doesn't fit the time, as in "morning at 4 pm", the time stands.
fn Face.minutes_in(self, part: Part?) -> List<Int> {
  claim result.size > 0

  all = @minutes_of_day()
  if @can_be_in(part) { all.filter(minute => fits(minute, part)) } else { all }
}

// A stretch that ends at 12 in the morning may end at noon, whatever its start.
fn Face.ends_in(self, part: Part?) -> List<Int> {
  if @is_twelve_in_morning(part) { [noon] } else { @minutes_in(part) }
}

fn Face.is_twelve_in_morning(self, part: Part?) -> Bool {
  part is some(:morning) and @is_open() and @hour == 12 and @minutes == 0
}

fn Face.can_be_in(self, part: Part?) -> Bool {
  part is not none and @minutes_of_day().any(minute => fits(minute, part))
}

fn fits(minute: Int, part: Part?) -> Bool {
  match part {
    none => false
    some(:morning) => minute < morning_end
    some(:afternoon) => noon <= minute < afternoon_end
    some(:evening) => minute >= evening_start
    some(:night) => 0 < minute < dawn or minute >= night_start
  }
}

// Whether this minute of a day is in the part. A night has the midnight that begins the day, which
// `fits` leaves out because a written midnight at night ends it.
pub fn Part.has(self, minute: Int) -> Bool {
  fits(minute, self) or (self is :night and minute == 0)
}

// Returns the minute of its day at which the part starts.
pub fn Part.start(self) -> Int {
  match self {
    :morning => 0
    :afternoon => noon
    :evening => evening_start
    :night => night_start
  }
}

fn is_evening_or_night(part: Part?) -> Bool { part is some(:evening | :night) }

// The small hours of Tuesday night are on Wednesday, though some would put them on Tuesday.
fn with_next_day(span: Span, is_in_small_hours: Bool) -> List<Span> {
  if is_in_small_hours { [span.plus_days(1), span] } else { [span] }
}
