// Ways to name a day, such as "next Tuesday", "a week from tomorrow" and "Friday 8 January".
import ./calendar { Weekday }
import ./dates { WrittenDate }
import ./day_numbers { WrittenNumber }
import ./ranges { WrittenRange }
import ./vague_days
import ./words { Words }

pub type Which = plain | this | coming | next | last

pub type Base =
  | from_today(Int)
  | weekday(Weekday, Which)
  | in_week(Weekday, weeks_ahead: Int)
  | date(WrittenDate)
  | range(WrittenRange)
  | number(WrittenNumber)
  | vague  // "every Tuesday", "the following day"

pub type Shift = days(Int) | workdays(Int)

pub data WrittenDay {
  base: Base,
  weekday: Weekday? = none,  // What the writer says that the base's weekday is.
  shift: Shift = :days(0),
  is_past: Bool = false,  // It's a date whose weekday has a "last".
  length: Text? = none,   // The "two weeks" of "for two weeks from Monday".
}

// Returns the day that it's counted from, if its count may also be a length of time.
pub fn WrittenDay.start_of_length(self) -> WrittenDay? {
  if @length is none { none } else { WrittenDay { ..self, shift: :days(0) } }
}

// Whether it's just a weekday's name, which doesn't say what week it's in.
pub fn WrittenDay.is_plain_weekday(self) -> Bool {
  @base is :weekday(_, :plain) and @shift == :days(0) and @length is none
}

pub fn read(edit words: Words) -> WrittenDay? {
  if words.attempt(read_counted) is some(day) { return day }
  if vague_days.accept(edit words) { return WrittenDay { base: :vague } }
  day = try words.attempt(read_unshifted)
  if vague_days.accept_after(edit words, day) { WrittenDay { base: :vague } } else { day }
}

// Reads a day that's counted from another.
pub fn read_counted(edit words: Words) -> WrittenDay? {
  words.attempt(read_shifted) else read_after_next(edit words)
}

// in 3 days, two weeks ago, a week from Tuesday, the day after tomorrow
fn read_shifted(edit words: Words) -> WrittenDay? {
  (start, follows_for) = (words.at, words.sees("for", -1))
  is_ahead = words.accept("in")
  shift = if not is_ahead and accept_the_day(edit words) {
    Shift.days(1)
  } else {
    try read_length(edit words)
  }

  may_be_length = follows_for and not is_ahead and words.sees("from")
  length = if may_be_length { words.written_since(start) } else { none }

  today = Base.from_today(0)
  if words.accept_all("from now") { return WrittenDay { base: today, shift, length } }
  if words.accept("ago") { return WrittenDay { base: today, shift: shift.reversed() } }

  // "A week on Tuesday" is a day, and "two days on Tuesday" isn't.
  links = if words.sees("day days", -1) { "from after before" } else { "from after before on" }
  is_back = words.sees("before")
  from =
    words.attempt((edit rest) => if rest.accept(links) { read_unshifted(edit rest) } else { none })
  if from is some(day) {
    // Nothing is counted from a range, or from the Tuesday of "Tuesday week" or "Tuesday next
    // month".
    if day.base is :range(_) or day.shift != :days(0) or vague_days.accept_after(edit words, day) {
      return WrittenDay { base: :vague }
    }

    return WrittenDay { ..day, shift: if is_back { shift.reversed() } else { shift }, length }
  }

  if not is_ahead { return none }
  skip_time(edit words)
  WrittenDay { base: today, shift }
}

// "Day after tomorrow" often goes without its "the", but "any day after tomorrow" is another thing.
fn accept_the_day(edit words: Words) -> Bool {
  if words.accept_all("the day") { return true }
  is_other = words.sees("any business each every first next other some week working", -1)
  not is_other and words.sees("tomorrow yesterday", 2) and words.accept("day")
}

// Moves past the end of "in 3 days' time".
fn skip_time(edit words: Words) {
  if words.accept_all("' s time") or words.accept_all("' time") { return }
  if not Words.new(words.tokens, words.at + 1).sees_noun() { words.skip("time") }
}

fn read_count(edit words: Words) -> Int? {
  if words.accept("a") { 1 } else { words.digits(1, 4) else words.number_word() }
}

fn read_length(edit words: Words) -> Shift? {
  count = try read_count(edit words)
  if words.accept("day days") { return :days(count) }
  if words.accept("week weeks") {
    return :days(7 * count + (words.attempt(read_odd_days) else 0))
  }

  if words.accept("fortnight") { return :days(14 * count) }
  if words.accept("working business") and words.accept("day days") {
    :workdays(count)
  } else {
    none
  }
}

// The 3 of "two weeks and 3 days".
fn read_odd_days(edit words: Words) -> Int? {
  if not words.accept("and") { return none }
  count = try read_count(edit words)
  if words.accept("day days") { count } else { none }
}

fn Shift.reversed(self) -> Shift {
  match self {
    :days(count) => :days(-count)
    :workdays(count) => :workdays(-count)
  }
}

// the Tuesday after next
fn read_after_next(edit words: Words) -> WrittenDay? {
  words.skip("the")
  weekday = try read_weekday(edit words)
  if not words.accept_all("after next") or words.sees("week month year") { return none }
  WrittenDay { base: :weekday(weekday, :coming), shift: :days(7) }
}

// Tuesday, Tuesday 12 January, 12-14 January, tomorrow
pub fn read_unshifted(edit words: Words) -> WrittenDay? {
  if words.attempt(ranges.read) is some(range) { return WrittenDay { base: :range(range) } }
  if words.attempt(read_weekday_and_date) is some(day) { return day }
  if words.attempt(read_in_week) is some(base) {
    day = WrittenDay { base }
    return words.attempt((edit rest) => read_rest(edit rest, day)) else day
  }

  if words.attempt(read_which_weekday) is some((weekday, which)) {
    // "Tuesday week" is a week after Tuesday.
    return WrittenDay {
      base: :weekday(weekday, which),
      shift: :days(if words.accept("week") { 7 } else { 0 }),
    }
  }

  base = try read_dated(edit words)
  weekday = words.attempt(read_weekday_after)
    else if words.starts_line() { none } else { words.attempt(read_last_weekday) }
  WrittenDay { base, weekday }
}

// Reads what has a weekday without naming it.
fn read_dated(edit words: Words) -> Base? {
  for index, word in ["yesterday", "today", "tomorrow"] {
    if words.accept(word) { return :from_today(index - 1) }
  }

  :date(try dates.read(edit words))
}

// Tuesday 12 January, next Tuesday, the 12th, Friday (tomorrow), wed 12 January
fn read_weekday_and_date(edit words: Words) -> WrittenDay? {
  if dates.weekday_or_word(try words.peek()) is some(weekday) {
    words.advance()
    return WrittenDay { base: :date(try dates.read(edit words)), weekday }
  }

  (weekday, which) = try read_which_weekday(edit words)
  words.skip_abbreviation_dot()
  is_past = which is :last
  if words.accept("(") {
    base = words.attempt(read_dated) else Base.date(try read_its_date(edit words))
    return if words.accept(")") { WrittenDay { base, weekday, is_past } } else { none }
  }

  // "Monday: 1/2 done"
  if words.accept(": on") and (words.starts_line() or words.sees("/", 1)) { return none }
  words.skip(",")
  WrittenDay { base: :date(try read_its_date(edit words)), weekday, is_past }
}

// Reads the date of a weekday that came before it. That may be just "12th".
fn read_its_date(edit words: Words) -> WrittenDate? {
  if words.can_read(ranges.read) { return none }
  if dates.read(edit words) is some(date) { return date }
  if words.starts_line() { return none }
  day = try dates.read_day(edit words)
  is_ordinal = words.sees_kind(:word, -1) and 1 <= day <= 31
  if is_ordinal and not words.sees_noun() { :in_month(day, none) } else { none }
}

// The weekday in "12 January (Tuesday)", "tomorrow, Friday" or "12 January, a Tuesday".
pub fn read_weekday_after(edit words: Words) -> Weekday? {
  is_bracketed = words.accept("(")
  if not is_bracketed and not words.accept(",") { return none }
  words.skip("a")
  if is_bracketed { read_weekday_and_bracket(edit words) } else { read_last_weekday(edit words) }
}

fn read_weekday_and_bracket(edit words: Words) -> Weekday? {
  weekday = try read_weekday(edit words)
  words.skip_abbreviation_dot()
  if words.accept(")") { weekday } else { none }
}

// Reads a weekday that ends its day, as it doesn't in "today, Friday is better".
fn read_last_weekday(edit words: Words) -> Weekday? {
  weekday = try read_weekday(edit words)
  if is_before_date(words) or words.sees("'") { return none }
  stays = "at from between morning afternoon evening night"
  if words.sees_kind(:word) and not words.sees(stays) { none } else { weekday }
}

// Whether the weekday that was just read belongs to a date that follows it.
fn is_before_date(words: Words) -> Bool {
  start = Words.new(words.tokens, words.at - 1)
  start.can_read(read_weekday_and_date) or start.can_read(ranges.read)
}

// Reads the rest of a day that other words have split, as in "Tuesday at 4 pm on the 12th",
// "Tuesday morning, 12 January" and "12 January at 4 pm (Tuesday)".
pub fn read_rest(edit words: Words, day: WrittenDay) -> WrittenDay? {
  if day.shift != :days(0) or day.weekday is not none { return none }
  if day.base is :date(_) | :number(_) | :from_today(_) {
    if not words.sees("(") { return none }
    return WrittenDay { ..day, weekday: try read_weekday_after(edit words) }
  }

  (:weekday(weekday, _) | :in_week(weekday, _)) = day.base else return none
  is_bracketed = words.accept("(")
  if not is_bracketed {
    words.skip(",")
    if not words.accept("on") and words.starts_line() { return none }
  }

  base = Base.date(try read_its_date(edit words))
  if is_bracketed and not words.accept(")") { return none }
  WrittenDay { base, weekday, is_past: day.base is :weekday(_, :last) }
}

// Tuesday of next week, Tuesday in two weeks, next week on Tuesday
fn read_in_week(edit words: Words) -> Base? {
  if words.attempt(read_week) is some(ahead) {
    words.skip(",")
    words.skip("on")
    weekday = try read_weekday(edit words)
    return if is_before_date(words) { none } else { :in_week(weekday, ahead) }
  }

  weekday = try read_weekday(edit words)
  if not words.is_capitalized(1) { words.skip_abbreviation_dot() }
  words.skip("of ,")
  :in_week(weekday, try read_week(edit words))
}

// Returns how many weeks ahead it is.
pub fn read_week(edit words: Words) -> Int? {
  if not words.accept("in") { return dates.read_ahead(edit words, "week") }
  count = try read_count(edit words)
  if not words.accept("week weeks") { return none }
  skip_time(edit words)
  count
}

pub fn read_which_weekday(edit words: Words) -> (Weekday, Which)? {
  which: Which = if words.accept_all("this coming") or words.accept_all("the coming") {
    :coming
  } else if words.accept("last") or words.accept_all("this past") {
    :last
  } else if words.accept("this") {
    :this
  } else if words.accept("next") {
    :next
  } else {
    :plain
  }

  (try read_weekday(edit words), which)
}

pub fn read_weekday(edit words: Words) -> Weekday? {
  weekday = try dates.weekday_named(try words.peek())
  words.advance()
  weekday
}
