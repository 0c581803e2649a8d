// Dates such as "12 January", "3/4/27" and "the 12th": how they're read, and the days they may
// mean.
import time { Date }
import ./calendar { Day }
import ./tokens
import ./words { Words }

pub type Year =
  | unstated
  | full(Int)
  | last_two_digits(Int)
  | years_ahead(Int)  // "next year"

pub data MonthAndDay { month: Int, day: Int }

pub type WrittenDate =
  | in_year(List<MonthAndDay>, Year)   // There are two if the day and the month could be swapped.
  | in_month(Int, months_ahead: Int?)  // "the 12th", "the 12th of next month"

pub fn read(edit words: Words) -> WrittenDate? {
  words.attempt(read_year_first)
    else words.attempt(read_numeric)
    else words.attempt(read_day_first)
    else words.attempt(read_month_first)
    else words.attempt(read_day_alone)
}

// 2027-01-12
fn read_year_first(edit words: Words) -> WrittenDate? {
  year = try words.digits(4, 4)
  if not words.accept_joiner("- / .") { return none }
  month = try words.digits(1, 2)
  if not words.accept_joiner("- / .") { return none }
  day = try words.digits(1, 2)
  if words.runs_on() and not words.sees("t") { return none }
  :in_year([MonthAndDay { month, day }], :full(year))
}

// 3/4, 3/4/27, 3.4.2027 and 3-4-2027. With a shorter year, the last two may be anything.
fn read_numeric(edit words: Words) -> WrittenDate? {
  first = try words.digits(1, 2)
  has_slashes = words.sees("/")
  if not words.accept_joiner("- / .") { return none }
  second = try words.digits(1, 2)
  var year = Year.unstated
  if words.accept_joiner(if has_slashes { "/" } else { "- ." }) {
    year = if words.digits(4, 4) is some(full) {
      :full(full)
    } else {
      :last_two_digits(try words.digits(2, 2))
    }
  }

  if words.runs_on() or (not has_slashes and year is not :full(_)) { return none }
  if year is :unstated and (words.sees("of") or (first, second) == (24, 7)) { return none }

  both = [MonthAndDay { month: second, day: first }, MonthAndDay { month: first, day: second }]
  orders = both.filter(order => 1 <= order.month <= 12 and 1 <= order.day <= 31)
  if orders.is_empty() { none } else { :in_year(orders, year) }
}

// 12 January, the 12th of January 2027, 12-Jan-2027
pub fn read_day_first(edit words: Words) -> WrittenDate? {
  words.skip("the")
  day = try read_day(edit words)
  if words.is_joined() and words.is_joined(1) { words.skip("-") } else { words.skip("of") }
  may_be_verb = sees_verb(words)
  month = try read_month(edit words)
  year = words.attempt(read_year) else Year.unstated
  if may_be_verb and year is :unstated and words.sees_noun() { return none }
  :in_year([MonthAndDay { month, day }], year)
}

// January 12, Jan. 12th, 2027
pub fn read_month_first(edit words: Words) -> WrittenDate? {
  may_be_verb = sees_verb(words)
  month = try read_month(edit words)
  words.skip_abbreviation_dot()
  words.skip("the")
  day = try read_day(edit words)
  year = words.attempt(read_year) else Year.unstated
  if words.runs_on() { return none }
  if may_be_verb and year is :unstated and words.sees_noun() { return none }
  :in_year([MonthAndDay { month, day }], year)
}

// The 12th. After a weekday, it may be shorter: "Tuesday 12th", "Tuesday 12 at noon".
fn read_day_alone(edit words: Words) -> WrittenDate? {
  follows_weekday = words.peek(-1) is some(token) and weekday_named(token) is not none
  if not words.accept("the") and not follows_weekday { return none }
  day = try read_day(edit words)
  if not words.sees_kind(:word, -1) and not (follows_weekday and words.sees("at")) { return none }
  if not 1 <= day <= 31 { return none }

  months_ahead = words.attempt(read_months_ahead)
  if months_ahead is none and not follows_weekday and words.sees_noun() { return none }
  :in_month(day, months_ahead)
}

pub fn read_months_ahead(edit words: Words) -> Int? {
  words.skip("of")
  read_ahead(edit words, "month")
}

pub fn read_day(edit words: Words) -> Int? {
  day = try words.digits(1, 2)
  if words.is_joined() { words.skip("st nd rd th") }
  day
}

pub fn read_year(edit words: Words) -> Year? {
  words.skip_abbreviation_dot()
  if not words.accept_joiner("-") { words.skip(", of") }
  if read_ahead(edit words, "year") is some(ahead) { return :years_ahead(ahead) }
  if words.accept("'") { return :last_two_digits(try words.digits(2, 2)) }
  year = try words.digits(4, 4)
  if words.runs_on() or words.sees("hrs hours") or year < 1000 { return none }

  // "12 January, 2000 units", and not "12 January 2028 deadlines"
  if words.sees_what_is_counted() and not 2000 < year < 2100 { none } else { :full(year) }
}

// Reads "last", "this" or "next" and then `unit`, as -1, 0 or 1.
pub fn read_ahead(edit words: Words, unit: Str) -> Int? {
  for index, word in ["last", "this", "next"] {
    if words.accept_all("{word} {unit}") { return index - 1 }
  }

  none
}

pub fn read_month(edit words: Words) -> Int? {
  text = (try words.peek()).text
  index = try calendar.months.find_where(month => is_name(text, month))
  words.advance()
  index + 1
}

// Whether a month's name comes next on this line.
pub fn sees_month(words: Words) -> Bool {
  not words.starts_line() and not sees_verb(words) and words.can_read(read_month)
}

// "Sat" needs its capital, as do the other abbreviations that are also words.
pub fn weekday_named(token: tokens.Token) -> calendar.Weekday? {
  if may_be_word(token) { none } else { weekday_spelled(token.text) }
}

// Returns the weekday for one of those without its capital, which counts only right before a date.
pub fn weekday_or_word(token: tokens.Token) -> calendar.Weekday? {
  if may_be_word(token) { weekday_spelled(token.text) } else { none }
}

fn may_be_word(token: tokens.Token) -> Bool {
  token.text is "mon" | "wed" | "weds" | "sat" | "sun" and not token.is_capitalized
}

fn weekday_spelled(text: Str) -> calendar.Weekday? {
  if text == "weds" { return :wednesday }
  calendar.Weekday.all.first_where(weekday => is_name(text, weekday.title))
}

// Whether `text` is this month's or weekday's name, or its abbreviation.
fn is_name(text: Str, name: Str) -> Bool {
  is_short = text.size == 3 or text is "sept" | "tues" | "thur" | "thurs"
  text.equals_no_case_ascii(if is_short { name.first_bytes(text.size) } else { name })
}

fn sees_verb(words: Words) -> Bool { words.sees("may march mar") and not words.is_capitalized() }

// A month or a year that's named somewhere in a sentence.
pub type Hint = month(Int) | months_ahead(Int) | year(Year)

pub fn read_hint(edit words: Words) -> Hint? {
  if read_ahead(edit words, "month") is some(ahead) { return :months_ahead(ahead) }
  if read_ahead(edit words, "year") is some(ahead) { return :year(:years_ahead(ahead)) }
  if words.sees_kind(:number) and not words.is_inside_something() {
    year = try words.digits(4, 4)
    return if 1900 <= year < 2100 and not words.runs_on() { :year(:full(year)) } else { none }
  }

  if sees_verb(words) or (words.sees("may") and words.sees("i we", 1)) { return none }
  :month(try read_month(edit words))
}

// What a date is read against. A sentence in the past tense may mean a day that's gone.
pub data Context {
  today: Day,
  is_past_tense: Bool,
  weekday: calendar.Weekday? = none,
  hints: List<Hint> = [],
}

// Returns each day that the date may mean. There are none if no calendar has it.
pub fn WrittenDate.days(self, context: Context) -> List<Day> {
  var found = @days_as_written(context)
  for hint in context.hints {
    filled = @with_hint(hint) else continue
    for day in filled.days_as_written(context) { found.push_unique(day) }
  }

  found
}

// Returns none unless the hint gives what the date leaves out, as in "the 12th or 13th of
// February".
fn WrittenDate.with_hint(self, hint: Hint) -> WrittenDate? {
  match (self, hint) {
    (:in_month(day, none), :month(month)) => :in_year([MonthAndDay { month, day }], :unstated)
    (:in_month(day, none), :months_ahead(ahead)) => :in_month(day, ahead)
    (:in_year(orders, :unstated), :year(year)) => :in_year(orders, year)
    else => none
  }
}

fn WrittenDate.days_as_written(self, context: Context) -> List<Day> {
  today = calendar.date_of(context.today)
  match self {
    :in_year(orders, year) => orders.flat_map(order => {
      in_year = years_meant(year, today.year)
        .filter_map(each => calendar.day_of(each, order.month, order.day))
      if year is :unstated { plausible(in_year, context) } else { in_year }
    })
    :in_month(day, some(ahead)) => [ahead].filter_map(each => day_in_month(today, each, day))
    :in_month(day, none) => {
      plausible([-2, -1, 0, 1, 2].filter_map(each => day_in_month(today, each, day)), context)
    }
  }
}

fn years_meant(year: Year, this_year: Int) -> List<Int> {
  match year {
    :unstated => List.filled_by(17, n => this_year - 8 + n)  // Leap years can be 8 apart.
    :full(full) => [full]
    :last_two_digits(digits) => [this_year - 50 + (digits - this_year + 50).floor_mod(100)]
    :years_ahead(ahead) => [this_year + ahead]
  }
}

fn day_in_month(today: Date, months_ahead: Int, day: Int) -> Day? {
  month = try today.year_month().plus_months(months_ahead)
  calendar.day_of(month.year, month.month, day)
}

// Of a date's occurrences, in order, returns the coming one, and the one just gone if that's nearer
// or the sentence is about the past. A weekday that fits the nearer one rules out the other.
fn plausible(occurrences: [Day], context: Context) -> List<Day> {
  next = occurrences.first_where(day => day >= context.today)
  previous = occurrences.last_where(day => day < context.today)
  (some(coming), some(gone)) = (next, previous) else return [next, previous].filter_map(day => day)

  is_gone_nearer = context.today - gone <= coming - context.today
  (near, far) = if is_gone_nearer { (gone, coming) } else { (coming, gone) }
  if context.weekday == calendar.weekday_of(near) and context.weekday != calendar.weekday_of(far) {
    return [near]
  }

  if is_gone_nearer or context.is_past_tense { [near, far] } else { [coming] }
}
