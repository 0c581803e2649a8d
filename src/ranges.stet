// Two days that share a month's name, as in "January 12-14" and "Tuesday 12 to Thursday 14
// January".
import ./calendar { Day, Weekday }
import ./dates { MonthAndDay, WrittenDate, Year }
import ./days
import ./times
import ./words { Words }

pub data End { day: Int, weekday: Weekday? }

pub data WrittenRange { first: End, last: End, month: Int, year: Year }

const longest_lead = 9  // The tokens of "this coming Tue., Jan. the 12".

pub fn read(edit words: Words) -> WrittenRange? {
  // This is tried at every word of the letter, so it first looks for the day's number.
  if not words.tokens[words.at..].first_items(longest_lead).any(token => token.kind is :number) {
    return none
  }

  weekday = words.attempt(read_weekday)
  words.attempt((edit rest) => read_month_last(edit rest, weekday))
    else read_month_first(edit words, weekday)
}

// 12-14 January, the 12th to the 14th of January 2027
fn read_month_last(edit words: Words, weekday: Weekday?) -> WrittenRange? {
  words.skip("the")
  first = End { day: try dates.read_day(edit words), weekday }
  if not 1 <= first.day <= 31 { return none }
  last_weekday = try read_joiner(edit words, first)
  some(:in_year([date], year)) = dates.read_day_first(edit words) else return none
  WrittenRange {
    first,
    last: End { day: date.day, weekday: last_weekday },
    month: date.month,
    year,
  }
}

// January 12-14, Jan. 12th to 14th, 2027
fn read_month_first(edit words: Words, weekday: Weekday?) -> WrittenRange? {
  some(:in_year([date], :unstated)) = dates.read_month_first(edit words) else return none
  first = End { day: date.day, weekday }
  is_tight = words.is_joined() and words.is_joined(1)
  last_weekday = try read_joiner(edit words, first)
  has_article = words.accept("the")
  if sees_time(words, is_tight) { return none }
  last = End { day: try dates.read_day(edit words), weekday: last_weekday }
  year = words.attempt(dates.read_year) else Year.unstated

  // "January 30 to 2 February", "January 12 to the 3rd floor", "January 12 to 15 customers"
  is_something_else = dates.sees_month(words)
    or (has_article and words.sees_noun())
    or (not is_tight and words.sees_what_is_counted())
  if words.runs_on() or (year is :unstated and is_something_else) { return none }
  WrittenRange { first, last, month: date.month, year }
}

// Reads what joins the days, and returns the weekday that follows it. There's none to read after a
// plain number, as in "Option 1 - Monday 11 January", or after "the 12th", which is a date by
// itself.
fn read_joiner(edit words: Words, first: End) -> (Weekday?)? {
  allows_weekday =
    first.weekday is not none or (words.sees_kind(:word, -1) and not words.sees("the", -3))
  if words.starts_line() or not words.accept("- \u{2010} \u{2011} to") { return none }
  some(if allows_weekday { words.attempt(read_weekday) } else { none })
}

pub fn read_weekday(edit words: Words) -> Weekday? {
  (weekday, _) = try days.read_which_weekday(edit words)
  words.skip_abbreviation_dot()
  words.skip(",")
  weekday
}

// Whether a time starts at the next number, as in "January 12 - 4 pm" and "January 2 - 9 to 5". The
// 14 of "January 12-14 - 4 pm" or "January 12 - 14 10 pm" is a day with a time after it.
pub fn sees_time(words: Words, is_likely_day: Bool) -> Bool {
  var after = Words.new(words.tokens, words.at)
  number = after.digits(1, 2) else return false
  is_alone = after.sees_kind(:number) or after.sees("- to until till in at")
  if is_alone and (is_likely_day or number > 12) { return false }
  words.can_read((edit rest) => times.read(edit rest, false, _ => false))
    or words.can_read((edit rest) => (try times.read(edit rest, true, _ => false)).end)
}

// Returns the first and last days for each year that the range may be in. There are none if no
// calendar has both. An end that has a weekday knows its year better than one that hasn't.
pub fn WrittenRange.days(self, take context: dates.Context) -> List<(Day, Day)> {
  has_weekday = @first.weekday is not none or @last.weekday is not none
  var found = List<(Day, Day)>()
  for end in [@first, @last].filter(each => each.weekday is not none or not has_weekday) {
    date = WrittenDate.in_year([MonthAndDay { month: @month, day: end.day }], @year)
    context.weekday = end.weekday
    for day in date.days(context) {
      year = calendar.date_of(day).year
      first = calendar.day_of(year, @month, @first.day) else continue
      last = calendar.day_of(year, @month, @last.day) else continue
      found.push_unique((first, last))
    }
  }

  found
}
