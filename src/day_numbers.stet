// A number that may be a day, though it has no month of its own, as the 12 of "January 11 or 12"
// is. Whether it is one depends on the list that it's in, which `shared_months` decides.
import ./dates { Year }
import ./days { WrittenDay }
import ./ranges
import ./words { Words }

pub data WrittenNumber {
  day: Int,
  year: Year = :unstated,
  months_ahead: Int? = none,  // "12th of next month"
  may_be_hour: Bool = false,
  follows_time_word: Bool = false,  // "after 5"
  is_before_noun: Bool = false,
  dates: List<WrittenDay> = [],  // Those whose month it takes. It has none if it doesn't rise.
}

const longest_lead = 6  // The tokens of "this coming Tue., 12".

// 12, 12th, Tuesday 12, 12 (Tuesday), 12, 2027
pub fn read(edit words: Words) -> WrittenDay? {
  // This is tried at every word of the letter, so it first looks for the number.
  if not words.tokens[words.at..].first_items(longest_lead).any(token => token.kind is :number) {
    return none
  }

  weekday = words.attempt(ranges.read_weekday)
  start = Words.new(words.tokens, words.at)
  day = try dates.read_day(edit words)
  if not 1 <= day <= 31 or words.runs_on() or is_something_else(start, words) { return none }
  if is_count(words) { return none }

  is_plain = weekday is none and words.sees_kind(:number, -1)
  year = words.attempt(dates.read_year) else Year.unstated
  months_ahead = words.attempt(dates.read_months_ahead)
  number = WrittenNumber {
    day,
    year,
    months_ahead,
    may_be_hour: is_plain and day <= 24 and year is :unstated,
    follows_time_word: start.sees("after around before by", -1),
    is_before_noun: weekday is none and months_ahead is none and words.sees_noun(),
  }

  WrittenDay { base: :number(number), weekday: weekday else words.attempt(days.read_weekday_after) }
}

// Whether the number from `start` to `end` begins a day that's read without a list, or is plainly
// an hour.
fn is_something_else(start: Words, end: Words) -> Bool {
  is_before_verb = end.sees("may") and not end.is_capitalized() and end.sees("do suit work", 1)
  if (start.can_read(days.read) and not is_before_verb) or sees_hour(start) { return true }

  // "9 to 5", "between 2 and 4"
  ends_stretch =
    start.sees("- to until till", -1) or (start.sees("and", -1) and start.sees("between", -3))
  if ends_stretch and start.sees_kind(:number, -2) { return true }

  // "and 3 or 4 pm"
  end.sees("or") and not start.sees("or", -1) and sees_hour(Words.new(end.tokens, end.at + 1))
}

// The 6 of "January 5 or 6 in the evening" is a day.
fn sees_hour(words: Words) -> Bool { ranges.sees_time(words, words.sees("in at", 1)) }

// Whether the number that was just read is plainly a count: "15 customers", "15 to 20 people".
fn is_count(after: Words) -> Bool {
  var words = Words.new(after.tokens, after.at)
  if words.sees_kind(:number, 1) and words.accept("- to or") { words.advance() }

  // "12 of January", "12th of next month"
  is_more_of_date = words.sees("of")
    and (words.sees("last this next", 1) or dates.sees_month(Words.new(words.tokens, words.at + 1)))
  words.sees_what_is_counted() and not is_more_of_date
}
