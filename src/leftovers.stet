// Pieces of a date that lie beside a phrase and weren't read, such as the 14 of "January 12 through
// 14" or the 9 of "from 9 this morning". Rewriting the phrase would strand them.
import ./dates
import ./day_numbers
import ./identifiers
import ./letter { Mention }
import ./places
import ./ranges
import ./surroundings { Surroundings }
import ./times
import ./words { Words }

const range_joiners = "- \u{2010} \u{2011} — / to through thru until till"
const list_joiners = "and or &"
const hour_leads = "about after and around at before between by from or since through till to until"

pub type Leftover = hour | piece_of_date

// Returns what rewriting one of the letter's phrases would strand. An hour is named first.
pub fn beside(text: Str, mentions: [Mention], index: Size) -> Leftover? {
  around = surroundings.of(text, mentions, index)
  if follows_hour(around) { return :hour }
  if has_piece(around, mentions[index]) { return :piece_of_date }
  if index == 0 or not follows_number(around) { return none }

  previous = surroundings.of(text, mentions, index - 1)
  if has_piece(previous, mentions[index - 1]) { :piece_of_date } else { none }
}

// Whether a number that may be an hour stands just before the phrase. It needs a word such as
// "from" before it, or a part of the day after it.
fn follows_hour(around: Surroundings) -> Bool {
  // The 12 of "INV-2027-01-12" is no hour. Nor is a place's name, so this needs no table.
  all = identifiers.joined(copy around.tokens[..around.end], places.empty())
  phrase = Words.new(all, all.count(token => token.end <= around.tokens[around.start].start))

  // These are rewritten with an "on" before the date.
  if phrase.sees("at from between in") { return false }
  has_part = all[phrase.at..].any(
    token => token.text is "morning" | "afternoon" | "evening" | "night" | "tonight"
  )

  // The longest is "9.30".
  for at in max(phrase.at - 3, 0)..phrase.at {
    var hour = Words.new(all[..phrase.at], at)
    is_led =
      hour.sees(hour_leads, -1) or (hour.sees("-", -1) and hour.peek(-1)?.starts_line == false)
    if hour.is_inside_something() or not (is_led or (has_part and not phrase.starts_line())) {
      continue
    }

    if accept_hour(edit hour) and hour.peek() is none { return true }
  }

  false
}

fn accept_hour(edit words: Words) -> Bool {
  both = words.digits(4, 4) else return times.read_start(edit words) is not none
  both <= 2400 and both % 100 < 60
}

// The time in "January 11 & 12 at 8 am" is the unread day's, and would be written with another.
fn follows_number(around: Surroundings) -> Bool {
  var words = Words.new(around.tokens[..around.gap_end], 0)
  if not accept_joiner(edit words) { words.skip(",") }
  dates.read_day(edit words) is not none and words.peek() is none
}

fn has_piece(around: Surroundings, mention: Mention) -> Bool {
  // After a blank line, this start is that line, so a bare number isn't seen as a date. README.md
  // has that as a known limit.
  (start, end) = (around.gap_end, around.end)

  // A phrase that starts or ends with a time, as in "Tuesday at 4 or 5", has no date on that side.
  for at in start..end {
    var date = Words.new(around.tokens[..end], at)
    is_number = mention.is_day_number and (at == start or date.sees("on", -1))
    is_date = date.attempt(ranges.read) is not none
      or date.attempt(dates.read) is not none
      or (is_number and day_numbers.read(edit date) is not none)
    if not is_date { continue }
    numbers =
      around.tokens[at..date.at].filter_map(token => token.text.to_int()).filter(n => n <= 31)
    if at == start and is_before(around.words_at(start), numbers.first()) { return true }
    if date.at == end and is_after(around.words_at(end), numbers.last()) { return true }
  }

  false
}

// Whether the date that starts at `words` has a month or an earlier day before it.
fn is_before(words: Words, day: Int?) -> Bool {
  if words.at == 0 or words.starts_line() { return false }
  if dates.sees_month(Words.new(words.tokens, words.at - 1)) { return true }

  // The longest is "12th, and".
  for at in max(words.at - 4, 0)..words.at {
    var piece = Words.new(words.tokens, at)
    if piece.is_inside_something() { continue }
    number = dates.read_day(edit piece) else continue
    is_tight = piece.is_joined() and piece.is_joined(1) and not piece.sees(",")
    if accept_joiner(edit piece) and piece.at == words.at {
      return is_tight or (day is some(own) and number < own)
    }
  }

  false
}

// Whether the date that ends at `start` has a month, a year or a later day after it.
fn is_after(start: Words, day: Int?) -> Bool {
  if dates.sees_month(start) or sees_short_year(start) { return true }

  var words = Words.new(start.tokens, start.at)
  is_tight = words.is_joined() and words.is_joined(1) and not words.sees(",")
  has_only_comma = not accept_joiner(edit words)
  if has_only_comma and not words.accept(",") { return false }
  words.skip("the")
  number = dates.read_day(edit words) else return false
  is_count = if has_only_comma { words.sees_noun() } else { words.sees_what_is_counted() }
  is_tight or (day is some(own) and own < number <= 31 and not is_count and not words.runs_on())
}

// The 28 of "12 Jan 28". A smaller number may be an hour.
fn sees_short_year(start: Words) -> Bool {
  var words = Words.new(start.tokens, start.at)
  if words.peek(-1) is some(last) and last.kind is :number and last.text.size == 4 { return false }
  words.skip(",")
  if words.starts_line() { return false }
  words.digits(2, 2) is some(year) and year > 24 and not words.runs_on() and not words.sees_noun()
}

fn accept_joiner(edit words: Words) -> Bool {
  if words.sees(list_joiners, 1) { words.skip(",") }
  not words.starts_line() and (words.accept(range_joiners) or words.accept(list_joiners))
}
