// Rates such as "twice a week" and "$50 a day", whose "a week" or "a day" isn't a count of days.
import ./counts
import ./words { Words }

// What a rate means for the day that it leads to.
pub type Rate =
  | starts_or_ends  // "Twice a week from Monday" is just about that Monday.
  | blurs_day       // "$50 a day from Monday" and "once a week on Tuesday" are flagged.
  | from_now        // So is "$50 a day from now", which has no day to read.

// Each of these ends an amount, whatever comes before it.
const units = "day days hour hours minutes times dollar euro pound shekel % $ € £ ₪"

// These say how often, as in "5 days a week".
const frequency_units = "day days hours times"

// Reads what may be a rate by the day or the week, from its count up to its day.
pub fn read(edit words: Words) -> Rate? {
  is_sure = follows_sure_frequency(words)
  if not is_sure and not follows_amount(words) { return none }

  start = words.at
  if accept_count_from(edit words) {
    if is_sure { return :starts_or_ends }
  } else {
    words.back_to(start)
    if not accept_weeks_on(edit words) { return none }
  }

  if words.accept("now") { :from_now } else { :blurs_day }
}

// "a day from", "two working days before"
fn accept_count_from(edit words: Words) -> Bool {
  if not counts.accept(edit words) { return false }
  words.skip("working business")
  words.accept("day days week weeks fortnight") and words.accept("from after before")
}

// "a week on", "per fortnight, on"
fn accept_weeks_on(edit words: Words) -> Bool {
  has_count = counts.accept(edit words) or words.accept("per")
  if not has_count or not words.accept("week weeks fortnight") { return false }
  words.skip(",")
  words.accept("on")
}

// Whether the "a" or "per" that comes next follows "twice", "three times" or "5 days".
fn follows_sure_frequency(words: Words) -> Bool {
  if not words.sees("a per") { return false }
  is_counted = is_number(words, -2) or words.sees("many multiple", -2) or words.sees("couple", -3)
  words.sees("once twice thrice", -1) or (words.sees(frequency_units, -1) and is_counted)
}

// Whether the "a" that comes next is a rate's, so that `vague_days` doesn't flag it as a count.
// That decides for months and years, which `read` leaves alone.
//
// Unlike `follows_sure_frequency`, this needs no number before "times" or "days", and doesn't know
// "thrice". So "thrice a week from Monday" shows that Monday, and "thrice a month from Monday" is
// flagged.
pub fn follows_frequency(words: Words) -> Bool {
  words.sees("a") and (words.sees("once twice", -1) or words.sees(frequency_units, -1))
}

// Whether the count that comes next follows "every", or is an "a" that follows an amount. That's a
// number and at most two nouns, so "order 123 ships a week from Monday" may be a rate too.
fn follows_amount(words: Words) -> Bool {
  if words.sees("every", -1) { return true }
  if not words.sees("a") { return false }
  if words.sees(units, -1) { return true }
  for back in 1..=min(3, words.at) {
    if is_number(words, -back) { return true }
    if not Words.new(words.tokens, words.at - back).sees_noun() { break }
  }

  false
}

// The "a" of "a call a week from Monday" isn't one.
fn is_number(words: Words, ahead: Int) -> Bool {
  var there = Words.new(words.tokens, Size.of(words.at + ahead) else return false)
  there.sees_kind(:number) or (not there.sees("a") and counts.accept_number(edit there))
}
