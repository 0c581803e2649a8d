// Whether the words before a count make it a rate, as they do in "twice a week" and "$50 a day".
import ./vague_days { accept_number }
import ./words { Words }

// Each of these ends an amount, whatever comes before it.
const units = "day days hour hours minutes times dollar euro pound shekel % $ € £ ₪"

// Whether the "a" or "per" that comes next follows "twice", "three times" or "5 days".
pub fn is_sure(words: Words) -> Bool {
  if not words.sees("a per") { return false }
  is_counted = is_number(words, -2) or words.sees("many multiple", -2) or words.sees("couple", -3)
  words.sees("once twice thrice", -1) or (words.sees("day days hours times", -1) and is_counted)
}

// Whether the count that comes next follows "every", or is an "a" that follows an amount. That's a
// number and at most two nouns, so "order 123 ships a week from Monday" may be a rate too.
pub fn is_possible(words: Words) -> Bool {
  if words.sees("every", -1) { return true }
  if not words.sees("a") { return false }
  if words.sees(units, -1) { return true }
  for back in 1..=min(3, words.at) {
    if is_number(words, -back) { return true }
    if not Words.new(words.tokens, words.at - back).sees_noun() { break }
  }

  false
}

// The "a" of "a call a week from Monday" isn't one.
fn is_number(words: Words, ahead: Int) -> Bool {
  var there = Words.new(words.tokens, Size.of(words.at + ahead) else return false)
  there.sees_kind(:number) or (not there.sees("a") and accept_number(edit there))
}
