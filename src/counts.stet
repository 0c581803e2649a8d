// How many of something there are, however loosely that's put.
import ./words { Words }

const count_words = """
  a couple dozen eighteen eighty few fifteen fifty forty fourteen half hundred nineteen ninety
  seventeen seventy several sixteen sixty thirteen thirty twenty
  """

// twenty-one, a couple of, 2 or 3, 1.5, two and a half
pub fn accept(edit words: Words) -> Bool {
  if not accept_number(edit words) { return false }

  // The longest is "one hundred and twenty-one".
  for _ in 0..3 {
    before = words.at
    words.skip(if words.is_joined() and words.is_joined(1) { "- ." } else { "and or to" })
    if words.starts_line() or not accept_number(edit words) { words.back_to(before) }
  }

  words.skip("of")
  true
}

pub fn accept_number(edit words: Words) -> Bool {
  words.digits(1, 4) is not none or words.number_word() is not none or words.accept(count_words)
}
