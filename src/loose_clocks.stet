// Clocks' names that aren't part of any phrase, as in "We're in London" and "5 pm [Lisbon]".
import ./clocks { WrittenClock }
import ./dates
import ./days
import ./phrases { Setting }
import ./words { Words }

// Words that often come before "time" or after a time, and aren't places.
const not_places = """
  arrival best call delivery departure dinner each end every first good last lead lunch meeting new no
  one response some start teams zoom
  """

// Returns a clock whose name starts at the next word, and where that ends. The "York time" of
// "New York time" is in a name, so it isn't an unknown clock.
pub fn at_word(words: Words, is_in_name: Bool, setting: Setting) -> (WrittenClock, Size)? {
  // "Thanks for your time" names no clock.
  is_idiom = words.sees("my our your his her their") and words.sees("for of", -1)
  if is_idiom or not words.sees_kind(:word) { return none }

  var name = Words.new(words.tokens, words.at)
  (clock, is_sure) = try clocks.read_name(edit name, setting.table, setting.parties)
  is_clock = if clock is :known(_) {
    is_sure or words.is_capitalized()
  } else {
    // Away from a time, one word in capitals may be anything, as VAT is.
    not is_in_name
      and name.at > words.at + 1
      and (words.sees_noun() or words.sees("his her"))
      and may_start_unknown(words, setting)
  }

  if is_clock { (clock, name.at) } else { none }
}

fn may_start_unknown(words: Words, setting: Setting) -> Bool {
  not words.sees(not_places) and not clocks.is_before_name(words, setting.table)
}

// Just after a time, less will do for a name: "in Lisbon", "(Lisbon)" or "-et". This leaves out
// the names in the table that `at_word` finds anyway.
pub fn after_time(after: Words, setting: Setting) -> WrittenClock? {
  var words = Words.new(after.tokens, after.at)
  var is_marked = accept_marks(edit words)
  words.skip("(")
  has_in = words.accept("in")
  if has_in { is_marked = accept_marks(edit words) }

  if words.starts_line() and not has_in { return none }
  if is_marked and after_marks(words, setting) is some(clock) { return clock }
  if setting.table.name_at(words.tokens[words.at..]) is some((size, names)) {
    // The ET of "5 pm ET_let me know" would be passed over anywhere else.
    is_spoiled = words.peek(size)?.spoils_name() == true
    return if is_spoiled { :known(names.map(clocks.clock_of)) } else { none }
  }

  if sees_unknown_place(words, has_in) { :unknown(words.tokens[words.at].written) } else { none }
}

// Moves past the marks between a time and a word that they touch, as in "5pm-ET" and "5 p.m.
// [Lisbon]", and says whether there are any. One that starts a line is a list's.
fn accept_marks(edit words: Words) -> Bool {
  // A capital after "p.m." may start a sentence, but "Lisbon/Porto/Faro" is less likely to.
  if words.peek(1)?.is_identifier == true { words.skip_abbreviation_dot() }

  var ahead = Words.new(words.tokens, words.at)
  ahead.skip_abbreviation_dot()
  if ahead.starts_line() or not ahead.sees_opening_mark() { return false }
  while ahead.sees_opening_mark() { ahead.advance() }
  if not ahead.sees_kind(:word) { return false }
  words.back_to(ahead.at)
  true
}

// Returns the clock of "5pm-et" or "5 pm [HKT]", which the marks kept out of its phrase.
fn after_marks(words: Words, setting: Setting) -> WrittenClock? {
  var name = Words.new(words.tokens, words.at)
  (clock, _) = try clocks.read_name(edit name, setting.table, setting.parties)
  if clock is :known(_) or may_start_unknown(words, setting) { clock } else { none }
}

fn sees_unknown_place(words: Words, has_in: Bool) -> Bool {
  is_other = words.can_read(days.read) or words.can_read(dates.read_month) or words.sees(not_places)
  is_title = Words.new(words.tokens, words.at + 1).sees_inner_dot()
  if is_other or is_title or not words.sees_noun() { return false }

  goes_on = words.sees_kind(:word, 1) or (words.sees("'", 1) and not words.sees("'", -1))
  is_place = words.is_capitalized() and (has_in or not goes_on) and not words.sees_kind(:number, 1)
  is_place or words.sees("time", 1)
}
