// A position in a letter's tokens, from which the parts of a phrase are read.
//
// A function that reads from Words may stop anywhere if it returns none, so call it by `attempt`.
import ./tokens { Token }

pub type Words { pub readonly tokens: [Token], pub readonly at: Size }

const number_words: List<Text> = [
  "one", "two", "three", "four", "five", "six", "seven", "eight", "nine", "ten", "eleven", "twelve",
]

// Words that often follow a date or a time, and are never what a number counts.
const followers = """
  a about after afternoon again and are around as at because before between but by can could do does
  evening fine for from good he here his her i if in instead is it latest morning my next night now
  ok okay on onward onwards or our please sharp she should so sound sounds still suit suits that the
  then there they this though through till to today tomorrow tonight unless until was we when which
  will with work works would yesterday you your
  """

pub fn Words.new(tokens: [Token], at: Size) -> Words { Words { tokens, at } }

// Calls `read`, and goes back to where it began if that returns none.
pub fn Words.attempt<T: Owned>(edit self, read: fn(edit Words) -> T?) -> T? {
  start = @at
  found = read(edit self)
  if found is none { @at = start }
  found
}

// Whether `read` would find something here.
pub fn Words.can_read<T: Owned>(self, read: fn(edit Words) -> T?) -> Bool {
  var ahead = Words.new(@tokens, @at)
  read(edit ahead) is not none
}

pub fn Words.peek(self, ahead: Int = 0) -> read Token? { @tokens.get(@at + ahead) }

pub fn Words.advance(edit self, count: Size = 1) { @at += count }

pub fn Words.back_to(edit self, at: Size) { @at = at }

// Returns the tokens from `start` up to here as they're written, with single spaces.
pub fn Words.written_since(self, start: Size) -> Text {
  var text = ""
  for token in @tokens[start..@at] {
    if not text.is_empty() and not token.is_joined { text.add(" ") }
    text.add(token.written)
  }

  text
}

// Whether a token is one of `choices`, which are separated by spaces.
pub fn Words.sees(self, choices: Str, ahead: Int = 0) -> Bool {
  @peek(ahead) is some(token) and choices.words().any(choice => choice == token.text)
}

pub fn Words.sees_kind(self, kind: tokens.Kind, ahead: Int = 0) -> Bool {
  @peek(ahead) is some(token) and token.kind == kind
}

pub fn Words.is_joined(self, ahead: Int = 0) -> Bool {
  @peek(ahead) is some(token) and token.is_joined
}

pub fn Words.starts_line(self) -> Bool { @peek() is some(token) and token.starts_line }

pub fn Words.is_capitalized(self, ahead: Int = 0) -> Bool {
  @peek(ahead) is some(token) and token.is_capitalized
}

// Moves past the next token if it's one of `choices`.
pub fn Words.accept(edit self, choices: Str) -> Bool {
  if not @sees(choices) { return false }
  @at += 1
  true
}

pub fn Words.skip(edit self, choices: Str) { _ = @accept(choices) }

// Moves past the last dot of "Jan.", "Tue." or "p.m.", which may also be a full stop.
pub fn Words.skip_abbreviation_dot(edit self) {
  months = "jan feb mar apr jun jul aug sep sept oct nov dec"
  weekdays = "mon tue tues wed weds thu thur thurs fri sat sun"
  if @sees(months, -1) or @sees(weekdays, -1) or @sees("m", -1) { @skip(".") }
}

pub fn Words.follows_abbreviation_dot(self) -> Bool {
  if not @sees(".", -1) { return false }
  var dot = Words.new(@tokens, @at - 1)
  dot.skip_abbreviation_dot()
  dot.at == @at
}

// Whether the next token is the full stop of a title, of "e.g." or "i.e.", or of a list's number.
pub fn Words.sees_inner_dot(self) -> Bool {
  if not @sees(".") or not @is_joined() { return false }
  last = @peek(-1) else return false
  if last.kind is :number { return last.text.size < 4 and (last.starts_line or @at == 1) }
  if last.written == "ms" and @sees_kind(:number, -2) { return false }
  @sees("mr mrs ms dr prof", -1)
    or (@sees(".", -2)
      and ((@sees("e", -3) and @sees("g", -1)) or (@sees("i", -3) and @sees("e", -1))))
}

// Whether the next token is a mark that touches what follows it, and doesn't end a sentence.
pub fn Words.sees_opening_mark(self, ahead: Int = 0) -> Bool {
  @sees_kind(:mark, ahead) and @is_joined(ahead + 1) and not @sees(". ! ?", ahead)
}

// Moves past the next tokens if they are all of `sequence`.
pub fn Words.accept_all(edit self, sequence: Str) -> Bool {
  var count = 0
  for word in sequence.words() {
    if not @sees(word, count) { return false }
    count += 1
  }

  @at += count
  true
}

// Moves past one of `marks` that joins two numbers, as the colon does in 4:30.
pub fn Words.accept_joiner(edit self, marks: Str) -> Bool {
  @is_joined() and @is_joined(1) and @sees_kind(:number, 1) and @accept(marks)
}

// Reads a number that's written with from `fewest` to `most` digits.
pub fn Words.digits(edit self, fewest: Size, most: Size) -> Int? {
  token = try @peek()
  if token.kind is not :number or not fewest <= token.text.size <= most { return none }
  number = try token.text.to_int()
  @at += 1
  number
}

// Reads a word from "one" to "twelve".
pub fn Words.number_word(edit self) -> Int? {
  index = try number_words.find((try @peek()).text)
  @at += 1
  index + 1
}

// Whether what was just read runs on into something else, as in 12th, 4.5, 1,000 or 20%.
pub fn Words.runs_on(self) -> Bool {
  if not @is_joined() { return false }
  if not @sees_kind(:mark) or @sees("% _") { return true }
  @sees_kind(:number, -1) and @sees(". , : /") and @is_joined(1) and @sees_kind(:number, 1)
}

// Whether the next token is part of something else, as the 4 is in A4, $4, 1.4 or UTC+4.
pub fn Words.is_inside_something(self) -> Bool {
  if not @is_joined() { return false }
  if not @sees_kind(:mark, -1) or @sees("$ € £ ₪ # _ =", -1) { return true }
  if @sees("+ -", -1) and @is_joined(-1) and @sees("utc gmt", -2) { return true }
  @sees_kind(:number)
    and @is_joined(-1)
    and (@sees("/", -1) or (@sees(". , :", -1) and @sees_kind(:number, -2)))
}

// Whether the next word may be what a number counts, as in "at 4 stores" or "the 3rd floor".
pub fn Words.sees_noun(self) -> Bool { @sees_kind(:word) and not @sees(followers) }

// Whether the next word is very likely what a number counts, as in "15 customers" or "30-minute".
pub fn Words.sees_what_is_counted(self) -> Bool {
  if @sees("-") and @is_joined() and @is_joined(1) and @sees_kind(:word, 1) { return true }
  if not @sees_noun() or @starts_line() or @sees("fits has looks perhaps seems") { return false }
  @sees("business day hour min minute more new of people person week working")
    or (@peek() is some(token) and token.text.ends_with("s"))
}
