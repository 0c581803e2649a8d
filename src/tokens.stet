// Splits prose into words, numbers and marks. "4pm" is a number with a word joined to it.
import unicode

pub type Kind = word | number | mark | blank_line

pub data Token {
  kind: Kind,
  written: Text,
  text: Text,  // In lower case.
  start: Size,
  end: Size,
  is_joined: Bool,  // There's no space between it and the token before.
  starts_line: Bool,
  is_capitalized: Bool,
  is_all_capitals: Bool,
  is_identifier: Bool = false,  // It's a file's name or the like, or a piece of one that's opened.
}

// Whether it makes a clock's name before it part of something else, as in "Denver_Notes".
pub fn Token.spoils_name(self) -> Bool { @is_joined and @text is "_" | "%" }

// Returns none for white space.
fn kind_of(char: Char) -> Kind? {
  if char is '0'..='9' { return :number }
  if char.is_space() or char is '\u{a0}' | '\u{2009}' | '\u{202f}' { return none }
  if unicode.is_letter(char) or is_accent(char) { :word } else { :mark }
}

fn is_accent(char: Char) -> Bool {
  char > '\x7f' and unicode.category(char).label.starts_with("M")
}

pub fn tokenize(text: Str) -> List<Token> {
  var tokens = List<Token>(), rest = text
  loop {
    (space, next) = unicode.split_prefix_where(rest, char => kind_of(char) is none)
    (first, first_size) = next.decode_char(0) else return tokens
    start = text.size - next.size
    if space.count("\n") > 1 { tokens.push(new_token(:blank_line, "", start, space)) }

    kind = kind_of(first) else panic("the space has been skipped")
    size = if kind is :mark {
      first_size
    } else {
      unicode.split_prefix_where(next, char => kind_of(char) == kind).0.size
    }

    tokens.push(new_token(kind, next[..size], start, space))
    rest = next[size..]
  }
}

fn new_token(kind: Kind, written: Str, start: Size, space_before: Str) -> Token {
  text = match written {
    "–" | "−" => "-"
    "’" => "'"
    else => unicode.lower(written)
  }

  Token {
    kind,
    written,
    text,
    start,
    end: start + written.size,
    is_joined: space_before.is_empty() and start > 0,
    starts_line: space_before.has('\n'),
    is_capitalized: written.decode_char(0) is some((first, _)) and unicode.is_upper(first),
    is_all_capitals: kind is :word and written.chars.all(char => unicode.is_upper(char)),
  }
}

// Returns a text that's the same for any case or spacing of these tokens.
pub fn key_of(tokens: [Token]) -> Text { tokens.map(token => token.text).join(" ") }

expect key_of(tokenize("At 4:30PM, São\u{a0}Paulo–time")) == "at 4 : 30 pm , são paulo - time"

expect tokenize("4pm e\u{301}").map(token => (token.start, token.end, token.is_joined))
  == [(0, 1, false), (1, 3, true), (4, 7, false)]

expect tokenize("a\nb\r\n\r\nc").map(token => token.kind) == [:word, :word, :blank_line, :word]

test "every token is a piece of the text, in order" (text: Text) {
  var at = 0
  for token in tokenize(text) {
    expect token.start >= at and text[at..token.start].chars.all(char => kind_of(char) is none)
    at = token.end
  }

  expect text[at..].chars.all(char => kind_of(char) is none)
}
