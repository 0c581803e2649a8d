// File names, references, addresses, links and zones' names. Each becomes one token, so that no
// phrase reaches into it.
import ./dates
import ./places { Table }
import ./times
import ./tokens { Token }
import ./words { Words }

const inner_marks = "- \u{2010} \u{2011} _ . / \\ @ + # = & % ~ ? ( ) '"
const hyphens = "- \u{2010} \u{2011}"

// With the names of months and weekdays, these are what's joined to a date or a time in prose.
const time_words = """
  am and gmt h hrs ish midday midnight nd noon or pm rd st t th to today tomorrow tonight utc yesterday z
  """

// What a zone's name may start with, as in America/New_York.
const regions = "africa america antarctica arctic asia atlantic australia europe indian pacific"

// Returns the text's tokens, with one word for each identifier. A place's name in the table, such
// as "st.john's", isn't one.
pub fn tokenize(text: Str, table: Table) -> List<Token> { joined(tokens.tokenize(text), table) }

// The same, for a text that's already been split.
pub fn joined(take all: List<Token>, table: Table) -> List<Token> {
  var kept = 0, start = 0
  while start < all.size {
    var end = run_end(all, start)
    var is_one = end - start > 2
      and is_identifier(all[start..end])
      and start + table.name_size(all[start..]) < end
    if is_one and time_before_clock(all[start..end], table) is some(size) {
      (end, is_one) = (start + size, false)
    }

    if is_one { all[start] = as_word(all[start..end]) }
    for at in start..if is_one { start + 1 } else { end } {
      all.swap(kept, at)
      kept += 1
    }

    start = end
  }

  all.truncate(kept)
  all
}

// Returns the size of the "5-6pm-" of "5-6pm-ET", or the "pm(" of "5 pm(America/New_York". That's
// prose, so long as only names follow it.
fn time_before_clock(run: [Token], table: Table) -> Size? {
  var words = Words.new(run, 0)
  if words.sees("am pm") and words.sees_kind(:number, 2) { words.advance(2) }
  if not words.accept("am pm") and times.read(edit words, false, _ => false) is none { return none }
  words.skip_abbreviation_dot()
  if not (words.accept(hyphens) or words.accept("( /")) { return none }

  rest = run[words.at..]
  joiners = if sees_zone(words) { "/ _" } else { "/" }
  are_names = rest.all(token => token.kind is :word or joiners.words().has(token.text))
  if are_names and (words.is_capitalized() or table.name_size(rest) > 0) { words.at } else { none }
}

// It has no capital, which would let it pass for a place.
fn as_word(run: [Token]) -> Token {
  written = run.map(token => token.written).join("")
  Token {
    ..run[0],
    kind: :word,
    text: run.map(token => token.text).join(""),
    end: run[0].start + written.size,
    written,
    is_capitalized: false,
    is_all_capitals: false,
    is_identifier: true,
  }
}

// Returns where the tokens that are written as one word end, without any marks that follow them.
fn run_end(all: [Token], start: Size) -> Size {
  var words = Words.new(all, start + 1), end = start + 1, is_link = false
  if all[start].kind is :mark | :blank_line and all[start].text != "/" { return end }
  while words.is_joined() {
    is_link = is_link or sees_scheme_end(words)
    is_mark = words.sees_kind(:mark)
    if is_mark and (if is_link { words.sees("— \" < >") } else { ends_run(words) }) { break }
    words.advance()
    if not is_mark { end = words.at }
  }

  end
}

pub fn sees_scheme_end(words: Words) -> Bool {
  words.sees(":") and words.sees("/", 1) and words.sees("/", 2)
}

fn ends_run(mark: Words) -> Bool {
  // "16:00", "example.com:8080"
  if mark.sees(":") {
    return not (mark.sees_kind(:number, 1) and (mark.sees_kind(:number, -1) or mark.sees(".", -2)))
  }

  written = mark.tokens[mark.at].written
  is_doubled = mark.sees("- . /") and mark.sees(written, 1)
  is_doubled or not inner_marks.words().has(written)
}

fn is_identifier(run: [Token]) -> Bool {
  for at in 1..run.size {
    words = Words.new(run, at)
    is_address = words.sees("@") and is_other_word(words, 1)
    if is_address or words.sees("_ \\") or sees_scheme_end(words) or sees_extension(words) {
      return true
    }
  }

  is_path(run) or is_code(run) or is_reference(run) or is_zone(run)
}

// "Pacific/Auckland", and not "Asia/Pacific" or "Pacific/noon".
pub fn sees_zone(words: Words) -> Bool {
  words.sees(regions)
    and words.sees("/", 1)
    and is_other_word(words, 2)
    and not words.sees(regions, 2)
}

fn is_zone(run: [Token]) -> Bool {
  for at, token in run {
    if token.kind is not :mark and not is_other_word(Words.new(run, at), 0) { return false }
  }

  sees_zone(Words.new(run, 0))
}

// Whether it's a word that isn't part of a date or a time.
pub fn is_other_word(words: Words, ahead: Int) -> Bool {
  there = Words.new(words.tokens, words.at + ahead)
  there.sees_kind(:word)
    and not (there.sees(time_words)
      or there.can_read(Words.number_word)
      or sees_month_or_weekday(there))
}

fn sees_month_or_weekday(words: Words) -> Bool {
  token = words.tokens[words.at]
  words.can_read(dates.read_month)
    or (dates.weekday_named(token) else dates.weekday_or_word(token)) is not none
}

// ".pdf" or ".COM", and not the dots of "p.m.EST", "e.g" or "Monday.Call me".
fn sees_extension(words: Words) -> Bool {
  if not words.sees(".") or not is_other_word(words, 1) { return false }
  (before, after) = (words.tokens[words.at - 1], words.tokens[words.at + 1])
  is_initial =
    before.kind is :word and before.text.size == 1 and (after.text.size == 1 or words.sees(".", -2))
  not is_initial and (after.is_all_capitals or not after.is_capitalized)
}

// "/tmp/tuesday" or "docs/tuesday/notes", and not "Mon/Wed/Fri" or "EST/5pm/6pm".
fn is_path(run: [Token]) -> Bool {
  first = if run[0].text == "/" { 1 } else { 0 }
  run.count(token => token.text == "/") > 1
    and is_other_word(Words.new(run, 0), first)
    and not run[first].is_all_capitals
}

// "INV-12JAN", "REF-TUESDAY" or "SAT-1234", and not "MON-FRI" or "EST-5PM".
fn is_code(run: [Token]) -> Bool {
  if not run[0].is_all_capitals or run[1].text != "-" { return false }
  if dates.weekday_named(run[0]) is not none {
    return run is [_, _, number] and number.kind is :number and number.text.size > 2
  }

  last = Words.new(run, run.size - 1)
  is_other_word(Words.new(run, 0), 0)
    and run[last.at].is_all_capitals
    and sees_month_or_weekday(last)
}

// A date's numbers, with a word or another number joined on.
fn is_reference(run: [Token]) -> Bool {
  hyphen_count = run.count(token => hyphens.words().has(token.text))
  joints = hyphen_count + run.count(token => token.text == "/")
  if joints < 2 or run.count(token => token.kind is :number) < 2 { return false }
  if is_other_word(Words.new(run, 0), 0) and run[1].kind is :number { return true }
  for at in 1..run.size {
    words = Words.new(run, at)
    if words.sees(hyphens) and (is_other_word(words, -1) or is_other_word(words, 1)) { return true }
  }

  // It has four parts, where a date has three.
  hyphen_count == 3 and run.size == 7 and run[0].kind is :number and run[6].kind is :number
}
