// Clocks that a mark hides, as in "America/New_York" and "ET.let me know". A sentence that may have
// one is opened: its identifiers are split up again, and any mark that breaks a name is dropped.
// It's then read a second time, just for its clocks, so no phrase takes in what may be a file's
// name.
import ./clocks { NamedClocks }
import ./identifiers { is_other_word, sees_scheme_end, sees_zone }
import ./phrases { Phrase, Setting }
import ./places { Table }
import ./placing { Placed }
import ./scanning { Scan }
import ./sentence_clocks
import ./statements { Stated }
import ./tokens { Token }
import ./words { Words }

// How far a clock's name may reach past the dot of "5 p.m.", in tokens.
const name_reach = 4

// Adds a sentence's hidden clocks to those that it names, and to the letter's if it's a statement.
// It flags any phrase that they cut short.
pub fn note(
  edit scan: Scan,
  is_statement: Bool,
  edit named: NamedClocks,
  edit stated: Stated,
  setting: Setting,
) {
  require is_statement or not scan.phrases.is_empty()

  // A hidden clock matters from the first phrase on, or anywhere in a statement.
  from = if is_statement { 0 } else { scan.phrases[0].start }
  opened = open_sentence(scan, from, setting.table) else return
  (opened_phrases, opened_clocks) = read_opened(opened, setting)
  named.fill_in(opened_clocks)
  if not opened_clocks.is_empty() { flag_cut_short(edit scan, opened_phrases) }
  if is_statement {
    stated.note(Words.new(opened, 0), opened.size, opened_clocks.known, setting)
  }
}

// A missed space may have made these tokens several sentences.
fn read_opened(opened: [Token], setting: Setting) -> (List<Placed>, NamedClocks) {
  var found = List<Placed>(), named = NamedClocks {}, at = 0
  while at < opened.size {
    scan = scanning.sentence_at(opened, at, setting)
    offered = sentence_clocks.of(scan, setting)
    named.fill_in(offered.named)

    // A clock in brackets that wasn't read as one may be for either time.
    named.fill_in(offered.echoed)
    at = scan.end
    found.append(take scan.phrases)
  }

  (found, named)
}

// Flags each phrase whose time or clock goes on into an identifier, as in "Tuesday 5pm-ET.let me
// know".
fn flag_cut_short(edit scan: Scan, opened: [Placed]) {
  shut = scan.tokens().filter(token => token.is_identifier)
  for edit each in scan.phrases {
    other = opened.get(opened.partition_point(later => later.end <= each.start)) else continue
    name = shut.get(shut.partition_point(token => token.end <= other.start)) else continue
    if other.start < each.end
        and name.start < other.end
        and is_cut_short(each.phrase, other.phrase) {
      each.phrase.clock = :unknown(name.written)
      each.doubtful_end = none
    }
  }
}

// Whether a phrase lacks something of its opened self that offering its sentence's clocks won't
// mend.
fn is_cut_short(phrase: Phrase, opened: Phrase) -> Bool {
  if phrase.time is none { return opened.time is not none }
  match phrase.clock {
    none => false
    some(:doubtful(_)) => opened.clock is some(:unknown(_))
    some(own) => opened.clock != own
  }
}

// Returns none if opening it changes nothing. An identifier with a dot is left shut before the byte
// `from`: if the dot has lost its space, what comes before it is another sentence.
fn open_sentence(scan: Scan, from: Size, table: Table) -> List<Token>? {
  sentence = scan.letter[scan.start..scan.end + reach_after(scan.words_at(scan.end), table)]
  var opened = List<Token>(), done = 0
  for at, token in sentence {
    may_open = token.is_identifier and (token.start >= from or not token.text.has('.'))
    pieces = if may_open { open_identifier(token, table) } else { [] }
    if pieces.is_empty() and not breaks_name(Words.new(sentence, at), table) { continue }
    opened.extend(sentence[done..at])
    opened.append(pieces)
    done = at + 1
  }

  if done == 0 { none } else { opened + sentence[done..] }
}

// The last mark of "_ET_", and the hyphens of "New-York" and "your-time".
fn breaks_name(words: Words, table: Table) -> Bool {
  mark = words.tokens[words.at]
  if mark.text != "-" { return mark.spoils_name() and words.sees_kind(:word, -1) }
  splits_name(words, table) or (words.sees("your local", -1) and words.sees("time", 1))
}

// The dot of "5 p.m. America/New_York" ends a sentence, but the name is still the time's.
fn reach_after(end: Words, table: Table) -> Size {
  if not end.follows_abbreviation_dot() { return 0 }
  for at, token in end.tokens[end.at..].first_items(name_reach) {
    if token.kind is :blank_line { break }
    if token.is_identifier { return at + 1 }
    if token.text == "-" and breaks_name(Words.new(end.tokens, end.at + at), table) {
      return at + 2
    }
  }

  0
}

// Returns the first tokens of an identifier, as far as they may be prose that names a clock. So
// "ET.let" gives "ET.", "docs/Denver/notes" gives "docs/", and a link gives nothing.
fn open_identifier(identifier: Token, table: Table) -> List<Token> {
  pieces = pieces_of(identifier)
  (user, domain) = identifier.text.cut('@')
  is_address = not user.has('.') and domain?.has('.') == true
  if is_address or sees_scheme_end(Words.new(pieces, 1)) { return [] }

  var kept = List<Token>()
  for at in 0..pieces.size {
    words = Words.new(pieces, at)
    if sees_zone(words) { return kept + as_city_time(words) }
    if words.sees("_") and stands_for_space(words, table) { continue }
    kept.push(spaced_piece(words))
    if ends_prose(words) { break }
  }

  kept
}

// Returns the next token as it would be if an underscore before it were a space.
fn spaced_piece(words: Words) -> Token {
  Token { ..words.tokens[words.at], is_joined: words.is_joined() and not words.sees("_", -1) }
}

// "Asia/Hong_Kong" becomes "Asia/Hong Kong time", which is a clock anywhere in a sentence.
fn as_city_time(zone: Words) -> List<Token> {
  var kept = [spaced_piece(zone)] + zone.tokens[zone.at + 1..zone.at + 3]
  var words = Words.new(zone.tokens, zone.at + 3)
  while words.is_capitalized(1) == zone.is_capitalized(2)
      and words.sees_kind(:word, 1)
      and words.accept("_") {
    kept.push(spaced_piece(words))
    words.advance()
  }

  end = words.tokens[words.at - 1].end
  kept + [Token { ..tokens.tokenize("time")[0], start: end, end }]
}

fn pieces_of(identifier: Token) -> List<Token> {
  var pieces = tokens.tokenize(identifier.written)
  for edit piece in pieces {
    piece.start += identifier.start
    piece.end += identifier.start
    piece.is_identifier = true
  }

  pieces[0].is_joined = identifier.is_joined
  pieces[0].starts_line = identifier.starts_line
  pieces
}

// The underscores of "5pm_ET", "New_York" and "London_time", and not that of "Denver_Notes".
fn stands_for_space(underscore: Words, table: Table) -> Bool {
  not is_other_word(underscore, -1) or underscore.sees("time", 1) or splits_name(underscore, table)
}

// Whether the words on this mark's two sides are a place's name.
fn splits_name(mark: Words, table: Table) -> Bool {
  (some(before), some(after)) = (mark.peek(-1), mark.peek(1)) else return false
  table.name_size([before, after]) == 2
}

// Whether this mark shows that what comes after it belongs to a file's name.
fn ends_prose(mark: Words) -> Bool {
  if mark.at == 0 or not mark.sees_kind(:mark) or not is_other_word(mark, -1) { return false }
  if mark.sees("a p m sharp", -1) { return false }  // "5p.m.-ET", "5 pm sharp-ET"
  mark.sees(". _ \\") or not (mark.is_capitalized(-1) or mark.sees("( ="))
}
