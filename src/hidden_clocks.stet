// Clocks that a mark hides, as in "America/New_York" and "ET.let me know". A sentence that may have
// one is read a second time, just for its clocks, so no phrase takes in what may be a file's name.
import ./identifiers
import ./phrases { Phrase }
import ./places { Table }
import ./tokens { Token }
import ./words { Words }

// How far a clock's name may reach past the dot of "5 p.m.", in tokens.
const name_reach = 4

// Returns the sentence from `start` up to `end` with its identifiers opened and without any mark
// that breaks a name, or none if that changes nothing. An identifier with a dot is left shut before
// the byte `from`: if the dot has lost its space, what comes before it is another sentence.
pub fn uncover(start: Words, end: Words, from: Size, table: Table) -> List<Token>? {
  sentence = start.tokens[start.at..end.at + reach_after(end, table)]
  var uncovered = List<Token>(), done = 0
  for at, token in sentence {
    may_open = token.is_identifier and (token.start >= from or not token.text.has('.'))
    opened = if may_open { identifiers.opened(token, rest => table.name_size(rest)) } else { [] }
    if opened.is_empty() and not breaks_name(Words.new(sentence, at), table) { continue }
    uncovered.extend(sentence[done..at])
    uncovered.append(opened)
    done = at + 1
  }

  if done == 0 { none } else { uncovered + sentence[done..] }
}

// The last mark of "_ET_", and the hyphens of "New-York" and "your-time".
fn breaks_name(words: Words, table: Table) -> Bool {
  mark = words.tokens[words.at]
  if mark.text != "-" { return mark.spoils_name() and words.sees_kind(:word, -1) }
  identifiers.splits_name(words, rest => table.name_size(rest))
    or (words.sees("your local", -1) and words.sees("time", 1))
}

// The dot of "5 p.m. America/New_York" ends a sentence, but the name is still the time's.
fn reach_after(end: Words, table: Table) -> Size {
  if not end.follows_abbreviation_dot() { return 0 }
  for at, token in end.tokens[end.at..].first_items(name_reach) {
    if token.kind is :blank_line { break }
    if token.is_identifier { return at + 1 }
    if token.text == "-" and breaks_name(Words.new(end.tokens, end.at + at), table) {
      return at + 2
    }
  }

  0
}

// Whether a phrase lacks something of the whole one that offering its sentence's clocks won't mend.
pub fn is_cut_short(phrase: Phrase, whole: Phrase) -> Bool {
  if phrase.time is none { return whole.time is not none }
  match phrase.clock {
    none => false
    some(:doubtful(_)) => whole.clock is some(:unknown(_))
    some(own) => whole.clock != own
  }
}
