// Clocks that a mark hides, as in "America/New_York" and "ET.let me know". A sentence that may have
// one is read a second time, just for its clocks, so no phrase takes in what may be a file's name.
import ./identifiers
import ./phrases { Phrase }
import ./places { Table }
import ./tokens { Token }
import ./words { Words }

// How far a clock's name may reach past the dot of "5 p.m.", in tokens.
const name_reach = 4

// Returns the sentence from `start` up to `end` with its identifiers opened and without the last
// mark of "_ET_", or none if that changes nothing. An identifier with a dot is left shut before the
// byte `from`: if the dot has lost its space, what comes before it is another sentence.
pub fn uncover(start: Words, end: Words, from: Size, table: Table) -> List<Token>? {
  sentence = start.tokens[start.at..end.at + reach_after(end)]
  if not sentence.any(token => token.is_identifier or token.spoils_name()) { return none }

  var uncovered = List<Token>(), is_changed = false
  for token in sentence {
    may_open = token.is_identifier and (token.start >= from or not token.text.has('.'))
    opened = if may_open { identifiers.opened(token, rest => table.name_size(rest)) } else { [] }
    is_changed = is_changed or not opened.is_empty() or token.spoils_name()
    if not opened.is_empty() {
      uncovered.append(opened)
    } else if not token.spoils_name() {
      uncovered.push(token)
    }
  }

  if is_changed { uncovered } else { none }
}

// The dot of "5 p.m. America/New_York" ends a sentence, but the name is still the time's.
fn reach_after(end: Words) -> Size {
  if not end.follows_abbreviation_dot() { return 0 }
  for at, token in end.tokens[end.at..].first_items(name_reach) {
    if token.kind is :blank_line { break }
    if token.is_identifier { return at + 1 }
  }

  0
}

// Whether a phrase lacks something of the whole one that offering its sentence's clocks won't mend.
pub fn is_cut_short(phrase: Phrase, whole: Phrase) -> Bool {
  if phrase.time is none { return whole.time is not none }
  match phrase.clock {
    none => false
    some(:doubtful(_)) => whole.clock is some(:unknown(_))
    some(own) => whole.clock != own
  }
}
