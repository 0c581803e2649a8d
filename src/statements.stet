// Sentences such as "All times are Mountain", which state a clock for the whole letter.
import ./clocks { Clock, NamedClocks }
import ./dates
import ./days
import ./phrases { Setting }
import ./scanning { Scan }
import ./words { Words }

// What a letter's statements name, in the table and outside it.
pub data Stated {
  named: NamedClocks = NamedClocks {},
  has_phrase: Bool = false,  // One of them has a phrase, whose clock reaches the whole letter.
}

// What may come between "times" and the clock's name, and is never part of that name.
const leading_words = "all times are below above here given listed shown in on : , ("

// Adds the clocks that the statement from `start` up to `end` names. `mentioned` has the ones that
// would count in any sentence.
pub fn Stated.note(edit self, start: Words, end: Size, mentioned: [Clock], setting: Setting) {
  @named.add(:known(copy mentioned))

  var words = Words.new(start.tokens, start.at), is_expected = false
  while words.at < end {
    if words.sees(leading_words) {
      is_expected = is_expected or sees_cue(words)
      words.advance()
      continue
    }

    clock = words.attempt((edit rest) => {
      if is_expected { read_expected(edit rest, setting) } else { read_sure(edit rest, setting) }
    })

    if clock is some(named) and (is_expected or named is :unknown(_)) { @named.add(named) }
    is_expected = is_expected and clock is none and words.sees_opening_mark()
    if clock is none { words.advance() }
  }
}

// Returns it with each unknown name once, for all of the letter's phrases to share.
pub fn Stated.finish(take self) -> Frozen<Stated> {
  named = NamedClocks { ..@named, unknown: Set.of(@named.unknown).keys() }
  Frozen.of(Stated { ..self, named })
}

// Whether the sentence is a statement.
pub fn has_cue(scan: Scan) -> Bool {
  for at in scan.start..scan.end {
    if sees_cue(scan.words_at(at)) { return true }
  }

  false
}

fn sees_cue(words: Words) -> Bool {
  words.sees("times") and (words.sees("all", -1) or words.sees("are below above", 1))
}

// Right after "times are", less will do for a name: "mountain", "local" or "Lisbon".
fn read_expected(edit words: Words, setting: Setting) -> clocks.WrittenClock? {
  if words.attempt((edit rest) => clocks.read_name(edit rest, setting.table, setting.parties))
      is some((clock, _)) {
    return clock
  }

  if words.accept("local yours") { return :known([:place(setting.parties.reader)]) }

  first = try words.peek()
  is_name = first.is_capitalized and not first.is_all_capitals and words.sees_noun()
  if not is_name or words.can_read(days.read) or words.can_read(dates.read_month) { return none }
  var back = -1
  while words.sees_opening_mark(back) { back -= 1 }
  is_introduced = words.sees("are in", back) and not first.starts_line
  var name = copy first.written
  words.advance()
  while words.is_capitalized() and not words.starts_line() {
    name.add(" {words.tokens[words.at].written}")
    words.advance()
  }

  if is_introduced or words.sees(". )") { :unknown(name) } else { none }
}

// Reads what can only be a clock.
fn read_sure(edit words: Words, setting: Setting) -> clocks.WrittenClock? {
  if not words.sees_kind(:word) or clocks.is_before_name(words, setting.table) { return none }
  (clock, is_sure) = try clocks.read_name(edit words, setting.table, setting.parties)
  if is_sure { clock } else { none }
}
