// Cuts a sentence into its phrases and the tokens between them. Only that shows where it ends,
// since a phrase or a clock's name may have a full stop in it.
import ./clocks { WrittenClock }
import ./day_numbers
import ./days { WrittenDay }
import ./loose_clocks
import ./phrases { Phrase, Setting }
import ./placing { Placed }
import ./shared_months { Link }
import ./tokens { Token }
import ./words { Words }

// A sentence, which is the letter's tokens from `start` up to `end`.
pub data Scan {
  letter: [Token],
  start: Size,
  end: Size,
  phrases: List<Placed>,
  pieces: List<Piece>,
}

pub type Piece =
  | phrase(index: Size)
  | token(at: Size, name: WrittenClock?)  // It's in no phrase, and may start a clock's name.

pub fn Scan.tokens(self) -> [Token] { @letter[@start..@end] }

pub fn Scan.words_at(self, at: Size) -> Words { Words.new(@letter, at) }

const move_words = """
  bring bringing brings brought change changed changes changing move moved moves moving push pushed
  pushes pushing reschedule rescheduled reschedules rescheduling shift shifted shifting shifts switch
  switched switches switching
  """

// Returns the sentence that begins at `start`.
pub fn sentence_at(letter: [Token], start: Size, setting: Setting) -> Scan {
  // Whether a number is a day depends on its whole list. So a sentence is first read with every
  // number that might be one, and then again with just those that are.
  var scan = cut(letter, start, setting, none)
  links = shared_months.links(scan.phrases)
  if not links.is_empty() or scan.phrases.any(each => each.phrase.has_day_number()) {
    scan = cut(letter, start, setting, links)
  }

  allow_moves(edit scan.phrases, letter[start..scan.end])
  scan
}

fn cut(letter: [Token], start: Size, setting: Setting, links: Map<Size, Link>?) -> Scan {
  from letter

  var words = Words.new(letter, start), found = List<Placed>(), pieces = List<Piece>()
  var name_end = 0  // Where the last clock's name outside a phrase ends.
  while words.peek() is not none {
    if read_placed(edit words, start, found.last(), setting, links) is some(placed) {
      pieces.push(:phrase(found.size))
      found.push(placed)
      continue
    }

    is_in_name = words.at < name_end
    name = loose_clocks.at_word(words, is_in_name, setting)
    if name is some((_, end)) { name_end = max(name_end, end) }
    pieces.push(:token(words.at, name?.0))

    is_last = words.sees_kind(:blank_line) or (sees_full_stop(words) and not is_in_name)
    words.advance()
    if is_last { break }
  }

  Scan { letter, start, end: words.at, phrases: found, pieces }
}

fn sees_full_stop(words: Words) -> Bool {
  words.sees(". ! ?") and not words.is_joined(1) and not words.sees_inner_dot()
}

// Reads a phrase with its echo, or else doesn't move.
fn read_placed(
  edit words: Words,
  sentence_start: Size,
  previous: read Placed?,
  setting: Setting,
  links: Map<Size, Link>?,
) -> Placed? {
  first = words.at
  var phrase = try words.attempt((edit rest) => read_phrase(edit rest, setting, links))
  if phrase.time is not none
      and words.attempt((edit rest) => phrases.read_echo(edit rest, setting)) is some(echo) {
    phrase.echo = Frozen.of(echo)
  }

  start = Words.new(words.tokens, first)
  between = words.tokens[(previous?.end_token else sentence_start)..first]
  placing.place(
    phrase,
    start,
    words,
    between,
    previous,
    link_at(start, links)?.only_through,
    setting,
  )
}

// With no links, any number may be a day.
fn read_phrase(edit words: Words, setting: Setting, links: Map<Size, Link>?) -> Phrase? {
  // The 11 of "Look at 11 or 12 January" isn't an hour.
  if words.sees("look looking", -1) and words.sees("at") {
    next = Words.new(words.tokens, words.at + 1)
    is_allowed = links is none or link_at(next, links) is not none
    if is_allowed and next.can_read(day_numbers.read) { return none }
  }

  (start, link) = (words.at, link_at(words, links))
  phrase = try phrases.read(edit words, setting, links is none or link is not none)

  // A number that's plainly in no list needn't cost its sentence a second reading.
  if link is none and phrase.has_day_number() and not touches_list(words, start) {
    words.back_to(start)
    return phrases.read(edit words, setting)
  }

  (some(linked), some(day)) = (link, phrase.day) else return phrase
  Phrase { ..phrase, day: WrittenDay { ..day, base: :number(linked.number) } }
}

// Whether the words from `start` up to here have a list's word on either side.
fn touches_list(words: Words, start: Size) -> Bool {
  [start - 1, words.at].any(
    at => words.tokens.get(at) is some(token) and placing.is_list_word(token)
  )
}

fn link_at(words: Words, links: Map<Size, Link>?) -> Link? {
  (try links).get((try words.peek()).start)
}

// Lets each "from A to B" be a move, along with its brackets, if its sentence has a word for that.
fn allow_moves(edit all: List<Placed>, sentence: [Token]) {
  if not all.any(each => each.is_from_to) or not has_move_word(sentence) { return }
  for edit each in all {
    if not each.is_from_to { continue }
    allow_move(edit each.phrase)
    if edit each.phrase.echo is some(echo) { echo.edit_value(inner => allow_move(edit inner)) }
  }
}

fn allow_move(edit phrase: Phrase) {
  if edit phrase.time is some(time) { time.may_be_move = true }
}

fn has_move_word(sentence: [Token]) -> Bool {
  for at in 0..sentence.size {
    var words = Words.new(sentence, at)
    if words.sees(move_words) { return true }
    if words.accept_all("re -") and words.sees("schedule scheduled schedules scheduling") {
      return true
    }
  }

  false
}
