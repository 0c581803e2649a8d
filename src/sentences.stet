// Reads a letter sentence by sentence, for its phrases and for what the words around them say.
import ./calendar { Day }
import ./dates
import ./day_meanings
import ./days { WrittenDay }
import ./hidden_clocks
import ./meanings { Envelope }
import ./phrases { Setting }
import ./places { Table }
import ./placing { Placed }
import ./scanning { Scan }
import ./sentence_clocks { SentenceClocks }
import ./statements { Stated }
import ./tokens { Token }
import ./words { Words }

// What a sentence says outside any one phrase.
pub data Sentence {
  is_past_tense: Bool = false,
  weeks_mentioned: List<Int> = [],
  hints: List<dates.Hint> = [],
  clocks: SentenceClocks,
  other_days: List<Day> = [],          // The days whose weeks its plain weekdays may be in.
  follows_abbreviation: Bool = false,  // So other words could join it to the sentence before.
}

pub fn Sentence.context(self, envelope: Envelope) -> day_meanings.Context {
  day_meanings.Context {
    today: envelope.today,
    parties: [envelope.parties.me(), envelope.parties.you()],
    is_past_tense: @is_past_tense,
    weeks_mentioned: @weeks_mentioned,
    hints: @hints,
    other_days: @other_days,
  }
}

// A day, with the sentence that it's in.
pub data DayInSentence { day: WrittenDay, sentence: Frozen<Sentence> }

pub fn DayInSentence.start_of_length(self) -> DayInSentence? {
  DayInSentence { day: try @day.start_of_length(), sentence: @sentence }
}

const past_tense_words = """
  arrived began called came did discussed emailed got had happened met missed received said saw sent
  shipped signed since spoke talked told was went were wrote
  """

// Returns each sentence that has a phrase, and the clocks that are stated for the letter. Those
// also apply to the sentences before them.
pub fn read_all(
  all: [Token],
  table: Table,
  envelope: Envelope,
) -> (List<(List<Placed>, Frozen<Sentence>)>, Frozen<Stated>) {
  setting = Setting { table, parties: envelope.parties }
  var sentences = List<(List<Placed>, Frozen<Sentence>)>(), stated = Stated {}, at = 0
  while at < all.size {
    var scan = scanning.sentence_at(all, at, setting)
    at = scan.end
    is_statement = statements.has_cue(scan)
    if scan.phrases.is_empty() and not is_statement { continue }

    var clocks = sentence_clocks.of(scan, setting)
    if is_statement {
      stated.note(Words.new(all, scan.start), scan.end, clocks.named.known, setting)
      if not scan.phrases.is_empty() { stated.has_phrase = true }
    }

    hidden_clocks.note(edit scan, is_statement, edit clocks.named, edit stated, setting)
    if scan.phrases.is_empty() { continue }

    sentence = Frozen.of(Sentence.new(scan, clocks, envelope))
    sentences.push((take scan.phrases, sentence))
  }

  (sentences, stated.finish())
}

fn Sentence.new(scan: Scan, take clocks: SentenceClocks, envelope: Envelope) -> Sentence {
  follows_abbreviation = scan.words_at(scan.start).follows_abbreviation_dot()
  var sentence = Sentence { clocks, follows_abbreviation }
  for piece in scan.pieces {
    if piece is :token(at, _) { sentence.note_word(scan.words_at(at)) }
  }

  // One date's month or year may be meant for another, so these are sought inside phrases too.
  for at in scan.start..scan.end {
    var words = scan.words_at(at)
    if dates.read_hint(edit words) is some(hint) { sentence.hints.push_unique(hint) }
  }

  sentence.other_days = other_days_in(scan.phrases, sentence.context(envelope))
  sentence
}

// Notes what the next word says about the days around it.
fn Sentence.note_word(edit self, words: Words) {
  if not words.sees_kind(:word) { return }
  is_thanking = words.sees("for") and (words.sees("thanks", -1) or words.sees("thank", -2))
  if is_thanking or words.sees(past_tense_words) { @is_past_tense = true }

  var week = Words.new(words.tokens, words.at)
  if days.read_week(edit week) is some(ahead) { @weeks_mentioned.push_unique(ahead) }
}

// Returns, in order, what a sentence's other days may mean, if it has a plain weekday.
fn other_days_in(placed: [Placed], context: day_meanings.Context) -> List<Day> {
  var written = placed.flat_map(each => each.written_days())
  if not written.any(day => day.is_plain_weekday()) { return [] }

  written.append(written.filter_map(day => day.start_of_length()))
  var found = Set<Day>()
  for day in written.filter(each => not each.is_plain_weekday()) {
    // A day that can't be worked out is flagged in its own phrase.
    meant = day_meanings.of(day, context) catch _ { continue }
    for meaning in meant { found.add(meaning.day) }
  }

  found.keys().sorted()
}
