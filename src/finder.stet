// Finds the phrases in a text, and what the words around each one may add to its meaning.
import ./calendar { Day }
import ./dates
import ./day_meanings
import ./days { WrittenDay }
import ./following_days
import ./hidden_clocks
import ./identifiers
import ./lists
import ./meanings { Envelope }
import ./phrases { Phrase, Setting }
import ./places { Table }
import ./placing { Placed }
import ./scanning { Scan }
import ./sentence_clocks { SentenceClocks }
import ./statements { Stated }
import ./tokens
import ./words { Words }

// What a sentence says outside any one phrase.
pub data Sentence {
  is_past_tense: Bool = false,
  weeks_mentioned: List<Int> = [],
  hints: List<dates.Hint> = [],
  clocks: SentenceClocks,
  other_days: List<Day> = [],          // The days whose weeks its plain weekdays may be in.
  follows_abbreviation: Bool = false,  // So other words could join it to the sentence before.
}

pub fn Sentence.context(self, envelope: Envelope) -> day_meanings.Context {
  day_meanings.Context {
    today: envelope.today,
    parties: [envelope.parties.me(), envelope.parties.you()],
    is_past_tense: @is_past_tense,
    weeks_mentioned: @weeks_mentioned,
    hints: @hints,
    other_days: @other_days,
  }
}

// A day, with the sentence that it's in.
pub data DayInSentence { day: WrittenDay, sentence: Frozen<Sentence> }

pub fn DayInSentence.start_of_length(self) -> DayInSentence? {
  DayInSentence { day: try @day.start_of_length(), sentence: @sentence }
}

// A phrase, with what the rest of the letter gives it.
pub data Found {
  placed: Placed,
  sentence: Frozen<Sentence>,
  days: List<DayInSentence>,   // The phrase's own day, or those that it may borrow.
  is_day_guessed: Bool,        // It has no day, and isn't listed with one, or only with a range.
  shared_times: List<Phrase>,  // Its day, with each time that it takes from its list.
  stated: Frozen<Stated>,
  starts_passage: Bool,  // It's first in its sentence, and no day or clock is passed across it.
}

pub fn Found.phrase(self) -> read Phrase { @placed.phrase }

fn both_days(placed: Placed, sentence: Frozen<Sentence>) -> List<DayInSentence> {
  placed.written_days().map(day => DayInSentence { day, sentence })
}

const past_tense_words = """
  arrived began called came did discussed emailed got had happened met missed received said saw sent
  shipped signed since spoke talked told was went were wrote
  """

// Returns the phrases in the order that they're written.
pub fn find(text: Str, table: Table, envelope: Envelope) -> List<Found> {
  all = identifiers.tokenize(text, table)
  (sentences, stated) = read_sentences(all, table, envelope)
  var found = List<Found>(), last_days = List<DayInSentence>()
  for (pending, sentence) in sentences {
    next_with_day = next_with_days(pending)
    shared_times = lists.shared_times(pending)

    // A date in brackets doesn't reach beyond its sentence.
    last_days.truncate(1)
    first = found.size
    var last_run: Int? = none
    for index, each in pending {
      if each.phrase.day is not none {
        (last_days, last_run) = (both_days(each, sentence), each.run)
      }

      next = next_with_day[index].map(at => pending[at])
      is_last_listed = last_run == each.run
      days = days_for(each, last_days, is_last_listed, next, sentence)
      is_alone = not is_last_listed and next?.run != each.run
      found.push(Found {
        placed: each,
        sentence,
        days,
        is_day_guessed: is_alone or days.any(taken => taken.day.base is :range(_)),
        shared_times: shared_times[index],
        stated,
        starts_passage: index == 0
          and each.phrase.day is not none
          and not (stated.has_phrase or sentence.follows_abbreviation),
      })
    }

    following_days.add_to(edit found[first..], envelope)
  }

  found
}

// A clock that's stated for the letter also applies to the sentences before it.
fn read_sentences(
  all: [tokens.Token],
  table: Table,
  envelope: Envelope,
) -> (List<(List<Placed>, Frozen<Sentence>)>, Frozen<Stated>) {
  setting = Setting { table, parties: envelope.parties }
  var sentences = List<(List<Placed>, Frozen<Sentence>)>(), stated = Stated {}, at = 0
  while at < all.size {
    var scan = scanning.sentence_at(all, at, setting)
    at = scan.end
    is_statement = statements.has_cue(scan)
    if scan.phrases.is_empty() and not is_statement { continue }

    var clocks = sentence_clocks.of(scan, setting)
    if is_statement {
      stated.note(Words.new(all, scan.start), scan.end, clocks.named.known, setting)
      if not scan.phrases.is_empty() { stated.has_phrase = true }
    }

    hidden_clocks.note(edit scan, is_statement, edit clocks.named, edit stated, setting)
    sentence = Frozen.of(Sentence.new(scan, clocks, envelope))
    sentences.push((take scan.phrases, sentence))
  }

  (sentences, stated.finish())
}

fn Sentence.new(scan: Scan, take clocks: SentenceClocks, envelope: Envelope) -> Sentence {
  follows_abbreviation = scan.words_at(scan.start).follows_abbreviation_dot()
  var sentence = Sentence { clocks, follows_abbreviation }
  for piece in scan.pieces {
    if piece is :token(at, _) { sentence.note_word(scan.words_at(at)) }
  }

  // One date's month or year may be meant for another, so these are sought inside phrases too.
  for at in scan.start..scan.end {
    var words = scan.words_at(at)
    if dates.read_hint(edit words) is some(hint) { sentence.hints.push_unique(hint) }
  }

  sentence.other_days = other_days_in(scan.phrases, sentence.context(envelope))
  sentence
}

// Notes what the next word says about the days around it.
fn Sentence.note_word(edit self, words: Words) {
  if not words.sees_kind(:word) { return }
  is_thanking = words.sees("for") and (words.sees("thanks", -1) or words.sees("thank", -2))
  if is_thanking or words.sees(past_tense_words) { @is_past_tense = true }

  var week = Words.new(words.tokens, words.at)
  if days.read_week(edit week) is some(ahead) { @weeks_mentioned.push_unique(ahead) }
}

// Returns, in order, what a sentence's other days may mean, if it has a plain weekday.
fn other_days_in(pending: [Placed], context: day_meanings.Context) -> List<Day> {
  var written = pending.flat_map(each => each.written_days())
  if not written.any(day => day.is_plain_weekday()) { return [] }

  written.append(written.filter_map(day => day.start_of_length()))
  var found = Set<Day>()
  for day in written.filter(each => not each.is_plain_weekday()) {
    // A day that can't be worked out is flagged in its own phrase.
    meant = day_meanings.of(day, context) catch _ { continue }
    for meaning in meant { found.add(meaning.day) }
  }

  found.keys().sorted()
}

// Returns, for each phrase, the position of the first one from there on that has a day.
fn next_with_days(pending: [Placed]) -> List<Size?> {
  var positions = List<Size?>(), next: Size? = none
  for index, each in reverse pending {
    if each.phrase.day is not none { next = index }
    positions.push(next)
  }

  positions.reversed()
}

// A time with no day takes one that it's listed with. Failing that, it may be on the last day
// mentioned, on the next one in its sentence, or on the letter's own.
fn days_for(
  each: Placed,
  last_days: [DayInSentence],
  is_last_listed: Bool,
  next: Placed?,
  sentence: Frozen<Sentence>,
) -> List<DayInSentence> {
  if each.phrase.day is some(day) { return [DayInSentence { day, sentence }] }

  is_next_listed = next?.run == each.run
  is_alone = not (is_last_listed or is_next_listed)
  var found = List<DayInSentence>()
  if is_last_listed or is_alone { found.extend(last_days) }
  if next is some(later) and (is_next_listed or is_alone) {
    found.append(both_days(later, sentence))
  }

  found.append(found.filter_map(taken => taken.start_of_length()))
  if is_alone {
    found.push(DayInSentence { day: WrittenDay { base: :from_today(0) }, sentence })
  }

  found
}
