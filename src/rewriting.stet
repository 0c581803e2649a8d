// Writes one meaning of a phrase in full, so that neither party can take it another way.
import ./calendar { long_date, time_of_day }
import ./clocks { Clock }
import ./conversion { Conversion, Local }
import ./letter { Mention }
import ./meanings { Meaning, When, WholeDay }
import ./places { Table }
import ./timeline { offset_text }
import ./tokens

// Returns the words to put in place of the phrase in `text`. It's none if the words around them
// would change their meaning, as "two days before" does to a date. A slot that was found for the
// meaning is written in its place.
pub fn replacement(
  text: Str,
  mention: Mention,
  meaning: Meaning,
  table: Table,
  slot: Conversion? = none,
) -> Text? {
  claim if result is some(words) {
    letter.read(with_words(text, mention, words), table) is :read(_, mentions)
      and mean_just(
        overlapping(mentions, mention.start, mention.start + words.size),
        if slot is some(start) { [When.at(start)] } else { pieces(meaning.when) },
      )
  }

  words = words_for(mention, meaning, slot)
  rewritten = with_words(text, mention, words)
  :read(_, mentions) = letter.read(rewritten, table) else panic("the header hasn't changed")
  when = slot.map(start => When.at(start)) else meaning.when
  if reads_back(mentions, mention.start, mention.start + words.size, when) { words } else { none }
}

// Returns the words for a meaning or for its slot, whatever stands around the phrase.
pub fn words_for(mention: Mention, meaning: Meaning, slot: Conversion? = none) -> Text {
  var words = meaning.length.map(length => "{length} starting ") else preposition(mention.words)
  words.add(match slot {
    some(start) => moment_in_full(start, "at")
    none => in_full(meaning, meaning.shared_link else mention.link)
  })

  is_whole = slot is none and meaning.when is :whole_day(_) | :day_range(..)
  if mention.needs_any_time and is_whole { words.add(" (any time)") }

  // The Denver of "at 4 pm Denver will call" stays, unless it's the clock that was chosen.
  if mention.doubt is some(doubt) and doubt.times.has(meaning.when) { words.add(doubt.words) }
  words
}

// Whether the phrases that touch the bytes from `start` up to `end` mean just this time.
pub fn reads_back(mentions: [Mention], start: Size, end: Size, when: When) -> Bool {
  claim if result { mean_just(overlapping(mentions, start, end), pieces(when)) }

  read_back = overlapping(mentions, start, end)
    .map(each => if each.outcome is :meanings([only]) { only.when } else { none })
  read_back == pieces(when).map(piece => some(piece))
}

pub fn with_words(text: Str, mention: Mention, words: Str) -> Text {
  text[..mention.start] + words + text[mention.end..]
}

fn overlapping(mentions: [Mention], start: Size, end: Size) -> List<Mention> {
  mentions.filter(each => each.end > start and each.start < end)
}

// Whether each phrase has one meaning, which is the time in the same position.
spec fn mean_just(mentions: [Mention], times: [When]) -> Bool {
  mentions.size == times.size and every i, mention in mentions {
    mention.outcome is :meanings([only]) and only.when == times[i]
  }
}

// Whether each phrase that touches these bytes has one meaning, and those are the time's pieces.
pub spec fn are_read_as(mentions: [Mention], start: Int, end: Int, when: When) -> Bool {
  has_no_other = every each in mentions {
    if each.end > start and each.start < end {
      each.outcome is :meanings([only]) and pieces(when).has(only.when)
    }
  }

  has_no_other and every piece in pieces(when) {
    any each in mentions {
      each.end > start
        and each.start < end
        and each.outcome is :meanings([only])
        and only.when == piece
    }
  }
}

// "At 4 pm" and "in 3 days" become "On Thursday …".
fn preposition(words: Str) -> Str {
  first = tokens.tokenize(words)[0]
  if first.text is not "at" | "from" | "between" | "in" { return "" }
  if first.is_capitalized { "On " } else { "on " }
}

// A range is written as two days, and a move as two times. So is a stretch if, for either party, it
// passes midnight or a repeated time.
fn pieces(when: When) -> List<When> {
  claim result == [when] or match when {
    :day_range(first, last) => result == [:whole_day(first), :whole_day(last)]
    :stretch(start, end) | :move(start, end) => result == [:at(start), :at(end)]
    :whole_day(_) | :at(_) => false
  }

  if when is :day_range(first, last) { return [:whole_day(first), :whole_day(last)] }
  if when is :move(was, now) { return [:at(was), :at(now)] }
  :stretch(start, end) = when else return [when]
  is_plain = [(start.writer, end.writer), (start.reader, end.reader)].all(((first, last)) => {
    first.day == last.day
      and first.minute < last.minute
      and not (first.is_repeated or last.is_repeated)
  })

  if is_plain { [when] } else { [:at(start), :at(end)] }
}

fn in_full(meaning: Meaning, link: Str) -> Text {
  match meaning.when {
    :whole_day(whole) => day_in_full(whole, meaning.clock)
    :day_range(first, last) => {
      "{day_in_full(first, meaning.clock)} to {day_in_full(last, meaning.clock)}"
    }
    :at(at) => moment_in_full(at, link)
    :move(was, now) => two_times(was, now, link)
    :stretch(start, end) if pieces(meaning.when).size > 1 => two_times(start, end, link)
    :stretch(start, end) => {
      for_both(
        stretch_for(start.writer, end.writer, link),
        stretch_for(start.reader, end.reader, link),
      )
    }
  }
}

fn two_times(first: Conversion, second: Conversion, link: Str) -> Text {
  (opening, joiner) = stretch_words(link)
  "{moment_in_full(first, opening)} {joiner} {moment_in_full(second, "at")}"
}

fn day_in_full(whole: WholeDay, clock: Clock?) -> Text {
  var words = long_date(whole.day)
  if whole.part is some(part) { words.add(" {part.wording}") }
  if clock is some(named) { words.add(" {named.title()}") }
  words
}

fn for_both(writer: Str, reader: Str) -> Text {
  if writer == reader { writer } else { "{writer} ({reader})" }
}

fn moment_in_full(at: Conversion, link: Str) -> Text {
  for_both(moment_for(at.writer, link), moment_for(at.reader, link))
}

// The offset tells apart the two instants of a repeated time.
fn moment_for(local: Local, link: Str) -> Text {
  offset = if local.is_repeated { ", {offset_text(local.offset)}" } else { "" }
  "{long_date(local.day)} {link} {time_of_day(local.minute)} {local.place} time{offset}"
}

fn stretch_for(start: Local, end: Local, link: Str) -> Text {
  (opening, joiner) = stretch_words(link)
  (first, last) = (time_of_day(start.minute), time_of_day(end.minute))
  "{long_date(start.day)} {opening} {first} {joiner} {last} {start.place} time"
}

// Returns the words that go before a stretch's start and before its end.
fn stretch_words(link: Str) -> (Str, Str) {
  match link {
    "between" => ("between", "and")
    "at" => ("from", "to")
    else => (link, "to")
  }
}
