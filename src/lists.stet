// Days that are listed together, as in "Monday or Tuesday at 8 am", and the times that they share.
import ./phrases { Phrase }
import ./placing { Placed }

// Returns, for each of a sentence's phrases, that day with each time that it takes from its list.
pub fn shared_times(entries: [Placed]) -> List<List<Phrase>> {
  var shared = List.filled(entries.size, List<Phrase>()), nearest: Size? = none
  for index, entry in entries {
    if not is_listed(entries, index) { nearest = none }
    if nearest is some(at) and takes_time(entries, index) {
      shared[index].append(with_time_of(entries[at].phrase, entry.phrase, is_taker_first: false))
    }

    if gives_time(entry.phrase) { nearest = index }
  }

  nearest = none
  for index, entry in reverse entries {
    if nearest is some(at) and takes_time(entries, index) {
      shared[index].append(with_time_of(entries[at].phrase, entry.phrase, is_taker_first: true))
    }

    if gives_time(entry.phrase) { nearest = index }
    if not is_listed(entries, index) { nearest = none }
  }

  shared
}

// Whether this phrase is in one list with the phrase before it.
fn is_listed(entries: [Placed], index: Size) -> Bool {
  entries[index].gap.is_list() or ends_range(entries, index)
}

fn gives_time(phrase: Phrase) -> Bool { phrase.day is not none and phrase.time is not none }

// A range takes no time, even once Ctrl-R has written it as two dates.
fn takes_time(entries: [Placed], index: Size) -> Bool {
  phrase = entries[index].phrase
  is_range = phrase.day?.base is some(:range(_))
    or ends_range(entries, index)
    or ends_range(entries, index + 1)
  phrase.time is none and not phrase.is_any_time and not is_range
}

fn ends_range(entries: [Placed], index: Size) -> Bool {
  0 < index < entries.size
    and entries[index].gap is :to
    and entries[index - 1..=index].all(
      entry => entry.phrase.time is none and has_date_in_full(entry.phrase)
    )
}

fn has_date_in_full(phrase: Phrase) -> Bool {
  phrase.day is some(day) and day.weekday is not none and day.base is :date(:in_year(_, :full(_)))
}

// Returns the taker as if the giver's time were written beside it, and again with any time in the
// giver's brackets.
fn with_time_of(giver: Phrase, taker: Phrase, is_taker_first: Bool) -> List<Phrase> {
  links_of(giver).flat_map(link => {
    first = with_half(Phrase { ..giver, link }, taker, is_taker_first)
    second = giver.echo else return first
    first + with_half(Phrase { ..second.value, link }, taker, is_taker_first)
  })
}

// Returns each word that may come with a phrase's time. Ctrl-R writes "after 4 pm on Monday" and
// "after Monday at 4 pm" alike, so the word before such a date may be the time's or the day's.
fn links_of(giver: Phrase) -> List<Text> {
  lead = giver.lead else return [giver.link]
  if giver.starts_with_time() { return [lead] }
  is_rewritten = has_date_in_full(giver) and giver.clock is not none and giver.link is "at" | "from"
  if is_rewritten { [lead, giver.link] } else { [giver.link] }
}

// Returns the taker at this time, and again if it has another clock of its own.
fn with_half(half: Phrase, taker: Phrase, is_taker_first: Bool) -> List<Phrase> {
  var phrase = Phrase { ..half, day: taker.day }
  if taker.part is some(own) {
    phrase.part = own
    phrase.time = half.time.map(time => time.for_other_part(follows_part: is_taker_first))
  }

  if taker.clock is none { return [phrase] }
  [phrase, Phrase { ..phrase, clock: taker.clock }]
}
