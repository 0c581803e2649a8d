// Finds the phrases in a text, and what the words around each one may add to its meaning.
import ./calendar { Day }
import ./clocks { NamedClocks }
import ./dates
import ./day_meanings
import ./day_numbers
import ./days { WrittenDay }
import ./following_days
import ./hidden_clocks
import ./identifiers
import ./lists
import ./meanings { Envelope }
import ./phrases { Phrase, Setting }
import ./places { Table }
import ./placing { Placed }
import ./shared_months { Link }
import ./statements { Stated }
import ./tokens
import ./words { Words }

// What a sentence says outside any one phrase.
pub data Sentence {
  is_past_tense: Bool = false,
  weeks_mentioned: List<Int> = [],
  hints: List<dates.Hint> = [],
  named: NamedClocks = NamedClocks {},
  echoed: NamedClocks = NamedClocks {},  // These are only for times that have no echo.
  other_days: List<Day> = [],            // The days whose weeks its plain weekdays may be in.
  follows_abbreviation: Bool = false,    // So other words could join it to the sentence before.
}

pub fn Sentence.context(self, envelope: Envelope) -> day_meanings.Context {
  day_meanings.Context {
    today: envelope.today,
    parties: [envelope.parties.me(), envelope.parties.you()],
    is_past_tense: @is_past_tense,
    weeks_mentioned: @weeks_mentioned,
    hints: @hints,
    other_days: @other_days,
  }
}

// A day, with the sentence that it's in.
pub data DayInSentence { day: WrittenDay, sentence: Frozen<Sentence> }

pub fn DayInSentence.start_of_length(self) -> DayInSentence? {
  DayInSentence { day: try @day.start_of_length(), sentence: @sentence }
}

// A phrase, with what the rest of the letter gives it.
pub data Found {
  placed: Placed,
  sentence: Frozen<Sentence>,
  days: List<DayInSentence>,   // The phrase's own day, or those that it may borrow.
  is_day_guessed: Bool,        // It has no day, and isn't listed with one, or only with a range.
  shared_times: List<Phrase>,  // Its day, with each time that it takes from its list.
  stated: Frozen<Stated>,
  starts_passage: Bool,  // It's first in its sentence, and no day or clock is passed across it.
}

pub fn Found.phrase(self) -> read Phrase { @placed.phrase }

fn both_days(placed: Placed, sentence: Frozen<Sentence>) -> List<DayInSentence> {
  placed.written_days().map(day => DayInSentence { day, sentence })
}

const past_tense_words = """
  arrived began called came did discussed emailed got had happened met missed received said saw sent
  shipped signed since spoke talked told was went were wrote
  """

const move_words = """
  bring bringing brings brought change changed changes changing move moved moves moving push pushed
  pushes pushing reschedule rescheduled reschedules rescheduling shift shifted shifting shifts switch
  switched switches switching
  """

// Returns the phrases in the order that they're written.
pub fn find(text: Str, table: Table, envelope: Envelope) -> List<Found> {
  all = identifiers.tokenize(text, rest => table.name_size(rest))
  (sentences, stated) = read_sentences(all, table, envelope)
  var found = List<Found>(), last_days = List<DayInSentence>()
  for (pending, sentence) in sentences {
    next_with_day = next_with_days(pending)
    shared_times = lists.shared_times(pending)

    // A date in brackets doesn't reach beyond its sentence.
    last_days.truncate(1)
    first = found.size
    var last_run: Int? = none
    for index, each in pending {
      if each.phrase.day is not none {
        (last_days, last_run) = (both_days(each, sentence), each.run)
      }

      next = next_with_day[index].map(at => pending[at])
      is_last_listed = last_run == each.run
      days = days_for(each, last_days, is_last_listed, next, sentence)
      is_alone = not is_last_listed and next?.run != each.run
      found.push(Found {
        placed: each,
        sentence,
        days,
        is_day_guessed: is_alone or days.any(taken => taken.day.base is :range(_)),
        shared_times: shared_times[index],
        stated,
        starts_passage: index == 0
          and each.phrase.day is not none
          and not (stated.has_phrase or sentence.follows_abbreviation),
      })
    }

    following_days.add_to(edit found[first..], envelope)
  }

  found
}

// A clock that's stated for the letter also applies to the sentences before it.
fn read_sentences(
  all: [tokens.Token],
  table: Table,
  envelope: Envelope,
) -> (List<(List<Placed>, Frozen<Sentence>)>, Frozen<Stated>) {
  setting = Setting { table, parties: envelope.parties }
  var words = Words.new(all, 0), stated = Stated {}
  var sentences = List<(List<Placed>, Frozen<Sentence>)>()
  while words.peek() is not none {
    start = Words.new(all, words.at)
    var (pending, sentence) = read_sentence(edit words, setting)
    stated.note(start, words.at, sentence.named.known, setting)
    is_statement = statements.has_cue(start, words.at)
    if not pending.is_empty() and is_statement { stated.has_phrase = true }

    // A clock that's hidden matters from the first phrase on, or anywhere in a statement.
    matters_from: Size? = if is_statement { 0 } else { pending.first()?.start }
    if matters_from is some(from)
        and hidden_clocks.uncover(start, words, from, table) is some(uncovered) {
      (whole, hidden) = read_uncovered(uncovered, setting)
      sentence.named.fill_in(hidden)
      if not hidden.is_empty() { flag_cut_short(edit pending, whole, all[start.at..words.at]) }
      if is_statement {
        stated.note(Words.new(uncovered, 0), uncovered.size, hidden.known, setting)
      }
    }

    other_days = other_days_in(pending, sentence.context(envelope))
    follows_abbreviation = start.follows_abbreviation_dot()
    sentences.push((pending, Frozen.of(Sentence { ..sentence, other_days, follows_abbreviation })))
  }

  (sentences, stated.finish())
}

// Returns the phrases and the clocks in these tokens, which a missed space may have made several
// sentences.
fn read_uncovered(all: [tokens.Token], setting: Setting) -> (List<Placed>, NamedClocks) {
  var words = Words.new(all, 0), whole = List<Placed>(), named = NamedClocks {}
  while words.peek() is not none {
    (pending, sentence) = read_sentence(edit words, setting)
    whole.append(pending)
    named.fill_in(sentence.named)

    // A clock in brackets that wasn't read as one may be for either time.
    named.fill_in(sentence.echoed)
  }

  (whole, named)
}

// Flags each phrase whose time or clock goes on into an identifier, as in "Tuesday 5pm-ET.let me
// know". `whole` has the phrases as they'd be with the sentence's identifiers opened.
fn flag_cut_short(edit pending: List<Placed>, whole: [Placed], sentence: [tokens.Token]) {
  shut = sentence.filter(token => token.is_identifier)
  for edit each in pending {
    other = whole.get(whole.partition_point(later => later.end <= each.start)) else continue
    name = shut.get(shut.partition_point(token => token.end <= other.start)) else continue
    if other.start < each.end
        and name.start < other.end
        and hidden_clocks.is_cut_short(each.phrase, other.phrase) {
      each.phrase.clock = :unknown(name.written)
      each.doubtful_end = none
    }
  }
}

// Returns, in order, what a sentence's other days may mean, if it has a plain weekday.
fn other_days_in(pending: [Placed], context: day_meanings.Context) -> List<Day> {
  var written = pending.flat_map(each => each.written_days())
  if not written.any(day => day.is_plain_weekday()) { return [] }

  written.append(written.filter_map(day => day.start_of_length()))
  var found = Set<Day>()
  for day in written.filter(each => not each.is_plain_weekday()) {
    // A day that can't be worked out is flagged in its own phrase.
    meant = day_meanings.of(day, context) catch _ { continue }
    for meaning in meant { found.add(meaning.day) }
  }

  found.keys().sorted()
}

// Returns, for each phrase, the position of the first one from there on that has a day.
fn next_with_days(pending: [Placed]) -> List<Size?> {
  var positions = List<Size?>(), next: Size? = none
  for index, each in reverse pending {
    if each.phrase.day is not none { next = index }
    positions.push(next)
  }

  positions.reversed()
}

// A time with no day takes one that it's listed with. Failing that, it may be on the last day
// mentioned, on the next one in its sentence, or on the letter's own.
fn days_for(
  each: Placed,
  last_days: [DayInSentence],
  is_last_listed: Bool,
  next: Placed?,
  sentence: Frozen<Sentence>,
) -> List<DayInSentence> {
  if each.phrase.day is some(day) { return [DayInSentence { day, sentence }] }

  is_next_listed = next?.run == each.run
  is_alone = not (is_last_listed or is_next_listed)
  var found = List<DayInSentence>()
  if is_last_listed or is_alone { found.extend(last_days) }
  if next is some(later) and (is_next_listed or is_alone) {
    found.append(both_days(later, sentence))
  }

  found.append(found.filter_map(taken => taken.start_of_length()))
  if is_alone {
    found.push(DayInSentence { day: WrittenDay { base: :from_today(0) }, sentence })
  }

  found
}

// Whether a number is a day depends on its whole list. So a sentence is first read with every
// number that might be one, and then again with just those that are.
fn read_sentence(edit words: Words, setting: Setting) -> (List<Placed>, Sentence) {
  start = words.at
  (pending, sentence) = read_phrases(edit words, setting, none)
  links = shared_months.links(pending)

  has_numbers = pending.any(each => each.phrase.has_day_number())
  if links.is_empty() and not has_numbers { return (pending, sentence) }
  words.back_to(start)
  read_phrases(edit words, setting, links)
}

// With no links, any number may be a day.
fn read_phrase(edit words: Words, setting: Setting, links: Map<Size, Link>?) -> Phrase? {
  // The 11 of "Look at 11 or 12 January" isn't an hour.
  if words.sees("look looking", -1) and words.sees("at") {
    next = Words.new(words.tokens, words.at + 1)
    is_allowed = links is none or link_at(next, links) is not none
    if is_allowed and next.can_read(day_numbers.read) { return none }
  }

  (start, link) = (words.at, link_at(words, links))
  phrase = try phrases.read(edit words, setting, links is none or link is not none)

  // A number that's plainly in no list needn't cost its sentence a second reading.
  if link is none and phrase.has_day_number() and not touches_list(words, start) {
    words.back_to(start)
    return phrases.read(edit words, setting)
  }

  (some(linked), some(day)) = (link, phrase.day) else return phrase
  Phrase { ..phrase, day: WrittenDay { ..day, base: :number(linked.number) } }
}

// Whether the words from `start` up to here have a list's word on either side.
fn touches_list(words: Words, start: Size) -> Bool {
  [start - 1, words.at].any(
    at => words.tokens.get(at) is some(token) and placing.is_list_word(token)
  )
}

fn link_at(words: Words, links: Map<Size, Link>?) -> Link? {
  (try links).get((try words.peek()).start)
}

fn read_phrases(
  edit words: Words,
  setting: Setting,
  links: Map<Size, Link>?,
) -> (List<Placed>, Sentence) {
  var pending = List<Placed>(), sentence = Sentence {}
  var name_end = 0  // Where the last clock's name outside a phrase ends.
  first = words.at
  while words.peek() is some(token) {
    start = Words.new(words.tokens, words.at)
    if words.attempt((edit rest) => read_phrase(edit rest, setting, links)) is some(phrase) {
      echo = words.attempt((edit rest) => {
        if phrase.time is none { none } else { phrases.read_echo(edit rest, setting) }
      })

      previous: read Placed? = pending.last()
      between = words.tokens[(previous?.end_token else first)..start.at]
      whole = Phrase { ..phrase, echo: echo.map(said_again => Frozen.of(said_again)) }
      only_through = link_at(start, links)?.only_through
      pending.push(placing.place(whole, start, words, between, previous, only_through, setting))
      if phrase.clock is some(clock) { sentence.named.add(clock) }
      if echo?.clock is some(clock) { sentence.note_echo(phrase, clock) }
      if phrase.time is not none { sentence.note_place_after(words, setting) }
      if phrase.time is not none and phrase.clock is none and start.sees("your", -1) {
        sentence.mention_reader(setting)
      }

      continue
    }

    is_in_name = words.at < name_end
    is_stop = words.sees(". ! ?")
      and not words.is_joined(1)
      and not is_in_name
      and not words.sees_inner_dot()
    is_last = is_stop or token.kind is :blank_line
    sentence.note_word(words)
    if sentence.note_clock(words, is_in_name, setting) is some(end) {
      name_end = max(name_end, end)
    }

    words.advance()
    if is_last { break }
  }

  // One date's month or year may be meant for another, so these are sought inside phrases too.
  for at in first..words.at {
    var from_here = Words.new(words.tokens, at)
    if dates.read_hint(edit from_here) is some(hint) { sentence.hints.push_unique(hint) }
  }

  allow_moves(edit pending, words.tokens[first..words.at])
  (pending, sentence)
}

// Lets each "from A to B" be a move, along with its brackets, if its sentence has a word for that.
fn allow_moves(edit pending: List<Placed>, sentence: [tokens.Token]) {
  if not pending.any(each => each.is_from_to) or not has_move_word(sentence) { return }
  for edit each in pending {
    if not each.is_from_to { continue }
    allow_move(edit each.phrase)
    if edit each.phrase.echo is some(echo) { echo.edit_value(inner => allow_move(edit inner)) }
  }
}

fn allow_move(edit phrase: Phrase) {
  if edit phrase.time is some(time) { time.may_be_move = true }
}

fn has_move_word(sentence: [tokens.Token]) -> Bool {
  for at in 0..sentence.size {
    var words = Words.new(sentence, at)
    if words.sees(move_words) { return true }
    if words.accept_all("re -") and words.sees("schedule scheduled schedules scheduling") {
      return true
    }
  }

  false
}

// Notes what the next word says about the phrases around it.
fn Sentence.note_word(edit self, words: Words) {
  if not words.sees_kind(:word) { return }
  is_thanking = words.sees("for") and (words.sees("thanks", -1) or words.sees("thank", -2))
  if is_thanking or words.sees(past_tense_words) { @is_past_tense = true }

  var week = Words.new(words.tokens, words.at)
  if days.read_week(edit week) is some(ahead) { @weeks_mentioned.push_unique(ahead) }
}

// Words that often come before "time" or after a time, and aren't places.
const not_places = """
  arrival best call delivery departure dinner each end every first good last lead lunch meeting new no
  one response some start teams zoom
  """

// Notes a clock whose name starts at the next word, and returns where that ends. The "York time" of
// "New York time" is in a name, so it isn't an unknown clock.
fn Sentence.note_clock(edit self, words: Words, is_in_name: Bool, setting: Setting) -> Size? {
  noun = if words.sees("local own", 1) { 2 } else { 1 }
  if words.sees("your") and words.sees("clock clocks", noun) { @mention_reader(setting) }

  // "Thanks for your time" names no clock.
  is_idiom = words.sees("my our your his her their") and words.sees("for of", -1)
  if is_idiom or not words.sees_kind(:word) { return none }

  var name = Words.new(words.tokens, words.at)
  (clock, is_sure) = try clocks.read_name(edit name, setting.table, setting.parties)
  is_clock = if clock is :known(_) {
    is_sure or words.is_capitalized()
  } else {
    // Away from a time, one word in capitals may be anything, as VAT is.
    not is_in_name
      and name.at > words.at + 1
      and (words.sees_noun() or words.sees("his her"))
      and not words.sees(not_places)
      and not clocks.is_before_name(words, setting.table)
  }

  if not is_clock { return none }
  @named.add(clock)
  name.at
}

// Notes what may say whose clock the time before it is on: "for you", "in Lisbon" or "(Lisbon)".
fn Sentence.note_place_after(edit self, after: Words, setting: Setting) {
  var words = Words.new(after.tokens, after.at)
  words.skip("sharp hrs")
  if words.sees("for") and words.sees("you", 1) { @mention_reader(setting) }

  var is_marked = hidden_clocks.accept_marks(edit words)
  words.skip("(")
  has_in = words.accept("in")
  if has_in { is_marked = hidden_clocks.accept_marks(edit words) }

  if words.starts_line() and not has_in { return }
  if is_marked and @note_marked_name(words, setting) { return }
  if setting.table.name_at(words.tokens[words.at..]) is some((size, names)) {
    // The ET of "5 pm ET_let me know" would be passed over anywhere else.
    if words.peek(size)?.spoils_name() == true { @named.add(:known(names.map(clocks.clock_of))) }
    return
  }

  is_other = words.can_read(days.read) or words.can_read(dates.read_month) or words.sees(not_places)
  is_title = Words.new(words.tokens, words.at + 1).sees_inner_dot()
  if is_other or is_title or not words.sees_noun() { return }

  goes_on = words.sees_kind(:word, 1) or (words.sees("'", 1) and not words.sees("'", -1))
  is_place = words.is_capitalized() and (has_in or not goes_on) and not words.sees_kind(:number, 1)
  if is_place or words.sees("time", 1) { @named.add(:unknown(words.tokens[words.at].written)) }
}

// Notes the clock of "5pm-et" or "5 pm [HKT]", which the marks kept out of its phrase.
fn Sentence.note_marked_name(edit self, words: Words, setting: Setting) -> Bool {
  var name = Words.new(words.tokens, words.at)
  (clock, _) = clocks.read_name(edit name, setting.table, setting.parties) else return false
  is_clock = clock is :known(_)
    or not (words.sees(not_places) or clocks.is_before_name(words, setting.table))
  if is_clock { @named.add(clock) }
  is_clock
}

// In "4 pm (7 am your time)", the clock in brackets isn't one that the 4 pm may be on.
fn Sentence.note_echo(edit self, phrase: Phrase, clock: clocks.WrittenClock) {
  if phrase.clock is not none { return @named.add(clock) }
  @echoed.add(clock)
}

fn Sentence.mention_reader(edit self, setting: Setting) {
  @named.add(:known([:place(setting.parties.reader)]))
}
