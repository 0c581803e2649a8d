// Whose clock a time is on, as in "your time", "Denver time", "EST" or "UTC+2", and the instants
// that a time on that clock may mean.
import ./calendar { minutes_per_day }
import ./days
import ./places { Place, Table }
import ./schedules { Party, Schedule }
import ./timeline { Jump, Offset }
import ./times
import ./tokens
import ./words { Words }

pub data Parties {
  writer: Frozen<Place>,
  reader: Frozen<Place>,
  writer_schedule: Frozen<Schedule> = Frozen.of(Schedule {}),
  reader_schedule: Frozen<Schedule> = Frozen.of(Schedule {}),
}

pub fn Parties.me(self) -> Party { Party { place: @writer, schedule: @writer_schedule } }

pub fn Parties.you(self) -> Party { Party { place: @reader, schedule: @reader_schedule } }

pub type Clock =
  | place(Frozen<Place>)
  | abbreviated(Frozen<Place>, Offset)  // "MST", which other places may also use
  | pinned(Frozen<Place>, Offset)       // "Denver time, UTC-7"
  | fixed(Offset)

pub type WrittenClock =
  | known(List<Clock>)
  | doubtful(List<Clock>)  // The words may not name a clock at all, so the writer's is among these.
  | unknown(Text)          // It's plainly a clock's name, and the table doesn't have it.

// The clocks that some words name, in order.
pub data NamedClocks {
  known: List<Clock> = [],
  unknown: List<Text> = [],  // A name is here as often as it was given, so the last is the latest.
}

pub fn NamedClocks.add(edit self, clock: WrittenClock) {
  match clock {
    :known(found) | :doubtful(found) => for each in found { @known.push_unique(each) }
    :unknown(name) => @unknown.push(name)
  }
}

pub fn NamedClocks.is_empty(self) -> Bool { @known.is_empty() and @unknown.is_empty() }

// Adds the other's clocks, but its unknown ones only if there are none yet.
pub fn NamedClocks.fill_in(edit self, other: NamedClocks) {
  @add(:known(other.known))
  if @unknown.is_empty() { @unknown = other.unknown }
}

// Words after a name that show that it doesn't begin a clause.
const next_of_phrase = "and if next on or this today tomorrow"

// Reads the clock that follows a time, with any comma or brackets.
pub fn read(edit words: Words, table: Table, parties: Parties) -> WrittenClock? {
  if words.accept("(") {
    (clock, _) = try read_name(edit words, table, parties)
    return if words.accept(")") { clock } else { none }
  }

  may_begin_clause =
    words.sees(",") or words.starts_line() or (words.sees(".", -1) and words.is_capitalized())
  is_apart = words.accept(", in") or words.starts_line()
  (clock, is_sure) = try read_name(edit words, table, parties)
  if is_apart and not is_sure { return none }

  // "At 4 pm Denver will call" needn't be about Denver's clock.
  may_be_subject = is_subject(words, may_begin_clause and words.sees("time", -1))
    or (sees_more_of_clause(words) and (not is_sure or is_short_place(words, clock)))
  if may_be_subject and clock is :known(found) {
    :doubtful(found + [:place(parties.writer)])
  } else {
    clock
  }
}

fn sees_more_of_clause(words: Words) -> Bool {
  words.sees_kind(:word) and not words.sees(next_of_phrase)
}

// Whether the name that was just read begins a clause: ", my time is short", "our side will sign".
fn is_subject(after: Words, is_apart: Bool) -> Bool {
  (is_apart and after.sees("is isn was will won has can may '"))
    or (after.sees("end side", -1) and sees_more_of_clause(after))
}

// Whether the name that was just read is a place in capitals, as in "UK banks shut", and not "MT".
fn is_short_place(after: Words, clock: WrittenClock) -> Bool {
  clock is :known([:place(_), ..])
    and not after.sees("time zone timezone", -1)
    and after.peek(-1) is some(last)
    and last.is_all_capitals
    and not last.text.ends_with("t")
}

// Reads the clock that follows a day with no time. Other words often follow a day, so this takes
// only what can be nothing else.
pub fn read_after_day(edit words: Words, table: Table, parties: Parties) -> WrittenClock? {
  is_bracketed = words.accept("(")
  is_apart = not is_bracketed and (words.accept(",") or words.sees(".", -1) or words.starts_line())
  words.skip("in")
  if not words.sees_kind(:word) { return none }
  (clock, is_sure) = try read_name(edit words, table, parties)
  if not is_sure { return none }
  if is_bracketed {
    return if words.accept(")") { clock } else { none }
  }

  if is_subject(words, is_apart) or is_short_place(words, clock) { none } else { clock }
}

// Reads a clock's name, and says whether it can be nothing else, as "Denver time" can and "Denver"
// can't.
pub fn read_name(edit words: Words, table: Table, parties: Parties) -> (WrittenClock, Bool)? {
  start = words.at
  if words.attempt(read_offset) is some(offset) { return (:known([:fixed(offset)]), true) }
  if words.attempt((edit rest) => read_place(edit rest, table)) is some((found, is_sure)) {
    if is_sure and accept_unread_offset(edit words) { return (unknown_since(words, start), true) }

    // "Eastern European Time" isn't Eastern.
    var longer = Words.new(words.tokens, start)
    if not is_sure
        and words.sees_noun()
        and not words.starts_line()
        and accept_unknown(edit longer) {
      words.back_to(longer.at)
      return (unknown_since(words, start), true)
    }

    return (:known(found), is_sure)
  }

  if words.accept("utc gmt") or (words.is_joined() and words.accept("z")) {
    if accept_unread_offset(edit words) { return (unknown_since(words, start), true) }
    return (:known([:fixed(0)]), true)
  }

  if words.attempt((edit rest) => read_party(edit rest, parties)) is some(found) {
    return (:known(found), true)
  }

  // "Tuesday Denver time" is a day and then a clock.
  if not accept_unknown(edit words) { return none }
  for at in start..words.at {
    if Words.new(words.tokens, at).can_read(days.read) { return none }
  }

  (unknown_since(words, start), true)
}

// Whether the next word has its capital only for starting a sentence, as in "Use Denver time".
pub fn is_before_name(words: Words, table: Table) -> Bool {
  is_first = words.at == 0 or words.starts_line() or words.sees(". ! ? (", -1)
  is_first and table.name_at(words.tokens[words.at + 1..]) is not none
}

// Returns the clock whose name runs from `start` up to here.
fn unknown_since(words: Words, start: Size) -> WrittenClock { :unknown(words.written_since(start)) }

fn read_party(edit words: Words, parties: Parties) -> List<Clock>? {
  found: List<Clock> = if words.accept("my our") {
    [:place(parties.writer)]
  } else if words.accept("your") {
    [:place(parties.reader)]
  } else if words.sees("local") {
    [:place(parties.writer), :place(parties.reader)]
  } else {
    return none
  }

  words.skip("local")
  if accept_time(edit words) or words.accept("end side") { found } else { none }
}

fn accept_time(edit words: Words) -> Bool {
  words.accept_all("time zone") or words.accept("time timezone")
}

fn read_place(edit words: Words, table: Table) -> (List<Clock>, Bool)? {
  start = words.at
  (size, names) = try table.name_at(words.tokens[start..])
  words.advance(size)
  if words.runs_on() { return none }
  var found = names.map(clock_of)

  // "Mountain Standard Time" is MST.
  if words.sees("standard daylight summer") and words.sees("time", 1) {
    initials = words.tokens[start..words.at + 2].map(token => token.text.first_bytes(1)).join("")
    abbreviations = table.name_at(tokens.tokenize(initials)).map(((_, all)) => all) else []
    own = abbreviations.filter(each => names.any(named => named.place.name == each.place.name))
    if not own.is_empty() { found = own.map(clock_of) }
    words.advance()
  }

  if not accept_time(edit words) {
    return (found, words.tokens[start..words.at].all(token => token.is_all_capitals))
  }

  offset = words.attempt(read_pin) else return (found, true)
  (names.map(named => Clock.pinned(named.place, offset)), true)
}

pub fn clock_of(named: places.Named) -> Clock {
  if named.offset is some(offset) { :abbreviated(named.place, offset) } else { :place(named.place) }
}

fn read_pin(edit words: Words) -> Offset? {
  is_bracketed = words.accept("(")
  if not is_bracketed { words.skip(",") }
  offset = try read_offset(edit words)
  if is_bracketed and not words.accept(")") { none } else { offset }
}

// UTC+2, GMT-3:30, GMT + 2, +02:00, -0700, and the +02 of 16:00+02
fn read_offset(edit words: Words) -> Offset? {
  is_named = words.accept("utc gmt")
  is_tight = words.is_joined()
  sign = if words.sees("-") { -1 } else { 1 }
  if sees_later_time(words) or not words.accept("+ -") { return none }
  is_spaced = not words.is_joined()
  if is_spaced and not (is_named and sign > 0) { return none }

  (hours, minutes) = if words.digits(4, 4) is some(both) {
    (both / 100, both % 100)
  } else {
    may_stand_alone =
      is_named or (is_tight and words.sees(":", -3) and words.peek()?.text.size == 2)
    whole = try words.digits(1, 2)
    if words.accept_joiner(":") {
      (whole, try words.digits(2, 2))
    } else if may_stand_alone {
      (whole, 0)
    } else {
      return none
    }
  }

  if words.runs_on()
      or (not is_tight and sees_phone_number(words))
      or (is_spaced and words.sees_noun()) {
    return none
  }

  // No clock is further from UTC, and a bare "+1303" is something else.
  offset = sign * (hours * 60 + minutes)
  is_real = minutes <= 59 and -12 * 60 <= offset <= 14 * 60 and (is_named or minutes % 15 == 0)
  if is_real { Offset.of(offset) } else { none }
}

// Whether a dash leads to the end of a stretch, as in "2 pm UTC-4 pm" and "10:00 UTC-11:00 UTC".
fn sees_later_time(words: Words) -> Bool {
  var end = Words.new(words.tokens, words.at)
  if not end.accept("-") { return false }
  if end.digits(4, 4) is some(both) { return both >= 1300 }
  face = times.read_face(edit end) else return false
  face.style is :am | :pm | :midnight or face.hour > 12 or end.sees("utc gmt")
}

// Whether the rest of a number such as +1 303 555 0100 comes next.
fn sees_phone_number(words: Words) -> Bool {
  words.sees_kind(:number) and words.peek()?.text.size == 3
}

// Moves past what's added to a clock's name and isn't an offset that can be read, as in "UTC+5.5",
// "UTC - 7" and "EST+1". The name by itself would be another clock.
fn accept_unread_offset(edit words: Words) -> Bool {
  is_tight = words.is_joined() and words.is_joined(1)
  if not words.sees("+ -") or not words.sees_kind(:number, 1) { return false }
  if not is_tight and (words.starts_line() or not words.sees("utc gmt", -1)) { return false }

  var end = Words.new(words.tokens, words.at + 1)
  is_time = words.sees("-") and times.read_face(edit end) is some(face) and face.style is not :bare
  if is_time or sees_later_time(words) { return false }

  end.back_to(words.at + 2)
  while end.accept_joiner(". , :") { end.advance() }
  if not is_tight and (end.sees_noun() or sees_phone_number(end)) { return false }
  words.back_to(end.at)
  true
}

// Moves past "Lisbon time", "their time" or "HKT". It may stop anywhere if it returns false.
fn accept_unknown(edit words: Words) -> Bool {
  first = words.peek() else return false
  if first.is_all_capitals
      and words.sees_noun()
      and not words.sees("first just last might must not out start")
      and 3 <= first.text.size <= 5
      and (first.text.ends_with("t") or first.text == "msk") {
    words.advance()
    return true
  }

  for _ in 0..4 {
    is_name = words.is_capitalized() or words.sees("his her their standard daylight summer")
    if not is_name or words.sees("next this that what which the any") { return false }
    words.advance()
    if accept_time(edit words) { return true }
  }

  false
}

// Why a time has more than one instant.
pub type Oddity =
  | skipped(Frozen<Place>, Jump)
  | repeated(Frozen<Place>)
  | out_of_season(Frozen<Place>, Offset)  // The place isn't on the offset that was named.

pub data Fix { instant: Int, oddity: Oddity? = none }

// The table doesn't reach that day.
pub data NotCovered {}

// Whether this is an instant that `wall` may mean on the place's own clock, with the right flag.
pub spec fn is_own_fix(fix: Fix, place: Frozen<Place>, wall: Int) -> Bool {
  is_shown = place.timeline.shows(fix.instant, wall)
  is_shown_elsewhere = place.timeline.also_shows(fix.instant, wall)
  match fix.oddity {
    none => is_shown and not is_shown_elsewhere
    some(:repeated(whose)) => whose == place and is_shown and is_shown_elsewhere
    some(:skipped(whose, jump)) => {
      whose == place
        and not (is_shown or is_shown_elsewhere)
        and place.timeline.skips(jump, wall)
        and (fix.instant == wall - jump.before or fix.instant == wall - jump.after)
    }
    some(:out_of_season(..)) => false
  }
}

// Returns the instants that `wall` may mean on this place's clock.
pub fn on_clock_of(place: Frozen<Place>, wall: Int) -> List<Fix> {
  claim succeeds == (place.timeline.start() + 1440 <= wall < place.timeline.end() - 1440)
  claim if succeeds { result.size > 0 }

  // Every instant at which the clock shows that time is offered.
  claim if succeeds {
    every instant: Int {
      if place.timeline.shows(instant, wall) { result.any(fix => fix.instant == instant) }
    }
  }

  // Each has the right flag, and so goes unflagged only if the clock shows it at no other instant.
  claim if succeeds {
    every fix in result { is_own_fix(fix, place, wall) }
  }

  // A skipped time is offered by the offset before the change, and then by the one after it.
  claim if succeeds and result[0].oddity is some(:skipped(_, jump)) {
    result is [first, second]
      and first.instant == wall - jump.before
      and second.instant == wall - jump.after
      and second.oddity == first.oddity
  }

  // Any other is offered from its earliest instant, with none given twice.
  claim if succeeds and result[0].oddity is not some(:skipped(..)) {
    every j in 0..result.size {
      every i in 0..j { result[i].instant < result[j].instant }
    }
  }

  if not place.timeline.reaches(wall) { fail NotCovered {} }
  instants = place.timeline.instants_showing(wall)
  if instants.size == 1 { return [Fix { instant: instants[0] }] }
  if instants.size > 1 {
    return instants.map(instant => Fix { instant, oddity: :repeated(place) })
  }

  jump = place.timeline.jump_over(wall) else panic("only a jump can skip a time")
  oddity = Oddity.skipped(place, jump)
  [Fix { instant: wall - jump.before, oddity }, Fix { instant: wall - jump.after, oddity }]
}

pub spec fn Clock.named_offset(self) -> Offset? {
  match self {
    :place(_) => none
    :abbreviated(_, offset) | :pinned(_, offset) | :fixed(offset) => offset
  }
}

// The place whose changes matter to this time. An abbreviation that it hasn't used within half a
// year stands for just its offset.
pub spec fn Clock.table_for(self, wall: Int) -> Frozen<Place>? {
  match self {
    :place(place) | :pinned(place, _) => place
    :abbreviated(place, offset) => {
      is_used = any period in place.timeline.periods {
        period.offset == offset and period.start - 183 * 1440 <= wall < period.end + 183 * 1440
      }

      if is_used { place } else { none }
    }
    :fixed(_) => none
  }
}

// Returns the instants that `wall` may mean on this clock. People write EST all year, so where the
// place isn't on the offset that's named, both that and the place's own clock are offered.
pub fn Clock.fixes(self, wall: Int) -> List<Fix> {
  claim if succeeds {
    every fix in result { wall - 1440 < fix.instant < wall + 1440 }
  }

  claim succeeds == (@table_for(wall) is not some(place) or place.timeline.reaches(wall))
  claim if succeeds { result.size > 0 }

  // On a place's own clock, nothing is added and nothing is left out.
  claim if succeeds and self is :place(place) { result == on_clock_of(place, wall) }

  // An offset that's named is always offered. If the place is on another, it's flagged and comes
  // after the place's own.
  claim if succeeds and @named_offset() is some(offset) {
    if @table_for(wall) is some(place) and not place.timeline.has_offset(wall - offset, offset) {
      result is [.., last]
        and result[..result.size - 1] == on_clock_of(place, wall)
        and last.instant == wall - offset
        and last.oddity == :out_of_season(place, offset)
    } else {
      result is [only] and only.instant == wall - offset and only.oddity is none
    }
  }

  match self {
    :place(place) => on_clock_of(place, wall)
    :fixed(offset) => [Fix { instant: wall - offset }]
    :abbreviated(place, offset) if not is_seasonal(place, offset, wall) => {
      [Fix { instant: wall - offset }]
    }
    :abbreviated(place, offset) | :pinned(place, offset) => {
      own = on_clock_of(place, wall)
      if place.timeline.offset_at(wall - offset) == offset {
        return [Fix { instant: wall - offset }]
      }

      own + [Fix { instant: wall - offset, oddity: :out_of_season(place, offset) }]
    }
  }
}

// Returns the clocks whose day is meant, if it begins and ends at these midnights. Each is a
// place's own or a fixed one, so that its title says exactly which hours it has.
pub fn Clock.for_days(self, midnights: [Int]) -> List<(Clock, Oddity?)> {
  claim if self is :place(_) | :fixed(_) { result == [(self, none)] }

  // An offset that's named is the place's own day if the place is on it at each midnight.
  // Otherwise both are offered, unless it's an abbreviation that the place no longer uses.
  claim if self is :abbreviated(place, offset) | :pinned(place, offset) {
    if self is :abbreviated(..) and every wall in midnights { @table_for(wall) is none } {
      result == [(:fixed(offset), none)]
    } else if every wall in midnights { place.timeline.has_offset(wall - offset, offset) } {
      result == [(:place(place), none)]
    } else {
      result == [(:place(place), none), (:fixed(offset), :out_of_season(place, offset))]
    }
  }

  match self {
    :place(_) | :fixed(_) => [(self, none)]
    :abbreviated(place, offset) if midnights.all(wall => not is_seasonal(place, offset, wall)) => {
      [(:fixed(offset), none)]
    }
    :abbreviated(place, offset) | :pinned(place, offset) => {
      if midnights.all(wall => place.timeline.offset_at(wall - offset) == offset) {
        return [(:place(place), none)]
      }

      [(:place(place), none), (:fixed(offset), :out_of_season(place, offset))]
    }
  }
}

// Whether the place uses this offset within half a year, and hasn't just used it long ago.
fn is_seasonal(place: Place, offset: Offset, wall: Int) -> Bool {
  half_year = 183 * minutes_per_day
  place.timeline.periods.any(period => {
    period.offset == offset and period.start - half_year <= wall < period.end + half_year
  })
}

// Returns none if it's a place's own clock, and the table doesn't reach this instant.
pub fn Clock.offset_at(self, instant: Int) -> Offset? {
  match self {
    :place(place) => place.timeline.offset_at(instant)
    :abbreviated(_, offset) | :pinned(_, offset) | :fixed(offset) => offset
  }
}

// Returns the instant at which it first shows `wall` or jumps over it, even beyond the table.
pub fn Clock.nearest_getting_to(self, wall: Int) -> Int {
  match self {
    :place(place) => place.timeline.nearest_getting_to(wall)
    :abbreviated(_, offset) | :pinned(_, offset) | :fixed(offset) => wall - offset
  }
}

pub fn Clock.title(self) -> Text {
  match self {
    :place(place) | :abbreviated(place, _) | :pinned(place, _) => "{place.name} time"
    :fixed(offset) => timeline.offset_text(offset)
  }
}
