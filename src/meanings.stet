// Everything that a phrase may mean, and what's wrong or awkward about each meaning.
import ./calendar { Day, minutes_per_day }
import ./clocks { Clock, Fix, Oddity, Parties }
import ./conversion { Bounds, Conversion, convert, is_day_covered }
import ./day_meanings { Contradiction, DayMeaning }
import ./finder { DayInSentence, Found, Sentence }
import ./lists
import ./meaning_rules {
  Fact, are_distinct, are_sound, is_covered, is_time_covered, is_sound, calls_for, shows,
  shows_linked, shows_with, states, tells, is_converted, is_repeated_in, is_whole_day, tells_of_day,
  tells_of_oddity,
}
import ./phrases { Phrase }
import ./places { Place }
import ./ranges { WrittenRange }
import ./timeline { Jump, Offset }
import ./times { Part, Span }

// What a letter's header says.
pub data Envelope { parties: Parties, today: Day }

// It has bounds if a clock was named for it. Otherwise it's just a date.
pub data WholeDay { day: Day, part: Part? = none, bounds: Bounds? = none }

pub type When =
  | whole_day(WholeDay)
  | day_range(WholeDay, WholeDay)
  | at(Conversion)
  | stretch(Conversion, Conversion)

// Each Text is a place's name.
pub type Warning =
  | contradiction(Contradiction)
  | skipped(Text, Jump)
  | repeated(Text)
  | out_of_season(Text, Offset)
  | weekend(Text, Day)
  | unknown_place(Text)
  | day_guessed
  | echo_differs

pub data Meaning {
  when: When,
  clock: Text? = none,        // The clock that it was read on.
  shared_link: Text? = none,  // For a time from a list, a word such as "before" that came with it.
  warnings: List<Warning>,
}

// Why a phrase has no meanings. If any one of them can't be worked out then none is given, since
// the rest would pass for all that there are.
pub type Trouble =
  | not_in_calendar
  | vague
  | not_covered
  | unknown_clock(Text)
  | ends_too_soon
  | backward_range
  | range_with_time
  | not_rising

// Returns at least one meaning, and no two that are the same.
pub fn of(found: Found, envelope: Envelope) -> List<Meaning> {
  claim if succeeds { are_sound(result, envelope.parties) }
  claim if succeeds and found.phrase.day?.base is some(:range(range)) {
    result == of_range(range, found, envelope)
  }

  claim if succeeds and found.phrase.day?.base is not some(:range(_)) {
    days = days_of(found.days, envelope)
    if found.phrase.time is not none {
      result == of_time(found.phrase, found.echo, found, days, envelope)
    } else {
      // A day is offered whole, and at each time from its list, as if that were written beside it.
      whole = of_days(found.phrase, days, envelope.parties)
      every fact: Fact {
        shows(result, fact)
          == (shows(whole, fact) or list_gives(found.shared_times, found, days, envelope, fact))
      }
    }
  }

  if found.phrase.day?.base is some(:range(range)) { return of_range(range, found, envelope) }

  days = days_of(found.days, envelope) catch problem {
    is_own = found.phrase.day is not none
    fail match problem {
      :not_in_calendar if is_own => Trouble.not_in_calendar
      :not_rising if is_own => Trouble.not_rising
      else => Trouble.vague
    }
  }

  if found.phrase.time is not none {
    return of_time(found.phrase, found.echo, found, days, envelope)
  }

  whole = of_days(found.phrase, days, envelope.parties)
  of_shared_times(found, days, envelope) + whole
}

fn of_days(phrase: Phrase, days: [DayMeaning], parties: Parties) -> List<Meaning> {
  untimed(phrase, days.map(day => (day, none)), parties)
}

// Whether `of_time` gives this fact for one of a list's times, apart from the word that it brings.
spec fn list_gives(
  times: [lists.Entry],
  found: Found,
  days: [DayMeaning],
  envelope: Envelope,
  fact: Fact,
) -> Bool {
  any shared in times {
    of_time(shared.phrase, shared.echo, found, days, envelope) returns written
      and shows_linked(written, shared_link_of(shared.phrase), fact)
  }
}

fn of_shared_times(found: Found, days: [DayMeaning], envelope: Envelope) -> List<Meaning> {
  claim if succeeds { are_sound(result, envelope.parties) }
  claim if succeeds {
    every shared in found.shared_times {
      of_time(shared.phrase, shared.echo, found, days, envelope) succeeds
    }
  }

  claim if succeeds {
    every fact: Fact {
      shows(result, fact) == list_gives(found.shared_times, found, days, envelope, fact)
    }
  }

  var meanings = List<Meaning>()
  for at, shared in found.shared_times {
    invariant every fact: Fact {
      shows(meanings, fact) == list_gives(found.shared_times[..at], found, days, envelope, fact)
    }

    written = of_time(shared.phrase, shared.echo, found, days, envelope)
    add_all(edit meanings, with_link(written, shared_link_of(shared.phrase)))
  }

  meanings
}

fn shared_link_of(phrase: Phrase) -> Text? {
  if phrase.link is "at" | "from" | "between" { none } else { phrase.link }
}

fn with_link(meanings: [Meaning], shared_link: Text?) -> List<Meaning> {
  claim every parties: Parties {
    if are_sound(meanings, parties) { are_sound(result, parties) }
  }

  claim every fact: Fact {
    shows(result, fact) == shows_linked(meanings, shared_link, fact)
  }

  meanings.map(meaning => Meaning { ..meaning, shared_link })
}

// A written time and one from a list both come here, so they get the same warnings.
fn of_time(
  phrase: Phrase,
  echo: Phrase?,
  found: Found,
  days: [DayMeaning],
  envelope: Envelope,
) -> List<Meaning> {
  claim if succeeds { are_sound(result, envelope.parties) }
  claim if succeeds {
    plain = timed(phrase, days, clocks_of(phrase, found, envelope.parties), envelope.parties)
    doubts = doubts_about(phrase, found)
    every fact: Fact {
      is_due = shows(plain, fact) or shows_with(plain, doubts, fact)

      // Only a time in brackets can add anything else.
      if echo is none { shows(result, fact) == is_due } else { not is_due or shows(result, fact) }
    }
  }

  var meanings = timed(phrase, days, clocks_of(phrase, found, envelope.parties), envelope.parties)
  warn_all(edit meanings, doubts_about(phrase, found))
  if echo is some(said_again) {
    check_echo(edit meanings, said_again, days, found.sentence, envelope)
  }

  meanings
}

// Returns the warnings that every meaning of a time gets from the words around it.
fn doubts_about(phrase: Phrase, found: Found) -> List<Warning> {
  claim result.has(:day_guessed) == found.is_day_guessed
  claim every warning in result { warning is :day_guessed | :unknown_place(_) }

  guess: List<Warning> = if found.is_day_guessed { [:day_guessed] } else { [] }
  guess + unknown_clocks_of(phrase, found).map(name => Warning.unknown_place(name))
}

fn warn_all(edit meanings: List<Meaning>, warnings: [Warning]) {
  claim every parties: Parties {
    if are_sound(old meanings, parties) and not warnings.any(each => each is :weekend(..)) {
      are_sound(meanings, parties)
    }
  }

  claim every fact: Fact {
    shows(meanings, fact) == (shows(old meanings, fact) or shows_with(old meanings, warnings, fact))
  }

  for at, edit meaning in meanings {
    invariant meanings.size == (old meanings).size
    invariant every i in at..meanings.size { meanings[i] == (old meanings)[i] }
    invariant every i in 0..at {
      meanings[i].when == (old meanings)[i].when
        and meanings[i].shared_link == (old meanings)[i].shared_link
        and every each: Warning {
          tells(meanings[i].warnings, each)
            == (tells((old meanings)[i].warnings, each) or tells(warnings, each))
        }
    }

    merge(edit meaning.warnings, warnings)
  }
}

fn of_range(range: WrittenRange, found: Found, envelope: Envelope) -> List<Meaning> {
  claim if found.phrase.time is not none or found.phrase.part is not none { fails }
  claim if succeeds {
    ends = day_meanings.of_range(range, found.sentence.context(envelope))
    result == of_ends(found.phrase, ends, envelope.parties)
  }

  if found.phrase.time is not none or found.phrase.part is not none { fail Trouble.range_with_time }
  ends = day_meanings.of_range(range, found.sentence.context(envelope)) catch problem {
    fail if problem is :backward_range { Trouble.backward_range } else { Trouble.not_in_calendar }
  }

  of_ends(found.phrase, ends, envelope.parties)
}

fn of_ends(phrase: Phrase, ends: [(DayMeaning, DayMeaning)], parties: Parties) -> List<Meaning> {
  untimed(phrase, ends.map(((first, last)) => (first, some(last))), parties)
}

fn days_of(written: [DayInSentence], envelope: Envelope) -> List<DayMeaning> {
  claim if succeeds {
    every day: DayMeaning {
      result.has(day) == any each in written {
        day_meanings.of(each.day, each.sentence.context(envelope)).has(day)
      }
    }
  }

  written.flat_map(each => day_meanings.of(each.day, each.sentence.context(envelope)))
}

// A time that names no clock is on the writer's, on one that its sentence mentions, or on one
// that's stated for the letter.
fn clocks_of(phrase: Phrase, found: Found, parties: Parties) -> List<Clock> {
  claim succeeds == (phrase.clock is not some(:unknown(_)))
  claim if succeeds {
    every clock: Clock {
      result.has(clock) == match phrase.clock {
        some(:known(named)) => named.has(clock)
        some(:doubtful(named)) => named.has(clock) or found.stated.clocks.has(clock)
        else => {
          clock == :place(parties.writer)
            or found.sentence.clocks_mentioned.has(clock)
            or (not phrase.has_echo and found.sentence.echo_clocks.has(clock))
            or found.stated.clocks.has(clock)
        }
      }
    }
  }

  match phrase.clock {
    some(:known(named)) => named
    some(:doubtful(named)) => named + found.stated.clocks
    some(:unknown(name)) => fail Trouble.unknown_clock(name)
    none => {
      var offered = [Clock.place(parties.writer)] + found.sentence.clocks_mentioned
      if not phrase.has_echo { offered.extend(found.sentence.echo_clocks) }
      offered + found.stated.clocks
    }
  }
}

// Returns the clocks that a time may also be on, and that the table doesn't have.
fn unknown_clocks_of(phrase: Phrase, found: Found) -> List<Text> {
  match (phrase.clock, found.sentence.unknown_place) {
    (some(:known(_) | :unknown(_)), _) => []
    (none, some(name)) => [name] + found.stated.unknown_clocks
    (none | some(:doubtful(_)), _) => found.stated.unknown_clocks
  }
}

// Returns a meaning for each day, or range up to a last day, on each clock that the phrase names.
fn untimed(phrase: Phrase, days: [(DayMeaning, DayMeaning?)], parties: Parties) -> List<Meaning> {
  claim if succeeds { are_sound(result, parties) }
  claim if phrase.clock is some(:unknown(_)) { fails }
  claim if phrase.clock is none {
    succeeds and result.size == days.size and every i, ends in days {
      is_meaning_of_days(result[i], ends.0, ends.1, none, none, parties)
    }
  }

  claim if succeeds and phrase.clock is some(:known(named) | :doubtful(named)) {
    every fact: Fact {
      shows(result, fact) == days_give(days, phrase.part, named, parties, fact)
    }
  }

  named = match phrase.clock {
    some(:known(named) | :doubtful(named)) => named
    some(:unknown(name)) => fail Trouble.unknown_clock(name)
    none =>
      return days.map(((first, last)) => whole_days(first, last, phrase.part, none, none, parties))
  }

  // Of the places that share an abbreviation and its hours, the first gives the day its name.
  own_titles = [parties.writer, parties.reader].map(place => Clock.place(place).title())
  in_order = named.sorted_by(clock => not own_titles.has(clock.title()))
  var meanings = List<Meaning>()
  for i, ends in days {
    invariant every fact: Fact {
      shows(meanings, fact) == days_give(days[..i], phrase.part, in_order, parties, fact)
    }

    spec earlier = meanings
    for j, clock in in_order {
      invariant every fact: Fact {
        shows(meanings, fact)
          == (shows(earlier, fact) or ends_give(ends, phrase.part, in_order[..j], parties, fact))
      }

      add_all(edit meanings, days_on_clock(ends.0, ends.1, phrase.part, clock, parties))
    }
  }

  meanings
}

// Whether `days_on_clock` gives this fact for one of the days, on one of the clocks.
spec fn days_give(
  days: [(DayMeaning, DayMeaning?)],
  part: Part?,
  clocks: [Clock],
  parties: Parties,
  fact: Fact,
) -> Bool {
  any ends in days { ends_give(ends, part, clocks, parties, fact) }
}

spec fn ends_give(
  ends: (DayMeaning, DayMeaning?),
  part: Part?,
  clocks: [Clock],
  parties: Parties,
  fact: Fact,
) -> Bool {
  any clock in clocks {
    days_on_clock(ends.0, ends.1, part, clock, parties) returns found and shows(found, fact)
  }
}

fn days_on_clock(
  first: DayMeaning,
  last: DayMeaning?,
  part: Part?,
  clock: Clock,
  parties: Parties,
) -> List<Meaning> {
  claim if succeeds { are_sound(result, parties) }
  claim if succeeds {
    choices = clock.for_days([first.day * 1440, ((last else first).day + 1) * 1440])
    result.size == choices.size and every i, choice in choices {
      is_meaning_of_days(result[i], first, last, choice.0, choice.1, parties)
    }
  }

  midnights = [first.day * minutes_per_day, ((last else first).day + 1) * minutes_per_day]
  clock.for_days(midnights)
    .map(((own, oddity)) => whole_days(first, last, part, own, oddity, parties))
}

// Whether this is the meaning of these days, with the warnings that they call for and no other.
spec fn is_meaning_of_days(
  meaning: Meaning,
  first: DayMeaning,
  last: DayMeaning?,
  clock: Clock?,
  oddity: Oddity?,
  parties: Parties,
) -> Bool {
  opaque
  has_days = match (meaning.when, last) {
    (:whole_day(whole), none) => is_whole_day(whole, first.day, clock, parties)
    (:day_range(start, end), some(other)) => {
      is_whole_day(start, first.day, clock, parties)
        and is_whole_day(end, other.day, clock, parties)
    }
    else => false
  }

  has_days and meaning.shared_link is none and every warning: Warning {
    meaning.warnings.has(warning)
      == (calls_for(meaning.when, warning, parties)
        or tells_of_day(warning, first)
        or tells_of_day(warning, last)
        or tells_of_oddity(warning, oddity))
  }
}

fn whole_days(
  first: DayMeaning,
  last: DayMeaning?,
  part: Part?,
  clock: Clock?,
  oddity: Oddity?,
  parties: Parties,
) -> Meaning {
  claim if succeeds { is_sound(result, parties) }
  claim if succeeds {
    is_meaning_of_days(result, first, last, clock, oddity, parties)
  }

  // It's refused only if a clock is named, and a day is near the end of a table or beyond it.
  claim if fails {
    clock is some(named)
      and not (is_day_covered(first.day, named, parties)
        and is_day_covered((last else first).day, named, parties))
  }

  var warnings = List<Warning>()
  warn_of_day(edit warnings, first, parties)
  if last is some(end) { warn_of_day(edit warnings, end, parties) }
  warn_of_oddity(edit warnings, oddity)

  start = whole_day(first.day, part, clock, parties)
  when: When = match last {
    some(end) => :day_range(start, whole_day(end.day, part, clock, parties))
    none => :whole_day(start)
  }

  Meaning { when, clock: clock.map(named => named.title()), warnings }
}

fn warn_of_day(edit warnings: List<Warning>, day: DayMeaning, parties: Parties) {
  claim every warning: Warning {
    warnings.has(warning)
      == ((old warnings).has(warning)
        or tells_of_day(warning, day)
        or calls_for(:whole_day(WholeDay { day: day.day }), warning, parties))
  }

  warnings.append(warnings_for(day))
  for place in [parties.writer, parties.reader] {
    if place.is_weekend(day.day) { warnings.push_unique(:weekend(place.name, day.day)) }
  }
}

fn whole_day(day: Day, part: Part?, clock: Clock?, parties: Parties) -> WholeDay {
  claim if succeeds {
    is_whole_day(result, day, clock, parties) and result.part == part
  }

  named = clock else return WholeDay { day, part }
  bounds = conversion.bounds_of(day, named, parties) else fail Trouble.not_covered
  WholeDay { day, part, bounds }
}

fn warnings_for(day: DayMeaning) -> List<Warning> {
  claim every warning: Warning { result.has(warning) == tells_of_day(warning, day) }

  if day.contradiction is some(contradiction) { [:contradiction(contradiction)] } else { [] }
}

// Whether `on_clock` gives this fact for some combination of a day, a time and a clock.
spec fn any_gives(
  days: [DayMeaning],
  spans: [Span],
  clocks: [Clock],
  parties: Parties,
  fact: Fact,
) -> Bool {
  any day in days { day_gives(day, spans, clocks, parties, fact) }
}

spec fn day_gives(
  day: DayMeaning,
  spans: [Span],
  clocks: [Clock],
  parties: Parties,
  fact: Fact,
) -> Bool {
  any span in spans { span_gives(day, span, clocks, parties, fact) }
}

spec fn span_gives(
  day: DayMeaning,
  span: Span,
  clocks: [Clock],
  parties: Parties,
  fact: Fact,
) -> Bool {
  any clock in clocks {
    on_clock(day, span, clock, parties) returns found and shows(found, fact)
  }
}

spec fn is_worked_out(day: DayMeaning, span: Span, clocks: [Clock], parties: Parties) -> Bool {
  every clock in clocks { on_clock(day, span, clock, parties) succeeds }
}

// Returns a meaning for every combination of a day, a time and a clock.
fn timed(phrase: Phrase, days: [DayMeaning], clocks: [Clock], parties: Parties) -> List<Meaning> {
  claim if succeeds { are_sound(result, parties) }
  claim if succeeds { result.size > 0 and are_distinct(result) }

  claim if fails :not_covered and phrase.time is some(time) {
    any day in days {
      any span in time.spans(phrase.part) {
        any clock in clocks { not is_span_covered(day, span, clock, parties) }
      }
    }
  }

  // No combination is passed over because it can't be worked out.
  claim if succeeds and phrase.time is some(time) {
    every day in days {
      every span in time.spans(phrase.part) { is_worked_out(day, span, clocks, parties) }
    }
  }

  claim if succeeds and phrase.time is some(time) {
    every fact: Fact {
      shows(result, fact) == any_gives(days, time.spans(phrase.part), clocks, parties, fact)
    }
  }

  spans = (phrase.time else panic("the phrase has no time")).spans(phrase.part)
  var meanings = List<Meaning>()
  for i, day in days {
    invariant every fact: Fact {
      shows(meanings, fact) == any_gives(days[..i], spans, clocks, parties, fact)
    }

    invariant every done in days[..i] {
      every span in spans { is_worked_out(done, span, clocks, parties) }
    }

    spec before_day = meanings
    for j, span in spans {
      invariant every fact: Fact {
        shows(meanings, fact)
          == (shows(before_day, fact) or day_gives(day, spans[..j], clocks, parties, fact))
      }

      invariant every done in spans[..j] { is_worked_out(day, done, clocks, parties) }

      spec before_span = meanings
      for k, clock in clocks {
        invariant is_worked_out(day, span, clocks[..k], parties)
        invariant every fact: Fact {
          shows(meanings, fact)
            == (shows(before_span, fact) or span_gives(day, span, clocks[..k], parties, fact))
        }

        found = on_clock(day, span, clock, parties) catch _ { fail Trouble.not_covered }
        add_all(edit meanings, found)
      }
    }
  }

  if meanings.is_empty() { fail Trouble.ends_too_soon }
  meanings
}

fn add_all(edit meanings: List<Meaning>, others: [Meaning]) {
  claim every parties: Parties {
    if are_sound(old meanings, parties) and are_sound(others, parties) {
      are_sound(meanings, parties)
    }
  }

  claim every fact: Fact {
    shows(meanings, fact) == (shows(old meanings, fact) or shows(others, fact))
  }

  claim if are_distinct(old meanings) { are_distinct(meanings) }

  for at, meaning in others {
    invariant every fact: Fact {
      shows(meanings, fact) == (shows(old meanings, fact) or shows(others[..at], fact))
    }

    add(edit meanings, meaning)
  }
}

// Adds a meaning, or just its warnings if there's already one for that time.
fn add(edit meanings: List<Meaning>, take meaning: Meaning) {
  claim every parties: Parties {
    if are_sound(old meanings, parties) and is_sound(old meaning, parties) {
      are_sound(meanings, parties)
    }
  }

  claim every fact: Fact {
    shows(meanings, fact) == (shows(old meanings, fact) or states(old meaning, fact))
  }

  claim if are_distinct(old meanings) { are_distinct(meanings) }

  same = meanings.find_where(other => other.is_same_as(meaning)) else {
    meanings.push(meaning)
    return
  }

  merge(edit meanings[same].warnings, meaning.warnings)
}

fn merge(edit warnings: List<Warning>, others: [Warning]) {
  claim every each: Warning {
    tells(warnings, each) == (tells(old warnings, each) or tells(others, each))
  }

  for at, warning in others {
    invariant every each: Warning {
      tells(warnings, each) == (tells(old warnings, each) or tells(others[..at], each))
    }

    // One place that's out of season is enough to explain it.
    is_told = warning is :out_of_season(..) and warnings.any(told => told is :out_of_season(..))
    if not is_told { warnings.push_unique(warning) }
  }
}

// "Before 4 pm" and "after 4 pm" may reach a day from the two sides of its list.
pub fn Meaning.is_same_as(self, other: Meaning) -> Bool {
  @when == other.when and @shared_link == other.shared_link
}

spec fn is_span_covered(day: DayMeaning, span: Span, clock: Clock, parties: Parties) -> Bool {
  is_time_covered(day.day * 1440 + span.start, clock, parties)
    and is_time_covered(day.day * 1440 + (span.end else span.start), clock, parties)
}

// Whether the stretch between these instants is among the meanings, unless it would run backward.
spec fn has_stretch(
  meanings: [Meaning],
  day: DayMeaning,
  start: Fix,
  end: Fix,
  parties: Parties,
) -> Bool {
  end.instant <= start.instant
    or any meaning in meanings { is_meaning_at(meaning, day, start, end, parties) }
}

// Returns a meaning for each instant that the time may be, or for each pair that may be a stretch.
fn on_clock(day: DayMeaning, span: Span, clock: Clock, parties: Parties) -> List<Meaning> {
  claim if is_span_covered(day, span, clock, parties) { succeeds }
  claim if succeeds { are_sound(result, parties) }
  claim if succeeds and span.end is none {
    starts = clock.fixes(day.day * 1440 + span.start)
    result.size == starts.size
      and every i, start in starts { is_meaning_at(result[i], day, start, none, parties) }
  }

  claim if succeeds and span.end is some(end_minute) {
    starts = clock.fixes(day.day * 1440 + span.start)
    ends = clock.fixes(day.day * 1440 + end_minute)
    every i, start in starts {
      every j, end in ends {
        if i == j or starts.size != ends.size { has_stretch(result, day, start, end, parties) }
      }
    }
  }

  claim if succeeds and span.end is some(end_minute) {
    every meaning in result {
      any start in clock.fixes(day.day * 1440 + span.start) {
        any end in clock.fixes(day.day * 1440 + end_minute) {
          start.instant < end.instant and is_meaning_at(meaning, day, start, end, parties)
        }
      }
    }
  }

  midnight = day.day * minutes_per_day
  starts = clock.fixes(midnight + span.start)
  end_minute =
    span.end else return starts.map(start => meaning_at(day, clock, start, none, parties))

  // Where both ends have the same choice of offsets, they make the same choice.
  ends = clock.fixes(midnight + end_minute)
  var meanings = List<Meaning>()
  for i, start in starts {
    invariant every done in 0..i {
      every j, end in ends {
        if done == j or starts.size != ends.size {
          has_stretch(meanings, day, starts[done], end, parties)
        }
      }
    }

    spec earlier = meanings
    for j, end in ends {
      invariant earlier.is_prefix_of(meanings)
      invariant every done in 0..j {
        if i == done or starts.size != ends.size {
          has_stretch(meanings, day, start, ends[done], parties)
        }
      }

      if start.instant < end.instant and (i == j or starts.size != ends.size) {
        meanings.push(meaning_at(day, clock, start, end, parties))
      }
    }
  }

  meanings
}

spec fn is_warned_of(side: conversion.Local, warnings: [Warning]) -> Bool {
  (not side.is_weekend or warnings.has(:weekend(side.place, side.day)))
    and (not side.is_repeated or warnings.has(:repeated(side.place)))
}

// Whether this is the meaning of these instants, with the warnings that they call for and no other.
spec fn is_meaning_at(
  meaning: Meaning,
  day: DayMeaning,
  start: Fix,
  end: Fix?,
  parties: Parties,
) -> Bool {
  opaque
  has_instants = match (meaning.when, end) {
    (:at(at), none) => at.instant == start.instant
    (:stretch(first, last), some(finish)) => {
      first.instant == start.instant and last.instant == finish.instant
    }
    else => false
  }

  has_instants
    and is_converted(meaning.when, parties)
    and meaning.shared_link is none
    and every warning: Warning {
      meaning.warnings.has(warning)
        == (calls_for(meaning.when, warning, parties)
          or tells_of_day(warning, day)
          or tells_of_oddity(warning, start.oddity)
          or tells_of_oddity(warning, end?.oddity))
    }
}

fn meaning_at(day: DayMeaning, clock: Clock, start: Fix, end: Fix?, parties: Parties) -> Meaning {
  proved require end is not some(finish) or start.instant < finish.instant
  claim if is_covered(start.instant, parties) and is_covered((end else start).instant, parties) {
    succeeds
  }

  claim if succeeds {
    is_meaning_at(result, day, start, end, parties) and is_sound(result, parties)
  }

  claim if succeeds {
    (result.when is :at(first) | :stretch(first, _))
      and first.instant == start.instant
      and is_warned_of(first.writer, result.warnings)
      and is_warned_of(first.reader, result.warnings)
  }

  claim if succeeds and day.contradiction is some(wrong) {
    result.warnings.has(:contradiction(wrong))
  }

  claim if succeeds and start.oddity is some(:skipped(place, jump)) {
    result.warnings.has(:skipped(place.name, jump))
  }

  var warnings = warnings_for(day)
  warn_of_oddity(edit warnings, start.oddity)
  warn_of_oddity(edit warnings, end?.oddity)
  first = convert(start.instant, parties)
  warn_of_repeats(edit warnings, first)
  warn_of_weekends(edit warnings, parties, start.instant, start.instant + 1)
  finish = end else return Meaning { when: :at(first), clock: clock.title(), warnings }

  // The warnings for its start are listed before those for the rest of it.
  last = convert(finish.instant, parties)
  warn_of_repeats(edit warnings, last)
  warn_of_weekends(edit warnings, parties, start.instant, finish.instant)
  Meaning { when: :stretch(first, last), clock: clock.title(), warnings }
}

fn warn_of_oddity(edit warnings: List<Warning>, oddity: Oddity?) {
  claim every warning: Warning {
    warnings.has(warning) == ((old warnings).has(warning) or tells_of_oddity(warning, oddity))
  }

  match oddity {
    some(:skipped(place, jump)) => warnings.push_unique(:skipped(place.name, jump))
    some(:repeated(place)) => warnings.push_unique(:repeated(place.name))
    some(:out_of_season(place, offset)) => warnings.push_unique(:out_of_season(place.name, offset))
    none => {}
  }
}

fn warn_of_repeats(edit warnings: List<Warning>, at: Conversion) {
  claim every warning: Warning {
    warnings.has(warning)
      == ((old warnings).has(warning) or (warning is :repeated(name) and is_repeated_in(at, name)))
  }

  for side in [at.writer, at.reader] {
    if side.is_repeated { warnings.push_unique(:repeated(side.place)) }
  }
}

fn warn_of_weekends(edit warnings: List<Warning>, parties: Parties, start: Int, end: Int) {
  warn_of_weekends_in(edit warnings, parties.writer, start, end)
  warn_of_weekends_in(edit warnings, parties.reader, start, end)
}

// A meeting that ends at midnight isn't on the next day. Near a clock change, one may be on a day
// that neither of its ends is on.
fn warn_of_weekends_in(edit warnings: List<Warning>, place: Place, start: Int, end: Int) {
  claim if -354_284 * 1440 <= start and end <= 2_932_896 * 1440 { succeeds }
  claim if succeeds {
    every warning: Warning {
      warnings.has(warning)
        == ((old warnings).has(warning)
          or (warning is :weekend(name, day)
            and name == place.name
            and place.is_weekend(day)
            and place.timeline.has_date(day, start, end)))
    }
  }

  dates = place.timeline.dates_during(start, end)
  for at, date in dates {
    invariant every warning: Warning {
      warnings.has(warning)
        == ((old warnings).has(warning)
          or (warning is :weekend(name, day)
            and name == place.name
            and place.is_weekend(day)
            and dates[..at].has(day)))
    }

    day = Day.of(date) else fail clocks.NotCovered {}
    if place.is_weekend(day) { warnings.push_unique(:weekend(place.name, day)) }
  }
}

// Warns of each meaning that the time in brackets disagrees with. If it disagrees with them all, it
// may be the one that's right, so its own meanings are offered too.
fn check_echo(
  edit meanings: List<Meaning>,
  echo: Phrase,
  days: [DayMeaning],
  sentence: Frozen<Sentence>,
  envelope: Envelope,
) {
  claim if are_sound(old meanings, envelope.parties) { are_sound(meanings, envelope.parties) }
  claim every fact: Fact {
    if shows(old meanings, fact) { shows(meanings, fact) }
  }

  some(:known(clocks) | :doubtful(clocks)) = echo.clock else panic("an echo has a known clock")
  var echo_days = days.map(day => day), other_days = List<DayMeaning>()
  if echo.day is some(day) {
    echo_days = days_of([DayInSentence { day, sentence }], envelope) catch _ { fail Trouble.vague }
    warn_all(edit meanings, contradictions_in(echo_days))
  } else {
    // With no day of its own, it may be on the other side of midnight.
    other_days = days
      .flat_map(each => [each.day - 1, each.day + 1].filter_map(day => Day.of(day)))
      .map(day => DayMeaning { day })
  }

  agreeing = timed(echo, echo_days + other_days, clocks, envelope.parties)
  warn_of_differences(edit meanings, agreeing)
  if meanings.all(meaning => meaning.warnings.has(:echo_differs)) {
    add_all(edit meanings, timed(echo, echo_days, clocks, envelope.parties))
  }
}

fn contradictions_in(days: [DayMeaning]) -> List<Warning> {
  claim every warning: Warning {
    result.has(warning) == any day in days { tells_of_day(warning, day) }
  }

  days.filter_map(day => day.contradiction).map(wrong => Warning.contradiction(wrong))
}

fn warn_of_differences(edit meanings: List<Meaning>, agreeing: [Meaning]) {
  claim every parties: Parties {
    if are_sound(old meanings, parties) { are_sound(meanings, parties) }
  }

  claim meanings.size == (old meanings).size
  claim every i, had in old meanings {
    is_agreed = any other in agreeing { other.when == had.when }
    meanings[i].when == had.when
      and meanings[i].shared_link == had.shared_link
      and meanings[i].warnings
        == if is_agreed { had.warnings } else { had.warnings + [:echo_differs] }
  }

  for edit meaning in meanings {
    if agreeing.all(other => other.when != meaning.when) { meaning.warnings.push(:echo_differs) }
  }
}
