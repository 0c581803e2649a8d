// Everything that a phrase may mean, and what's wrong or awkward about each meaning.
import ./calendar { Day }
import ./clocks { Clock, Oddity, Parties }
import ./conversion { Bounds, Conversion }
import ./day_meanings { Contradiction, DayMeaning }
import ./finder { Found }
import ./meaning_rules {
  Fact, are_sound, free_day_in, shows, shows_linked, shows_with, tells_of_day, tells_of_oddity,
}
import ./merging { add_all, warn_all, with_length, with_link }
import ./phrases { Phrase }
import ./ranges { WrittenRange }
import ./schedules { Party }
import ./sentences { DayInSentence, Sentence }
import ./timed_meanings { timed }
import ./timeline { Jump, Offset }
import ./times { Part }
import ./untimed_meanings { untimed }

// What a letter's header says.
pub data Envelope { parties: Parties, today: Day }

// It has bounds if a clock was named for it. Otherwise it's just a date.
pub data WholeDay { day: Day, part: Part? = none, bounds: Bounds? = none }

pub type When =
  | whole_day(WholeDay)
  | day_range(WholeDay, WholeDay)
  | at(Conversion)
  | stretch(Conversion, Conversion)
  | move(Conversion, Conversion)  // From an old time to an earlier new one.

// Each Text is a place's name.
pub type Warning =
  | contradiction(Contradiction)
  | skipped(Text, Jump)
  | repeated(Text)
  | out_of_season(Text, Offset)
  | weekend(Text, Day)
  | day_off(Text, Day)
  | outside_hours(Text)
  | partly_outside_hours(Text)
  | unknown_place(Text)
  | day_guessed
  | echo_differs

pub data Meaning {
  when: When,
  clock: Clock? = none,  // The clock that it was read on.
  shared_link: Text? = none,  // For a time from a list, a word such as "before" that came with it.
  length: Text? = none,  // The count, such as "two weeks", of a length of time that starts then.
  warnings: List<Warning>,
}

// Why a phrase has no meanings. If any one of them can't be worked out then none is given, since
// the rest would pass for all that there are.
pub type Trouble =
  | not_in_calendar
  | vague
  | not_covered
  | unknown_clock(Text)
  | ends_too_soon
  | backward_range
  | range_with_time
  | not_rising

// Returns at least one meaning, and no two that are the same.
pub fn of(found: Found, envelope: Envelope) -> List<Meaning> {
  claim if succeeds { are_sound(result, envelope.parties) }

  // A length of time is offered too, wherever the phrase would be if it named the length's start.
  claim if succeeds {
    match as_start(found) {
      some(start) => {
        result
          == on_its_days(found, envelope)
            + with_length(on_its_days(start, envelope), found.phrase().day?.length)
      }
      none => result == on_its_days(found, envelope)
    }
  }

  claim if fails {
    on_its_days(found, envelope) fails _
      or (as_start(found) is some(start) and on_its_days(start, envelope) fails _)
  }

  counted = on_its_days(found, envelope)
  start = as_start(found) else return counted
  counted + with_length(on_its_days(start, envelope), found.phrase().day?.length)
}

// Returns the phrase on the day that it's counted from, if its count may be a length of time.
fn as_start(found: Found) -> Found? {
  if found.phrase().day?.length is none { return none }
  Found { ..found, days: found.days.filter_map(each => each.start_of_length()) }
}

fn on_its_days(found: Found, envelope: Envelope) -> List<Meaning> {
  claim if succeeds { are_sound(result, envelope.parties) }
  claim if succeeds and found.phrase().day?.base is some(:range(range)) {
    result == of_range(range, found, envelope)
  }

  claim if succeeds and found.phrase().day?.base is not some(:range(_)) {
    days = days_of(found.days, envelope)
    if found.phrase().time is not none {
      result == of_time(found.phrase(), found.phrase().echo, found, days, envelope)
    } else {
      // A day is offered whole, and at each time from its list, as if that were written beside it.
      whole = of_days(found.phrase(), days, envelope.parties)
      every fact: Fact {
        shows(result, fact)
          == (shows(whole, fact) or list_gives(found.shared_times, found, days, envelope, fact))
      }
    }
  }

  // It's refused only if one of those parts is.
  claim if fails and found.phrase().day?.base is some(:range(range)) {
    of_range(range, found, envelope) fails _
  }

  claim if fails
      and found.phrase().day?.base is not some(:range(_))
      and days_of(found.days, envelope) returns days {
    if found.phrase().time is not none {
      of_time(found.phrase(), found.phrase().echo, found, days, envelope) fails _
    } else {
      of_days(found.phrase(), days, envelope.parties) fails _
        or of_shared_times(found, days, envelope) fails _
    }
  }

  if found.phrase().day?.base is some(:range(range)) { return of_range(range, found, envelope) }

  days = days_of(found.days, envelope) catch problem {
    is_own = found.phrase().day is not none
    fail match problem {
      :not_in_calendar if is_own => Trouble.not_in_calendar
      :not_rising if is_own => Trouble.not_rising
      else => Trouble.vague
    }
  }

  if found.phrase().time is not none {
    return of_time(found.phrase(), found.phrase().echo, found, days, envelope)
  }

  whole = of_days(found.phrase(), days, envelope.parties)
  of_shared_times(found, days, envelope) + whole
}

fn of_days(phrase: Phrase, days: [DayMeaning], parties: Parties) -> List<Meaning> {
  untimed(phrase, days.map(day => (day, none)), parties)
}

// Whether `of_time` gives this fact for one of a list's times, apart from the word that it brings.
spec fn list_gives(
  times: [Phrase],
  found: Found,
  days: [DayMeaning],
  envelope: Envelope,
  fact: Fact,
) -> Bool {
  any shared in times {
    of_time(shared, shared.undated_echo(), found, days, envelope) returns written
      and shows_linked(written, shared_link_of(shared), fact)
  }
}

fn of_shared_times(found: Found, days: [DayMeaning], envelope: Envelope) -> List<Meaning> {
  claim if succeeds { are_sound(result, envelope.parties) }
  claim if succeeds {
    every shared in found.shared_times {
      of_time(shared, shared.undated_echo(), found, days, envelope) succeeds
    }
  }

  claim if succeeds {
    every fact: Fact {
      shows(result, fact) == list_gives(found.shared_times, found, days, envelope, fact)
    }
  }

  var meanings = List<Meaning>()
  for shared in found.shared_times {
    written = of_time(shared, shared.undated_echo(), found, days, envelope)
    add_all(edit meanings, with_link(written, shared_link_of(shared)))
  }

  meanings
}

fn shared_link_of(phrase: Phrase) -> Text? {
  if phrase.link is "at" | "from" | "between" { none } else { phrase.link }
}

// A written time and one from a list both come here, so they get the same warnings. `echo` is the
// time in brackets to check it against.
fn of_time(
  phrase: Phrase,
  echo: Frozen<Phrase>?,
  found: Found,
  days: [DayMeaning],
  envelope: Envelope,
) -> List<Meaning> {
  claim if succeeds { are_sound(result, envelope.parties) }
  claim if succeeds {
    plain = timed(phrase, days, clocks_of(phrase, found, envelope.parties), envelope.parties)
    doubts = doubts_about(phrase, found)
    every fact: Fact {
      is_due = shows(plain, fact) or shows_with(plain, doubts, fact)

      // Only a time in brackets can add anything else.
      if echo is none { shows(result, fact) == is_due } else { not is_due or shows(result, fact) }
    }
  }

  // No meaning passes for having a day, unless the brackets give it one.
  claim if succeeds and found.is_day_guessed and echo?.day is none {
    every meaning in result { meaning.warnings.has(:day_guessed) }
  }

  claim if fails and echo is none and clocks_of(phrase, found, envelope.parties) returns clocks {
    timed(phrase, days, clocks, envelope.parties) fails _
  }

  var meanings = timed(phrase, days, clocks_of(phrase, found, envelope.parties), envelope.parties)
  warn_all(edit meanings, doubts_about(phrase, found))
  if echo is some(said_again) {
    check_echo(edit meanings, said_again, days, found.sentence, envelope)
    if found.is_day_guessed and said_again.day is none { warn_all(edit meanings, [:day_guessed]) }
  }

  meanings
}

// Returns the warnings that every meaning of a time gets from the words around it.
fn doubts_about(phrase: Phrase, found: Found) -> List<Warning> {
  claim result.has(:day_guessed) == found.is_day_guessed
  claim every warning in result { warning is :day_guessed | :unknown_place(_) }

  guess: List<Warning> = if found.is_day_guessed { [:day_guessed] } else { [] }
  guess + unknown_clocks_of(phrase, found).map(name => Warning.unknown_place(name))
}

fn of_range(range: WrittenRange, found: Found, envelope: Envelope) -> List<Meaning> {
  claim if found.phrase().time is not none or found.phrase().part is not none { fails }
  claim if succeeds {
    ends = day_meanings.of_range(range, found.sentence.context(envelope))
    result == of_ends(found.phrase(), ends, envelope.parties)
  }

  if found.phrase().time is not none or found.phrase().part is not none {
    fail Trouble.range_with_time
  }

  ends = day_meanings.of_range(range, found.sentence.context(envelope)) catch problem {
    fail if problem is :backward_range { Trouble.backward_range } else { Trouble.not_in_calendar }
  }

  of_ends(found.phrase(), ends, envelope.parties)
}

fn of_ends(phrase: Phrase, ends: [(DayMeaning, DayMeaning)], parties: Parties) -> List<Meaning> {
  untimed(phrase, ends.map(((first, last)) => (first, some(last))), parties)
}

pub fn days_of(written: [DayInSentence], envelope: Envelope) -> List<DayMeaning> {
  claim if succeeds {
    every day: DayMeaning {
      result.has(day) == any each in written {
        day_meanings.of(each.day, each.sentence.context(envelope)).has(day)
      }
    }
  }

  written.flat_map(each => day_meanings.of(each.day, each.sentence.context(envelope)))
}

// A time that names no clock is on the writer's, on one that its sentence mentions, or on one
// that's stated for the letter.
fn clocks_of(phrase: Phrase, found: Found, parties: Parties) -> List<Clock> {
  claim succeeds == (phrase.clock is not some(:unknown(_)))
  claim if succeeds {
    every clock: Clock {
      result.has(clock) == match phrase.clock {
        some(:known(named)) => named.has(clock)
        some(:doubtful(named)) => named.has(clock) or found.stated.named.known.has(clock)
        else => {
          clock == :place(parties.writer)
            or found.sentence.clocks.named.known.has(clock)
            or (phrase.echo is none and found.sentence.clocks.echoed.known.has(clock))
            or found.stated.named.known.has(clock)
        }
      }
    }
  }

  match phrase.clock {
    some(:known(named)) => named
    some(:doubtful(named)) => named + found.stated.named.known
    some(:unknown(name)) => fail Trouble.unknown_clock(name)
    none => {
      var offered = [Clock.place(parties.writer)] + found.sentence.clocks.named.known
      if phrase.echo is none { offered.extend(found.sentence.clocks.echoed.known) }
      offered + found.stated.named.known
    }
  }
}

// Returns the clocks that a time may also be on, and that the table doesn't have.
fn unknown_clocks_of(phrase: Phrase, found: Found) -> List<Text> {
  match (phrase.clock, found.sentence.clocks.named.unknown.last()) {
    (some(:known(_) | :unknown(_)), _) => []
    (none, some(name)) => [name] + found.stated.named.unknown
    (none | some(:doubtful(_)), _) => found.stated.named.unknown
  }
}

pub fn warnings_for(day: DayMeaning) -> List<Warning> {
  claim every warning: Warning { result.has(warning) == tells_of_day(warning, day) }

  if day.contradiction is some(contradiction) { [:contradiction(contradiction)] } else { [] }
}

// "Before 4 pm" and "after 4 pm" may reach a day from the two sides of its list.
pub fn Meaning.is_same_as(self, other: Meaning) -> Bool {
  @when == other.when and @shared_link == other.shared_link and @length == other.length
}

pub fn warn_of_oddity(edit warnings: List<Warning>, oddity: Oddity?) {
  claim every warning: Warning {
    warnings.has(warning) == ((old warnings).has(warning) or tells_of_oddity(warning, oddity))
  }

  match oddity {
    some(:skipped(place, jump)) => warnings.push_unique(:skipped(place.name, jump))
    some(:repeated(place)) => warnings.push_unique(:repeated(place.name))
    some(:out_of_season(place, offset)) => warnings.push_unique(:out_of_season(place.name, offset))
    none => {}
  }
}

// Warns if the party doesn't work on this date of their own calendar.
pub fn warn_of_date(edit warnings: List<Warning>, party: Party, day: Day) {
  claim every warning: Warning {
    warnings.has(warning) == ((old warnings).has(warning) or free_day_in(warning, party) == day)
  }

  if party.place.is_weekend(day) { warnings.push_unique(:weekend(party.place.name, day)) }
  if party.days_off_at(day) is not none { warnings.push_unique(:day_off(party.place.name, day)) }
}

// Warns of each meaning that the time in brackets disagrees with, and gives the rest its warnings.
// If it disagrees with them all, it may be the one that's right, so its own meanings are offered
// too. A move doesn't count there, so that offering one takes no other meaning away.
fn check_echo(
  edit meanings: List<Meaning>,
  echo: Phrase,
  days: [DayMeaning],
  sentence: Frozen<Sentence>,
  envelope: Envelope,
) {
  claim if are_sound(old meanings, envelope.parties) { are_sound(meanings, envelope.parties) }
  claim every fact: Fact {
    if shows(old meanings, fact) { shows(meanings, fact) }
  }

  some(:known(clocks) | :doubtful(clocks)) = echo.clock else panic("an echo has a known clock")
  var echo_days = days.map(day => day), near_days = List<DayMeaning>()
  if echo.day is some(day) {
    echo_days = days_of([DayInSentence { day, sentence }], envelope) catch _ { fail Trouble.vague }
    warn_all(edit meanings, contradictions_in(echo_days))
    near_days = echo_days
  } else {
    // With no day of its own, it may be on the other side of midnight.
    near_days = days
      .flat_map(each => [each.day - 1, each.day, each.day + 1].filter_map(day => Day.of(day)))
      .map(day => DayMeaning { day })
  }

  readings = timed(echo, near_days, clocks, envelope.parties)
  agreeing = readings.filter(reading => meanings.any(meaning => meaning.is_same_as(reading)))
  add_all(edit meanings, agreeing)
  warn_of_differences(edit meanings, agreeing)
  if meanings.all(meaning => meaning.when is :move(..) or meaning.warnings.has(:echo_differs)) {
    near = readings.filter(reading => meanings.any(meaning => is_near(meaning.when, reading.when)))
    add_all(edit meanings, timed(echo, echo_days, clocks, envelope.parties))
    add_all(edit meanings, near)
  }
}

// Whether two times, or two moves, start less than half a day apart.
fn is_near(one: When, other: When) -> Bool {
  one is :at(first) | :stretch(first, _) | :move(first, _)
    and other is :at(second) | :stretch(second, _) | :move(second, _)
    and (one is :move(..)) == (other is :move(..))
    and (first.instant - second.instant).abs() < calendar.minutes_per_day / 2
}

fn contradictions_in(days: [DayMeaning]) -> List<Warning> {
  claim every warning: Warning {
    result.has(warning) == any day in days { tells_of_day(warning, day) }
  }

  days.filter_map(day => day.contradiction).map(wrong => Warning.contradiction(wrong))
}

fn warn_of_differences(edit meanings: List<Meaning>, agreeing: [Meaning]) {
  claim every parties: Parties {
    if are_sound(old meanings, parties) { are_sound(meanings, parties) }
  }

  claim meanings.size == (old meanings).size
  claim every i, had in old meanings {
    is_agreed = any other in agreeing { other.when == had.when }
    meanings[i].when == had.when
      and meanings[i].shared_link == had.shared_link
      and meanings[i].warnings
        == if is_agreed { had.warnings } else { had.warnings + [:echo_differs] }
  }

  for edit meaning in meanings {
    if agreeing.all(other => other.when != meaning.when) { meaning.warnings.push(:echo_differs) }
  }
}
