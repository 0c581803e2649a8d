// The meanings of a time, a stretch or a move, on each of its days and clocks.
import ./calendar { Day, minutes_per_day }
import ./clocks { Clock, Fix, NotCovered, Parties }
import ./conversion { Conversion, convert }
import ./day_meanings { DayMeaning }
import ./meaning_rules {
  Fact, are_distinct, are_sound, calls_for, free_day_in, is_converted, is_covered, is_repeated_in,
  is_sound, is_time_covered, shows, tells_of_day, tells_of_hours, tells_of_oddity,
}
import ./meanings { Meaning, Trouble, Warning, warn_of_date, warn_of_oddity, warnings_for }
import ./merging { add_all }
import ./phrases { Phrase }
import ./schedules { Party }
import ./times { Span }

// Whether `on_clock` gives this fact for some combination of a day, a time and a clock.
spec fn any_gives(
  days: [DayMeaning],
  spans: [Span],
  clocks: [Clock],
  parties: Parties,
  fact: Fact,
) -> Bool {
  any day in days { day_gives(day, spans, clocks, parties, fact) }
}

spec fn day_gives(
  day: DayMeaning,
  spans: [Span],
  clocks: [Clock],
  parties: Parties,
  fact: Fact,
) -> Bool {
  any span in spans { span_gives(day, span, clocks, parties, fact) }
}

spec fn span_gives(
  day: DayMeaning,
  span: Span,
  clocks: [Clock],
  parties: Parties,
  fact: Fact,
) -> Bool {
  any clock in clocks {
    on_clock(day, span, clock, parties) returns found and shows(found, fact)
  }
}

spec fn is_worked_out(day: DayMeaning, span: Span, clocks: [Clock], parties: Parties) -> Bool {
  every clock in clocks { on_clock(day, span, clock, parties) succeeds }
}

// Returns a meaning for every combination of a day, a time and a clock.
pub fn timed(
  phrase: Phrase,
  days: [DayMeaning],
  clocks: [Clock],
  parties: Parties,
) -> List<Meaning> {
  claim if succeeds { are_sound(result, parties) }
  claim if succeeds { result.size > 0 and are_distinct(result) }

  // It's refused only near the ends of a table, or if it has no meaning at all.
  claim if fails :not_covered and phrase.time is some(time) {
    any day in days {
      any span in time.spans(phrase.part) {
        any clock in clocks { not is_span_covered(day, span, clock, parties) }
      }
    }
  }

  claim if fails and not fails :not_covered and phrase.time is some(time) {
    every fact: Fact {
      not any_gives(days, time.spans(phrase.part), clocks, parties, fact)
    }
  }

  // No combination is passed over because it can't be worked out.
  claim if succeeds and phrase.time is some(time) {
    every day in days {
      every span in time.spans(phrase.part) { is_worked_out(day, span, clocks, parties) }
    }
  }

  claim if succeeds and phrase.time is some(time) {
    every fact: Fact {
      shows(result, fact) == any_gives(days, time.spans(phrase.part), clocks, parties, fact)
    }
  }

  spans = (phrase.time else panic("the phrase has no time")).spans(phrase.part)
  var meanings = List<Meaning>()
  for i, day in days {
    invariant every fact: Fact {
      shows(meanings, fact) == any_gives(days[..i], spans, clocks, parties, fact)
    }

    // Every combination so far was worked out, since the first that isn't ends the call.
    invariant every done in days[..i] {
      every span in spans { is_worked_out(done, span, clocks, parties) }
    }

    spec before_day = meanings
    for j, span in spans {
      invariant every fact: Fact {
        shows(meanings, fact)
          == (shows(before_day, fact) or day_gives(day, spans[..j], clocks, parties, fact))
      }

      invariant every done in spans[..j] { is_worked_out(day, done, clocks, parties) }

      spec before_span = meanings
      for k, clock in clocks {
        // So was each clock so far, for this day and time.
        invariant is_worked_out(day, span, clocks[..k], parties)
        invariant every fact: Fact {
          shows(meanings, fact)
            == (shows(before_span, fact) or span_gives(day, span, clocks[..k], parties, fact))
        }

        found = on_clock(day, span, clock, parties) catch _ { fail Trouble.not_covered }
        add_all(edit meanings, found)
      }
    }
  }

  if meanings.is_empty() { fail Trouble.ends_too_soon }
  meanings
}

spec fn is_span_covered(day: DayMeaning, span: Span, clock: Clock, parties: Parties) -> Bool {
  is_time_covered(day.day * 1440 + span.start, clock, parties)
    and is_time_covered(day.day * 1440 + (span.end else span.start), clock, parties)
}

// A stretch runs forward, and a move back.
spec fn runs_as(span: Span, start: Fix, end: Fix) -> Bool {
  if span.is_move() { end.instant < start.instant } else { start.instant < end.instant }
}

// Whether this pair of instants is among the meanings, unless it would run the wrong way.
spec fn has_pair(
  meanings: [Meaning],
  day: DayMeaning,
  span: Span,
  start: Fix,
  end: Fix,
  parties: Parties,
) -> Bool {
  not runs_as(span, start, end)
    or any meaning in meanings { is_meaning_at(meaning, day, start, end, parties) }
}

// Returns a meaning for each instant that the time may be, or for each pair that may be its ends.
fn on_clock(day: DayMeaning, span: Span, clock: Clock, parties: Parties) -> List<Meaning> {
  claim if is_span_covered(day, span, clock, parties) { succeeds }
  claim if succeeds { are_sound(result, parties) }
  claim if succeeds and span.end is none {
    starts = clock.fixes(day.day * 1440 + span.start)
    result.size == starts.size
      and every i, start in starts { is_meaning_at(result[i], day, start, none, parties) }
  }

  claim if succeeds and span.end is some(end_minute) {
    starts = clock.fixes(day.day * 1440 + span.start)
    ends = clock.fixes(day.day * 1440 + end_minute)
    every i, start in starts {
      every j, end in ends {
        if i == j or starts.size != ends.size { has_pair(result, day, span, start, end, parties) }
      }
    }
  }

  claim if succeeds and span.end is some(end_minute) {
    every meaning in result {
      any start in clock.fixes(day.day * 1440 + span.start) {
        any end in clock.fixes(day.day * 1440 + end_minute) {
          runs_as(span, start, end) and is_meaning_at(meaning, day, start, end, parties)
        }
      }
    }
  }

  midnight = day.day * minutes_per_day
  starts = clock.fixes(midnight + span.start)
  end_minute =
    span.end else return starts.map(start => meaning_at(day, clock, start, none, parties))

  // Where both ends have the same choice of offsets, they make the same choice.
  ends = clock.fixes(midnight + end_minute)
  var meanings = List<Meaning>()
  for i, start in starts {
    invariant every done in 0..i {
      every j, end in ends {
        if done == j or starts.size != ends.size {
          has_pair(meanings, day, span, starts[done], end, parties)
        }
      }
    }

    spec earlier = meanings
    for j, end in ends {
      invariant earlier.is_prefix_of(meanings)
      invariant every done in 0..j {
        if i == done or starts.size != ends.size {
          has_pair(meanings, day, span, start, ends[done], parties)
        }
      }

      is_in_order = if span.is_move() {
        end.instant < start.instant
      } else {
        start.instant < end.instant
      }

      if is_in_order and (i == j or starts.size != ends.size) {
        meanings.push(meaning_at(day, clock, start, end, parties))
      }
    }
  }

  meanings
}

// Whether this is the meaning of these instants, with the warnings that they call for and no other.
spec fn is_meaning_at(
  meaning: Meaning,
  day: DayMeaning,
  start: Fix,
  end: Fix?,
  parties: Parties,
) -> Bool {
  opaque
  has_instants = match (meaning.when, end) {
    (:at(at), none) => at.instant == start.instant
    (:stretch(first, last), some(finish)) => {
      first.instant == start.instant < finish.instant == last.instant
    }
    (:move(was, now), some(finish)) => now.instant == finish.instant < start.instant == was.instant
    else => false
  }

  has_instants
    and is_converted(meaning.when, parties)
    and meaning.shared_link is none
    and every warning: Warning {
      meaning.warnings.has(warning)
        == (calls_for(meaning.when, warning, parties)
          or tells_of_day(warning, day)
          or tells_of_oddity(warning, start.oddity)
          or tells_of_oddity(warning, end?.oddity))
    }
}

fn meaning_at(day: DayMeaning, clock: Clock, start: Fix, end: Fix?, parties: Parties) -> Meaning {
  proved require end is not some(finish) or start.instant != finish.instant
  claim if is_covered(start.instant, parties) and is_covered((end else start).instant, parties) {
    succeeds
  }

  claim if succeeds {
    is_meaning_at(result, day, start, end, parties) and is_sound(result, parties)
  }

  var warnings = warnings_for(day)
  warn_of_oddity(edit warnings, start.oddity)
  warn_of_oddity(edit warnings, end?.oddity)
  first = convert(start.instant, parties)
  warn_of_repeats(edit warnings, first)
  warn_of_free_days(edit warnings, parties, start.instant, start.instant + 1)
  finish = end else {
    warn_of_hours(edit warnings, parties, start.instant, start.instant + 1)
    return Meaning { when: :at(first), clock, warnings }
  }

  // The warnings for its start's day are listed before those for the rest of it.
  last = convert(finish.instant, parties)
  warn_of_repeats(edit warnings, last)
  if finish.instant < start.instant {
    warn_of_free_days(edit warnings, parties, finish.instant, finish.instant + 1)
    warn_of_hours(edit warnings, parties, start.instant, start.instant + 1)
    warn_of_hours(edit warnings, parties, finish.instant, finish.instant + 1)
    return Meaning { when: :move(first, last), clock, warnings }
  }

  warn_of_free_days(edit warnings, parties, start.instant, finish.instant)
  warn_of_hours(edit warnings, parties, start.instant, finish.instant)
  Meaning { when: :stretch(first, last), clock, warnings }
}

pub fn warn_of_repeats(edit warnings: List<Warning>, at: Conversion) {
  claim every warning: Warning {
    warnings.has(warning)
      == ((old warnings).has(warning) or (warning is :repeated(name) and is_repeated_in(at, name)))
  }

  for side in [at.writer, at.reader] {
    if side.is_repeated { warnings.push_unique(:repeated(side.place)) }
  }
}

fn warn_of_free_days(edit warnings: List<Warning>, parties: Parties, start: Int, end: Int) {
  warn_of_free_days_in(edit warnings, parties.me(), start, end)
  warn_of_free_days_in(edit warnings, parties.you(), start, end)
}

// A meeting that ends at midnight isn't on the next day. Near a clock change, one may be on a day
// that neither of its ends is on.
fn warn_of_free_days_in(edit warnings: List<Warning>, party: Party, start: Int, end: Int) {
  claim if -354_284 * 1440 <= start and end <= 2_932_896 * 1440 { succeeds }
  claim if succeeds {
    every warning: Warning {
      warnings.has(warning)
        == ((old warnings).has(warning)
          or (free_day_in(warning, party) is some(day)
            and party.place.timeline.has_date(day, start, end)))
    }
  }

  dates = party.place.timeline.dates_during(start, end)
  for at, date in dates {
    invariant every warning: Warning {
      warnings.has(warning)
        == ((old warnings).has(warning)
          or (free_day_in(warning, party) is some(day) and dates[..at].has(day)))
    }

    day = Day.of(date) else fail NotCovered {}
    warn_of_date(edit warnings, party, day)
  }
}

fn warn_of_hours(edit warnings: List<Warning>, parties: Parties, start: Int, end: Int) {
  warn_of_hours_of(edit warnings, parties.me(), start, end)
  warn_of_hours_of(edit warnings, parties.you(), start, end)
}

// This goes by the clock alone, even on a weekend.
fn warn_of_hours_of(edit warnings: List<Warning>, party: Party, start: Int, end: Int) {
  claim every warning: Warning {
    warnings.has(warning)
      == ((old warnings).has(warning) or tells_of_hours(warning, party, start, end))
  }

  if not party.is_ever(:outside, start, end) { return }
  name = party.place.name
  is_partly = party.is_ever(:inside, start, end)
  warnings.push_unique(if is_partly { :partly_outside_hours(name) } else { :outside_hours(name) })
}
