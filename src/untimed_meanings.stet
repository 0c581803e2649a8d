// The meanings of a day or a range of days that has no time.
import ./calendar { Day, minutes_per_day }
import ./clocks { Clock, Oddity, Parties }
import ./conversion { is_day_covered }
import ./day_meanings { DayMeaning }
import ./meaning_rules {
  Fact, are_sound, calls_for, is_sound, is_whole_day, shows, tells_of_day, tells_of_oddity,
}
import ./meanings {
  Meaning, Trouble, Warning, When, WholeDay, warn_of_date, warn_of_oddity, warnings_for,
}
import ./merging { add_all }
import ./phrases { Phrase }
import ./times { Part }

// Returns a meaning for each day, or range up to a last day, on each clock that the phrase names.
pub fn untimed(
  phrase: Phrase,
  days: [(DayMeaning, DayMeaning?)],
  parties: Parties,
) -> List<Meaning> {
  claim if succeeds { are_sound(result, parties) }
  claim if phrase.clock is some(:unknown(_)) { fails }
  claim if phrase.clock is none {
    succeeds and result.size == days.size and every i, ends in days {
      is_meaning_of_days(result[i], ends.0, ends.1, none, none, parties)
    }
  }

  claim if succeeds and phrase.clock is some(:known(named) | :doubtful(named)) {
    every fact: Fact {
      shows(result, fact) == days_give(days, phrase.part, named, parties, fact)
    }
  }

  named = match phrase.clock {
    some(:known(named) | :doubtful(named)) => named
    some(:unknown(name)) => fail Trouble.unknown_clock(name)
    none =>
      return days.map(((first, last)) => whole_days(first, last, phrase.part, none, none, parties))
  }

  // Of the places that share an abbreviation and its hours, the first gives the day its name.
  own_titles = [parties.writer, parties.reader].map(place => Clock.place(place).title())
  in_order = named.sorted_by(clock => not own_titles.has(clock.title()))
  var meanings = List<Meaning>()
  for i, ends in days {
    invariant every fact: Fact {
      shows(meanings, fact) == days_give(days[..i], phrase.part, in_order, parties, fact)
    }

    spec earlier = meanings
    for j, clock in in_order {
      invariant every fact: Fact {
        shows(meanings, fact)
          == (shows(earlier, fact) or ends_give(ends, phrase.part, in_order[..j], parties, fact))
      }

      add_all(edit meanings, days_on_clock(ends.0, ends.1, phrase.part, clock, parties))
    }
  }

  meanings
}

// Whether `days_on_clock` gives this fact for one of the days, on one of the clocks.
spec fn days_give(
  days: [(DayMeaning, DayMeaning?)],
  part: Part?,
  clocks: [Clock],
  parties: Parties,
  fact: Fact,
) -> Bool {
  any ends in days { ends_give(ends, part, clocks, parties, fact) }
}

spec fn ends_give(
  ends: (DayMeaning, DayMeaning?),
  part: Part?,
  clocks: [Clock],
  parties: Parties,
  fact: Fact,
) -> Bool {
  any clock in clocks {
    days_on_clock(ends.0, ends.1, part, clock, parties) returns found and shows(found, fact)
  }
}

fn days_on_clock(
  first: DayMeaning,
  last: DayMeaning?,
  part: Part?,
  clock: Clock,
  parties: Parties,
) -> List<Meaning> {
  claim if succeeds { are_sound(result, parties) }
  claim if succeeds {
    choices = clock.for_days([first.day * 1440, ((last else first).day + 1) * 1440])
    result.size == choices.size and every i, choice in choices {
      is_meaning_of_days(result[i], first, last, choice.0, choice.1, parties)
    }
  }

  midnights = [first.day * minutes_per_day, ((last else first).day + 1) * minutes_per_day]
  clock.for_days(midnights)
    .map(((own, oddity)) => whole_days(first, last, part, own, oddity, parties))
}

// Whether this is the meaning of these days, with the warnings that they call for and no other.
spec fn is_meaning_of_days(
  meaning: Meaning,
  first: DayMeaning,
  last: DayMeaning?,
  clock: Clock?,
  oddity: Oddity?,
  parties: Parties,
) -> Bool {
  opaque
  has_days = match (meaning.when, last) {
    (:whole_day(whole), none) => is_whole_day(whole, first.day, clock, parties)
    (:day_range(start, end), some(other)) => {
      is_whole_day(start, first.day, clock, parties)
        and is_whole_day(end, other.day, clock, parties)
    }
    else => false
  }

  has_days and meaning.shared_link is none and every warning: Warning {
    meaning.warnings.has(warning)
      == (calls_for(meaning.when, warning, parties)
        or tells_of_day(warning, first)
        or tells_of_day(warning, last)
        or tells_of_oddity(warning, oddity))
  }
}

fn whole_days(
  first: DayMeaning,
  last: DayMeaning?,
  part: Part?,
  clock: Clock?,
  oddity: Oddity?,
  parties: Parties,
) -> Meaning {
  claim if succeeds { is_sound(result, parties) }
  claim if succeeds {
    is_meaning_of_days(result, first, last, clock, oddity, parties)
  }

  // It's refused only if a clock is named, and a day is near the end of a table or beyond it.
  claim if fails {
    clock is some(named)
      and not (is_day_covered(first.day, named, parties)
        and is_day_covered((last else first).day, named, parties))
  }

  var warnings = List<Warning>()
  warn_of_day(edit warnings, first, parties)
  if last is some(end) { warn_of_day(edit warnings, end, parties) }
  warn_of_oddity(edit warnings, oddity)

  start = whole_day(first.day, part, clock, parties)
  when: When = match last {
    some(end) => :day_range(start, whole_day(end.day, part, clock, parties))
    none => :whole_day(start)
  }

  Meaning { when, clock, warnings }
}

fn warn_of_day(edit warnings: List<Warning>, day: DayMeaning, parties: Parties) {
  claim every warning: Warning {
    warnings.has(warning)
      == ((old warnings).has(warning)
        or tells_of_day(warning, day)
        or calls_for(:whole_day(WholeDay { day: day.day }), warning, parties))
  }

  warnings.append(warnings_for(day))
  warn_of_date(edit warnings, parties.me(), day.day)
  warn_of_date(edit warnings, parties.you(), day.day)
}

fn whole_day(day: Day, part: Part?, clock: Clock?, parties: Parties) -> WholeDay {
  claim if succeeds {
    is_whole_day(result, day, clock, parties) and result.part == part
  }

  named = clock else return WholeDay { day, part }
  bounds = conversion.bounds_of(day, named, parties) else fail Trouble.not_covered
  WholeDay { day, part, bounds }
}
