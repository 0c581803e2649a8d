// The terms in which `meanings` claims what a meaning is, and which warnings it has.
import ./calendar { Day, weekday_of }
import ./clocks { Clock, Oddity, Parties }
import ./conversion { Conversion, is_well_inside }
import ./day_meanings { DayMeaning }
import ./meanings { Meaning, Warning, When, WholeDay }
import ./places { Place }
import ./schedules { Party }
import ./timeline { Offset }

pub spec fn is_covered(instant: Int, parties: Parties) -> Bool {
  is_well_inside(parties.writer, instant) and is_well_inside(parties.reader, instant)
}

// Whether this time on this clock is three days or more from the ends of each table.
pub spec fn is_time_covered(wall: Int, clock: Clock, parties: Parties) -> Bool {
  is_covered(wall - 1440, parties)
    and is_covered(wall + 1440, parties)
    and (clock.table_for(wall) is not some(place) or is_well_inside(place, wall))
}

// Whether each of its instants is on both parties' clocks as the table says.
pub spec fn is_converted(when: When, parties: Parties) -> Bool {
  match when {
    :at(at) => at.is_right_for(parties)
    :stretch(start, end) | :move(start, end) =>
      start.is_right_for(parties) and end.is_right_for(parties)
    :whole_day(_) | :day_range(..) => true
  }
}

// Whether it's this day, and has that day's hours just if a clock was named.
pub spec fn is_whole_day(whole: WholeDay, day: Day, clock: Clock?, parties: Parties) -> Bool {
  whole.day == day and match (whole.bounds, clock) {
    (some(bounds), some(named)) => bounds.are_right_for(day, named, parties)
    (none, none) => true
    else => false
  }
}

// Whether any of it is on this day in the place's own calendar. Only the ends of a range or a
// move count.
spec fn falls_on(when: When, place: Place, day: Day) -> Bool {
  match when {
    :whole_day(whole) => whole.day == day
    :day_range(first, last) => first.day == day or last.day == day
    :at(at) => place.timeline.has_date(day, at.instant, at.instant + 1)
    :stretch(start, end) => place.timeline.has_date(day, start.instant, end.instant)
    :move(was, now) => {
      place.timeline.has_date(day, was.instant, was.instant + 1)
        or place.timeline.has_date(day, now.instant, now.instant + 1)
    }
  }
}

// The day that the warning names, if it rightly calls that the party's weekend or their day off.
pub spec fn free_day_in(warning: Warning, party: Party) -> Day? {
  place = party.place
  match warning {
    :weekend(name, day) if name == place.name and not place.workdays.has(weekday_of(day)) => day
    :day_off(name, day) if name == place.name and party.has_off(day) => day
    else => none
  }
}

// Whether the warning rightly says that all of these minutes, or only some, are outside the party's
// hours.
pub spec fn tells_of_hours(warning: Warning, party: Party, start: Int, end: Int) -> Bool {
  party.has_minute(:outside, start, end) and match warning {
    :outside_hours(name) => name == party.place.name and not party.has_minute(:inside, start, end)
    :partly_outside_hours(name) =>
      name == party.place.name and party.has_minute(:inside, start, end)
    else => false
  }
}

// Whether it's a warning that somebody isn't at work.
pub spec fn is_about_work(warning: Warning) -> Bool {
  warning is :weekend(..) | :day_off(..) | :outside_hours(_) | :partly_outside_hours(_)
}

// Whether the warning rightly says that this party isn't at work then.
spec fn is_away(when: When, warning: Warning, party: Party) -> Bool {
  if free_day_in(warning, party) is some(day) { return falls_on(when, party.place, day) }
  match when {
    :whole_day(_) | :day_range(..) => false
    :at(at) => tells_of_hours(warning, party, at.instant, at.instant + 1)
    :stretch(start, end) => tells_of_hours(warning, party, start.instant, end.instant)
    :move(was, now) => {
      tells_of_hours(warning, party, was.instant, was.instant + 1)
        or tells_of_hours(warning, party, now.instant, now.instant + 1)
    }
  }
}

pub spec fn is_repeated_in(at: Conversion, name: Str) -> Bool {
  (at.writer.place == name and at.writer.is_repeated)
    or (at.reader.place == name and at.reader.is_repeated)
}

// Whether the time calls for this warning, however it was written.
pub spec fn calls_for(when: When, warning: Warning, parties: Parties) -> Bool {
  claim if result { is_about_work(warning) or warning is :repeated(_) }

  match (warning, when) {
    (:repeated(name), :at(at)) => is_repeated_in(at, name)
    (:repeated(name), :stretch(start, end) | :move(start, end)) => {
      is_repeated_in(start, name) or is_repeated_in(end, name)
    }
    else => is_away(when, warning, parties.me()) or is_away(when, warning, parties.you())
  }
}

pub spec fn tells_of_day(warning: Warning, day: DayMeaning?) -> Bool {
  warning is :contradiction(wrong) and day?.contradiction == wrong
}

pub spec fn tells_of_oddity(warning: Warning, oddity: Oddity?) -> Bool {
  match (warning, oddity) {
    (:skipped(name, told), some(:skipped(place, jump))) => name == place.name and told == jump
    (:repeated(name), some(:repeated(place))) => name == place.name
    (:out_of_season(name, told), some(:out_of_season(place, offset))) => {
      name == place.name and told == offset
    }
    else => false
  }
}

// One thing that the writer may be told: that a phrase may mean this, or that this has a warning.
pub data Fact { when: When, shared_link: Text?, warning: Warning? }

// One place that's out of season is enough to explain a meaning, so it stands for any other.
pub spec fn tells(warnings: [Warning], warning: Warning) -> Bool {
  if warning is :out_of_season(..) {
    any told in warnings { told is :out_of_season(..) }
  } else {
    warnings.has(warning)
  }
}

pub spec fn states(meaning: Meaning, fact: Fact) -> Bool {
  meaning.when == fact.when
    and meaning.shared_link == fact.shared_link
    and (fact.warning is not some(warning) or tells(meaning.warnings, warning))
}

pub spec fn shows(meanings: [Meaning], fact: Fact) -> Bool {
  any meaning in meanings { states(meaning, fact) }
}

// Whether the fact is that one of these meanings has one of these warnings.
pub spec fn shows_with(meanings: [Meaning], warnings: [Warning], fact: Fact) -> Bool {
  fact.warning is some(warning) and tells(warnings, warning) and any meaning in meanings {
    meaning.when == fact.when and meaning.shared_link == fact.shared_link
  }
}

// Whether the meanings would show the fact, if they came from a list with this word.
pub spec fn shows_linked(meanings: [Meaning], shared_link: Text?, fact: Fact) -> Bool {
  fact.shared_link == shared_link and any meaning in meanings {
    meaning.when == fact.when
      and (fact.warning is not some(warning) or tells(meaning.warnings, warning))
  }
}

pub spec fn are_distinct(meanings: [Meaning]) -> Bool {
  every j in 0..meanings.size {
    every i in 0..j {
      meanings[i].when != meanings[j].when
        or meanings[i].shared_link != meanings[j].shared_link
        or meanings[i].length != meanings[j].length
    }
  }
}

// Whether the meaning can't mislead: its two times are one minute, it has every warning that its
// time calls for, and it doesn't say that somebody is away who's at work.
pub spec fn is_sound(meaning: Meaning, parties: Parties) -> Bool {
  is_converted(meaning.when, parties) and every warning: Warning {
    if is_about_work(warning) {
      meaning.warnings.has(warning) == calls_for(meaning.when, warning, parties)
    } else {
      meaning.warnings.has(warning) or not calls_for(meaning.when, warning, parties)
    }
  }
}

pub spec fn are_sound(meanings: [Meaning], parties: Parties) -> Bool {
  every meaning in meanings { is_sound(meaning, parties) }
}

// Whether it's this instant, or a stretch that has it, or a move from it or to it.
spec fn has_instant(when: When, instant: Int) -> Bool {
  match when {
    :whole_day(_) | :day_range(..) => false
    :at(at) => instant == at.instant
    :stretch(start, end) => start.instant <= instant < end.instant
    :move(was, now) => instant == was.instant or instant == now.instant
  }
}

// However the warnings are defined, a meaning that has none takes no minute of anybody's time off.
// The minute is one on the party's own clock, at the offset that's in force.
pub proof fn no_warning_means_at_work(
  meaning: Meaning,
  parties: Parties,
  party: Party,
  day: Day,
  minute: Int,
  offset: Offset,
) {
  require is_sound(meaning, parties), meaning.warnings.is_empty()
  require party == parties.me() or party == parties.you(), 0 <= minute < 1440
  claim if meaning.when is :whole_day(whole) and whole.day == day { party.works_on(day) }
  claim if party.place.timeline.has_offset(day * 1440 + minute - offset, offset)
      and has_instant(meaning.when, day * 1440 + minute - offset) {
    party.works_on(day) and party.schedule.hours.start <= minute < party.schedule.hours.end
  }

  name = party.place.name
  prove not is_away(meaning.when, :weekend(name, day), party)
  prove not is_away(meaning.when, :day_off(name, day), party)
  prove not is_away(meaning.when, :outside_hours(name), party)
  prove not is_away(meaning.when, :partly_outside_hours(name), party)
  prove party.schedule.hours.has(day * 1440 + minute)
    == (party.schedule.hours.start <= minute < party.schedule.hours.end)
}
