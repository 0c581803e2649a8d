// One instant on the writer's and the reader's clocks and calendars.
import ./calendar { Day, day_at, minutes_per_day, weekday_of }
import ./clocks { Clock, NotCovered, Parties }
import ./places { Place }
import ./timeline { Offset }

pub data Local {
  place: Text,
  day: Day,
  minute: Int,  // Since the day began on the clock.
  offset: Offset,
  is_repeated: Bool,  // The clock shows this time at another instant too.
  is_weekend: Bool,
}

pub data Conversion { instant: Int, writer: Local, reader: Local }

// Whether `local` tells the truth about this instant in this place.
pub spec fn is_right(local: Local, place: Place, instant: Int) -> Bool {
  wall = local.day * 1440 + local.minute
  local.place == place.name
    and 0 <= local.minute < 1440
    and wall == instant + local.offset
    and place.timeline.has_offset(instant, local.offset)
    and local.is_weekend == not place.workdays.has(weekday_of(local.day))
    and local.is_repeated == place.timeline.also_shows(instant, wall)
}

pub spec fn Conversion.is_right_for(self, parties: Parties) -> Bool {
  is_right(@writer, parties.writer, @instant) and is_right(@reader, parties.reader, @instant)
}

// Whether the instant is two days or more from the ends of the place's table and of the calendar.
pub spec fn is_well_inside(place: Place, instant: Int) -> Bool {
  place.timeline.start() + 2 * 1440 <= instant < place.timeline.end() - 2 * 1440
    and -354_284 * 1440 <= instant < 2_932_896 * 1440
}

pub fn convert(instant: Int, parties: Parties) -> Conversion {
  claim if succeeds { result.instant == instant and result.is_right_for(parties) }
  claim if is_well_inside(parties.writer, instant) and is_well_inside(parties.reader, instant) {
    succeeds
  }

  Conversion {
    instant,
    writer: local_at(parties.writer, instant),
    reader: local_at(parties.reader, instant),
  }
}

fn local_at(place: Place, instant: Int) -> Local {
  claim if succeeds { is_right(result, place, instant) }
  claim if is_well_inside(place, instant) { succeeds }

  offset = place.timeline.offset_at(instant) else fail NotCovered {}
  wall = instant + offset
  day = Day.of(day_at(wall)) else fail NotCovered {}
  if not place.timeline.reaches(wall) { fail NotCovered {} }
  Local {
    place: place.name,
    day,
    minute: wall - day * minutes_per_day,
    offset,
    is_repeated: place.timeline.instants_showing(wall).size > 1,
    is_weekend: place.is_weekend(day),
  }
}

// When a day begins and ends.
pub data Bounds { start: Conversion, end: Conversion }

// Whether the day begins at this instant, which is the first that the clock puts on it or after it.
spec fn begins_at(day: Int, clock: Clock, instant: Int) -> Bool {
  match clock {
    :place(place) => place.timeline.first_gets_to(instant, day * 1440)
    :abbreviated(_, offset) | :pinned(_, offset) | :fixed(offset) => instant + offset == day * 1440
  }
}

pub spec fn Bounds.are_right_for(self, day: Day, clock: Clock, parties: Parties) -> Bool {
  begins_at(day, clock, @start.instant)
    and begins_at(day + 1, clock, @end.instant)
    and @start.is_right_for(parties)
    and @end.is_right_for(parties)
}

// Whether the day is at least three whole days from the ends of each table and of the calendar.
pub spec fn is_day_covered(day: Day, clock: Clock, parties: Parties) -> Bool {
  covers_day(parties.writer, day)
    and covers_day(parties.reader, day)
    and (clock is not :place(place) or covers_day(place, day))
}

spec fn covers_day(place: Place, day: Day) -> Bool {
  is_well_inside(place, (day - 1) * 1440) and is_well_inside(place, (day + 2) * 1440 - 1)
}

// Returns the bounds of a day on this clock, or none if the table doesn't reach it. An offset
// that's named holds all day, so it's for `Clock.for_days` to choose between that and the place's
// clock.
pub fn bounds_of(day: Day, clock: Clock, parties: Parties) -> Bounds? {
  claim if result is some(bounds) { bounds.are_right_for(day, clock, parties) }
  claim if is_day_covered(day, clock, parties) { result is not none }

  (Bounds {
    start: convert(try start_of(day, clock), parties),
    end: convert(try start_of(day + 1, clock), parties),
  }) catch NotCovered(_) {
    none
  }
}

fn start_of(day: Int, clock: Clock) -> Int? {
  midnight = day * minutes_per_day
  match clock {
    :place(place) => place.timeline.first_getting_to(midnight)
    :abbreviated(_, offset) | :pinned(_, offset) | :fixed(offset) => midnight - offset
  }
}
