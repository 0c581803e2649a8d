// One instant on the writer's and the reader's clocks and calendars.
import ./calendar { Day, day_at, minutes_per_day, weekday_of }
import ./clocks { Clock, NotCovered, Parties }
import ./places { Place }
import ./timeline { Offset }

pub data Local {
  place: Text,
  day: Day,
  minute: Int,  // Since the day began on the clock.
  offset: Offset,
  is_repeated: Bool,  // The clock shows this time at another instant too.
  is_weekend: Bool,
}

pub data Conversion { instant: Int, writer: Local, reader: Local }

// Whether `local` tells the truth about this instant in this place.
pub spec fn is_right(local: Local, place: Place, instant: Int) -> Bool {
  wall = local.day * 1440 + local.minute
  local.place == place.name
    and 0 <= local.minute < 1440
    and wall == instant + local.offset
    and place.timeline.has_offset(instant, local.offset)
    and local.is_weekend == not place.workdays.has(weekday_of(local.day))
    and local.is_repeated == place.timeline.also_shows(instant, wall)
}

pub spec fn Conversion.is_right_for(self, parties: Parties) -> Bool {
  is_right(@writer, parties.writer, @instant) and is_right(@reader, parties.reader, @instant)
}

// Whether the instant is two days or more from the ends of the place's table and of the calendar.
pub spec fn is_well_inside(place: Place, instant: Int) -> Bool {
  place.timeline.start() + 2 * 1440 <= instant < place.timeline.end() - 2 * 1440
    and -354_284 * 1440 <= instant < 2_932_896 * 1440
}

pub fn convert(instant: Int, parties: Parties) -> Conversion {
  claim if succeeds { result.instant == instant and result.is_right_for(parties) }
  claim if is_well_inside(parties.writer, instant) and is_well_inside(parties.reader, instant) {
    succeeds
  }

  Conversion {
    instant,
    writer: local_at(parties.writer, instant),
    reader: local_at(parties.reader, instant),
  }
}

fn local_at(place: Place, instant: Int) -> Local {
  claim if succeeds { is_right(result, place, instant) }
  claim if is_well_inside(place, instant) { succeeds }

  offset = place.timeline.offset_at(instant) else fail NotCovered {}
  wall = instant + offset
  day = Day.of(day_at(wall)) else fail NotCovered {}
  if not place.timeline.reaches(wall) { fail NotCovered {} }
  Local {
    place: place.name,
    day,
    minute: wall - day * minutes_per_day,
    offset,
    is_repeated: place.timeline.instants_showing(wall).size > 1,
    is_weekend: place.is_weekend(day),
  }
}

// When a day begins and ends.
pub data Bounds { start: Conversion, end: Conversion }

// Returns the bounds of a day on this clock, or none if the table doesn't reach it.
pub fn bounds_of(day: Day, clock: Clock, parties: Parties) -> Bounds? {
  (Bounds {
    start: start_of(day, clock, parties),
    end: start_of(day + 1, clock, parties),
  }) catch NotCovered(_) {
    none
  }
}

fn start_of(day: Int, clock: Clock, parties: Parties) -> Conversion {
  convert(clock.fixes(day * minutes_per_day)[0].instant, parties)
}
