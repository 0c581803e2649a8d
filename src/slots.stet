// The half hours at which both parties are at work, and which of them Ctrl-T lists for a meaning.
import ./calendar { minutes_per_day }
import ./clocks { Clock, Parties }
import ./conversion { Conversion, convert }
import ./meaning_rules { is_repeated_in }
import ./meanings { Envelope, Meaning, Warning, WholeDay }
import ./timed_meanings
import ./times { Part }

const slot_minutes = 30
const reach = 14 * minutes_per_day
pub const nearest_count = 5

// The starts of some slots, in time order. `is_nearest` says that they aren't inside the meaning,
// and `has_gone_by` that all of the meaning is before the letter's date on the writer's calendar.
pub data Offer { starts: List<Conversion>, is_nearest: Bool, has_gone_by: Bool }

pub type Unfit = move | length

// Whether a slot starts at this instant.
pub spec fn is_slot(instant: Int, envelope: Envelope) -> Bool {
  parties = envelope.parties
  convert(instant, parties) returns at
    and at.writer.minute % 30 == 0
    and at.writer.day >= envelope.today
    and every minute in instant..instant + 30 {
      parties.me().is_at_work(minute) and parties.you().is_at_work(minute)
    }
}

// The instants that a meaning spans, and the part of the day in which its slots have to start. The
// nearest slots are measured from `target`.
data Window { start: Int, end: Int, target: Int, part: (Part, Clock)? = none }

spec fn is_inside(instant: Int, window: Window, envelope: Envelope) -> Bool {
  is_slot(instant, envelope)
    and window.start <= instant
    and instant + 30 <= window.end
    and window.is_in_part(instant)
}

spec fn is_near(instant: Int, target: Int, envelope: Envelope) -> Bool {
  is_slot(instant, envelope) and (instant - target).abs() <= 14 * 1440
}

// Of two that are equally near, the earlier wins.
spec fn beats(one: Int, other: Int, target: Int) -> Bool {
  (mine, theirs) = ((one - target).abs(), (other - target).abs())
  mine < theirs or (mine == theirs and one < other)
}

spec fn rises(instants: [Int]) -> Bool {
  every j in 0..instants.size {
    every i in 0..j { instants[i] < instants[j] }
  }
}

// Whether these are the five nearest slots, or all that are near if there are fewer.
spec fn are_nearest(starts: [Int], target: Int, envelope: Envelope) -> Bool {
  starts.size <= 5
    and (every start in starts { is_near(start, target, envelope) })
    and every other: Int {
      if is_near(other, target, envelope) and not starts.has(other) {
        starts.size == 5 and every start in starts { beats(start, other, target) }
      }
    }
}

pub fn find(meaning: Meaning, envelope: Envelope) -> Offer {
  claim fails == (meaning.when is :move(..) or meaning.length is not none)
  claim if succeeds {
    every start in result.starts {
      is_slot(start.instant, envelope) and start.is_right_for(envelope.parties)
    }
  }

  // It lists every slot that's inside the meaning, and the nearest just if there's none.
  claim if succeeds and window_of(meaning, envelope.parties) returns window {
    starts = result.starts.map(start => start.instant)
    rises(starts)
      and if result.is_nearest {
        are_nearest(starts, window.target, envelope)
          and every instant: Int { not is_inside(instant, window, envelope) }
      } else {
        starts.size > 0
          and every instant: Int { starts.has(instant) == is_inside(instant, window, envelope) }
      }
  }

  window = window_of(meaning, envelope.parties)
  within = inside(window, envelope)
  is_nearest = within.is_empty()
  starts = if is_nearest { nearest(window.target, envelope) } else { within }
  Offer {
    starts: converted(starts, envelope.parties),
    is_nearest,
    has_gone_by: window.has_gone_by(envelope),
  }
}

fn Window.has_gone_by(self, envelope: Envelope) -> Bool {
  today = envelope.parties.writer.timeline.nearest_getting_to(envelope.today * minutes_per_day)
  @start < today and @end <= today
}

// Returns a slot's start as it's listed, with a warning if a clock change repeats it.
pub fn as_meaning(start: Conversion) -> Meaning {
  claim result.when == :at(start)
  claim every warning: Warning {
    result.warnings.has(warning) == (warning is :repeated(name) and is_repeated_in(start, name))
  }

  var warnings = List<Warning>()
  timed_meanings.warn_of_repeats(edit warnings, start)
  Meaning { when: :at(start), warnings }
}

// A single time spans nothing, so no slot is inside it.
fn window_of(meaning: Meaning, parties: Parties) -> Window {
  // A day that names no clock spans the writer's own, wherever the table reaches it.
  claim if succeeds and meaning.when is :whole_day(whole) and whole.bounds is none {
    own = parties.writer.timeline
    (from, to) = (whole.day * 1440, (whole.day + 1) * 1440)
    if own.reaches(from) and own.reaches(to) {
      own.first_gets_to(result.start, from) and own.first_gets_to(result.end, to)
    }
  }

  // The nearest slots are measured from the start of a day's part, on that day's clock.
  claim if succeeds and meaning.when is :whole_day(whole) and whole.part is some(part) {
    hour = match part {
      :morning => 0
      :afternoon => 12
      :evening => 15
      :night => 16
    }

    wall = whole.day * 1440 + hour * 60
    match meaning.clock else :place(parties.writer) {
      :place(place) => {
        not place.timeline.reaches(wall) or place.timeline.first_gets_to(result.target, wall)
      }
      :abbreviated(_, offset) | :pinned(_, offset) | :fixed(offset) =>
        result.target + offset == wall
    }
  }

  claim if succeeds and result.part is none { result.target == result.start }

  if meaning.length is not none { fail Unfit.length }
  match meaning.when {
    :move(..) => fail Unfit.move
    :at(at) => Window { start: at.instant, end: at.instant, target: at.instant }
    :stretch(start, end) => Window { start: start.instant, end: end.instant, target: start.instant }
    :day_range(first, last) => days_window(first, last, parties)
    :whole_day(whole) => {
      window = days_window(whole, whole, parties)
      part = whole.part else return window
      clock = meaning.clock else :place(parties.writer)
      target = clock.nearest_getting_to(whole.day * minutes_per_day + part.start())
      Window { ..window, target, part: (part, clock) }
    }
  }
}

// A day that names no clock is the writer's. It may be past the table, and still be near a slot.
fn days_window(first: WholeDay, last: WholeDay, parties: Parties) -> Window {
  own = parties.writer.timeline
  start = first.bounds?.start.instant else own.nearest_getting_to(first.day * minutes_per_day)
  end = last.bounds?.end.instant else own.nearest_getting_to((last.day + 1) * minutes_per_day)
  Window { start, end, target: start }
}

fn Window.is_in_part(self, instant: Int) -> Bool {
  (part, clock) = @part else return true
  clock.offset_at(instant) is some(offset)
    and part.has((instant + offset).floor_mod(minutes_per_day))
}

fn inside(window: Window, envelope: Envelope) -> List<Int> {
  claim rises(result)
  claim every instant: Int { result.has(instant) == is_inside(instant, window, envelope) }

  starting_in(window.start, window.end - slot_minutes, envelope)
    .filter(start => window.is_in_part(start))
}

fn nearest(target: Int, envelope: Envelope) -> List<Int> {
  claim rises(result) and are_nearest(result, target, envelope)

  closest(starting_in(target - reach, target + reach, envelope), target)
}

fn closest(starts: [Int], target: Int) -> List<Int> {
  proved require rises(starts)
  claim rises(result) and result.size <= 5 and every kept in result { starts.has(kept) }
  claim every other in starts {
    result.has(other) or (result.size == 5 and every kept in result { beats(kept, other, target) })
  }

  // The farthest of those that are left is always at one end.
  var from = 0, to = starts.size
  while to - from > nearest_count {
    // So each one that's left beats each one that was dropped.
    invariant every dropped in 0..starts.size {
      every kept in from..to {
        from <= dropped < to or beats(starts[kept], starts[dropped], target)
      }
    }

    is_first_farther = (starts[from] - target).abs() > (starts[to - 1] - target).abs()
    if is_first_farther { from += 1 } else { to -= 1 }
  }

  copy starts[from..to]
}

// Returns the slots that start from `first` to `last`. A clock may change by any number of minutes,
// so each minute is tried.
fn starting_in(first: Int, last: Int, envelope: Envelope) -> List<Int> {
  claim rises(result)
  claim every instant: Int {
    result.has(instant) == (first <= instant <= last and is_slot(instant, envelope))
  }

  var starts = List<Int>()
  for instant in first..last + 1 {
    if starts_slot(instant, envelope) { starts.push(instant) }
  }

  starts
}

fn starts_slot(instant: Int, envelope: Envelope) -> Bool {
  claim result == is_slot(instant, envelope)

  parties = envelope.parties
  at = convert(instant, parties) catch _ { return false }  // It's beyond the table.
  at.writer.minute % slot_minutes == 0
    and at.writer.day >= envelope.today
    and parties.me().works_through(instant, instant + slot_minutes)
    and parties.you().works_through(instant, instant + slot_minutes)
}

fn converted(starts: [Int], parties: Parties) -> List<Conversion> {
  claim result.size == starts.size
    and every i, at in result { at.instant == starts[i] and at.is_right_for(parties) }

  starts.map(start => convert(start, parties) catch _ { panic("a slot is in the table") })
}
