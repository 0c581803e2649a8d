// The days that a phrase may also be on because of another: as the end of a span, in
// "Monday to Friday", or as the same time said again, in "Tuesday at 8 am, 11 pm your time".
//
// A phrase that can't be worked out is flagged by itself, so it gives and gains no day here.
import ./calendar { Day, minutes_per_day }
import ./day_meanings
import ./days { WrittenDay }
import ./finder { Found }
import ./meanings { Envelope }
import ./sentences { DayInSentence }

// Adds those days to a sentence's phrases.
pub fn add_to(edit sentence: [Found], envelope: Envelope) {
  // These days aren't passed on, or a long chain would gain one at every step.
  var added = List<List<Day>>(), dated = List<Size>()
  for index, found in sentence {
    if found.phrase().day is not none { dated.push(index) }
  }

  for index, found in sentence {
    var days = sentence.get(index - 1).map(previous => after(previous, found, envelope)) else []
    if found.phrase().day is none and found.phrase().clock is not none {
      for other in others_near(index, dated) {
        if other < sentence.size {
          days.append(near_days(found, sentence[other], false, envelope))
        }
      }
    }

    added.push(days)
  }

  for index, edit found in sentence {
    for day in added[index] { found.days.push(on_day(day, found, envelope)) }
  }
}

// Returns the positions of the next phrase and of the nearest on each side that has a day, apart
// from the phrase just before.
fn others_near(index: Size, dated: [Size]) -> List<Size> {
  next = dated.partition_point(at => at < index)
  nearest = dated[max(next - 1, 0)..min(next + 1, dated.size)]
  [Size(index + 1)] + nearest.filter(at => (at - index).abs() > 1)
}

fn after(previous: Found, found: Found, envelope: Envelope) -> List<Day> {
  is_end = found.placed.is_end
  match found.phrase().day {
    some(day) if is_end => last_days(day, found, previous, envelope)
    none if is_end or found.phrase().clock is not none =>
      near_days(found, previous, is_end, envelope)
    else => []
  }
}

// Returns the first such day from each start on, if the phrase would otherwise end before it.
fn last_days(day: WrittenDay, found: Found, previous: Found, envelope: Envelope) -> List<Day> {
  is_open = day.base is :weekday(_, :plain) | :date(:in_month(_, none) | :in_year(_, :unstated))
  if not is_open or day.shift != :days(0) { return [] }

  own = days_of(found, envelope)
  days_of(previous, envelope).filter(start => own.all(end => end < start)).filter_map(start => {
    context = found.sentence.context(Envelope { ..envelope, today: start })
    all = day_meanings.of(WrittenDay { ..day, weekday: none }, context) catch _ { return none }
    all.map(meaning => meaning.day).filter(end => end >= start).min()
  })
}

// Returns the days next to its own on which a time is the other one, or ends it.
fn near_days(found: Found, other: Found, is_end: Bool, envelope: Envelope) -> List<Day> {
  if other.phrase().time is none { return [] }
  own = instants_of(found, envelope)
  starts = instants_of(other, envelope)
    .filter(start => not own.any(instant => follows(instant, start, is_end)))
  if starts.is_empty() { return [] }

  var moved = copy found
  days_of(found, envelope)
    .flat_map(day => [day - 1, day + 1].filter_map(each => Day.of(each)))
    .filter(day => {
      moved.days = [on_day(day, found, envelope)]
      instants_of(moved, envelope)
        .any(instant => starts.any(start => follows(instant, start, is_end)))
    })
}

fn follows(instant: Int, start: Int, is_end: Bool) -> Bool {
  if is_end { start < instant <= start + minutes_per_day } else { instant == start }
}

fn on_day(day: Day, found: Found, envelope: Envelope) -> DayInSentence {
  written = WrittenDay {
    base: :from_today(day - envelope.today),
    weekday: found.phrase().day?.weekday,
  }

  DayInSentence { day: written, sentence: found.sentence }
}

fn days_of(found: Found, envelope: Envelope) -> List<Day> {
  starts = found.days.filter_map(each => each.start_of_length())
  all = meanings.days_of(found.days + starts, envelope) catch _ { return [] }
  all.map(meaning => meaning.day)
}

// Returns when each of its meanings starts. Either time of a move may be said again.
fn instants_of(found: Found, envelope: Envelope) -> List<Int> {
  all = meanings.of(found, envelope) catch _ { return [] }
  all.flat_map(meaning => match meaning.when {
    :at(at) | :stretch(at, _) => [at.instant]
    :move(was, now) => [was.instant, now.instant]
    :whole_day(_) | :day_range(..) => List<Int>()
  })
}
