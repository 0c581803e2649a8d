// The days that a written day may mean, counted from the letter's date.
import ./calendar { Day, Weekday, on_or_after, on_or_before, weekday_of }
import ./dates { MonthAndDay, WrittenDate }
import ./day_numbers { WrittenNumber }
import ./days { Shift, Which, WrittenDay }
import ./ranges { WrittenRange }
import ./schedules { Party }

pub data Context {
  today: Day,
  parties: List<Party>,  // The writer and the reader.
  is_past_tense: Bool = false,
  weeks_mentioned: List<Int> = [],  // "Next week" elsewhere in the sentence is 1.
  hints: List<dates.Hint> = [],
  other_days: [Day] = [],  // What the sentence's days may mean, apart from its plain weekdays.
}

// A date, and the weekday that the writer wrongly gave it.
pub data Contradiction { day: Day, stated: Weekday }

pub data DayMeaning { day: Day, contradiction: Contradiction? = none }

// Whether it's marked as a contradiction just if it isn't the stated weekday.
spec fn DayMeaning.is_checked_against(self, stated: Weekday?) -> Bool {
  if stated is some(weekday) and weekday_of(@day) != weekday {
    @contradiction == Contradiction { day: @day, stated: weekday }
  } else {
    @contradiction is none
  }
}

pub type NoDay = not_in_calendar | vague | backward_range | not_rising

spec fn has_shifted(meanings: [DayMeaning], base: Day, shift: Shift, party: Party) -> Bool {
  not party.place.workdays.is_empty()
    and any meaning in meanings { meaning.day == shifted(base, shift, party) }
}

// Returns at least one meaning. For a range, these are its ends.
pub fn of(written: WrittenDay, context: Context) -> List<DayMeaning> {
  // Each day that the words may name is offered, counted on by each party's working days.
  claim if succeeds {
    every base in base_days(written, context) {
      every party in context.parties {
        Day.of(base) is some(day) and has_shifted(result, day, written.shift, party)
      }
    }
  }

  // A date that's meant as it stands is marked exactly when it isn't the stated weekday.
  claim if succeeds and written.shift == :days(0) {
    every meaning in result { meaning.is_checked_against(written.weekday) }
  }

  bases = base_days(written, context).map(day => in_calendar(day))
  if bases.is_empty() { fail NoDay.not_in_calendar }

  var meanings = List<DayMeaning>()
  checked = with_weekday(bases, written.weekday)
  for i, base in checked {
    invariant every done in checked[..i] {
      every party in context.parties { has_shifted(meanings, done.day, written.shift, party) }
    }

    for j, party in context.parties {
      invariant every done in context.parties[..j] {
        has_shifted(meanings, base.day, written.shift, done)
      }

      day = in_calendar(shifted(base.day, written.shift, party))
      if not meanings.any(other => other.day == day) { meanings.push(DayMeaning { ..base, day }) }
    }
  }

  meanings
}

// Returns the first and last days of each meaning of a range.
pub fn of_range(range: WrittenRange, context: Context) -> List<(DayMeaning, DayMeaning)> {
  claim if succeeds {
    result.size > 0 and every ends in result { ends.0.day < ends.1.day }
  }

  claim if succeeds {
    every ends in result {
      ends.0.is_checked_against(range.first.weekday)
        and ends.1.is_checked_against(range.last.weekday)
    }
  }

  if range.last.day <= range.first.day { fail NoDay.backward_range }
  var meanings = List<(DayMeaning, DayMeaning)>()
  for (start, end) in range.days(context.for_date(none)) {
    for first in with_weekday([start], range.first.weekday) {
      for last in with_weekday([end], range.last.weekday) {
        if first.day < last.day { meanings.push((first, last)) }
      }
    }
  }

  if meanings.is_empty() { fail NoDay.not_in_calendar }
  meanings
}

fn Context.for_date(self, weekday: Weekday?) -> dates.Context {
  dates.Context { today: @today, is_past_tense: @is_past_tense, weekday, hints: @hints }
}

fn in_calendar(day: Int) -> Day { Day.of(day) else fail NoDay.not_in_calendar }

fn base_days(written: WrittenDay, context: Context) -> List<Int> {
  match written.base {
    :from_today(count) => [context.today + count]
    :weekday(weekday, which) => {
      var found = weekday_days(context.today, weekday, which)
      if which is :plain {
        if context.is_past_tense { found.push(on_or_before(context.today - 1, weekday)) }
        for ahead in context.weeks_mentioned {
          found.append(in_week(context.today, weekday, ahead))
        }
      }

      if written.is_plain_weekday() {
        for other in context.other_days { found.append(in_week_of(other, weekday, context.today)) }
      }

      found
    }
    :in_week(weekday, ahead) => in_week(context.today, weekday, ahead)
    :date(date) => {
      var for_date = context.for_date(written.weekday)
      if written.is_past { for_date.is_past_tense = true }
      date.days(for_date).map(day => Int(day))
    }
    :range(range) => {
      of_range(range, context).flat_map(((first, last)) => [Int(first.day), Int(last.day)])
    }
    :number(number) => {
      if number.dates.is_empty() { fail NoDay.not_rising }
      number.dates
        .flat_map(date => in_month_of(date, number, context))
        .flat_map(date => date.days(context.for_date(written.weekday)).map(day => Int(day)))
    }
    :vague => fail NoDay.vague
  }
}

// Returns the number as a date in the month and year of each meaning of `listed`, unless it has its
// own.
fn in_month_of(listed: WrittenDay, number: WrittenNumber, context: Context) -> List<WrittenDate> {
  if number.months_ahead is some(ahead) { return [:in_month(number.day, ahead)] }
  if listed.base is :date(:in_month(_, ahead)) { return [:in_month(number.day, ahead)] }
  base_days(listed, context).map(day => {
    date = calendar.date_of(in_calendar(day))
    year = if number.year is :unstated { dates.Year.full(date.year) } else { number.year }
    WrittenDate.in_year([MonthAndDay { month: date.month, day: number.day }], year)
  })
}

// The days on which people start a week.
const week_starts: [Weekday; 3] = [:monday, :sunday, :saturday]

// Whether anybody would put these days in one week.
fn may_share_week(earlier: Int, later: Int) -> Bool {
  week_starts.any(start => on_or_before(later, start) <= earlier)
}

// Returns what "Tuesday", "this Tuesday", "next Tuesday" and so on may mean.
pub fn weekday_days(today: Day, weekday: Weekday, which: Which) -> List<Int> {
  claim result.size > 0 and every day in result { weekday_of(day) == weekday }
  claim if which is :last {
    every day in result { today - 14 < day < today }
  }

  // Some mean the first such day to come by "next Tuesday", and some the one in next week.
  claim if which is :next {
    every day: Day {
      if weekday_of(day) == weekday and day > today {
        monday = on_or_after(today + 1, :monday)
        sunday = on_or_after(today + 1, :sunday)
        if day <= today + 7 or monday <= day < monday + 7 or sunday <= day < sunday + 7 {
          result.has(day)
        }
      }
    }
  }

  coming = on_or_after(today + 1, weekday)
  gone = on_or_before(today - 1, weekday)
  match which {
    :plain | :this if weekday == weekday_of(today) => [today, coming]
    :this if may_share_week(gone, today) => [coming, gone]
    :plain | :this | :coming => [coming]
    :next => if may_share_week(today, coming) { [coming, coming + 7] } else { [coming] }
    :last => if may_share_week(gone, today) { [gone, gone - 7] } else { [gone] }
  }
}

// Returns the day for a week that starts on Monday, and for one that starts on Sunday.
fn in_week(today: Day, weekday: Weekday, weeks_ahead: Int) -> List<Int> {
  week_starts[..2].map(start => on_or_after(on_or_before(today, start) + 7 * weeks_ahead, weekday))
}

// Day 0 came three days after a Monday, and four after a Sunday.
spec fn are_in_one_week(one: Int, other: Int) -> Bool {
  (one + 3).floor_div(7) == (other + 3).floor_div(7)
    or (one + 4).floor_div(7) == (other + 4).floor_div(7)
}

// Returns the weekday in the week of `other`, unless it's before today.
fn in_week_of(other: Day, weekday: Weekday, today: Day) -> List<Int> {
  claim every day: Day {
    result.has(day) == (weekday_of(day) == weekday and day >= today and are_in_one_week(day, other))
  }

  in_week(other, weekday, 0).filter(day => day >= today and Day.of(day) is not none)
}

// Marks each day that isn't the stated weekday. Either the date or the weekday may be the slip, so
// the nearest day that has the weekday is added for each of those.
pub fn with_weekday(candidates: [Day], stated: Weekday?) -> List<DayMeaning> {
  claim every day in candidates { result.any(meaning => meaning.day == day) }
  claim every meaning in result { meaning.is_checked_against(stated) }

  weekday = stated else return candidates.map(day => DayMeaning { day })
  var all = candidates.map(day => day)
  all.append(candidates.filter_map(day => {
    if weekday_of(day) == weekday { none } else { Day.of(on_or_after(day - 3, weekday)) }
  }))

  all.map(day => DayMeaning {
    day,
    contradiction: if weekday_of(day) == weekday {
      none
    } else {
      Contradiction { day, stated: weekday }
    },
  })
}

fn shifted(day: Day, shift: Shift, party: Party) -> Int {
  require not party.place.workdays.is_empty()

  match shift {
    :days(count) => day + count
    :workdays(count) => {
      var at: Int = day
      for _ in 0..count.abs() { at = party.next_workday(at, is_back: count < 0) }
      at
    }
  }
}
