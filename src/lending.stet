// The days that a time with no day may borrow from the phrases around it.
import ./days { WrittenDay }
import ./placing { Placed }
import ./sentences { DayInSentence, Sentence }

// A phrase's own day, or those that it may borrow. They're a guess unless it's listed with a day
// that isn't a range.
pub data Loan { days: List<DayInSentence>, is_guess: Bool }

// Goes through a letter's sentences in order, and remembers the last day that was mentioned.
pub type Lender { last_days: List<DayInSentence> }

pub fn Lender.new() -> Lender { Lender { last_days: [] } }

// Returns a loan for each of the next sentence's phrases.
pub fn Lender.lend(edit self, phrases: [Placed], sentence: Frozen<Sentence>) -> List<Loan> {
  // A date in brackets doesn't reach beyond its sentence.
  @last_days.truncate(1)
  next_with_day = next_with_days(phrases)
  var loans = List<Loan>(), last_run: Int? = none
  for index, each in phrases {
    if each.phrase.day is some(day) {
      (@last_days, last_run) = (both_days(each, sentence), each.run)
      loans.push(Loan { days: [DayInSentence { day, sentence }], is_guess: day.base is :range(_) })
    } else {
      next: read Placed? = phrases.get(next_with_day[index])
      loans.push(@borrow(each, next, sentence, is_last_listed: last_run == each.run))
    }
  }

  loans
}

// A time with no day takes one that it's listed with. Failing that, it may be on the last day
// mentioned, on the next one in its sentence, or on the letter's own.
fn Lender.borrow(
  self,
  time: Placed,
  next: read Placed?,
  sentence: Frozen<Sentence>,
  is_last_listed: Bool,
) -> Loan {
  is_next_listed = next?.run == time.run
  is_alone = not (is_last_listed or is_next_listed)
  var found = List<DayInSentence>()
  if is_last_listed or is_alone { found.extend(@last_days) }
  if next is some(later) and (is_next_listed or is_alone) {
    found.append(both_days(later, sentence))
  }

  found.append(found.filter_map(taken => taken.start_of_length()))
  if is_alone {
    found.push(DayInSentence { day: WrittenDay { base: :from_today(0) }, sentence })
  }

  Loan { is_guess: is_alone or found.any(taken => taken.day.base is :range(_)), days: found }
}

fn both_days(placed: Placed, sentence: Frozen<Sentence>) -> List<DayInSentence> {
  placed.written_days().map(day => DayInSentence { day, sentence })
}

// Returns, for each phrase, the position of the first one from there on that has a day. If there's
// none, it's the position after the last.
fn next_with_days(phrases: [Placed]) -> List<Size> {
  var positions = List<Size>(), next = phrases.size
  for index, each in reverse phrases {
    if each.phrase.day is not none { next = index }
    positions.push(next)
  }

  positions.reversed()
}
