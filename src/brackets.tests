// A time that's said again in brackets, as in "4 pm (7 am your time)".
import ./calendar { long_date, time_of_day }
import ./editing { are_alike, meanings_in, pick, shown }

test "a skipped time is flagged in brackets too" {
  expect shown("14 March at 11:30 am (2:30 am your time)")[0].contains("Denver skips this time")
}

test "the meaning that brackets add says that its day is a guess" {
  all = meanings_in("Call at 4 pm (8 am your time).")
  expect all.size == 2 and all.all(meaning => meaning.warnings.has(:day_guessed))
}

test "a time in brackets that agrees has the warnings that it would have outside them" (
  drawn: (u8, u8, u8),
  has_day: Bool,
) {
  day = pick(["14 March 2027", "28 March 2027", "1 July 2027", "7 November 2027"], drawn.0)
  time = pick(["at 1:30 am", "at 2:30 am", "at 11 pm"], drawn.1)
    + pick([" your time", " London time", " New York time", " EST", " CET"], drawn.2)
  for alone in meanings_in("{day} {time}") {
    :at(at) = alone.when else panic("not a time")
    first = "{long_date(at.writer.day)} at {time_of_day(at.writer.minute)} my time"
    expect are_alike(meanings_in("{first} ({if has_day { day } else { "" }} {time})"), [alone])
  }
}
