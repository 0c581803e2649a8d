// A time that's said again in brackets, as in "4 pm (7 am your time)".
import ./editing { meanings_in, shown }

test "a skipped time is flagged in brackets too" {
  expect shown("14 March at 11:30 am (2:30 am your time)")[0].contains("Denver skips this time")
}

test "the meaning that brackets add says that its day is a guess" {
  all = meanings_in("Call at 4 pm (8 am your time).")
  expect all.size == 2 and all.all(meaning => meaning.warnings.has(:day_guessed))
}
