// An hour that isn't read, and stands just before a day that is.
import ./editing { after_keys, meanings_in, open, phrases_in, refusal, rewritten, written_out }
import ./key_codes { ctrl_g, ctrl_r, ctrl_t }

// Returns the body after Ctrl-G, and after each choice of Ctrl-R on each phrase.
fn every_rewrite(body: Str) -> List<Text> {
  var all: List<Text> = [written_out(body)]
  for index, mention in open(body).mentions() {
    for choice in 0..mention.meanings().size { all.push(rewritten(body, index, choice)) }
  }

  all
}

fn has_date_after(text: Str, hour: Str) -> Bool {
  spaced = text.replace("\n", " ")
  ["Thursday 7", "Friday 8", "Monday 11"].any(date => spaced.contains("{hour} {date} January 2027"))
}

test "no rewrite leaves a bare hour before its date" {
  body = each(
    "from 9 this morning until 5 this afternoon",
    "today from 9 to 7 tonight",
    "from 11 tonight to 3 tomorrow morning",
  )
  for text in every_rewrite(body) {
    expect not ["9", "5", "7", "11", "3"].any(hour => has_date_after(text, hour))
  }
}

test "an hour is read with its day, or else that day isn't rewritten" {
  hour = each("9", "nine", "9.30", "21", "half nine", "nine thirty", "0900")
  day = each("tonight", "this morning", "tomorrow", "Monday evening", "January 11")
  for lead in ["from ", "until ", "to ", "between ", "at 8 am or ", "from 8-", "by ", "about "] {
    for space in [" ", "\n"] {
      for text in every_rewrite("Come {lead}{hour}{space}{day}.") {
        expect not has_date_after(text, hour)
      }
    }
  }
}

test "Ctrl-R and Ctrl-T say what the hour needs" {
  body = "Is 9 tomorrow morning good?"
  expect refusal(body, 0).contains("am or pm")
    and after_keys(open(body), ctrl_t).1.contains("an hour")
}

test "a number that's no hour holds nothing back" {
  before =
    each("We need 5 ", "up to 50 ", "to $5 ", "Room 4\n", "1. ", "to 5 on ", "to INV-2027-01-12 ")
  expect rewritten("{before}Monday") == "{before}Monday 11 January 2027"
  expect rewritten("Go up to 5 in 4 days") == "Go up to 5 on Monday 11 January 2027"
}

test "any number before a day with a part may be an hour, so a green phrase is left" {
  body = "Can we meet at gate 5 Tuesday morning?"
  expect phrases_in(body) == ["Tuesday morning"]
  expect meanings_in(body).map(meaning => meaning.warnings.size) == [0]

  reason = "Not rewritten, because an hour would be left behind. Give it its am or pm."
  (key, notice) =
    each((ctrl_r, reason), (ctrl_t, reason), (ctrl_g, "Wrote out 0. Left for you: 1."))
  (kept, screen) = after_keys(open(body), key)
  expect kept == body and screen.contains(notice)
}
