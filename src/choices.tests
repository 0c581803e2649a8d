// What rewriting one choice does to the others.
import ./app { App }
import ./editing {
  not_denver_hours, not_tel_aviv_hours, open, pick, press_rewrite, refusal, rewritten, shown,
}
import ./meanings { When }

// Returns each meaning's time for the writer, as in "Wed 13 Jan 2027 10:00 am".
fn times_shown(body: Str, phrase: Size) -> List<Text> {
  shown(body, phrase).map(line => line.trim_prefix("Tel Aviv ").cut_text(" |").0.cut_text(" UTC").0)
}

test "a time that names no clock keeps both clocks of a rewritten phrase" {
  body = "Could we do Tuesday at 9 am your time, or Wednesday at 10 am?"

  // This opens the rewritten letter afresh, as if it had been saved.
  expect shown(each(body, rewritten(body)), 1) == [
    "Tel Aviv Wed 13 Jan 2027 10:00 am UTC+2 | Denver Wed 13 Jan 2027 1:00 am UTC-7"
      + not_denver_hours,
    "Tel Aviv Wed 13 Jan 2027 7:00 pm UTC+2 | Denver Wed 13 Jan 2027 10:00 am UTC-7"
      + " | Read as Denver time."
      + not_tel_aviv_hours,
  ]
  expect rewritten(body) != body
}

test "a listed day is offered at both times of a rewritten phrase, each on its own clock" {
  expect times_shown(rewritten("Could we do 4 pm your time on Tuesday or Wednesday?"), 1)
    == ["Wed 13 Jan 2027 1:00 am", "Thu 14 Jan 2027 1:00 am", "Wed 13 Jan 2027, the whole day"]
}

test "a time with no day is offered on both dates of a rewritten phrase" {
  expect times_shown(rewritten("Could we do Tuesday at 4 pm your time or 5 pm?"), 1) == [
    "Wed 13 Jan 2027 5:00 pm",
    "Thu 14 Jan 2027 2:00 am",
    "Tue 12 Jan 2027 5:00 pm",
    "Wed 13 Jan 2027 2:00 am",
  ]
}

test "a rewrite that would take away another phrase's meaning waits for that one" {
  body = "Could we do Tuesday at 9 am London time, or Wednesday at 10 am?"
  expect refusal(body, 0).contains(`"Wednesday at 10 am"`)

  wednesday = "Wednesday 13 January 2027 at noon Tel Aviv time "
    + "(Wednesday 13 January 2027 at 3:00 am Denver time)"
  tuesday = "Tuesday 12 January 2027 at 11:00 am Tel Aviv time "
    + "(Tuesday 12 January 2027 at 2:00 am Denver time)"
  settled = rewritten(body, 1, 1)
  expect settled == "Could we do Tuesday at 9 am London time, or {wednesday}?"
  expect rewritten(settled) == "Could we do {tuesday}, or {wednesday}?"
}

const days: List<Str> = [
  "Tuesday", "tomorrow", "17 January", "31 January", "14 March", "next Sunday",
]

const times: List<Str> = ["at 9 am", "at 4 pm", "at 1 am", "before 8 am", "from 2 pm to 4 pm"]
const our_clocks: List<Str> = ["", " your time", " my time"]
const joiners: List<Str> = [" or ", ", or ", " and "]

// A choice has a day, a time or both.
data Choice { joiner: u8, shape: u8, day: u8, time: u8, clock: u8 }
type Choices = List<Choice> where 2 <= it.size <= 3

// What the choices of a sentence are drawn from.
data Wording { days: [Str], times: [Str], clocks: [Str], joiners: [Str] }

fn sentence_of(choices: [Choice], wording: Wording) -> Text {
  var body = "Could we do "
  for index, choice in choices {
    if index > 0 { body.add(pick(wording.joiners, choice.joiner)) }
    day = pick(wording.days, choice.day)
    time = pick(wording.times, choice.time) + pick(wording.clocks, choice.clock)
    body.add(pick([day, time, "{day} {time}", "{time} on {day}"], choice.shape))
  }

  body + "?"
}

// Returns what each phrase from `from` up to `to` means.
fn meanings_of(app: App, from: Size, to: Size) -> List<List<(When, Text?)>> {
  app.mentions()[from..to].map(mention => match mention.outcome {
    :meanings(all) => all.map(meaning => (meaning.when, meaning.shared_link))
    :trouble(_) => []
  })
}

// Presses Ctrl-R on one phrase, and checks that every other phrase still has each of its meanings.
fn rewrite_and_compare(edit app: App, phrase: Size) {
  later = app.mentions().size - phrase - 1
  before = meanings_of(app, 0, phrase) + meanings_of(app, phrase + 1, app.mentions().size)
  press_rewrite(edit app, phrase, none)
  size = app.mentions().size
  after = meanings_of(app, 0, phrase) + meanings_of(app, size - later, size)
  for index, had in before { expect had.all(meaning => after[index].has(meaning)) }
}

test "rewriting a phrase that has one meaning never takes a meaning from another" (
  choices: Choices,
) {
  body = sentence_of(choices, Wording {
    days: days + ["2/3", "12-14 January", "the 20th"],
    times: times + ["at 4", "from 8 am to 10 am"],
    clocks: our_clocks + [" London time", " EST", " UTC+13"],
    joiners: joiners + ["? Or ", ", but not "],
  })

  for index, mention in open(body).mentions() {
    var app = open(body)
    rewrite_and_compare(edit app, index)

    // If it's refused, it names another phrase.
    if mention.outcome is :meanings([_]) and not app.has_unsaved_work() {
      expect app.mentions().any(other => {
        other.start != mention.start and app.notice.contains("\"{other.words}\"")
      })
    }
  }
}

// Refusing every rewrite would pass the test above.
test "on our own two clocks, any phrase of a list that has one meaning is rewritten" (
  choices: Choices,
) {
  // A time with no day that stands between two days may really be parted from one of them, when
  // "or at 9 am on Friday" becomes "or on Friday …". The test above covers that.
  if choices is [_, middle, _] and middle.shape % 4 == 1 { return }

  // A stretch is left out, since one that passes somebody's midnight is written as two phrases.
  body = sentence_of(choices, Wording { days, times: times[..4], clocks: our_clocks, joiners })
  for index, mention in open(body).mentions() {
    var app = open(body)
    rewrite_and_compare(edit app, index)
    expect app.has_unsaved_work() == (mention.outcome is :meanings([_]))
  }
}

test "a second time that's typed in brackets gives its clock and its time too" {
  expect times_shown("Tuesday at 4 pm (7 am your time), or Wednesday at 10 am", 1)
    == ["Wed 13 Jan 2027 10:00 am", "Wed 13 Jan 2027 7:00 pm"]

  body = "Monday or Tuesday before 8 am (11 pm your time)"
  expect times_shown(body, 0)[..2] == ["Mon 11 Jan 2027 8:00 am", "Tue 12 Jan 2027 8:00 am"]
  expect shown(body)[..2].all(each => each.contains(`Read as "before" that time.`))
}

test "two typed times in brackets don't put each other in doubt" {
  body = "Tuesday at 4 pm (7 am your time), or Wednesday at 10 am (1 am your time)"
  expect shown(body, each(0, 1)).size == 1
}

test "the half in brackets doesn't reach the next sentence" {
  expect times_shown(rewritten("Tuesday at 4 pm your time") + ". Or 5 pm?", 1)
    == ["Wed 13 Jan 2027 5:00 pm", "Thu 7 Jan 2027 5:00 pm"]
}

test "any phrase that would lose a meaning is named, wherever it is" {
  (body, phrase, other) = each(
    ("Tuesday at 4 pm your time? Or 5\npm?", 0, "5 pm"),
    ("Tuesday 8-10 am or Wednesday", 0, "Wednesday"),
    ("9 March or 30 March at 9 am UTC", 1, "9 March"),
    ("Call on 12-14 January (4 pm).", 0, "4 pm"),
    ("Monday at 10 am? The times are from Tuesday at 9 am EST.", 1, "Monday at 10 am"),
  )
  expect refusal(body, phrase)
    == "Not rewritten. Settle \"{other}\" first, or it would lose a meaning."
}
