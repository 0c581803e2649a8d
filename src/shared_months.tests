// Days that are listed with a date and share its month, as in "January 11 or 12".
import ./calendar
import ./editing {
  are_alike, loose_numbers, meanings_in, open, phrases_in, pick, refusal, rewritten, shown,
}

test "a day that shares its month is a phrase of its own, and shares its time" {
  (body, phrases) = each(
    ("I'm free January 11 or 12 at 8 am.", ["January 11", "12 at 8 am"]),
    ("I'm free 11 or 12 January at 8 am.", ["11", "12 January at 8 am"]),
    ("I'm free on the 11th or 12th at 8 am.", ["the 11th", "12th at 8 am"]),
  )
  expect phrases_in(body) == phrases[..].map(words => "{words}")
  expect shown(body) == [
    "Tel Aviv Mon 11 Jan 2027 8:00 am UTC+2 | Denver Sun 10 Jan 2027 11:00 pm UTC-7"
      + " | Sunday is the weekend in Denver.",
    shown("11 January")[0],
  ]
  expect shown(body, 1)
    == ["Tel Aviv Tue 12 Jan 2027 8:00 am UTC+2 | Denver Mon 11 Jan 2027 11:00 pm UTC-7"]
}

test "a date is rewritten only after the day that's read through it" {
  body = "I'm free January 11 or 12 at 8 am."
  expect refusal(body, 0).contains(`"12 at 8 am"`)

  twelfth = "Tuesday 12 January 2027 at 8:00 am Tel Aviv time "
    + "(Monday 11 January 2027 at 11:00 pm Denver time)"
  settled = rewritten(body, 1)
  expect settled == "I'm free January 11 or {twelfth}."
  expect rewritten(settled, choice: meanings_in(settled).size - 1)
    == "I'm free Monday 11 January 2027 (any time) or {twelfth}."
}

test "each day of a longer list gets a day's warnings" {
  body = "I'm free January 11, 12 and 16."
  expect phrases_in(body) == ["January 11", "12", "16"]
  expect shown(body, 2)[0].ends_with(
    "3:00 pm | Saturday is the weekend in Tel Aviv. | Saturday is the weekend in Denver."
  )
}

test "a number that doesn't rise is flagged" {
  (body, phrase) = each(("I'm free January 30 or 2.", 1), ("I'm free 30 or 2 February.", 0))
  expect phrases_in(body).size == 2
  expect shown(body, phrase) == ["The days in this list don't rise. Give this one its month."]
  expect rewritten(body, each(0, 1), 0) == body
}

test "a count, or a number that only a comma joins, isn't a day" {
  body = each("We ship January 12 and 15 customers are waiting.", "It's in Room 4, 12 January.")
  expect phrases_in(body).size == 1 and shown(body) == shown("12 January")
}

// A list of days in one month. Each step is how far a day is from the one before.
data Listing { form: u8, month: u8, steps: Steps, joiners: (u8, u8), time: u8 }
type Steps = List<u8> where 2 <= it.size <= 4

// How the first day, a middle one and the last are written. N is the number and M the month.
const forms: List<(Str, Str, Str)> = [
  ("M N", "N", "N"),
  ("N", "N", "N M"),
  ("N M 2028", "N", "N"),
  ("N", "N", "N M 2028"),
  ("M Nth", "Nth", "Nth"),
  ("Nth", "Nth", "Nth of M"),
]

// Where a time may stand. # is the list.
const frames: List<Str> = [
  "I'm free #.",
  "Look at #.",
  "Is # good?",
  "Try # at 8 am.",
  "Try # at 4 pm your time.",
  "Try # in the evening.",
  "Try 8 am on #.",
  "Try # before 5.",
]

fn Listing.numbers(self) -> List<Int> {
  var day = 0
  @steps.map(step => {
    day += step % 7 + 1
    day
  })
}

fn Listing.month_name(self) -> Str { calendar.months[@month % 5 + 1] }

fn Listing.sentence(self, days: [Text]) -> Text {
  last = pick([" or ", " and ", ", or ", ", and "], @joiners.0) + days[days.size - 1]
  list = days[..days.size - 1].join(pick([", ", " or "], @joiners.1)) + last
  pick(frames, @time).replace("#", list)
}

// Returns the sentence with its month named once.
fn Listing.short(self) -> Text {
  (first, middle, last) = forms[@form % forms.size]
  numbers = @numbers()
  @sentence(List.filled_by(numbers.size, index => {
    form = if index == 0 { first } else if index == numbers.size - 1 { last } else { middle }
    form.replace("N", "{numbers[index]}").replace("M", @month_name())
  }))
}

// Returns the sentence with a month and a year for every day.
fn Listing.long(self) -> Text {
  year = if @short().contains("2028") { 2028 } else { 2027 }
  @sentence(@numbers().map(number => "{number} {@month_name()} {year}"))
}

test "a list that names its month once means what it would with a full date for each day" (
  listing: Listing,
) {
  (short, long) = (listing.short(), listing.long())
  expect phrases_in(short).size == listing.steps.size and loose_numbers(short).is_empty()
  for index in 0..listing.steps.size {
    expect are_alike(meanings_in(short, index), meanings_in(long, index))
  }
}

test "in any order, Ctrl-R settles every day of such a list, and strands none" (
  listing: Listing,
  start: u8,
  choice: u8,
) {
  var body = listing.short()
  size = listing.steps.size
  chosen = List.filled_by(size, index => {
    all = meanings_in(body, index)
    all[choice % all.size].when
  })

  // A phrase that's refused is tried again in the next round.
  var waiting = List.filled_by(size, index => (index + start) % size)
  for _ in 0..size {
    for index in copy waiting {
      at = meanings_in(body, index).find_where(each => each.when == chosen[index])
      after = rewritten(body, index, at else panic("a meaning was lost in {body}"))
      if after != body { waiting.retain(each => each != index) }
      body = after
      expect phrases_in(body).size == size and loose_numbers(body).is_empty()
    }
  }

  expect waiting.is_empty()
  expect open(body).mentions().map(each => each.meanings().map(meaning => meaning.when))
    == chosen.map(when => List.filled(1, when))
}
