// Days that are listed with a date and share its month, as in "January 11 or 12".
import ./calendar
import ./editing {
  are_alike, loose_numbers, meanings_in, not_denver_hours, open, phrases_in, pick, refusal,
  rewritten, shown,
}

test "a day that shares its month is a phrase of its own, and shares its time" {
  (body, phrases) = each(
    ("I'm free January 11 or 12 at 8 am.", ["January 11", "12 at 8 am"]),
    ("I'm free 11 or 12 January at 8 am.", ["11", "12 January at 8 am"]),
    ("I'm free on the 11th or 12th at 8 am.", ["the 11th", "12th at 8 am"]),
  )
  expect phrases_in(body) == phrases[..].map(words => "{words}")
  expect shown(body) == [
    "Tel Aviv Mon 11 Jan 2027 8:00 am UTC+2 | Denver Sun 10 Jan 2027 11:00 pm UTC-7"
      + " | Sunday is the weekend in Denver."
      + not_denver_hours,
    shown("11 January")[0],
  ]
  expect shown(body, 1) == [
    "Tel Aviv Tue 12 Jan 2027 8:00 am UTC+2 | Denver Mon 11 Jan 2027 11:00 pm UTC-7"
      + not_denver_hours,
  ]
}

test "a date is rewritten only after the day that's read through it" {
  body = "I'm free January 11 or 12 at 8 am."
  expect refusal(body, 0).contains(`"12 at 8 am"`)

  twelfth = "Tuesday 12 January 2027 at 8:00 am Tel Aviv time "
    + "(Monday 11 January 2027 at 11:00 pm Denver time)"
  settled = rewritten(body, 1)
  expect settled == "I'm free January 11 or {twelfth}."
  expect rewritten(settled, choice: meanings_in(settled).size - 1)
    == "I'm free Monday 11 January 2027 (any time) or {twelfth}."
}

test "each day of a longer list gets a day's warnings" {
  body = "I'm free January 11, 12 and 16."
  expect phrases_in(body) == ["January 11", "12", "16"]
  expect shown(body, 2)[0].ends_with(
    "3:00 pm | Saturday is the weekend in Tel Aviv. | Saturday is the weekend in Denver."
  )
}

test "a number that doesn't rise is flagged" {
  (body, phrase) = each(("I'm free January 30 or 2.", 1), ("I'm free 30 or 2 February.", 0))
  expect phrases_in(body).size == 2
  expect shown(body, phrase) == ["The days in this list don't rise. Give this one its month."]
  expect rewritten(body, each(0, 1), 0) == body
}

test "a count, or a number that only a comma joins, isn't a day" {
  body = each("We ship January 12 and 15 customers are waiting.", "It's in Room 4, 12 January.")
  expect phrases_in(body).size == 1 and shown(body) == shown("12 January")
}

// A list of days in one month. Each step is how far a day is from the one before.
data Listing { form: u8, month: u8, steps: Steps, joiners: (u8, u8), time: u8 }
type Steps = List<u8> where 2 <= it.size <= 4

// How the first day, a middle one and the last are written. N is the number and M the month.
const forms: List<(Str, Str, Str)> = [
  ("M N", "N", "N"),
  ("N", "N", "N M"),
  ("N M 2028", "N", "N"),
  ("N", "N", "N M 2028"),
  ("M Nth", "Nth", "Nth"),
  ("Nth", "Nth", "Nth of M"),
]

// Where a time may stand. # is the list.
const frames: List<Str> = [
  "I'm free #.",
  "Look at #.",
  "Is # good?",
  "Try # at 8 am.",
  "Try # at 4 pm your time.",
  "Try # in the evening.",
  "Try 8 am on #.",
  "Try # before 5.",
]

fn Listing.numbers(self) -> List<Int> {
  var day = 0
  @steps.map(step => {
    day += step % 7 + 1
    day
  })
}

fn Listing.month_name(self) -> Str { calendar.months[@month % 5 + 1] }

fn Listing.sentence(self, days: [Text]) -> Text {
  last = pick([" or ", " and ", ", or ", ", and "], @joiners.0) + days[days.size - 1]
  list = days[..days.size - 1].join(pick([", ", " or "], @joiners.1)) + last
  pick(frames, @time).replace("#", list)
}

// Returns the sentence with its month named once.
fn Listing.short(self) -> Text {
  (first, middle, last) = forms[@form % forms.size]
  numbers = @numbers()
  @sentence(List.filled_by(numbers.size, index => {
    form = if index == 0 { first } else if index == numbers.size - 1 { last } else { middle }
    form.replace("N", "{numbers[index]}").replace("M", @month_name())
  }))
}

// Returns the sentence with a month and a year for every day.
fn Listing.long(self) -> Text {
  year = if @short().contains("2028") { 2028 } else { 2027 }
  @sentence(@numbers().map(number => "{number} {@month_name()} {year}"))
}

test "a list that names its month once means what it would with a full date for each day" (
  listing: Listing,
) {
  (short, long) = (listing.short(), listing.long())
  expect phrases_in(short).size == listing.steps.size and loose_numbers(short).is_empty()
  for index in 0..listing.steps.size {
    expect are_alike(meanings_in(short, index), meanings_in(long, index))
  }
}

test "a number isn't stranded, even if its time would keep its meaning without it" {
  body = "Try 8 am on 1, 2 or 3 February 2028."
  var app = open(body)
  editing.press_rewrite(edit app, 1, 0)
  expect not app.has_unsaved_work() and app.notice.contains(`Settle "8 am on 1" first`)
}

test "in any order, Ctrl-R settles every day of such a list, and strands none" (
  listing: Listing,
  start: u8,
  choice: u8,
) {
  expect_settled(listing, start, choice)
}

// A drawn run seldom has this wording, and chooses am for one day and pm for another.
test "so it does when one day's choice rules out another's" {
  listing = Listing { form: 0, month: 0, steps: [0, 0], joiners: (0, 0), time: 7 }
  expect listing.short() == "Try February 1 or 2 before 5."
  expect_settled(listing, each(0, 1), each(0..6))
}

// Rewrites each day in turn from `start`, and checks that it ends with just the meaning chosen.
fn expect_settled(listing: Listing, start: Size, choice: Size) {
  var body = listing.short()
  size = listing.steps.size
  var chosen = List.filled_by(size, index => {
    all = meanings_in(body, index)
    all[choice % all.size].when
  })

  // A phrase that's refused is tried again in the next round.
  var waiting = List.filled_by(size, index => (index + start) % size)
  for _ in 0..size {
    for index in copy waiting {
      all = meanings_in(body, index)
      at = all.find_where(each => each.when == chosen[index]) else {
        // Choosing 5 am for one day rules out 5 pm for the rest, which leaves the whole day.
        expect listing.short().contains("before 5")
        all.size - 1
      }

      chosen[index] = all[at].when
      after = rewritten(body, index, at)
      if after != body { waiting.retain(each => each != index) }
      body = after
      expect phrases_in(body).size == size and loose_numbers(body).is_empty()
    }
  }

  expect waiting.is_empty()
  expect open(body).mentions().map(each => each.meanings().map(meaning => meaning.when))
    == chosen.map(when => List.filled(1, when))
}

// Returns each phrase with the dates that it's offered on, and with a ! where it's flagged.
fn days_read(body: Str) -> Text {
  open(body)
    .mentions()
    .map(mention => {
      var dates = List<Text>()
      for meaning in mention.meanings() {
        date = calendar.date_of(match meaning.when {
          :whole_day(whole) | :day_range(whole, _) => whole.day
          :at(at) | :stretch(at, _) | :move(at, _) => at.writer.day
        })

        year = if date.year == 2027 { "" } else { "/{date.year}" }
        is_wrong = meaning.warnings.any(warning => warning is :contradiction(_))
        dates.push_unique("{date.month}/{date.day}{year}{if is_wrong { "!" } else { "" }}")
      }

      "{mention.words}: {if dates.is_empty() { "!" } else { dates.join(" ") }}"
    })
    .join("; ")
}

test "a number takes the month and year of each meaning of its date" {
  (body, read) = each(
    ("January 5 or 12", "January 5: 1/5 1/5/2028; 12: 1/12 1/12/2028"),
    ("5 or 12 January", "5: 1/5; 12 January: 1/12"),
    ("February 28 or 29", "February 28: 2/28; 29: !"),
    ("March 11 or 12, 2028", "March 11: 3/11 3/11/2028; 12, 2028: 3/12/2028"),
    ("1/12 or 14", "1/12: 12/1/2026 12/1 1/12; 14: 12/14/2026 12/14 1/14"),
    ("January 12-14 or 16", "January 12-14: 1/12; 16: 1/16"),
    ("between 12 and 14 January", "12: 1/12; 14 January: 1/14"),
    ("10, 11 or 12 of January", "10: 1/10; 11: 1/11; 12 of January: 1/12"),
    ("January 11 (or maybe 12)", "January 11: 1/11; 12: 1/12"),
    ("January 11, 12 or Friday", "January 11: 1/11; 12: 1/12; Friday: 1/8 1/15"),
    ("January 11 or 12 perhaps", "January 11: 1/11; 12: 1/12"),
    ("January 11 or 12 may work", "January 11: 1/11; 12: 1/12"),
  )
  expect days_read(body) == read
}

test "a number between two dates takes each one that it rises with" {
  (body, read) = each(
    ("January 11, 12 or 13 February", "January 11: 1/11; 12: 1/12 2/12; 13 February: 2/13"),
    ("January 11 or 12, or February 3 or 4", "January 11: 1/11; 12: 1/12; February 3: 2/3; 4: 2/4"),
    ("January 28, 30, 2 and 4", "January 28: 1/28; 30: 1/30; 2: !; 4: !"),
    ("28, 30, 2 and 4 February", "28: !; 30: !; 2: 2/2; 4 February: 2/4"),
    ("January 11 or 11", "January 11: 1/11; 11: !"),
  )
  expect days_read(body) == read
}

test "a number that's listed with the 11th is read as the 12th is" {
  (body, read) = each(
    ("the 30th or 2nd", "the 30th: 12/30/2026 1/30; 2nd: 1/2 2/2"),
    ("the 11th or 12th of next month", "the 11th: 1/11 2/11; 12th of next month: 2/12"),
    ("the 11th of next month or 12th", "the 11th of next month: 2/11; 12th: 2/12"),
    ("the 11th or 12th floor", "the 11th: 1/11"),
    ("11 March 2028 or the 12th", "11 March 2028: 3/11/2028; the 12th: 1/12 3/12 3/12/2028"),
  )
  expect days_read(body) == read
}

test "a number may have its own weekday, time or clock" {
  (body, read) = each(
    ("Monday 11 or Tuesday 12 January", "Monday 11: 1/11; Tuesday 12 January: 1/12"),
    ("Tuesday, 11 or 12 January", "Tuesday, 11: 1/11! 1/12; 12 January: 1/12"),
    ("January 11 or 12 (Wednesday)", "January 11: 1/11; 12 (Wednesday): 1/12! 1/13"),
    ("January 11 at 8 am or 12 at 9 am", "January 11 at 8 am: 1/11; 12 at 9 am: 1/12"),
    ("11 at 8 am or 12 January at 9 am", "11 at 8 am: 1/11; 12 January at 9 am: 1/12"),
    ("January 11 at 8 am or 12th", "January 11 at 8 am: 1/11; 12th: 1/12"),
    ("January 11 or 12 your time", "January 11: 1/11; 12 your time: 1/12"),
    ("January 11 or 12 at 3 or 4 pm", "January 11: 1/11; 12 at 3: 1/12; 4 pm: 1/12"),
  )
  expect days_read(body) == read
}

test "hours, counts and numbers outside a list aren't days" {
  (body, read) = each(
    ("January 11 at 3, 4 or 5", "January 11 at 3: 1/11"),
    ("March 2 at 4 pm or 5", "March 2 at 4 pm: 3/2"),
    ("Tuesday at 4 or 5, or 12 January", "Tuesday at 4: 1/12; 12 January: 1/12"),
    ("January 12 or 4 pm", "January 12: 1/12; 4 pm: 1/12"),
    ("January 12 and 2-4 pm", "January 12: 1/12; 2-4 pm: 1/12"),
    ("January 12, and 3 or 4 pm is best", "January 12: 1/12; 4 pm: 1/12 1/7"),
    ("3 or 4 pm on January 12", "4 pm on January 12: 1/12"),
    ("January 11 or after 5", "January 11: 1/11"),
    ("9 to 5 and January 12", "January 12: 1/12"),
    ("between 2 and 4, or January 12", "January 12: 1/12"),
    ("take a look at 4 or 5", "at 4: 1/7"),
    ("January 12 and 15 to 20 customers", "January 12: 1/12"),
    ("January 12 and 30-minute calls", "January 12: 1/12"),
    ("January 12 and 20% off", "January 12: 1/12"),
    ("January 12 and 3 of us will come", "January 12: 1/12"),
    ("January 11 or 32", "January 11: 1/11"),
    ("January 11, 12, 13", "January 11: 1/11"),
    ("Room 4, 12 January or 13 January", "12 January: 1/12; 13 January: 1/13"),
  )
  expect days_read(body) == read
}

test "Ctrl-R names the day to settle first" {
  (body, phrase, day) = each(
    ("January 11, 12 and 16", 0, "12"),
    ("11 or 12 January", 1, "11"),
    ("the 11th or 12th", 0, "12th"),
    ("January 30 or 2", 0, "2"),
    ("January 12-14 or 16", 0, "16"),
    ("10, 11, 12 or 16 January", 2, "10"),
    ("January 11 or 12 at 8 am London time", 0, "12 at 8 am London time"),
  )
  expect refusal(body, phrase) == "Not rewritten. Settle \"{day}\" first, or give it its month."
}

test "if two phrases each need the other, typing the month frees them" {
  body = "January 11 or 12 from 8 am to 10 am"
  expect refusal(body, 0).ends_with("or give it its month.")
  expect refusal(body, 1).contains(`Settle "January 11" first`)

  typed = body.replace("12", "January 12")
  expect rewritten(typed, 0, 1) == typed.replace("January 11", "Monday 11 January 2027 (any time)")
}

test "a choice among several meanings doesn't strand a day either" {
  body = "11, 12 or 16 January at 8 am"
  expect rewritten(body, 1, each(0, 1)) == body
}

test "a date is rewritten if the day beside it has another to go by" {
  expect rewritten("January 11, 12 and Saturday 16 January 2027")
    == "Monday 11 January 2027, 12 and Saturday 16 January 2027"
  expect rewritten("11 January or the 12th") == "Monday 11 January 2027 or the 12th"
}

test "nor is a listed number rewritten, or a time, beside a day that wasn't read" {
  (body, phrase) = each(
    ("January 11 or 13-15", 1),
    ("January 11 or 12, 14", 1),
    ("10 & 11 or 12 January", 0),
    ("January 11 & 12 at 8 am", 1),
    ("January 11, 12th at 8 am", 1),
    ("January 12 through 14 at 4 pm", 1),
  )
  expect rewritten(body, phrase, 0) == body
}

test "a number that isn't a day doesn't stop those rewrites" {
  (body, phrase) = each(
    ("January 11 or 12 at 4 or 5", 1),
    ("January 11 or 12 and 15 customers", 1),
    ("January 11, in Room 12 at 8 am", 1),
  )
  expect rewritten(body, phrase, 0) != body
}
