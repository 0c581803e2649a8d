import ./calendar
import ./places
import ./samples { thursday }

// Returns the meanings of the first phrase, written from Tel Aviv to Denver on Thursday 7 January.
fn meanings_of(text: Str) -> List<Meaning> {
  envelope = samples.envelope()
  of(finder.find(text, places.built_in(), envelope)[0], envelope)
}

fn for_reader(at: Conversion) -> Text {
  "{calendar.date_of(at.reader.day)} {calendar.time_of_day(at.reader.minute)}"
}

// Returns each meaning on Denver's clock, with its warnings.
fn meant(text: Str) -> List<Text> {
  meanings_of(text).map(meaning => {
    when = match meaning.when {
      :whole_day(whole) => "{calendar.date_of(whole.day)}"
      :day_range(first, last) => "{calendar.date_of(first.day)} to {calendar.date_of(last.day)}"
      :at(at) => for_reader(at)
      :stretch(start, end) => "{for_reader(start)} to {for_reader(end)}"
      :move(was, now) => "{for_reader(was)} moved to {for_reader(now)}"
    }

    ([when] + meaning.warnings.map(warning_name)).join(", ")
  })
}

fn warning_name(warning: Warning) -> Text {
  match warning {
    :contradiction(_) => "contradiction"
    :skipped(place, _) => "skipped in {place}"
    :repeated(place) => "repeated in {place}"
    :out_of_season(place, _) => "out of season in {place}"
    :weekend(place, _) => "weekend in {place}"
    :day_off(place, _) => "day off in {place}"
    :outside_hours(place) => "{place}'s hours"
    :partly_outside_hours(place) => "partly {place}'s hours"
    :unknown_place(name) => "unknown {name}"
    :day_guessed => "day guessed"
    :echo_differs => "echo differs"
  }
}

test "the spec's example" {
  expect meant("Can we talk next Tuesday at 4 pm?") == ["2027-01-12 7:00 am, Denver's hours"]
  expect meant("next Tuesday at 4 pm your time") == ["2027-01-12 4:00 pm, Tel Aviv's hours"]
}

test "the offsets are those of the day mentioned" {
  expect meant("16 March at 4 pm") == ["2027-03-16 8:00 am"]
  expect meant("30 March at 4 pm") == ["2027-03-30 7:00 am, Denver's hours"]
}

test "every combination of meanings is offered, and each only once" {
  expect meant("2/3 at 4") == [
    "2027-03-02 7:00 am, Denver's hours",
    "2027-03-01 7:00 pm, Tel Aviv's hours, Denver's hours",
    "2027-02-03 7:00 am, Denver's hours",
    "2027-02-02 7:00 pm, Tel Aviv's hours, Denver's hours",
  ]
  expect meant("Tuesday at 9 am MST") == ["2027-01-12 9:00 am, Tel Aviv's hours"]
  expect meant("2/2") == ["2027-02-02"]
  expect meant("Tuesday at 3 pm or 4 pm Denver time")
    == ["2027-01-12 6:00 am, Denver's hours", "2027-01-12 3:00 pm, Tel Aviv's hours"]
}

test "a weekend is by each one's own calendar and working week" {
  expect meant("Friday at 4 pm") == ["2027-01-08 7:00 am, weekend in Tel Aviv, Denver's hours"]
  expect meant("Monday at 8 am") == ["2027-01-10 11:00 pm, weekend in Denver, Denver's hours"]
  expect meant("today at 3 pm your time")
    == ["2027-01-07 3:00 pm, weekend in Tel Aviv, Tel Aviv's hours"]
  expect meant("Saturday") == ["2027-01-09, weekend in Tel Aviv, weekend in Denver"]
}

test "a stretch is on a weekend if any of it is" {
  expect meant("today from 11 pm to midnight")
    == ["2027-01-07 2:00 pm to 2027-01-07 3:00 pm, Tel Aviv's hours"]
  expect meant("today from 11 pm to 1 am")
    == ["2027-01-07 2:00 pm to 2027-01-07 4:00 pm, weekend in Tel Aviv, Tel Aviv's hours"]
}

test "a stretch is on a weekend that neither of its ends is on" {
  (change, text, others, hours) = each(
    // That Sunday has only 23 hours.
    (
      "2027-03-14T02:00Z +01:00",
      "13 March from 11:45 pm to 11:15 pm UTC",
      List<Warning>(),
      Warning.partly_outside_hours("Isle"),
    ),

    // Monday has begun when the clock goes back to Sunday.
    (
      "2027-03-15T00:30Z -01:00",
      "15 March from 00:15 to 01:15 UTC",
      [:repeated("Isle")],
      :outside_hours("Isle"),
    ),
  )
  place = samples.supplied("works Mon Tue Wed Thu Fri Sat\noffset +00:00\nchange {change}")
  envelope = Envelope { parties: Parties { writer: place, reader: place }, today: thursday }
  [only] = of(finder.find(text, places.built_in(), envelope)[0], envelope) else panic("not one")
  sunday = calendar.day_of(2027, 3, 14) else panic("no day")
  expect only.warnings == others + [:weekend("Isle", sunday), hours]
}

test "a contradiction is offered by its date and by its weekday" {
  expect meant("Tuesday 13 January at 4 pm")
    == ["2027-01-13 7:00 am, contradiction, Denver's hours", "2027-01-12 7:00 am, Denver's hours"]
}

test "a skipped or repeated time is flagged on either clock" {
  expect meant("14 March at 2:30 am your time") == [
    "2027-03-14 3:30 am, skipped in Denver, weekend in Denver, Denver's hours",
    "2027-03-14 1:30 am, skipped in Denver, weekend in Denver, Denver's hours",
  ]
  expect meant("31 October 2027 at 1:30 am") == [
    "2027-10-30 4:30 pm, repeated in Tel Aviv, weekend in Denver, Tel Aviv's hours",
    "2027-10-30 5:30 pm, repeated in Tel Aviv, weekend in Denver, Tel Aviv's hours",
  ]
  expect meant("7 November 2027 at 9:30 am")
    == ["2027-11-07 1:30 am, repeated in Denver, weekend in Denver, Denver's hours"]
}

test "each end of a stretch has its own offset" {
  expect meant("14 March from 10 am to noon")
    == ["2027-03-14 1:00 am to 2027-03-14 4:00 am, weekend in Denver, Denver's hours"]
}

test "what can't be worked out isn't guessed" {
  expect meant("1 June 2040 at 4 pm") fails :not_covered
  expect meant("4 pm Lisbon time") fails :unknown_clock("Lisbon time")
  expect meant("31 April at noon") fails :not_in_calendar
  expect meant(each("every Tuesday at 4 pm", "4 pm or so, every Tuesday")) fails :vague
  expect meant("today at 4 pm in Lisbon") == ["2027-01-07 7:00 am, Denver's hours, unknown Lisbon"]
}

test "a time in brackets is checked against the phrase" {
  expect meant("Tuesday at 4 pm (7 am your time)") == ["2027-01-12 7:00 am, Denver's hours"]
  expect meant("Tuesday at 8 am (11 pm your time)") == ["2027-01-11 11:00 pm, Denver's hours"]
  expect meant("16 March at 4 pm (7 am your time)")
    == ["2027-03-16 8:00 am, echo differs", "2027-03-16 7:00 am, Denver's hours"]
  expect meant("Tuesday at 4 (7 am your time)") == [
    "2027-01-12 7:00 am, Denver's hours",
    "2027-01-11 7:00 pm, Tel Aviv's hours, Denver's hours, echo differs",
  ]
  expect meant("Tuesday at 4 pm (Tuesday 13 January at 7 am Denver time)")
    == ["2027-01-12 7:00 am, Denver's hours, contradiction"]
}

test "a weekday is checked against its date across the time between them" {
  text =
    each("Tuesday at 4 pm on the 13th", "Tuesday 4pm, 13 January", "13 January at 4 pm (Tuesday)")
  expect meant(text)
    == ["2027-01-13 7:00 am, contradiction, Denver's hours", "2027-01-12 7:00 am, Denver's hours"]
}

test "a bare hour before a day is a time after a word such as by" {
  expect meant("It's due by 5 on Tuesday.")
    == ["2027-01-12 8:00 am", "2027-01-11 8:00 pm, Tel Aviv's hours, Denver's hours"]
}

test "a month or a year elsewhere in the sentence is offered too" {
  expect meant(each("the 12th or 15th of April", "In April, on the 12th"))
    == ["2027-01-12", "2027-04-12"]
  expect meant("Next month, on the 9th")[1] == "2027-02-09"
  expect meant(each("In 2028 we meet on 12 January", "Next year, on 12 January"))
    == ["2027-01-12", "2028-01-12"]
  expect meant("May I call on the 12th?") == ["2027-01-12"]
}

test "a sentence about the past offers the day that's gone" {
  expect meant(each("We spoke on Monday.", "Thanks for the call on Monday."))
    == ["2027-01-11", "2027-01-04"]
}

test "a time with no day says that its date is a guess" {
  expect meant("4 pm on Christmas Day") == ["2027-01-07 7:00 am, Denver's hours, day guessed"]
  expect meant("4 pm or 5 pm today") == ["2027-01-07 7:00 am, Denver's hours"]
}

test "the words after a time may put it on another clock" {
  expect meant("Tuesday at 4 pm for you")
    == ["2027-01-12 7:00 am, Denver's hours", "2027-01-12 4:00 pm, Tel Aviv's hours"]
  expect meant("Tuesday at 4 pm Lisbon.") == ["2027-01-12 7:00 am, Denver's hours, unknown Lisbon"]
  expect meant(each("Tuesday at 4 pm\nThanks,", "TUESDAY AT 4 PM BUT NOT LATER"))
    == ["2027-01-12 7:00 am, Denver's hours"]
}

test "the other ways to write a range" {
  text = each(
    "Jan. 12th-14th, 2027",
    "the 12th to the 14th of January",
    "Tuesday 12 - Thursday 14 January",
    "next Tuesday, January 12-14",
    "from 12 to 14 January",
    "January 12 to 14 looks good",
    "January 12-14 may work",
    "January 12-14\nFebruary 16-18",
  )
  expect meant(text) == ["2027-01-12 to 2027-01-14"]
}

test "both ends of a range are in one year" {
  expect meant("5-10 January")
    == ["2027-01-05 to 2027-01-10, weekend in Denver", "2028-01-05 to 2028-01-10"]
  expect meant("Tuesday 5-7 January") == ["2027-01-05 to 2027-01-07"]
  expect meant(each("January 12-13 next year", "In 2028, 12-13 January")).last()
    == "2028-01-12 to 2028-01-13"
  expect meant("28-29 February") == ["2028-02-28 to 2028-02-29"]
  expect meant(each("28-29 February 2027", "April 29-31")) fails :not_in_calendar
}

test "a weekday at either end of a range is checked" {
  expect meant("Monday 12-14 January")
    == ["2027-01-12 to 2027-01-14, contradiction", "2027-01-11 to 2027-01-14"]
  expect meant("Tuesday 12 to Wednesday 14 January")
    == ["2027-01-12 to 2027-01-14, contradiction", "2027-01-12 to 2027-01-13"]
}

test "a range is flagged wherever its time of day is" {
  text = each(
    "4 pm on January 12-14",
    "January 12-14 10 pm",
    "January 12-14 - 4 pm",
    "January 12 to 14, 2-4 pm",
    "January 5-8 in the evening",
    "12-14 January from 9 to 5",
    "12-14 January your time at 4 pm",
  )
  expect meant(text) fails :range_with_time
  expect meant("the day after January 12-14") fails :vague
}

test "a number beside a date isn't always another day" {
  text = each(
    "January 12 to 15 customers",
    "January 12 - 30-minute call",
    "January 12 to the 13th floor",
    "January 12 to 14 February",
    "January 12 to 4 pm",
    "January 12 - 9 to 5",
    "January 12\n- 14",
    "Option 1 - Tuesday 12 January",
  )
  expect meant(text) == ["2027-01-12"]
  expect meant("February 1 - 4-6 pm") == meant("1 February from 4 pm to 6 pm")
  expect meant("from 2 to 4 March 2") == meant("2 March from 2 to 4")
}
