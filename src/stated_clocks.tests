// A clock that's stated for the whole letter, as in "All times are Mountain".
import ./editing {
  are_alike, meanings_in, not_denver_hours, not_tel_aviv_hours, pick, rewritten, shown,
}
import ./wordings { clock_names, days, times }

const monday_at_ten =
  "Tel Aviv Mon 11 Jan 2027 10:00 am UTC+2 | Denver Mon 11 Jan 2027 1:00 am UTC-7"
    + not_denver_hours

test "the clock that's stated for the letter is offered beside the writer's" {
  body = "All times are Mountain. How about Monday at 10 am?"
  expect shown(body) == [
    monday_at_ten,
    "Tel Aviv Mon 11 Jan 2027 7:00 pm UTC+2 | Denver Mon 11 Jan 2027 10:00 am UTC-7"
      + " | Read as Denver time."
      + not_tel_aviv_hours,
  ]
  expect rewritten(body) == body

  chosen = rewritten(body, choice: 1)
  expect chosen
    == "All times are Mountain. How about Monday 11 January 2027 at 7:00 pm Tel Aviv time "
      + "(Monday 11 January 2027 at 10:00 am Denver time)?"
  expect shown(chosen).size == 1
}

test "a stated clock reaches earlier paragraphs, and only the times that name none" {
  body = "Is Monday at 10 am good? Or Tuesday at 4 pm my time?\n\nAll times are Eastern."
  expect shown(body) == [
    monday_at_ten,
    "Tel Aviv Mon 11 Jan 2027 5:00 pm UTC+2 | Denver Mon 11 Jan 2027 8:00 am UTC-7"
      + " | Read as New York time.",
  ]

  tuesday = "Tel Aviv Tue 12 Jan 2027 4:00 pm UTC+2 | Denver Tue 12 Jan 2027 7:00 am UTC-7"
    + not_denver_hours
  expect shown(body, 1) == [tuesday]

  unknown = body.replace("Eastern", "Lisbon time")
  expect shown(unknown)
    == ["{monday_at_ten} | Lisbon time isn't in the table, so this wasn't read on its clock."]
  expect shown(unknown, 1) == [tuesday]
}

const statements: List<Str> = [
  "All times are #.",
  "All times #.",
  "(all times: #)",
  "Note that the times are in #, as usual.",
  "The times below are #!",
  "Times above use #.",
  "I've used # for all times.",
]

test "a time means what it would with no clock, and with each stated clock written beside it" (
  drawn: (u8, u8),
  wordings: List<(u8, u8, Bool)>,
) {
  time = "{pick(days, drawn.0)} {pick(times, drawn.1)}"
  var body = "How about {time}? Or 1 June at noon London time?", expected = meanings_in(body)
  named = meanings_in(body, 1)
  for (statement, name, is_above) in wordings.first_items(2) {
    clock = pick(clock_names, name)
    sentence = pick(statements, statement).replace("#", clock)
    body = if is_above { "{sentence}\n\n{body}" } else { "{body}\n\n{sentence}" }
    expected.append(meanings_in("{time} {clock}"))
  }

  expect are_alike(meanings_in(body), expected)
  expect meanings_in(body, 1) == named
}

test "however a clock that isn't in the table is stated, a time says so" (drawn: (u8, u8, u8, u8)) {
  clock = pick(["Lisbon time", "HKT", "Buenos Aires time", "their time"], drawn.0)
  time = "{pick(days, drawn.1)} {pick(times, drawn.2)}"
  all = meanings_in("{time}. {pick(statements, drawn.3).replace("#", clock)}")
  expect all.map(meaning => meaning.when) == meanings_in(time).map(meaning => meaning.when)
  expect all.all(meaning => meaning.warnings.has(:unknown_place(clock)))
}

// Returns the clocks that a time is offered on beside the writer's, and any that aren't known.
fn clocks_offered(sentence: Str) -> Text {
  all = meanings_in("How about 12 January at 10 am?\n\n{sentence}")
  unknown = all[0].warnings.filter_map(each => {
    if each is :unknown_place(name) { "unknown {name}" } else { none }
  })

  (all[1..].filter_map(meaning => meaning.clock.map(clock => clock.title())) + unknown).join(", ")
}

test clocks_offered {
  "all times are mountain"                     => "Denver time"
  "ALL TIMES ARE MOUNTAIN TIME"                => "Denver time"
  "Use Denver time for all times."             => "Denver time"
  "All times are local."                       => "Denver time"
  "All times are -07:00."                      => "UTC-7"
  "All times are St. John's time."             => "St. John's time"
  "All times are Eastern or Lisbon time."      => "New York time, unknown Lisbon time"
  "All times are Atlantic unless I say not."   => "unknown Atlantic"
  "All times in Buenos Aires."                 => "unknown Buenos Aires"
  "Hong Kong time applies to the times above." => "unknown Hong Kong time"
  "All times are approximate. I'm in Denver."  => ""
  "All times are TBD, and NOT final."          => ""
  "The times are Monday, 10:00-11:00."         => ""
  "All times in January are taken."            => ""
  "At all times Dana is on call."              => ""
  "I've been to Denver three times."           => ""
}

test "a stated clock is offered if the word after a time may not be a clock" {
  expect meanings_in("All times are Eastern. On 12 January at 4 pm Denver will call.")
      .filter_map(meaning => meaning.clock.map(clock => clock.title()))
    == ["Denver time", "Tel Aviv time", "New York time"]
}

test "a stated clock leaves a day with no time alone" {
  expect shown("All times are {each("Mountain", "Lisbon time")}. Monday?") == shown("Monday?")
}
