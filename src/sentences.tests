// Whole letters, as the writer sees and rewrites them. Each is from Tel Aviv to Denver, and is
// dated Thursday 7 January 2027.
import ./app { App }
import ./cards
import ./places

const header = "From: Tel Aviv\nTo: Denver\nDate: 2027-01-07\n\n"

fn open(body: Str) -> App { App.new("letter.txt", header + body, places.built_in()) }

// Returns each meaning of one phrase as it's shown, or else why it has none.
fn shown(body: Str, phrase: Size = 0) -> List<Text> {
  app = open(body)
  :read(envelope, mentions) = app.reading.value else panic("not read")
  match mentions[phrase].outcome {
    :trouble(trouble) => [cards.trouble_text(trouble)]
    :meanings(all) => all.map(meaning => {
      cards.meaning_lines(meaning, "", envelope.parties)
        .map(line => line.runs[0].text.words().list().join(" "))
        .join(" | ")
    })
  }
}

// Returns the body after Ctrl-R on one phrase, with `choice` as the answer if it asks.
fn rewritten(body: Str, phrase: Size = 0, choice: Size? = none) -> Text {
  var app = open(body)
  mention = copy app.mentions()[phrase]
  app.editor.set_cursor(mention.start)
  app.rewrite()
  if app.mode is :choosing(_) and choice is some(index) and mention.outcome is :meanings(all) {
    app.rewrite_as(all[index].when)
  }

  app.editor.text().trim_prefix(header)
}

const monday_at_ten =
  "Tel Aviv Mon 11 Jan 2027 10:00 am UTC+2 | Denver Mon 11 Jan 2027 1:00 am UTC-7"

test "the clock that's stated for the letter is offered beside the writer's" {
  body = "All times are Mountain. How about Monday at 10 am?"
  expect shown(body) == [
    monday_at_ten,
    "Tel Aviv Mon 11 Jan 2027 7:00 pm UTC+2 | Denver Mon 11 Jan 2027 10:00 am UTC-7"
      + " | Read as Denver time.",
  ]
  expect rewritten(body) == body

  chosen = rewritten(body, choice: 1)
  expect chosen
    == "All times are Mountain. How about Monday 11 January 2027 at 7:00 pm Tel Aviv time "
      + "(Monday 11 January 2027 at 10:00 am Denver time)?"
  expect shown(chosen).size == 1
}

test "a stated clock reaches earlier paragraphs, and only the times that name none" {
  body = "Is Monday at 10 am good? Or Tuesday at 4 pm my time?\n\nAll times are Eastern."
  expect shown(body) == [
    monday_at_ten,
    "Tel Aviv Mon 11 Jan 2027 5:00 pm UTC+2 | Denver Mon 11 Jan 2027 8:00 am UTC-7"
      + " | Read as New York time.",
  ]

  tuesday = "Tel Aviv Tue 12 Jan 2027 4:00 pm UTC+2 | Denver Tue 12 Jan 2027 7:00 am UTC-7"
  expect shown(body, 1) == [tuesday]

  unknown = body.replace("Eastern", "Lisbon time")
  expect shown(unknown)
    == ["{monday_at_ten} | Lisbon time isn't in the table, so this wasn't read on its clock."]
  expect shown(unknown, 1) == [tuesday]
}
