// Full stops that don't end a sentence.
import ./editing { after_keys, open, shown }
import ./key_codes { ctrl_g }
import ./letter

test "a title or a list's number doesn't hide the rest of its sentence" {
  both = shown("Tuesday at 5 pm") + shown("Tuesday at 5 pm Denver time")
  expect shown("In Denver time, can you meet Mr. Cohen on Tuesday at 5 pm?") == both
  expect shown("Pick a slot in your time, e.g. Tuesday at 5 pm.") == both

  list = "Options (Mountain time):\n1. Tuesday at 5 pm\n2. Wednesday at 5 pm"
  expect shown(list) == both and shown(list, 1).size == 2
  expect after_keys(open(list), ctrl_g).1.contains("Wrote out 0. Left for you: 2.")
  expect shown("We spoke to Dr. Levi on Monday.") == shown("11 January") + shown("4 January 2027")
  expect shown("We spoke to Levi. Call on Monday.") == shown("11 January")
}

// Each says something of the phrase that comes later in its sentence.
const openings: List<Str> = ["In Denver time", "We spoke", "Last week", "On 20 January we plan"]

test "what a sentence says reaches across each of those full stops" {
  inside =
    each("Mr.", "Mrs.", "Ms.", "Dr.", "Prof.", "MR.", "dr.", "e.g.", "(I.e.", "\n1.", "\n  12.")
  body = "{each(openings)}, {inside} {each("Levi, ", "")}Tuesday at 5 pm"
  expect shown(body, open(body).mentions().size - 1).size > 1
  expect outcomes(body) == outcomes(body.replace(".", ""))
}

fn outcomes(body: Str) -> List<letter.Outcome> { open(body).mentions().map(each => each.outcome) }

test "any other full stop still ends it" {
  end = each("Levi.", "room 1.", "200 ms.", "plan g.", "\n2027.", "Dr.\n\n", "Dr?", "\n1!")
  body = "{each(openings)}, {end} Tuesday at 5 pm"
  expect outcomes(body).last() == outcomes("Tuesday at 5 pm").last()
}

test "a title after a time isn't a place that ends its sentence" {
  expect shown("Tuesday at 5 pm Dr. Levi will call.") == shown("Tuesday at 5 pm")
}
