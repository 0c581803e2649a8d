// An hour that isn't read, and stands just before a day that is.
import ./editing { after_keys, open, refusal, rewritten }

// Returns the body after Ctrl-G, and after each choice of Ctrl-R on each phrase.
fn every_rewrite(body: Str) -> List<Text> {
  var all: List<Text> = [after_keys(open(body), "\x07").0]
  for index, mention in open(body).mentions() {
    for choice in 0..mention.meanings().size { all.push(rewritten(body, index, choice)) }
  }

  all
}

fn has_date_after(text: Str, hour: Str) -> Bool {
  spaced = text.replace("\n", " ")
  ["Thursday 7", "Friday 8", "Monday 11"].any(date => spaced.contains("{hour} {date} January 2027"))
}

test "no rewrite leaves a bare hour before its date" {
  body = each(
    "from 9 this morning until 5 this afternoon",
    "today from 9 to 7 tonight",
    "from 11 tonight to 3 tomorrow morning",
  )
  for text in every_rewrite(body) {
    expect not ["9", "5", "7", "11", "3"].any(hour => has_date_after(text, hour))
  }
}
