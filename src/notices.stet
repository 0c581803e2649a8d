// What the status line says after a key.
import io
import ./cards { title_of, trouble_text }
import ./clocks { Parties }
import ./leftovers { Leftover }
import ./letter { Mention }
import ./meanings { Meaning, Trouble }
import ./slots { Unfit }

pub const no_phrase = "There's no phrase to rewrite."
pub const bad_header = "Not rewritten. The header needs mending."
pub const changed_meaning = "Not rewritten, because the words around it would change its meaning."
pub const saved = "Saved."
pub const options_unused = "This letter already exists, so its own From: and To: lines apply."

const changed_reading = "That changed how another phrase is read, so check it too."

pub fn not_saved(reason: io.Error) -> Text { "Not saved: {reason}" }

pub fn flagged(trouble: Trouble) -> Text { "Not rewritten. {trouble_text(trouble)}" }

pub fn loss(other: Mention) -> Text {
  "Not rewritten. Settle \"{title_of(other)}\" first, or it would lose a meaning."
}

pub fn stranded(day: Mention) -> Text {
  "Not rewritten. Settle \"{title_of(day)}\" first, or give it its month."
}

pub table left_behind(leftover: Leftover) -> Str {
  :hour          => "Not rewritten, because an hour would be left behind. Give it its am or pm."
  :piece_of_date => "Not rewritten, because part of a date would be left behind. Give each day its month."
}

// `kept` is a word before the phrase that may no longer be true.
pub fn rewritten(changes_others: Bool, kept: Text?) -> Text {
  text = if changes_others {
    "Rewritten. {changed_reading}"
  } else {
    "Rewritten. Ctrl-Z undoes it."
  }

  if kept is some(word) { "{text} Check the \"{word}\" that was kept." } else { text }
}

pub fn tally(written: Size, left: Size, changes_others: Bool = false) -> Text {
  text = "Wrote out {written}. Left for you: {left}."
  if changes_others { "{text} {changed_reading}" } else { text }
}

pub table unfit(reason: Unfit) -> Str {
  :move   => "Not rewritten. Ctrl-T can't find a time for a move."
  :length => "Not rewritten. Ctrl-T can't find a time for a length of time."
}

pub fn no_slot(meaning: Meaning, has_gone_by: Bool, parties: Parties) -> Text {
  text = if has_gone_by {
    "That has gone by. It's before the letter's date."
  } else {
    "No time suits both of you. The header's hours can be widened."
  }

  is_uncovered = meaning.when is :whole_day(first) | :day_range(first, _)
    and cards.bounds_shown(first, parties) is none
  if is_uncovered { "{trouble_text(:not_covered)} {text}" } else { text }
}
