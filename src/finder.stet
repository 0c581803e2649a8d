// Finds the phrases in a text, and what the words around each one may add to its meaning.
import ./following_days
import ./identifiers
import ./lending { Lender }
import ./lists
import ./meanings { Envelope }
import ./phrases { Phrase }
import ./places { Table }
import ./placing { Placed }
import ./sentences { DayInSentence, Sentence }
import ./statements { Stated }

// A phrase, with what the rest of the letter gives it.
pub data Found {
  placed: Placed,
  sentence: Frozen<Sentence>,
  days: List<DayInSentence>,   // The phrase's own day, or those that it may borrow.
  is_day_guessed: Bool,        // It has no day, and isn't listed with one, or only with a range.
  shared_times: List<Phrase>,  // Its day, with each time that it takes from its list.
  stated: Frozen<Stated>,
  starts_passage: Bool,  // It's first in its sentence, and no day or clock is passed across it.
}

pub fn Found.phrase(self) -> read Phrase { @placed.phrase }

// Returns the phrases in the order that they're written.
pub fn find(text: Str, table: Table, envelope: Envelope) -> List<Found> {
  (all, stated) = sentences.read_all(identifiers.tokenize(text, table), table, envelope)
  var found = List<Found>(), lender = Lender.new()
  for (phrases, sentence) in all {
    loans = lender.lend(phrases, sentence)
    shared_times = lists.shared_times(phrases)
    is_apart = not (stated.has_phrase or sentence.follows_abbreviation)
    first = found.size
    for index, placed in phrases {
      found.push(Found {
        placed,
        sentence,
        days: loans[index].days,
        is_day_guessed: loans[index].is_guess,
        shared_times: shared_times[index],
        stated,
        starts_passage: index == 0 and placed.phrase.day is not none and is_apart,
      })
    }

    following_days.add_to(edit found[first..], envelope)
  }

  found
}
