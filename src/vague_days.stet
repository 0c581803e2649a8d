// Wordings that name no day that can be worked out, and of which a part might be mistaken for the
// whole, as the tomorrow of "a month from tomorrow" might.
//
// A pattern's parts are separated by spaces, and a part's choices by bars. A part that ends in a
// question mark may be left out. The choices in capitals are explained in `accept_choice`.
import ./counts
import ./dates
import ./day_numbers
import ./days { WrittenDay }
import ./rates
import ./words { Words }

const patterns: List<Str> = [
  "every other WEEKDAY",
  "every|each WEEKDAY",
  "mondays|tuesdays|wednesdays|thursdays|fridays|saturdays|sundays",
  "the following|previous|same WEEKDAY",
  "the following|previous|next day",
  "the WEEKDAY after|before",
  "WEEKDAY in MONTH",
  "on a WEEKDAY",
  "WEEKDAY of the following|previous week",
  "WEEKDAY the week after",
  "first|second|third|fourth|last WEEKDAY of|in MONTH",
  "first|second|third|fourth|last WEEKDAY of|in the|this|next|each|every month",
  "week after next ,? on? WEEKDAY",
  "next|last month|year ,? on? PLAIN",
  "GOOD|black|cyber|easter WEEKDAY",
]

const longest_pattern = 6  // The tokens of "week after next, on Tuesday".

// These follow a count that `days` couldn't use.
const after_count: List<Str> = [
  "working|business|calendar? day|days from|after|before now|DAY",
  "week|weeks|fortnight from|after|before|on? now|DAY",
  "week|weeks|month|months|year|years and COUNT day|days|week|weeks from|after|before now|DAY",
  "week|weeks|month|months|year|years and COUNT day|days|week|weeks ago",
  "month|months|year|years ago today|tomorrow|WEEKDAY",
]

// Months and years are never counted.
const months_from: List<Str> = [
  "calendar|full|more|whole? month|months|year|years '? s? time? from|after|before",
  "month|months|year|years or so|COUNT from|after|before",
  "month|months|year|years and a half from|after|before",
  "month|months|year|years and COUNT day|days|week|weeks|month|months from|after|before",
]

const longest_months = 10  // Four numbers and their joiners, and then "of calendar months".

const days_with_parts: List<Str> = ["tonight", "last night", "this morning|afternoon|evening"]

const after_weekday: List<Str> = [
  "fortnight",
  "before last",
  "of|in? next|last month|year",
  "of MONTH|YEAR",
  "after|before DATE|christmas|easter|eid|passover|ramadan|thanksgiving",
  "the ORDINAL",
]

const ordinals = """
  first second third fourth fifth sixth seventh eighth ninth tenth eleventh twelfth thirteenth
  fourteenth fifteenth sixteenth seventeenth eighteenth nineteenth twentieth thirtieth
  """

// Moves past such a wording, if one starts here.
pub fn accept(edit words: Words) -> Bool {
  // This is tried at every word of the letter, so it first looks for the day that each pattern has.
  has_day = words.tokens[words.at..].first_items(longest_pattern).any(token => {
    token.text.contains("day") or dates.weekday_named(token) is not none
  })

  if has_day and accept_any(edit words, patterns) { return true }

  start = words.at
  if not rates.follows_frequency(words)
      and counts.accept(edit words)
      and accept_any(edit words, after_count) {
    return true
  }

  words.back_to(start)
  if accept_months_from(edit words) and accept_start_of_count(edit words) { return true }
  words.back_to(start)
  false
}

// Moves past a count of months or years, as far as its day. It may stop anywhere if it returns
// false.
pub fn accept_months_from(edit words: Words) -> Bool {
  // This is tried at every word of the letter, so it first looks for the unit.
  has_months = words.tokens[words.at..].first_items(longest_months)
    .any(token => { token.text is "month" | "months" | "year" | "years" })

  has_months
    and not rates.follows_frequency(words)
    and counts.accept(edit words)
    and accept_any(edit words, months_from)
}

// Moves past any words that make the day that was just read another one.
pub fn accept_after(edit words: Words, day: WrittenDay) -> Bool {
  if words.starts_line() { return false }
  match day.base {
    :weekday(..) => accept_any(edit words, after_weekday)
    :from_today(_) => words.accept("week fortnight")
    else => false
  }
}

fn accept_any(edit words: Words, all: [Str]) -> Bool {
  all.any(pattern => {
    found = words.attempt((edit rest) => {
      for part in pattern.words() {
        is_found = part.trim_suffix("?").split('|').any(choice => accept_choice(edit rest, choice))
        if not is_found and not part.ends_with("?") { return none }
      }

      true
    })

    found is not none
  })
}

fn accept_choice(edit words: Words, choice: Str) -> Bool {
  if choice.bytes[0] is not 'A'..='Z' { return words.accept(choice) }
  match choice {
    "WEEKDAY" => days.read_weekday(edit words) is not none
    "PLAIN" => words.attempt(read_plain_weekday) is not none
    "DAY" if words.sees("from after before", -1) => accept_start_of_count(edit words)
    // With no word such as "from", as in "a week tomorrow", fewer days will do.
    "DAY" => not words.starts_line() and accept_unshifted(edit words)
    "COUNT" => counts.accept(edit words)
    "DATE" => dates.read(edit words) is not none
    "MONTH" => dates.read_month(edit words) is not none
    "YEAR" => words.digits(4, 4) is not none and not words.sees_noun()
    "ORDINAL" => accept_ordinal(edit words)
    "GOOD" => words.is_capitalized() and words.sees("friday", 1) and words.accept("good")
    else => panic("a pattern has an unknown choice")
  }
}

// Moves past whatever day a count may start from, even one that's counted or vague itself.
pub fn accept_start_of_count(edit words: Words) -> Bool {
  if accept_any(edit words, days_with_parts) { return true }
  if words.attempt(days.read_counted) is not none { return true }
  if words.attempt(read_listed_date) is not none { return true }
  if accept_any(edit words, patterns) { return true }

  // "A month after the January 12 meeting"
  if not words.can_read(days.read_unshifted) { words.skip("the") }
  accept_unshifted(edit words)
}

// Moves past a day that isn't counted from another, with any words that make it another one.
fn accept_unshifted(edit words: Words) -> Bool {
  day = words.attempt(days.read_unshifted) else return false
  _ = accept_after(edit words, day)
  true
}

// Reads a date with the numbers that are listed before it, as in "10, 11 or 12 January".
fn read_listed_date(edit words: Words) -> WrittenDay? {
  loop {
    _ = try day_numbers.read(edit words)
    has_comma = words.accept(",")
    if words.accept("or and") {
      if words.attempt(days.read_unshifted) is some(day) { return day }
    } else if not has_comma {
      return none
    }
  }
}

// "The twentieth" and "the twenty-first", and not "the first shipment".
fn accept_ordinal(edit words: Words) -> Bool {
  if words.accept("twenty thirty") { words.skip("-") }
  words.accept(ordinals) and (words.sees("of") or not words.sees_noun())
}

// A weekday that has no date beside it.
fn read_plain_weekday(edit words: Words) -> WrittenDay? {
  day = try days.read_unshifted(edit words)
  if day.is_plain_weekday() { day } else { none }
}
