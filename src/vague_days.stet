// Wordings that name no day that can be worked out, and of which a part might be mistaken for the
// whole, as the tomorrow of "a month from tomorrow" might.
//
// A pattern's parts are separated by spaces, and a part's choices by bars. A part that ends in a
// question mark may be left out. The choices in capitals are explained in `accept_choice`.
import ./dates
import ./day_numbers
import ./days { WrittenDay }
import ./rates
import ./words { Words }

const patterns: List<Str> = [
  "every other WEEKDAY",
  "every|each WEEKDAY",
  "mondays|tuesdays|wednesdays|thursdays|fridays|saturdays|sundays",
  "the following|previous|same WEEKDAY",
  "the following|previous|next day",
  "the WEEKDAY after|before",
  "WEEKDAY in MONTH",
  "on a WEEKDAY",
  "WEEKDAY of the following|previous week",
  "WEEKDAY the week after",
  "first|second|third|fourth|last WEEKDAY of|in MONTH",
  "first|second|third|fourth|last WEEKDAY of|in the|this|next|each|every month",
  "week after next ,? on? WEEKDAY",
  "next|last month|year ,? on? PLAIN",
  "GOOD|black|cyber|easter WEEKDAY",
]

const longest_pattern = 6  // The tokens of "week after next, on Tuesday".

// These follow a count that `days` couldn't use.
const after_count: List<Str> = [
  "working|business|calendar? day|days from|after|before now|DAY",
  "week|weeks|fortnight from|after|before|on? now|DAY",
  "week|weeks|month|months|year|years and COUNT day|days|week|weeks from|after|before now|DAY",
  "week|weeks|month|months|year|years and COUNT day|days|week|weeks ago",
  "month|months|year|years ago today|tomorrow|WEEKDAY",
]

// Months and years are never counted.
const months_from: List<Str> = [
  "calendar|full|more|whole? month|months|year|years '? s? time? from|after|before",
  "month|months|year|years or so|COUNT from|after|before",
  "month|months|year|years and a half from|after|before",
  "month|months|year|years and COUNT day|days|week|weeks|month|months from|after|before",
]

const longest_months = 10  // Four numbers and their joiners, and then "of calendar months".

// These lead to a day, which isn't counted from if they're a rate.
const rate_from: List<Str> = [
  "COUNT working|business? day|days|week|weeks|fortnight from|after|before",
]

const rate_on: List<Str> = ["COUNT|per week|weeks|fortnight ,? on"]

const days_with_parts: List<Str> = ["tonight", "last night", "this morning|afternoon|evening"]

const after_weekday: List<Str> = [
  "fortnight",
  "before last",
  "of|in? next|last month|year",
  "of MONTH|YEAR",
  "after|before DATE|christmas|easter|eid|passover|ramadan|thanksgiving",
  "the ORDINAL",
]

const count_words = """
  a couple dozen eighteen eighty few fifteen fifty forty fourteen half hundred nineteen ninety
  seventeen seventy several sixteen sixty thirteen thirty twenty
  """

const ordinals = """
  first second third fourth fifth sixth seventh eighth ninth tenth eleventh twelfth thirteenth
  fourteenth fifteenth sixteenth seventeenth eighteenth nineteenth twentieth thirtieth
  """

// Moves past such a wording, if one starts here.
pub fn accept(edit words: Words) -> Bool {
  // This is tried at every word of the letter, so it first looks for the day that each pattern has.
  has_day = words.tokens[words.at..].first_items(longest_pattern).any(token => {
    token.text.contains("day") or dates.weekday_named(token) is not none
  })

  if has_day and accept_any(edit words, patterns) { return true }

  start = words.at
  if not follows_frequency(words)
      and accept_count(edit words)
      and accept_any(edit words, after_count) {
    return true
  }

  words.back_to(start)
  if accept_months_from(edit words) and accept_any_day(edit words) { return true }
  words.back_to(start)
  false
}

// "5 days a week" is a rate.
fn follows_frequency(words: Words) -> Bool {
  words.sees("a") and words.sees("day days hours once times twice", -1)
}

// Moves past a count of months or years, as far as its day. It may stop anywhere if it returns
// false.
pub fn accept_months_from(edit words: Words) -> Bool {
  // This is tried at every word of the letter, so it first looks for the unit.
  has_months = words.tokens[words.at..].first_items(longest_months)
    .any(token => { token.text is "month" | "months" | "year" | "years" })

  has_months
    and not follows_frequency(words)
    and accept_count(edit words)
    and accept_any(edit words, months_from)
}

// Whether the count that comes next is surely a rate, which starts or ends on the day after it.
pub fn sees_rate_from(words: Words) -> Bool {
  var ahead = Words.new(words.tokens, words.at)
  rates.is_sure(words) and accept_any(edit ahead, rate_from)
}

// Moves past what may be a rate, as far as its day.
pub fn accept_rate(edit words: Words) -> Bool {
  (rates.is_sure(words) or rates.is_possible(words))
    and (accept_any(edit words, rate_from) or accept_any(edit words, rate_on))
}

// Moves past any words that make the day that was just read another one.
pub fn accept_after(edit words: Words, day: WrittenDay) -> Bool {
  if words.starts_line() { return false }
  match day.base {
    :weekday(..) => accept_any(edit words, after_weekday)
    :from_today(_) => words.accept("week fortnight")
    else => false
  }
}

// twenty-one, a couple of, 2 or 3, 1.5, two and a half
fn accept_count(edit words: Words) -> Bool {
  if not accept_number(edit words) { return false }

  // The longest is "one hundred and twenty-one".
  for _ in 0..3 {
    before = words.at
    words.skip(if words.is_joined() and words.is_joined(1) { "- ." } else { "and or to" })
    if words.starts_line() or not accept_number(edit words) { words.back_to(before) }
  }

  words.skip("of")
  true
}

pub fn accept_number(edit words: Words) -> Bool {
  words.digits(1, 4) is not none or words.number_word() is not none or words.accept(count_words)
}

fn accept_any(edit words: Words, all: [Str]) -> Bool {
  all.any(pattern => {
    found = words.attempt((edit rest) => {
      for part in pattern.words() {
        is_found = part.trim_suffix("?").split('|').any(choice => accept_choice(edit rest, choice))
        if not is_found and not part.ends_with("?") { return none }
      }

      true
    })

    found is not none
  })
}

fn accept_choice(edit words: Words, choice: Str) -> Bool {
  if choice.bytes[0] is not 'A'..='Z' { return words.accept(choice) }
  match choice {
    "WEEKDAY" => days.read_weekday(edit words) is not none
    "PLAIN" => words.attempt(read_plain_weekday) is not none
    "DAY" => accept_day(edit words)
    "COUNT" => accept_count(edit words)
    "DATE" => dates.read(edit words) is not none
    "MONTH" => dates.read_month(edit words) is not none
    "YEAR" => words.digits(4, 4) is not none and not words.sees_noun()
    "ORDINAL" => accept_ordinal(edit words)
    "GOOD" => words.is_capitalized() and words.sees("friday", 1) and words.accept("good")
    else => panic("a pattern has an unknown choice")
  }
}

// With no word such as "from", as in "a week tomorrow", it has to be a simple day on the same line.
fn accept_day(edit words: Words) -> Bool {
  if words.sees("from after before", -1) { return accept_any_day(edit words) }
  not words.starts_line() and accept_simple_day(edit words)
}

pub fn accept_any_day(edit words: Words) -> Bool {
  if accept_any(edit words, days_with_parts) { return true }
  if words.attempt(days.read_counted) is not none { return true }
  if words.attempt(read_listed_date) is not none { return true }
  if accept_any(edit words, patterns) { return true }

  // "A month after the January 12 meeting"
  if not words.can_read(days.read_unshifted) { words.skip("the") }
  accept_simple_day(edit words)
}

// Moves past a day, with any words that make it another one.
fn accept_simple_day(edit words: Words) -> Bool {
  day = words.attempt(days.read_unshifted) else return false
  _ = accept_after(edit words, day)
  true
}

// Reads a date with the numbers that are listed before it, as in "10, 11 or 12 January".
fn read_listed_date(edit words: Words) -> WrittenDay? {
  loop {
    _ = try day_numbers.read(edit words)
    has_comma = words.accept(",")
    if words.accept("or and") {
      if words.attempt(days.read_unshifted) is some(day) { return day }
    } else if not has_comma {
      return none
    }
  }
}

// "The twentieth" and "the twenty-first", and not "the first shipment".
fn accept_ordinal(edit words: Words) -> Bool {
  if words.accept("twenty thirty") { words.skip("-") }
  words.accept(ordinals) and (words.sees("of") or not words.sees_noun())
}

// A weekday that has no date beside it.
fn read_plain_weekday(edit words: Words) -> WrittenDay? {
  day = try days.read_unshifted(edit words)
  if day.is_plain_weekday() { day } else { none }
}
