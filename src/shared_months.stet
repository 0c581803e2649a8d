// Which of a sentence's numbers are days, and which dates they take their month and year from.
import ./day_numbers { WrittenNumber }
import ./days { WrittenDay }
import ./phrases { Phrase }
import ./placing { Placed }

// A number that is a day. `only_through` is the start of the one phrase that it's read through.
pub data Link { number: WrittenNumber, only_through: Size? }

// A date that reaches along its list, to the right or to the left.
type Lead {
  start: Size,
  date: WrittenDay,
  // The last number that it reached. It's none if the date has no month, as "the 11th".
  edge: Int?,
  is_rising: Bool = true,
}

// Returns the links by where their phrases start. A phrase's day may be a number that turns out not
// to be one.
pub fn links(entries: [Placed]) -> Map<Size, Link> {
  var found = Map<Size, Link>()
  if entries.all(entry => number_in(entry.phrase) is none) { return found }

  (from_left, from_right) = (leads_from_left(entries), leads_from_right(entries))
  for index, entry in entries {
    if link_of(entry.phrase, from_left[index] + from_right[index]) is some(link) {
      found[entry.start] = link
    }
  }

  found
}

// "The 12th" is a date by itself, but it's also offered in the month of a date that it's listed
// with.
fn number_in(phrase: Phrase) -> WrittenNumber? {
  match (try phrase.day).base {
    :number(number) => number
    :date(:in_month(day, none)) => WrittenNumber { day }
    else => none
  }
}

// Returns, for each phrase, the dates before it that reach it, as in "January 11, 12 or 16".
fn leads_from_left(entries: [Placed]) -> List<List<Lead>> {
  has_or_and = reaches_or_and(entries)
  var reached = List.filled(entries.size, List<Lead>()), leads = List<Lead>(), is_hour = false
  for index, entry in entries {
    if not entry.gap.is_list() { (leads, is_hour) = ([], false) }

    // Both numbers in "January 11 at 3, 4 or 5" are hours.
    is_hour = may_be_hour(entry.phrase)
      and (is_hour
        or follows_time(entries, index)
        or number_in(entry.phrase)?.follows_time_word == true)
    if is_hour or entry.phrase.day is none { continue }

    pass(edit leads, entry.phrase, 1)
    if has_or_and[index] { reached[index] = leads }
    add_lead(edit leads, entry, 1)
  }

  reached
}

// Returns, for each phrase, the dates after it that reach it, as in "11, 12 or 16 January". The
// date itself has to follow an "or" or an "and", which rules out "Room 4, 12 January".
fn leads_from_right(entries: [Placed]) -> List<List<Lead>> {
  var reached = List.filled(entries.size, List<Lead>()), leads = List<Lead>()
  for index, entry in reverse entries {
    is_hour = may_be_hour(entry.phrase) and entry.gap is :or_and and follows_time(entries, index)
    if is_hour { continue }

    pass(edit leads, entry.phrase, -1)
    reached[index] = leads
    if entry.gap is :or_and { add_lead(edit leads, entry, -1) }
    if not entry.gap.is_list() or entry.phrase.starts_with_time() { leads.clear() }
  }

  reached
}

// Returns, for each phrase, whether an "or" or an "and" joins it or a later day to its list.
fn reaches_or_and(entries: [Placed]) -> List<Bool> {
  var reaches = List.filled(entries.size, false), is_ahead = false
  for index, entry in reverse entries {
    is_ahead =
      entry.phrase.day is not none and (entry.gap is :or_and or (entry.gap is :comma and is_ahead))
    reaches[index] = is_ahead
  }

  reaches
}

fn may_be_hour(phrase: Phrase) -> Bool {
  phrase.time is none and number_in(phrase)?.may_be_hour == true
}

fn follows_time(entries: [Placed], index: Size) -> Bool {
  index > 0 and entries[index].gap.is_list() and entries[index - 1].phrase.ends_with_time()
}

// Carries the leads on to this phrase, if it's a number. `step` is 1 to the right and -1 to the
// left.
fn pass(edit leads: List<Lead>, phrase: Phrase, step: Int) {
  number = number_in(phrase) else return leads.clear()
  for edit lead in leads {
    edge = lead.edge else continue
    if (number.day - edge).sign() != step { lead.is_rising = false }
    lead.edge = number.day
  }
}

fn add_lead(edit leads: List<Lead>, entry: Placed, step: Int) {
  date = entry.phrase.day else return
  edge: Int? = match date.base {
    :date(:in_month(..)) => none
    :date(:in_year(orders, _)) => orders.map(order => order.day).min_by(day => day * step)
    :range(range) => if step > 0 { range.last.day } else { range.first.day }
    else => return
  }

  leads.retain(lead => lead.edge is not none)
  leads.push(Lead { start: entry.start, date, edge })
}

fn link_of(phrase: Phrase, leads: [Lead]) -> Link? {
  number = try number_in(phrase)
  if phrase.day is some(own) and own.base is :date(_) {
    dates = leads.filter(lead => lead.edge is not none and lead.is_rising).map(lead => lead.date)
    if dates.is_empty() { return none }
    return Link { number: WrittenNumber { ..number, dates: [own] + dates }, only_through: none }
  }

  // After "the 11th", a number is read only where "the 12th" would be.
  is_like_date = number.year is :unstated and not number.is_before_noun
  usable = leads.filter(lead => lead.edge is not none or is_like_date)
  if usable.is_empty() { return none }

  rising = usable.filter(lead => lead.is_rising or number.months_ahead is not none)
  sources = if rising.is_empty() { usable } else { rising }
  Link {
    number: WrittenNumber { ..number, dates: rising.map(lead => lead.date) },
    only_through: if sources is [only] { only.start } else { none },
  }
}
