// A letter's header, and the phrases in its body.
import unicode
import ./calendar
import ./clocks { Parties }
import ./finder
import ./meaning_rules
import ./meanings { Envelope, Meaning, Trouble, When }
import ./places { Place, Table }
import ./schedules { Schedule }
import ./tokens

pub table Field | label: Str {
  from          | "From"
  to            | "To"
  date          | "Date"
  my_hours      | "My hours"
  your_hours    | "Your hours"
  my_days_off   | "My days off"
  your_days_off | "Your days off"
}

pub type HeaderProblem =
  | missing(Field)
  | repeated(Field)
  | unknown_place(Field, Text)
  | bad_date
  | bad_hours(Field)
  | bad_days_off(Field)
  | unused(Field)

pub type Outcome = meanings(List<Meaning>) | trouble(Trouble)

// Words at a phrase's end that may not be a clock, and the times that it means if they aren't.
pub data Doubt { words: Text, times: List<When> }

// A phrase, with its place in the letter in bytes.
pub data Mention {
  start: Size,
  end: Size,
  words: Text,
  link: Text,
  needs_any_time: Bool,  // As a whole day, it's written with "(any time)".
  is_day_number: Bool,   // Its day takes its month from its list.
  only_through: Size?,   // The start of the phrase that gives that month, if just one does.
  starts_passage: Bool,  // No phrase before it bears on one from here on, or the other way round.
  doubt: Doubt?,
  outcome: Outcome,
}

pub fn Mention.meanings(self) -> [Meaning] {
  match @outcome {
    :meanings(all) => all
    :trouble(_) => []
  }
}

pub type Reading = read(Envelope, List<Mention>) | unread(HeaderProblem)

pub fn Reading.mentions(self) -> [Mention] {
  match self {
    :read(_, mentions) => mentions
    :unread(_) => []
  }
}

pub fn read(text: Str, table: Table) -> Reading {
  // Each phrase that's found is kept, with all its meanings or else with its trouble.
  claim if result is :read(envelope, mentions) {
    found = finder.find(text[split_header(text).1..], table, envelope)
    mentions.size == found.size and every i, each in found {
      match mentions[i].outcome {
        :meanings(all) => meanings.of(each, envelope) returns own and all == own
        :trouble(trouble) => meanings.of(each, envelope) fails own and trouble == own
      }
    }
  }

  claim if result is :read(envelope, mentions) {
    every mention in mentions {
      meaning_rules.are_sound(mention.meanings(), envelope.parties)
    }
  }

  (fields, body_start) = split_header(text)
  body = text[body_start..]
  if unused_field(body) is some(field) { return :unread(:unused(field)) }
  envelope = envelope_of(fields, table) catch problem { return :unread(problem) }

  found = finder.find(body, table, envelope)
  :read(envelope, found.map(each => Mention {
    start: body_start + each.placed.start,
    end: body_start + each.placed.end,
    words: body[each.placed.start..each.placed.end],
    link: each.phrase().link,
    needs_any_time: each.phrase().is_any_time or not each.shared_times.is_empty(),
    is_day_number: each.phrase().has_day_number(),
    only_through: each.placed.only_through.map(start => body_start + start),
    starts_passage: each.starts_passage,
    doubt: doubt_about(each, body, envelope),
    outcome: Outcome.meanings(meanings.of(each, envelope)) catch trouble { :trouble(trouble) },
  }))
}

fn doubt_about(found: finder.Found, body: Str, envelope: Envelope) -> Doubt? {
  words = body[try found.placed.doubtful_end..found.placed.end]
  var without = copy found
  without.placed.phrase.clock = :doubtful([:place(envelope.parties.writer)])

  // A phrase that can't be worked out is flagged, and isn't rewritten.
  all = meanings.of(without, envelope) catch _ { return none }
  Doubt { words, times: all.map(meaning => meaning.when) }
}

// The header is the lines at the top that each give a field. Returns them, and where the body
// starts.
pub fn split_header(text: Str) -> (List<(Field, Text)>, Size) {
  var fields = List<(Field, Text)>(), rest = text.trim_prefix("\u{feff}")
  loop {
    (line, after) = rest.cut('\n')
    (label, some(value)) = line.cut(':') else break
    field = Field.all.first_where(each => each.label.equals_no_case_ascii(label.trim())) else break
    fields.push((field, value.trim()))
    rest = after else ""
  }

  (fields, text.size - rest.size)
}

// Returns the first field of hours or days off that begins a line, up to the first blank one.
fn unused_field(body: Str) -> Field? {
  for line in body.split('\n') {
    start = unicode.trim(line)
    if start.is_empty() { break }

    // A long letter may have no blank line, so this looks at the first letter before the words.
    if start.bytes[0].lower_ascii() is not 'm' | 'y' { continue }
    key = tokens.key_of(tokens.tokenize(start)) + " "
    for field in [Field.my_hours, :your_hours, :my_days_off, :your_days_off] {
      if key.starts_with("{field.label.lower_ascii()} ") { return field }
    }
  }

  none
}

fn envelope_of(fields: [(Field, Text)], table: Table) -> Envelope {
  parties = Parties {
    writer: place_in(fields, :from, table),
    reader: place_in(fields, :to, table),
    writer_schedule: schedule_in(fields, :my_hours, :my_days_off),
    reader_schedule: schedule_in(fields, :your_hours, :your_days_off),
  }

  today = calendar.parse_day(value_of(fields, :date)) else fail HeaderProblem.bad_date
  Envelope { parties, today }
}

fn value_of(fields: [(Field, Text)], wanted: Field) -> Text {
  value_if_given(fields, wanted) else fail HeaderProblem.missing(wanted)
}

fn value_if_given(fields: [(Field, Text)], wanted: Field) -> Text? {
  matching = fields.filter(((field, _)) => field == wanted)
  if matching.size > 1 { fail HeaderProblem.repeated(wanted) }
  (try matching.first()).1
}

fn place_in(fields: [(Field, Text)], field: Field, table: Table) -> Frozen<Place> {
  name = value_of(fields, field)
  table.find(name) else fail HeaderProblem.unknown_place(field, name)
}

fn schedule_in(fields: [(Field, Text)], hours: Field, days_off: Field) -> Frozen<Schedule> {
  var schedule = Schedule {}
  if value_if_given(fields, hours) is some(text) {
    schedule.hours = schedules.parse_hours(text) else fail HeaderProblem.bad_hours(hours)
  }

  if value_if_given(fields, days_off) is some(text) {
    schedule.days_off =
      schedules.parse_days_off(text) else fail HeaderProblem.bad_days_off(days_off)
  }

  Frozen.of(schedule)
}

// Returns the text of a new letter. Its date is the writer's, or is left for them to fill in if the
// table doesn't reach today.
pub fn blank(parties: Parties, now: Moment) -> Text {
  instant = now.seconds().floor_div(60)
  today = parties.writer.timeline.offset_at(instant)
      .map(offset => calendar.Day.of(calendar.day_at(instant + offset)))
    else none
  date = if today is some(day) { "{calendar.date_of(day)}" } else { "" }
  "From: {parties.writer.name}\nTo: {parties.reader.name}\nDate: {date}\n\n"
}
