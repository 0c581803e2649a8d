// The table of places, with each one's clock changes and working week. README.md gives its format.
import ./calendar { Weekday, minutes_per_day }
import ./timeline { Offset, Period, Timeline }
import ./tokens { Token }

pub data Place { name: Text, workdays: List<Weekday>, timeline: Timeline }

pub fn Place.is_weekend(self, day: Int) -> Bool { not @workdays.has(calendar.weekday_of(day)) }

// What a name stands for. An abbreviation such as EST also stands for one of the place's offsets.
pub data Named { place: Frozen<Place>, offset: Offset? }

pub type Table {
  pub readonly places: List<Frozen<Place>> = [],
  names: Map<Text, List<Named>> = Map(),  // By `tokens.key_of`.
  longest_name: Size = 0,                 // In tokens.
}

pub table Mistake | message: LogLine {
  no_places       | "the table has no places"
  unknown_line    | "expected covers, place, also, works, offset or change"
  misplaced       | "expected one covers line and then places, each with one offset line before its changes"
  bad_span        | "expected a first and a last day, as in covers 2027-01-01 2030-12-31"
  no_name         | "expected a name"
  name_taken      | "a place's own name can't be used for another place"
  bad_weekdays    | "expected one works line, as in works Mon Tue Wed Thu Fri"
  bad_offset      | "expected an offset and perhaps its abbreviation, as in +02:00 IST"
  bad_instant     | "expected a time in UTC, as in 2027-03-26T00:00Z"
  change_order    | "a change must be after the one before it, and inside the days covered"
  incomplete      | "this place needs a works line and an offset line"
}

pub data BadTable { line_number: Int, mistake: Mistake }

const built_in_text: [u8] = embed "places.txt"

pub fn built_in() -> Table {
  parse(built_in_text.utf8_lossy()) catch _ { panic("the built-in table has a mistake") }
}

pub fn empty() -> Table { Table {} }

// Returns the one place that has this name, or none if there isn't exactly one.
pub fn Table.find(self, name: Str) -> Frozen<Place>? {
  found = (try @names.get(name_key(name))).filter(named => named.offset is none)
  if found.size == 1 { found[0].place } else { none }
}

pub fn Table.place_names(self) -> Text { @places.map(place => place.name).join(", ") }

// Returns the size of the longest name that `words` begin with, and all that it stands for.
pub fn Table.name_at(self, words: [Token]) -> (Size, List<Named>)? {
  for size in reverse 1..=min(words.size, @longest_name) {
    if @names.get(tokens.key_of(words[..size])) is some(found) { return (size, found) }
  }

  none
}

// Returns how many of the words are that name, or 0.
pub fn Table.name_size(self, words: [Token]) -> Size {
  @name_at(words).map(((size, _)) => size) else 0
}

fn name_key(name: Str) -> Text { tokens.key_of(tokens.tokenize(name)) }

// A place whose lines are still being read.
type Draft {
  line_number: Int,
  name: Text,
  other_names: List<(Text, Offset?)> = [],
  workdays: List<Weekday> = [],
  timeline: Timeline? = none,
}

pub fn parse(text: Str) -> Table {
  var span: (Int, Int)? = none, drafts = List<Draft>()
  for index, line in text.trim_prefix("\u{feff}").lines() {
    content = line.cut('#').0.trim()
    keyword = content.words().first() else continue
    rest = content[keyword.size..].trim()
    line_number = index + 1
    {
      match (keyword, span) {
        ("covers", none) => span = parse_span(rest)
        ("covers", _) | (_, none) => fail Mistake.misplaced
        ("place", _) => drafts.push(Draft { line_number, name: parse_name(rest) })
        (_, some(covered)) => {
          edit draft = drafts.last() else fail Mistake.misplaced
          draft.read_line(keyword, rest, covered)
        }
      }
    } catch mistake {
      fail BadTable { line_number, mistake }
    }
  }

  if drafts.is_empty() { fail BadTable { line_number: 1, mistake: :no_places } }
  var table = Table {}
  for draft in drafts { table.add(draft) }

  // A rewritten phrase gives the place's own name, so that has to mean nothing else.
  for draft in drafts {
    if table.names[name_key(draft.name)].any(named => named.place.name != draft.name)
        or table.find(draft.name) is none {
      fail BadTable { line_number: draft.line_number, mistake: :name_taken }
    }
  }

  table
}

fn Draft.read_line(edit self, keyword: Str, rest: Str, span: (Int, Int)) {
  words = rest.words().list()
  match keyword {
    "also" => for name in rest.split(',') { @other_names.push((parse_name(name), none)) }
    "works" => {
      if words.is_empty() or not @workdays.is_empty() { fail Mistake.bad_weekdays }
      for word in words { @workdays.push(parse_weekday(word)) }
    }
    "offset" => {
      if @timeline is not none { fail Mistake.misplaced }
      offset = @read_offset(words)
      @timeline = Timeline.steady(Period { start: span.0, end: span.1, offset })
    }
    "change" => {
      at = parse_instant(words.first() else fail Mistake.bad_instant)
      offset = @read_offset(words[1..])
      edit timeline = @timeline else fail Mistake.misplaced
      if not timeline.change(at, offset) { fail Mistake.change_order }
    }
    else => fail Mistake.unknown_line
  }
}

// Reads an offset, and notes its abbreviation if it has one.
fn Draft.read_offset(edit self, words: [Str]) -> Offset {
  if not 1 <= words.size <= 2 { fail Mistake.bad_offset }
  offset = parse_offset(words[0]) else fail Mistake.bad_offset
  if words.get(1) is some(abbreviation) { @other_names.push((abbreviation, offset)) }
  offset
}

fn Table.add(edit self, draft: Draft) {
  incomplete = BadTable { line_number: draft.line_number, mistake: :incomplete }
  timeline = draft.timeline else fail incomplete
  if draft.workdays.is_empty() { fail incomplete }
  place = Frozen.of(Place { name: draft.name, workdays: draft.workdays, timeline })
  @places.push(place)

  var names = Set<(Text, Offset?)>()
  names.add((name_key(draft.name), none))
  for (name, offset) in draft.other_names { names.add((name_key(name), offset)) }
  for (key, offset) in names {
    @longest_name = max(@longest_name, key.words().count())
    @names.get_or_insert(key, []).push(Named { place, offset })
  }
}

fn parse_name(text: Str) -> Text {
  if name_key(text).is_empty() { fail Mistake.no_name }
  text.trim()
}

fn parse_weekday(word: Str) -> Weekday {
  Weekday.all.first_where(day => day.short().equals_no_case_ascii(word))
    else fail Mistake.bad_weekdays
}

// Returns the first instant that's covered, and the one after the last.
fn parse_span(text: Str) -> (Int, Int) {
  [first, last] =
    text.words().filter_map(word => calendar.parse_day(word))[..] else fail Mistake.bad_span

  if first > last or text.words().count() != 2 { fail Mistake.bad_span }
  (first * minutes_per_day, (last + 1) * minutes_per_day)
}

// Reads a time such as 2027-03-26T00:00Z.
fn parse_instant(text: Str) -> Int {
  (date, some(rest)) = text.cut('T') else fail Mistake.bad_instant
  day = calendar.parse_day(date) else fail Mistake.bad_instant
  minutes = calendar.parse_minutes(rest.strip_suffix("Z") else fail Mistake.bad_instant)
  day * minutes_per_day + (minutes else fail Mistake.bad_instant)
}

// Reads an offset such as -03:30.
fn parse_offset(text: Str) -> Offset? {
  if text.strip_prefix("-") is some(behind) {
    return Offset.of(-(try calendar.parse_minutes(behind)))
  }

  Offset.of(try calendar.parse_minutes(try text.strip_prefix("+")))
}
