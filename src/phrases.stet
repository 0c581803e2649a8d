// A phrase is a day, a time or both, with the clock that it's on.
import ./clocks { Parties, WrittenClock }
import ./day_numbers
import ./days { WrittenDay }
import ./places { Table }
import ./ranges
import ./rates
import ./times { Part, WrittenTime }
import ./vague_days
import ./words { Words }

// Where a phrase's time stands, beside its day.
pub type Order = time_last | time_first | time_inside | day_inside

pub data Phrase {
  day: WrittenDay? = none,
  part: Part? = none,  // The one that's written with its day. A time may have its own too.
  time: WrittenTime? = none,
  link: Text = "at",   // What joins the day to the time, such as "before" or "at about".
  lead: Text? = none,  // Such a word just before the phrase, which a rewrite leaves in place.
  clock: WrittenClock? = none,
  is_any_time: Bool = false,     // It's a day that's followed by "(any time)".
  echo: Frozen<Phrase>? = none,  // A second time, in brackets after it.
  order: Order = :time_last,
}

pub fn Phrase.has_day_number(self) -> Bool { @day?.base is some(:number(_)) }

pub fn Phrase.starts_with_time(self) -> Bool { @day is none or @order is :time_first | :day_inside }

pub fn Phrase.ends_with_time(self) -> Bool {
  @echo is not none or (@time is not none and @order is :time_last | :day_inside)
}

// Returns its echo, unless that has a day, and so can't be true of this time on another day.
pub fn Phrase.undated_echo(self) -> Frozen<Phrase>? {
  if @echo?.day is none { @echo } else { none }
}

const links = "at @ from between by before after until till around about"

// What a letter's phrases are read against.
pub data Setting { table: read Table, parties: Parties }

// If `allows_number`, the phrase's day may be just a number.
pub fn read(edit words: Words, setting: Setting, allows_number: Bool = false) -> Phrase? {
  if words.is_inside_something() { return none }
  start = words.at
  phrase = try (words.attempt((edit rest) => read_day_first(edit rest, setting, allows_number))
    else words.attempt((edit rest) => read_day_inside(edit rest, setting, allows_number))
    else words.attempt((edit rest) => read_time_first(edit rest, setting, allows_number)))
  if words.runs_on() { return none }

  // The dot of "p.m." is left for the sentence, unless that plainly goes on.
  if words.sees(", ) ? !", 1) or (words.sees_kind(:word, 1) and not words.is_capitalized(1)) {
    words.skip_abbreviation_dot()
  }

  Phrase { ..phrase, lead: lead_of(Words.new(words.tokens, start)) }
}

// Returns the "after" or the "by about" that comes just before a phrase, unless that has its own.
fn lead_of(start: Words) -> Text? {
  is_question = start.sees("about", -1) and start.sees("how what", -2)
  if is_question or start.sees("at from between") { return none }
  for at in max(start.at - 2, 0)..start.at {
    var words = Words.new(start.tokens, at)
    if read_link(edit words, links) is some(link) and words.at == start.at { return link }
  }

  none
}

// Reads the same time said again on another clock, as in "4 pm (7 am your time)".
pub fn read_echo(edit words: Words, setting: Setting) -> Phrase? {
  if not words.accept("(") { return none }
  echo = try read(edit words, setting)
  if echo.time is none or echo.day?.base is some(:range(_)) { return none }
  if echo.clock is some(:known(_) | :doubtful(_)) and words.accept(")") { echo } else { none }
}

// Returns the byte at which a doubtful clock's words begin, with any space or mark before them, if
// they end the phrase that was read from `start` up to here.
pub fn doubtful_end(words: Words, start: Size, setting: Setting) -> Size? {
  for at in start + 1..words.at {
    var rest = Words.new(words.tokens, at)
    if read_clock(edit rest, setting) is some(:doubtful(_)) and rest.at == words.at {
      return words.tokens[at - 1].end
    }
  }

  none
}

fn read_day_first(edit words: Words, setting: Setting, allows_number: Bool) -> Phrase? {
  day = try read_opening_day(edit words, setting, allows_number)
  words.attempt((edit rest) => read_timestamp(edit rest, day, setting))
    else words.attempt((edit rest) => read_time_after(edit rest, day, setting))
    else read_whole_day(edit words, day, setting)
}

// A rate or a count of months may come before it, and make it vague.
fn read_opening_day(edit words: Words, setting: Setting, allows_number: Bool) -> Phrase? {
  start = words.at
  is_vague = match words.attempt(rates.read) {
    some(:starts_or_ends) => return none  // The day is read by itself, when it's reached.
    some(:from_now) => return Phrase { day: WrittenDay { base: :vague } }
    some(:blurs_day) => true
    none => vague_days.accept_months_from(edit words)
  }

  if is_vague and read_time_and_vague_day(edit words, setting) is some(day) { return day }
  words.back_to(start)
  read_day_or_number(edit words, allows_number)
}

// The time is optional, and isn't kept: "a month from 4 pm on 12 January".
fn read_time_and_vague_day(edit words: Words, setting: Setting) -> Phrase? {
  if words.attempt(read_as_vague) is some(day) { return day }

  words.skip("about around")
  _ = try read_time(edit words, Phrase {}, true, setting)
  _ = words.attempt((edit rest) => read_echo(edit rest, setting))
  words.skip_abbreviation_dot()
  words.skip(",")
  words.skip("on")
  read_as_vague(edit words)
}

fn read_as_vague(edit words: Words) -> Phrase? {
  if not vague_days.accept_start_of_count(edit words) { return none }
  with_part(edit words, WrittenDay { base: :vague })
}

// Adds what may follow a day with no time, as in "Tuesday your time (any time)".
fn read_whole_day(edit words: Words, day: Phrase, setting: Setting) -> Phrase {
  clock = words.attempt((edit rest) => {
    rest.skip_abbreviation_dot()
    clocks.read_after_day(edit rest, setting.table, setting.parties)
  })

  // A clock doesn't hide a range's time of day: "12-14 January your time at 4 pm".
  if day.day?.base is some(:range(_))
      and words.attempt((edit rest) => read_time_after(edit rest, day, setting)) is some(timed) {
    return timed
  }

  Phrase { ..day, clock, is_any_time: words.accept_all("( any time )") }
}

fn read_day_or_number(edit words: Words, allows_number: Bool) -> Phrase? {
  if allows_number and words.attempt(day_numbers.read) is some(day) {
    return with_part(edit words, day)
  }

  read_day(edit words)
}

// Tuesday, tomorrow evening, tonight
fn read_day(edit words: Words) -> Phrase? {
  today = WrittenDay { base: :from_today(0) }
  if words.accept("tonight") { return Phrase { day: today, part: :night } }
  if words.accept_all("last night") {
    return Phrase { day: WrittenDay { base: :from_today(-1) }, part: :night }
  }

  for part in [Part.morning, :afternoon, :evening] {
    if words.accept_all("this {part.name}") { return Phrase { day: today, part } }
  }

  day = try days.read(edit words)
  phrase = with_part(edit words, day)
  if phrase.part is none { return phrase }
  Phrase { ..phrase, day: words.attempt((edit rest) => days.read_rest(edit rest, day)) else day }
}

fn with_part(edit words: Words, day: WrittenDay) -> Phrase {
  Phrase { day, part: words.attempt(read_part) }
}

fn read_part(edit words: Words) -> Part? {
  if not words.is_capitalized(1) { words.skip_abbreviation_dot() }
  part = Part.all.first_where(each => words.sees(each.name)) else return times.read_part(edit words)
  words.advance()
  part
}

// The rest of 2027-01-12T16:00-07:00, in which the dash doesn't make a stretch.
fn read_timestamp(edit words: Words, day: Phrase, setting: Setting) -> Phrase? {
  if not words.accept_joiner("t") { return none }
  var start = try times.read_face(edit words)
  if start.style is :bare | :open { start.style = :twenty_four_hour }
  Phrase { ..day, time: WrittenTime { start }, clock: read_clock(edit words, setting) }
}

fn read_time_after(edit words: Words, day: Phrase, setting: Setting) -> Phrase? {
  words.skip_abbreviation_dot()
  is_on_new_line = words.starts_line()
  has_comma = words.accept(", - :")
  link = read_link(edit words, links)
  if is_on_new_line and link is none { return none }

  var only_start = Words.new(words.tokens, words.at)
  timed =
    try read_time(edit words, Phrase { ..day, link: link else "at" }, link is not none, setting)
  if words.attempt((edit rest) => read_rest_of_day(edit rest, timed, setting)) is some(whole) {
    return whole
  }

  if not sees_day_without_time(words, setting) { return timed }

  // In "Monday 9 am to 5 pm Friday" and "Monday until 4 pm Friday", the last time is Friday's.
  if timed.time?.end is not none {
    start = try times.read_start(edit only_start)
    words.back_to(only_start.at)
    return Phrase { ..day, link: timed.link, time: WrittenTime { start } }
  }

  if has_comma or timed.link != "at" { none } else { timed }
}

// A date that has a time of its own is another phrase.
fn read_rest_of_day(edit words: Words, timed: Phrase, setting: Setting) -> Phrase? {
  words.skip_abbreviation_dot()
  day = try days.read_rest(edit words, try timed.day)
  if sees_time(words, setting) { return none }
  clock = timed.clock else read_clock(edit words, setting)
  Phrase { ..timed, day, clock, order: :time_inside }
}

// Reads one of `choices`, with the "about" of "at about".
fn read_link(edit words: Words, choices: Str) -> Text? {
  word = (try words.peek()).text
  if not words.accept(choices) { return none }
  link = if word == "@" { "at" } else { word }
  if words.accept("about around") { "{link} {words.tokens[words.at - 1].text}" } else { link }
}

// Adds a time to `phrase`, with the clock that may follow it.
fn read_time(edit words: Words, phrase: Phrase, allows_bare: Bool, setting: Setting) -> Phrase? {
  start = words.at
  time = try times.read(edit words, allows_bare, after => sees_day_or_clock(after, setting))

  // "Look at 12-14 January."
  if time.end is none and Words.new(words.tokens, start).can_read(ranges.read) { return none }
  Phrase {
    ..phrase,
    time: WrittenTime { ..time, follows_part: phrase.part is not none },
    clock: read_clock(edit words, setting),
  }
}

fn sees_day_or_clock(words: Words, setting: Setting) -> Bool {
  words.can_read(read_day) or words.can_read((edit rest) => read_clock(edit rest, setting))
}

fn read_clock(edit words: Words, setting: Setting) -> WrittenClock? {
  words.attempt((edit rest) => {
    rest.skip_abbreviation_dot()
    clock = clocks.read(edit rest, setting.table, setting.parties)
    if rest.peek() is some(next) and next.spoils_name() { none } else { clock }
  })
}

// Reads a stretch that has its day and a part between its times: "from 9 tomorrow morning until 5".
fn read_day_inside(edit words: Words, setting: Setting, allows_number: Bool) -> Phrase? {
  link = try read_link(edit words, "from between")
  opening = Words.new(words.tokens, words.at)
  start = try times.read_start(edit words)
  day = try read_day_after(edit words, setting, allows_number: false)
  if start.part is none and day.part is none { return none }

  time =
    try times.read_end(edit words, opening, start, true, after => sees_day_or_clock(after, setting))
  clock = read_clock(edit words, setting)

  // In "from 9 on Monday morning to 5 on Friday", the last time is Friday's.
  if words.can_read((edit rest) => read_day_after(edit rest, setting, allows_number)) {
    return none
  }

  Phrase {
    ..day,
    time: WrittenTime { ..time, follows_part: true },
    link,
    clock,
    order: :day_inside,
  }
}

fn read_time_first(edit words: Words, setting: Setting, allows_number: Bool) -> Phrase? {
  is_signaled = words.sees("by before after until till around", -1)
  link = read_link(edit words, "at from between")
  is_at = link is some(word) and word.starts_with("at")

  // "From 2 to 4" and "by 5" are times only if a day follows.
  var ahead = Words.new(words.tokens, words.at)
  is_sure = read_time(edit ahead, Phrase {}, is_at, setting) is not none
  allows_bare = is_signaled or link is not none
  timed = try read_time(edit words, Phrase { link: link else "at" }, allows_bare, setting)
  if link is not none and not is_at and timed.time?.end is none { return none }

  day = words.attempt((edit rest) => read_day_after(edit rest, setting, allows_number))
    else return if is_sure { timed } else { none }
  clock = timed.clock else read_clock(edit words, setting)
  Phrase { ..timed, day: day.day, part: day.part, clock, order: :time_first }
}

// A day that's set apart from the time before it may have a time of its own, as in a list.
fn read_day_after(edit words: Words, setting: Setting, allows_number: Bool) -> Phrase? {
  words.skip_abbreviation_dot()
  has_comma = words.accept(",")
  has_on = words.accept("on")
  if not has_on and words.starts_line() { return none }
  if has_comma and not sees_day_without_time(words, setting) { return none }
  read_day_or_number(edit words, allows_number and has_on)
}

fn sees_day_without_time(words: Words, setting: Setting) -> Bool {
  var ahead = Words.new(words.tokens, words.at)
  if not ahead.accept("on") and ahead.starts_line() { return false }
  read_day(edit ahead) is not none and not sees_time(ahead, setting)
}

fn sees_time(words: Words, setting: Setting) -> Bool {
  var ahead = Words.new(words.tokens, words.at)
  ahead.skip(", - :")
  link = read_link(edit ahead, "at @ from between")
  read_time(edit ahead, Phrase {}, link is not none, setting) is not none
}
