// A stretch with a part of the day, as in "from 9 to 5 in the afternoon".
import ./calendar { time_of_day }
import ./conversion { Conversion }
import ./editing {
  meanings_in, not_denver_hours, not_tel_aviv_hours, phrases_in, pick, rewritten, shown,
}
import ./times { Part }

fn moment(at: Conversion) -> Text {
  "{calendar.weekday_of(at.writer.day).short()} {time_of_day(at.writer.minute)}"
}

// Returns the writer's times in each meaning of the only phrase.
fn offered(body: Str) -> Text {
  expect phrases_in(body).size == 1
  meanings_in(body)
    .map(meaning => match meaning.when {
      :at(at) => moment(at)
      :stretch(start, end) => "{moment(start)} to {moment(end)}"
      :move(was, now) => "{moment(was)} back to {moment(now)}"
      :whole_day(_) | :day_range(..) => panic("no time in {body}")
    })
    .join(", ")
}

test "office hours aren't a night shift" {
  hours = each(
    "from 9 to 5 in the afternoon",
    "from 9 in the morning until 5",
    "from 9 in the morning to 5 in the afternoon",
  )
  body = "I'm in the office on Tuesday {hours}."
  expect meanings_in(body) is [only] and only.warnings == [:outside_hours("Denver")]
  expect rewritten(body)
    == "I'm in the office on Tuesday 12 January 2027 from 9:00 am to 5:00 pm Tel Aviv time "
      + "(Tuesday 12 January 2027 from 00:00 to 8:00 am Denver time)."
}

test "a stretch is warned of a weekend by the hours that were meant" {
  expect shown("Any time on Thursday 14 January between 10 and 2 in the afternoon your time.") == [
    "Tel Aviv Thu 14 Jan 2027 7:00 pm UTC+2 to 11:00 pm"
      + " | Denver Thu 14 Jan 2027 10:00 am UTC-7 to 2:00 pm | Read as Denver time."
      + not_tel_aviv_hours,
  ]
  expect shown("I'm in on Monday from 8 to 5 in the afternoon.") == [
    "Tel Aviv Mon 11 Jan 2027 8:00 am UTC+2 to 5:00 pm"
      + " | Denver Sun 10 Jan 2027 11:00 pm UTC-7 to Mon 11 Jan 2027 8:00 am"
      + " | Sunday is the weekend in Denver."
      + not_denver_hours,
  ]
}

test offered {
  "Tuesday from 8 am to 9 in the evening"        => "Tue 8:00 am to Tue 9:00 pm"
  "Tuesday from 2 to 7 in the evening"           => "Tue 2:00 pm to Tue 7:00 pm"
  "Tuesday afternoon from 11 to 1"               => "Tue 11:00 am to Tue 1:00 pm"
  "Tuesday from 9 to 12 in the morning"          => "Tue 9:00 am to Tue noon"
  "Tuesday night from 11 to 3"                   => "Tue 11:00 pm to Wed 3:00 am"
  "Tuesday from 11 at night to 3 in the morning" => "Tue 11:00 pm to Wed 3:00 am"
  "Tuesday afternoon at 6:30"                    => "Tue 6:30 pm"
  "Tuesday afternoon at 8 your time"             => "Tue 5:00 pm, Wed 5:00 am"
}

test "after a pm, an end at 12 in the morning is midnight too" {
  start = each("10 pm", "22:00", "10 at night")
  expect offered("Tuesday from {start} to 12 in the morning")
    == "Tue 10:00 pm to Wed 00:00, Tue 10:00 pm to Wed noon"
  expect offered("From {start} to 12 on Tuesday morning")
    == "Mon 10:00 pm to Tue 00:00, Mon 10:00 pm to Tue noon"
}

test "a part that narrows nothing offers both halves of its time" {
  expect offered("Tuesday from {each("6 in the morning", "6 am")} to 8 in the afternoon")
    == "Tue 6:00 am to Tue 8:00 am, Tue 6:00 am to Tue 8:00 pm"
  expect offered("Tuesday from 8 in the afternoon to 11 pm")
    == "Tue 8:00 am to Tue 11:00 pm, Tue 8:00 pm to Tue 11:00 pm"
  expect offered("Move it Tuesday from 9 pm to 8 in the afternoon.")
    .ends_with("Tue 9:00 pm back to Tue 8:00 am, Tue 9:00 pm back to Tue 8:00 pm")

  // This part narrows the start.
  expect offered("Tuesday from 2 to 8 in the afternoon") == "Tue 2:00 pm to Tue 8:00 pm"
}

test "a stretch that passes midnight to end on a named morning ends on that day" {
  expect offered("The upgrade runs from 11 to 3 on Tuesday morning.")
    == "Mon 11:00 pm to Tue 3:00 am, Tue 11:00 am to Tue 3:00 pm"
  expect offered("The upgrade runs from 11 pm to 3 am on Tuesday morning.")
    == "Mon 11:00 pm to Tue 3:00 am"
}

test "a morning or a night after a stretch is tried on its start too" {
  expect offered("Tuesday from 10 to 6 at night")
    == "Tue 10:00 am to Tue 6:00 pm, Tue 10:00 pm to Wed 6:00 am"
  expect offered("Tuesday from 11 to 1 in the morning")
    == "Tue 11:00 pm to Wed 1:00 am, Tue 11:00 am to Tue 1:00 pm"
}

test "a listed day takes the hours that were meant" {
  body = "I'm here on Monday or Tuesday from 10 to 2 in the afternoon."
  expect shown(body, 1) == [
    "Tel Aviv Tue 12 Jan 2027 10:00 am UTC+2 to 2:00 pm"
      + " | Denver Tue 12 Jan 2027 1:00 am UTC-7 to 5:00 am"
      + not_denver_hours,
  ]
  expect shown(body) == shown("Monday from 10 am to 2 pm") + shown("Monday")
}

test "a listed day's own part takes the place of the stretch's, on the side where it's written" {
  (body, phrase, alone) = each(
    ("Monday morning or Tuesday from 11 to 3 at night", 0, "Monday morning from 11 to 3"),
    ("Monday night from 11 to 3 or Tuesday morning", 1, "from 11 to 3 on Tuesday morning"),
    ("Monday night or Tuesday from 9 in the morning to 11", 0, "Monday night from 9 to 11"),
    ("from 11 to 3 on Monday morning or Tuesday", 1, "from 11 to 3 on Tuesday morning"),
  )
  all = shown(body, phrase)
  expect all[..all.size - 1] == shown(alone)
}

test "each time of a move may have its own part" {
  expect offered("Move it Tuesday from 9 in the evening to 8 in the morning.")
    == offered("Move it Tuesday from 9 pm to 8 am.")
}

test "a part between the times doesn't change where the phrase ends" {
  (start, written) = each(("9", "9 am"), ("9 a.m.", "9 am"), ("half past nine", "9:30 am"))
  ending = each("to 5 people", "to 5 pm Friday", "till 5 your time", "- 17:00", "to 5, or 6 pm")
  (body, plain) = ("Monday from {start} in the morning {ending}", "Monday from {written} {ending}")
  expect phrases_in(body).size == phrases_in(plain).size
  for phrase in 0..phrases_in(body).size { expect shown(body, phrase) == shown(plain, phrase) }
}

test "a day and its part may stand between the times" {
  expect offered("I'm in from 9 tomorrow morning until 5.") == "Fri 9:00 am to Fri 5:00 pm"
  expect offered("It's down from 10 tonight until 2.") == "Thu 10:00 pm to Fri 2:00 am"
}

test "a day between two times doesn't take an end that has its own, or a count" {
  ending = each("5 pm on Friday", "5 pm your time Friday", "5 pm, Friday", "5 people", "14 January")
  expect phrases_in("From 9 am on Monday morning to {ending}.")[0] == "9 am on Monday morning"
}

test "2 in the morning tonight is offered tomorrow" {
  expect offered("It goes down tonight at 2 in the morning.") == "Fri 2:00 am, Thu 2:00 am"
  expect offered("It goes down tonight at 00:00.") == "Fri 00:00, Thu 00:00"
}

const tuesday = 20_830 * 1440

// Returns the writer's stretches in the only phrase, in minutes from the start of Tuesday.
fn stretches(body: Str) -> List<(Int, Int)> {
  expect phrases_in(body).size == 1
  meanings_in(body).map(meaning => {
    :stretch(start, end) = meaning.when else panic("no stretch in {body}")
    (minutes_of(start), minutes_of(end))
  })
}

fn minutes_of(at: Conversion) -> Int { at.writer.day * 1440 + at.writer.minute - tuesday }

// A time as it's written, which may leave out its am or pm.
data Said { half_hours: Int where 0 <= it < 48, has_half: Bool }

fn Said.text(self) -> Text {
  minutes = if @half_hours % 2 == 1 { ":30" } else { "" }
  half = if not @has_half { "" } else if @half_hours < 24 { " am" } else { " pm" }
  "{(@half_hours / 2 + 11) % 12 + 1}{minutes}{half}"
}

table is_in(part: Part, half_hours: Int) -> Bool {
  :morning   | 0..26           => true
  :afternoon | 24..38          => true
  :evening   | 0 or 30..48     => true
  :night     | 0..12 or 32..48 => true
  _          | _               => false
}

// Which of a stretch's parts, if either, is written with its day.
type Named = neither | before | after

data Wording { start: Said, end: Said, before: Part?, after: Part?, named: Named }

fn Wording.text(self) -> Text {
  (first, last) = (@start.text(), @end.text())
  before = @before.map(part => " {part.wording}") else ""
  after = @after.map(part => " {part.wording}") else ""
  match @named {
    :neither => "Tuesday from {first}{before} to {last}{after}"
    :before => "Tuesday {@before?.name else ""} from {first} to {last}{after}"
    :after => "from {first}{before} to {last} on Tuesday {@after?.name else ""}"
  }
}

// A stretch with the same time at both ends is read only if one of them leaves out its am or pm.
fn is_stretch(start: Said, end: Said) -> Bool { start != end or not start.has_half }

test "if the time beside a part of the day can be in that part, it's offered there" (
  start: Said,
  end: Said,
  before: Part?,
  after: Part?,
  named: Named,
) {
  if not is_stretch(start, end) { return }
  all = stretches(Wording { start, end, before, after, named }.text())
  if before is some(part) and is_in(part, start.half_hours) {
    expect all.any(((first, _)) => first.floor_mod(1440) == start.half_hours * 30)
  }

  is_noon = after is some(:morning) and end.text() == "12"
  if after is some(part) and is_in(part, end.half_hours) {
    expect all.any(((_, last)) => last % 1440 == if is_noon { 720 } else { end.half_hours * 30 })
  }
}

test "a day between the times means what it does before them, if a part is there too" (
  start: Said,
  end: Said,
  part: Part,
  drawn: (u8, u8, u8),
) {
  if not is_stretch(start, end) { return }
  (link, joiner) = [("from", "to"), ("from", "until"), ("between", "and")][drawn.0 % 3]
  (own, day) = [
    ("", "Tuesday {part.name}"),
    ("", "12 January {part.wording}"),
    (" {part.wording}", "Tuesday"),
  ][drawn.1 % 3]
  first = "{link} {start.text()}{own}"
  last = "{joiner} {end.text()}{pick(["", " in the morning", " at night", " your time"], drawn.2)}"
  body = "Move it {first} on {day} {last}."
  expect phrases_in(body).size == 1 and shown(body) == shown("Move it {day} {first} {last}.")
}

test "a single time's own part takes nothing away from its day's" {
  (own, part, is_day_first) = (each(Part.all), each(Part.all), each(true, false))
  day = "Tuesday {part.name}"

  // Except on an evening or a night, midnight's own part says which end of the day it's at.
  for half_hours in (if part is :evening | :night { 0 } else { 1 })..48 {
    if not is_in(own, half_hours) { continue }
    said = "{Said { half_hours, has_half: false }.text()} {own.wording}"
    written = Said { half_hours, has_half: true }.text()
    wording = if is_day_first { "{day} at #" } else { "At # on {day}" }
    all = shown(wording.replace("#", said))
    expect shown(wording.replace("#", written)).all(meaning => all.has(meaning))
  }
}

// The rest of this file is a slow model of README.md's rules. It writes in each am or pm that a
// part gives, and has the program read those words, which have no part.

// Returns the time with each am or pm that puts it in the part.
fn Said.in_part(self, part: Part?, is_end: Bool) -> List<Said> {
  given = part else return []
  if is_end and @text() == "12" and given is :morning {
    return [Said { half_hours: 24, has_half: true }]
  }

  [@half_hours % 24, @half_hours % 24 + 24]
    .filter(each => is_in(given, each) and (each == @half_hours or not @has_half))
    .map(half_hours => Said { half_hours, has_half: true })
}

fn Said.in_both_halves(self) -> List<Said> {
  if @has_half { return [] }
  [0, 24].map(half => Said { half_hours: @half_hours % 24 + half, has_half: true })
}

// Returns the stretches that the words mean once each time has taken its am or pm from these parts,
// or both from a part of its own that narrows nothing.
fn Wording.written_out(
  self,
  for_start: Part?,
  for_end: Part?,
  is_idle: (Bool, Bool) = (false, false),
) -> List<(Int, Int)> {
  starts = if is_idle.0 { @start.in_both_halves() } else { @start.in_part(for_start, false) }
  ends = if is_idle.1 { @end.in_both_halves() } else { @end.in_part(for_end, true) }
  var all = List<(Int, Int)>()
  for start in if starts.is_empty() { [@start][..] } else { starts[..] } {
    for end in if ends.is_empty() { [@end][..] } else { ends[..] } {
      minute = start.half_hours * 30
      is_pm = start.has_half and start.half_hours >= 24
      if is_pm and @end.text() == "12" and for_end is some(:morning) { all.push((minute, 1440)) }
      all.append(
        if is_stretch(start, end) {
          stretches("Tuesday from {start.text()} to {end.text()}")
        } else if minute == 0 {
          [(0, 1440), (1440, 2880)]
        } else {
          [(minute, minute + 1440)]
        }
      )
    }
  }

  // A morning's midnight begins the day, and a night's ends it.
  other_midnight = if for_start is some(:morning) { 1440 } else { 0 }
  all.filter(((first, _)) => starts.is_empty() or first != other_midnight)
}

fn Wording.expected(self) -> List<(Int, Int)> {
  fits_start = not @start.in_part(@before, false).is_empty()
  fits_end = not @end.in_part(@after, true).is_empty()
  for_start = if fits_start { @before } else if fits_end { none } else { @after }
  for_end = if fits_end { @after } else if fits_start { none } else { @before }
  var all = @written_out(
    for_start,
    for_end,
    (
      @before is not none
        and not fits_start
        and (fits_end or @end.in_part(@before, true).is_empty()),
      @after is not none
        and not fits_end
        and (fits_start or @start.in_part(@after, false).is_empty()),
    ),
  )

  if @before is none and @after is some(:morning | :night) {
    if not @start.in_part(@after, false).is_empty() { all.append(@written_out(@after, none)) }
  }

  is_late = (@before else @after) is some(:evening | :night)
    or (@named is :after and @after is some(:evening | :night))
  for (first, last) in copy all {
    if is_late and first < 360 { all.push((first + 1440, last + 1440)) }
  }

  all.map(((first, last)) => {
    names_end = (@named is :after and @after is some(:morning))
      or (@named is :before and @before is some(:morning) and not fits_start)
    back = if names_end and is_in(:morning, last % 1440 / 30) { last / 1440 * 1440 } else { 0 }
    (first - back, last - back)
  })
}

fn expect_model(wording: Wording) {
  if not is_stretch(wording.start, wording.end) { return }
  expect Set.of(stretches(wording.text())) == Set.of(wording.expected())
}

test "a stretch means what it would with the am or pm that its parts give" (wording: Wording) {
  expect_model(wording)
}

test "so does a stretch between any two hours, with one part in any place" {
  set_time_limit(120s)
  (part, named) = (each(Part.all), each(Named.all))
  (before, after) = each<(Part?, Part?)>((part, none), (none, part))
  for first in 0..12 {
    for last in 0..12 {
      start = Said { half_hours: first * 2, has_half: false }
      end = Said { half_hours: last * 2, has_half: false }
      expect_model(Wording { start, end, before, after, named })
    }
  }
}
