// The words and styles in which a phrase's meanings are shown.
import unicode
import extra/tui { Run, Style }
import ./calendar { plain_date, short_date, time_of_day, weekday_of }
import ./clocks { Clock, Parties }
import ./conversion { Bounds, Local }
import ./letter { HeaderProblem, Mention }
import ./meanings { Meaning, Trouble, Warning, WholeDay }
import ./timeline { offset_text }

// A line that's wrapped to fit, with every row after the first indented under its text.
pub data Line { margin: Text = "", runs: List<Run> }

pub table Standing | color: tui.Color {
  clear            | :green
  open             | :cyan
  warned           | :yellow
  unreadable       | :red
}

pub fn standing_of(mention: Mention) -> Standing {
  // Only a phrase that has no second meaning and no warning looks clear.
  claim if result is :clear {
    mention.outcome is :meanings(all)
      and all.size <= 1
      and all.all(each => each.warnings.is_empty())
  }

  claim (result is :warned) == mention.meanings().any(each => not each.warnings.is_empty())
  claim (result is :unreadable) == (mention.outcome is :trouble(_))

  match mention.outcome {
    :trouble(_) => :unreadable
    :meanings(all) if all.any(meaning => not meaning.warnings.is_empty()) => :warned
    :meanings(all) => if all.size > 1 { :open } else { :clear }
  }
}

pub fn title_of(mention: Mention) -> Text { mention.words.words().list().join(" ") }

pub fn card(mention: Mention, parties: Parties, is_current: Bool) -> List<Line> {
  claim if mention.outcome is :trouble(trouble) { result.has(alert(trouble_text(trouble), :red)) }
  claim if mention.outcome is :meanings([only]) { result[1..] == meaning_lines(only, "", parties) }
  claim if mention.outcome is :meanings(all) and all.size > 1 {
    every index, each in all {
      every line in numbered_lines(each, index, parties) { result.has(line) }
    }
  }

  style = Style { color: standing_of(mention).color, bold: true, reverse: is_current }
  var title: List<Run> = [Run { text: title_of(mention), style }]
  var lines = List<Line>()
  match mention.outcome {
    :trouble(trouble) => lines.push(alert(trouble_text(trouble), :red))
    :meanings([only]) => lines = meaning_lines(only, "", parties)
    :meanings(all) => {
      title.push(Run { text: "  {all.size} meanings", style: Style { color: :cyan } })
      for index, each in all { lines.append(numbered_lines(each, index, parties)) }
    }
  }

  [Line { margin: if is_current { "> " } else { "  " }, runs: title }] + lines
}

// Returns the lines for one of several meanings, which are numbered from 1.
pub fn numbered_lines(meaning: Meaning, index: Size, parties: Parties) -> List<Line> {
  meaning_lines(meaning, "{index + 1}", parties)
}

pub fn meaning_lines(meaning: Meaning, number: Str, parties: Parties) -> List<Line> {
  // It ends with a line for each warning, after at least one for its time.
  claim result.size > meaning.warnings.size
  claim every at, warning in meaning.warnings {
    result[result.size - meaning.warnings.size + at] == alert(warning_text(warning), :yellow)
  }

  var lines = match meaning.when {
    :at(at) => side_lines((moment_text(at.writer), moment_text(at.reader)), parties)
    :stretch(start, end) => {
      sides = (stretch_text(start.writer, end.writer), stretch_text(start.reader, end.reader))
      side_lines(sides, parties)
    }
    :move(was, now) => {
      sides = (move_text(was.writer, now.writer), move_text(was.reader, now.reader))
      side_lines(sides, parties) + [aside("Read as a move to an earlier time.")]
    }
    :whole_day(whole) => day_lines(whole, meaning.clock, parties)
    :day_range(first, last) => {
      day_lines(first, meaning.clock, parties)
        + [aside("to")]
        + day_lines(last, meaning.clock, parties)
    }
  }

  lines[0].margin = "{number.pad_start(3)} "
  if meaning.clock is some(clock) and clock.title() != "{parties.writer.name} time" {
    lines.push(aside("Read as {clock.title()}."))
  }

  if meaning.length is not none {
    lines.push(aside("Read as a length of time that starts then."))
  }

  if meaning.shared_link is some(link) { lines.push(aside("Read as \"{link}\" that time.")) }
  lines + meaning.warnings.map(warning => alert(warning_text(warning), :yellow))
}

// Returns the writer's line, and the reader's if they're somewhere else.
fn side_lines(sides: (Text, Text), parties: Parties) -> List<Line> {
  width =
    max(unicode.display_width(parties.writer.name), unicode.display_width(parties.reader.name))
  for_writer = "{unicode.pad_end(parties.writer.name, width)}  {sides.0}"
  var lines: List<Line> = [Line { margin: "    ", runs: [Run { text: for_writer }] }]
  if parties.reader.name != parties.writer.name {
    text = "{unicode.pad_end(parties.reader.name, width)}  {sides.1}"
    lines.push(Line { margin: "    ", runs: [Run { text, style: Style { bold: true } }] })
  }

  lines
}

fn aside(text: Str) -> Line {
  Line { margin: "    ", runs: [Run { text, style: Style { dim: true } }] }
}

fn alert(text: Str, color: tui.Color) -> Line {
  Line { margin: "  ! ", runs: [Run { text, style: Style { color } }] }
}

// A day that names no clock is the writer's.
pub fn bounds_shown(whole: WholeDay, parties: Parties) -> Bounds? {
  whole.bounds else conversion.bounds_of(whole.day, :place(parties.writer), parties)
}

fn day_lines(whole: WholeDay, clock: Clock?, parties: Parties) -> List<Line> {
  date = short_date(whole.day)
  bounds = bounds_shown(whole, parties)
    else return side_lines((date, "The table doesn't cover that day."), parties)
  owner = (clock else :place(parties.writer)).title()
  sides = [(bounds.start.writer, bounds.end.writer), (bounds.start.reader, bounds.end.reader)]
  texts = sides.map(((start, end)) => {
    if owner == "{start.place} time" { "{date}, the whole day" } else { stretch_text(start, end) }
  })

  side_lines((texts[0], texts[1]), parties)
}

fn moment_text(local: Local) -> Text {
  time = time_of_day(local.minute).pad_start(8)
  "{short_date(local.day).pad_end(15)} {time} {offset_text(local.offset)}"
}

fn stretch_text(start: Local, end: Local) -> Text { pair_text(start, "to", end) }

fn move_text(was: Local, now: Local) -> Text { pair_text(was, "moved to", now) }

fn pair_text(start: Local, joiner: Str, end: Local) -> Text {
  day = if end.day == start.day { "" } else { "{short_date(end.day)} " }
  offset = if end.offset == start.offset { "" } else { " {offset_text(end.offset)}" }
  "{moment_text(start)} {joiner} {day}{time_of_day(end.minute)}{offset}"
}

fn warning_text(warning: Warning) -> Text {
  match warning {
    :contradiction(wrong) => {
      "{plain_date(wrong.day)} is a {weekday_of(wrong.day).title}, not a {wrong.stated.title}."
    }
    :skipped(place, jump) => {
      (from, to) = (time_of_day(jump.at + jump.before), time_of_day(jump.at + jump.after))
      "{place} skips this time: its clocks jump from {from} to {to}."
    }
    :repeated(place) => "This time comes twice in {place}, because its clocks go back."
    :out_of_season(place, offset) => "{place} isn't on {offset_text(offset)} at that time."
    :weekend(place, day) => "{weekday_of(day).title} is the weekend in {place}."
    :day_off(place, day) => "{plain_date(day)} is a day off in {place}."
    :outside_hours(place) => "This is outside working hours in {place}."
    :partly_outside_hours(place) => "Part of this is outside working hours in {place}."
    :unknown_place(name) => "{name} isn't in the table, so this wasn't read on its clock."
    :day_guessed => "No day is given with this time, so check the date."
    :echo_differs => "The time in brackets is a different one."
  }
}

pub fn trouble_text(trouble: Trouble) -> Text {
  match trouble {
    :not_in_calendar => "There's no such date."
    :vague => "It isn't clear which day this is. Give a date."
    :not_covered => "The table of clock changes doesn't cover that day."
    :unknown_clock(name) => "{name} isn't in the table."
    :ends_too_soon => "Because of a clock change, this ends before it starts."
    :backward_range => "The second day of this range isn't after the first."
    :range_with_time => "A range of days can't have a time of day. Give each day."
    :not_rising => "The days in this list don't rise. Give this one its month."
  }
}

pub fn problem_text(problem: HeaderProblem) -> Text {
  match problem {
    :missing(field) => {
      "The {field.label}: line is missing. A letter starts with From:, To: and Date: lines."
    }
    :repeated(field) => "There's more than one {field.label}: line."
    :unknown_place(field, name) => "{field.label}: \"{name}\" isn't a place in the table."
    :bad_date => "The Date: line needs a date such as 2027-01-07."
    :bad_hours(field) => "The {field.label}: line needs a start and a later end, as in 09:00-17:30."
    :bad_days_off(field) => {
      "The {field.label}: line needs dates, or runs from a first to a last, as in "
        + "2027-01-18, 2027-12-24 to 2027-12-31."
    }
    :unused(field) => {
      "The {field.label}: line isn't used. Write its name just so, with the colon, and put it right after Date:."
    }
  }
}

pub fn rows_of(lines: [Line], columns: Size) -> List<List<Run>> {
  lines.flat_map(line => {
    var rows = tui.wrap(line.runs, max(columns - line.margin.size, 1))
    for index, edit row in rows {
      row.insert(0, Run {
        text: if index == 0 { line.margin } else { " ".repeat(line.margin.size) },
      })
    }

    rows
  })
}
