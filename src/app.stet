// The editor's state, and what the writer can do to it. This module knows nothing about the screen.
import io
import extra/tui
import ./leftovers
import ./letter { Mention, Reading }
import ./losses
import ./meanings { Meaning, When }
import ./places { Table }
import ./rewriting
import ./cards

// What the editor is waiting for.
pub type Mode = typing | choosing(selected: Size) | confirming_quit

pub type App {
  pub editor: tui.Editor,
  pub mode: Mode = :typing,
  pub notice: Text = "",  // The outcome of the last key, if it needs telling.
  pub readonly table: Frozen<Table>,
  pub readonly reading: Frozen<Reading>,
  read_text: Text,  // The text that `reading` is of.
  path: Path,
  saved: Text,  // The text as it was opened or last saved.
  is_discarded: Bool = false,
}
  claim @reading.value == letter.read(@read_text, @table)

pub fn App.new(path: Path, text: Str, take table: Table) -> App {
  reading = Frozen.of(letter.read(text, table))
  editor = tui.Editor.with_text(text, [])
  App { editor, table: Frozen.of(table), reading, read_text: text, path, saved: text }
}

// Reads the letter again if it has changed.
pub fn App.refresh(edit self) {
  claim @read_text == @editor.text()
  claim identical(self, App { ..old self, reading: @reading, read_text: @read_text })

  text = @editor.text()
  if text == @read_text { return }
  @reading = Frozen.of(letter.read(text, @table))
  @read_text = text
}

pub fn App.mentions(self) -> [Mention] { @reading.value.mentions() }

// Returns the position of the last phrase that starts at or before the cursor, or else the first.
pub fn App.current(self) -> Size? {
  if @mentions().is_empty() { return none }
  @mentions().find_last_where(mention => mention.start <= @cursor()) else 0
}

// Puts the cursor at the start of the phrase after the current one, or before it, going round.
pub fn App.go_to_next(edit self, is_back: Bool) {
  current = @current() else return
  is_before_all = @cursor() < @mentions()[0].start
  step = if is_back { -1 } else if is_before_all { 0 } else { 1 }
  @editor.set_cursor(@mentions()[(current + step).floor_mod(@mentions().size)].start)
}

pub fn App.current_mention(self) -> read Mention? { @mentions().get(try @current()) }

// Writes the current phrase in full if it has one meaning, and asks which if it has more.
pub fn App.rewrite(edit self) {
  // The letter is left alone unless there's exactly one meaning.
  claim if not (old @current_mention() is some(mention) and mention.outcome is :meanings([_])) {
    identical(@editor, old @editor)
  }

  mention = @current_mention() else {
    @notice = "There's no phrase to rewrite."
    return
  }

  dependent = @mentions().find_where(other => other.only_through == mention.start)
  match mention.outcome {
    :trouble(trouble) => @notice = "Not rewritten. {cards.trouble_text(trouble)}"
    _ if dependent is some(day) => @notice = cards.stranded_text(@mentions()[day])
    :meanings([only]) => @rewrite_as(only)
    :meanings(_) => @mode = :choosing(0)
  }
}

// Replaces the current phrase with one of its meanings, as one step to undo.
pub fn App.rewrite_as(edit self, meaning: Meaning) {
  require @read_text == @editor.text()

  @mode = :typing
  current = @current() else panic("there's no phrase")
  if leftovers.are_beside(@read_text, @mentions(), current) {
    @notice = "Not rewritten, because part of a date would be left behind. Give each day its month."
    return
  }

  mention = copy @mentions()[current]
  words = rewriting.replacement(@read_text, mention, meaning, @table) else {
    @notice = "Not rewritten, because the words around it would change its meaning."
    return
  }

  text = @read_text[..mention.start] + words + @read_text[mention.end..]
  reading = letter.read(text, @table)
  if @loss_in(reading, current, text.size - @read_text.size) is some(reason) {
    @notice = reason
    return
  }

  others = @meanings_outside(mention.start, mention.end)

  // `Editor.replace` would move the phrase's end if an invisible joiner followed it.
  end = mention.start + words.size
  @editor.set_text(text[..end], text[end..])
  @reading = Frozen.of(reading)
  @read_text = text

  // Another phrase may have taken its day or its clock from this one.
  @notice = if @meanings_outside(mention.start, end) == others {
    "Rewritten. Ctrl-Z undoes it."
  } else {
    "Rewritten. That changed how another phrase is read, so check it too."
  }
}

// Says why the letter mustn't come to be read this way, if another phrase has to be settled first.
fn App.loss_in(self, reading: Reading, current: Size, growth: Int) -> Text? {
  rewrite = losses.Rewrite { before: @mentions(), current, growth, after: reading.mentions() }
  if rewrite.outermost_stranded() is some(day) { return cards.stranded_text(@mentions()[day]) }

  // A choice among several meanings may rule out some of another phrase's.
  if @mentions()[current].meanings().size > 1 { return none }
  cards.loss_text(@mentions()[try rewrite.first_to_lose()])
}

fn App.meanings_outside(self, start: Size, end: Size) -> List<List<When>> {
  @mentions()
    .filter(each => each.end <= start or each.start >= end)
    .map(each => each.meanings().map(meaning => meaning.when))
}

pub fn App.cursor(self) -> Size { @editor.before_cursor.size }

pub fn App.has_unsaved_work(self) -> Bool { not @is_discarded and @editor.text() != @saved }

pub fn App.save(edit self) {
  text = @editor.text()
  io.save(@path, text)
  @saved = text
}

pub fn App.discard(edit self) { @is_discarded = true }
