// The editor's state, and what the writer can do to it. This module knows nothing about the screen.
import extra/tui
import ./conversion { Conversion }
import ./drafts { Draft }
import ./letter { Mention, Reading }
import ./meanings { Meaning }
import ./notices
import ./places { Table }
import ./planning { Target }
import ./saving { Choice, Conflict }
import ./slots { Offer }
import ./writing_out { Original, is_written_out }

// What a numbered list asks for. The slots are those that were found for that meaning.
pub type Question = meaning_to_write | meaning_for_slots | slot(Meaning, Offer)

// What the editor is waiting for. `typed` is the start of a choice's number, or 0.
pub type Mode =
  | typing
  | choosing(Question, selected: Size, typed: Size)
  | confirming_quit
  | confirming_save(Conflict, is_quitting: Bool)

pub type App {
  pub editor: tui.Editor,
  pub mode: Mode = :typing,
  pub notice: Text = "",  // The outcome of the last key, if it needs telling.
  pub readonly table: Frozen<Table>,
  pub readonly reading: Frozen<Reading>,
  read_text: Text,  // The text that `reading` is of.
  path: Path,
  saved: Text,   // The text as it was opened or last saved.
  is_new: Bool,  // The letter had no file, and hasn't been saved yet.
  is_discarded: Bool = false,
}
  claim @reading.value == letter.read(@read_text, @table)
  claim every method except [save] { @saved == old @saved and @is_new == old @is_new }
  claim every method except [discard] { @is_discarded == old @is_discarded }

spec fn text_in(editor: tui.Editor) -> [u8] { editor.before_cursor + editor.after_cursor }

pub fn App.new(path: Path, text: Str, take table: Table, is_new: Bool = false) -> App {
  reading = Frozen.of(letter.read(text, table))
  editor = tui.Editor.with_text(text, [])
  App { editor, table: Frozen.of(table), reading, read_text: text, path, saved: text, is_new }
}

// Reads the letter again if it has changed.
pub fn App.refresh(edit self) {
  claim @read_text == @editor.text()
  claim identical(self, App { ..old self, reading: @reading, read_text: @read_text })

  text = @editor.text()
  if text == @read_text { return }
  @reading = Frozen.of(letter.read(text, @table))
  @read_text = text
}

pub fn App.mentions(self) -> [Mention] { @reading.value.mentions() }

// Returns the position of the last phrase that starts at or before the cursor, or else the first.
pub fn App.current(self) -> Size? {
  if @mentions().is_empty() { return none }
  @mentions().find_last_where(mention => mention.start <= @cursor()) else 0
}

// Puts the cursor at the start of the phrase after the current one, or before it, going round.
pub fn App.go_to_next(edit self, is_back: Bool) {
  current = @current() else return
  is_before_all = @cursor() < @mentions()[0].start
  step = if is_back { -1 } else if is_before_all { 0 } else { 1 }
  @editor.set_cursor(@mentions()[(current + step).floor_mod(@mentions().size)].start)
}

pub fn App.current_mention(self) -> read Mention? { @mentions().get(try @current()) }

// Whether `rewrite` would list the current phrase's meanings, and ask which is meant.
pub fn App.would_ask(self) -> Bool {
  @current_mention() is some(mention)
    and mention.meanings().size > 1
    and not @mentions().any(other => other.only_through == mention.start)
}

// Writes the current phrase in full if it has one meaning, and asks which if it has more.
pub fn App.rewrite(edit self) {
  claim if (old self).would_ask() { @mode is :choosing(:meaning_to_write, ..) }

  // The letter is left alone unless there's exactly one meaning.
  claim if not (old @current_mention() is some(mention) and mention.outcome is :meanings([_])) {
    identical(@editor, old @editor)
  }

  // So it is while another day is read only through this one.
  claim if (old self).current_mention() is some(mention)
      and (old self).mentions().any(other => other.only_through == mention.start) {
    identical(@editor, old @editor) and @mode == old @mode
  }

  // Otherwise it's only changed as that meaning's plan allows.
  claim identical(@editor, old @editor)
    or ((old self).current_mention() is some(mention)
      and mention.outcome is :meanings([only])
      and (old self).target().plan(only, none) is :allowed(draft)
      and text_in(@editor) == draft.text)

  match @first_step() {
    :refuse(reason) => @notice = reason
    :take_only(only) => @rewrite_as(only)
    :ask => @mode = :choosing(:meaning_to_write, 0, 0)
  }
}

// What Ctrl-R and Ctrl-T both begin with.
type FirstStep = refuse(Text) | take_only(Meaning) | ask

fn App.first_step(self) -> FirstStep {
  mention = @current_mention() else return :refuse(notices.no_phrase)
  dependent = @mentions().find_where(other => other.only_through == mention.start)
  match mention.outcome {
    :trouble(trouble) => :refuse(notices.flagged(trouble))
    _ if dependent is some(day) => :refuse(notices.stranded(@mentions()[day]))
    :meanings([only]) => :take_only(only)
    :meanings(_) => :ask
  }
}

// Lists the slots for the current phrase if it has one meaning, and asks which if it has more.
pub fn App.find_time(edit self) {
  claim identical(self, App { ..old self, mode: @mode, notice: @notice })
  claim if (old self).would_ask() { @mode is :choosing(:meaning_for_slots, ..) }
  claim if old @mode is :typing and @mode is :choosing(:slot(meaning, offer), ..) {
    (old self).current_mention() is some(mention)
      and mention.meanings() == [meaning]
      and (old self).is_offer_for(meaning, offer)
  }

  match @first_step() {
    :refuse(reason) => @notice = reason
    :take_only(only) => @list_slots(only)
    :ask => @mode = :choosing(:meaning_for_slots, 0, 0)
  }
}

spec fn App.is_offer_for(self, meaning: Meaning, offer: Offer) -> Bool {
  @reading.value is :read(envelope, _)
    and slots.find(meaning, envelope) returns found
    and offer == found
}

// Asks which slot should take the current phrase's place, or says why none can.
pub fn App.list_slots(edit self, meaning: Meaning) {
  claim identical(self, App { ..old self, mode: @mode, notice: @notice })
  claim @mode is :typing
    or (@mode is :choosing(:slot(asked, offer), ..)
      and asked == meaning
      and (old self).is_offer_for(meaning, offer))

  // Slots are kept from the writer only if none of them could be written.
  claim if @mode is :typing
      and old @reading.value is :read(envelope, _)
      and slots.find(meaning, envelope) returns offer {
    every start in offer.starts { (old self).target().plan(meaning, start) is :refused(_) }
  }

  :read(envelope, _) = @reading.value else panic("the letter is unread")
  offer = slots.find(meaning, envelope) catch unfit {
    (@mode, @notice) = (:typing, notices.unfit(unfit))
    return
  }

  refusal = if offer.starts.is_empty() {
    notices.no_slot(meaning, offer.has_gone_by, envelope.parties)
  } else {
    @refusal_of_all(meaning, offer.starts)
  }

  match refusal {
    some(reason) => (@mode, @notice) = (:typing, reason)
    none => @mode = :choosing(:slot(meaning, offer), 0, 0)
  }
}

// Says why the first slot would be refused, if they all would. Each try reads the whole letter
// again, so a long list isn't tried until one of its slots is chosen.
fn App.refusal_of_all(self, meaning: Meaning, starts: [Conversion]) -> Text? {
  claim if result is not none {
    every start in starts { @target().plan(meaning, start) is :refused(_) }
  }

  if starts.size > slots.nearest_count { return none }
  var first: Text? = none
  for start in starts {
    :refused(reason) = @target().plan(meaning, start) else return none
    if first is none { first = reason }
  }

  first
}

// Replaces the current phrase with one of its meanings, or with a slot that was found for that, as
// one step to undo.
pub fn App.rewrite_as(edit self, meaning: Meaning, slot: Conversion? = none) {
  require @read_text == @editor.text()

  // A refusal changes only the notice, and closes the dialog.
  claim if (old self).target().plan(meaning, slot) is :refused(reason) {
    identical(self, App { ..old self, mode: :typing, notice: reason })
  }

  claim if (old self).target().plan(meaning, slot) is :allowed(draft) {
    text_in(@editor) == draft.text and @read_text == draft.text
  }

  plan = @target().plan(meaning, slot)
  @mode = :typing
  draft = match take plan {
    :allowed(allowed) => allowed
    :refused(reason) => {
      @notice = reason
      return
    }
  }

  target = @target()
  cursor = target.end_in(draft)
  @notice = target.notice_for(draft, is_slot: slot is not none)
  @install(draft, cursor)
}

fn App.target(self) -> Target {
  claim @current() == result.current and result.mentions == @mentions()
  claim result.text == @read_text and result.table == @table.value

  current = @current() else panic("there's no phrase")
  Target { text: @read_text, mentions: @mentions(), current, table: @table.value }
}

// Makes the draft the letter, as one step to undo.
fn App.install(edit self, take draft: Draft, cursor: Size) {
  proved require draft.reading == letter.read(draft.text, @table)
  claim text_in(@editor) == old draft.text and @read_text == old draft.text
  claim identical(self, App {
    ..old self,
    editor: @editor,
    reading: @reading,
    read_text: @read_text,
  })

  set_text(edit @editor, draft.text[..cursor], draft.text[cursor..])
  @reading = Frozen.of(take draft.reading)
  @read_text = take draft.text
}

// `Editor.replace` would move the phrase's end if an invisible joiner followed it.
fn set_text(edit editor: tui.Editor, before: Str, after: Str) {
  claim text_in(editor) == before + after

  editor.set_text(before, after)
}

// Writes out the green phrases, as one step to undo, and goes to the first phrase that's left.
pub fn App.write_out_all(edit self) {
  require @read_text == @editor.text()
  claim if old @reading.value is :unread(_) { identical(self, App { ..old self, notice: @notice }) }
  claim @mode == old @mode

  // The letter is changed only to the draft that was checked.
  claim text_in(@editor) == text_in(old @editor)
    or ((old self).original().write_out() is some(batch) and text_in(@editor) == batch.draft.text)

  claim if old @reading.value is :read(..) and (old self).original().write_out() is some(batch) {
    text_in(@editor) == batch.draft.text
  }

  if @reading.value is :unread(_) {
    @notice = notices.bad_header
    return
  }

  original = @original()
  batch = original.write_out() else return @point_to_unwritten()
  left = original.left_by(batch)
  cursor = left.first() else original.moved(@cursor(), batch)
  written = batch.words.count(words => words is not none)
  @install(take batch.draft, cursor)

  // The counts don't show a phrase that's new, or one that was written out and now means more.
  changes_others = @mentions().count(mention => not is_written_out(mention)) > left.size
  @notice = notices.tally(written, left.size, changes_others)
}

fn App.original(self) -> Original {
  Original { text: @read_text, mentions: @mentions(), table: @table.value }
}

fn App.point_to_unwritten(edit self) {
  left = @mentions().filter(mention => not is_written_out(mention))
  if left.first() is some(first) { @editor.set_cursor(first.start) }
  @notice = notices.tally(0, left.size)
}

pub fn App.cursor(self) -> Size { @editor.before_cursor.size }

pub fn App.has_unsaved_work(self) -> Bool {
  claim result == (text_in(@editor) != @saved and not @is_discarded)

  not @is_discarded and @editor.text() != @saved
}

// If the file's text is kept too, the editor gains it above the letter, as one step to undo.
pub fn App.save(edit self, choice: Choice) {
  claim before saving.write(path, text, known, chosen) {
    path == old @path
      and text == text_in(old @editor)
      and chosen == choice
      and (known is not some(read) or (read == old @saved and not old @is_new))
  }

  // The letter counts as saved only once all of it is in its file.
  claim if succeeds {
    last saving.write returned above
      and text_in(@editor) == above + text_in(old @editor)
      and @saved == text_in(@editor)
      and not @is_new
  }

  claim if fails { identical(self, old self) }
  claim if choice is :ask | :replace { identical(@editor, old @editor) }
  claim identical(self, App { ..old self, editor: @editor, saved: @saved, is_new: @is_new })

  above = saving.write(@path, @editor.text(), if @is_new { none } else { @saved }, choice)
  if not above.is_empty() {
    set_text(edit @editor, above + @editor.before_cursor, copy @editor.after_cursor)
  }

  @saved = @editor.text()
  @is_new = false
}

pub fn App.discard(edit self) { @is_discarded = true }
