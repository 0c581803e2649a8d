// The editor's state, and what the writer can do to it. This module knows nothing about the screen.
import io
import extra/tui

// What the editor is waiting for.
pub type Mode = typing | confirming_quit

pub type App {
  pub editor: tui.Editor,
  pub mode: Mode = :typing,
  pub notice: Text = "",  // The outcome of the last key, if it needs telling.
  path: Path,
  saved: Text,  // The text as it was opened or last saved.
  is_discarded: Bool = false,
}

pub fn App.new(path: Path, text: Str) -> App {
  App { editor: tui.Editor.with_text(text, []), path, saved: text }
}

pub fn App.cursor(self) -> Size { @editor.before_cursor.size }

pub fn App.has_unsaved_work(self) -> Bool { not @is_discarded and @editor.text() != @saved }

pub fn App.save(edit self) {
  text = @editor.text()
  io.save(@path, text)
  @saved = text
}

pub fn App.discard(edit self) { @is_discarded = true }
