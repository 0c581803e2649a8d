// The part of the screen that holds the letter: its wrapped text, and the keys that edit it.
import extra/term_ui as ui
import extra/tui { Editor, Frame, StyledRange }
import ./keyboard

pub fn show(edit editor: Editor, styles: [StyledRange]) {
  ui.with_size((columns, rows) => {
    ui.on_event(event => {
      if not handle(edit editor, event, columns, rows) { return false }
      if event is :key(..) {
        for next in keyboard.typed_ahead() { _ = handle(edit editor, next, columns, rows) }
      }

      true
    })

    ui.canvas((edit frame) => draw(edit frame, editor, styles))
  })
}

// Returns false if the event isn't for the text.
fn handle(edit editor: Editor, event: tui.Event, columns: Size, rows: Size) -> Bool {
  match event {
    :key(:enter, _) => _ = editor.handle_event(:paste("\n"))
    :key(:up, :plain) => _ = editor.move_by_row(false, columns)
    :key(:down, :plain) => _ = editor.move_by_row(true, columns)
    :key(:page_up, :plain) => for _ in 0..rows { _ = editor.move_by_row(false, columns) }
    :key(:page_down, :plain) => for _ in 0..rows { _ = editor.move_by_row(true, columns) }
    :key(:home, :ctrl) => editor.set_cursor(0)
    :key(:end, :ctrl) => editor.set_cursor(editor.text().size)
    :key(:char('z'), :ctrl) => _ = editor.undo()
    :key(:char('y'), :ctrl) => _ = editor.redo()
    else => return editor.handle_event(event)
  }

  true
}

// Draws the text with the cursor's row as near the middle as the ends of the letter allow. An
// Editor would keep it on the bottom row, so a second one lays out the lines on both sides of it.
fn draw(edit frame: Frame, editor: Editor, styles: [StyledRange]) {
  before = last_lines(editor.before_cursor, frame.rows)
  after = first_lines(editor.after_cursor, frame.rows)
  start = editor.before_cursor.size - before.size
  var nearby = Editor.new([])
  nearby.set_text(before, after)

  moved = styles
    .filter(range => range.start >= start)
    .map(range => StyledRange { ..range, start: range.start - start, end: range.end - start })
  (rows, (column, row)) = nearby.visible_rows(frame.columns, before.size + after.size + 2, moved)
  top = max(min(row - frame.rows / 2, rows.size - frame.rows), 0)
  for at, runs in rows[top..].first_items(frame.rows) { frame.put_row(0, at, runs) }
  frame.cursor = (column, row - top)
}

// Returns the end of `text`, with at most `count` line breaks in it.
fn last_lines(text: Str, count: Size) -> Str {
  var end = text.size
  for _ in 0..=count { end = text[..end].find_last('\n') else return text }
  text[end + 1..]
}

// Returns the start of `text`, with at most `count` line breaks in it.
fn first_lines(text: Str, count: Size) -> Str {
  var end = 0
  for _ in 0..count { end += 1 + (text[end..].find('\n') else return text) }
  text[..end]
}
