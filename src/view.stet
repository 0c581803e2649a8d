// What the screen shows, and what each key does.
import io
import extra/term_ui as ui
import extra/tui { Style }
import ./app { App, Question }
import ./cards
import ./meanings { Meaning }
import ./meanings_pane
import ./notices
import ./saving { Choice, Conflict }
import ./slots
import ./text_pane

const key_help = "^R rewrite  ^G rewrite all  ^T find a time  Tab next  ^Z undo  ^S save  ^Q quit"

// From this width on, the meanings are beside the letter and not below it.
const wide_screen = 130
const choice_width = 78

// This runs again after every key, so it changes the state only inside a handler, apart from
// bringing the reading up to date.
pub fn show(edit app: App) {
  // Text that this editor hasn't read or written is replaced only by Ctrl-O, which no typing or
  // paste gives.
  claim before App.save(_, choice) {
    choice is not :replace
      or (last ui.is_pressed(key, mods, _) returned true and key == :char('o') and mods == :ctrl)
  }

  // An editor that stays open has to hold all that it keeps.
  claim before App.save(_, choice) { choice is not :keep_any_bytes }

  app.refresh()
  ui.intercept_keys(event => {
    app.notice.clear()
    app.mode is :typing and run_command(edit app, event)
  })

  ui.with_size((columns, _) => if columns >= wide_screen {
    ui.row(height: :fill, () => panes(edit app))
  } else {
    ui.column(height: :fill, () => panes(edit app))
  })

  status_line(app)
  match app.mode {
    :typing => {}
    :choosing(question, selected, typed) => ask(edit app, question, selected, typed)
    :confirming_quit => quit_dialog(edit app)
    :confirming_save(conflict, is_quitting) => conflict_dialog(edit app, conflict, is_quitting)
  }
}

fn panes(edit app: App) {
  title = if app.has_unsaved_work() { "Letter (unsaved)" } else { "Letter" }
  styles = phrase_styles(app)
  ui.panel(title, width: :fill, height: :fill, padding: (1, 0), () => {
    text_pane.show(edit app.editor, styles)
  })

  meanings_pane.show(app)
}

fn phrase_styles(app: App) -> List<tui.StyledRange> {
  current = app.current()
  List.filled_by(app.mentions().size, index => {
    mention = app.mentions()[index]
    color = cards.standing_of(mention).color
    style = Style { color, underline: true, bold: current == index }
    tui.StyledRange { start: mention.start, end: mention.end, style }
  })
}

// Returns false if the event isn't one of the program's commands.
fn run_command(edit app: App, event: tui.Event) -> Bool {
  claim if (old app).has_unsaved_work() { ui.quit never called }

  match event {
    :key(:tab, mods) => app.go_to_next(mods.has_shift)
    :key(:char('r'), :ctrl) => app.rewrite()
    :key(:char('g'), :ctrl) => app.write_out_all()
    :key(:char('t'), :ctrl) => app.find_time()
    :key(:char('s'), :ctrl) => _ = save(edit app, :ask, is_quitting: false)
    :key(:char('q' | 'c'), :ctrl) if app.has_unsaved_work() => app.mode = :confirming_quit
    :key(:char('q' | 'c'), :ctrl) => ui.quit()
    else => return false
  }

  true
}

// Returns whether the letter was saved. `is_quitting` is remembered if there's a question to ask.
fn save(edit app: App, choice: Choice, is_quitting: Bool) -> Bool {
  app.mode = :typing
  app.save(choice) catch e {
    match e {
      Conflict(conflict) => app.mode = :confirming_save(conflict, is_quitting)
      io.Error(reason) => app.notice = notices.not_saved(reason)
    }

    return false
  }

  app.notice = notices.saved
  true
}

fn status_line(app: App) {
  if app.notice.is_empty() { return ui.label(key_help, style: Style { dim: true }) }
  ui.text(app.notice, style: Style { bold: true })
}

fn ask(edit app: App, question: Question, selected: Size, typed: Size) {
  if question is :slot(meaning, offer) {
    title = if offer.is_nearest {
      "These are only the nearest times that suit you both"
    } else {
      "These times suit you both"
    }

    all = offer.starts.map(slots.as_meaning)
    index = choice_dialog(edit app, title, all, selected, typed) else return
    return app.rewrite_as(meaning, offer.starts[index])
  }

  mention = copy (app.current_mention() else panic("there's no phrase"))
  :meanings(all) = mention.outcome else panic("the phrase has no meanings")
  index = choice_dialog(edit app, "Which do you mean?", all, selected, typed) else return
  if question is :meaning_to_write {
    app.rewrite_as(all[index])
  } else {
    app.list_slots(all[index])
  }
}

// Returns the position of the choice, once it's made.
fn choice_dialog(edit app: App, title: Str, all: [Meaning], selected: Size, typed: Size) -> Size? {
  :read(envelope, _) = app.reading.value else panic("the letter is unread")
  choices = List.filled_by(all.size, index => {
    lines = cards.numbered_lines(all[index], index, envelope.parties)
    cards.rows_of(lines, choice_width - 4)
  })

  var chosen: Size? = none
  ui.dialog(title, title, width: :fixed(choice_width), gap: 1, () => {
    height = choices.sum(rows => rows.size)
    highlighted = ui.list("meanings", all.size, selected, height: :at_most(height), index => {
      for row in choices[index] { ui.styled_text(row) }
    })

    if highlighted != selected { highlight(edit app, highlighted, 0) }
    for value, digit in "0123456789".char_list() {
      if not ui.is_pressed(:char(digit)) { continue }
      number = typed * 10 + value
      if not 1 <= number <= all.size {
        highlight(edit app, highlighted, 0)
      } else if number * 10 <= all.size {
        // A longer number may be meant, so this waits for another digit or for Enter.
        highlight(edit app, number - 1, number)
      } else {
        chosen = number - 1
      }
    }

    if ui.is_pressed(:enter) { chosen = highlighted }
    if is_going_back() { app.mode = :typing }
    ui.label("Type its number, or use the arrows and Enter. Esc goes back.", style: Style {
      dim: true,
    })
  })

  chosen
}

fn highlight(edit app: App, selected: Size, typed: Size) {
  :choosing(question, ..) = app.mode else panic("no list is open")
  app.mode = :choosing(question, selected, typed)
}

fn quit_dialog(edit app: App) {
  claim before App.discard(_) {
    last ui.is_pressed(key, _, _) returned true and key == :char('d')
  }

  claim before ui.quit() { App.save returned _ or App.discard called }

  ui.dialog("quit", "Save the letter before quitting?", () => {
    if ui.is_pressed(:char('s'), help: "save") {
      if save(edit app, :ask, is_quitting: true) { ui.quit() }
    }

    if ui.is_pressed(:char('d'), help: "discard changes") {
      app.discard()
      ui.quit()
    }

    if is_going_back() { app.mode = :typing }
    ui.key_help()
  })
}

fn conflict_dialog(edit app: App, conflict: Conflict, is_quitting: Bool) {
  claim before ui.quit() { is_quitting and App.save(choice: :replace) returned _ }

  ui.dialog("conflict", "{conflict}", width: :fixed(choice_width), gap: 1, () => {
    ui.text("Replacing it destroys what it holds now, which this editor hasn't read.")
    ui.text("Only Ctrl-O replaces it.")
    if conflict is :changed and is_answered('k', 'K', "keep both") {
      _ = save(edit app, :keep_both, is_quitting)
    }

    if ui.is_pressed(:char('o'), mods: :ctrl, help: "replace the file") {
      if save(edit app, :replace, is_quitting) and is_quitting { ui.quit() }
    }

    if is_going_back() { app.mode = :typing }
    ui.key_help()
  })
}

fn is_answered(small: Char, capital: Char, help: Str) -> Bool {
  ui.is_pressed(:char(small), help: help) or ui.is_pressed(:char(capital))
}

// Left to itself, Ctrl-C would end the program with the dialog's question unanswered.
fn is_going_back() -> Bool {
  ui.is_pressed(:escape, help: "go back") or ui.is_pressed(:char('c'), mods: :ctrl)
}
