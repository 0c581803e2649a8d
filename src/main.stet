// letters FILE [--from PLACE --to PLACE] [--table TABLE]
//
// Opens the letter in FILE, and edits it on the terminal until the writer quits.
import cli
import file_changes
import io
import screen_io { ScreenIo }
import system
import tasks
import terminal
import extra/term_ui as ui
import ./app { App }
import ./clocks { Parties }
import ./keyboard { Backlog, Keyboard }
import ./letter
import ./notices
import ./places { Place, Table }
import ./saving
import ./view

// Only a save writes a file, and only the question about quitting can discard the writer's work.
claim never uses files except [files.read, saving.write]
claim never uses App.discard except [view.quit_dialog]
claim never uses saving.write except [App.save]
claim never uses App.save except [view.show, save_at_once, keep_unsaved_work]

// Edits a letter, and shows what its dates and times mean to its reader.
data Options {
  file: cli.File,
  writer: Text?,     // where you are, for a new letter
  reader: Text?,     // where your reader is, for a new letter
  table: cli.File?,  // use these places, clock changes and working weeks, and not the built-in ones
}

Options is cli.Cli {
  file as "FILE", writer as "--from PLACE", reader as "--to PLACE", table as "--table TABLE"
}

type Failure { message: LogLine }

fn load_table(file: cli.File?) -> Table {
  given = file else return places.built_in()
  text = io.read_text(given.path()) catch e {
    fail Failure { message: "can't read the table: {e}" }
  }

  places.parse(text) catch e {
    fail Failure { message: "line {e.line_number} of the table: {e.mistake.message}" }
  }
}

fn open_letter(options: Options) -> App {
  table = load_table(options.table)
  path = options.file.path()
  text = io.read_text(path) catch e {
    if e.reason is not :missing { fail Failure { message: "can't read the letter: {e}" } }
    return App.new(path, new_letter(options, table), table, is_new: true)
  }

  var app = App.new(path, text, table)
  if options.writer is not none or options.reader is not none {
    app.notice = notices.options_unused
  }

  app
}

fn new_letter(options: Options, table: Table) -> Text {
  writer = place_for("--from", options.writer, table)
  reader = place_for("--to", options.reader, table)
  letter.blank(Parties { writer, reader }, Clock.now())
}

fn place_for(option: LogLine, name: Text?, table: Table) -> Frozen<Place> {
  if name is some(given) and table.find(given) is some(place) { return place }
  names = system.unquoted_line(table.place_names())
  fail Failure { message: "a new letter needs {option} with one of these places: {names}" }
}

// Runs the view until the writer quits or the keys run out.
fn run_view(take app: App, screen: terminal.Screen) -> (App, ui.Ending) {
  // With the mouse off, the terminal can select the letter's text for copying.
  options = ui.Options { uses_mouse: false }
  ending = with ScreenIo = screen.io(), ScreenIo = keyboard.Screen {} {
    ui.run(edit app, options, (edit draft, edit provider) => with ui.View = edit provider {
      view.show(edit draft)
    })
  }

  save_at_once(edit app)
  (app, ending)
}

// Putting the terminal back waits for it to take output, so the work is saved first. If that fails,
// `keep_unsaved_work` tries again, and by then it can print.
fn save_at_once(edit app: App) {
  claim before App.save(_, choice) { choice is :keep_any_bytes and (old app).has_unsaved_work() }

  if app.has_unsaved_work() {
    app.save(:keep_any_bytes) catch _ {}
  }
}

// Takes over the terminal, runs the view until it ends, and then puts the terminal back.
fn run_on_screen(edit app: App) -> ui.Ending {
  // A signal stops only the listening. The keys that are waiting get as long as they need.
  (ending, received) = terminal.full_screen(forever, screen => with Keyboard = Backlog.new() {
    (_, (edited, ended)) = tasks.race(keyboard.listen, () => {
      tasks.uncanceled(forever, () => run_view(copy app, screen))
    })

    app = edited

    // With the letter safe, this gives the terminal five seconds to be put back.
    if tasks.is_canceled() and not app.has_unsaved_work() { Signals.exit_with_signal(:term) }
    ended
  })

  // If a signal stopped the program, it exits by that signal once main has returned.
  if received is some(signal) { Signals.exit_with_signal(signal) }
  ending
}

// A signal or a closed terminal leaves no way to ask, so the writer's work is kept, along with
// anything new in the file.
fn keep_unsaved_work(edit app: App) {
  claim before App.save(_, choice) { choice is :keep_any_bytes }
  claim if (old app).has_unsaved_work() {
    App.save returned _
      or (fails and any Console.print(text) returned _ { text == (old app).editor.text() })
  }

  // Nobody may see the print, so it's only for a file that can't be read or written.
  claim before Console.print(_) {
    file_changes.snapshot failed or file_changes.Snapshot.replace_if_unchanged failed
  }

  if not app.has_unsaved_work() { return }
  app.save(:keep_any_bytes) catch e {
    Console.print(app.editor.text())
    fail Failure { message: "can't save the letter, so it's printed above: {e}" }
  }
}

fn run(options: Options) -> ui.Ending {
  claim after run_on_screen(_) returned _ { keep_unsaved_work called }
  claim after run_on_screen(_) failed { keep_unsaved_work called }

  var app = open_letter(options)
  ending = run_on_screen(edit app) catch e {
    keep_unsaved_work(edit app)
    fail Failure { message: "can't use the terminal: {e}" }
  }

  keep_unsaved_work(edit app)
  ending
}

fn main() -> u8 {
  options = cli.read<Options>("letters") catch e { return cli.report(e) }
  ending = run(options) catch failure { return io.report(1, "letters: {failure.message}") }
  match ending {
    :quit => 0
    :interrupted => 130  // as a shell reports Ctrl-C
  }
}
