// Helpers that open a whole letter in the editor, press its keys and read what it shows.
import extra/term_ui as ui
import ./app { App }
import ./cards
import ./key_codes { ctrl_g }
import ./meanings { Meaning }
import ./places
import ./samples { header, header_lines, thursday_text }
import ./tokens
import ./view

// How `shown` ends a meaning that's outside a party's hours.
pub const not_denver_hours = " | This is outside working hours in Denver."
pub const not_tel_aviv_hours = " | This is outside working hours in Tel Aviv."

// What `shown` gives for a day that can't be worked out.
pub const vague = "It isn't clear which day this is. Give a date."

pub fn open(body: Str, date: Str = thursday_text) -> App {
  App.new("letter.txt", "{header_lines(date: date)}\n{body}", places.built_in())
}

// Opens a letter whose header also has these lines, and which may be between other places.
pub fn open_with(lines: [Str], body: Str, from: Str = "Tel Aviv", to: Str = "Denver") -> App {
  more = lines.map(line => "{line}\n").join("")
  App.new("letter.txt", "{header_lines(from, to)}{more}\n{body}", places.built_in())
}

// Presses the keys, and returns what follows the header's blank line, and the screen.
pub fn after_keys(take app: App, keys: Str, size: (Int, Int) = (80, 24)) -> (Text, Text) {
  var session = ui.Session.new(size)
  _ = session.render((edit provider) => with ui.View = edit provider { view.show(edit app) })
  session.send_keys(keys, uses_alt: false)
  frame = session.render((edit provider) => with ui.View = edit provider { view.show(edit app) })
  text = app.editor.text()
  (text.cut_text("\n\n").1 else "", frame.text())
}

pub fn body_after(body: Str, keys: Str) -> Text { after_keys(open(body), keys).0 }

pub fn screen_after(body: Str, keys: Str) -> Text { after_keys(open(body), keys).1 }

pub fn written_out(body: Str) -> Text { body_after(body, ctrl_g) }

pub fn phrases_in(body: Str) -> List<Text> { open(body).mentions().map(mention => mention.words) }

// Returns each meaning of one phrase as it's shown, or else why it has none.
pub fn shown(body: Str, phrase: Size = 0) -> List<Text> {
  app = open(body)
  :read(envelope, mentions) = app.reading.value else panic("not read")
  match mentions[phrase].outcome {
    :trouble(trouble) => [cards.trouble_text(trouble)]
    :meanings(all) => all.map(meaning => {
      cards.meaning_lines(meaning, "", envelope.parties)
        .map(line => line.runs[0].text.words().list().join(" "))
        .join(" | ")
    })
  }
}

// Presses Ctrl-R on one phrase, with `choice` as the answer if it asks.
pub fn press_rewrite(edit app: App, phrase: Size, choice: Size?) {
  mention = copy app.mentions()[phrase]
  app.editor.set_cursor(mention.start)
  app.rewrite()
  if app.mode is :choosing(..) and choice is some(index) and mention.outcome is :meanings(all) {
    app.rewrite_as(all[index])
  }
}

// Returns the body after Ctrl-R on one phrase.
pub fn rewritten(
  body: Str,
  phrase: Size = 0,
  choice: Size? = none,
  date: Str = thursday_text,
) -> Text {
  var app = open(body, date)
  press_rewrite(edit app, phrase, choice)
  app.editor.text().trim_prefix("{header_lines(date: date)}\n")
}

// Returns what Ctrl-R says, having checked that it left the letter alone.
pub fn refusal(body: Str, phrase: Size) -> Text {
  var app = open(body)
  press_rewrite(edit app, phrase, none)
  expect not app.has_unsaved_work() and app.mode is :typing
  app.notice
}

pub fn meanings_in(body: Str, phrase: Size = 0, date: Str = thursday_text) -> List<Meaning> {
  app = open(body, date)
  :meanings(all) = app.mentions()[phrase].outcome else panic("no meanings in {body}")
  all
}

// Whether both have the same times, with the same warnings, in any order.
pub fn are_alike(these: [Meaning], those: [Meaning]) -> Bool {
  these.all(each => is_among(each, those)) and those.all(each => is_among(each, these))
}

fn is_among(meaning: Meaning, all: [Meaning]) -> Bool {
  same = all.filter(other => other.when == meaning.when)
  not same.is_empty()
    and meaning.warnings.all(warning => same.any(other => other.warnings.has(warning)))
}

// Returns the numbers that aren't in any phrase.
pub fn loose_numbers(body: Str) -> List<Text> {
  app = open(body)
  tokens.tokenize(header + body)
    .filter(token => token.kind is :number and token.start >= header.size)
    .filter(token => app.mentions().all(each => not each.start <= token.start < each.end))
    .map(token => token.text)
}

pub fn pick(choices: [Str], drawn: u8) -> Str { choices[drawn % choices.size] }
