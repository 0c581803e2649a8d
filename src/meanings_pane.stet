// The part of the screen that shows what the letter's phrases mean.
import extra/term_ui as ui
import extra/tui { Frame, Run, Style }
import ./app { App }
import ./cards
import ./clocks { Parties }
import ./letter { Mention }

const hint = "Write a day or a time, such as \"next Tuesday at 4 pm\", to see it on both clocks."

pub fn show(app: App) {
  ui.panel(title(app.mentions()), width: :fill, height: :fill, padding: (1, 0), () => {
    match (app.reading.value, app.current()) {
      (:unread(problem), _) => {
        ui.text(cards.problem_text(problem), style: Style { color: :red })
        ui.text("The table has {app.table.place_names()}.", style: Style { dim: true })
      }
      (:read(_, _), none) => ui.text(hint, style: Style { dim: true })
      (:read(envelope, _), some(current)) => {
        ui.canvas((edit frame) => draw_cards(edit frame, app, current, envelope.parties))
      }
    }
  })
}

// The counts tell the writer about phrases that are out of sight.
fn title(mentions: [Mention]) -> Text {
  open = mentions.count(each => each.outcome is :meanings(all) and all.size > 1)
  flagged = mentions.count(each => cards.standing_of(each) is :warned | :unreadable)
  var text = mentions.size.with_noun("phrase", "phrases")
  if open > 0 { text.add(", {open} to settle") }
  if flagged > 0 { text.add(", {flagged} flagged") }
  text
}

// Draws the current phrase's card, and as many whole ones around it as fit.
fn draw_cards(edit frame: Frame, app: App, current: Size, parties: Parties) {
  mentions = app.mentions()
  var rows = current_rows(mentions[current], app.would_ask(), parties, frame.columns, frame.rows)
  for other in reverse 0..current {
    card = cards.rows_of(cards.card(mentions[other], parties, false), frame.columns)
    if rows.size + 1 + card.size > frame.rows { break }
    rows = card + [List<Run>()] + rows
  }

  for other in mentions[current + 1..] {
    card = cards.rows_of(cards.card(other, parties, false), frame.columns)
    if rows.size + 1 + card.size > frame.rows { break }
    rows.append([List<Run>()] + card)
  }

  for at, row in rows { frame.put_row(0, at, row) }
}

// Returns the current phrase's card, which is cut short if it doesn't fit.
fn current_rows(
  mention: Mention,
  would_ask: Bool,
  parties: Parties,
  columns: Size,
  height: Size,
) -> List<List<Run>> {
  lines = cards.card(mention, parties, true)
  var rows = cards.rows_of(lines, columns)
  if rows.size <= height or height == 0 { return rows }

  // Ctrl-R doesn't list a meaning that's the only one, so its warnings go above its times.
  if mention.outcome is :meanings([only]) {
    first_warning = lines.size - only.warnings.size
    rows = cards.rows_of(lines[..1] + lines[first_warning..] + lines[1..first_warning], columns)
  }

  text = if would_ask {
    "… Ctrl-R lists every meaning."
  } else {
    "… Enlarge the window to see the rest."
  }

  rows.truncate(height - 1)
  rows.push([Run { text, style: Style { color: :cyan } }])
  rows
}
