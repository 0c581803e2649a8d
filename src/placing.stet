// Where a phrase stands in its sentence, and how the words before it join it to the last one.
import ./days { WrittenDay }
import ./phrases { Phrase, Setting }
import ./tokens { Token }
import ./words { Words }

// What stands between a phrase and the one before it.
pub type Gap = or_and | comma | to | other

pub fn Gap.is_list(self) -> Bool { self is :or_and | :comma }

pub data Placed {
  phrase: Phrase,
  start: Size,  // In bytes, and with the echo.
  end: Size,
  first_token: Size,  // The same in tokens.
  end_token: Size,
  gap: Gap,
  run: Int,             // Phrases share this if they are listed together, as in "3 pm or 4 pm".
  is_end: Bool,         // It may end a span that the phrase before it starts.
  has_between: Bool,    // So an "and" may lead to the end of its span.
  is_from_to: Bool,     // Its times are written "from A to B", where A may begin with its day.
  only_through: Size?,  // The start of the one phrase that gives it its month.
  doubtful_end: Size?,  // The start of its last words, if they may not be a clock.
}

// Returns its day, and then any that's in its brackets.
pub fn Placed.written_days(self) -> List<WrittenDay> {
  [@phrase.day, @phrase.echo?.day].filter_map(day => day)
}

const fillers = "on by before after around also else even maybe perhaps / ( )"

// These keep a run going.
const run_words = "and or either to until till through thru , - : / ( ) * •"

// Places a phrase that was read from `start` up to `end`. `between` has the tokens since the
// previous phrase, or since its sentence began.
pub fn place(
  take phrase: Phrase,
  start: Words,
  end: Words,
  between: [Token],
  previous: read Placed?,
  only_through: Size?,
  setting: Setting,
) -> Placed {
  is_in_run = between.all(token => run_words.words().has(token.text))
  has_from = phrase.link.starts_with("from") or start.sees("from", -1)
  is_doubtful = phrase.clock is some(:doubtful(_))
  Placed {
    start: start.tokens[start.at].start,
    end: end.tokens[end.at - 1].end,
    first_token: start.at,
    end_token: end.at,
    gap: gap_of(between),
    run: (previous?.run else 0) + if is_in_run { 0 } else { 1 },
    is_end: ends_span(between, allows_and: previous?.has_between == true),
    has_between: phrase.link == "between" or start.sees("between", -1),
    is_from_to: has_from and phrase.time?.has_to == true,
    only_through,
    doubtful_end: if is_doubtful { phrases.doubtful_end(end, start.at, setting) } else { none },
    phrase,
  }
}

fn gap_of(between: [Token]) -> Gap {
  if between is [only] and only.text == "to" { return :to }
  is_list = between.all(is_list_word) and between.any(is_joiner)
  if not is_list { return :other }
  if between.any(token => token.text is "or" | "and") { :or_and } else { :comma }
}

pub fn is_list_word(token: Token) -> Bool { is_joiner(token) or fillers.words().has(token.text) }

fn is_joiner(token: Token) -> Bool { token.text is "or" | "and" | "," }

// Whether these words make the phrases on their two sides the ends of one span.
fn ends_span(between: [Token], allows_and: Bool) -> Bool {
  [only] = between else return false
  only.text is "to" | "until" | "till" | "through" | "thru"
    or (only.text == "-" and not only.starts_line)
    or (only.text == "and" and allows_and)
}
