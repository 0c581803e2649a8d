// Whether Ctrl-R or Ctrl-T may rewrite a phrase, and what the letter would then be.
import ./conversion { Conversion }
import ./drafts { Draft }
import ./leftovers
import ./letter { Mention }
import ./losses
import ./meanings { Meaning, When }
import ./notices
import ./places { Table }
import ./rewriting
import ./surroundings

// A letter, and the position of the phrase to rewrite.
pub data Target { text: Str, mentions: [Mention], current: Size, table: read Table }

pub type Plan = allowed(Draft) | refused(Text)

// Plans to write one of the phrase's meanings, or a slot that was found for that.
pub fn Target.plan(self, meaning: Meaning, slot: Conversion?) -> Plan {
  // The words for that time take the phrase's place, and every other byte is as it was.
  claim if result is :allowed(draft) {
    @mentions.get(@current) is some(mention)
      and rewriting.replacement(@text, mention, meaning, @table, slot) is some(words)
      and draft.text == @text[..mention.start] + words + @text[mention.end..]
      and draft.reading == letter.read(draft.text, @table)
  }

  claim if result is :allowed(draft) {
    leftovers.beside(@text, @mentions, @current) is none
      and is_harmless(
        @mentions,
        @current,
        draft.text.size - @text.size,
        draft.reading.mentions(),
        is_slot: slot is not none,
      )
  }

  if leftovers.beside(@text, @mentions, @current) is some(leftover) {
    return :refused(notices.left_behind(leftover))
  }

  mention = @mentions[@current]
  words = rewriting.replacement(@text, mention, meaning, @table, slot)
    else return :refused(notices.changed_meaning)

  draft = Draft.new(rewriting.with_words(@text, mention, words), @table)
  if @loss_in(draft, is_slot: slot is not none) is some(reason) { return :refused(reason) }
  :allowed(draft)
}

// Whether no listed day is stranded, and no other phrase loses a meaning except by a choice among
// this one's own. A slot isn't one of those.
spec fn is_harmless(
  before: [Mention],
  current: Size,
  growth: Int,
  after: [Mention],
  is_slot: Bool,
) -> Bool {
  rewrite = losses.Rewrite { before, current, growth, after }
  is_choice = not is_slot and current < before.size and before[current].meanings().size > 1
  every index in 0..before.size {
    not rewrite.strands(index) and (is_choice or not rewrite.loses(index))
  }
}

// Says why the letter mustn't come to be read this way, if another phrase has to be settled first.
fn Target.loss_in(self, draft: Draft, is_slot: Bool) -> Text? {
  claim if result is none {
    is_harmless(
      @mentions,
      @current,
      draft.text.size - @text.size,
      draft.reading.mentions(),
      is_slot,
    )
  }

  rewrite = losses.Rewrite {
    before: @mentions,
    current: @current,
    growth: draft.text.size - @text.size,
    after: draft.reading.mentions(),
  }

  if rewrite.outermost_stranded() is some(day) { return notices.stranded(@mentions[day]) }

  // A choice among several meanings may rule out some of another phrase's.
  if not is_slot and @mentions[@current].meanings().size > 1 { return none }
  notices.loss(@mentions[try rewrite.first_to_lose()])
}

// Returns the byte at which the phrase's new words end.
pub fn Target.end_in(self, draft: Draft) -> Size {
  draft.text.size - (@text.size - @mentions[@current].end)
}

pub fn Target.notice_for(self, draft: Draft, is_slot: Bool) -> Text {
  // Another phrase may have taken its day or its clock from this one.
  mention = @mentions[@current]
  before = meanings_outside(@mentions, mention.start, mention.end)
  after = meanings_outside(draft.reading.mentions(), mention.start, @end_in(draft))
  notices.rewritten(changes_others: after != before, kept: if is_slot { @bound() } else { none })
}

fn meanings_outside(mentions: [Mention], start: Size, end: Size) -> List<List<When>> {
  mentions
    .filter(each => each.end <= start or each.start >= end)
    .map(each => each.meanings().map(meaning => meaning.when))
}

// Returns the "after" or "before" that stands just before the phrase, as in "after 4 pm on Tuesday"
// or "before about noon". It stays when a slot takes the phrase's place, and may no longer be true.
fn Target.bound(self) -> Text? {
  around = surroundings.of(@text, @mentions, @current)
  words = around.words_at(around.start)
  back = if words.sees("about around", -1) { -2 } else { -1 }
  if words.sees("after before", back) { words.peek(back)?.text } else { none }
}
