// What a rewrite would take away from a letter's other phrases.
import ./letter { Mention }

// A letter's phrases before and after the one at `current` is rewritten, and grows by `growth`
// bytes.
pub data Rewrite { before: [Mention], current: Size, growth: Int, after: [Mention] }

// Returns the position of the first other phrase that would lose a meaning.
pub fn Rewrite.first_to_lose(self) -> Size? {
  for index, mention in @before {
    if index != @current and @kept(index) < mention.meanings().size { return index }
  }

  none
}

// Returns the position of a listed number that would no longer be read as its day, as the 11 of
// "11, 12 or 16 January" isn't once the 12 is a date. It's the outermost, which can be settled
// first.
pub fn Rewrite.outermost_stranded(self) -> Size? {
  var found: Size? = none
  for index, mention in @before {
    if index == @current or not mention.is_day_number { continue }
    is_stranded =
      @what_became_of(index) is none or (@kept(index) == 0 and not mention.meanings().is_empty())
    if is_stranded and index < @current { return index }
    if is_stranded { found = index }
  }

  found
}

// Returns how many of its meanings another phrase still has.
fn Rewrite.kept(self, index: Size) -> Size {
  now = @what_became_of(index) else return 0
  @before[index].meanings().count(had => now.meanings().any(each => each.is_same_as(had)))
}

fn Rewrite.what_became_of(self, index: Size) -> read Mention? {
  start = @before[index].start + if index > @current { @growth } else { 0 }
  mention = try @after.get(@after.partition_point(each => each.start < start))
  if mention.start == start { mention } else { none }
}
