// What a rewrite would take away from a letter's other phrases.
import ./letter { Mention }
import ./meanings { Meaning }

// Returns the position of the first other phrase that would lose a meaning. The phrase at `current`
// has grown by `growth` bytes in the letter whose phrases are `after`.
pub fn first_to_lose(before: [Mention], current: Size, growth: Int, after: [Mention]) -> Size? {
  for index, mention in before {
    if index == current { continue }
    start = if index < current { mention.start } else { mention.start + growth }
    kept = meanings_at(after, start)
    if not mention.meanings().all(had => kept.any(each => each.is_same_as(had))) { return index }
  }

  none
}

// There are none if no phrase starts there.
fn meanings_at(mentions: [Mention], start: Int) -> [Meaning] {
  at = mentions.partition_point(each => each.start < start)
  if mentions.get(at) is some(mention) and mention.start == start { mention.meanings() } else { [] }
}
