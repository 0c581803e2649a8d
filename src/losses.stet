// What a rewrite would take away from a letter's other phrases.
import ./letter { Mention }
import ./meanings { Meaning }

// A letter's phrases before and after the one at `current` is rewritten, and grows by `growth`
// bytes.
pub data Rewrite { before: [Mention], current: Size, growth: Int, after: [Mention] }

// Whether `now` starts where the phrase at `index` has been moved to.
spec fn Rewrite.is_same_phrase(self, index: Int, now: Mention) -> Bool {
  0 <= index < @before.size
    and now.start == @before[index].start + if index > @current { @growth } else { 0 }
}

spec fn Rewrite.still_means(self, index: Int, had: Meaning) -> Bool {
  any now in @after {
    @is_same_phrase(index, now) and any each in now.meanings() {
      each.when == had.when and each.shared_link == had.shared_link and each.length == had.length
    }
  }
}

// Whether this is another phrase, and one of its meanings is gone.
pub spec fn Rewrite.loses(self, index: Int) -> Bool {
  0 <= index < @before.size
    and index != @current
    and any had in @before[index].meanings() { not @still_means(index, had) }
}

// Whether this is a listed number that's no longer read, or that has none of its meanings left.
pub spec fn Rewrite.strands(self, index: Int) -> Bool {
  if not 0 <= index < @before.size or index == @current { return false }
  had = @before[index].meanings()
  is_read = any now in @after {
    @is_same_phrase(index, now)
      and (now.is_day_number or now.words.size >= @before[index].words.size)
  }

  is_changed = had.size > 0 and every each in had { not @still_means(index, each) }
  @before[index].is_day_number and (not is_read or is_changed)
}

// Phrases are found in order. If they weren't, a loss might be made up, but none would be missed.
spec fn Rewrite.is_in_order(self) -> Bool {
  every j in 0..@after.size {
    every i in 0..j { @after[i].start < @after[j].start }
  }
}

// Returns the position of the first other phrase that would lose a meaning.
pub fn Rewrite.first_to_lose(self) -> Size? {
  claim every index in 0..(result else @before.size) { not @loses(index) }
  claim if @is_in_order() and result is some(index) { @loses(index) }

  for index, mention in @before {
    if index != @current and @kept(index) < mention.meanings().size { return index }
  }

  none
}

// Returns the position of a listed number that would no longer be read as its day, as the 11 of
// "11, 12 or 16 January" isn't once the 12 is a date. It's the outermost, which can be settled
// first.
pub fn Rewrite.outermost_stranded(self) -> Size? {
  claim if result is none {
    every index in 0..@before.size { not @strands(index) }
  }

  claim if @is_in_order() and result is some(index) {
    @strands(index) and every other in 0..@before.size {
      if @strands(other) {
        if index < @current { index <= other } else { @current < other <= index }
      }
    }
  }

  var found: Size? = none
  for index, mention in @before {
    if index == @current or not mention.is_day_number { continue }

    // The time of "8 am on 1" may still be read, and even keep its meaning, without the number.
    is_read = @what_became_of(index) is some(now)
      and (now.is_day_number or now.words.size >= mention.words.size)
    is_stranded = not is_read or (@kept(index) == 0 and not mention.meanings().is_empty())
    if is_stranded and index < @current { return index }
    if is_stranded { found = index }
  }

  found
}

// Returns how many of its meanings another phrase still has.
fn Rewrite.kept(self, index: Size) -> Size {
  claim result <= @before[index].meanings().size
  claim if result == @before[index].meanings().size {
    every had in @before[index].meanings() { @still_means(index, had) }
  }

  claim if result > 0 {
    any had in @before[index].meanings() { @still_means(index, had) }
  }

  claim if @is_in_order() {
    result == @before[index].meanings().count(had => @still_means(index, had))
  }

  now = @what_became_of(index) else return 0
  @before[index].meanings().count(had => now.meanings().any(each => each.is_same_as(had)))
}

fn Rewrite.what_became_of(self, index: Size) -> read Mention? {
  claim if result is some(now) { @after.has(now) and @is_same_phrase(index, now) }
  claim if @is_in_order() {
    every now in @after {
      if @is_same_phrase(index, now) { result == now }
    }
  }

  start = @before[index].start + if index > @current { @growth } else { 0 }
  mention = try @after.get(@after.partition_point(each => each.start < start))
  if mention.start == start { mention } else { none }
}
