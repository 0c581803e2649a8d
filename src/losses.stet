// What a rewrite would take away from a letter's other phrases.
import ./letter { Mention }
import ./meanings { Meaning }

// A phrase that isn't rewritten, the byte that it's moved to, and the letter's phrases afterward.
pub data Bystander { was: read Mention, start: Int, after: [Mention] }

spec fn Bystander.still_means(self, had: Meaning) -> Bool {
  any now in @after {
    now.start == @start and any each in now.meanings() {
      each.when == had.when and each.shared_link == had.shared_link and each.length == had.length
    }
  }
}

// Whether one of its meanings is gone.
pub spec fn Bystander.loses(self) -> Bool {
  any had in @was.meanings() { not @still_means(had) }
}

// Whether it's a listed number that's no longer read, or that has none of its meanings left.
pub spec fn Bystander.is_stranded(self) -> Bool {
  had = @was.meanings()
  is_read = any now in @after {
    now.start == @start and (now.is_day_number or now.words.size >= @was.words.size)
  }

  is_changed = had.size > 0 and every each in had { not @still_means(each) }
  @was.is_day_number and (not is_read or is_changed)
}

// Phrases are found in order. If they weren't, a loss might be made up, but none would be missed.
spec fn is_in_order(mentions: [Mention]) -> Bool {
  every j in 0..mentions.size {
    every i in 0..j { mentions[i].start < mentions[j].start }
  }
}

pub fn Bystander.keeps_meanings(self) -> Bool {
  claim if result { not @loses() }
  claim if is_in_order(@after) { result == not @loses() }

  @kept() == @was.meanings().size
}

// It's false for a listed number that would no longer be read as its day, as the 11 of "11, 12 or
// 16 January" isn't once the 12 is a date.
pub fn Bystander.keeps_day(self) -> Bool {
  claim if result { not @is_stranded() }
  claim if is_in_order(@after) { result == not @is_stranded() }

  if not @was.is_day_number { return true }

  // The time of "8 am on 1" may still be read, and even keep its meaning, without the number.
  is_read =
    @what_became_of() is some(now) and (now.is_day_number or now.words.size >= @was.words.size)
  is_read and (@kept() > 0 or @was.meanings().is_empty())
}

// Returns how many of its meanings it still has.
fn Bystander.kept(self) -> Size {
  claim result <= @was.meanings().size
  claim if result == @was.meanings().size {
    every had in @was.meanings() { @still_means(had) }
  }

  claim if result > 0 {
    any had in @was.meanings() { @still_means(had) }
  }

  claim if is_in_order(@after) { result == @was.meanings().count(had => @still_means(had)) }

  now = @what_became_of() else return 0
  @was.meanings().count(had => now.meanings().any(each => each.is_same_as(had)))
}

fn Bystander.what_became_of(self) -> read Mention? {
  claim if result is some(now) { @after.has(now) and now.start == @start }
  claim if is_in_order(@after) {
    every now in @after {
      if now.start == @start { result == now }
    }
  }

  mention = try @after.get(@after.partition_point(each => each.start < @start))
  if mention.start == @start { mention } else { none }
}

// A letter's phrases before and after the one at `current` is rewritten, and grows by `growth`
// bytes.
pub data Rewrite { before: [Mention], current: Size, growth: Int, after: [Mention] }

fn Rewrite.bystander(self, index: Size) -> Bystander {
  start = @before[index].start + if index > @current { @growth } else { 0 }
  Bystander { was: @before[index], start, after: @after }
}

// Whether this is another phrase, and one of its meanings is gone.
pub spec fn Rewrite.loses(self, index: Int) -> Bool {
  0 <= index < @before.size and index != @current and @bystander(index).loses()
}

pub spec fn Rewrite.strands(self, index: Int) -> Bool {
  0 <= index < @before.size and index != @current and @bystander(index).is_stranded()
}

// Returns the position of the first other phrase that would lose a meaning.
pub fn Rewrite.first_to_lose(self) -> Size? {
  claim every index in 0..(result else @before.size) { not @loses(index) }
  claim if is_in_order(@after) and result is some(index) { @loses(index) }

  for index in 0..@before.size {
    if index != @current and not @bystander(index).keeps_meanings() { return index }
  }

  none
}

// Returns the position of a listed number that would no longer be read as its day. It's the
// outermost, which can be settled first.
pub fn Rewrite.outermost_stranded(self) -> Size? {
  claim if result is none {
    every index in 0..@before.size { not @strands(index) }
  }

  claim if is_in_order(@after) and result is some(index) {
    @strands(index) and every other in 0..@before.size {
      if @strands(other) {
        if index < @current { index <= other } else { @current < other <= index }
      }
    }
  }

  var found: Size? = none
  for index in 0..@before.size {
    if index == @current or @bystander(index).keeps_day() { continue }
    if index < @current { return index }
    found = index
  }

  found
}
