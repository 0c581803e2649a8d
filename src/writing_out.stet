// Ctrl-G, which writes out a letter's green phrases all at once. Each gets the words for what it
// meant before any was written, and the whole letter is then read again to check them.
import ./cards
import ./drafts { Draft }
import ./leftovers
import ./letter { Mention }
import ./losses { Bystander }
import ./places { Table }
import ./rewriting
import ./sifting { Sieve }

// A letter of this size has to take under two seconds, and its trials get about a third of that. A
// draft costs 1 for each byte, and more for each meaning.
const timed_letter_size = 20_000
const trial_cost_per_byte = 75
const meaning_cost = 40

// A letter as it was when the key was pressed.
pub data Original { text: Str, mentions: [Mention], table: read Table }

// A draft with some phrases written out. For each of the original's phrases, it has the new
// words, if any, and the byte at which the phrase now starts.
pub data Batch { draft: Draft, words: List<Text?>, starts: List<Size> }

// Whether Ctrl-R would give it the words that it has. A line may have been broken among them.
pub fn is_written_out(mention: Mention) -> Bool {
  own = mention.words.words().list()
  mention.meanings().any(meaning => {
    words = rewriting.words_for(mention, meaning)
    words.words().list() == own
  })
}

spec fn Original.bytes_in(self, from: Int, to: Int) -> [u8] {
  if 0 <= from <= to <= @text.size { @text.bytes[from..to] } else { [] }
}

// Where the first `count` phrases end.
spec fn Original.end_of(self, count: Int) -> Int { @mentions.get(count - 1)?.end else 0 }

// The text up to the end of the first `count` phrases, with these words in place of theirs.
spec fn Original.text_through(self, count: Int, words: [Text?]) -> [u8] {
  if not 0 < count <= min(@mentions.size, words.size) { return [] }
  mention = @mentions[count - 1]
  @text_through(count - 1, words)
    + @bytes_in(@end_of(count - 1), mention.start)
    + if words[count - 1] is some(new) { new.bytes } else { @bytes_in(mention.start, mention.end) }
}

spec fn Original.is_spliced(self, batch: Batch) -> Bool {
  count = @mentions.size
  batch.words.size == count
    and batch.starts.size == count
    and batch.draft.text
      == @text_through(count, batch.words) + @bytes_in(@end_of(count), @text.size)
    and every index, start in batch.starts {
      start == @text_through(index, batch.words).size + @mentions[index].start - @end_of(index)
    }
}

// Whether the phrase is green, is the writer's own, has no 's or piece of a date beside it, and
// gets these words from Ctrl-R.
spec fn Original.may_be_given(self, index: Int, words: Str) -> Bool {
  @mentions.get(index) is some(mention)
    and mention.outcome is :meanings([meant])
    and meant.warnings.is_empty()
    and words == rewriting.words_for(mention, meant)
    and leftovers.beside(@text, @mentions, index) is none
    and not @bytes_in(mention.end, @text.size).starts_with("'s")
    and not @bytes_in(mention.end, @text.size).starts_with("’s")
    and not @is_on_quoted_line(mention.start)
}

spec fn Original.is_on_quoted_line(self, at: Int) -> Bool {
  at <= @text.size and any first in 0..at {
    @text.bytes[first] == '>'
      and (first == 0 or @text.bytes[first - 1] == '\n')
      and every later in first..at { @text.bytes[later] != '\n' }
  }
}

// A phrase that's written means just what it did, and each day that was read only through it is
// written too. Any other keeps its meanings and its day.
spec fn Original.is_fair_to(self, index: Int, batch: Batch) -> Bool {
  (some(was), some(start)) = (@mentions.get(index), batch.starts.get(index)) else return false
  after = batch.draft.reading.mentions()
  if batch.words.get(index) is some(some(words)) {
    was.outcome is :meanings([meant])
      and (not are_in_order(after)
        or rewriting.are_read_as(after, start, start + words.size, meant.when))
      and every at, other in @mentions {
        if other.only_through == was.start { batch.words.get(at) is some(some(_)) }
      }
  } else {
    bystander = Bystander { was, start, after }
    not bystander.loses() and not bystander.is_stranded()
  }
}

spec fn are_in_order(mentions: [Mention]) -> Bool {
  every j in 0..mentions.size {
    every i in 0..j {
      mentions[i].start < mentions[i].end <= mentions[j].start < mentions[j].end
    }
  }
}

// Returns none if no phrase can be written.
pub fn Original.write_out(self) -> Batch? {
  // Only green phrases are replaced, by Ctrl-R's words, and every other byte is as it was.
  claim if result is some(batch) {
    @is_spliced(batch) and every index, words in batch.words {
      if words is some(new) { @may_be_given(index, new) }
    }
  }

  // Each means just what it did, and no other phrase is the worse for it.
  claim if result is some(batch) {
    batch.draft.reading == letter.read(batch.draft.text, @table)
      and every index in 0..@mentions.size { @is_fair_to(index, batch) }
  }

  words = List.filled_by(@mentions.size, index => @words_for(index))
  if words.all(each => each is none) { return none }
  first = @with_words(words)
  faults = @faults_in(first)
  if not faults.has(true) { return first }

  kept = @sift(words, faults)
  if kept.is_empty() { return none }
  batch = @with_words(only(kept, words))
  if @faults_in(batch).has(true) { none } else { batch }
}

// Returns the phrases that can be written, given the faults of writing them all. One long passage
// with hundreds of faults could take minutes, so it stops with those that it has cleared in time.
fn Original.sift(self, words: [Text?], faults: [Bool]) -> List<Size> {
  var sieve = Sieve.new(@passages(), index => words[index] is not none)
  sieve.record(faults)
  var allowance = trial_cost_per_byte * max(@text.size, timed_letter_size)
  while allowance > 0 {
    trial = sieve.trial()
    if trial.is_empty() { break }
    batch = @with_words(only(trial, words))
    sieve.record(@faults_in(batch))
    meanings = batch.draft.reading.mentions().sum(each => max(each.meanings().size, 1))
    allowance -= batch.draft.text.size + meaning_cost * meanings
  }

  sieve.kept()
}

fn Original.passages(self) -> List<List<Size>> {
  var passages = List<List<Size>>()
  for index, mention in @mentions {
    if index == 0 or mention.starts_passage { passages.push([]) }
    passages[passages.size - 1].push(index)
  }

  passages
}

// Returns the words for just these phrases.
fn only(chosen: [Size], words: [Text?]) -> List<Text?> {
  claim result.size == words.size
    and every index, each in result { each is none or each == words[index] }

  var kept = List<Text?>.filled(words.size, none)
  for index in chosen { kept[index] = words[index] }
  kept
}

// Returns none if the phrase is to be left, whichever others are written.
fn Original.words_for(self, index: Size) -> Text? {
  claim if result is some(words) { @may_be_given(index, words) }

  mention = @mentions[index]
  if cards.standing_of(mention) is not :clear or is_written_out(mention) { return none }
  if leftovers.beside(@text, @mentions, index) is not none { return none }
  if is_possessive(@text[mention.end..]) or @is_quoted(mention.start) { return none }
  rewriting.words_for(mention, mention.meanings()[0])
}

// The dot of "12 Jan.'s" isn't part of its phrase.
fn is_possessive(after: Str) -> Bool {
  rest = after.trim_prefix(".")
  rest.starts_with("'s")
    or rest.starts_with("’s")
    or rest.starts_with("'S")
    or rest.starts_with("’S")
}

fn Original.is_quoted(self, at: Size) -> Bool {
  claim if @is_on_quoted_line(at) { result }

  before = @text.bytes[..at]
  line = before[(before.find_last('\n') else -1) + 1..]
  line.first_where(byte => byte is not ' ' | '\t') == '>'
}

fn Original.with_words(self, take words: List<Text?>) -> Batch {
  require words.size == @mentions.size
  claim @is_spliced(result) and result.words == old words
  claim result.draft.reading == letter.read(result.draft.text, @table)

  var text = "", starts = List<Size>(), done = 0
  for index, mention in @mentions {
    invariant text == @text_through(index, words) and done == @end_of(index)

    text.add(@text[done..mention.start])
    starts.push(text.size)
    text.add(if words[index] is some(new) { new } else { @text[mention.start..mention.end] })
    done = mention.end
  }

  text.add(@text[done..])
  Batch { draft: Draft.new(text, @table), words, starts }
}

// Says of each phrase whether the draft does it a wrong that Ctrl-R would refuse to.
fn Original.faults_in(self, batch: Batch) -> List<Bool> {
  claim if not result.has(true) {
    every index in 0..@mentions.size { @is_fair_to(index, batch) }
  }

  needed = @needed_dates(batch)
  after = batch.draft.reading.mentions()
  List.filled_by(@mentions.size, index => {
    (was, start) = (@mentions[index], batch.starts[index])
    match batch.words[index] {
      some(words) => needed.has(was.start) or not is_read_back(was, start, words.size, after)
      none => {
        bystander = Bystander { was, start, after }
        not (bystander.keeps_meanings() and bystander.keeps_day())
      }
    }
  })
}

// Returns the starts of the dates through which alone a day that isn't written out is read.
fn Original.needed_dates(self, batch: Batch) -> Set<Size> {
  claim every index, mention in @mentions {
    if mention.only_through is some(start) {
      result.has(start) or batch.words.get(index) is some(some(_))
    }
  }

  var needed = Set<Size>()
  for index, mention in @mentions {
    if batch.words[index] is none and mention.only_through is some(start) { needed.add(start) }
  }

  needed
}

fn is_read_back(was: Mention, start: Size, size: Size, after: [Mention]) -> Bool {
  claim if result {
    was.outcome is :meanings([meant])
      and (not are_in_order(after) or rewriting.are_read_as(after, start, start + size, meant.when))
  }

  from = after.partition_point(each => each.end <= start)
  to = after.partition_point(each => each.start < start + size)
  was.meanings() is [meant]
    and rewriting.reads_back(after[from..to], start, start + size, meant.when)
}

// Returns where each phrase that's left for the writer starts in the draft.
pub fn Original.left_by(self, batch: Batch) -> List<Size> {
  var left = List<Size>()
  for index, mention in @mentions {
    if batch.words[index] is none and not is_written_out(mention) { left.push(batch.starts[index]) }
  }

  left
}

// Returns where a cursor goes in the draft: with its text, or to the end of a phrase that's written
// over it.
pub fn Original.moved(self, cursor: Size, batch: Batch) -> Size {
  index = @mentions.find_last_where(mention => mention.start < cursor) else return cursor
  (mention, start) = (@mentions[index], batch.starts[index])
  match batch.words[index] {
    some(words) => start + words.size + max(cursor - mention.end, 0)
    none => start + cursor - mention.start
  }
}
