// Finds which of a letter's phrases can be written out together, when not all of them can.
//
// Only reading a draft shows which phrases it wrongs, and that doesn't show which new words are to
// blame. So groups of phrases are tried, and one that fails is split. Passages don't affect each
// other, so each draft holds a trial for every passage. Phrases are given by their positions.

// The search in one passage.
type Search {
  passage: List<Size>,
  kept: List<Size> = [],
  untried: List<List<Size>>,  // The first group is the one on trial.
  refused: List<Size> = [],   // Each of these failed by itself, with all that's now kept.
}

pub type Sieve { searches: List<Search> }

// The first trial is of all the wanted phrases.
pub fn Sieve.new(passages: [List<Size>], is_wanted: fn(Size) -> Bool) -> Sieve {
  var searches = List<Search>()
  for passage in passages {
    wanted = passage.filter(index => is_wanted(index))
    if not wanted.is_empty() { searches.push(Search { passage, untried: [wanted] }) }
  }

  Sieve { searches }
}

// Returns the phrases to write in the next draft, which are none once every search has ended.
pub fn Sieve.trial(self) -> List<Size> {
  @searches.flat_map(search => search.untried.first().map(group => search.kept + group) else [])
}

// `faults` says of each phrase whether the trial's draft wronged it.
pub fn Sieve.record(edit self, faults: [Bool]) {
  for edit search in @searches { search.record(faults) }
}

pub fn Sieve.kept(self) -> List<Size> { @searches.flat_map(search => search.kept) }

fn Search.record(edit self, faults: [Bool]) {
  if @untried.is_empty() { return }
  group = @untried.remove(0)
  if not @passage.any(index => faults[index]) {
    @kept.append(group)

    // A phrase may have been refused only for the sake of one that's now written.
    for index in @refused { @untried.push([index]) }
    @refused.clear()
  } else if group is [only] {
    @refused.push(only)
  } else {
    @untried.append(split(group, faults))
  }
}

// The phrase to blame is usually at a fault or on one side of it. Grouping those that stand alike
// clears most of the others in a few trials, however many faults the passage has.
fn split(group: [Size], faults: [Bool]) -> List<List<Size>> {
  alike = group.group_by(index => [index - 1, index, index + 1].map(at => faults.get(at) == true))
  if alike.size > 1 { return alike.values() }
  [copy group[..group.size / 2], copy group[group.size / 2..]]
}
