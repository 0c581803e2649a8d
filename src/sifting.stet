// Finds which of a letter's phrases can be written out together, when not all of them can.
//
// Only reading a draft shows which phrases it wrongs, and that doesn't show which new words are to
// blame. So groups of phrases are tried, and one that fails is split. Passages don't affect each
// other, so each draft holds a trial for every passage. Phrases are given by their positions.

// The search in one passage.
type Search {
  passage: List<Size>,
  kept: List<Size> = [],
  untried: List<List<Size>>,  // The last group is the one on trial.
  refused: List<Size> = [],   // Each of these failed by itself, with all that's now kept.
}

pub type Sieve { searches: List<Search> }

// The first trial is of all the wanted phrases.
pub fn Sieve.new(passages: [List<Size>], is_wanted: fn(Size) -> Bool) -> Sieve {
  var searches = List<Search>()
  for passage in passages {
    wanted = passage.filter(index => is_wanted(index))
    if not wanted.is_empty() { searches.push(Search { passage, untried: [wanted] }) }
  }

  Sieve { searches }
}

// Returns the phrases to write in the next draft, which are none once every search has ended.
pub fn Sieve.trial(self) -> List<Size> {
  @searches.flat_map(search => search.untried.last().map(group => search.kept + group) else [])
}

// `faults` says of each phrase whether the trial's draft wronged it.
pub fn Sieve.record(edit self, faults: [Bool]) {
  for edit search in @searches { search.record(faults) }
}

pub fn Sieve.kept(self) -> List<Size> { @searches.flat_map(search => search.kept) }

fn Search.record(edit self, faults: [Bool]) {
  group = @untried.pop() else return
  if not @passage.any(index => faults[index]) {
    @kept.append(group)

    // A phrase may have been refused only for the sake of one that's now written.
    @untried = @refused.map(index => [index].list()) + @untried
    @refused.clear()
  } else if group is [only] {
    @refused.push(only)
  } else {
    (sooner, later) = split(group, faults)
    @untried.append([later, sooner])
  }
}

// The phrase to blame is usually beside the fault, so all the others are tried first.
fn split(group: [Size], faults: [Bool]) -> (List<Size>, List<Size>) {
  suspects = group.filter(index => is_beside_fault(index, faults))
  if 0 < suspects.size < group.size {
    return (group.filter(index => not is_beside_fault(index, faults)), suspects)
  }

  (copy group[..group.size / 2], copy group[group.size / 2..])
}

fn is_beside_fault(index: Size, faults: [Bool]) -> Bool {
  [index - 1, index, index + 1].any(at => faults.get(at) == true)
}
