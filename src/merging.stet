// Gathers meanings and their warnings, so that each is told once and none is lost.
import ./clocks { Parties }
import ./meaning_rules {
  Fact, are_distinct, are_sound, is_about_work, is_sound, shows, shows_linked, shows_with, states,
  tells,
}
import ./meanings { Meaning, Warning }

pub fn add_all(edit meanings: List<Meaning>, others: [Meaning]) {
  claim every parties: Parties {
    if are_sound(old meanings, parties) and are_sound(others, parties) {
      are_sound(meanings, parties)
    }
  }

  claim every fact: Fact {
    shows(meanings, fact) == (shows(old meanings, fact) or shows(others, fact))
  }

  claim if are_distinct(old meanings) { are_distinct(meanings) }

  for meaning in others { add(edit meanings, meaning) }
}

// Adds a meaning, or just its warnings if there's already one for that time.
fn add(edit meanings: List<Meaning>, take meaning: Meaning) {
  claim every parties: Parties {
    if are_sound(old meanings, parties) and is_sound(old meaning, parties) {
      are_sound(meanings, parties)
    }
  }

  claim every fact: Fact {
    shows(meanings, fact) == (shows(old meanings, fact) or states(old meaning, fact))
  }

  claim if are_distinct(old meanings) { are_distinct(meanings) }

  same = meanings.find_where(other => other.is_same_as(meaning)) else {
    meanings.push(meaning)
    return
  }

  merge(edit meanings[same].warnings, meaning.warnings)
}

fn merge(edit warnings: List<Warning>, others: [Warning]) {
  claim every each: Warning {
    tells(warnings, each) == (tells(old warnings, each) or tells(others, each))
  }

  for warning in others {
    // One place that's out of season is enough to explain it.
    is_told = warning is :out_of_season(..) and warnings.any(told => told is :out_of_season(..))
    if not is_told { warnings.push_unique(warning) }
  }
}

pub fn with_link(meanings: [Meaning], shared_link: Text?) -> List<Meaning> {
  claim every parties: Parties {
    if are_sound(meanings, parties) { are_sound(result, parties) }
  }

  claim every fact: Fact {
    shows(result, fact) == shows_linked(meanings, shared_link, fact)
  }

  meanings.map(meaning => Meaning { ..meaning, shared_link })
}

pub fn with_length(meanings: [Meaning], length: Text?) -> List<Meaning> {
  claim every parties: Parties {
    if are_sound(meanings, parties) { are_sound(result, parties) }
  }

  claim result.size == meanings.size
    and every i, meaning in meanings { result[i] == Meaning { ..meaning, length } }

  meanings.map(meaning => Meaning { ..meaning, length })
}

pub fn warn_all(edit meanings: List<Meaning>, warnings: [Warning]) {
  claim every parties: Parties {
    if are_sound(old meanings, parties) and every each in warnings { not is_about_work(each) } {
      are_sound(meanings, parties)
    }
  }

  claim every fact: Fact {
    shows(meanings, fact) == (shows(old meanings, fact) or shows_with(old meanings, warnings, fact))
  }

  claim every meaning in meanings {
    every warning in warnings { tells(meaning.warnings, warning) }
  }

  for edit meaning in meanings { merge(edit meaning.warnings, warnings) }
}
