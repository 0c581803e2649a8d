// The clocks that a sentence offers for those of its times that name none.
import ./clocks { NamedClocks, WrittenClock }
import ./loose_clocks
import ./phrases { Setting }
import ./scanning { Scan }
import ./words { Words }

pub data SentenceClocks {
  named: NamedClocks = NamedClocks {},
  echoed: NamedClocks = NamedClocks {},  // These are only for times that have no echo.
}

// This has every way for a sentence to offer a clock, except those that `hidden_clocks` adds.
pub fn of(scan: Scan, setting: Setting) -> SentenceClocks {
  readers = WrittenClock.known([:place(setting.parties.reader)])
  var named = NamedClocks {}, echoed = NamedClocks {}
  for piece in scan.pieces {
    match piece {
      :token(at, name) => {
        if sees_your_clock(scan.words_at(at)) { named.add(readers) }
        if name is some(clock) { named.add(clock) }
      }
      :phrase(index) => {
        placed = scan.phrases[index]
        phrase = placed.phrase
        if phrase.clock is some(clock) { named.add(clock) }
        if phrase.time is none { continue }

        // In "4 pm (7 am your time)", the clock in brackets isn't one that the 4 pm may be on.
        if phrase.echo is some(echo) and echo.clock is some(clock) {
          if phrase.clock is none { echoed.add(clock) } else { named.add(clock) }
        }

        var after = scan.words_at(placed.end_token)
        after.skip("sharp hrs")
        if after.sees("for") and after.sees("you", 1) { named.add(readers) }
        if loose_clocks.after_time(after, setting) is some(clock) { named.add(clock) }

        // "Does your 5 pm work?"
        if phrase.clock is none and scan.words_at(placed.first_token).sees("your", -1) {
          named.add(readers)
        }
      }
    }
  }

  SentenceClocks { named, echoed }
}

fn sees_your_clock(words: Words) -> Bool {
  words.sees("your") and words.sees("clock clocks", if words.sees("local own", 1) { 2 } else { 1 })
}
