// A phrase's tokens, with those on each side as far as the phrases before and after it.
import ./letter { Mention }
import ./tokens { Token }
import ./words { Words }

pub data Surroundings {
  tokens: List<Token>,
  gap_end: Size,  // Where the words before the phrase end. A blank line may come before `start`.
  start: Size,
  end: Size,
}

pub fn of(text: Str, mentions: [Mention], index: Size) -> Surroundings {
  mention = mentions[index]
  from = mentions.get(index - 1)?.end else 0
  all = tokens.tokenize(text[from..(mentions.get(index + 1)?.start else text.size)])
  Surroundings {
    gap_end: all.partition_point(token => from + token.start < mention.start),
    start: all.partition_point(token => from + token.end <= mention.start),
    end: all.partition_point(token => from + token.start < mention.end),
    tokens: all,
  }
}

pub fn Surroundings.words_at(self, at: Size) -> Words { Words.new(@tokens, at) }
