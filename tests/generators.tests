// Makes the random captions and tables that the tests share.

import captions { Entry, JoinTable, Role }
import random { Rng }

// A caption, and where the pieces that have to stay whole were put. A test knows that because they
// were put there, and not by parsing.
pub data Sample { caption: Text, spans: List<(Int, Int)> }

pub fn Sample.is_split_at(self, cut: Int) -> Bool {
  @spans.any(((start, end)) => start < cut < end)
}

// What a sample is made of. Each piece is one of `wholes` or of `others`, and may be followed by
// some of `blanks`.
pub data Mix {
  most_pieces: Size,
  wholes: List<Text>,
  share_of_wholes: F64,
  others: List<Text>,
  blanks: List<Text> = [],
}

pub fn make_sample(edit rng: Rng, mix: Mix) -> Sample {
  var caption = "", spans = List<(Int, Int)>()
  for _ in 0..rng.below(mix.most_pieces + 1) {
    if rng.chance(mix.share_of_wholes) {
      whole = mix.wholes[rng.below(mix.wholes.size)]
      spans.push((caption.size, caption.size + whole.size))
      caption.add(whole)
    } else {
      caption.add(mix.others[rng.below(mix.others.size)])
    }

    while not mix.blanks.is_empty() and rng.chance(0.6) {
      caption.add(mix.blanks[rng.below(mix.blanks.size)])
    }
  }

  Sample { caption, spans }
}

// Returns `base` as a table, with a random role for each of `chars`.
pub fn make_table(edit rng: Rng, chars: [Char], base: [Entry] = []) -> JoinTable {
  changes = chars.map(char => {
    Entry { first: char, last: char, role: Role.all[rng.below(Role.all.size)] }
  })

  JoinTable.new(base + changes)
}
