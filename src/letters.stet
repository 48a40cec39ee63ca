// What code points are to words and tags. Unicode decides this, and not a caller's table. It's all
// kept in one map, since that's much quicker to read than Unicode's own properties.

import ./code_map { CodeMap, Span }
import ./standard
import ./utf8

const word_part: u8 = 1
const emoji_part: u8 = 2
const word_alone: u8 = 4
const space: u8 = 8
const invisible: u8 = 16

// Languages write these inside their words, though they're no letters, marks or numbers.
const spelled_with = [
  '\u{200c}', '\u{200d}',                          // Persian and Indic joiners
  '\u{b7}',                                        // Catalan
  '\u{5be}', '\u{5f3}', '\u{5f4}',                 // Hebrew
  '\u{f0b}', '\u{f0c}',                            // Tibetan
  '\u{3003}', '〜', '～', '゛', '゜', '゠', '・',  // Japanese
]

// Chinese and Japanese scripts share these letters, so Unicode gives them to none.
const shared_letters = ['ー', 'ｰ', 'ﾞ', 'ﾟ', '〆', '〼', '〱', '〲', '〳', '〴', '〵']

// Thai and Khmer may mark the ends of words with a space that has no width.
const zero_width_space = '\u{200b}'

// Creators put this on empty lines, so that a service keeps them.
const braille_blank = '\u{2800}'

const kinds: CodeMap = CodeMap.new(spans(), (so_far, kind) => so_far | kind)

fn spans() -> List<Span> {
  var all = spelled_with.map(char => span_of(char, word_part))
  all.append([zero_width_space, braille_blank].map(char => span_of(char, space)))
  all.append(with_properties(["L", "M", "N", "Pc", "XID_Continue"], word_part))
  all.append(with_properties(["Han", "Hiragana", "Katakana"], word_alone))
  all.append(shared_letters.map(char => span_of(char, word_alone)))
  all.append(with_properties(["White_Space"], space))
  all.append(with_properties(["Default_Ignorable_Code_Point"], invisible))
  for entry in standard.entries() {
    kind = match entry.role {
      :pictograph | :flag_letter => emoji_part | word_alone
      :modifier | :mark => emoji_part
      else => continue
    }

    // A later entry may override part of this one.
    for char in utf8.chars_between(Int(entry.first), Int(entry.last)) {
      if standard.joins.role(char) == entry.role { all.push(span_of(char, kind)) }
    }
  }

  all
}

fn span_of(char: Char, value: u8) -> Span { Span { first: Int(char), last: Int(char), value } }

fn with_properties(names: [Str], value: u8) -> List<Span> {
  ranges = names.flat_map(name => standard.property(name))
  standard.pairs(ranges).map(((first, last)) => Span { first: Int(first), last: Int(last), value })
}

inline fn has(char: Char, kind: u8) -> Bool { (kinds.get(Int(char)) & kind) != 0 }

// Letters, marks, digits and underscores in any script, and all else that Unicode allows in a name.
pub fn is_word_part(char: Char) -> Bool { has(char, word_part) }

pub fn is_word_or_emoji_part(char: Char) -> Bool { has(char, word_part | emoji_part) }

// Emoji, Chinese and Japanese are written without spaces, and can be cut anywhere. Keycaps are
// left out, since it takes two code points to tell one.
pub fn is_word_alone(char: Char) -> Bool { has(char, word_alone) }

pub fn is_space(char: Char) -> Bool { has(char, space) }

// Joiners, variation selectors, direction marks and the like, which show nothing by themselves.
pub fn is_invisible(char: Char) -> Bool { has(char, invisible) }

pub fn is_no_break_space(char: Char) -> Bool { char is '\u{a0}' | '\u{2007}' | '\u{202f}' }

pub fn spaces_and_words_alone() -> List<Char> {
  claim every char: Char {
    if is_space(char) or is_word_alone(char) { result.has(char) }
  }

  claim result.size <= code_map.code_count
  claim never panics
  claim terminates

  var found = List<Char>(), from: Size = 0
  while kinds.next_nonzero(from) is some(char) {
    invariant found.size <= from <= code_map.code_count
    invariant every listed: Char {
      if Int(listed) < from and has(listed, space | word_alone) { found.has(listed) }
    }

    decreases code_map.code_count - from

    if has(char, space | word_alone) { found.push(char) }
    from = Int(char) + 1
  }

  found
}

// What proofs need to know of the map.
pub proof fn knows_spaces() {
  claim is_space(' ') and is_space('\u{a0}') and is_space('\u{2007}') and is_space('\u{202f}')
}

pub proof fn knows_ascii(char: Char) {
  require Int(char) < 0x80

  claim not is_word_alone(char) and (char <= ' ' or not is_space(char))
}
