// The roles that Unicode 17 gives to code points, in UAX 29 (Text Segmentation). Most come from the
// properties in the `unicode` package, and the lists here are those that it doesn't publish.

import unicode
import ./join_table { Entry, JoinTable }
import ./rules { Role }

// Each list holds the first and last code point of each of its ranges, as `unicode`'s own do.

// Grapheme_Cluster_Break=Prepend, apart from the Prepended_Concatenation_Marks.
const other_prefixes = [
  0x0d4e, 0x0d4e, 0x111c2, 0x111c3, 0x113d1, 0x113d1, 0x1193f, 0x1193f, 0x11941, 0x11941,
  0x11a84, 0x11a89, 0x11d46, 0x11d46, 0x11f02, 0x11f02,
]

// Unassigned code points that are set aside for invisible characters.
const reserved_controls = [0x2065, 0x2065, 0xfff0, 0xfff8, 0xe0000, 0xe0fff]

// These are in the category of spacing marks, but are read as characters of their own.
const standalone_marks = [
  0x102b, 0x102c, 0x1038, 0x1038, 0x1062, 0x1064, 0x1067, 0x106d, 0x1083, 0x1083, 0x1087, 0x108c,
  0x108f, 0x108f, 0x109a, 0x109c, 0x1a61, 0x1a61, 0x1a63, 0x1a64, 0xaa7b, 0xaa7b, 0xaa7d, 0xaa7d,
  0x11720, 0x11721,
]

// The Thai and Lao vowel AM is in the category of letters, but joins as a spacing mark.
const joining_letters = [0x0e33, 0x0e33, 0x0eb3, 0x0eb3]

// Indic_Conjunct_Break=Linker.
const linkers = [
  0x094d, 0x094d, 0x09cd, 0x09cd, 0x0acd, 0x0acd, 0x0b4d, 0x0b4d, 0x0c4d, 0x0c4d, 0x0d4d, 0x0d4d,
  0x1039, 0x1039, 0x17d2, 0x17d2, 0x1a60, 0x1a60, 0x1b44, 0x1b44, 0x1bab, 0x1bab, 0xa9c0, 0xa9c0,
  0xaaf6, 0xaaf6, 0x10a3f, 0x10a3f, 0x11133, 0x11133, 0x113d0, 0x113d0, 0x1193e, 0x1193e,
  0x11a47, 0x11a47, 0x11a99, 0x11a99, 0x11f42, 0x11f42,
]

// Indic_Conjunct_Break=Consonant.
const consonants = [
  0x0915, 0x0939, 0x0958, 0x095f, 0x0978, 0x097f, 0x0995, 0x09a8, 0x09aa, 0x09b0, 0x09b2, 0x09b2,
  0x09b6, 0x09b9, 0x09dc, 0x09dd, 0x09df, 0x09df, 0x09f0, 0x09f1, 0x0a95, 0x0aa8, 0x0aaa, 0x0ab0,
  0x0ab2, 0x0ab3, 0x0ab5, 0x0ab9, 0x0af9, 0x0af9, 0x0b15, 0x0b28, 0x0b2a, 0x0b30, 0x0b32, 0x0b33,
  0x0b35, 0x0b39, 0x0b5c, 0x0b5d, 0x0b5f, 0x0b5f, 0x0b71, 0x0b71, 0x0c15, 0x0c28, 0x0c2a, 0x0c39,
  0x0c58, 0x0c5a, 0x0d15, 0x0d3a, 0x1000, 0x102a, 0x103f, 0x103f, 0x1050, 0x1055, 0x105a, 0x105d,
  0x1061, 0x1061, 0x1065, 0x1066, 0x106e, 0x1070, 0x1075, 0x1081, 0x108e, 0x108e, 0x1780, 0x17b3,
  0x1a20, 0x1a54, 0x1b0b, 0x1b0c, 0x1b13, 0x1b33, 0x1b45, 0x1b4c, 0x1b83, 0x1ba0, 0x1bae, 0x1baf,
  0x1bbb, 0x1bbd, 0xa989, 0xa98b, 0xa98f, 0xa9b2, 0xa9e0, 0xa9e4, 0xa9e7, 0xa9ef, 0xa9fa, 0xa9fe,
  0xaa60, 0xaa6f, 0xaa71, 0xaa73, 0xaa7a, 0xaa7a, 0xaa7e, 0xaa7f, 0xaae0, 0xaaea, 0xabc0, 0xabda,
  0x10a00, 0x10a00, 0x10a10, 0x10a13, 0x10a15, 0x10a17, 0x10a19, 0x10a35, 0x11103, 0x11126,
  0x11144, 0x11144, 0x11147, 0x11147, 0x11380, 0x11389, 0x1138b, 0x1138b, 0x1138e, 0x1138e,
  0x11390, 0x113b5, 0x11900, 0x11906, 0x11909, 0x11909, 0x1190c, 0x11913, 0x11915, 0x11916,
  0x11918, 0x1192f, 0x11a00, 0x11a00, 0x11a0b, 0x11a32, 0x11a50, 0x11a50, 0x11a5c, 0x11a83,
  0x11f04, 0x11f10, 0x11f12, 0x11f33,
]

const hangul_leads = [0x1100, 0x115f, 0xa960, 0xa97c]
const hangul_tails = [0x11a8, 0x11ff, 0xd7cb, 0xd7fb]

// The last two ranges are the vowel signs of Kirat Rai, which join in the same way.
const hangul_vowels = [0x1160, 0x11a7, 0xd7b0, 0xd7c6, 0x16d63, 0x16d63, 0x16d67, 0x16d6a]

pub const joins: JoinTable = JoinTable.new(entries()) catch e { panic("{e}") }

// The order matters, since each group overrides those before it.
pub fn entries() -> List<Entry> {
  [
    with_role(:control, [0x80, 0x9f]),
    with_role(:control, reserved_controls),
    with_role(:control, property("Format")),
    with_role(:control, property("Line_Separator")),
    with_role(:control, property("Paragraph_Separator")),
    with_role(:prefix, property("Prepended_Concatenation_Mark")),
    with_role(:prefix, other_prefixes),
    with_role(:spacing_mark, property("Spacing_Mark")),
    with_role(:spacing_mark, joining_letters),
    with_role(:plain, standalone_marks),
    with_role(:mark, property("Grapheme_Extend")),
    with_role(:modifier, property("Emoji_Modifier")),
    with_role(:flag_letter, property("Regional_Indicator")),
    with_role(:pictograph, property("Extended_Pictographic")),
    with_role(:non_joiner, [0x200c, 0x200c]),
    with_role(:joiner, [0x200d, 0x200d]),
    with_role(:consonant, consonants),
    with_role(:linker, linkers),
    with_role(:hangul_lead, hangul_leads),
    with_role(:hangul_vowel, hangul_vowels),
    with_role(:hangul_tail, hangul_tails),
    hangul_syllables(),
  ].flat_map(group => group)
}

// Each syllable that has no tail is followed by the 27 that add one to it.
fn hangul_syllables() -> List<Entry> {
  var syllables = List<Entry>()
  for open in 0xac00..=0xd7a3 by 28 {
    syllables.append(with_role(:hangul_open_syllable, [open, open]))
    syllables.append(with_role(:hangul_closed_syllable, [open + 1, open + 27]))
  }

  syllables
}

// Returns the first and last code point of each range that has a property.
pub fn property(name: Str) -> List<Int> {
  unicode.property_ranges(name) else panic("Unicode has no property called {name}")
}

fn with_role(role: Role, ranges: [Int]) -> List<Entry> {
  pairs(ranges).map(((first, last)) => Entry { first, last, role })
}

// Returns the first and last character of each range.
pub fn pairs(ranges: [Int]) -> List<(Char, Char)> {
  List.filled_by(ranges.size / 2, i => (char_of(ranges[2 * i]), char_of(ranges[2 * i + 1])))
}

fn char_of(code: Int) -> Char {
  if u32.of(code) is some(bits) and Char.of(bits) is some(char) { return char }
  panic("{code} isn't a character")
}
