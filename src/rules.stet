// The parts that a code point can play in a visible character.

pub type Role =
  | plain  // Stands alone unless a mark follows. A code point that no entry lists is plain.
  | control  // Always stands alone.
  | carriage_return  // A control that joins a line feed after it.
  | line_feed
  | mark          // Joins what's before it, as an accent or a variation selector does.
  | modifier      // Joins as a mark does. The skin tones are these.
  | spacing_mark  // Joins what's before it, but a joiner or a linker can't reach across it.
  | prefix        // Joins what's after it, as the Arabic number sign does.
  | flag_letter   // Joins in pairs.
  | pictograph    // An emoji that a joiner can tie to another.
  | joiner
  | consonant  // An Indic letter that a linker can tie to another.
  | linker
  | non_joiner   // A mark that keeps a linker from tying two consonants.
  | hangul_lead  // The parts of a Korean syllable, which Unicode calls L, V and T.
  | hangul_vowel
  | hangul_tail
  | hangul_open_syllable    // A lead and a vowel in one code point (LV).
  | hangul_closed_syllable  // All three parts in one code point (LVT).
