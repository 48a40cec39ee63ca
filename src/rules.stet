// The parts that a code point can play in a visible character, and the rules for which of them
// join. The rules are those of UAX 29, as a machine that reads one code point at a time.

pub type Role =
  | plain  // Stands alone unless a mark follows. A code point that no entry lists is plain.
  | control  // Always stands alone.
  | carriage_return  // A control that joins a line feed after it.
  | line_feed
  | mark          // Joins what's before it, as an accent or a variation selector does.
  | modifier      // Joins as a mark does. The skin tones are these.
  | spacing_mark  // Joins what's before it, but a joiner or a linker can't reach across it.
  | prefix        // Joins what's after it, as the Arabic number sign does.
  | flag_letter   // Joins in pairs.
  | pictograph    // An emoji that a joiner can tie to another.
  | joiner
  | consonant  // An Indic letter that a linker can tie to another.
  | linker
  | non_joiner   // A mark that keeps a linker from tying two consonants.
  | hangul_lead  // The parts of a Korean syllable, which Unicode calls L, V and T.
  | hangul_vowel
  | hangul_tail
  | hangul_open_syllable    // A lead and a vowel in one code point (LV).
  | hangul_closed_syllable  // All three parts in one code point (LVT).

// Tables keep each role as its position in `Role.all`.
pub fn role_numbered(number: u8) -> Role { Role.all[number] }

// All that the rules need to know of the character so far.
pub type State =
  | closed  // Nothing can join: this is the start of the caption, or follows a control.
  | after_return
  | open  // Only marks can join.
  | after_prefix
  | half_flag
  | emoji             // A pictograph and any marks.
  | joined_emoji      // The same, and then a joiner.
  | consonant         // A consonant and any marks.
  | linked_consonant  // The same, with a linker among the marks.
  | after_lead
  | after_vowel
  | after_tail

// Says whether a code point continues the character so far.
pub table continues(state: State, role: Role) -> Bool {
  :after_return            | :line_feed                          => true
  :closed or :after_return | _                                   => false
  _                        | :control or :carriage_return or :line_feed => false
  _                        | :mark or :modifier or :spacing_mark => true
  _                        | :joiner or :linker or :non_joiner   => true
  :after_prefix            | _                                   => true
  :half_flag               | :flag_letter                        => true
  :joined_emoji            | :pictograph                         => true
  :linked_consonant        | :consonant                          => true
  :after_lead              | :hangul_lead or :hangul_vowel       => true
  :after_lead              | :hangul_open_syllable or :hangul_closed_syllable => true
  :after_vowel             | :hangul_vowel or :hangul_tail       => true
  :after_tail              | :hangul_tail                        => true
  _                        | _                                   => false
}

pub table next_state(state: State, role: Role) -> State {
  _                 | :control or :line_feed                   => :closed
  _                 | :carriage_return                         => :after_return
  _                 | :prefix                                  => :after_prefix
  :half_flag        | :flag_letter                             => :open
  _                 | :flag_letter                             => :half_flag
  _                 | :pictograph                              => :emoji
  :emoji            | :mark or :modifier or :linker or :non_joiner => :emoji
  :emoji            | :joiner                                  => :joined_emoji
  _                 | :consonant                               => :consonant
  :consonant        | :mark or :modifier or :joiner            => :consonant
  :consonant        | :linker                                  => :linked_consonant
  :linked_consonant | :mark or :modifier or :joiner or :linker => :linked_consonant
  _                 | :hangul_lead                             => :after_lead
  _                 | :hangul_vowel or :hangul_open_syllable   => :after_vowel
  _                 | :hangul_tail or :hangul_closed_syllable  => :after_tail
  _                 | _                                        => :open
}

// Every join has an active code point on at least one side, so text without any can be skipped.
pub table is_active(role: Role) -> Bool {
  :plain or :control or :line_feed => false
  :pictograph or :consonant        => false
  :hangul_open_syllable or :hangul_closed_syllable => false
  else                             => true
}

// This is why skipping is safe. Whatever came before a code point that isn't active is forgotten,
// and the next one can only join it by being active.
pub proof fn skipping_is_safe(state: State, first: Role, second: Role) {
  require not is_active(first)

  claim next_state(state, first) == next_state(:closed, first)
  claim is_active(second) or not continues(next_state(state, first), second)
}
