// If this fails, bring the lists in standard.stet up to the new version.
expect unicode.version == "17.0.0"

fn role(char: Char) -> Role { joins.role(char) }

test role {
  'é'         => :plain
  '猫'        => :plain
  '\u{102b}'  => :plain
  '\u{200b}'  => :control
  '\u{301}'   => :mark
  '\u{fe0f}'  => :mark
  '\u{e0067}' => :mark
  '\u{1f3fd}' => :modifier
  '\u{93e}'   => :spacing_mark
  '\u{600}'   => :prefix
  '\u{1f1ef}' => :flag_letter
  '\u{1f469}' => :pictograph
  '\u{200d}'  => :joiner
  '\u{915}'   => :consonant
  '\u{94d}'   => :linker
  '\u{200c}'  => :non_joiner
  '\u{1112}'  => :hangul_lead
  '\u{1161}'  => :hangul_vowel
  '\u{11ab}'  => :hangul_tail
  '하'        => :hangul_open_syllable
  '한'        => :hangul_closed_syllable
}

test "an entry added after the standard ones overrides them" {
  custom = JoinTable.new(entries() + [Entry { first: '\u{301}', last: '\u{301}', role: :plain }])
  expect custom.role('\u{301}') is :plain and custom.role('\u{302}') is :mark
}

fn is_suspect(char: Char) -> Bool {
  join_table.suspects(joins, "{char}".bytes + List.filled(67 - char.utf8_size(), u8('x'))) != 0
}

test "the filter passes every code point that can cause a join" {
  for code in u32(0)..0x110000 {
    if Char.of(code) is some(char) and rules.is_active(role(char)) { expect is_suspect(char) }
  }
}

// A filter that passed everything would give right answers, but slowly.
test "the filter skips everyday text" {
  text = "it’s “déjà vu” — Ελλάδα закат שלום غروب جميل Việt 今日は、コーヒー。 오늘 한국 😍🔥❤✨\n"
  expect text.char_list().filter(is_suspect) == []
}
