import ./join_filter { Sifted }
import ./window { Window }

// If this fails, bring the lists in standard.stet up to the new version.
expect unicode.version == "17.0.0"

fn role(char: Char) -> Role { joins.role(char) }

test role {
  'é'         => :plain
  '猫'        => :plain
  '\u{102b}'  => :plain
  '\u{200b}'  => :control
  '\u{301}'   => :mark
  '\u{fe0f}'  => :mark
  '\u{e0067}' => :mark
  '\u{1f3fd}' => :modifier
  '\u{93e}'   => :spacing_mark
  '\u{600}'   => :prefix
  '\u{1f1ef}' => :flag_letter
  '\u{1f469}' => :pictograph
  '\u{200d}'  => :joiner
  '\u{915}'   => :consonant
  '\u{94d}'   => :linker
  '\u{200c}'  => :non_joiner
  '\u{1112}'  => :hangul_lead
  '\u{1161}'  => :hangul_vowel
  '\u{11ab}'  => :hangul_tail
  '하'        => :hangul_open_syllable
  '한'        => :hangul_closed_syllable
}

test "an entry added after the standard ones overrides them" {
  custom = JoinTable.new(entries() + [Entry { first: '\u{301}', last: '\u{301}', role: :plain }])
  expect custom.role('\u{301}') is :plain and custom.role('\u{302}') is :mark
}

fn sifted(char: Char) -> Sifted {
  caption = "{char}xxx"
  join_table.filter_of(joins).sift(Window.new(caption), join_table.block_at(caption, 0, joins))
}

fn is_suspect(char: Char) -> Bool { sifted(char).suspects != 0 }

test "the filter passes every code point that can cause a join or stop one" {
  for code in u32(0)..0x110000 {
    char = Char.of(code) else continue
    if rules.is_active(role(char)) or (code >= 128 and role(char) is :control) {
      expect (sifted(char).marks | sifted(char).suspects) == 1
    }
  }
}

// A filter that passed everything would give right answers, but slowly.
test "the filter skips everyday text" {
  text = "it’s “déjà vu” — «¡sí!» Ελλάδα закат שלום غروب جميل Việt 今日は、「カフェ」。 오늘 커피 😍🔥❤✨\n"
  expect text.char_list().filter(is_suspect) == []
}

test "the filter is sure of everyday marks" {
  for char in "\u{301}\u{323}\u{64b}\u{fe0f}\u{1f3fd}".chars {
    expect sifted(char) == Sifted { marks: 1, suspects: 0 }
  }
}

test "the filter is sure of nothing but marks" {
  set_time_limit(120s)
  for code in u32(0)..0x110000 {
    char = Char.of(code) else continue
    if sifted(char).marks != 0 { expect role(char) is :mark | :modifier }
  }
}
