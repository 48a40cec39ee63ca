import unicode
import ../tests/samples { inside_words, other_spaces, without_script }

fn plain_is_word_part(char: Char) -> Bool {
  label = unicode.category(char).label
  label[0] is 'L' | 'M' | 'N' or label == "Pc" or inside_words.contains("{char}")
}

test "every code point is what Unicode's own properties say" {
  set_time_limit(120s)
  for code in u32(0)..0x110000 {
    char = Char.of(code) else continue
    role = standard.joins.role(char)
    is_emoji = role is :pictograph | :flag_letter
    expect is_word_part(char) == plain_is_word_part(char)
    expect is_word_or_emoji_part(char)
      == (plain_is_word_part(char) or is_emoji or role is :modifier | :mark)
    expect is_word_alone(char)
      == (is_emoji
        or unicode.script(char) is :han | :hiragana | :katakana
        or without_script.contains("{char}"))
    expect is_invisible(char) == unicode.is_default_ignorable(char)
    expect is_space(char) == (char.is_space() or other_spaces.contains("{char}"))
  }
}
