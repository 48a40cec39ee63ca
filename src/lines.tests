const line_breaks = ["\n", "\r", "\r\n", "\u{b}", "\u{c}", "\u{85}", "\u{2028}", "\u{2029}"]

fn end_of_all(text: Str, count: Size) -> Size? { end_of(text, count, text.size) }

test end_of_all {
  "", 1           => none
  "a\nb", 1       => 1
  "a\nb", 2       => none
  "\n\n", 2       => 1
  "a\r\nb", 2     => none
  "a\n\rb", 2     => 2
  "\r\r\n\n", 3   => 3
  "\r\u{2028}", 2 => 1
}

test "a line break is one break wherever it lies in a block" {
  line_break = each(line_breaks)
  for at in 0..140 {
    text = "a".repeat(at) + line_break.repeat(70)
    for count in [1, 2, 70] {
      expect end_of_all(text, count) == at + (count - 1) * line_break.size
    }

    expect end_of_all(text, 71) is none
    expect end_of(text, 1, at) is none
    expect end_of(text, 1, at + 1) == at
  }
}

test "no other code point is a line break" {
  var others = ""
  for code in u32(0)..0x110000 {
    char = Char.of(code) else continue
    if not line_breaks.has("{char}") { others.push_char(char) }
  }

  expect end_of_all(others, 1) is none
}
