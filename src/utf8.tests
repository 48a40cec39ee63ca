import ./window { Window }

test "every code point is encoded as Stet does it, and decoded whatever follows it" {
  set_time_limit(120s)
  for first in 0..0x110000 by 16 {
    chars = chars_between(first, first + 15)
    text = Text.from_chars(chars)
    codes = Window.new(text).decode()
    var at = 0
    for char in chars {
      expect encode(char)[..char.utf8_size()] == text.bytes[at..at + char.utf8_size()]
      expect codes[at] == u32(Int(char))
      at += char.utf8_size()
    }
  }
}
