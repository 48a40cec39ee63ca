test "every code point is encoded as Stet does it, and decoded whatever follows it" {
  set_time_limit(120s)
  for code in 0..0x110000 {
    char = Char.of(u32(code)) else continue
    var bytes = encode(char)
    expect bytes[..char.utf8_size()] == "{char}".bytes
    expect code_at(bytes[..char.utf8_size()], 0) == code
    bytes[char.utf8_size()..].fill(0xff)
    expect code_at(bytes, 0) == code
  }
}
