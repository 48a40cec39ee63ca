// Why the emoji sieves are exact.

part of emoji

spec fn page_digit(page: Int, place: Int) -> Int {
  digits = if page < 0x10000 {
    [32 + page / 4096, page / 64 % 64, 0]
  } else {
    [48 + page / 262_144, page / 4096 % 64, page / 64 % 64]
  }

  digits.get(place) else 0
}

proof fn page_shares_digits(page: Int, char: Char) {
  require 0x800 <= page <= 0x10ffc0, page % 64 == 0

  spec last = if page < 0x10000 { 2 } else { 3 }
  claim (page <= Int(char) < page + 64)
    == (Int(char) >= 0x80
      and digit(char, 0) == page_digit(page, 0)
      and digit(char, 1) == page_digit(page, 1)
      and (last == 2 or digit(char, 2) == page_digit(page, 2)))
  claim if page <= Int(char) < page + 64 {
    Int(char) == page + digit(char, last) and char.utf8_size() == last + 1
  }
}
