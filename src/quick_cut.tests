import ./join_table
import ./standard

fn cut_before(caption: Str, rest: Str, room: Size) -> Size? {
  require not rest.is_empty()

  whole = caption + rest
  starts = List.filled_by(whole.size.ceil_div(block_size), block => {
    Window.new(whole.bytes[block * block_size..]).code_point_starts()
  })

  at_space(whole, starts, caption.size, room, proof_only(join_table.roles_of(standard.joins)))
}

// A cut that always gave up would give right answers, but slowly.
test cut_before {
  "it’s gol", "den", 8           => 6
  "golden", " hour", 6           => 6
  "golden  #ho", "ur", 11        => 6
  "hôm nay trờ", "i", 11         => 8
  "오늘은 호", "수", 5           => 9
  "golden 😍", "hour", 8         => none
  "golden a#", "b", 9            => none
  "golden\u{a0} h", "our", 9     => none
  "golden \u{fe0f} h", "our", 10 => none
  "golden❤\u{fe0f} h", "our", 10 => 12
  "golden 1\u{20e3}", "hour", 8  => none
  "a golden", "hour", 8          => none
}

test "every code point that a word can end beside is an edge" {
  for code in u32(128)..0x110000 {
    char = Char.of(code) else continue
    if letters.is_space(char) or letters.is_word_alone(char) or tags.is_sign(char) {
      expect word_edges.sieve.buckets_of(char) != 0
    }
  }
}
