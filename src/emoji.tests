import ./join_table
import ./standard

table role_in(sieve: Int, bucket: Int) -> Role {
  2 | 6 => :joiner
  2 | 7 => :flag_letter
  _ | _ => :pictograph
}

test "the sieves never mistake a code point's role" {
  set_time_limit(120s)
  sieves = join_table.emoji_of(standard.joins).sieves
  for char in utf8.chars_between(0x80, 0x10ffff) {
    for i, sieve in sieves {
      buckets = sieve.buckets_of(char)
      if buckets != 0 {
        expect buckets.count_ones() == 1
        expect standard.joins.role(char) == role_in(i, buckets.trailing_zeros())
      }
    }
  }
}

// Doubting everything would give right answers, but slowly.
test "everyday emoji are settled without the machine" {
  caption = each("👨‍👩‍👧‍👦", "👩🏾‍💻", "🤷‍♀️", "❤️‍🔥", "🏳️‍🌈", "🇯🇵🇫🇷")
  window = Window.new(caption)
  block = join_table.block_at(caption, 0, standard.joins)
  sifted = join_table.filter_of(standard.joins).sift(window, block)
  inside = ~window.code_point_starts()
  found =
    join_table.emoji_of(standard.joins).find_joins(window, inside, sifted.marks, Carry {}, block)
  expect found.doubtful == 0 and found.settled == sifted.suspects
}
