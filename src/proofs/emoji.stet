// Why the emoji sieves are exact, and why the masks for emoji agree with the rules.

part of emoji

spec fn page_digit(page: Int, place: Int) -> Int {
  digits = if page < 0x10000 {
    [32 + page / 4096, page / 64 % 64, 0]
  } else {
    [48 + page / 262_144, page / 4096 % 64, page / 64 % 64]
  }

  digits.get(place) else 0
}

proof fn page_shares_digits(page: Int, char: Char) {
  require 0x800 <= page <= 0x10ffc0, page % 64 == 0

  spec last = if page < 0x10000 { 2 } else { 3 }
  claim (page <= Int(char) < page + 64)
    == (Int(char) >= 0x80
      and digit(char, 0) == page_digit(page, 0)
      and digit(char, 1) == page_digit(page, 1)
      and (last == 2 or digit(char, 2) == page_digit(page, 2)))
  claim if page <= Int(char) < page + 64 {
    Int(char) == page + digit(char, last) and char.utf8_size() == last + 1
  }
}

// The masks that `find_joins` works from.
spec data Known { pictographs: u64, joiners: u64, letters: u64, inside: u64, marks: u64 }

// Says whether the masks are right about what they have in lane k.
spec fn Known.fits_lane(self, block: Block, k: Int) -> Bool {
  (not has_bit(@pictographs, k) or block.role(k) == :pictograph)
    and (not has_bit(@joiners, k) or block.role(k) == :joiner)
    and (not has_bit(@letters, k) or (block.role(k) == :flag_letter and block.byte(k) >= 0xf0))
}

proof fn sifts_lane(emoji: EmojiSieves, window: Window, block: Block, k: masks.Lane64) {
  require block.is_in(window), emoji.fits(block.roles)

  spec first = emoji.sieves[0].by_four(window, k)
  spec second = emoji.sieves[1].by_four(window, k)
  spec third = emoji.sieves[2].by_four(window, k)
  claim if (first | second | (third & 63)) != 0 { block.role(k) == :pictograph }
  claim if (third & 64) != 0 { block.role(k) == :joiner }
  claim if (third & 128) != 0 { block.role(k) == :flag_letter and block.byte(k) >= 0xf0 }

  sieve.sifts_code_points(emoji.sieves[0], window, block.caption, block.at, k)
  sieve.sifts_code_points(emoji.sieves[1], window, block.caption, block.at, k)
  sieve.sifts_code_points(emoji.sieves[2], window, block.caption, block.at, k)
  prove every bucket in 0..8 {
    if has_bit(first, bucket) or has_bit(second, bucket) { block.role(k) == :pictograph }
  }

  prove every bucket in 0..8 {
    if has_bit(third, bucket) { block.role(k) == bucket_role(2, bucket) }
  }

  prove if has_bit(third, 7) { block.byte(k) >= 0xf0 }
}

proof fn finds_joins(block: Block, known: Known, carry: Carry) {
  require 0 <= block.at < block.caption.size,
    block.has_inside(known.inside),
    block.has_marks(known.marks)
  require carry.fits(block.state(0)), every k in 0..64 { known.fits_lane(block, k) }

  spec after_emoji = runs.after(known.pictographs, known.inside | known.marks, carry.emoji)
  spec after_joiner = runs.after(known.joiners, known.inside, carry.joined_emoji)
  spec tied = after_joiner.bits & ~known.inside
  spec paired = second_letters(known.letters, known.inside, carry.half_flag)
  spec found = Joins {
    joined: known.joiners | tied | paired,
    settled: known.joiners | known.letters,
    doubtful: (known.joiners & ~after_emoji.bits) | (tied & ~known.pictographs),
    carry: Carry {
      emoji: after_emoji.carry,
      joined_emoji: after_joiner.carry,
      half_flag: u64(Int((known.letters ^ paired) >> 60 != 0)),
    },
  }

  claim found.fits(block)

  ties_emoji(block, known, carry, after_emoji, after_joiner, 64)
  pairs_flags(block, known, carry.half_flag)
  if found.doubtful == 0 and every k in 0..64 {
    if is_needed(block, k) { has_bit(found.settled, k) }
  } {
    prove (known.joiners & ~after_emoji.bits) == 0 and (tied & ~known.pictographs) == 0
    prove every k in 0..64 {
      has_bit(known.joiners, k) == (block.role(k) == :joiner)
        and has_bit(known.letters, k) == (block.role(k) == :flag_letter)
    }

    prove every k in 0..64 { has_bit(found.joined, k) == is_joined(block, k) } by {
      bit_of_any(known.joiners, tied, paired, k)
    }
  }
}

proof fn bit_of_any(a: u64, b: u64, c: u64, k: Int) {
  claim has_bit(a | b | c, k) == (has_bit(a, k) or has_bit(b, k) or has_bit(c, k))
}

// By induction, the runs keep step with the rules as far as byte `end`.
proof fn ties_emoji(
  block: Block,
  known: Known,
  carry: Carry,
  after_emoji: Reached,
  after_joiner: Reached,
  end: Int,
) {
  require 0 <= end <= 64,
    block.at >= 0,
    block.has_inside(known.inside),
    block.has_marks(known.marks),
    carry.fits(block.state(0))
  require every k in 0..64 { known.fits_lane(block, k) }
  require after_emoji.follows(known.pictographs, known.inside | known.marks, carry.emoji),
    after_joiner.follows(known.joiners, known.inside, carry.joined_emoji)
  decreases end

  claim every k in 0..end + 1 {
    if after_emoji.gets_to(known.inside | known.marks, k) { block.state(k) is :emoji }
  }

  claim if (known.joiners & ~after_emoji.bits) == 0 and every k in 0..64 {
    if block.role(k) == :joiner { has_bit(known.joiners, k) }
  } {
    every k in 0..end + 1 {
      after_joiner.gets_to(known.inside, k) == (block.state(k) is :joined_emoji)
    }
  }

  if end > 0 {
    ties_emoji(block, known, carry, after_emoji, after_joiner, end - 1)
    block.step(end - 1)
  }
}

proof fn pairs_flags(block: Block, known: Known, half_flag: u64) {
  require 0 <= block.at < block.caption.size,
    block.has_inside(known.inside),
    half_flag == Int(block.state(0) is :half_flag),
    (known.letters & known.inside) == 0
  require every k in 0..64 { known.fits_lane(block, k) }

  spec paired = second_letters(known.letters, known.inside, half_flag)
  claim if every k in 0..64 {
    if block.role(k) == :flag_letter { has_bit(known.letters, k) }
  } {
    (every k in 0..64 {
      has_bit(paired, k) == (has_bit(known.letters, k) and block.state(k) is :half_flag)
    })
      and (not block.has(64)
        or ((known.letters ^ paired) >> 60 != 0) == (block.state(64) is :half_flag))
  }

  prove every k in 0..64 {
    if has_bit(known.letters, k) {
      block.role(k + 1) is none
        and block.role(k + 2) is none
        and block.role(k + 3) is none
        and (block.role(k + 4) is not none or not block.has(k + 4))
    }
  }

  spec size = min(block.caption.size - block.at, 64)

  spec halves = runs.after(known.letters ^ paired, known.inside, half_flag)
  pairs_by_turns(known.letters, known.inside, half_flag, size)
  prove if block.has(64) { known.inside != u64.max_value() } by { block.has_start_near(0) }
  if every k in 0..64 {
    if block.role(k) == :flag_letter { has_bit(known.letters, k) }
  } {
    prove ((known.letters ^ paired) & known.inside) == 0
    halves_flags(block, known.letters, paired, known.inside, half_flag, halves, 64)
  }
}

// By induction, a run from each unpaired letter covers just the bytes where a flag is half made.
proof fn halves_flags(
  block: Block,
  letters: u64,
  paired: u64,
  inside: u64,
  half_flag: u64,
  halves: Reached,
  end: Int,
) {
  require 0 <= end <= 64,
    block.at >= 0,
    block.has_inside(inside),
    half_flag == Int(block.state(0) is :half_flag)
  require every k in 0..64 { has_bit(letters, k) == (block.role(k) == :flag_letter) }
  require halves.follows(letters ^ paired, inside, half_flag), paired == letters & halves.bits
  decreases end

  claim every k in 0..end + 1 { halves.gets_to(inside, k) == (block.state(k) is :half_flag) }

  if end > 0 {
    halves_flags(block, letters, paired, inside, half_flag, halves, end - 1)
    block.step(end - 1)
  }
}

spec fn has_four_bytes(inside: u64, k: Int, size: Int) -> Bool {
  (k + 1 >= 64 or has_bit(inside, k + 1))
    and (k + 2 >= 64 or has_bit(inside, k + 2))
    and (k + 3 >= 64 or has_bit(inside, k + 3))
    and (k + 4 >= size or not has_bit(inside, k + 4))
}

// A letter is paired if it's the next code point after one that isn't.
proof fn pairs_by_turns(letters: u64, inside: u64, half_flag: u64, size: Int) {
  require half_flag <= 1, 0 < size <= 64, (letters & inside) == 0
  require every k in 0..64 {
    if k >= size { has_bit(inside, k) }
  }

  require every k in 0..64 {
    if has_bit(letters, k) { has_four_bytes(inside, k, size) }
  }

  spec paired = second_letters(letters, inside, half_flag)
  spec halves = runs.after(letters ^ paired, inside, half_flag)
  claim paired == letters & halves.bits by bits
  claim if size == 64 and inside != u64.max_value() {
    halves.carry == Int((letters ^ paired) >> 60 != 0)
  } by bits
}

// A block needs no look if nothing is carried into it, and it has no joiner or flag letter.
pub proof fn can_skip(block: Block, carry: Carry) {
  require block.at >= 0, carry.fits(block.state(0)), carry.any() == 0

  claim Joins { joined: 0, settled: 0, doubtful: 0, carry }.fits(block)

  if every k in 0..64 { not is_needed(block, k) } {
    prove every k in 0..65 { block.state(k) is not :joined_emoji | :half_flag }
  }
}
