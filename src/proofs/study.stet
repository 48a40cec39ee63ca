// Why the masks find exactly a block's joins, when they leave no doubt.

part of study

// Says whether the state at byte k is one that the masks allow for.
spec fn is_usual(block: Block, k: Int) -> Bool {
  match block.state(k) {
    :after_prefix | :after_lead => false
    :after_return => k > 0 and block.byte(k - 1) == '\r'
    :closed => is_after_control(block, k)
    else => true
  }
}

// Says whether byte k begins the caption, or follows one of ASCII's controls.
spec fn is_after_control(block: Block, k: Int) -> Bool {
  block.at + k == 0 or block.byte(k - 1) is 0..=0x1f | 0x7f
}

// What the filter, the emoji sieves and the script's row each made of a block.
spec data Parts { sifted: Sifted, in_emoji: emoji.Joins, in_script: script.Joins }

spec fn Parts.fits(self, block: Block) -> Bool {
  @sifted.fits(block) and @in_emoji.fits(block) and @in_script.fits(block)
}

spec fn Parts.joined(self) -> u64 { @sifted.marks | @in_emoji.joined | @in_script.joined }

spec fn Parts.unsettled(self) -> u64 { @sifted.suspects & ~@in_emoji.settled & ~@in_script.settled }

spec fn Parts.doubtful(self) -> u64 { @in_emoji.doubtful | @in_script.doubtful }

// Says whether these are the block's joins, and what's carried is right for the next block.
spec fn Parts.settles(self, block: Block, joined: u64) -> Bool {
  opaque

  block.has_joins(joined)
    and (not block.has(64)
      or Carry { emoji: @in_emoji.carry, script: @in_script.carry }.fits(block.next()))
}

// Says whether nothing is doubtful, and only carriage returns before the last byte are unsettled.
spec fn Parts.is_sure(self, block: Block) -> Bool {
  @in_emoji.doubtful == 0 and @in_script.doubtful == 0 and every k in 0..64 {
    (not has_bit(@unsettled(), k) or (k < 63 and block.byte(k) == '\r'))
      and not (has_bit(@joined(), k) and is_after_control(block, k))
  }
}

// Says whether lane k has a role that the masks handle, and they join it wherever the rules could.
spec fn is_handled(block: Block, k: Int, is_joined: Bool) -> Bool {
  role = block.role(k) else return not is_joined
  not (is_joined and is_after_control(block, k)) and match role {
    :control | :line_feed => block.byte(k) < 0x80 and not is_joined
    :carriage_return => block.byte(k) == '\r' and k < 63 and not is_joined
    :plain | :hangul_open_syllable | :hangul_closed_syllable => not is_joined
    :mark | :modifier | :spacing_mark | :joiner | :linker | :non_joiner => is_joined
    :pictograph => is_joined == (block.state(k) is :joined_emoji)
    :flag_letter => is_joined == (block.state(k) is :half_flag)
    :consonant => is_joined == (block.state(k) is :linked_consonant)
    :prefix | :hangul_lead | :hangul_vowel | :hangul_tail => false
  }
}

// Each active code point is a mark, is settled, or is a carriage return.
proof fn misses_nothing(block: Block, parts: Parts, k: Int) {
  require 0 <= k < 64,
    character_spec.is_role_map(block.roles),
    parts.fits(block),
    parts.is_sure(block)

  claim if emoji.is_needed(block, k) { has_bit(parts.in_emoji.settled, k) }
  claim if block.role(k) == :linker { has_bit(parts.in_script.settled, k) }
  claim (block.byte(k) == '\r') == has_bit(parts.unsettled(), k)

  block.read_ascii(k)
  reads_lane(parts, k)
}

proof fn reads_lane(parts: Parts, k: Int) {
  claim has_bit(parts.joined(), k)
    == (has_bit(parts.sifted.marks, k)
      or has_bit(parts.in_emoji.joined, k)
      or has_bit(parts.in_script.joined, k))
  claim has_bit(parts.unsettled(), k)
    == (has_bit(parts.sifted.suspects, k)
      and not has_bit(parts.in_emoji.settled, k)
      and not has_bit(parts.in_script.settled, k))
  claim has_bit(parts.sifted.marks | parts.sifted.suspects, k)
    == (has_bit(parts.sifted.marks, k) or has_bit(parts.sifted.suspects, k))
}

proof fn handles_every_lane(block: Block, parts: Parts) {
  require character_spec.is_role_map(block.roles), parts.fits(block), parts.is_sure(block)

  claim every k in 0..64 { is_handled(block, k, has_bit(parts.joined(), k)) }
  claim every k in 0..64 { (block.byte(k) == '\r') == has_bit(parts.unsettled(), k) }
  claim not block.has(64)
    or (parts.in_emoji.carry.fits(block.state(64)) and parts.in_script.carry.fits(block.state(64)))

  prove every k in 0..64 {
    (not emoji.is_needed(block, k) or has_bit(parts.in_emoji.settled, k))
      and (block.role(k) != :linker or has_bit(parts.in_script.settled, k))
      and (block.byte(k) == '\r') == has_bit(parts.unsettled(), k)
  } by {
    misses_nothing(block, parts, k)
  }

  prove every k in 0..64 { is_handled(block, k, has_bit(parts.joined(), k)) } by {
    block.read_ascii(k)
  }
}

// By induction, the state stays usual as far as byte `end`.
proof fn stays_usual(block: Block, joined: u64, end: Int) {
  require 0 <= end <= 64,
    block.at >= 0,
    block.has(end),
    character_spec.is_role_map(block.roles),
    is_usual(block, 0)
  require every k in 0..64 { is_handled(block, k, has_bit(joined, k)) }
  decreases end

  claim is_usual(block, end) and (end < 64 or block.state(end) is not :after_return)

  if end > 0 {
    stays_usual(block, joined, end - 1)
    block.read_ascii(end - 1)
  }
}

proof fn joins_lane(block: Block, joined: u64, k: Int) {
  require 0 <= k < 64, block.at >= 0, character_spec.is_role_map(block.roles), is_usual(block, 0)
  require every j in 0..64 { is_handled(block, j, has_bit(joined, j)) }

  claim block.is_joined(k)
    == (has_bit(joined, k) or (k > 0 and block.byte(k - 1) == '\r' and block.byte(k) == '\n'))

  if block.has(k) { stays_usual(block, joined, k) }
  block.read_ascii(k)
  if k > 0 { block.read_ascii(k - 1) }
}

// With no doubt left, the parts and the line feeds after carriage returns are all of the joins.
proof fn settles(block: Block, window: Window, parts: Parts, follows_control: Bool) {
  require block.is_in(window), parts.fits(block), is_usual(block, 0)
  require follows_control or not is_after_control(block, 0)

  spec alone = parts.joined() & (window.after_controls() | u64(Int(follows_control)))
  spec early_returns = window.bytes_equal_to('\r') & (u64.max_value() >> 1)
  spec line_feeds = (parts.unsettled() <<% 1) & window.bytes_equal_to('\n')
  claim if (parts.doubtful() | alone) == 0
      and (parts.unsettled() == 0 or parts.unsettled() == early_returns) {
    parts.settles(block, parts.joined() | line_feeds)
  }

  if (parts.doubtful() | alone) == 0
      and (parts.unsettled() == 0 or parts.unsettled() == early_returns) {
    prove parts.in_emoji.doubtful == 0 and parts.in_script.doubtful == 0 and alone == 0
    prove every k in 0..64 {
      if is_after_control(block, k) {
        has_bit(window.after_controls() | u64(Int(follows_control)), k)
      }
    }

    prove every k in 0..64 {
      has_bit(early_returns, k) == (k < 63 and block.byte(k) == '\r')
    }

    handles_every_lane(block, parts)
    prove every k in 0..64 {
      has_bit(line_feeds, k)
        == (k > 0 and has_bit(parts.unsettled(), k - 1) and has_bit(window.bytes_equal_to('\n'), k))
    }

    prove every k in 0..64 {
      has_bit(line_feeds, k) == (k > 0 and block.byte(k - 1) == '\r' and block.byte(k) == '\n')
    }

    prove every k in 0..64 {
      has_bit(parts.joined() | line_feeds, k) == block.is_joined(k)
    } by {
      joins_lane(block, parts.joined(), k)
    }

    if block.has(64) { stays_usual(block, parts.joined(), 64) }
  }
}

// Either look can be left out, when there's nothing for it to find.
proof fn begins(block: Block, window: Window, carry: Carry) {
  require block.is_in(window), carry.fits(block), not carry.needs_machine

  claim block.has_inside(~window.code_point_starts())
  claim if carry.emoji.any() == 0 {
    emoji.Joins { joined: 0, settled: 0, doubtful: 0, carry: carry.emoji }.fits(block)
  }

  claim script.Joins {
    joined: 0,
    settled: 0,
    doubtful: carry.script.linked_consonant,
    carry: script.Carry {},
  }.fits(block)

  if carry.emoji.any() == 0 { emoji.can_skip(block, carry.emoji) }
  script.can_skip(block, carry.script)
}

proof fn continues_lead(block: Block, k: Int) {
  claim if block.byte(k) >= 0xc0 { 0x80 <= block.byte(k + 1) < 0xc0 }

  prove if block.byte(k) >= 0xc0 { utf8.char_at(block.caption, block.at + k) is not none }
}

proof fn machine_can_begin(block: Block, window: Window, starts: u64, sifted: Sifted) {
  require block.is_in(window), sifted.fits(block), starts == window.code_point_starts()

  claim machine.has_suspects(block, starts, sifted.marks | sifted.suspects)
}

// Taking the joins from the code points leaves the starts of characters.
proof fn leaves_starts(block: Block, window: Window, joined: u64) {
  require block.is_in(window), block.has_joins(joined)

  claim block.has_starts(window.code_point_starts() ^ joined)
}

// A block with no suspects needs no study, unless one of its marks may stand alone.
pub proof fn marks_suffice(block: Block, window: Window, sifted: Sifted) {
  require block.is_in(window), sifted.fits(block), can_begin(block)
  require (sifted.suspects | (sifted.marks & (window.after_controls() | 1))) == 0

  claim block.has_starts(window.code_point_starts() ^ sifted.marks)
  claim not block.has(64) or can_begin(block.next())

  spec parts = Parts {
    sifted,
    in_emoji: emoji.Joins { joined: 0, settled: 0, doubtful: 0, carry: emoji.Carry {} },
    in_script: script.Joins { joined: 0, settled: 0, doubtful: 0, carry: script.Carry {} },
  }

  begins(block, window, Carry {})
  prove parts.joined() == sifted.marks
    and parts.unsettled() == 0
    and (sifted.marks & (window.after_controls() | 1)) == 0
  settles(block, window, parts, true)
  leaves_starts(block, window, sifted.marks)
}
