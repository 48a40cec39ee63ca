// Follows runs of bytes in a block, all at once, by letting the carry of an addition ripple through
// them.

// `bits` is a mask of this block, and `carry` is 1 if one more bit falls in the next block.
pub data Reached { bits: u64, carry: u64 }

// Says whether a run of `after` gets to byte k, which may be the next block's first.
pub spec fn Reached.gets_to(self, through: u64, k: Int) -> Bool {
  if k == 64 { @carry == 1 } else { has_bit(@bits ^ through, k) }
}

// Says whether each run goes on from its base for just as long as `through` does.
pub spec fn Reached.follows(self, bases: u64, through: u64, carry: u64) -> Bool {
  @carry <= 1 and @gets_to(through, 0) == (carry == 1) and every k in 0..64 {
    @gets_to(through, k + 1)
      == (has_bit(bases, k) or (@gets_to(through, k) and has_bit(through, k)))
  }
}

// From each of `starts`, passes over the bytes of `through`. Outside `through`, it returns the
// first byte after each run. Inside it, if no start is in another's run, it returns the bytes that
// no run passed over.
pub inline fn from(starts: u64, through: u64) -> Reached {
  sum = starts +% through
  Reached { bits: sum, carry: u64(Int(sum < through)) }
}

// The same, but from the byte after each of `bases`, and from the block's first byte if `carry`
// is 1.
pub inline fn after(bases: u64, through: u64, carry: u64) -> Reached {
  claim if (bases & through) == 0 and carry <= 1 { result.follows(bases, through, carry) } by bits

  reached = from((bases <<% 1) | carry, through)
  Reached { bits: reached.bits, carry: reached.carry | (bases >> 63) }
}
