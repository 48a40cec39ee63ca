// Follows runs of bytes in a block, all at once, by letting the carry of an addition ripple through
// them.

// `bits` is a mask of this block, and `carry` is 1 if one more bit falls in the next block.
pub data Reached { bits: u64, carry: u64 }

// From each of `starts`, passes over the bytes of `through`. Outside `through`, it returns the
// first byte after each run. Inside it, if no start is in another's run, it returns the bytes that
// no run passed over.
pub inline fn from(starts: u64, through: u64) -> Reached {
  sum = starts +% through
  Reached { bits: sum, carry: u64(Int(sum < through)) }
}

// The same, but from the byte after each of `bases`, and from the block's first byte if `carry`
// is 1.
pub inline fn after(bases: u64, through: u64, carry: u64) -> Reached {
  reached = from((bases <<% 1) | carry, through)
  Reached { bits: reached.bits, carry: reached.carry | (bases >> 63) }
}
