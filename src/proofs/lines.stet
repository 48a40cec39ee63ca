// How the masks of line breaks add up to a text's lines.

part of lines

proof fn reads_break(text: Str, at: Int) {
  claim starts_break(text, at)
    == (encodes_break(byte_at(text, at), byte_at(text, at + 1), byte_at(text, at + 2))
      and not (byte_at(text, at) == '\n' and byte_at(text, at - 1) == '\r'))
}

proof fn counts_block(text: Str, at: Int, breaks: u64, end: Int) {
  require at >= 0, 0 <= end <= 64
  require every k in 0..64 { has_bit(breaks, k) == starts_break(text, at + k) }
  decreases end

  claim breaks_before(text, at + end) == breaks_before(text, at) + bitmap.ones_below(breaks, end)

  if end > 0 {
    counts_block(text, at, breaks, end - 1)
    bitmap.one_more_bit(breaks, end - 1)
  }
}

pub proof fn breaks_grow(text: Str, from: Int, to: Int) {
  require 0 <= from <= to
  decreases to - from

  claim breaks_before(text, from) + Int(from < to and starts_break(text, from))
    <= breaks_before(text, to)

  if from < to { breaks_grow(text, from, to - 1) }
}

// Two texts that begin alike have the same line breaks there.
pub proof fn reads_alike(a: Str, b: Str, size: Int, end: Int) {
  require 0 <= end <= size, a.is_boundary(size), size <= b.size, a.bytes[..size] == b.bytes[..size]
  decreases end

  claim breaks_before(a, end) == breaks_before(b, end)

  if end > 0 { reads_alike(a, b, size, end - 1) }
}

pub proof fn adds_no_break(shown: Str, cut: Int, ending: Str, end: Int) {
  require 0 <= cut <= shown.size, shown.bytes[cut..] == ending.bytes
  require 0 <= end <= ending.size, breaks_before(ending, end) == 0
  decreases end

  claim breaks_before(shown, cut + end) == breaks_before(shown, cut)

  if end > 0 { adds_no_break(shown, cut, ending, end - 1) }
}
