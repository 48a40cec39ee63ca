// Finds line breaks. They're read as code points, so a caller's table doesn't change them.

import masks
import ./bitmap
import ./window { Window, block_size }

// Returns where a text's first `count` lines end, at the line break that would start one more.
// Returns none if no such break starts before byte `end`.
pub inline fn end_of(text: Str, count: Size, end: Size) -> Size? {
  require count > 0, end <= text.size

  var left = count
  for at in 0..end by block_size {
    found = breaks_in_block(text, at)
    if left <= found.count_ones() {
      last = at + bitmap.select(found, left - 1)
      return if last < end { last } else { none }
    }

    left -= found.count_ones()
  }

  none
}

// Returns a mask of the line breaks that start in the block at byte `at`.
inline fn breaks_in_block(text: Str, at: Size) -> u64 {
  require at < text.size

  window = Window.new(text.bytes[at..])
  found = masks.bitmask_x64(k => encodes_break(window.first[k], window.second[k], window.third[k]))
  after_returns = (window.bytes_equal_to('\r') <<% 1) | u64(Int(at > 0 and text[at - 1] == '\r'))
  found & ~(after_returns & window.bytes_equal_to('\n'))
}

// These are U+000A to U+000D, U+0085, U+2028 and U+2029.
inline fn encodes_break(first: u8, second: u8, third: u8) -> Bool {
  first is '\n'..='\r'
    or (first == 0xc2 and second == 0x85)
    or (first == 0xe2 and second == 0x80 and third is 0xa8 | 0xa9)
}
