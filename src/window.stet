// A block of 64 bytes, laid out so that a vector's lane sees a whole code point.

import masks

pub const block_size = 64
const max_code_point_size = 4

// A block, and the rest of a code point that starts in its last byte.
pub const window_size = block_size + max_code_point_size - 1

pub type Lanes = [u8; block_size]

// Lane k of `first` is the block's byte k, and the other rows have the three bytes that follow it.
// Past the caption's end they're continuation bytes, so no code point starts there.
pub data Window { first: Lanes, second: Lanes, third: Lanes, fourth: Lanes }

const padding: u8 = 0x80

// Says whether this is the window of the block at byte `at`.
pub spec fn Window.shows(self, bytes: [u8], at: Int) -> Bool {
  every k in 0..block_size { @shows_lane(bytes, at, k) }
}

pub spec fn Window.shows_lane(self, bytes: [u8], at: Int, k: masks.Lane64) -> Bool {
  @first[k] == byte_at(bytes, at + k)
    and @second[k] == byte_at(bytes, at + k + 1)
    and @third[k] == byte_at(bytes, at + k + 2)
    and @fourth[k] == byte_at(bytes, at + k + 3)
}

pub spec fn byte_at(bytes: [u8], at: Int) -> u8 {
  if 0 <= at < bytes.size { bytes[at] } else { padding }
}

// Returns the window of the block that `bytes` begins with.
pub inline fn Window.new(bytes: [u8]) -> Window {
  claim result.shows(bytes, 0)

  if bytes.size >= window_size { Window.whole(bytes) } else { Window.padded(bytes) }
}

pub inline fn Window.whole(bytes: [u8]) -> Window {
  require bytes.size >= window_size

  claim result.shows(bytes, 0)

  Window {
    first: load(bytes, 0),
    second: load(bytes, 1),
    third: load(bytes, 2),
    fourth: load(bytes, 3),
  }
}

pub inline fn Window.padded(bytes: [u8]) -> Window {
  require bytes.size < window_size

  claim result.shows(bytes, 0)

  first = load_padded(bytes.first_items(block_size))
  next = if bytes.size > block_size {
    load_padded(bytes[block_size..])
  } else {
    [padding; block_size]
  }

  Window {
    first,
    second: shifted(first, next, 1),
    third: shifted(first, next, 2),
    fourth: shifted(first, next, 3),
  }
}

// Captions are mostly read in the order that they were stored, so what lies past this one is likely
// to be wanted soon. The processor doesn't see that by itself, since the heap keeps captions of
// each size in a place of their own. The far hint fetches from memory, and the near one from the
// outer caches.
pub inline fn prefetch_beyond(bytes: [u8], at: Size) {
  bytes.prefetch(at + 512)
  bytes.prefetch(at + 4096)
}

inline fn load(bytes: [u8], from: Size) -> Lanes {
  require from + block_size <= bytes.size

  claim every k in 0..block_size { result[k] == bytes[from + k] }

  var lanes = [u8(0); block_size]
  for k in 0..block_size { lanes[k] = bytes[from + k] }
  lanes
}

// With AVX-512 this is one masked load.
inline fn load_padded(bytes: [u8]) -> Lanes {
  require bytes.size <= block_size

  claim every k in 0..block_size { result[k] == byte_at(bytes, k) }

  var lanes = [padding; block_size]
  lanes[..bytes.size].copy_from(bytes)
  lanes
}

inline fn shifted(block: Lanes, next: Lanes, distance: Size) -> Lanes {
  require distance < block_size

  claim every k in 0..block_size { result[k] == (block + next)[k + distance] }

  var lanes = [u8(0); block_size]
  for k in 0..block_size {
    lanes[k] = if k + distance < block_size {
      block[k + distance]
    } else {
      next[k + distance - block_size]
    }
  }

  lanes
}

pub inline fn Window.bytes_equal_to(self, byte: u8) -> u64 {
  claim every k in 0..block_size { has_bit(result, k) == (@first[k] == byte) }

  masks.bitmask_x64(k => @first[k] == byte)
}

// As signed numbers, UTF-8's continuation bytes are the lowest 64.
pub inline fn Window.code_point_starts(self) -> u64 {
  claim every k in 0..block_size { has_bit(result, k) == (@first[k] is not 0x80..=0xbf) }

  masks.bitmask_x64(k => i8.wrap(@first[k]) >= -64)
}

// Returns the bytes that follow one of ASCII's controls in the block, and some continuation bytes.
// Adding 1 makes DEL negative, so one comparison finds all of those controls, along with the
// bytes outside ASCII.
pub inline fn Window.after_controls(self) -> u64 {
  claim every k in 1..block_size {
    if @first[k - 1] is 0..=0x1f | 0x7f { has_bit(result, k) }
  }

  (masks.bitmask_x64(k => i8.wrap(@first[k] +% 1) <= 0x20) & @code_point_starts()) <<% 1
}

// Returns the number that lane k's bytes encode.
pub spec fn Window.code(self, k: masks.Lane64) -> Int {
  (a, b, c, d) = (Int(@first[k]), Int(@second[k]) % 64, Int(@third[k]) % 64, Int(@fourth[k]) % 64)
  if a < 0x80 { return a }
  if a < 0xe0 { return a % 32 * 64 + b }
  if a < 0xf0 { a % 16 * 4096 + b * 64 + c } else { a % 8 * 262_144 + b * 4096 + c * 64 + d }
}

// Returns the code point that starts at each byte. A continuation byte gets a number of no meaning.
pub inline fn Window.decode(self) -> [u32; block_size] {
  claim every k in 0..block_size { result[k] == @code(k) }

  var codes = [u32(0); block_size]
  for k in 0..block_size {
    lead = u32(@first[k])
    two = ((lead & 31) << 6) | u32(@second[k] & 63)
    three = ((two & 0x3ff) << 6) | u32(@third[k] & 63)
    four = ((three & 0x7fff) << 6) | u32(@fourth[k] & 63)
    codes[k] = if lead < 0x80 {
      lead
    } else if lead < 0xe0 {
      two
    } else if lead < 0xf0 {
      three
    } else {
      four
    }
  }

  codes
}
