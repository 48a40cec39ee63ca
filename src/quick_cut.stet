// Most previews end before the last space that fits. This tells when that's surely the best cut, by
// one look at the bytes before the limit.

import masks
import ./bitmap { bits_through, last_set_bit }
import ./letters
import ./runs
import ./sieve { Bucket, Sieve }
import ./tags
import ./utf8
import ./window { Window, block_size }

// The window ends with the code point that follows the last cut that fits.
const reach = block_size - 4

// Holds every code point outside ASCII that a word can end beside, and few others.
const word_edges: Sieve = make_word_edges()

fn make_word_edges() -> Sieve {
  var edges = Sieve.new()
  for char in letters.spaces_and_words_alone() + tags.wide_signs {
    bytes = utf8.encode(char)
    if bytes[0] >= 0x80 { edges.add(bucket_of(bytes[0], bytes[1]), char) }
  }

  edges
}

// Any choice gives right answers if it puts the spaces in `space_buckets`. This one keeps curly
// quotes and the letters of other scripts out.
table bucket_of(first: u8, second: u8) -> Bucket {
  0xc2 or 0xe1 | _    => 0
  0xe2         | 0x80 => 1
  0xe2         | 0x81 => 2
  0xe3         | 0x80 => 3
  0xe2         | _    => 4
  0xef         | _    => 5
  0xf0         | _    => 6
  _            | _    => 7
}

const space_buckets: u8 = 0x0f

// Returns what `trimming.best_cut` would for the same arguments, or none if it takes a closer
// look to tell.
pub inline fn at_space(caption: Str, starts: [u64], most: Size, room: Size) -> Size? {
  require most < caption.size, most / block_size < starts.size

  claim if result is some(cut) { cut <= most and caption[cut] == ' ' }
  claim if result is some(cut) { not tags.splits_a_tag(caption, cut) }

  bytes = caption.bytes
  from = max(most - reach, 0)
  window = Window.padded(bytes[from..].first_items(block_size))
  fitting = bits_through(most - from)
  spaces = window.bytes_equal_to(' ') & fitting
  if spaces == 0 { return none }

  // The cut goes before the last run of spaces, where no tag can be split.
  position = last_set_bit(spaces & ~(spaces <<% 1))
  prove has_bit(spaces, position)
  prove position <= most - from and caption[from + position] == ' '
  proof tags.space_splits_no_tag(caption, from + position)
  dropped = fitting & (u64.max_value() <<% position)

  // A word can only end beside a space, a sign or an edge, and doesn't end between a space and a
  // sign.
  buckets = word_edges.buckets(window)
  controls = masks.bitmask_x64(k => window.first[k] < ' ')
  edges = masks.bitmask_x64(k => buckets[k] != 0) | controls
  signs = window.bytes_equal_to('#') | window.bytes_equal_to('@')
  if ((edges | (signs & ~(spaces <<% 1))) & dropped) != 0 { return none }

  // Another kind of space mustn't come before the cut, and it's unknown what's before the window.
  code_points = window.code_point_starts()
  other_spaces = masks.bitmask_x64(k => (buckets[k] & space_buckets) != 0) | controls
  if (runs.after(other_spaces, ~code_points, 1).bits & code_points & dropped) != 0 { return none }

  // Each code point that's dropped wastes one character at most. A prefix would have joined the
  // space.
  cut = from + position
  if 2 * ((code_points & dropped).count_ones() - 1) <= room and bitmap.has(starts, cut) {
    cut
  } else {
    none
  }
}
