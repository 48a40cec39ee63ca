// Most previews end before the last space that fits. This tells when that's surely the best cut, by
// one look at the bytes before the limit.

import masks
import ./bitmap { bits_through, last_set_bit }
import ./join_table { JoinTable }
import ./letters
import ./sieve { Bucket, Sieve }
import ./tags
import ./utf8
import ./window { Window, block_size }

// The window ends with the code point that follows the last cut that fits.
const reach = block_size - 4

// Holds every code point outside ASCII that a word can end beside, and few others.
const word_edges: Sieve = make_word_edges()

fn make_word_edges() -> Sieve {
  var edges = Sieve.new()
  for char in letters.spaces_and_words_alone() + tags.wide_signs {
    bytes = utf8.encode(char)
    if bytes[0] >= 0x80 { edges.add(bucket_of(bytes[0], bytes[1]), char) }
  }

  edges
}

// Any choice gives right answers. This one keeps curly quotes and the letters of other scripts out.
table bucket_of(first: u8, second: u8) -> Bucket {
  0xc2 | _    => 0
  0xe1 | _    => 1
  0xe2 | 0x80 => 2
  0xe2 | _    => 3
  0xe3 | _    => 4
  0xef | _    => 5
  0xf0 | _    => 6
  _    | _    => 7
}

// Returns what `trimming.best_cut` would for the same arguments, or none if it takes a
// closer look to tell.
pub inline fn at_space(
  caption: Str,
  character_starts: [u64],
  most: Size,
  room: Size,
  joins: JoinTable,
) -> Size? {
  require most < caption.size

  bytes = caption.bytes
  from = max(most - reach, 0)
  window = Window.padded(bytes[from..].first_items(block_size))
  spaces = masks.bitmask_x64(k => (window.first[k] == ' ') | (window.first[k] == '\n'))
  signs = masks.bitmask_x64(k => (window.first[k] == '#') | (window.first[k] == '@'))
  buckets = word_edges.buckets(window)
  others = masks.bitmask_x64(k => (buckets[k] != 0) | (window.first[k] < ' '))

  // A word can only end beside one of those, and doesn't end between a space and a sign.
  edges = (spaces | others | (signs & ~(spaces <<% 1))) & bits_through(most - from)

  // Of two masks that share no bit, the greater one has the last.
  if (edges & spaces) <= (edges & ~spaces) { return none }

  // The cut goes before the whole run of spaces, where no tag can be split.
  starts = window.code_point_starts()
  before = starts & ~spaces & bits_through(last_set_bit(edges))
  if before == 0 { return none }

  // Each code point from the cut up to `most` wastes one character at most.
  last = last_set_bit(before)
  dropped = starts & ~bits_through(last) & bits_through(most - from)
  if 2 * (dropped.count_ones() - 1) > room { return none }
  if not letters.can_precede_ellipsis(utf8.char_at(bytes, from + last), joins) { return none }

  // A caller's table can have its own carriage return, which would join a line feed here.
  cut = from + masks.first_set_bit(dropped)
  if bitmap.has(character_starts, cut) { cut } else { none }
}
