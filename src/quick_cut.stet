// Most previews and folds are cut before the last space that fits. This tells when that's surely
// the best cut, by one look at the bytes before the limit.

part proofs/quick_cut

import masks
import ./bitmap { bits_through, last_set_bit }
import ./character_spec { Block, count_before, is_role_map, is_start_number, starts_character }
import ./code_map { CodeMap }
import ./cut_spec
import ./gaps
import ./keycaps
import ./letters
import ./sieve { Bucket, Sieve }
import ./tags
import ./utf8 { char_at }
import ./window { Window, block_size }

// The window ends with the code point that follows the last cut that fits.
const reach = block_size - 4

// Holds every code point outside ASCII that a word can end beside, and few others. As with a
// JoinTable, the proof-only field lets the constant rest on the proof of the function that makes
// it.
type WordEdges { sieve: Sieve, chars: ProofOnly<List<Char>> }
  claim every char: Char {
    if is_edge(char) { is_caught(@sieve, char) }
  }

spec fn is_edge(char: Char) -> Bool {
  Int(char) >= 0x80
    and (letters.is_space(char) or letters.is_word_alone(char) or char is '＃' | '＠')
}

spec fn is_caught(edges: Sieve, char: Char) -> Bool {
  any bucket in 0..8 { edges.holds(bucket, char) }
}

const word_edges: WordEdges = make_word_edges()

fn make_word_edges() -> WordEdges {
  claim never panics
  claim terminates

  var edges = Sieve.new()
  chars = letters.spaces_and_words_alone() + tags.wide_signs
  for done, char in chars {
    invariant every added in chars[..done] { Int(added) < 0x80 or is_caught(edges, added) }

    if Int(char) < 0x80 { continue }

    bytes = utf8.encode(char)
    edges.add(bucket_of(bytes[0], bytes[1]), char)
    prove is_caught(edges, char)
  }

  WordEdges { sieve: edges, chars: proof_only(chars) }
}

// Any choice gives right answers. This one keeps curly quotes and the letters of other scripts out.
table bucket_of(first: u8, second: u8) -> Bucket {
  0xc2 or 0xe1 | _    => 0
  0xe2         | 0x80 => 1
  0xe2         | 0x81 => 2
  0xe3         | 0x80 => 3
  0xe2         | _    => 4
  0xef         | _    => 5
  0xf0         | _    => 6
  _            | _    => 7
}

// Returns what `cut_search.full` would for the same arguments, or none if it takes a closer
// look to tell.
internal inline fn at_space(
  caption: Str,
  starts: [u64],
  most: Size,
  room: Size,
  roles: ProofOnly<CodeMap>,
) -> Size? {
  require most < caption.size, most / block_size < starts.size
  proved require is_role_map(roles),
    is_start_number(caption, roles, most, room),
    cut_spec.is_bitmap(starts, caption, roles, most + 1)

  claim if result is some(cut) { cut <= most and cut_spec.is_best(caption, roles, room, cut) }

  bytes = caption.bytes
  from = max(most - reach, 0)
  window = Window.padded(bytes[from..].first_items(block_size))
  fitting = bits_through(most - from)
  spaces = window.bytes_equal_to(' ') & fitting
  if spaces == 0 { return none }

  // The cut goes before the last run of spaces, where no tag can be split.
  position = last_set_bit(spaces & ~(spaces <<% 1))
  proof finds_last_run(spaces, most - from)
  dropped = fitting & (u64.max_value() <<% position)

  // A word can only end beside a space, a sign or an edge, and doesn't end between a space and a
  // sign.
  known = word_edges  // A lemma can only rely on this constant by a name that the code has read.
  buckets = known.sieve.buckets(window)
  controls = masks.bitmask_x64(k => window.first[k] < ' ')
  keys = masks.bitmask_x64(k => keycaps.may_begin_with(window.first[k], window.second[k]))
  edges = masks.bitmask_x64(k => buckets[k] != 0) | controls | keys
  signs = window.bytes_equal_to('#') | window.bytes_equal_to('@')
  if ((edges | (signs & ~(spaces <<% 1))) & dropped) != 0 { return none }

  cut = from + position
  if cut == 0 or gaps.space_before(caption, cut) is not none { return none }

  code_points = window.code_point_starts()
  spec block = Block { caption, roles, at: from }
  spec seen = Seen { spaces, signs, edges, code_points }
  prove every k in 0..most - from + 1 { seen.fits_lane(block, k) } by {
    sees_lane(known, block, window, k)
  }

  proof is_best_if_near(block, seen, most - from, position, room)

  // Each code point that's dropped wastes one character at most. A prefix would have joined the
  // space.
  if 2 * ((code_points & dropped).count_ones() - 1) <= room and bitmap.has(starts, cut) {
    cut
  } else {
    none
  }
}
