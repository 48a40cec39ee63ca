// Searches for the cut that `cut_spec.is_best` defines, for a preview or a fold.
//
// A cut is a byte offset. `starts` is a bitmap of the offsets where visible characters start, and
// every cut is one of those.

import ./bitmap
import ./character_spec { is_start_number }
import ./clean_cuts
import ./cut_spec
import ./join_table { JoinTable, roles_of }
import ./quick_cut
import ./window { block_size }
import ./words

// Returns the same cut as `full`, but first tries the quick search, which can usually tell.
internal inline fn quick_or_full(
  caption: Str,
  starts: [u64],
  most: Size,
  room: Size,
  joins: JoinTable,
) -> Size {
  require most < caption.size, most / block_size < starts.size

  spec roles = roles_of(joins)
  proved require is_start_number(caption, roles, most, room),
    cut_spec.is_bitmap(starts, caption, roles, most + 1)

  claim result <= most and cut_spec.is_best(caption, roles, room, result)

  quick_cut.at_space(caption, starts, most, room, proof_only(roles))
    else full(caption, starts, most, room, joins)
}

// Returns the best cut up to `most`, which keeps `room` characters. It's the last clean cut at the
// end of a word, unless that wastes over half of the room, and otherwise the last clean cut of any
// kind.
internal fn full(caption: Str, starts: [u64], most: Size, room: Size, joins: JoinTable) -> Size {
  require most < caption.size, most / block_size < starts.size

  spec roles = roles_of(joins)
  proved require is_start_number(caption, roles, most, room),
    cut_spec.is_bitmap(starts, caption, roles, most + 1)

  claim result <= most and cut_spec.is_best(caption, roles, room, result)
  claim never panics
  claim terminates

  proof cut_spec.bitmap_counts(starts, caption, roles, most + 1)
  proof cut_spec.bitmap_begins(starts, caption, roles, most + 1)
  var at = most, wasted = 0
  while at > 0 and 2 * wasted <= room {
    invariant at <= most
    invariant is_start_number(caption, roles, at, room - wasted)
    decreases at

    previous = bitmap.last_up_to(starts, at - 1)
    proof cut_spec.follows_character(caption, roles, previous, at)

    if words.ends_between(caption, previous, at) {
      earlier = clean_cuts.back_if_unclean(caption, starts, at, joins) else {
        proof cut_spec.is_last_good(caption, roles, most, room, at)
        return at
      }

      wasted += bitmap.count_between(starts, earlier, at)
      at = earlier
    } else {
      wasted += 1
      at = previous
    }
  }

  last = clean_cuts.last_up_to(caption, starts, most, joins)
  proof cut_spec.is_last_allowed(caption, roles, most, room, at, last)
  last
}
