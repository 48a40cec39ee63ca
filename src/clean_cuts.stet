// Finds clean cuts, going back or forward. A cut is a byte offset where a visible character starts,
// and `starts` is a bitmap of those.
//
// A cut isn't clean if it follows a prefix, which would join the ellipsis, or a space, which would
// leave it adrift, or if it's inside a number, an address or a tag. Both directions look for those
// in that order. Any order gives the same answers, but the tag has to be last for a call's time to
// stay in proportion to the caption. That look can read back to the caption's start and find no
// tag, so a search can only afford that answer if it then stops.

import ./addresses
import ./bitmap
import ./character_spec { starts_character }
import ./cut_spec
import ./gaps
import ./join_table { JoinTable, roles_of }
import ./numbers
import ./tags
import ./utf8
import ./window { block_size }

// Returns the last clean cut up to `most`, or else 0.
internal fn last_up_to(caption: Str, starts: [u64], most: Size, joins: JoinTable) -> Size {
  require most < caption.size, most / block_size < starts.size

  spec roles = roles_of(joins)
  proved require starts_character(caption, roles, most),
    cut_spec.is_bitmap(starts, caption, roles, most + 1)

  claim result <= most
  claim starts_character(caption, roles, result)
  claim result == 0 or cut_spec.is_clean(caption, roles, result)
  claim every later in result + 1..most + 1 { not cut_spec.is_clean(caption, roles, later) }
  claim never panics
  claim terminates

  var at = most
  while at > 0 {
    decreases at

    at = back_if_unclean(caption, starts, at, joins) else return at
  }

  0
}

// Returns none if the cut at `at` is clean, and otherwise an earlier one to try.
internal inline fn back_if_unclean(
  caption: Str,
  starts: [u64],
  at: Size,
  joins: JoinTable,
) -> Size? {
  require 0 < at < caption.size, at / block_size < starts.size

  spec roles = roles_of(joins)
  proved require starts_character(caption, roles, at),
    cut_spec.is_bitmap(starts, caption, roles, at + 1)

  claim if result is some(earlier) {
    earlier < at
      and starts_character(caption, roles, earlier)
      and every later in earlier + 1..at + 1 { not cut_spec.is_clean(caption, roles, later) }
  } else {
    cut_spec.is_clean(caption, roles, at)
  }

  proof cut_spec.bitmap_begins(starts, caption, roles, at + 1)

  if follows_prefix(caption, at, joins) { return bitmap.last_up_to(starts, at - 1) }
  if gaps.space_before(caption, at) is some(space) { return bitmap.last_up_to(starts, space) }
  if numbers.is_split_at(caption, at) { return bitmap.last_up_to(starts, at - 1) }

  // Going back over a whole address or tag at once means that it's only read once.
  if addresses.start_around(caption, at) is some(start) { return bitmap.last_up_to(starts, start) }

  // This has to be last, as the top of this file explains.
  start = try tags.start_around(caption, at)

  // No cut that this skips is clean.
  proof tags.is_split_throughout(caption, start, at)
  bitmap.last_up_to(starts, start)
}

// Returns the first clean cut from `least` to `most`, inclusive.
internal fn first_between(
  caption: Str,
  starts: [u64],
  least: Size,
  most: Size,
  joins: JoinTable,
) -> Size? {
  require least > 0, most < caption.size, most / block_size < starts.size

  spec roles = roles_of(joins)
  proved require cut_spec.is_bitmap(starts, caption, roles, most + 1)

  claim if result is some(at) {
    least <= at <= most and cut_spec.is_clean(caption, roles, at)
  }

  claim every at in least..(result else most + 1) { not cut_spec.is_clean(caption, roles, at) }
  claim never panics
  claim terminates

  // Passing a whole gap, tag or address at once means that it isn't read again and again.
  var at = least
  while at <= most {
    decreases caption.size - at

    if not bitmap.has(starts, at) or follows_prefix(caption, at, joins) {
      at += 1
    } else if gaps.space_before(caption, at) is not none {
      at = gaps.end_from(caption, at) + 1
    } else if numbers.is_split_at(caption, at) {
      at += 1
    } else if addresses.end_around(caption, at) is some(end) {
      at = end
    } else if tags.end_around(caption, at) is some(end) {
      at = end
    } else {
      return at
    }
  }

  none
}

fn follows_prefix(caption: Str, at: Size, joins: JoinTable) -> Bool {
  require at > 0, caption.is_boundary(at)

  joins.role(utf8.char_until(caption, at)) is :prefix
}
