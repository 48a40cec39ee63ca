// Searches for where to cut a caption that has to be shortened.
//
// A cut is a byte offset. `starts` is a bitmap of the offsets where visible characters start, and
// every cut is one of those.

import ./addresses
import ./bitmap
import ./blank_ends
import ./characters { character_count, count_before, is_start_number, starts_character }
import ./cuts
import ./gaps
import ./join_table { JoinTable, roles_of }
import ./keycaps
import ./letters { is_no_break_space, is_space, is_word_alone, is_word_part }
import ./numbers
import ./punctuation
import ./quick_cut
import ./scan
import ./tags
import ./utf8 { char_at }
import ./window { block_size }

// Returns what `best_cut` does, by the quick search if that can tell.
internal inline fn cut_up_to(
  caption: Str,
  starts: [u64],
  most: Size,
  room: Size,
  joins: JoinTable,
) -> Size {
  require most < caption.size, most / block_size < starts.size

  spec roles = roles_of(joins)
  proved require is_start_number(caption, roles, most, room),
    cuts.is_bitmap(starts, caption, roles, most + 1)

  claim result <= most and cuts.is_best(caption, roles, room, result)

  quick_cut.at_space(caption, starts, most, room, proof_only(roles))
    else best_cut(caption, starts, most, room, joins)
}

// Returns the best cut up to `most`, which keeps `room` characters. It's the last clean cut at the
// end of a word, unless that wastes over half of the room, and otherwise the last clean cut of any
// kind.
internal fn best_cut(
  caption: Str,
  starts: [u64],
  most: Size,
  room: Size,
  joins: JoinTable,
) -> Size {
  require most < caption.size, most / block_size < starts.size

  spec roles = roles_of(joins)
  proved require is_start_number(caption, roles, most, room),
    cuts.is_bitmap(starts, caption, roles, most + 1)

  claim result <= most and cuts.is_best(caption, roles, room, result)
  claim never panics
  claim terminates

  proof cuts.bitmap_counts(starts, caption, roles, most + 1)
  proof cuts.bitmap_begins(starts, caption, roles, most + 1)
  var at = most, wasted = 0
  while at > 0 and 2 * wasted <= room {
    invariant at <= most
    invariant is_start_number(caption, roles, at, room - wasted)
    decreases at

    previous = bitmap.last_up_to(starts, at - 1)
    proof cuts.follows_character(caption, roles, previous, at)

    if ends_word(caption, previous, at) {
      earlier = back_if_unclean(caption, starts, at, joins) else {
        proof cuts.is_last_good(caption, roles, most, room, at)
        return at
      }

      wasted += bitmap.count_between(starts, earlier, at)
      at = earlier
    } else {
      wasted += 1
      at = previous
    }
  }

  last = last_clean_cut(caption, starts, most, joins)
  proof cuts.is_last_allowed(caption, roles, most, room, at, last)
  last
}

// Returns the last cut, up to `most`, that's outside every tag, address and number, and can be
// followed by an ellipsis.
fn last_clean_cut(caption: Str, starts: [u64], most: Size, joins: JoinTable) -> Size {
  require most < caption.size, most / block_size < starts.size

  spec roles = roles_of(joins)
  proved require starts_character(caption, roles, most),
    cuts.is_bitmap(starts, caption, roles, most + 1)

  claim result <= most
  claim starts_character(caption, roles, result)
  claim result == 0 or cuts.is_clean(caption, roles, result)
  claim every later in result + 1..most + 1 { not cuts.is_clean(caption, roles, later) }
  claim never panics
  claim terminates

  var at = most
  while at > 0 {
    decreases at

    at = back_if_unclean(caption, starts, at, joins) else return at
  }

  0
}

// Returns none if the cut at `at` is clean, and otherwise an earlier one to try.
inline fn back_if_unclean(caption: Str, starts: [u64], at: Size, joins: JoinTable) -> Size? {
  require 0 < at < caption.size, at / block_size < starts.size

  spec roles = roles_of(joins)
  proved require starts_character(caption, roles, at),
    cuts.is_bitmap(starts, caption, roles, at + 1)

  claim if result is some(earlier) {
    earlier < at
      and starts_character(caption, roles, earlier)
      and every later in earlier + 1..at + 1 { not cuts.is_clean(caption, roles, later) }
  } else {
    cuts.is_clean(caption, roles, at)
  }

  proof cuts.bitmap_begins(starts, caption, roles, at + 1)

  // A prefix would join the ellipsis, and a space would leave it adrift.
  if follows_prefix(caption, at, joins) { return bitmap.last_up_to(starts, at - 1) }
  if gaps.space_before(caption, at) is some(space) { return bitmap.last_up_to(starts, space) }
  if numbers.is_split_at(caption, at) { return bitmap.last_up_to(starts, at - 1) }

  // Going back over a whole address or tag at once means that it's only read once.
  if addresses.start_around(caption, at) is some(start) { return bitmap.last_up_to(starts, start) }

  // This has to be last. It can read back to the caption's start and find no tag, so a search can
  // only afford that answer if it then stops.
  start = try tags.start_around(caption, at)

  // No cut that this skips is clean.
  proof tags.is_split_throughout(caption, start, at)
  bitmap.last_up_to(starts, start)
}

// Returns how many bytes a cut keeps, once the punctuation before it is dropped.
internal inline fn drop_punctuation(
  caption: Str,
  starts: [u64],
  end: Size,
  joins: JoinTable,
) -> Size {
  require end < caption.size, end / block_size < starts.size

  spec roles = roles_of(joins)
  proved require starts_character(caption, roles, end),
    cuts.is_bitmap(starts, caption, roles, end + 1)

  claim result <= end and punctuation.is_left(caption, roles, end, result)

  // Most cuts follow one of these, which needn't be looked up.
  if caption.get(end - 1) is some('a'..='z') {
    proof punctuation.stops_at_letter(caption, roles, end)
    return end
  }

  found = punctuation.run_before(caption, end)
  prove every from in 0..end {
    punctuation.can_drop(caption, roles, from, end)
      == (found is some(run)
        and run.start <= from <= run.last_mark
        and (from == 0 or cuts.is_clean(caption, roles, from)))
  }

  run = found else return end
  if run.start == 0 { return 0 }

  first_clean_cut(caption, starts, run.start, run.last_mark, joins) else end
}

// Returns the first clean cut from `least` to `most`, inclusive.
fn first_clean_cut(
  caption: Str,
  starts: [u64],
  least: Size,
  most: Size,
  joins: JoinTable,
) -> Size? {
  require least > 0, most < caption.size, most / block_size < starts.size

  spec roles = roles_of(joins)
  proved require cuts.is_bitmap(starts, caption, roles, most + 1)

  claim if result is some(at) { least <= at <= most and cuts.is_clean(caption, roles, at) }
  claim every at in least..(result else most + 1) { not cuts.is_clean(caption, roles, at) }
  claim never panics
  claim terminates

  // Passing a whole gap, tag or address at once means that it isn't read again and again.
  var at = least
  while at <= most {
    decreases caption.size - at

    if not bitmap.has(starts, at)
        or follows_prefix(caption, at, joins)
        or numbers.is_split_at(caption, at) {
      at += 1
    } else if gaps.space_before(caption, at) is not none {
      at = gaps.end_from(caption, at) + 1
    } else if tags.end_around(caption, at) is some(end) {
      at = end
    } else if addresses.end_around(caption, at) is some(end) {
      at = end
    } else {
      return at
    }
  }

  none
}

// Says whether a word ends between the visible characters that start at `previous` and at `at`.
fn ends_word(caption: Str, previous: Size, at: Size) -> Bool {
  require previous < at < caption.size, caption.is_boundary(previous), caption.is_boundary(at)

  (before, after) = (char_from(caption, previous), char_from(caption, at))
  if is_no_break_space(after) {
    // A word can only end at a gap's first space, so a long gap is only read once.
    return gaps.space_before(caption, at) is none and not gaps.ties_across(caption, at)
  }

  if is_space(after) or is_word_alone(before) or keycaps.starts_at(caption, previous) {
    return true
  }

  begins_another = tags.is_sign(after) or is_word_alone(after) or keycaps.starts_at(caption, at)
  begins_another and is_word_part(before)
}

fn follows_prefix(caption: Str, at: Size, joins: JoinTable) -> Bool {
  require at > 0, caption.is_boundary(at)

  joins.role(char_until(caption, at)) is :prefix
}

fn char_from(caption: Str, at: Size) -> Char {
  require at < caption.size, caption.is_boundary(at)

  claim char_at(caption, at) == result

  var rest = caption[at..]
  rest.next_char() else never
}

fn char_until(caption: Str, at: Size) -> Char {
  require at > 0, caption.is_boundary(at)

  claim cuts.char_before(caption, at) == result

  var rest = caption[..at]
  char = rest.next_back() else never
  char
}
