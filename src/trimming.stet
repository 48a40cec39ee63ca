// Chooses where a preview ends.
//
// A cut is a byte offset. `starts` is a bitmap of the offsets where visible characters start, and
// every cut is one of those.

import ./bitmap
import ./join_table { JoinTable }
import ./letters { is_no_break_space, is_space, is_word_alone, is_word_part }
import ./quick_cut
import ./scan
import ./tags
import ./window { block_size }

// Nearly every preview ends within this many blocks, whose bitmap is kept on the stack.
const usual_blocks = 16

// Returns where to cut a caption so that it and an ellipsis have at most `limit` characters, or
// none if the whole caption fits.
pub fn cut(caption: Str, limit: Size, joins: JoinTable) -> Size? {
  require limit > 0

  var near = [u64(0); usual_blocks], blocks = usual_blocks
  var outcome = cut_within(caption, limit, joins, edit near)
  loop {
    match outcome {
      :fits => return none
      :cut_at(end) => return end
      :needs_more_blocks => blocks = min(16 * blocks, caption.size.ceil_div(block_size))
    }

    var far = List.filled(blocks, u64(0))
    outcome = cut_within(caption, limit, joins, edit far)
  }
}

type Outcome = fits | cut_at(Size) | needs_more_blocks

// Scans no more blocks than `starts` has room for.
simd fn cut_within(caption: Str, limit: Size, joins: JoinTable, edit starts: [u64]) -> Outcome {
  require limit > 0

  scanned = scan.record(caption, limit, joins, edit starts)
  if scanned.characters <= limit {
    return if scanned.blocks * block_size >= caption.size { :fits } else { :needs_more_blocks }
  }

  most = bitmap.select_from_end(starts[..scanned.blocks], scanned.characters - limit)
  room = limit - 1
  :cut_at(
    quick_cut.at_space(caption, starts, most, room)
      else best_cut(caption, starts, most, room, joins)
  )
}

// Returns the best cut up to `most`, which keeps `room` characters. It's the last clean cut at the
// end of a word, unless that wastes over half of the room, and otherwise the last clean cut of any
// kind.
fn best_cut(caption: Str, starts: [u64], most: Size, room: Size, joins: JoinTable) -> Size {
  claim result <= most
  claim not tags.splits_a_tag(caption, result)

  var at = most, wasted = 0
  while at > 0 and 2 * wasted <= room {
    decreases at

    previous = bitmap.last_up_to(starts, at - 1)
    if ends_word(first_char(caption[previous..]), first_char(caption[at..])) {
      clean = last_clean_cut(caption, starts, at, joins)
      if clean == at { return at }
      wasted += bitmap.count_between(starts, clean, at)
      at = clean
    } else {
      wasted += 1
      at = previous
    }
  }

  last_clean_cut(caption, starts, most, joins)
}

// Returns the last cut, up to `most`, that's outside every tag and can be followed by an ellipsis.
fn last_clean_cut(caption: Str, starts: [u64], most: Size, joins: JoinTable) -> Size {
  claim result <= most
  claim not tags.splits_a_tag(caption, result)

  var at = most
  while at > 0 {
    decreases at

    if not can_precede_ellipsis(last_char(caption[..at]), joins) {
      at = bitmap.last_up_to(starts, at - 1)
    } else if tags.start_around(caption, at) is some(start) {
      // Going back over the whole tag at once means that it's only read once.
      at = bitmap.last_up_to(starts, start)
    } else {
      return at
    }
  }

  0
}

// A space would leave the ellipsis adrift, and a prefix would join it.
fn can_precede_ellipsis(char: Char, joins: JoinTable) -> Bool {
  not is_space(char) and joins.role(char) is not :prefix
}

// Says whether a word ends between two visible characters, given the first code point of each.
fn ends_word(before: Char, after: Char) -> Bool {
  if is_space(after) { return not is_no_break_space(after) }
  if is_word_alone(before) { return true }

  (tags.is_sign(after) or is_word_alone(after)) and is_word_part(before)
}

fn first_char(text: Str) -> Char {
  var rest = text
  rest.next_char() else panic("a character follows every cut")
}

fn last_char(text: Str) -> Char {
  var rest = text
  rest.next_back() else panic("a cut that keeps a character has text before it")
}
