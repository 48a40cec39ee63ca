// Chooses where a folded caption ends.

import ./bitmap
import ./gaps
import ./join_table { JoinTable }
import ./lines
import ./scan
import ./tags
import ./trimming
import ./window { block_size }

// Why a fold was refused. Where several of these apply, it's the first.
pub type FoldError = no_lines | ending_begins_wrongly | ending_has_line_break | ending_too_long

FoldError is Shown {
  fn text(self) -> Text {
    match self {
      :no_lines => "the limit on lines is 0"
      :ending_begins_wrongly => "the ending begins with neither an ellipsis nor a space"
      :ending_has_line_break => "the ending holds a line break"
      :ending_too_long => "the ending is longer than the limit"
    }
  }
}

// Returns how many characters fit beside an ending, or refuses the fold.
pub simd fn room_beside(ending: Str, limit: Size, max_lines: Size, joins: JoinTable) -> Size
    fails FoldError {
  if max_lines == 0 { fail :no_lines }
  if not (ending.is_empty() or ending.starts_with("…") or ending.starts_with(" ")) {
    fail :ending_begins_wrongly
  }

  if lines.end_of(ending, 1, ending.size) is not none { fail :ending_has_line_break }
  Size.of(limit - scan.count(ending, joins)) else fail :ending_too_long
}

// How many of a caption's bytes are shown, and whether the ending follows them.
pub data Cut { kept: Size, has_more: Bool }

// Returns where to fold a caption. If the ending follows, at most `room` characters come before it.
pub fn cut(caption: Str, limit: Size, max_lines: Size, room: Size, joins: JoinTable) -> Cut {
  require max_lines > 0, room <= limit

  var near = [u64(0); trimming.usual_blocks]
  if cut_within(caption, limit, max_lines, room, joins, edit near) is some(found) { return found }

  var all = List.filled(caption.size.ceil_div(block_size), u64(0))
  cut_within(caption, limit, max_lines, room, joins, edit all) else never
}

// Returns none if it would have to scan more blocks than `starts` has room for.
simd fn cut_within(
  caption: Str,
  limit: Size,
  max_lines: Size,
  room: Size,
  joins: JoinTable,
  edit starts: [u64],
) -> Cut? {
  require max_lines > 0, room <= limit, starts.size > 0

  scanned = scan.record(caption, limit, joins, edit starts)
  if scanned.characters <= limit and scanned.blocks * block_size < caption.size { return none }

  // The first `count` characters, which end at `fitting`, are as many as both limits allow.
  var count = min(scanned.characters, limit), fitting = caption.size
  if count < scanned.characters {
    fitting = bitmap.select_from_end(starts[..scanned.blocks], scanned.characters - 1 - count)
  }

  if lines.end_of(caption, max_lines, fitting) is some(line_break) {
    // A caller's table can put a line break inside a character.
    fitting = bitmap.last_up_to(starts, line_break)
    count = bitmap.count_between(starts, 0, fitting)
  }

  if fitting == caption.size { return Cut { kept: fitting, has_more: false } }
  if blank_end(caption, starts, fitting) is some(kept) { return Cut { kept, has_more: false } }

  count = min(count, room)
  most = bitmap.select_from_end(starts[..scanned.blocks], scanned.characters - 1 - count)
  Cut { kept: trimming.cut_up_to(caption, starts, most, count, joins), has_more: true }
}

// Returns where a caption's blank end starts, unless that's after byte `most`.
inline fn blank_end(caption: Str, starts: [u64], most: Size) -> Size? {
  require most < caption.size, most / block_size < starts.size

  gap = gaps.trailing_start(caption)
  if gap > most { return none }

  for at in tags.end_in_gap(caption, gap)..most + 1 {
    if bitmap.has(starts, at) { return at }
  }

  none
}
