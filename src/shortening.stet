// Decides how much of a caption is shown, in a preview or a fold. That's one job, since a preview
// is a fold that has no limit on lines, and an ellipsis for its ending.

import ./bitmap
import ./blank_ends
import ./character_spec { character_count }
import ./cut_search
import ./cut_spec
import ./ellipsis
import ./fold_spec { Fold }
import ./join_table { JoinTable, roles_of }
import ./lines
import ./punctuation
import ./refusals { FoldError }
import ./scan
import ./window { block_size }

// Nearly every preview and fold ends within this many blocks, whose bitmap is kept on the stack.
const usual_blocks = 16

// How many of a caption's bytes are shown, and whether an ellipsis or an ending follows them.
pub data Shortened { kept: Size, has_more: Bool }

// Returns how much to show in a preview of at most `limit` characters, including any ellipsis.
pub simd fn for_preview(caption: Str, limit: Size, joins: JoinTable) -> Shortened {
  require limit > 0

  spec roles = roles_of(joins)
  claim fold_spec.is_right_preview(caption, roles, limit, result.kept, result.has_more)
  claim never panics
  claim terminates

  shorten(caption, limit, none, ellipsis.text, joins)
}

// Returns how much to show in a fold, or refuses to.
pub simd fn for_fold(
  caption: Str,
  limit: Size,
  max_lines: Size,
  ending: Str,
  joins: JoinTable,
) -> Shortened fails FoldError {
  spec roles = roles_of(joins)
  spec fold = Fold { caption, roles, limit, max_lines }
  claim match refusals.reason_to_refuse(limit, max_lines, ending, roles) {
    none => succeeds and fold.is_right(ending, result.kept, result.has_more)
    some(:no_lines) => fails :no_lines
    some(:ending_begins_wrongly) => fails :ending_begins_wrongly
    some(:ending_has_line_break) => fails :ending_has_line_break
    some(:ending_too_long) => fails :ending_too_long
  }

  claim never panics
  claim terminates

  if refusals.refusal(limit, max_lines, ending, joins) is some(reason) { fail reason }

  // No text has more characters than bytes, so a short caption needn't be counted.
  if caption.size <= limit and lines.end_of(caption, max_lines, caption.size) is none {
    return Shortened { kept: caption.size, has_more: false }
  }

  shorten(caption, limit, max_lines, ending, joins)
}

// This is inline for speed. A preview gets its own copy, which neither looks for line breaks nor
// reads an ending.
inline fn shorten(
  caption: Str,
  limit: Size,
  max_lines: Size?,
  ending: Str,
  joins: JoinTable,
) -> Shortened {
  require max_lines != 0

  // No caption has more line breaks than bytes, so a preview is never short of lines.
  spec roles = roles_of(joins)
  spec fold = Fold { caption, roles, limit, max_lines: max_lines else caption.size + 1 }
  proved require character_count(ending, roles) <= limit

  claim fold.is_right(ending, result.kept, result.has_more)

  // Find where characters start, until there are too many or the caption ends.
  var near = [u64(0); usual_blocks], far = List<u64>()
  var scanned = scan.record(caption, limit, joins, edit near)
  is_long = scanned.characters <= limit and scanned.blocks * block_size < caption.size
  if is_long { (far, scanned) = scan.record_long(caption, limit, joins) }

  starts = if is_long { far[..] } else { near[..scanned.blocks] }
  end = min(scanned.blocks * block_size, caption.size)
  proof cut_spec.counts_whole(caption, roles, block_size * scanned.blocks)
  proof cut_spec.is_made_of_blocks(starts, caption, roles, scanned.blocks)
  proof cut_spec.bitmap_counts(starts, caption, roles, block_size * scanned.blocks)

  // See how many of them are on the lines allowed. A caller's table can put a line break inside a
  // character.
  var line_end = end, on_lines = scanned.characters
  if max_lines is some(count) and lines.end_of(caption, count, end) is some(line_break) {
    proof cut_spec.bitmap_begins(starts, caption, roles, end)
    line_end = bitmap.last_up_to(starts, line_break)
    on_lines = bitmap.count_between(starts, 0, line_end)
    proof fold.ends_at_break(line_end, line_break)
    proof lines.breaks_grow(caption, line_break, caption.size)
    proof cut_spec.counts_grow(caption, roles, line_end, end)
  } else if scanned.characters <= limit {
    return Shortened { kept: caption.size, has_more: false }
  } else {
    proof fold.has_lines_to(end)
  }

  // Leave out the blank end, if that's enough.
  spec blank = blank_ends.start_from(caption, roles, 0)
  proof fold.fits_by_count(blank)
  proof cut_spec.counts_grow(caption, roles, min(end, blank), blank)
  if blank_ends.start_before(caption, starts, end, proof_only(roles)) is some(kept)
      and bitmap.count_between(starts, 0, kept) <= min(limit, on_lines) {
    return Shortened { kept, has_more: false }
  }

  // Otherwise cut it, and drop the punctuation before an ellipsis.
  proof fold_spec.ellipsis_counts_once(roles)
  room = limit - if ending == ellipsis.text { 1 } else { scan.count(ending, joins) }
  best = if on_lines <= room {
    // The quick search only looks for ordinary spaces, and would give up at the line break.
    cut_search.full(caption, starts, line_end, on_lines, joins)
  } else {
    most = bitmap.select_from_end(starts, scanned.characters - 1 - room)
    cut_search.quick_or_full(caption, starts, most, room, joins)
  }

  if not ending.starts_with(ellipsis.text) { return Shortened { kept: best, has_more: true } }
  Shortened { kept: punctuation.drop_before(caption, starts, best, joins), has_more: true }
}
