// Chooses where a folded caption ends.

import ./bitmap
import ./blank_ends
import ./characters { character_count, count_before }
import ./code_map { CodeMap }
import ./cuts
import ./folds { Fold }
import ./join_table { JoinTable, roles_of }
import ./lines
import ./scan
import ./trimming { Cut }
import ./window { block_size }

// Why a fold was refused. Where several of these apply, it's the first.
pub type FoldError = no_lines | ending_begins_wrongly | ending_has_line_break | ending_too_long

FoldError is Shown {
  fn text(self) -> Text {
    match self {
      :no_lines => "the limit on lines is 0"
      :ending_begins_wrongly => "the ending begins with neither an ellipsis nor a space"
      :ending_has_line_break => "the ending holds a line break"
      :ending_too_long => "the ending is longer than the limit"
    }
  }
}

// Returns why a fold should be refused, if it should.
pub spec fn reason_to_refuse(
  limit: Int,
  max_lines: Int,
  ending: Str,
  roles: CodeMap,
) -> FoldError? {
  if max_lines == 0 { return :no_lines }
  if not folds.stands_apart(ending) { return :ending_begins_wrongly }
  if lines.line_count(ending) > 1 { return :ending_has_line_break }
  if character_count(ending, roles) > limit { :ending_too_long } else { none }
}

// Returns where to fold a caption, or refuses to.
pub simd fn cut(caption: Str, limit: Size, max_lines: Size, ending: Str, joins: JoinTable) -> Cut
    fails FoldError {
  spec roles = roles_of(joins)
  spec fold = Fold { caption, roles, limit, max_lines }
  claim match reason_to_refuse(limit, max_lines, ending, roles) {
    none => succeeds and fold.is_right(ending, result.kept, result.has_more)
    some(:no_lines) => fails :no_lines
    some(:ending_begins_wrongly) => fails :ending_begins_wrongly
    some(:ending_has_line_break) => fails :ending_has_line_break
    some(:ending_too_long) => fails :ending_too_long
  }

  claim never panics
  claim terminates

  if refusal(limit, max_lines, ending, joins) is some(reason) { fail reason }

  // No text has more characters than bytes, so a short caption needn't be counted.
  if caption.size <= limit and lines.end_of(caption, max_lines, caption.size) is none {
    return Cut { kept: caption.size, has_more: false }
  }

  var near = [u64(0); trimming.usual_blocks]
  if cut_within(caption, limit, max_lines, ending, joins, edit near) is some(found) { return found }

  var all = List.filled(caption.size.ceil_div(block_size), u64(0))
  cut_within(caption, limit, max_lines, ending, joins, edit all) else never
}

inline fn refusal(limit: Size, max_lines: Size, ending: Str, joins: JoinTable) -> FoldError? {
  claim result == reason_to_refuse(limit, max_lines, ending, roles_of(joins))

  if max_lines == 0 { return :no_lines }
  if not (ending.is_empty() or ending.starts_with("…") or ending.starts_with(" ")) {
    return :ending_begins_wrongly
  }

  if lines.end_of(ending, 1, ending.size) is not none { return :ending_has_line_break }
  if ending.size > limit and scan.count(ending, joins) > limit { :ending_too_long } else { none }
}

// Returns none if it would have to scan more blocks than `starts` has room for.
simd fn cut_within(
  caption: Str,
  limit: Size,
  max_lines: Size,
  ending: Str,
  joins: JoinTable,
  edit starts: [u64],
) -> Cut? {
  require max_lines > 0, starts.size > 0

  spec roles = roles_of(joins)
  spec fold = Fold { caption, roles, limit, max_lines }
  proved require character_count(ending, roles) <= limit

  claim if result is some(found) {
    fold.is_right(ending, found.kept, found.has_more)
  } else {
    starts.size * block_size < caption.size
  }

  claim never panics
  claim terminates

  scanned = scan.record(caption, limit, joins, edit starts)
  end = min(scanned.blocks * block_size, caption.size)
  proof cuts.counts_whole(caption, roles, block_size * scanned.blocks)
  if scanned.characters <= limit and end < caption.size { return none }

  proof cuts.is_made_of_blocks(starts, caption, roles, scanned.blocks)
  proof cuts.bitmap_counts(starts, caption, roles, block_size * scanned.blocks)
  proof cuts.bitmap_counts(starts[..scanned.blocks], caption, roles, block_size * scanned.blocks)

  // A caller's table can put a line break inside a character.
  var line_end = end, on_lines = scanned.characters
  if lines.end_of(caption, max_lines, end) is some(line_break) {
    proof cuts.bitmap_begins(starts, caption, roles, end)
    line_end = bitmap.last_up_to(starts, line_break)
    on_lines = bitmap.count_between(starts, 0, line_end)
    proof fold.ends_at_break(line_end, line_break)
    proof lines.breaks_grow(caption, line_break, caption.size)
    proof cuts.counts_grow(caption, roles, line_end, end)
  } else if scanned.characters <= limit {
    return Cut { kept: caption.size, has_more: false }
  } else {
    proof fold.has_lines_to(end)
  }

  spec blank = blank_ends.start_from(caption, roles, 0)
  proof fold.fits_by_count(blank)
  proof cuts.counts_grow(caption, roles, min(end, blank), blank)
  if blank_ends.start_before(caption, starts, end, proof_only(roles)) is some(kept)
      and bitmap.count_between(starts, 0, kept) <= min(limit, on_lines) {
    return Cut { kept, has_more: false }
  }

  room = limit - scan.count(ending, joins)
  best = if on_lines <= room {
    // The quick search only looks for ordinary spaces, and would give up at the line break.
    trimming.best_cut(caption, starts, line_end, on_lines, joins)
  } else {
    most = bitmap.select_from_end(starts[..scanned.blocks], scanned.characters - 1 - room)
    trimming.cut_up_to(caption, starts, most, room, joins)
  }

  if not ending.starts_with("…") { return Cut { kept: best, has_more: true } }
  Cut { kept: trimming.drop_punctuation(caption, starts, best, joins), has_more: true }
}
