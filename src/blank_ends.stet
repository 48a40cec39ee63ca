// A caption's blank end is the longest run of whole characters at its end that holds only spaces
// and invisible code points, and doesn't start inside a tag.

part proofs/blank_ends

import ./addresses
import ./bitmap
import ./character_spec { character_count, count_before, starts_character }
import ./code_map { CodeMap }
import ./cut_spec
import ./gaps
import ./letters
import ./numbers
import ./tags
import ./utf8 { char_at }

// Returns the first offset, from `from` on, where the blank end could start. From 0, that's where
// it does.
pub spec fn start_from(caption: Str, roles: CodeMap, from: Int) -> Int {
  decreases caption.size - from

  claim min(from, caption.size) <= result <= caption.size
  claim result == caption.size or can_start_at(caption, roles, result)
  claim every at in from..result { not can_start_at(caption, roles, at) }

  if from >= caption.size { return caption.size }
  if can_start_at(caption, roles, from) { from } else { start_from(caption, roles, from + 1) }
}

pub spec fn can_start_at(caption: Str, roles: CodeMap, at: Int) -> Bool {
  starts_character(caption, roles, at)
    and gaps.is_blank_from(caption, at)
    and not tags.splits_a_tag(caption, at)
}

// Returns where a caption's blank end starts, if that's before byte `end`.
internal inline fn start_before(
  caption: Str,
  starts: [u64],
  end: Size,
  roles: ProofOnly<CodeMap>,
) -> Size? {
  require end <= caption.size
  proved require cut_spec.is_bitmap(starts, caption, roles, end)

  spec blank = start_from(caption, roles, 0)
  claim if result is some(at) { at == blank and at < end } else { blank >= end }

  gap = gaps.trailing_start(caption)
  if gap >= end { return none }

  // A tag can hold some invisible code points, such as joiners.
  outside = tags.end_around(caption, gap) else gap
  proof tags.stays_outside(caption, outside)
  for at in outside..end {
    if bitmap.has(starts, at) { return at }
  }

  none
}
