// Why leaving out a blank end does no harm, and why any other cut hides something.

part of blank_ends

// Addresses and numbers are made of visible ASCII, so none goes on into a blank end.
pub proof fn splits_nothing(caption: Str, roles: CodeMap, kept: Int) {
  require kept == caption.size or can_start_at(caption, roles, kept)

  claim caption.get(kept) is not some('!'..='~')
  claim not addresses.splits_an_address(caption, kept)
    and not numbers.splits_a_number(caption, kept)
}

pub proof fn is_harmless(caption: Str, roles: CodeMap, kept: Int, shown: Str) {
  require kept == caption.size or can_start_at(caption, roles, kept)
  require shown == caption.bytes[..kept]

  claim character_count(shown, roles) == count_before(caption, roles, kept)
  claim not addresses.splits_an_address(caption, kept)
    and not numbers.splits_a_number(caption, kept)
  claim addresses.are_all_in(shown, caption) and numbers.are_all_in(shown, caption)

  cut_spec.reads_alike(caption, shown, roles, kept, kept)
  splits_nothing(caption, roles, kept)
}

// If the rest were blank, the caption would have fitted without its blank end.
pub proof fn cut_hides_more(caption: Str, roles: CodeMap, room: Int, kept: Int) {
  require 0 <= room < count_before(caption, roles, start_from(caption, roles, 0))
  require kept == 0 or cut_spec.is_allowed(caption, roles, room, kept)

  claim not gaps.is_blank_from(caption, kept)

  blank_end = start_from(caption, roles, 0)
  if blank_end <= kept { cut_spec.counts_grow(caption, roles, blank_end, kept) }
}
