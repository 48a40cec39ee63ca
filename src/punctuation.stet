// The punctuation that's dropped before an ellipsis. A caller's table doesn't change what that is.

part proofs/punctuation

import ./character_spec { starts_character }
import ./clean_cuts
import ./code_map { CodeMap }
import ./cut_spec
import ./join_table { JoinTable, roles_of }
import ./letters { is_invisible, is_space }
import ./utf8 { char_at }
import ./window { block_size }

// `;` is left out, since it's also Greek's question mark.
pub table is_droppable(char: Char) -> Bool {
  '.' or ',' or ':' or '…'           => true
  '。' or '、'                       => true  // Chinese and Japanese
  '．' or '，' or '：' or '｡' or '､' => true  // Full-width and half-width forms
  '\u{589}'                          => true  // Armenian
  '\u{60c}' or '\u{6d4}'             => true  // Arabic and Urdu
  '\u{964}' or '\u{965}'             => true  // The danda and the double danda
  '\u{104a}' or '\u{104b}'           => true  // Burmese
  '\u{1362}' or '\u{1363}'           => true  // Ethiopic
  '\u{17d4}'                         => true  // Khmer
  else                               => false
}

// Says whether the first `kept` bytes are what the best cut leaves, once its punctuation is
// dropped.
pub spec fn is_left_of_best(caption: Str, roles: CodeMap, room: Int, kept: Int) -> Bool {
  any cut in kept..caption.size {
    cut_spec.is_best(caption, roles, room, cut) and is_left(caption, roles, cut, kept)
  }
}

// Says whether keeping `kept` bytes goes no further than the best cut, and loses nothing from it
// but droppable punctuation, spaces and invisible code points.
pub spec fn loses_no_word(caption: Str, roles: CodeMap, room: Int, kept: Int) -> Bool {
  any cut in kept..caption.size {
    cut_spec.is_best(caption, roles, room, cut) and is_run(caption, kept, cut)
  }
}

// Says whether the first `kept` bytes are what a cut leaves, once all that can be dropped has been.
pub spec fn is_left(caption: Str, roles: CodeMap, cut: Int, kept: Int) -> Bool {
  (kept == cut or can_drop(caption, roles, kept, cut))
    and every from in 0..kept { not can_drop(caption, roles, from, cut) }
}

// What's left has to end as cleanly as any cut, so an address keeps its own punctuation.
pub spec fn can_drop(caption: Str, roles: CodeMap, from: Int, cut: Int) -> Bool {
  is_run(caption, from, cut)
    and has_droppable(caption, from, cut)
    and (from == 0 or cut_spec.is_clean(caption, roles, from))
}

// Says whether the bytes from `from` up to `to` hold only droppable punctuation, spaces and
// invisible code points.
pub spec fn is_run(caption: Str, from: Int, to: Int) -> Bool {
  every at in from..to {
    if char_at(caption, at) is some(char) {
      is_droppable(char) or is_space(char) or is_invisible(char)
    }
  }
}

pub spec fn has_droppable(caption: Str, from: Int, to: Int) -> Bool {
  any at in from..to { char_at(caption, at) is some(char) and is_droppable(char) }
}

// Returns how many bytes a cut keeps, once the punctuation before it is dropped.
internal inline fn drop_before(caption: Str, starts: [u64], end: Size, joins: JoinTable) -> Size {
  require end < caption.size, end / block_size < starts.size

  spec roles = roles_of(joins)
  proved require starts_character(caption, roles, end),
    cut_spec.is_bitmap(starts, caption, roles, end + 1)

  claim result <= end and is_left(caption, roles, end, result)

  // Most cuts follow one of these, which needn't be looked up.
  if caption.get(end - 1) is some('a'..='z') {
    proof stops_at_letter(caption, roles, end)
    return end
  }

  found = run_before(caption, end)
  prove every from in 0..end {
    can_drop(caption, roles, from, end)
      == (found is some(run)
        and run.start <= from <= run.last_droppable
        and (from == 0 or cut_spec.is_clean(caption, roles, from)))
  }

  run = found else return end
  if run.start == 0 { return 0 }

  clean_cuts.first_between(caption, starts, run.start, run.last_droppable, joins) else end
}

// The byte offsets where a run starts, and where its last droppable punctuation does.
data Run { start: Size, last_droppable: Size }

// Returns the longest run of droppable punctuation, spaces and invisible code points that ends at
// byte `end`, if it has any such punctuation.
fn run_before(caption: Str, end: Size) -> Run? {
  require caption.is_boundary(end)

  claim if result is some(run) { run.start <= run.last_droppable < end }
  claim every from in 0..end {
    if caption.is_boundary(from) {
      (is_run(caption, from, end) and has_droppable(caption, from, end))
        == (result is some(run) and run.start <= from <= run.last_droppable)
    }
  }

  var before = caption[..end], start = end, last_droppable: Size? = none
  while before.next_back() is some(char) {
    invariant start <= end and before == caption.bytes[..start] and caption.is_boundary(start)
    invariant is_run(caption, start, end)
    invariant if last_droppable is some(last) {
      start <= last < end
        and char_at(caption, last) is some(found)
        and is_droppable(found)
        and not has_droppable(caption, last + 1, end)
    } else {
      not has_droppable(caption, start, end)
    }

    prove char_at(caption, before.size) == char
    if is_droppable(char) {
      last_droppable = last_droppable else before.size
    } else if not (is_space(char) or is_invisible(char)) {
      break
    }

    start = before.size
  }

  Run { start, last_droppable: try last_droppable }
}
