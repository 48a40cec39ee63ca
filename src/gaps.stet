// Looks along a gap between words, which may have invisible code points among its spaces.

import ./cut_spec { follows_space, is_tied }
import ./letters { is_invisible, is_no_break_space, is_space }
import ./utf8 { char_at }

// Returns where a space starts, if it comes before byte `at` with nothing visible in between.
pub inline fn space_before(caption: Str, at: Size) -> Size? {
  require caption.is_boundary(at)

  claim if result is some(space) {
    space < at and every later in space + 1..at + 1 { follows_space(caption, later) }
  } else {
    not follows_space(caption, at)
  }

  var before = caption[..at]
  while before.next_back() is some(char) {
    invariant before.size <= at
    invariant every later in before.size..at + 1 {
      follows_space(caption, later) == follows_space(caption, before.size)
    }

    proof cut_spec.reads_space(caption, before.size, char)
    if is_space(char) { return before.size }
    if not is_invisible(char) { return none }
  }

  none
}

// Returns where the spaces and invisible code points from byte `at` on end.
pub fn end_from(caption: Str, at: Size) -> Size {
  require caption.is_boundary(at)

  claim at <= result <= caption.size
  claim if follows_space(caption, at) {
    every later in at..result + 1 { follows_space(caption, later) }
  }

  var end = at
  for char in caption[at..].chars {
    invariant at <= end <= caption.size
      and _rest == caption.bytes[end..]
      and caption.is_boundary(end)
    invariant if follows_space(caption, at) {
      every later in at..end + 1 { follows_space(caption, later) }
    }

    if not (is_space(char) or is_invisible(char)) { break }
    end += char.utf8_size()
  }

  end
}

// Says whether no-break spaces tie what's before byte `at` to the next thing that's visible.
pub fn ties_across(caption: Str, at: Size) -> Bool {
  require caption.is_boundary(at)

  claim result == is_tied(caption, at)

  spec var next = at
  for char in caption[at..].chars {
    invariant at <= next <= caption.size
      and _rest == caption.bytes[next..]
      and caption.is_boundary(next)
    invariant is_tied(caption, next) == is_tied(caption, at)

    proof letters.knows_spaces()
    proof cut_spec.reads_tie(caption, next, char)
    spec next += char.utf8_size()
    if is_no_break_space(char) { continue }
    if is_space(char) { return false }
    if not is_invisible(char) { return true }
  }

  false
}

// Says whether a caption has only spaces and invisible code points from byte `from` on.
pub spec fn is_blank_from(caption: Str, from: Int) -> Bool {
  every at in from..caption.size {
    if char_at(caption, at) is some(char) { is_space(char) or is_invisible(char) }
  }
}

// Returns where the spaces and invisible code points at a caption's end begin.
pub inline fn trailing_start(caption: Str) -> Size {
  claim caption.is_boundary(result) and is_blank_from(caption, result)
  claim every at in 0..result { not (caption.is_boundary(at) and is_blank_from(caption, at)) }

  var before = caption
  while before.next_back() is some(char) {
    invariant before == caption.bytes[..before.size] and caption.is_boundary(before.size)
    invariant is_blank_from(caption, before.size)

    if not (is_space(char) or is_invisible(char)) { return before.size + char.utf8_size() }
  }

  0
}
