// Recognizes numbers, such as 1,299.99 and 10:30. They're all ASCII, so a caller's table doesn't
// change them.

part proofs/numbers

// Says whether a cut at byte `at` would leave part of any number.
pub spec fn splits_a_number(caption: Str, at: Int) -> Bool {
  any start in 0..at {
    any end in at + 1..caption.size + 1 { is_number(caption, start, end) }
  }
}

// Says whether each number in a preview is one in the caption, with the same start and end.
pub spec fn are_all_in(shown: Str, caption: Str) -> Bool {
  every start in 0..shown.size {
    every end in start + 1..shown.size + 1 {
      if is_number(shown, start, end) { is_number(caption, start, end) }
    }
  }
}

// Says whether the bytes from `start` up to `end` are a whole run of a number's parts.
spec fn is_number(caption: Str, start: Int, end: Int) -> Bool {
  (every at in start..end { is_part(caption, at) })
    and not is_part(caption, start - 1)
    and not is_part(caption, end)
}

// Says whether byte `at` is a digit, or a separator between two digits.
spec fn is_part(caption: Str, at: Int) -> Bool {
  is_digit(caption, at)
    or (is_digit(caption, at - 1) and is_digit(caption, at + 1) and caption[at] is '.' | ',' | ':')
}

spec fn is_digit(caption: Str, at: Int) -> Bool {
  0 <= at < caption.size and caption[at] is '0'..='9'
}

// Says whether cutting the caption at byte `at` would leave part of a number. The nearest bytes
// tell, so a long number isn't read again from each cut.
pub inline fn is_split_at(caption: Str, at: Size) -> Bool {
  require 0 < at < caption.size

  claim result == splits_a_number(caption, at)

  proof is_split_between_parts(caption, at)
  match (caption[at - 1], caption[at]) {
    ('0'..='9', '0'..='9') => true
    ('0'..='9', '.' | ',' | ':') => caption.get(at + 1) is some('0'..='9')
    ('.' | ',' | ':', '0'..='9') => caption.get(at - 2) is some('0'..='9')
    else => false
  }
}
