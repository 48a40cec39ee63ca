// Why the bytes beside a cut tell whether it's in a number, and why a preview misquotes none.

part of numbers

pub proof fn is_split_between_parts(caption: Str, at: Int) {
  claim splits_a_number(caption, at) == (is_part(caption, at - 1) and is_part(caption, at))

  if is_part(caption, at - 1) and is_part(caption, at) {
    prove is_number(caption, run_start(caption, at), run_end(caption, at))
  }
}

// Cutting outside every number, and adding an ellipsis, makes no new one.
pub proof fn makes_no_new_one(caption: Str, cut: Int, shown: Str) {
  require 0 <= cut < caption.size,
    shown == caption.bytes[..cut] + "…",
    not splits_a_number(caption, cut)

  claim are_all_in(shown, caption)

  is_split_between_parts(caption, cut)
}

spec fn run_start(caption: Str, from: Int) -> Int {
  decreases from

  claim min(from, 0) <= result <= from and not is_part(caption, result - 1)
  claim every at in result..from { is_part(caption, at) }

  if is_part(caption, from - 1) { run_start(caption, from - 1) } else { from }
}

spec fn run_end(caption: Str, from: Int) -> Int {
  decreases caption.size - from

  claim from <= result <= max(from, caption.size) and not is_part(caption, result)
  claim every at in from..result { is_part(caption, at) }

  if is_part(caption, from) { run_end(caption, from + 1) } else { from }
}
