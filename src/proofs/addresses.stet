// Why a preview points nowhere new.

part of addresses

// Cutting outside every address, and adding an ellipsis, makes no new one.
pub proof fn makes_no_new_one(caption: Str, cut: Int, shown: Str) {
  require 0 <= cut < caption.size,
    shown == caption.bytes[..cut] + "…",
    not splits_an_address(caption, cut)

  claim are_all_in(shown, caption)

  // An address that the cut had shortened would go on to the end of its run.
  prove every start in 0..cut {
    if is_address(shown, start, cut) { is_address(caption, start, run_end(caption, cut)) }
  }
}

spec fn run_end(caption: Str, from: Int) -> Int {
  decreases caption.size - from

  claim from <= result <= max(from, caption.size) and not is_in_run(caption, result)
  claim every at in from..result { is_in_run(caption, at) }

  if is_in_run(caption, from) { run_end(caption, from + 1) } else { from }
}
